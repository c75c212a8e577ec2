// When a break or a call-off is corrected, a book that it had pushed later comes forward again.
import test_tabs { BrowserTab, open_tab }
import ../fixtures {
  clear_break, days_later, give_break, hamlet, hamlet_with_a_loan, on_loan, open, restore,
}

with test_tabs

const one_moved = "Moved 1 due date to a day when the bus comes."

fn expect_correction_to_bring_it_forward(tab: BrowserTab) {
  give_break(tab, "Aikio", "2027-03-01", "2027-03-31")
  expect tab.is_visible(one_moved) and on_loan(tab, "Aikio") == ["Áile, not due until Apr 5"]
  clear_break(tab, "Aikio")
  expect on_loan(tab, "Aikio") == ["Áile, due today"]
}

test "correcting a break brings a due date forward, even after a reload or from a backup" {
  set_time_limit(2m)
  tab = open(hamlet_with_a_loan())
  give_break(tab, "Aikio", "2027-03-01", "2028-03-31")
  expect on_loan(tab, "Aikio") == ["Áile, not due until Apr 3, 2028"]
  tab.click("Backups")
  tab.click("Download a backup")
  phone = open_tab("/", browser: "phone")
  restore(phone, tab.downloads()[0].body)
  phone.click("Replace it")
  expect_correction_to_bring_it_forward(phone)
  tab.reload()
  expect_correction_to_bring_it_forward(tab)
}

test "a book that was lent before a long break comes forward to a visit that's still to come" {
  var tab = open(hamlet())
  give_break(tab, "Feodoroff", "2027-03-02", "2027-12-31")
  for button in ["Trip", "Pack the bags", "Hand over to Feodoroff"] { tab.click(button) }
  expect on_loan(tab, "Feodoroff") == ["Piera, not due until Jan 3, 2028"]
  tab = days_later(tab, 36)
  clear_break(tab, "Feodoroff")
  expect on_loan(tab, "Feodoroff") == ["Piera, not due until May 3"]
}

test "a renewal outlasts a break that's cleared, and a visit that's put back" {
  tab = open(hamlet())
  for button in ["Pack the bags", "Hand over to Feodoroff", "Feodoroff", "Renew Giđđa"] {
    tab.click(button)
  }

  give_break(tab, "Feodoroff", "2027-04-01", "2027-04-30")
  clear_break(tab, "Feodoroff")
  expect on_loan(tab, "Feodoroff") == ["Piera, not due until May 3"]
  for (button, due) in [("Call off", "Jun 7"), ("Put back", "May 3")] {
    tab.visit("/stops")
    tab.click("{button} Njellim on Mon, May 3")
    expect tab.is_visible(one_moved)
    expect on_loan(tab, "Feodoroff") == ["Piera, not due until {due}"]
  }
}

test "a due date follows a break that's moved off its day, and back again" {
  tab = open(hamlet_with_a_loan())
  for (first, last, note) in [
    ("2027-03-01", "2027-04-30", "Áile, not due until May 3"),
    ("2027-04-01", "2027-04-30", "Áile, due today"),
    ("2027-03-01", "2027-03-31", "Áile, not due until Apr 5"),
  ] {
    give_break(tab, "Aikio", first, last)
    expect on_loan(tab, "Aikio") == [note]
  }
}

test "a due date doesn't come forward to a visit that's already recorded" {
  tab = open(hamlet_with_a_loan())
  tab.click("Hand over to Aikio")
  give_break(tab, "Aikio", "2027-03-01", "2027-04-30")
  expect on_loan(tab, "Aikio") == ["Áile, not due until May 3"]
  tab.reload()
  expect not tab.is_visible(one_moved)
  clear_break(tab, "Aikio")
  expect tab.is_visible(one_moved) and on_loan(tab, "Aikio") == ["Áile, not due until Apr 5"]
}
