// The cases of the ticket that asked for breaks, and what it left open, played through the page.
import test_tabs { BrowserTab, css, open_tab, wait }
import ../fixtures {
  add_new_title, bag, days_later, hamlet, hamlet_records, hamlet_with_a_loan, kept, open, piera,
  queue, reserved, restore, risten, waiting_list,
}

with test_tabs

fn open_household(tab: BrowserTab, name: Str) {
  tab.click("Readers")
  tab.click(name)
}

fn give_break(tab: BrowserTab, household: Str, first: Str, last: Str) {
  open_household(tab, household)
  tab.click("Edit")
  tab.type("First day", first)
  tab.type("Last day, if known", last)
  tab.click("Save")
}

fn clear_break(tab: BrowserTab, household: Str) {
  open_household(tab, household)
  for button in ["Edit", "Clear the break", "Save"] { tab.click(button) }
}

fn heading(tab: BrowserTab) -> List<Text> { tab.texts(css("main > header p")) }

fn households_on_trip(tab: BrowserTab) -> List<Text> { tab.texts(css(".bag h3")) }

fn trips(tab: BrowserTab) -> List<Text> {
  tab.click("Trip")
  tab.texts(css(".trip-links a"))
}

fn expect_feodoroff_away(tab: BrowserTab) {
  tab.click("Trip")
  expect households_on_trip(tab) == ["Aikio"] and tab.is_visible("Nothing to pack")
  tab.click("Readers")
  expect tab.texts(css("[aria-label=Feodoroff] .break")) == ["Break from Mar 1 to Mar 31"]
  expect tab.count(css(".break")) == 1
  tab.click("Feodoroff")
  expect heading(tab) == ["Njellim · Next visit Mon, Apr 5", "Break from Mar 1 to Mar 31"]
}

test "a household on a break is off the trip, and the break is shown until it's over" {
  var tab = open(hamlet())
  give_break(tab, "Feodoroff", "2027-03-01", "2027-03-31")
  expect_feodoroff_away(tab)
  tab.reload()
  expect_feodoroff_away(tab)
  tab.click("Backups")
  tab.click("Download a backup")
  phone = open_tab("/", browser: "phone")
  restore(phone, tab.downloads()[0].body)
  phone.click("Replace it")
  expect_feodoroff_away(phone)
  phone.close()

  for (days, shown) in [(30, 1), (1, 0)] {
    tab = days_later(tab, days)
    tab.click("Readers")
    expect tab.count(css(".break")) == shown
    tab.click("Feodoroff")
    expect tab.count(css(".break")) == shown
  }
}

test "a bag for a day of the break goes back on the shelf, and Undo packs it again" {
  tab = open(hamlet())
  tab.click("Pack the bags")
  expect bag(tab, "Feodoroff") == ["Giđđa"]
  give_break(tab, "Feodoroff", "2027-03-01", "2027-03-01")
  expect tab.is_visible("Put back on the shelf: Giđđa.") and tab.is_visible("Break on Mar 1")
  for link in ["Books", "Giđđa"] { tab.click(link) }
  expect tab.texts(css(".place")) == ["On the shelf"]
  tab.click("Trip")
  expect households_on_trip(tab) == ["Aikio"]
  tab.click("Undo")
  expect households_on_trip(tab) == ["Aikio", "Feodoroff"] and bag(tab, "Feodoroff") == ["Giđđa"]
}

test "a day with nobody else to visit isn't a trip, up to the break's last day" {
  tab = open(hamlet())
  expect trips(tab)[..6]
    == ["Mon Feb 1", "Today Mar 1", "Wed Mar 10", "Mon Apr 5", "Wed Apr 14", "Mon May 3"]
  give_break(tab, "Magga", "2027-03-10", "2027-04-14")
  expect heading(tab) == ["Áŋŋel · Next visit Wed, May 12", "Break from Mar 10 to Apr 14"]
  expect trips(tab)[..5] == ["Mon Feb 1", "Today Mar 1", "Mon Apr 5", "Mon May 3", "Wed May 12"]
  for day in ["2027-03-10", "2027-04-14"] {
    tab.visit("/trips/{day}")
    expect tab.is_visible("The bus visits nobody on this day.")
  }

  open_household(tab, "Magga")
  tab.click("Edit")
  tab.type("Last day, if known", "2027-04-13")
  tab.click("Save")
  expect heading(tab) == ["Áŋŋel · Next visit Wed, Apr 14", "Break from Mar 10 to Apr 13"]
  expect trips(tab)[..5] == ["Mon Feb 1", "Today Mar 1", "Mon Apr 5", "Wed Apr 14", "Mon May 3"]
  expect households_on_trip(tab) == ["Aikio", "Feodoroff"]
}

test "a break with no last day runs until it's cleared" {
  tab = open(hamlet())
  give_break(tab, "Magga", "2027-03-02", "")
  expect heading(tab) == ["Áŋŋel · No visit is planned", "Break from Mar 2 until further notice"]
  clear_break(tab, "Magga")
  expect heading(tab) == ["Áŋŋel · Next visit Wed, Mar 10"]
}

test "a reservation goes by the visits that are left, and keeps its place" {
  tab = open(reserved([(risten, 1), (piera, 1)]))
  tab.click("Giđđa is aboard")
  give_break(tab, "Magga", "2027-03-02", "2027-03-09")
  tab.click("Trip")
  expect kept(tab) == ["Kept for a reservation", "Kept for Risten, Mar 10"]

  give_break(tab, "Magga", "2027-03-02", "2027-04-30")
  tab.click("Trip")
  tab.click("Pack the bags")
  expect bag(tab, "Feodoroff") == ["Giđđa"]
  expect queue(tab, "Giđđa")
    == ["Risten Magga: Waiting for a visit within five weeks", "Piera Feodoroff: Packed for Mar 1"]
}

test "a household on a break is passed over for a new title, and is still first in line" {
  tab = open(hamlet())
  add_new_title(tab, "Ođđa", "2026-12-01")
  give_break(tab, "Aikio", "2027-03-01", "2027-04-30")
  tab.click("Trip")
  tab.click("Pack the bags")
  expect bag(tab, "Feodoroff") == ["Ođđa"]
  expect waiting_list(tab, "Ođđa") == ["Aikio: No turn yet", "Magga: No turn yet"]

  give_break(tab, "Aikio", "2027-03-01", "")
  expect waiting_list(tab, "Ođđa") == ["Magga: No turn yet"]
  clear_break(tab, "Aikio")
  expect waiting_list(tab, "Ođđa") == ["Aikio: No turn yet", "Magga: No turn yet"]
}

test "a last day that's before the first, or that has none, is refused with the reason" {
  tab = open(hamlet())
  saved = tab.stored(:unsent, "register")
  for (first, reason) in [
    ("2027-03-10", "A break's last day can't be before its first."),
    ("", "A break that has a last day needs a first day too."),
  ] {
    give_break(tab, "Aikio", first, "2027-03-09")
    expect tab.texts(css("dialog .alert")) == [reason] and tab.stored(:unsent, "register") == saved
    tab.click("Cancel")
  }
}

test "a visit that's recorded stays on its trip, even if nobody else is left on it" {
  tab = open(hamlet())
  tab.click("Hand over to Aikio")
  give_break(tab, "Aikio", "2027-03-01", "2027-03-31")
  tab.click("Trip")
  expect households_on_trip(tab) == ["Aikio", "Feodoroff"]
  expect tab.texts(css("[aria-label=\"Aikio's bag\"] .status")) == ["Visited"]

  give_break(tab, "Feodoroff", "2027-03-01", "2027-03-31")
  tab.click("Trip")
  expect households_on_trip(tab) == ["Aikio"] and tab.texts(css(".bag .status")) == ["Visited"]
  tab.click("Add a book for Áile")
  expect tab.has_text(css("dialog"), "Nothing can be lent on a day of their break.")
}

test "recording a visit doesn't forget a book that was taken out of another bag" {
  for button in ["Hand over to Aikio", "Nobody home at Aikio"] {
    tab = open(hamlet())
    for step in ["Pack the bags", "Take out Giđđa", button] { tab.click(step) }
    expect tab.is_visible("Nothing to pack")
    tab.close()
  }
}

test "a book that's due during a break is due after it, so the break needs a last day" {
  tab = open(hamlet_with_a_loan())
  give_break(tab, "Aikio", "2027-03-01", "")
  expect tab.texts(css("dialog .alert")) == [
    "A book is still on loan, and the bus would have no day to collect it. Giđđa would be left with Aikio, whose break runs until further notice. Give the break a last day, which you can change later. Or bring their books aboard first.",
  ]

  tab.type("Last day, if known", "2027-04-05")
  tab.click("Save")
  expect tab.is_visible("Moved 1 due date to a day when the bus comes.")
  expect tab.texts(css(".at-home .note")) == ["Áile, not due until May 3"]
  clear_break(tab, "Aikio")
  expect tab.texts(css(".at-home .note")) == ["Áile, due today"]
}

const one_moved = "Moved 1 due date to a day when the bus comes."

fn on_loan(tab: BrowserTab, household: Str) -> List<Text> {
  open_household(tab, household)
  tab.texts(css(".at-home .note"))
}

fn expect_correction_to_bring_it_forward(tab: BrowserTab) {
  give_break(tab, "Aikio", "2027-03-01", "2027-03-31")
  expect tab.is_visible(one_moved) and on_loan(tab, "Aikio") == ["Áile, not due until Apr 5"]
  clear_break(tab, "Aikio")
  expect on_loan(tab, "Aikio") == ["Áile, due today"]
}

test "correcting a break brings a due date forward, even after a reload or from a backup" {
  set_time_limit(2m)
  tab = open(hamlet_with_a_loan())
  give_break(tab, "Aikio", "2027-03-01", "2028-03-31")
  expect on_loan(tab, "Aikio") == ["Áile, not due until Apr 3, 2028"]
  tab.click("Backups")
  tab.click("Download a backup")
  phone = open_tab("/", browser: "phone")
  restore(phone, tab.downloads()[0].body)
  phone.click("Replace it")
  expect_correction_to_bring_it_forward(phone)
  tab.reload()
  expect_correction_to_bring_it_forward(tab)
}

test "a book that was lent before a long break comes forward to a visit that's still to come" {
  var tab = open(hamlet())
  give_break(tab, "Feodoroff", "2027-03-02", "2027-12-31")
  for button in ["Trip", "Pack the bags", "Hand over to Feodoroff"] { tab.click(button) }
  expect on_loan(tab, "Feodoroff") == ["Piera, not due until Jan 3, 2028"]
  tab = days_later(tab, 36)
  clear_break(tab, "Feodoroff")
  expect on_loan(tab, "Feodoroff") == ["Piera, not due until May 3"]
}

test "a renewal outlasts a break that's cleared, and a visit that's put back" {
  tab = open(hamlet())
  for button in ["Pack the bags", "Hand over to Feodoroff", "Feodoroff", "Renew Giđđa"] {
    tab.click(button)
  }

  give_break(tab, "Feodoroff", "2027-04-01", "2027-04-30")
  clear_break(tab, "Feodoroff")
  expect on_loan(tab, "Feodoroff") == ["Piera, not due until May 3"]
  for (button, due) in [("Call off", "Jun 7"), ("Put back", "May 3")] {
    tab.visit("/stops")
    tab.click("{button} Njellim on Mon, May 3")
    expect tab.is_visible(one_moved)
    expect on_loan(tab, "Feodoroff") == ["Piera, not due until {due}"]
  }
}

test "a call-off that a break stands in the way of names the book, the household and the way out" {
  var tab = open(hamlet_with_a_loan(hamlet_records(["Geassi"])))
  give_break(tab, "Aikio", "2027-03-02", "")
  for button in ["Trip", "Pack the bags"] { tab.click(button) }
  expect bag(tab, "Feodoroff") == ["Geassi"]
  tab = days_later(tab, 1)
  for button in ["Stops", "Call off Njellim on Mon, Mar 1"] { tab.click(button) }
  wait(15s)
  expect tab.is_visible(
    "A book is still on loan, and the bus would have no day to collect it. Giđđa would be left with Aikio, whose break runs until further notice. Give the break a last day, which you can change later."
  )

  give_break(tab, "Aikio", "2027-03-02", "2027-04-30")
  for button in ["Stops", "Call off Njellim on Mon, Mar 1"] { tab.click(button) }
  expect tab.is_visible("Put back on the shelf: Geassi.")
  expect on_loan(tab, "Aikio") == ["Áile, not due until May 3"]
}

test "a renewal, a change of day, a move and a removal say which book is in the way, and whose" {
  tab = open(hamlet_with_a_loan())
  give_break(tab, "Aikio", "2027-03-02", "")
  way_out =
    "whose break runs until further notice. Give the break a last day, which you can change later."
  tab.click("Renew Giđđa")
  expect tab.is_visible(
    "Giđđa can't be renewed, since the bus has no later visit to Aikio, {way_out}"
  )

  stranded =
    "A book is still on loan, and the bus would have no day to collect it. Giđđa would be left with"
  for button in ["Remove Áile", "Remove them"] { tab.click(button) }
  expect tab.is_visible("{stranded} Aikio. Bring it aboard first.")

  tab.visit("/stops")
  tab.click("Edit Njellim")
  tab.type("Day", "Friday")
  tab.click("Save")
  expect tab.texts(css("dialog .alert")) == ["{stranded} Aikio, {way_out}"]
  tab.click("Cancel")

  give_break(tab, "Magga", "2027-03-02", "")
  open_household(tab, "Aikio")
  tab.click("Edit Áile")
  tab.type("Household", "Magga")
  tab.click("Save")
  expect tab.texts(css("dialog .alert")) == ["{stranded} Magga, {way_out}"]
}

test "a bag for the last visit before a break until further notice goes back on the shelf" {
  tab = open(hamlet())
  tab.click("Pack the bags")
  give_break(tab, "Feodoroff", "2027-03-02", "2027-04-30")
  tab.click("Trip")
  expect bag(tab, "Feodoroff") == ["Giđđa"] and tab.is_visible("Due back Mon, May 3")
  give_break(tab, "Feodoroff", "2027-03-02", "")
  expect tab.is_visible("Put back on the shelf: Giđđa.")
}

test "a miss that's recorded within a break keeps its cost until it's taken back" {
  tab = open(reserved([(piera, 1), (risten, 1)]))
  tab.click("Giđđa is aboard")
  tab.click("Pack the bags")
  tab.click("Nobody home at Feodoroff")
  give_break(tab, "Feodoroff", "2027-02-20", "2027-03-31")
  expect queue(tab, "Giđđa")[0] == "Risten Magga: Kept for Mar 10"
  tab.click("Trip")
  tab.click("They came after all")
  expect households_on_trip(tab) == ["Aikio"]
  expect queue(tab, "Giđđa")[0] == "Piera Feodoroff: Kept for Apr 5"
}

test "Running low goes by the visits that are left" {
  tab = open(hamlet())
  for (last, shown) in [
    ("2027-03-31", "Apr 5"), ("2027-06-01", "Jun 7"), ("", "Not within a year"),
  ] {
    give_break(tab, "Feodoroff", "2027-03-01", last)
    tab.click("Running low")
    expect tab.has_text(css("tr:has([href=\"/households/2\"])"), shown)
  }
}

test "a form that was left open doesn't clear a break that another tab has given" {
  first = open(hamlet_with_a_loan(), "/households/3")
  first.click("Edit")
  second = open_tab("/")
  give_break(second, "Magga", "2027-03-02", "")
  first.click("Save")
  expect first.has_text(css("dialog"), "changed, perhaps in another tab")
  expect second.is_visible("Break from Mar 2 until further notice")
}

test "a phone shows all of a break, on the form, the household's page and the list" {
  tab = open(hamlet())
  tab.resize(360, 740)
  give_break(tab, "Magga", "2028-12-20", "")
  for address in ["/households", "/households/3"] {
    tab.visit(address)
    expect tab.is_visible("Break from Dec 20, 2028 until further notice")
    expect not tab.overflows_horizontally(css("html"))
      and not tab.overflows_horizontally(css(".break"))
  }

  tab.click("Edit")
  expect not tab.overflows_horizontally(css("dialog"))
}
