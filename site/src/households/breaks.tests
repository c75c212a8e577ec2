// Giving a household a break, and what that does to its trips, its turns and its reservations.
import test_tabs { BrowserTab, css, open_tab }
import ../fixtures {
  add_new_title, bag, clear_break, days_later, give_break, hamlet, hamlet_with_a_loan, kept, open,
  open_household, piera, queue, reserved, restore, risten, waiting_list,
}

with test_tabs

fn heading(tab: BrowserTab) -> List<Text> { tab.texts(css("main > header p")) }

fn households_on_trip(tab: BrowserTab) -> List<Text> { tab.texts(css(".bag h3")) }

fn trips(tab: BrowserTab) -> List<Text> {
  tab.click("Trip")
  tab.texts(css(".trip-links a"))
}

fn expect_feodoroff_away(tab: BrowserTab) {
  tab.click("Trip")
  expect households_on_trip(tab) == ["Aikio"] and tab.is_visible("Nothing to pack")
  tab.click("Readers")
  expect tab.texts(css("[aria-label=Feodoroff] .break")) == ["Break from Mar 1 to Mar 31"]
  expect tab.count(css(".break")) == 1
  tab.click("Feodoroff")
  expect heading(tab) == ["Njellim · Next visit Mon, Apr 5", "Break from Mar 1 to Mar 31"]
}

test "a household on a break is off the trip, and the break is shown until it's over" {
  set_time_limit(2m)
  var tab = open(hamlet())
  give_break(tab, "Feodoroff", "2027-03-01", "2027-03-31")
  expect_feodoroff_away(tab)
  tab.reload()
  expect_feodoroff_away(tab)
  tab.click("Backups")
  tab.click("Download a backup")
  phone = open_tab("/", browser: "phone")
  restore(phone, tab.downloads()[0].body)
  phone.click("Replace it")
  expect_feodoroff_away(phone)
  phone.close()

  for (days, shown) in [(30, 1), (1, 0)] {
    tab = days_later(tab, days)
    tab.click("Readers")
    expect tab.count(css(".break")) == shown
    tab.click("Feodoroff")
    expect tab.count(css(".break")) == shown
  }
}

test "a bag for a day of the break goes back on the shelf, and Undo packs it again" {
  tab = open(hamlet())
  tab.click("Pack the bags")
  expect bag(tab, "Feodoroff") == ["Giđđa"]
  give_break(tab, "Feodoroff", "2027-03-01", "2027-03-01")
  expect tab.is_visible("Put back on the shelf: Giđđa.") and tab.is_visible("Break on Mar 1")
  for link in ["Books", "Giđđa"] { tab.click(link) }
  expect tab.texts(css(".place")) == ["On the shelf"]
  tab.click("Trip")
  expect households_on_trip(tab) == ["Aikio"]
  tab.click("Undo")
  expect households_on_trip(tab) == ["Aikio", "Feodoroff"] and bag(tab, "Feodoroff") == ["Giđđa"]
}

test "a day with nobody else to visit isn't a trip, up to the break's last day" {
  tab = open(hamlet())
  expect trips(tab)[..6]
    == ["Mon Feb 1", "Today Mar 1", "Wed Mar 10", "Mon Apr 5", "Wed Apr 14", "Mon May 3"]
  give_break(tab, "Magga", "2027-03-10", "2027-04-14")
  expect heading(tab) == ["Áŋŋel · Next visit Wed, May 12", "Break from Mar 10 to Apr 14"]
  expect trips(tab)[..5] == ["Mon Feb 1", "Today Mar 1", "Mon Apr 5", "Mon May 3", "Wed May 12"]
  for day in ["2027-03-10", "2027-04-14"] {
    tab.visit("/trips/{day}")
    expect tab.is_visible("The bus visits nobody on this day.")
  }

  open_household(tab, "Magga")
  tab.click("Edit")
  tab.type("Last day, if known", "2027-04-13")
  tab.click("Save")
  expect heading(tab) == ["Áŋŋel · Next visit Wed, Apr 14", "Break from Mar 10 to Apr 13"]
  expect trips(tab)[..5] == ["Mon Feb 1", "Today Mar 1", "Mon Apr 5", "Wed Apr 14", "Mon May 3"]
  expect households_on_trip(tab) == ["Aikio", "Feodoroff"]
}

test "a break with no last day runs until it's cleared" {
  tab = open(hamlet())
  give_break(tab, "Magga", "2027-03-02", "")
  expect heading(tab) == ["Áŋŋel · No visit is planned", "Break from Mar 2 until further notice"]
  clear_break(tab, "Magga")
  expect heading(tab) == ["Áŋŋel · Next visit Wed, Mar 10"]
}

test "a reservation goes by the visits that are left, and keeps its place" {
  tab = open(reserved([(risten, 1), (piera, 1)]))
  tab.click("Giđđa is aboard")
  give_break(tab, "Magga", "2027-03-02", "2027-03-09")
  tab.click("Trip")
  expect kept(tab) == ["Kept for a reservation", "Kept for Risten, Mar 10"]

  give_break(tab, "Magga", "2027-03-02", "2027-04-30")
  tab.click("Trip")
  tab.click("Pack the bags")
  expect bag(tab, "Feodoroff") == ["Giđđa"]
  expect queue(tab, "Giđđa")
    == ["Risten Magga: Waiting for a visit within five weeks", "Piera Feodoroff: Packed for Mar 1"]
}

test "a household on a break is passed over for a new title, and is still first in line" {
  tab = open(hamlet())
  add_new_title(tab, "Ođđa", "2026-12-01")
  give_break(tab, "Aikio", "2027-03-01", "2027-04-30")
  tab.click("Trip")
  tab.click("Pack the bags")
  expect bag(tab, "Feodoroff") == ["Ođđa"]
  expect waiting_list(tab, "Ođđa") == ["Aikio: No turn yet", "Magga: No turn yet"]

  give_break(tab, "Aikio", "2027-03-01", "")
  expect waiting_list(tab, "Ođđa") == ["Magga: No turn yet"]
  clear_break(tab, "Aikio")
  expect waiting_list(tab, "Ođđa") == ["Aikio: No turn yet", "Magga: No turn yet"]
}

test "a last day that's before the first, or that has none, is refused with the reason" {
  tab = open(hamlet())
  saved = tab.stored(:unsent, "register")
  for (first, reason) in [
    ("2027-03-10", "A break's last day can't be before its first."),
    ("", "A break that has a last day needs a first day too."),
  ] {
    give_break(tab, "Aikio", first, "2027-03-09")
    expect tab.texts(css("dialog .alert")) == [reason] and tab.stored(:unsent, "register") == saved
    tab.click("Cancel")
  }
}

test "a visit that's recorded stays on its trip, even if nobody else is left on it" {
  tab = open(hamlet())
  tab.click("Hand over to Aikio")
  give_break(tab, "Aikio", "2027-03-01", "2027-03-31")
  tab.click("Trip")
  expect households_on_trip(tab) == ["Aikio", "Feodoroff"]
  expect tab.texts(css("[aria-label=\"Aikio's bag\"] .status")) == ["Visited"]

  give_break(tab, "Feodoroff", "2027-03-01", "2027-03-31")
  tab.click("Trip")
  expect households_on_trip(tab) == ["Aikio"] and tab.texts(css(".bag .status")) == ["Visited"]
  tab.click("Add a book for Áile")
  expect tab.has_text(css("dialog"), "Nothing can be lent on a day of their break.")
}

test "a bag for the last visit before a break until further notice goes back on the shelf" {
  tab = open(hamlet())
  tab.click("Pack the bags")
  give_break(tab, "Feodoroff", "2027-03-02", "2027-04-30")
  tab.click("Trip")
  expect bag(tab, "Feodoroff") == ["Giđđa"] and tab.is_visible("Due back Mon, May 3")
  give_break(tab, "Feodoroff", "2027-03-02", "")
  expect tab.is_visible("Put back on the shelf: Giđđa.")
}

test "a miss that's recorded within a break keeps its cost until it's taken back" {
  tab = open(reserved([(piera, 1), (risten, 1)]))
  tab.click("Giđđa is aboard")
  tab.click("Pack the bags")
  tab.click("Nobody home at Feodoroff")
  give_break(tab, "Feodoroff", "2027-02-20", "2027-03-31")
  expect queue(tab, "Giđđa")[0] == "Risten Magga: Kept for Mar 10"
  tab.click("Trip")
  tab.click("They came after all")
  expect households_on_trip(tab) == ["Aikio"]
  expect queue(tab, "Giđđa")[0] == "Piera Feodoroff: Kept for Apr 5"
}

test "Running low goes by the visits that are left" {
  tab = open(hamlet())
  for (last, shown) in [
    ("2027-03-31", "Apr 5"), ("2027-06-01", "Jun 7"), ("", "Not within a year"),
  ] {
    give_break(tab, "Feodoroff", "2027-03-01", last)
    tab.click("Running low")
    expect tab.has_text(css("tr:has([href=\"/households/2\"])"), shown)
  }
}

test "a form that was left open doesn't clear a break that another tab has given" {
  first = open(hamlet_with_a_loan(), "/households/3")
  first.click("Edit")
  second = open_tab("/")
  give_break(second, "Magga", "2027-03-02", "")
  first.click("Save")
  expect first.has_text(css("dialog"), "changed, perhaps in another tab")
  expect second.is_visible("Break from Mar 2 until further notice")
}

test "a phone shows all of a break, on the form, the household's page and the list" {
  tab = open(hamlet())
  tab.resize(360, 740)
  give_break(tab, "Magga", "2028-12-20", "")
  for address in ["/households", "/households/3"] {
    tab.visit(address)
    expect tab.is_visible("Break from Dec 20, 2028 until further notice")
    expect not tab.overflows_horizontally(css("html"))
      and not tab.overflows_horizontally(css(".break"))
  }

  tab.click("Edit")
  expect not tab.overflows_horizontally(css("dialog"))
}
