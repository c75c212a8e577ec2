import test_tabs { BrowserTab, css, role, wait }
import ../fixtures { bag, open, packed_village, village, village_with_a_new_title, waiting_list }

with test_tabs

fn visits(tab: BrowserTab, stop: Str) -> List<Text> {
  tab.texts(css("[aria-label=\"{stop}\"] .visits div"))
}

test "a winter stop is added, and lists its days" {
  tab = open(village(), "/stops")
  tab.click("Add a stop")
  tab.type("Name", "Leammi")
  tab.type("Day", "Friday")
  tab.type("Time", "13:15")
  tab.click("3rd")
  tab.type("Season starts in", "November")
  tab.type("Season ends after", "March")
  tab.click("Save")
  expect tab.texts(css(".schedule"))[2] == "1st and 3rd Friday at 1:15 PM, from November to March"
  expect visits(tab, "Leammi") == ["Fri, Mar 5", "Fri, Mar 19", "Fri, Nov 5", "Fri, Nov 19"]
  expect tab.texts(css("[aria-label=Leammi] .open")) == ["Jan", "Feb", "Mar", "Nov", "Dec"]
  expect tab.texts(css(".users"))
    == ["For Aikio and Feodoroff", "For Magga", "No household uses it yet."]
}

test "a form that's wrong says why, and one that's canceled changes nothing" {
  tab = open(village(), "/stops")
  tab.click("Edit Njellim")
  tab.click("1st")
  tab.click("Save")
  expect tab.is_visible("Tick at least one week of the month.")
  tab.click("Cancel")
  tab.click("Edit Njellim")
  expect tab.is_checked("1st") and tab.count(role(:dialog)) == 1
}

test "calling off a visit moves its due dates and unpacks its bags" {
  tab = open(packed_village(), "/stops")
  tab.click("Call off Njellim on Mon, Mar 1")
  expect tab.is_visible("Put back on the shelf: Geassi, Puásui.")
  expect tab.is_visible("Moved 1 due date to a day when the bus comes.")
  expect visits(tab, "Njellim")[..2] == ["Mon, Mar 1 Called off", "Mon, Apr 5"]
  tab.visit("/trips/2027-04-05")
  expect tab.texts(css(".coming .note")) == ["Áile, due Apr 5"]
}

test "an extra visit becomes a trip, and can be a due date" {
  tab = open(packed_village(), "/stops")
  tab.click("Add an extra visit to Njellim")
  tab.type("Date", "2027-03-25")
  tab.click("Save")
  expect visits(tab, "Njellim")[1] == "Thu, Mar 25 Extra"
  tab.click("Trip")
  expect tab.texts(css(".due")) == ["Due back Thu, Mar 25"] and bag(tab, "Aikio").size == 2
}

test "a visit that has been made can't be called off, and a stop in use can't be removed" {
  tab = open(packed_village())
  tab.click("Hand over to Aikio")
  tab.click("Stops")
  tab.click("Call off Njellim on Mon, Mar 1")
  expect tab.is_visible("That visit has already been recorded.")
  tab.click("Remove Áŋŋel")
  expect tab.is_visible("A household uses this stop. Move it to another one first.")
}

test "the morning after a storm, yesterday's visit is called off" {
  tab = open(village_with_a_new_title())
  tab.click("Pack the bags")
  wait(16h)
  expect tab.has_text(css("main"), "Bags are still packed")
  tab.click("Stops")
  tab.click("Call off Njellim on Mon, Mar 1")
  expect tab.is_visible("Put back on the shelf: Ođđa.")
  expect tab.is_visible("Moved 1 due date to a day when the bus comes.")

  expect waiting_list(tab, "Ođđa")[0] == "Aikio: No turn yet"
  expect tab.texts(css(".place")) == ["On the shelf"]
  tab.click("Aikio")
  expect tab.texts(css(".at-home .note")) == ["Áile, not due until Apr 5"]
  tab.click("Trip")
  expect not tab.has_text(css("main"), "Bags are still packed")
}
