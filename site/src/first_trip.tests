// The example in README.md, step by step.
import test_tabs { BrowserTab, css, open_tab, wait }
import time { Date }
import ./fixtures { bag, column, open_household, today }
import ./rules/helpers { date }

with test_tabs

fn fill_in(tab: BrowserTab, form: Str, fields: [(Str, Str)]) {
  tab.click(form)
  for (field, text) in fields { tab.type(field, text) }
  tab.click("Save")
}

fn work_the_example(tab: BrowserTab, day: Date, due: Str) {
  for button in ["Start your own register", "Replace it", "Stops"] { tab.click(button) }
  fill_in(tab, "Add a stop", [("Name", "Njellim")])
  fill_in(tab, "Add an extra visit to Njellim", [("Date", "{day}")])
  tab.click("Readers")
  fill_in(tab, "Add a household", [("Name", "Aikio")])
  fill_in(tab, "Add a reader", [("Name", "Áile"), ("Language 1", "north")])
  tab.click("Books")
  language = css("dialog select", showing: "Choose one")
  for (title, written_in) in [("Dolla", "North Sámi"), ("Lodde", "Inari Sámi")] {
    fill_in(tab, "Add a book", [("Title", title), (language, written_in)])
  }

  for button in ["Trip", "Pack the bags"] { tab.click(button) }
  expect bag(tab, "Aikio") == ["Dolla"] and tab.is_visible("Due back Mon, {due}")
  tab.click(css("button", text: "Hand over 1 book"))
  expect tab.is_visible("The trip is done")
  tab.click("Running low")
  expect column(tab, 5) == ["Nothing left"]

  open_household(tab, "Aikio")
  tab.click(css("button", text: "Aboard"))
  tab.click("Books")
  expect tab.texts(css("tbody .title")) == ["Dolla", "Lodde"] and column(tab, 5) == ["1", "1"]
}

// These are a first Monday, the days on each side of three weeks before one, a month's fifth week,
// the end of a year and a leap day.
test "the example works whatever the date" {
  set_time_limit(3m)
  var now = today()
  for (text, due) in [
    ("2027-03-01", "Apr 5"),
    ("2027-03-15", "Apr 5"),
    ("2027-03-16", "May 3"),
    ("2027-05-30", "Jul 5"),
    ("2027-12-31", "Feb 7, 2028"),
    ("2028-02-29", "Apr 3"),
  ] {
    day = date(text)
    wait(24h * (day.day_number() - now.day_number()))
    now = day
    tab = open_tab("/", browser: text)
    work_the_example(tab, day, due)
    tab.close()
  }
}
