import test_tabs { css }
import ../fixtures { bag, open, packed_village, village, village_records, waiting_list }
import ../rules/books { Part }
import ../rules/helpers { add_book, date }
import ../rules/ids { BookId, HouseholdId }

with test_tabs

test "each copy says where it is, and can be brought aboard or withdrawn" {
  tab = open(packed_village(), "/books/2")
  expect tab.texts(css(".place")) == ["Packed for Áile Aikio on Mar 1"]
    and tab.is_visible("Nobody yet.")
  tab.click("Giđđa")
  tab.click("Add a copy")
  expect tab.texts(css(".place")) == ["With Áile Aikio, due Mar 1", "On the shelf"]
  expect tab.texts(css(".had a")) == ["Áile Aikio"]
  tab.click("Copy 1 is aboard")
  tab.click("Withdraw copy 2")
  expect tab.texts(css(".place")) == ["On the shelf"] and tab.is_visible("1 copy")
}

test "a new title shows its line, with the longest waiting first" {
  var records = village_records()
  add_book(edit records, 5, is_new: true)
  records.books[BookId(1)].arrived = date("2027-01-01")
  tab = open(village(records), "/books/5")
  expect tab.texts(css(".line a")) == ["Feodoroff", "Magga", "Aikio"]
  expect tab.texts(css(".line small")) == ["No turn yet", "No turn yet", "Last turn Feb 1"]
  expect tab.texts(css(".line li > .muted")) == ["Bus on Mar 1", "Bus on Mar 10", "Bus on Mar 1"]

  tab.click("Trip")
  tab.click("Pack the bags")
  tab.click("Book 5")
  expect tab.texts(css(".line a")) == ["Magga", "Aikio"]
}

test "the line shows a missed turn only if it's later than the last one taken" {
  var records = village_records()
  add_book(edit records, 5, is_new: true)
  records.books[BookId(1)].arrived = date("2027-01-01")
  records.households[HouseholdId(1)].missed_turns = [date("2027-01-04")]
  tab = open(village(records))
  expect waiting_list(tab, "Book 5")[2] == "Aikio: Last turn Feb 1"
  tab.click("Trip")
  tab.click("Add a book for Áile")
  tab.click(css("[role=option] .title", text: "Book 5"))
  tab.click("Nobody home at Aikio")
  expect waiting_list(tab, "Book 5")[2] == "Aikio: Missed turn Mar 1"
}

test "a series shows its gaps, and no other language's parts" {
  var records = village_records()
  add_book(edit records, 5, part: Part { series: "Jahki", number: 4 })
  add_book(edit records, 6, language: :inari, part: Part { series: "Jahki", number: 3 })
  tab = open(village(records), "/books/1")
  expect tab.texts(css(".series .title")) == ["Giđđa", "Geassi", "Book 5"]
  expect tab.is_visible("Part 3 isn't in the register, so the later ones aren't offered.")
}

test "a book that turns out to be in another language leaves its bag" {
  tab = open(packed_village(), "/books/3")
  tab.click("Edit")
  tab.type(css("dialog select", showing: "Inari Sámi"), "Skolt Sámi")
  tab.click("Save")
  expect tab.texts(css(".facts")) == ["Skolt Sámi · Easy readers"]
  tab.click("Trip")
  expect bag(tab, "Aikio") == ["Geassi"]
}

test "a saved title that arrives after today opens, and its form asks for another date" {
  var records = village_records()
  records.books[BookId(2)].arrived = date("2072-01-01")
  tab = open(village(records), "/books/2")
  expect tab.has_text(css(".facts"), "Arrived Jan 1, 2072")
  tab.click("Edit")
  tab.click("Save")
  expect tab.has_text(css("dialog"), "can't have arrived after today")
  tab.type("Arrived", "2027-01-01")
  tab.click("Save")
  expect tab.texts(css(".facts")) == ["North Sámi · Easy readers · Arrived Jan 1"]
}

test "only a book that nobody has had can be removed" {
  tab = open(village(), "/books/1")
  tab.click("Remove")
  expect tab.has_text(css(".toasts"), "it stays on record")
  tab.click("Geassi")
  tab.click("Remove")
  expect tab.is_visible("3 titles, 3 copies")
}
