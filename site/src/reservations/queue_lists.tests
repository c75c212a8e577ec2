import test_tabs { css, open_tab }
import ../fixtures { bag, hamlet_records, open, piera, queue, reserved, risten }

with test_tabs

test "a book's page and a reader's page show each reservation's place, day and standing" {
  tab = open(reserved([(risten, 1), (piera, 2), (piera, 1)], hamlet_records(["Beana"])), "/books/1")
  tab.click("Copy 1 is aboard")
  expect tab.texts(css(".queue .badge")) == ["1", "2"]
  expect tab.texts(css(".queue a")) == ["Risten Magga", "Piera Feodoroff"]
  expect tab.texts(css(".queue small"))
    == ["Reserved Mar 1 · Kept for Mar 10", "Reserved Mar 1 · Waiting for a copy"]

  tab.click("Trip")
  tab.click("Pack the bags")
  tab.click("Feodoroff")
  expect tab.texts(css(".reservations .title")) == ["Beana", "Giđđa"]
  expect tab.texts(css(".reservations .note")) == [
    "No. 1 in the queue · Reserved Mar 1 · Packed for Mar 1",
    "No. 2 in the queue · Reserved Mar 1 · Waiting for a copy",
  ]
}

test "a reservation is cancelled from either page, once, and Undo brings it back" {
  tab = open(reserved([(risten, 1), (piera, 1)]), "/books/1")
  tab.double_click("Cancel Giđđa for Risten Magga")
  expect tab.texts(css(".queue a")) == ["Piera Feodoroff"]
  tab.click("Piera Feodoroff")
  tab.click("Cancel Giđđa for Piera Feodoroff")
  expect tab.is_visible("0 reservations")
  expect queue(tab, "Giđđa").is_empty() and tab.is_visible("Nobody has reserved it.")
  for _ in 0..2 { tab.click("Undo") }
  expect tab.texts(css(".queue a")) == ["Risten Magga", "Piera Feodoroff"]
}

test "cancelling a packed reservation says to put its copy back" {
  tab = open(reserved([(piera, 2)], hamlet_records(["Beana"])))
  tab.click("Pack the bags")
  expect queue(tab, "Beana") == ["Piera Feodoroff: Packed for Mar 1"]
  tab.click("Cancel Beana for Piera Feodoroff")
  expect tab.texts(css(".place")) == ["On the shelf"]
  expect tab.is_visible("Put back on the shelf: Beana.")
}

test "a reader's form that was left open is saved, and keeps up with their reservations" {
  tab = open(reserved([(piera, 1), (piera, 2)], hamlet_records(["Beana"])), "/households/2")
  tab.click("Edit Piera")
  open_tab("/books/1").click("Cancel Giđđa for Piera Feodoroff")
  tab.type("Books a visit", "3")
  tab.click("Save")
  expect tab.is_visible("3 books a visit") and tab.texts(css(".reservations .title")) == ["Beana"]
}
