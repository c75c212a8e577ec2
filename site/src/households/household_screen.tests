import test_tabs { css }
import ../fixtures { bag, open, packed_village, village }

with test_tabs

test "the households are listed by name, and can be found by a reader" {
  tab = open(village(), "/households")
  expect tab.is_visible("5 readers in 3 households")
  expect tab.texts(css(".household h2")) == ["Aikio", "Feodoroff", "Magga"]
  tab.type("Search", "naskk")
  expect tab.texts(css(".member b")) == ["Näskk", "Piera"]
  expect tab.texts(css(".member small"))
    == ["Skolt Sámi · Easy readers", "North Sámi · Easy readers"]
  tab.type("Search", "zz")
  expect tab.is_visible("Nobody matches that.")
}

test "a household that moves is added, with a reader of two languages" {
  tab = open(village(), "/households")
  tab.click("Add a household")
  tab.type("Name", "Paltto")
  tab.click("Spends part of the year by another stop")
  tab.type("From the start of", "March")
  tab.click("Save")
  expect tab.texts(css(".whereabouts"))
    == ["Njellim, but Áŋŋel from March to August · Next visit Wed, Mar 10"]

  tab.click("Add a reader")
  tab.type("Name", "Ovllá")
  tab.type("Books a visit", "3")
  tab.click("Save")
  expect tab.is_visible("Add at least one language.")
  tab.type("Language 1", "inari")
  tab.click("Add a language")
  tab.type("Language 2", "inari")
  tab.click("Save")
  expect tab.is_visible("A language is listed twice.")
  tab.type("Language 2", "lule")
  tab.type("Easiest level in language 2", "Fluent reading")
  tab.click("Save")
  expect tab.texts(css(".appetite")) == ["3 books a visit"]
  expect tab.texts(css(".reader .skill"))
    == ["Inari Sámi · Easy readers to chapter books", "Lule Sámi · Chapter books to fluent reading"]
}

test "a move to another stop takes the due dates along" {
  tab = open(village(), "/households/1")
  tab.click("Edit")
  tab.type("Stop", "Áŋŋel")
  tab.click("Save")
  expect tab.texts(css(".at-home .note")) == ["Áile, not due until Mar 10"]
}

test "correcting a reader's language takes the wrong book out of their bag" {
  tab = open(packed_village(), "/households/1")
  tab.click("Edit Uulá")
  tab.type("Language 1", "skolt")
  tab.click("Save")
  expect tab.is_visible("Put back on the shelf: Puásui.")
  tab.click("Trip")
  expect bag(tab, "Aikio") == ["Geassi"]
}

test "a household is removed only once its books are back, and that can be undone" {
  tab = open(village(), "/households/1")
  tab.click("Remove")
  tab.click("Remove them")
  expect tab.has_text(css(".toasts"), "A book is still on loan")
    and tab.address() == "/households/1"
  tab.click("Giđđa is aboard")
  tab.click("Remove")
  tab.click("Remove them")
  expect tab.is_visible("3 readers in 2 households")
  tab.click("Undo")
  expect tab.is_visible("5 readers in 3 households")
  tab.visit("/households/99")
  expect tab.is_visible("There's no such household")
}

test "a reader is removed only after a yes" {
  tab = open(village(), "/households/1")
  for (answer, left) in [("Cancel", 2), ("Remove them", 1)] {
    tab.click("Remove Uulá")
    tab.click(answer)
    expect tab.count(css(".reader")) == left
  }
}

test "a reader who moves to a household that's been visited has their book put back" {
  tab = open(packed_village())
  tab.click("Hand over to Feodoroff")
  tab.click("Aikio")
  tab.click("Edit Uulá")
  tab.type("Household", "Feodoroff")
  tab.click("Save")
  expect tab.is_visible("Put back on the shelf: Puásui.")
  tab.click("Trip")
  expect bag(tab, "Feodoroff").is_empty() and bag(tab, "Aikio") == ["Geassi"]
}

test "the librarian is told when a reader's packed books have to change bags" {
  tab = open(packed_village(), "/households/1")
  tab.click("Edit Uulá")
  tab.type("Household", "Feodoroff")
  tab.click("Save")
  expect tab.is_visible("Move Puásui to the bag for Feodoroff.")
  tab.click("Trip")
  expect bag(tab, "Feodoroff") == ["Puásui"] and bag(tab, "Aikio") == ["Geassi"]
}
