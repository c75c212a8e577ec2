import test_tabs { css }
import ../fixtures { add_new_title, bag, column, open, packed_village, village }

with test_tabs

test "the table counts as on the shelf only what's neither packed nor lent" {
  tab = open(packed_village(), "/books")
  expect tab.is_visible("4 titles, 4 copies")
  expect tab.texts(css("tbody .title")) == ["Geassi", "Giđđa", "Puásui", "Tullâ"]
  expect column(tab, 2) == ["North Sámi", "North Sámi", "Inari Sámi", "Inari Sámi"]
  expect column(tab, 4)[..2] == ["Jahki, part 2", "Jahki, part 1"]
  expect column(tab, 5) == ["0", "0", "0", "1"] and column(tab, 6) == ["1", "1", "1", "1"]
}

test "a new book needs a language, and then finds its reader" {
  tab = open(packed_village(), "/books")
  tab.click("Add a book")
  tab.type("Title", "Toll")
  tab.type("Copies", "2")
  tab.click("New title, shared in turn for its first year")
  tab.click("Save")
  expect tab.is_visible("Choose the book's language.")
  tab.type(css("dialog select", showing: "Choose one"), "Skolt Sámi")
  tab.click("Save")
  expect tab.is_visible("5 titles, 6 copies")

  tab.click("Trip")
  tab.click("Top up the bags")
  expect bag(tab, "Feodoroff") == ["Toll"] and tab.is_visible("New")
}

test "a series is suggested, and can't have a part twice" {
  tab = open(village(), "/books")
  tab.click("Add a book")
  tab.type("Title", "Čakča")
  tab.type(css("dialog select", showing: "Choose one"), "North Sámi")
  tab.type("Series, if any", "ja")
  tab.click(css("[role=option]", text: "Jahki"))
  tab.click("Save")
  expect tab.is_visible("Another book is already that part of the series.")
  tab.type("Part", "3")
  tab.click("Save")
  expect column(tab, 4)[0] == "Jahki, part 3"
}

test "a title can't arrive after today" {
  tab = open(village())
  add_new_title(tab, "Nubbi", "2027-03-02")
  expect tab.texts(css("dialog [role=alert]"))
    == ["A book can't have arrived after today. Enter it once it's here."]
  tab.type("Arrived", "2027-03-01")
  tab.click("Save")
  expect tab.is_visible("5 titles, 5 copies")
}
