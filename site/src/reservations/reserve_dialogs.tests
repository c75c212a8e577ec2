import test_tabs { BrowserTab, css, open_tab }
import ../fixtures {
  hamlet_records, hamlet_with_a_loan, open, piera, queue, reserve, reserved, risten,
}

with test_tabs

fn refusal(tab: BrowserTab) -> List<Text> { tab.texts(css("dialog .alert")) }

test "a title is reserved from the book's page, the reader's page, or a bag that's handed over" {
  tab = open(hamlet_with_a_loan(hamlet_records(["Beana"])), "/books/2")
  tab.click("Reserve")
  tab.type("Find a reader", "magga")
  tab.press("enter")
  expect tab.is_visible("Beana is reserved for Risten.")

  tab.visit("/households/2")
  reserve(tab, "Piera", "Beana")
  tab.click("Trip")
  tab.click("Hand over to Aikio")
  reserve(tab, "Áile", "Beana")
  tab.reload()
  expect queue(tab, "Beana") == [
    "Risten Magga: Kept for Mar 10",
    "Piera Feodoroff: Waiting for a copy",
    "Áile Aikio: Waiting for a copy",
  ]
}

test "a book's page says why a reader can't reserve it" {
  tab = open(reserved([(piera, 1)]), "/books/1")
  tab.click("Reserve")
  expect tab.texts(css("[role=option] .name")) == ["Risten Magga", "Áile Aikio", "Piera Feodoroff"]
  expect tab.texts(css("[role=option] .badge")) == ["Has had it", "Already reserved"]
  tab.click(css("[role=option] .name", text: "Áile Aikio"))
  expect refusal(tab) == [Refusal.already_had.message()] and tab.is_disabled("Undo")
}

test "a reader's list says which titles they can't reserve, and why" {
  var records = hamlet_records(["Puásui", "Beana", "Dolla", "Fanas", "Guolli", "Jávri"])
  records.books[BookId(2)].language = :inari
  var register = reserved([(piera, 1), (piera, 3), (piera, 4), (piera, 5)], records)
  register.withdraw(register.copies_of(BookId(6))[0])
  tab = open(register)
  for (reader, title, why) in [
    ("Áile", "Giđđa", Refusal.already_had),
    ("Piera", "Puásui", :other_language),
    ("Piera", "Giđđa", :reserved_twice),
  ] {
    reserve(tab, reader, title)
    expect refusal(tab) == [why.message()]
    tab.click("Cancel")
  }

  reserve(tab, "Piera", "Guolli")
  reserve(tab, "Piera", "Jávri")
  expect refusal(tab) == ["They already have five reservations. Cancel one first."]
  tab.click("Cancel")
  expect queue(tab, "Guolli") == ["Piera Feodoroff: Waiting for a copy"]
  expect tab.is_visible("0 copies") and queue(tab, "Jávri").is_empty()
}

test "two tabs reserve into one queue, and can't reserve a title twice" {
  first = open(hamlet_with_a_loan())
  second = open_tab("/")
  third = open_tab("/households/3")
  for tab in [first, second] { tab.click("Reserve a title for Piera") }
  reserve(third, "Risten", "Giđđa")
  for tab in [first, second] { tab.click(css("[role=option] .title", text: "Giđđa")) }
  expect refusal(second) == [Refusal.reserved_twice.message()]
  expect queue(third, "Giđđa")
    == ["Risten Magga: Waiting for a copy", "Piera Feodoroff: Waiting for a copy"]
}
