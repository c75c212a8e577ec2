import test_tabs { css }
import ../fixtures { column, open, village, village_records }
import ../rules/books { Part }
import ../rules/helpers { add_book }
import ../rules/ids { ReaderId }
import ../rules/register { Register }

with test_tabs

// Uulá has five books to go, Risten also reads chapter books, and Jahki lacks its third part.
fn uneven() -> Register {
  var records = village_records()
  for id in 5..=7 { add_book(edit records, id, language: :inari) }
  add_book(edit records, 8, part: Part { series: "Jahki", number: 4 })
  records.readers[ReaderId(5)].skills[0].hardest = :chapter
  village(records)
}

test "the readers are listed by how soon they run out" {
  tab = open(uneven(), "/outlook")
  expect column(tab, 1)
    == ["Näskk Feodoroff", "Áile Aikio", "Piera Feodoroff", "Risten Magga", "Uulá Aikio"]
  expect column(tab, 3) == ["0 of 0", "1 of 2", "2 of 2", "2 of 2", "5 of 5"]
  expect column(tab, 4) == ["Already", "Today", "Apr 5", "Apr 14", "Jul 5"]
  expect column(tab, 5)
    == ["Nothing left", "Running low", "Running low", "Running low", "Enough for now"]
  expect tab.attribute(css("tbody tr:nth-child(2) .spines span"), "style")?.contains("50%") == true
}

test "each language says what would help" {
  tab = open(uneven(), "/outlook")
  expect tab.texts(css(".need h2")) == ["North Sámi", "Skolt Sámi"]
  expect tab.texts(css(".need hgroup p"))
    == ["3 readers are short of books", "1 reader is short of books"]
  expect tab.texts(css(".need dd")) == ["0", "3", "1", "0", "0", "1", "0", "0"]
  expect tab.texts(css(".need .gap")) == ["Part 3 of Jahki is holding up the rest of its series."]
}

test "the trip and the household show the same figures" {
  tab = open(uneven())
  expect tab.texts(css(".short li"))
    == ["Näskk Skolt Sámi 0 left", "Áile North Sámi 1 left", "Piera North Sámi 2 left"]
  tab.click("Aikio")
  expect tab.texts(css(".reader .left")) == ["1 left", "5 left"]
}
