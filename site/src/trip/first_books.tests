// Every reader's first book comes before anyone's second, and before what they'd prefer.
import test_tabs { css }
import ../fixtures { aile, hamlet, hamlet_records, open }
import ../rules/books { Part }
import ../rules/helpers { add_reader, mark_had }
import ../rules/ids { BookId, ReaderId }
import ../rules/languages { Skill }
import ../rules/readers { Appetite }
import ../rules/records { Records }

with test_tabs

// Packs today's bags, and returns the reader and the title of each book in them.
fn packed(records: Records) -> List<Text> {
  tab = open(hamlet(records))
  tab.click("Pack the bags")
  found = records.readers.values().flat_map(
    reader => tab.texts(css(".portion:has([aria-label=\"Add a book for {reader.name}\"]) .title"))
      .map(title => "{reader.name}: {title}")
  )
  tab.close()
  found
}

test "a reader of two languages leaves the only book that suits another" {
  cases: List<(Appetite, Int)> = [(2, 1), (1, 1), (2, 2)]
  for (appetite, household) in cases {
    var records = hamlet_records(["Geassi", "Puásui"])
    records.books[BookId(3)].language = :inari
    records.readers[aile].skills.push(Skill { language: :inari, easiest: :easy, hardest: :easy })
    records.readers[aile].appetite = appetite
    add_reader(edit records, 2, household: household, languages: [:inari])
    records.readers[ReaderId(2)].name = "Uulá"
    expect packed(records) == ["Áile: Geassi", "Piera: Giđđa", "Uulá: Puásui"]
  }
}

test "a reader leaves their sequel to one who has read everything else" {
  var records = hamlet_records(["Geassi", "Dolla"])
  records.readers[aile].appetite = 2
  for number in 1..=2 {
    records.books[BookId(number)].part = Part { series: "Jahki", number }
  }

  add_reader(edit records, 6, household: 1)
  records.readers[ReaderId(6)].name = "Elle"
  mark_had(edit records, 6, [1, 3])
  expect packed(records) == ["Áile: Dolla", "Piera: Giđđa", "Elle: Geassi"]
}

test "two readers of two languages each leave a book to the next, so that all four get one" {
  var records = hamlet_records(["Geassi", "Puásui", "Toll"])
  records.books[BookId(3)].language = :inari
  records.books[BookId(4)].language = :skolt
  records.readers[aile].skills.push(Skill { language: :inari, easiest: :easy, hardest: :easy })
  add_reader(edit records, 2, household: 1, languages: [:inari, :skolt])
  add_reader(edit records, 3, household: 2, languages: [:skolt])
  records.readers[ReaderId(2)].name = "Uulá"
  records.readers[ReaderId(3)].name = "Näskk"
  expect packed(records) == ["Áile: Geassi", "Piera: Giđđa", "Uulá: Puásui", "Näskk: Toll"]
}
