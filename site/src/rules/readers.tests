import ./books { Part }
import ./languages { Level }

fn fox(language: Language, number: Int) -> Book {
  Book { title: "Fox {number}", language, level: :easy, part: Part { series: "Fox", number } }
}

// The North Sámi series has parts 1, 2 and 4, and the Inari Sámi one has parts 1 and 2.
fn foxes() -> Catalog {
  books = [fox(:north, 1), fox(:north, 2), fox(:north, 4), fox(:inari, 1), fox(:inari, 2)]
  var catalog = Catalog()
  for i, book in books { catalog[BookId(i)] = book }
  catalog
}

fn reader_of(skills: List<Skill>, had: [Int] = []) -> Reader {
  Reader {
    name: "Áile",
    household: HouseholdId(1),
    skills,
    had: Map.of(had, id => (BookId(id), [])),
  }
}

fn easy(language: Language) -> Skill { Skill { language, easiest: :easy, hardest: :easy } }

fn offered(reader: Reader) -> List<Int> {
  catalog = foxes()
  catalog.keys().filter(id => reader.may_have(catalog, id)).map(id => Int(id))
}

test "no language stands in for another" {
  for spoken in Language.all {
    for written in Language.all {
      book = Book { title: "Snow", language: written, level: :easy }
      expected: Obstacle? = if spoken == written { none } else { :other_language }
      expect reader_of([easy(spoken)]).obstacle(Catalog(), BookId(0), book) == expected
    }
  }
}

test "a level in one language says nothing about another" {
  reader =
    reader_of([Skill { language: :north, easiest: :chapter, hardest: :fluent }, easy(:inari)])
  expect Level.all.filter(level => reader.is_suited_by(Book { title: "", language: :north, level }))
    == [:chapter, :fluent]
  expect offered(reader) == [3]
}

test "a series goes on in the language that it was begun in, and stops at a gap" {
  both: List<Skill> = [easy(:north), easy(:inari)]
  expect offered(reader_of(both)) == [0, 3]
  expect offered(reader_of(both, had: [0])) == [1, 3]
  expect offered(reader_of(both, had: [0, 1])) == [3]
  expect reader_of(both, had: [0, 1]).skipped_part(foxes(), fox(:north, 4)) == 3
}

test "a repeat has to be asked for, and may have been outgrown" {
  var reader =
    reader_of([Skill { language: :north, easiest: :fluent, hardest: :fluent }], had: [0, 3])
  expect offered(reader).is_empty()
  reader.asked_again = [BookId(0), BookId(3)]
  expect offered(reader) == [0]
}
