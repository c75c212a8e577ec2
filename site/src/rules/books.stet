import json { Json }
import time { Date }
import ./ids { BookId }
import ./languages { Language, Level }

// A copy reaches about a dozen households in a year, so a title stays new for that long.
const days_as_new = 365

pub type PartNumber = Int where 1 <= it <= 99, "Number the part from 1 to 99."

// A book's place in a series. A series belongs to one language, so a translation is another series.
pub data Part { series: Text, number: PartNumber }

pub data Book {
  title: Text,
  byline: Text = "",
  language: Language,
  level: Level,
  part: Part? = none,
  // This is none for a book that has been in the collection for as long as anyone remembers.
  arrived: Date? = none,
}

pub type Catalog = Map<BookId, Book>

pub Part is Json
pub Book is Json

pub fn Book.is_new(self, day: Date) -> Bool {
  arrived = @arrived else return false
  day.day_number() - arrived.day_number() < days_as_new
}

pub fn Book.arrives_after(self, day: Date) -> Bool { @arrived is some(arrived) and day < arrived }

pub fn Book.is_part(self, language: Language, series: Str, number: Int) -> Bool {
  part = @part else return false
  @language == language and part.series == series and part.number == number
}

// Returns each part of a series up to its last known one, with none for a part that's missing.
pub fn series_of(catalog: Catalog, language: Language, series: Str) -> List<BookId?> {
  var parts = List<BookId?>()
  for id, book in catalog {
    part = book.part else continue
    if book.language != language or part.series != series { continue }
    while parts.size < part.number { parts.push(none) }
    parts[part.number - 1] = id
  }

  parts
}
