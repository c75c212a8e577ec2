import time { Date, TimeOfDay }
import ./books { Book, Part }
import ./households { Household }
import ./ids { BookId, HouseholdId, ReaderId, StopId }
import ./languages { Language, Skill }
import ./readers { Appetite, Reader }
import ./records { Records }
import ./register { Register }
import ./stops { Season, Stop, Week, Weekday }

pub fn date(text: Str) -> Date { Date.parse(text) else panic("a test's date is valid") }

pub fn stop(name: Str, weekday: Weekday, weeks: List<Week>, season: Season = Season {}) -> Stop {
  Stop { name, weekday, weeks, season, time: TimeOfDay { hour: 10, minute: 0, second: 0, ms: 0 } }
}

// This is the second Tuesday of the month, as are February 9 and March 9.
pub fn trip_day() -> Date { date("2027-01-12") }

// Stop 1 is served on the second Tuesday of each month, and stop 2 on the fourth Thursday.
pub fn two_stops() -> Records {
  var records = Records { last_id: 1000 }
  records.stops[StopId(1)] = stop("Njellim", 2, [2])
  records.stops[StopId(2)] = stop("Áŋŋel", 4, [4])
  records
}

// Adds a reader of easy books. Their household is added too, if it isn't there yet.
pub fn add_reader(
  edit records: Records,
  id: Int,
  household: Int,
  languages: [Language] = [:north],
  at_stop: Int = 1,
  appetite: Appetite = 1,
) {
  _ = records.households.get_or_insert(HouseholdId(household), Household {
    name: "House {household}",
    home: StopId(at_stop),
  })

  skills = languages.map(language => Skill { language, easiest: :easy, hardest: :easy })
  records.readers[ReaderId(id)] = Reader {
    name: "Reader {id}",
    household: HouseholdId(household),
    skills,
    appetite,
  }
}

pub fn add_book(
  edit records: Records,
  id: Int,
  language: Language = :north,
  part: Part? = none,
  is_new: Bool = false,
  title: Str? = none,
) {
  arrived: Date? = if is_new { date("2026-12-01") } else { none }
  records.books[BookId(id)] = Book {
    title: title else "Book {id}",
    language,
    level: :easy,
    part,
    arrived,
  }
}

pub fn mark_had(edit records: Records, reader: Int, books: [Int], days: List<Date> = []) {
  for book in books {
    records.readers[ReaderId(reader)].had[BookId(book)] = copy days
  }
}

// Returns a register with one copy of each book, and one more for each mention in `spares`.
pub fn stocked(records: Records, spares: [Int] = []) -> Register {
  var register = Register()
  register.amend(records, trip_day())
  for book in records.books.keys() + spares.map(id => BookId(id)) { register.add_copy(book) }
  register
}
