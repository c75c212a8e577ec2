// Who may be offered which book.
import json { Json }
import time { Date }
import ./books { Book, Catalog }
import ./ids { BookId, HouseholdId }
import ./languages { Language, Skill }
import ./reservations { Reservation, most_reservations }

pub type Appetite = Int where 1 <= it <= 10, "Choose from 1 to 10 books a visit."

pub data Reader {
  name: Text,
  household: HouseholdId,
  skills: List<Skill>,
  // How many unread books they'd like at each visit.
  appetite: Appetite = 2,
  // Every book that they've had, with the days on which it was lent, where those are known.
  had: Map<BookId, List<Date>> = Map(),
  // Those of the days in `had` on which a book was lent only as a repeat. The dates alone can't
  // show that, since the earlier loan may have none.
  repeats: Map<BookId, List<Date>> = Map(),
  // The books that they've asked to have once more.
  asked_again: List<BookId> = [],
  // The books that were taken out of their bag, each with the day of that visit.
  declined: List<(BookId, Date)> = [],
  reservations: Map<BookId, Reservation> = Map(),
  // The reservations that a second "Nobody home" ended, in case that's taken back.
  lapsed: Map<BookId, Reservation> = Map(),
}

pub Reader is Json

// Why a reader can't be offered a book.
pub type Obstacle = other_language | other_level | earlier_part(Int) | already_had

pub fn Reader.reads(self, language: Language) -> Bool {
  @skills.any(skill => skill.language == language)
}

pub fn Reader.has_declined(self, book: BookId, day: Date) -> Bool { @declined.has((book, day)) }

// Returns the day of their first loan of a book, if they've had it and that day is known.
pub fn Reader.first_loan(self, book: BookId) -> Date? {
  claim every day: Date { (result == day) == is_first_loan(day, self, book) }

  days = try @had.get(book)
  again = @repeats.get(book) else return days.min()
  days.filter(day => not again.has(day)).min()
}

// Whether they had the book as a repeat on that day, which may also be the day of their first loan.
pub fn Reader.had_again(self, book: BookId, day: Date) -> Bool {
  first_loans = if @first_loan(book) == day { 1 } else { 0 }
  @had.get(book) is some(days) and days.count(other => other == day) > first_loans
}

// The reader has now had the book, which uses up any request or reservation for it.
pub fn Reader.add_loan(edit self, book: BookId, day: Date) {
  claim if old @had.has(book) {
    every id: BookId {
      every other: Date {
        is_first_loan(other, self, id) == is_first_loan(other, old self, id)
      }
    }
  }

  if @had.get(book) is some(days) and not days.has(day) {
    @repeats.get_or_insert(book, []).push(day)
  }

  @had.get_or_insert(book, []).push(day)
  @asked_again.retain(other => other != book)
  @end_reservation(book)
}

// Ends it for good, so that "They came after all" can't bring it back.
pub fn Reader.end_reservation(edit self, book: BookId) {
  @reservations.retain((other, _) => other != book)
  @lapsed.retain((other, _) => other != book)
}

// A title can be reserved only while it's unread, and in one of their languages.
pub fn Reader.could_reserve(self, catalog: Catalog, id: BookId) -> Bool {
  catalog.get(id) is some(book) and @reads(book.language) and not @had.has(id)
}

pub fn Reader.has_sound_reservations(self, catalog: Catalog, last_id: Int) -> Bool {
  @reservations.size <= most_reservations
    and @reservations.all(
      (book, it) => @could_reserve(catalog, book) and it.is_numbered_by(last_id)
    )
    and @lapsed.all((book, it) => @could_reserve(catalog, book) and it.is_numbered_by(last_id))
}

pub fn Reader.is_suited_by(self, book: Book) -> Bool {
  @skills.any(skill => skill.covers(book.language, book.level))
}

pub fn Reader.has_had_part(
  self,
  catalog: Catalog,
  language: Language,
  series: Str,
  number: Int,
) -> Bool {
  @had.any((id, _) => catalog.get(id) is some(book) and book.is_part(language, series, number))
}

// Returns the first part of the book's series that the reader would be skipping. A part that the
// library lacks counts too, since a gap spoils the story just as much.
pub fn Reader.skipped_part(self, catalog: Catalog, book: Book) -> Int? {
  claim (result is none) == is_in_order(self, catalog, book)

  part = try book.part
  for number in 1..part.number {
    if not @has_had_part(catalog, book.language, part.series, number) { return number }
  }

  none
}

// A title that's reserved, or a favorite that's asked for again, needn't be at the reader's level.
pub fn Reader.obstacle(self, catalog: Catalog, id: BookId, book: Book) -> Obstacle? {
  if not @reads(book.language) { return :other_language }
  if @had.has(id) {
    return if @asked_again.has(id) { none } else { :already_had }
  }

  if not @is_suited_by(book) and not @reservations.has(id) { return :other_level }
  :earlier_part(try @skipped_part(catalog, book))
}

pub fn Reader.may_have(self, catalog: Catalog, id: BookId) -> Bool {
  claim result == (catalog.get(id) is some(book) and is_fair_offer(self, catalog, id, book))

  book = catalog.get(id) else return false
  @obstacle(catalog, id, book) is none
}

// These say what the brief asks for, without any of the helpers above.
spec fn is_fair_offer(reader: Reader, catalog: Catalog, id: BookId, book: Book) -> Bool {
  if reader.had.has(id) {
    reader.asked_again.has(id) and any skill in reader.skills { skill.language == book.language }
  } else {
    is_in_order(reader, catalog, book) and any skill in reader.skills {
      skill.language == book.language
        and (reader.reservations.has(id)
          or Int(skill.easiest) <= Int(book.level) <= Int(skill.hardest))
    }
  }
}

pub spec fn is_in_order(reader: Reader, catalog: Catalog, book: Book) -> Bool {
  part = book.part else return true
  every number in 1..part.number {
    any id, _ in reader.had {
      catalog.get(id) is some(earlier)
        and earlier.language == book.language
        and earlier.part is some(it)
        and it.series == part.series
        and it.number == number
    }
  }
}

spec fn is_repeat_on(day: Date, reader: Reader, book: BookId) -> Bool {
  reader.repeats.get(book) is some(days) and days.has(day)
}

// It's the reader's earliest dated loan of the book, apart from repeats.
pub spec fn is_first_loan(day: Date, reader: Reader, book: BookId) -> Bool {
  reader.had.get(book) is some(days)
    and days.has(day)
    and not is_repeat_on(day, reader, book)
    and every other in days { day <= other or is_repeat_on(other, reader, book) }
}
