// Adding, changing and removing records. A function that saves takes the id of the record to
// change, or none to add one, and leaves alone whatever isn't on that record's form.
import time { Date }
import unicode
import ./books { Book }
import ./calendar { calls_at }
import ./fairness { had_turn_on, keeps_missed_turns }
import ./histories { changes_only, keeps_histories }
import ./households { Household }
import ./ids { BookId, HouseholdId, ReaderId, StopId }
import ./lending { no_loan_ends_or_shortens }
import ./readers { Reader }
import ./records { Records }
import ./refusals { Refusal }
import ./register { Register }
import ./stops { Stop }

fn tidy(name: Str) -> Text {
  trimmed = unicode.trim(name)
  if trimmed.is_empty() { fail Refusal.no_name }
  trimmed
}

fn is_same(a: Str, b: Str) -> Bool { unicode.name_key(a) == unicode.name_key(b) }

pub fn save_stop(edit records: Records, id: StopId?, stop: Stop) -> StopId {
  claim keeps_histories(old records, records)

  name = tidy(stop.name)
  if records.stops.any((other, it) => other != id and is_same(it.name, name)) {
    fail Refusal.name_taken
  }

  if stop.weeks.is_empty() { fail Refusal.no_weeks }

  was = if id is some(known) { records.stops.get(known) else fail Refusal.gone } else { stop }
  saved = Stop {
    ..stop,
    name,
    weeks: stop.weeks.sorted(),
    canceled: was.canceled,
    extra: was.extra,
  }

  stop_id = id else StopId(records.new_id())
  records.stops[stop_id] = saved
  stop_id
}

pub fn remove_stop(edit records: Records, id: StopId) {
  claim keeps_histories(old records, records)

  if records.households.any((_, household) => household.uses(id)) { fail Refusal.stop_in_use }
  records.stops.retain((other, _) => other != id)
}

// Calls off a visit, puts one back, or adds one that isn't in the timetable.
pub fn set_served(edit records: Records, id: StopId, day: Date, is_served: Bool) {
  claim keeps_histories(old records, records)
  claim if succeeds {
    every other: Date {
      calls_at(records.stops[id], other)
        == if other == day { is_served } else { calls_at(old records.stops[id], other) }
    }
  }

  if not is_served and records.is_recorded(id, day) { fail Refusal.visit_is_over }

  edit stop = records.stops.get(id) else fail Refusal.gone
  stop.canceled.retain(other => other != day)
  stop.extra.retain(other => other != day)
  if is_served and not stop.is_scheduled(day) { stop.extra.push(day) }
  if not is_served and stop.is_scheduled(day) { stop.canceled.push(day) }
}

pub fn save_household(
  edit records: Records,
  id: HouseholdId?,
  household: Household,
) -> HouseholdId {
  claim keeps_histories(old records, records)
  claim if old records.has_no_future_ids() { keeps_missed_turns(old records, records) }
  claim if succeeds {
    records.households[result].break_days == household.break_days
  }

  // A break costs nothing. No reader changes, so no reservation or queue does, and every household
  // keeps its turns and its recorded visits.
  claim identical(records.readers, old records.readers)
  claim if old records.has_no_future_ids() {
    every other, was in old records.households {
      records.households.get(other)?.outcomes == was.outcomes and every day: Date {
        had_turn_on(day, records, other) == had_turn_on(day, old records, other)
      }
    }
  }

  name = tidy(household.name)
  if records.households.any((other, it) => other != id and is_same(it.name, name)) {
    fail Refusal.name_taken
  }

  if not records.stops.has(household.home) { fail Refusal.gone }
  if household.away is some(stay) and not records.stops.has(stay.stop) { fail Refusal.gone }

  was = if id is some(known) {
    records.households.get(known) else fail Refusal.gone
  } else {
    household
  }

  saved = Household { ..household, name, outcomes: was.outcomes, missed_turns: was.missed_turns }
  household_id = id else HouseholdId(records.new_id())
  records.households[household_id] = saved
  household_id
}

pub fn remove_household(edit records: Records, id: HouseholdId) {
  claim every reader, was in old records.readers {
    if was.household == id {
      not records.readers.has(reader)
    } else {
      records.readers.get(reader) == was
    }
  }

  records.readers.retain((_, reader) => reader.household != id)
  records.households.retain((other, _) => other != id)
}

pub fn save_reader(edit records: Records, id: ReaderId?, reader: Reader) -> ReaderId {
  claim if old records.has_no_future_ids() { keeps_histories(old records, records) }

  name = tidy(reader.name)
  if records.readers.any(
    (other, it) => other != id and it.household == reader.household and is_same(it.name, name)
  ) {
    fail Refusal.name_taken
  }

  if reader.skills.is_empty() { fail Refusal.no_language }
  if Set.of(reader.skills.map(skill => skill.language)).size < reader.skills.size {
    fail Refusal.language_twice
  }

  if not records.households.has(reader.household) { fail Refusal.gone }

  was = if id is some(known) { records.readers.get(known) else fail Refusal.gone } else { reader }
  var saved = Reader {
    ..was,
    name,
    household: reader.household,
    skills: reader.skills,
    appetite: reader.appetite,
  }

  for book in was.reservations.keys() + was.lapsed.keys() {
    if not saved.reads(records.books[book].language) { saved.end_reservation(book) }
  }

  reader_id = id else ReaderId(records.new_id())
  records.readers[reader_id] = saved
  reader_id
}

pub fn remove_reader(edit records: Records, id: ReaderId) {
  claim not records.readers.has(id)
  claim every other, was in old records.readers { other == id or records.readers.get(other) == was }

  records.readers.retain((other, _) => other != id)
}

// Records a loan from before this register was kept, or a book that was read elsewhere.
pub fn add_past_loan(edit records: Records, id: ReaderId, book: BookId, day: Date?, today: Date) {
  claim if fails {
    identical(records, old records)
  } else {
    changes_only(id, book, old records, records)
  }

  claim if succeeds {
    spec was = old records.readers[id]
    records.readers[id].asked_again == was.asked_again
      and records.readers[id].repeats == was.repeats
      and records.readers[id].had.get(book) is some(days)
      and every lent_on: Date {
        days.has(lent_on) == (lent_on == day or (was.had.get(book) else []).has(lent_on))
      }
  }

  if not records.books.has(book) { fail Refusal.gone }
  if day is some(lent_on) and today < lent_on { fail Refusal.not_past }
  edit reader = records.readers.get(id) else fail Refusal.gone
  edit days = reader.had.get_or_insert(book, [])
  if day is some(lent_on) and not days.has(lent_on) { days.push(lent_on) }
  reader.end_reservation(book)
}

pub fn mark_unread(edit records: Records, id: ReaderId, book: BookId) {
  claim succeeds == (old records.readers.has(id))
  claim if fails {
    identical(records, old records)
  } else {
    changes_only(id, book, old records, records)
  }

  claim if succeeds {
    not records.readers[id].had.has(book)
      and not records.readers[id].repeats.has(book)
      and not records.readers[id].asked_again.has(book)
  }

  edit reader = records.readers.get(id) else fail Refusal.gone
  reader.had.retain((other, _) => other != book)
  reader.repeats.retain((other, _) => other != book)
  reader.asked_again.retain(other => other != book)
}

pub fn set_asked_again(edit records: Records, id: ReaderId, book: BookId, is_asked: Bool) {
  claim succeeds == (old records.has_had(id, book))
  claim if fails {
    identical(records, old records)
  } else {
    changes_only(id, book, old records, records)
  }

  claim if succeeds {
    records.readers[id].asked_again.has(book) == is_asked
      and records.readers[id].had == old records.readers[id].had
      and records.readers[id].repeats == old records.readers[id].repeats
  }

  edit reader = records.readers.get(id) else fail Refusal.gone
  if not reader.had.has(book) { fail Refusal.gone }
  reader.asked_again.retain(other => other != book)
  if is_asked { reader.asked_again.push(book) }
}

// A book that was entered twice could be lent twice to one reader, so that's refused.
pub fn save_book(edit records: Records, id: BookId?, book: Book, today: Date) -> BookId {
  claim keeps_histories(old records, records)
  claim if succeeds and records.books[result].arrived is some(arrived) { arrived <= today }

  // A new book never takes the place of one that someone has had.
  claim if old records.has_no_future_ids() {
    every other, was in old records.books { other == id or records.books.get(other) == was }
  }

  if id is some(known) and not records.books.has(known) { fail Refusal.gone }
  if book.arrives_after(today) { fail Refusal.not_arrived }
  var saved = Book { ..book, title: tidy(book.title), byline: unicode.trim(book.byline) }
  others = records.books.keys()
    .filter(other => other != id and records.books[other].language == book.language)
    .map(other => records.books[other])
  if edit saved.part is some(part) {
    part.series = spelling_of(tidy(part.series), others)
    if others.any(other => other.part == part) { fail Refusal.part_taken }
  }

  if others.any(
    other => is_same(other.title, saved.title) and is_same(other.byline, saved.byline)
  ) {
    fail Refusal.book_exists
  }

  book_id = id else BookId(records.new_id())
  records.books[book_id] = saved
  for _, edit reader in records.readers {
    if not reader.reads(book.language) { reader.end_reservation(book_id) }
  }

  book_id
}

pub fn add_book(edit register: Register, book: Book, copies: Int, today: Date) {
  claim keeps_histories(old register.records, register.records)
  claim no_loan_ends_or_shortens(old register.copies, register.copies)

  var id = BookId(0)
  register.revise(today, (edit records) => id = save_book(edit records, none, book, today))
  for _ in 0..copies { register.add_copy(id) }
}

// "rieban" joins the series "Rieban", instead of starting another.
fn spelling_of(series: Str, books: [Book]) -> Text {
  books.filter_map(book => book.part?.series).first_where(known => is_same(known, series))
    else series
}

// A book that someone has had stays on record, so that a replacement isn't taken for a new title.
pub fn remove_book(edit register: Register, id: BookId, today: Date) {
  claim keeps_histories(old register.records, register.records)
  claim no_loan_ends_or_shortens(old register.copies, register.copies)

  if register.records.readers.any((_, reader) => reader.had.has(id)) { fail Refusal.book_in_use }
  for item in register.copies_of(id) { register.withdraw(item) }
  register.revise(today, (edit records) => {
    records.books.retain((other, _) => other != id)
    for _, edit reader in records.readers { reader.end_reservation(id) }
  })
}
