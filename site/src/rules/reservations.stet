// Making and ending a reservation, and what it costs to be out when its copy comes.
import json { Json }
import time { Date }
import ./ids { BookId, HouseholdId, ReaderId }
import ./readers { Reader }
import ./records { Records }
import ./refusals { Refusal }
import ./register { Register }

pub const most_reservations = 5

// A visit at which nobody was home for a reservation's copy.
pub data Miss { household: HouseholdId, day: Date, number: Int }

// Its number and those of its misses are counted out with the ids, so they say which came first
// even within a day.
pub data Reservation { made: Date, number: Int, misses: List<Miss> = [] }

pub Miss is Json
pub Reservation is Json

// The lowest rank is first in the queue. Two that were missed in one bag keep their order.
pub fn Reservation.rank(self) -> (Int, Int) { (@misses.last()?.number else @number, @number) }

pub fn Reservation.is_numbered_by(self, last_id: Int) -> Bool {
  @number <= last_id and @misses.all(miss => miss.number <= last_id)
}

fn Reservation.without_miss(self, household: HouseholdId, day: Date) -> Reservation {
  Reservation { ..self, misses: @misses.filter(it => it.household != household or it.day != day) }
}

// Returns the readers who have reserved a title, in their order.
pub fn queue(records: Records, book: BookId) -> List<ReaderId> {
  var waiting = List<ReaderId>()
  for id, reader in records.readers {
    if reader.reservations.has(book) { waiting.push(id) }
  }

  waiting.sorted_by(id => records.readers[id].reservations[book].rank())
}

// Returns why the reader can't reserve the title, or none if they can.
pub fn objection(records: Records, id: ReaderId, book: BookId) -> Refusal? {
  reader = records.readers.get(id) else return :gone
  language = records.books.get(book)?.language else return :gone
  if not reader.reads(language) { return :other_language }
  if reader.had.has(book) { return :already_had }
  if reader.reservations.has(book) { return :reserved_twice }
  if reader.reservations.size >= most_reservations { return :too_many }
  none
}

pub fn reserve(edit records: Records, id: ReaderId, book: BookId, today: Date) {
  if objection(records, id, book) is some(refusal) { fail refusal }
  number = records.new_id()
  records.readers[id].reservations[book] = Reservation { made: today, number }
}

// Its packed copy goes back on the shelf, even if the book would suit the reader anyway.
pub fn cancel(edit register: Register, id: ReaderId, book: BookId, today: Date) {
  if not register.records.has_reserved(id, book) { fail Refusal.gone }
  packed = register.copies_where(
    item => item.book == book and item.place is :bagged(loan) and loan.reader == id
  )
  for item in packed { register.shelve(item) }
  register.revise(today, (edit records) => records.readers[id].end_reservation(book))
}

// Sends each of these reservations to the back of its queue, or ends it if it was missed before.
pub fn record_miss(
  edit records: Records,
  missed: [(ReaderId, BookId)],
  household: HouseholdId,
  day: Date,
) {
  if missed.is_empty() { return }
  miss = Miss { household, day, number: records.new_id() }
  for id, edit reader in records.readers {
    for book, was in copy reader.reservations {
      if missed.has((id, book)) { add_miss(edit reader, book, was, miss) }
    }
  }
}

fn add_miss(edit reader: Reader, book: BookId, was: Reservation, miss: Miss) {
  now = Reservation { ..was, misses: was.misses + [miss] }
  if was.misses.is_empty() {
    reader.reservations[book] = now
  } else {
    reader.reservations.retain((other, _) => other != book)
    reader.lapsed[book] = now
  }
}

// Takes back what that visit did to a reader's reservations. One that it ended takes the place of
// any that they've made for the title since, but stays ended if it would be their sixth.
pub fn take_back_miss(edit reader: Reader, household: HouseholdId, day: Date) {
  for _, edit it in reader.reservations { it = it.without_miss(household, day) }
  for book, was in copy reader.lapsed {
    now = was.without_miss(household, day)
    if now == was { continue }
    reader.lapsed.retain((other, _) => other != book)
    if reader.reservations.has(book) or reader.reservations.size < most_reservations {
      reader.reservations[book] = now
    }
  }
}
