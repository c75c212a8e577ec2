// Making and ending a reservation.
import json { Json }
import time { Date }
import ./ids { BookId, ReaderId }
import ./records { Records }
import ./refusals { Refusal }
import ./register { Register }

pub const most_reservations = 5

// `number` is counted out with the ids, so it orders reservations that were made on the same day.
pub data Reservation { made: Date, number: Int }

pub Reservation is Json

// The lowest rank is first in the queue.
pub fn Reservation.rank(self) -> Int { @number }

// Returns the readers who have reserved a title, in their order.
pub fn queue(records: Records, book: BookId) -> List<ReaderId> {
  var waiting = List<ReaderId>()
  for id, reader in records.readers {
    if reader.reservations.has(book) { waiting.push(id) }
  }

  waiting.sorted_by(id => records.readers[id].reservations[book].rank())
}

// Returns why the reader can't reserve the title, or none if they can.
pub fn objection(records: Records, id: ReaderId, book: BookId) -> Refusal? {
  reader = records.readers.get(id) else return :gone
  language = records.books.get(book)?.language else return :gone
  if not reader.reads(language) { return :other_language }
  if reader.had.has(book) { return :already_had }
  if reader.reservations.has(book) { return :reserved_twice }
  if reader.reservations.size >= most_reservations { return :too_many }
  none
}

pub fn reserve(edit records: Records, id: ReaderId, book: BookId, today: Date) {
  if objection(records, id, book) is some(refusal) { fail refusal }
  number = records.new_id()
  records.readers[id].reservations[book] = Reservation { made: today, number }
}

// Its packed copy goes back on the shelf, even if the book would suit the reader anyway.
pub fn cancel(edit register: Register, id: ReaderId, book: BookId, today: Date) {
  if not register.records.has_reserved(id, book) { fail Refusal.gone }
  packed = register.copies_where(
    item => item.book == book and item.place is :bagged(loan) and loan.reader == id
  )
  for item in packed { register.shelve(item) }
  register.revise(today, (edit records) => records.readers[id].end_reservation(book))
}
