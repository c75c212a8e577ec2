// Making and ending a reservation, and what it costs to be out when its copy comes.
import json { Json }
import time { Date }
import ./histories { keeps_histories, keeps_reservation }
import ./ids { BookId, CopyId, HouseholdId, ReaderId }
import ./lending { no_loan_ends_or_shortens }
import ./priority { is_before, joined }
import ./readers { Reader }
import ./records { Records }
import ./refusals { Refusal }
import ./register { Register }

pub const most_reservations = 5

// A visit at which nobody was home for a reservation's copy.
pub data Miss { household: HouseholdId, day: Date, number: Int }

// Its number and those of its misses are counted out with the ids, so they say which came first
// even within a day.
pub data Reservation { made: Date, number: Int, misses: List<Miss> = [] }

pub Miss is Json
pub Reservation is Json

// The lowest rank is first in the queue. Two that were missed in one bag keep their order.
pub fn Reservation.rank(self) -> (Int, Int) { (@misses.last()?.number else @number, @number) }

pub fn Reservation.is_numbered_by(self, last_id: Int) -> Bool {
  @number <= last_id and @misses.all(miss => miss.number <= last_id)
}

fn Reservation.without_miss(self, household: HouseholdId, day: Date) -> Reservation {
  Reservation { ..self, misses: @misses.filter(it => it.household != household or it.day != day) }
}

// Returns the readers who have reserved a title, in their order.
pub fn queue(records: Records, book: BookId) -> List<ReaderId> {
  claim every id: ReaderId { result.has(id) == records.has_reserved(id, book) }
  claim every j in 0..result.size {
    every i in 0..j {
      result[i] != result[j] and not is_before(result[j], result[i], book, records)
    }
  }

  var waiting = List<ReaderId>()
  for id, reader in records.readers {
    invariant every it: ReaderId {
      waiting.has(it) == (records.has_reserved(it, book) and not _rest.has(it))
    }

    invariant every j in 0..waiting.size {
      every i in 0..j { waiting[i] != waiting[j] }
    }

    if reader.reservations.has(book) { waiting.push(id) }
  }

  waiting.sorted_by(id => records.readers[id].reservations[book].rank())
}

// Returns why the reader can't reserve the title, or none if they can.
pub fn objection(records: Records, id: ReaderId, book: BookId) -> Refusal? {
  reader = records.readers.get(id) else return :gone
  language = records.books.get(book)?.language else return :gone
  if not reader.reads(language) { return :other_language }
  if reader.had.has(book) { return :already_had }
  if reader.reservations.has(book) { return :reserved_twice }
  if reader.reservations.size >= most_reservations { return :too_many }
  none
}

pub fn reserve(edit records: Records, id: ReaderId, book: BookId, today: Date) {
  spec before = old records
  claim succeeds
    == (before.readers.get(id) is some(reader)
      and before.books.get(book) is some(title)
      and (any skill in reader.skills { skill.language == title.language })
      and not reader.had.has(book)
      and not reader.reservations.has(book)
      and reader.reservations.size < 5)
  claim keeps_histories(before, records)
  claim if succeeds { records.has_reserved(id, book) }

  // It joins the back of the queue, and nobody else's place changes.
  claim if succeeds and before.has_sound_reservations() {
    every other: ReaderId {
      if before.has_reserved(other, book) { is_before(other, id, book, records) }
    }
  }

  claim every other, was in before.readers { other == id or records.readers.get(other) == was }

  if objection(records, id, book) is some(refusal) { fail refusal }
  number = records.new_id()
  records.readers[id].reservations[book] = Reservation { made: today, number }
}

// Its packed copy goes back on the shelf, even if the book would suit the reader anyway.
pub fn cancel(edit register: Register, id: ReaderId, book: BookId, today: Date) {
  claim keeps_histories(old register.records, register.records)
  claim no_loan_ends_or_shortens(old register.copies, register.copies)
  claim if succeeds {
    not register.records.has_reserved(id, book) and not register.has_packed(book, id)
  }

  if not register.records.has_reserved(id, book) { fail Refusal.gone }
  packed = register.copies_where(
    item => item.book == book and item.place is :bagged(loan) and loan.reader == id
  )
  for at, item in packed {
    invariant identical(register.records, old register.records)
    invariant every other: CopyId {
      register.copies.get(other) == (old register.copies).get(other) and not packed[..at].has(other)
        or packed.has(other) and register.copies.get(other)?.place == :aboard
    }

    register.shelve(item)
  }

  register.revise(today, (edit records) => records.readers[id].end_reservation(book))
}

// Sends each of these reservations to the back of its queue, or ends it if it was missed before.
pub fn record_miss(
  edit records: Records,
  missed: [(ReaderId, BookId)],
  household: HouseholdId,
  day: Date,
) {
  spec before = old records
  claim identical(records, Records { ..before, readers: records.readers, last_id: records.last_id })
  claim records.readers.keys() == before.readers.keys()
  claim every id, was in before.readers {
    records.readers.get(id) is some(now) and has_missed(missed, id, before.last_id + 1, was, now)
  }

  if missed.is_empty() { return }
  miss = Miss { household, day, number: records.new_id() }
  for id, edit reader in records.readers { add_miss(edit reader, id, missed, miss) }
}

fn add_miss(edit reader: Reader, id: ReaderId, missed: [(ReaderId, BookId)], miss: Miss) {
  claim has_missed(missed, id, miss.number, old reader, reader)

  for book, edit it in reader.reservations {
    if missed.has((id, book)) { it.misses.push(miss) }
  }

  for book, it in reader.reservations {
    invariant every other: BookId {
      reader.lapsed.get(other) == (old reader).lapsed.get(other)
        or missed.has((id, other)) and (old reader).reservations.has(other)
    }

    if missed.has((id, book)) and it.misses.size > 1 { reader.lapsed[book] = it }
  }

  reader.reservations.retain((book, it) => not (missed.has((id, book)) and it.misses.size > 1))
}

// Each of the reader's reservations that's in `missed` now has that number, or has ended if it had
// been missed before. Nothing else about them has changed, but for the ended ones that are kept.
spec fn has_missed(
  missed: [(ReaderId, BookId)],
  id: ReaderId,
  number: Int,
  was: Reader,
  now: Reader,
) -> Bool {
  identical(now, Reader { ..was, reservations: now.reservations, lapsed: now.lapsed })
    and every book: BookId {
      if missed.has((id, book)) and was.reservations.get(book) is some(it) {
        now.reservations.get(book).map(joined) == if it.misses.is_empty() { number } else { none }
      } else {
        keeps_reservation(book, was, now)
      }
    }
}

// Takes back what that visit did to a reader's reservations. One that it ended takes the place of
// any that they've made for the title since, but stays ended if it would be their sixth.
pub fn take_back_miss(edit reader: Reader, household: HouseholdId, day: Date) {
  for _, edit it in reader.reservations { it = it.without_miss(household, day) }
  for book, was in copy reader.lapsed {
    now = was.without_miss(household, day)
    if now == was { continue }
    reader.lapsed.retain((other, _) => other != book)
    if reader.reservations.has(book) or reader.reservations.size < most_reservations {
      reader.reservations[book] = now
    }
  }
}
