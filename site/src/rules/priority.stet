// What it means to serve a title's reservations in order. Only claims use this file, and it calls
// none of the code that deals them.
import time { Date }
import ./dealing { DealtCopy }
import ./fairness { has_a_copy }
import ./ids { BookId, CopyId, HouseholdId, ReaderId }
import ./queues
import ./readers { is_in_order }
import ./records { Records }
import ./register { Register }
import ./reservations { Reservation }
import ./turns

// A reservation joins the back of its queue when it's made, and again when it's missed.
pub spec fn joined(it: Reservation) -> Int {
  if it.misses.last() is some(miss) { miss.number } else { it.number }
}

// `a` has reserved the title, and `b` either hasn't or is further back in its queue.
pub spec fn is_before(a: ReaderId, b: ReaderId, book: BookId, records: Records) -> Bool {
  first = records.readers.get(a)?.reservations.get(book) else return false
  second = records.readers.get(b)?.reservations.get(book) else return true
  joined(first) < joined(second) or joined(first) == joined(second) and first.number < second.number
}

// Returns the reader's next open visit, if the title could be kept for it on the trip of `day`.
// This leaves out whether their household is being dealt a copy.
pub spec fn ready_visit(
  id: ReaderId,
  book: BookId,
  register: Register,
  day: Date,
  today: Date,
) -> Date? {
  records = register.records
  reader = try records.readers.get(id)
  household = try records.households.get(reader.household)
  visit = try household.next_open_visit(records.stops, today)
  is_ready = reader.reservations.has(book)
    and is_in_order(reader, records.books, try records.books.get(book))
    and visit.day_number() <= day.day_number() + 35
    and household.due_date(records.stops, visit) is not none
    and not has_a_copy(reader.household, book, register)
    and not reader.declined.has((book, visit))
  if is_ready { visit } else { none }
}

pub spec fn live_together(a: ReaderId, b: ReaderId, records: Records) -> Bool {
  records.readers.get(a) is some(reader) and records.lives_in(b, reader.household)
}

pub spec fn gets_a_turn(id: ReaderId, book: BookId, turns: [DealtCopy], records: Records) -> Bool {
  any turn in turns {
    turn.book == book and live_together(id, turn.reader, records)
  }
}

// The reservation is ready, and nobody in the reader's household is dealt a copy.
pub spec fn goes_without(
  id: ReaderId,
  book: BookId,
  turns: [DealtCopy],
  reserved: [DealtCopy],
  register: Register,
  day: Date,
  today: Date,
) -> Bool {
  ready_visit(id, book, register, day, today) is not none
    and not gets_a_turn(id, book, turns, register.records)
    and not any it in reserved {
      it.book == book and live_together(id, it.reader, register.records)
    }
}

// It's a copy of the title that the turns leave aboard.
pub spec fn is_spare(id: CopyId, book: BookId, turns: [DealtCopy], register: Register) -> Bool {
  register.copies.get(id) is some(item)
    and item.book == book
    and item.place is :aboard
    and every turn in turns { turn.item != id }
}

// A spare copy goes to a ready reservation, for the reader's next open visit.
pub spec fn serves_a_reservation(
  it: DealtCopy,
  turns: [DealtCopy],
  register: Register,
  day: Date,
  today: Date,
) -> Bool {
  is_spare(it.item, it.book, turns, register)
    and ready_visit(it.reader, it.book, register, day, today) == it.visit
    and not gets_a_turn(it.reader, it.book, turns, register.records)
}

// Every spare copy of the title is dealt to a reservation that isn't behind this reader's.
pub spec fn is_outranked(
  id: ReaderId,
  book: BookId,
  turns: [DealtCopy],
  reserved: [DealtCopy],
  register: Register,
) -> Bool {
  every item: CopyId {
    if is_spare(item, book, turns, register) {
      any it in reserved {
        it.item == item and not is_before(id, it.reader, book, register.records)
      }
    }
  }
}

// The copy is a turn, or else nobody who goes without that title is ahead of this reader.
pub spec fn jumps_no_queue(
  item: CopyId,
  reader: ReaderId,
  register: Register,
  day: Date,
  today: Date,
) -> Bool {
  for_turns = turns.turns(register, day, today)
  reserved = queues.deal(register, for_turns, day, today)
  book = register.copies[item].book
  (any turn in for_turns { turn.item == item }) or every other: ReaderId {
    not (is_before(other, reader, book, register.records)
      and goes_without(other, book, for_turns, reserved, register, day, today))
  }
}

// A reservation is ready, as for a trip today, and no copy of the title is aboard.
pub spec fn is_needed_back(book: BookId, register: Register, today: Date) -> Bool {
  (any id: ReaderId { ready_visit(id, book, register, today, today) is not none })
    and every _, item in register.copies { item.book != book or item.place is not :aboard }
}

pub spec fn has_copy_in_bag(
  id: ReaderId,
  book: BookId,
  household: HouseholdId,
  day: Date,
  register: Register,
) -> Bool {
  register.records.has_reserved(id, book)
    and register.records.lives_in(id, household)
    and any _, item in register.copies {
      item.book == book and item.place is :bagged(loan) and loan.reader == id and loan.day == day
    }
}

// A reservation that had a copy in the bag has ended if it was missed before, and has otherwise
// joined its queue later than any that was there. No other has changed.
pub spec fn pays_for_absence(
  household: HouseholdId,
  day: Date,
  before: Register,
  after: Records,
) -> Bool {
  every id, was in before.records.readers {
    after.readers.get(id) is some(now) and every book, it in was.reservations {
      if not has_copy_in_bag(id, book, household, day, before) {
        now.reservations.get(book) == it
      } else if it.misses.is_empty() {
        now.reservations.get(book) is some(moved) and joined(moved) > before.records.last_id
      } else {
        not now.reservations.has(book)
      }
    }
  }
}
