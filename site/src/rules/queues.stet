// Which reservations get the copies that are aboard, and what the others are waiting for. `turns`
// is always the trip's turns for new titles, which come first.
import time { Date }
import ./dealing { DealtCopy, most_days_kept }
import ./ids { BookId, CopyId, HouseholdId, ReaderId }
import ./priority {
  goes_without, is_needed_back, is_outranked, live_together, ready_visit, serves_a_reservation,
}
import ./records { Records }
import ./register { Register }
import ./reservations { queue }
import ./visits

// Why a reservation isn't ready for a trip.
pub type Snag = earlier_part(Int) | far_visit | no_due_date | in_household | taken_out(Date)

pub type Readiness = ready(visit: Date) | not_ready(Snag)

// This leaves out whether someone in the household is being dealt a copy.
fn own_readiness(
  register: Register,
  id: ReaderId,
  book: BookId,
  day: Date,
  today: Date,
) -> Readiness {
  claim if register.records.has_reserved(id, book) {
    match result {
      :ready(visit) => ready_visit(id, book, register, day, today) == visit
      :not_ready(_) => ready_visit(id, book, register, day, today) is none
    }
  }

  records = register.records
  reader = records.readers[id]
  household = records.households[reader.household]
  if reader.skipped_part(records.books, records.books[book]) is some(number) {
    return :not_ready(:earlier_part(number))
  }

  if visits.titles_held(register, reader.household).has(book) { return :not_ready(:in_household) }
  visit = household.next_open_visit(records.stops, today) else return :not_ready(:far_visit)
  if visit.day_number() - day.day_number() > most_days_kept { return :not_ready(:far_visit) }
  if household.due_date(records.stops, visit) is none { return :not_ready(:no_due_date) }
  if reader.has_declined(book, visit) { :not_ready(:taken_out(visit)) } else { :ready(visit) }
}

// Says whether a reservation is ready for the trip on `day`, which deals the copies in `dealt`.
pub fn readiness(
  register: Register,
  id: ReaderId,
  book: BookId,
  dealt: [DealtCopy],
  day: Date,
  today: Date,
) -> Readiness {
  claim if register.records.has_reserved(id, book) and result is :ready(visit) {
    ready_visit(id, book, register, day, today) == visit
  }

  claim if goes_without(id, book, dealt, [], register, day, today) { result is :ready(_) }

  records = register.records
  household = records.readers[id].household
  own = own_readiness(register, id, book, day, today)
  goes_to_housemate =
    dealt.any(it => it.book == book and it.reader != id and records.lives_in(it.reader, household))
  if own is :ready(_) and goes_to_housemate { :not_ready(:in_household) } else { own }
}

fn is_dealt_to(
  household: HouseholdId,
  book: BookId,
  turns: [DealtCopy],
  reserved: [DealtCopy],
  records: Records,
) -> Bool {
  turns.any(it => it.book == book and records.lives_in(it.reader, household))
    or reserved.any(it => records.lives_in(it.reader, household))
}

// Deals the copies of one title that the turns leave aboard, going down its queue.
pub fn deal_title(
  register: Register,
  book: BookId,
  turns: [DealtCopy],
  day: Date,
  today: Date,
) -> List<DealtCopy> {
  claim every it in result {
    it.book == book and serves_a_reservation(it, turns, register, day, today)
  }

  // No copy is dealt twice, and no household gets two.
  claim every j in 0..result.size {
    every i in 0..j {
      result[i].item != result[j].item
        and not live_together(result[j].reader, result[i].reader, register.records)
    }
  }

  claim every id: ReaderId {
    if goes_without(id, book, turns, result, register, day, today) {
      is_outranked(id, book, turns, result, register)
    }
  }

  records = register.records
  spare = visits.copies_aboard(register, book).filter(id => not turns.any(turn => turn.item == id))
  var reserved = List<DealtCopy>()
  line = queue(records, book)
  for at, reader in line {
    invariant every it in reserved {
      it.book == book
        and serves_a_reservation(it, turns, register, day, today)
        and line[..at].has(it.reader)
    }

    invariant every id in line[..at] {
      not goes_without(id, book, turns, reserved, register, day, today)
    }

    item = spare.first_where(id => not reserved.any(it => it.item == id)) else break
    if is_dealt_to(records.readers[reader].household, book, turns, reserved, records) { continue }
    :ready(visit) = own_readiness(register, reader, book, day, today) else continue
    reserved.push(DealtCopy { item, book, reader, visit, purpose: :reservation })
  }

  reserved
}

// Deals every reserved title, for the trip on `day`.
pub fn deal(register: Register, turns: [DealtCopy], day: Date, today: Date) -> List<DealtCopy> {
  claim every it in result { serves_a_reservation(it, turns, register, day, today) }
  claim every a in result {
    every b in result { a.item != b.item or a == b }
  }

  claim every id: ReaderId {
    every book: BookId {
      if goes_without(id, book, turns, result, register, day, today) {
        is_outranked(id, book, turns, result, register)
      }
    }
  }

  reserved_titles(register.records).flat_map(book => deal_title(register, book, turns, day, today))
}

pub fn reserved_titles(records: Records) -> List<BookId> {
  claim every id: ReaderId {
    every book: BookId {
      if records.has_reserved(id, book) { result.has(book) }
    }
  }

  var titles = Set<BookId>()
  for _, reader in records.readers {
    invariant every done, it in records.readers {
      _rest.has(done) or every book, _ in it.reservations { titles.has(book) }
    }

    for book, _ in reader.reservations { titles.add(book) }
  }

  titles.keys()
}

// Returns those in a title's queue who are ready for the trip on `day`, with a copy or without.
pub fn ready_readers(
  register: Register,
  book: BookId,
  turns: [DealtCopy],
  day: Date,
  today: Date,
) -> List<ReaderId> {
  claim every id in result { ready_visit(id, book, register, day, today) is not none }
  claim if visits.copies_aboard(register, book).is_empty() {
    every id: ReaderId {
      if goes_without(id, book, turns, [], register, day, today) { result.has(id) }
    }
  }

  reserved = deal_title(register, book, turns, day, today)
  prove if reserved.first() is some(it) { visits.copies_aboard(register, book).has(it.item) }
  dealt = turns + reserved
  queue(register.records, book)
    .filter(id => readiness(register, id, book, dealt, day, today) is :ready(_))
}

// Returns the first ready reader, if a title has more reservations ready than copies aboard.
// Its lent copies then can't be renewed.
pub fn first_in_need(
  register: Register,
  book: BookId,
  turns: [DealtCopy],
  today: Date,
) -> ReaderId? {
  claim if result is some(id) { ready_visit(id, book, register, today, today) is not none }
  claim if turns.all(turn => turn.book != book) and is_needed_back(book, register, today) {
    result is not none
  }

  ready = ready_readers(register, book, turns, today, today)
  aboard = visits.copies_aboard(register, book)
  prove if is_needed_back(book, register, today) { aboard.first() is none }
  if ready.size > aboard.size { ready[0] } else { none }
}
