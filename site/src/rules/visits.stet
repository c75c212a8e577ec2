// What the librarian does with one household's bag.
import time { Date }
import ./calendar { is_break_day }
import ./copies { BookCopy }
import ./fairness {
  had_turn_on, has_a_copy, has_turn_in_bag, is_packed_turn, keeps_missed_turns, sets_missed_turn,
}
import ./histories {
  is_same_about, keeps_histories, keeps_reservation, keeps_the_rest, records_loan,
}
import ./households { Outcome }
import ./ids { BookId, CopyId, HouseholdId, ReaderId }
import ./lending { no_loan_ends_or_shortens, stays_put_or_is_unpacked }
import ./priority { has_copy_in_bag, pays_for_absence }
import ./refusals { Refusal }
import ./register { Register }
import ./records { Records }
import ./reservations

pub fn bag(register: Register, household: HouseholdId, day: Date) -> List<CopyId> {
  claim every id: CopyId {
    result.has(id)
      == (register.copies.get(id) is some(item)
        and is_in_bag(item, register.records, household, day))
  }

  register.copies_where(
    item => item.place is :bagged(loan)
      and loan.day == day
      and register.records.lives_in(loan.reader, household)
  )
}

// Returns the copies that a household has at home, with the first that's due first.
pub fn at_home(register: Register, household: HouseholdId) -> List<CopyId> {
  register
    .copies_where(
      item => item.place is :lent(loan) and register.records.lives_in(loan.reader, household)
    )
    .sorted_by(id => register.copies[id].loan()?.due.day_number() else 0)
}

// Returns the titles that a household has at home or in a bag.
pub fn titles_held(register: Register, household: HouseholdId) -> Set<BookId> {
  claim every book: BookId { result.has(book) == has_a_copy(household, book, register) }

  held = register.copies_where(
    item => item.loan() is some(loan) and register.records.lives_in(loan.reader, household)
  )
  Set.of(held.map(id => register.copies[id].book))
}

// Lends the bag's books, or puts them back on the shelf if nobody was there to take them.
pub fn finish(
  edit register: Register,
  household: HouseholdId,
  day: Date,
  outcome: Outcome,
  today: Date,
) {
  // Each book in the bag ends up lent to its reader, or else on the shelf.
  claim if succeeds {
    every id, was in old register.copies {
      if is_in_bag(was, old register.records, household, day) {
        register.copies.get(id) is some(now) and match outcome {
          :handed_over => is_lent_as_packed(was, now)
          :nobody_home => now.place is :aboard
        }
      }
    }
  }

  // A household that's out can't stay at the head of the line, and hold up a title for the rest.
  // No other visit is a missed turn.
  claim if succeeds and outcome is :nobody_home and has_turn_in_bag(old register, household, day) {
    had_turn_on(day, register.records, household)
      and sets_missed_turn(household, day, true, old register.records, register.records)
  } else {
    keeps_missed_turns(old register.records, register.records)
  }

  claim if succeeds and outcome is :nobody_home {
    pays_for_absence(household, day, old register, register.records)
  }

  // Nobody can be marked as out, and pay for it, on a day of their break.
  claim if (old register.records).households.get(household) is some(it) and is_break_day(it, day) {
    fails and identical(register, old register)
  }

  // Nothing changes about any reader but the loans and the missed reservations.
  claim changes_only_for(bag(old register, household, day), old register, register.records)
  claim if outcome is :nobody_home {
    changes_only_missed(household, day, old register, register.records)
  }

  claim no_loan_ends_or_shortens(old register.copies, register.copies)

  if today < day { fail Refusal.too_early }
  visited = register.records.households.get(household) else fail Refusal.gone
  if not visited.is_visited(register.records.stops, day) { fail Refusal.gone }
  if visited.outcomes.has(day) { fail Refusal.visit_is_over }

  // A missed reservation is for one of the bag's books.
  prove every reader: ReaderId {
    every book: BookId {
      if has_copy_in_bag(reader, book, household, day, register) {
        any id in bag(register, household, day) {
          is_packed_for(register.copies.get(id), book, reader)
        }
      }
    }
  }

  if outcome is :handed_over { lend_all(edit register, bag(register, household, day)) }
  close(edit register, household, day, outcome, today)
}

// Closing the visit unpacks whatever is still in its bag.
fn close(
  edit register: Register,
  household: HouseholdId,
  day: Date,
  outcome: Outcome,
  today: Date,
) {
  proved require register.records.households.has(household)
  spec before = old register
  claim if outcome is :nobody_home {
    changes_only_missed(household, day, before, register.records)
  } else {
    identical(register.records.readers, before.records.readers)
  }

  claim no_loan_ends_or_shortens(before.copies, register.copies)
  claim if succeeds {
    every id, was in before.copies {
      if is_in_bag(was, before.records, household, day) {
        register.copies.get(id) is some(now) and now.place is :aboard
      }
    }
  }

  claim if succeeds and outcome is :nobody_home and has_turn_in_bag(before, household, day) {
    sets_missed_turn(household, day, true, before.records, register.records)
  } else {
    keeps_missed_turns(before.records, register.records)
  }

  claim if succeeds and outcome is :nobody_home {
    pays_for_absence(household, day, before, register.records)
  }

  misses_turn = outcome is :nobody_home and packed_turns(register, household).has(day)
  missed = if outcome is :nobody_home { reserved_in(register, household, day) } else { [] }
  register.revise(today, (edit records) => {
    reservations.record_miss(edit records, missed, household, day)
    edit visited = records.households[household]
    visited.outcomes[day] = outcome
    if misses_turn { visited.missed_turns.push(day) }
  })
}

// Returns the reservations that have a copy in the bag.
fn reserved_in(register: Register, household: HouseholdId, day: Date) -> List<(ReaderId, BookId)> {
  claim every id: ReaderId {
    every book: BookId {
      result.has((id, book)) == has_copy_in_bag(id, book, household, day, register)
    }
  }

  bag(register, household, day).filter_map(id => {
    item = register.copies[id]
    reader = try item.loan()?.reader
    if register.records.has_reserved(reader, item.book) { (reader, item.book) } else { none }
  })
}

// Returns the days for which the household's bag has a new title, other than a repeat.
pub fn packed_turns(register: Register, household: HouseholdId) -> List<Date> {
  claim every day: Date { result.has(day) == has_turn_in_bag(register, household, day) }

  records = register.records
  var days = List<Date>()
  for _, item in register.copies {
    invariant every day: Date {
      days.has(day) == any id, it in register.copies {
        not _rest.has(id) and is_packed_turn(it, household, day, records)
      }
    }

    :bagged(loan) = item.place else continue
    if records.lives_in(loan.reader, household)
        and records.books[item.book].is_new(loan.day)
        and not records.has_had(loan.reader, item.book) {
      days.push(loan.day)
    }
  }

  days
}

fn lend_all(edit register: Register, packed: [CopyId]) {
  spec before = old register
  claim changes_only_for(packed, before, register.records)
  claim identical(register.records.households, before.records.households)
  claim no_loan_ends_or_shortens(before.copies, register.copies)
  claim if succeeds { are_lent(packed, before, register) }

  for at, id in packed {
    invariant changes_only_for(packed, before, register.records)
    invariant are_lent(packed[..at], before, register)
    invariant every other: CopyId { register.copies.has(other) == before.copies.has(other) }

    spec was = register
    register.lend(id)
    prove was.copies[id].loan() is some(loan)
      and is_packed_for(before.copies.get(id), was.copies[id].book, loan.reader)
    prove is_lent_as_packed(before.copies[id], register.copies[id])
  }
}

spec fn are_lent(lent: [CopyId], before: Register, after: Register) -> Bool {
  every id, was in before.copies {
    after.copies.get(id) is some(now)
      and if lent.has(id) {
        is_lent_as_packed(was, now)
      } else {
        stays_put_or_is_unpacked(was, now)
      }
  }
}

spec fn is_in_bag(item: BookCopy, records: Records, household: HouseholdId, day: Date) -> Bool {
  item.place is :bagged(loan) and loan.day == day and records.lives_in(loan.reader, household)
}

spec fn is_lent_as_packed(was: BookCopy, now: BookCopy) -> Bool {
  now.book == was.book
    and was.place is :bagged(packed)
    and now.place is :lent(loan)
    and loan.reader == packed.reader
}

// The readers are the same, apart from what each one's history and reservations say about the books
// of those copies that were packed for them.
spec fn changes_only_for(packed: [CopyId], before: Register, after: Records) -> Bool {
  after.readers.keys() == before.records.readers.keys()
    and every reader, was in before.records.readers {
      after.readers.get(reader) is some(now) and keeps_the_rest(was, now) and every book: BookId {
        is_same_about(book, was, now) and keeps_reservation(book, was, now)
          or any id in packed { is_packed_for(before.copies.get(id), book, reader) }
      }
    }
}

// The readers are the same, apart from the reservations that had a copy in that bag.
spec fn changes_only_missed(
  household: HouseholdId,
  day: Date,
  before: Register,
  after: Records,
) -> Bool {
  after.readers.keys() == before.records.readers.keys()
    and keeps_histories(before.records, after)
    and every reader, was in before.records.readers {
      after.readers.get(reader) is some(now) and keeps_the_rest(was, now) and every book: BookId {
        keeps_reservation(book, was, now) or has_copy_in_bag(reader, book, household, day, before)
      }
    }
}

spec fn is_packed_for(item: BookCopy?, book: BookId, reader: ReaderId) -> Bool {
  item is some(it) and it.book == book and it.place is :bagged(loan) and loan.reader == reader
}

// For a household that turns up after all.
pub fn reopen(edit register: Register, household: HouseholdId, day: Date, today: Date) {
  claim keeps_histories(old register.records, register.records)
  claim no_loan_ends_or_shortens(old register.copies, register.copies)
  claim if succeeds {
    sets_missed_turn(household, day, false, old register.records, register.records)
  }

  register.revise(today, (edit records) => {
    edit visited = records.households.get(household) else fail Refusal.gone
    visited.outcomes.retain((other, outcome) => other != day or outcome is :handed_over)
    visited.missed_turns.retain(other => other != day)
    for _, edit reader in records.readers {
      reservations.take_back_miss(edit reader, household, day)
    }
  })
}

pub fn copies_aboard(register: Register, book: BookId) -> List<CopyId> {
  register.copies_where(item => item.book == book and item.place is :aboard)
}

// Adds a copy of a book to a bag. If that's already been handed over, the copy is lent at once.
pub fn put_in(edit register: Register, book: BookId, reader: ReaderId, day: Date) {
  spec before = old register.records
  claim if succeeds and before.visit_is_over(reader, day) {
    records_loan(reader, book, day, before, register.records)
  } else {
    keeps_histories(before, register.records)
  }

  claim no_loan_ends_or_shortens(old register.copies, register.copies)

  id = copy (copies_aboard(register, book).first() else fail Refusal.not_aboard)
  household = register.records.household_of(reader) else fail Refusal.gone
  match copy household.outcomes.get(day) {
    none => register.pack(id, reader, day)
    some(:handed_over) => register.lend_at_door(id, reader, day)
    some(:nobody_home) => fail Refusal.visit_is_over
  }
}

// The title is remembered, so that topping up the bag doesn't put it straight back.
pub fn take_out(edit register: Register, id: CopyId, today: Date) {
  claim keeps_histories(old register.records, register.records)
  claim no_loan_ends_or_shortens(old register.copies, register.copies)

  item = copy (register.copies.get(id) else fail Refusal.gone)
  :bagged(loan) = item.place else fail Refusal.gone
  register.shelve(id)
  register.revise(today, (edit records) => {
    edit declined = records.readers[loan.reader].declined
    declined.retain(((_, day)) => day >= today)
    declined.push((item.book, loan.day))
  })
}

// Only a copy that's lent comes aboard, so a second press can't take it out of its next bag.
pub fn take_back(edit register: Register, id: CopyId) {
  claim keeps_histories(old register.records, register.records)
  claim every other, was in old register.copies { other == id or register.copies.get(other) == was }

  if register.copies.get(id)?.place is not some(:lent(_)) { fail Refusal.gone }
  register.shelve(id)
}
