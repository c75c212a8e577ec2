// What it means to share new titles in turn. Only claims use this file, and it calls none of the
// code that deals them.
import time { Date }
import ./books { Book, Catalog }
import ./calendar { is_next_open_visit }
import ./copies { BookCopy }
import ./dealing { DealtCopy }
import ./households { Household }
import ./ids { BookId, CopyId, HouseholdId, ReaderId }
import ./readers { Reader, is_first_loan }
import ./records { Records }
import ./register { Register }
import ./waiting { Waiting }

pub spec fn is_new_on(day: Date, book: Book) -> Bool {
  book.arrived is some(arrived) and day.day_number() < arrived.day_number() + 365
}

// A turn is a reader's first loan of a title, once that has arrived and while it's new.
pub spec fn is_turn(day: Date, reader: Reader, catalog: Catalog) -> Bool {
  any id, _ in reader.had {
    is_first_loan(day, reader, id)
      and catalog.get(id) is some(book)
      and is_new_on(day, book)
      and book.arrived is some(arrived)
      and arrived <= day
  }
}

// Lending the reader a book that they'd already had gives them no turn, and takes none away.
pub spec fn repeat_is_no_turn(
  reader: ReaderId,
  book: BookId,
  before: Records,
  after: Records,
) -> Bool {
  not before.has_had(reader, book) or every day: Date {
    is_turn(day, after.readers[reader], after.books)
      == is_turn(day, before.readers[reader], before.books)
  }
}

pub spec fn missed_turn_on(day: Date, records: Records, household: HouseholdId) -> Bool {
  records.households.get(household) is some(it) and it.missed_turns.has(day)
}

// A turn counts the same whether it was taken or missed.
pub spec fn had_turn_on(day: Date, records: Records, household: HouseholdId) -> Bool {
  missed_turn_on(day, records, household) or any _, reader in records.readers {
    reader.household == household and is_turn(day, reader, records.books)
  }
}

pub spec fn keeps_missed_turns(before: Records, after: Records) -> Bool {
  every id, was in before.households { after.households.get(id)?.missed_turns == was.missed_turns }
}

// Whether the household missed a turn on that day is now `is_missed`, and no other has changed.
pub spec fn sets_missed_turn(
  household: HouseholdId,
  day: Date,
  is_missed: Bool,
  before: Records,
  after: Records,
) -> Bool {
  every id: HouseholdId {
    every other: Date {
      missed_turn_on(other, after, id)
        == if id == household and other == day {
          is_missed
        } else {
          missed_turn_on(other, before, id)
        }
    }
  }
}

// The household's bag for that day has a new title, other than a repeat.
pub spec fn has_turn_in_bag(register: Register, household: HouseholdId, day: Date) -> Bool {
  any _, item in register.copies { is_packed_turn(item, household, day, register.records) }
}

pub spec fn is_packed_turn(
  item: BookCopy,
  household: HouseholdId,
  day: Date,
  records: Records,
) -> Bool {
  item.place is :bagged(loan)
    and loan.day == day
    and records.lives_in(loan.reader, household)
    and is_new_on(day, records.books[item.book])
    and not records.has_had(loan.reader, item.book)
}

pub spec fn is_last_turn(last: Date?, records: Records, household: HouseholdId) -> Bool {
  (if last is some(day) { had_turn_on(day, records, household) }) and every day: Date {
    if had_turn_on(day, records, household) { last is some(latest) and day <= latest }
  }
}

pub spec fn are_last_turns(days: Map<HouseholdId, Date?>, records: Records) -> Bool {
  every id, _ in records.households {
    days.get(id) is some(last) and is_last_turn(last, records, id)
  }
}

// The entry has its household's next visit and last turn right.
pub spec fn is_true_entry(waiting: Waiting, records: Records, day: Date) -> Bool {
  records.households.get(waiting.household) is some(household)
    and is_next_open_visit(waiting.visit, household, records.stops, day)
    and is_last_turn(waiting.last_turn, records, waiting.household)
}

// Whoever has gone longer without a turn is ahead, and in a tie, whoever was registered first.
pub spec fn is_ahead(a: Waiting, b: Waiting) -> Bool {
  if a.last_turn == b.last_turn { return Int(a.household) < Int(b.household) }
  later = b.last_turn else return false
  earlier = a.last_turn else return true
  earlier < later
}

pub spec fn is_true_line(waiting: [Waiting], records: Records, day: Date) -> Bool {
  (every it in waiting { is_true_entry(it, records, day) })
    and (every j in 0..waiting.size {
      every i in 0..j { is_ahead(waiting[i], waiting[j]) }
    })
    and every id, household in records.households {
      if can_borrow(household, records, day) {
        any it in waiting { it.household == id }
      }
    }
}

spec fn can_borrow(household: Household, records: Records, day: Date) -> Bool {
  household.next_open_visit(records.stops, day) is some(visit)
    and household.due_date(records.stops, visit) is not none
}

// The household's visit is within five weeks, the bus hasn't already been there on `day`, and no
// new title is packed for it.
pub spec fn is_owed_a_turn(waiting: Waiting, register: Register, day: Date) -> Bool {
  records = register.records
  waiting.visit.day_number() <= day.day_number() + 35
    and records.households.get(waiting.household) is some(household)
    and not household.outcomes.has(day)
    and every _, item in register.copies {
      if item.place is :bagged(loan) and records.lives_in(loan.reader, waiting.household) {
        records.has_had(loan.reader, item.book) or not is_new_on(loan.day, records.books[item.book])
      }
    }
}

pub spec fn is_new_and_aboard(id: CopyId, register: Register, day: Date) -> Bool {
  register.copies.get(id) is some(item)
    and item.place is :aboard
    and register.records.books.get(item.book) is some(book)
    and is_new_on(day, book)
}

// Someone in the household may have the title and hasn't turned it down, and nobody there has had
// it or has it packed.
pub spec fn could_take(waiting: Waiting, book: BookId, register: Register) -> Bool {
  records = register.records
  (any id: ReaderId {
    records.lives_in(id, waiting.household)
      and records.may_have(id, book)
      and not records.readers[id].declined.has((book, waiting.visit))
  })
    and (every id: ReaderId {
      if records.lives_in(id, waiting.household) { not records.has_had(id, book) }
    })
    and not has_a_copy(waiting.household, book, register)
}

// This is `could_take`, whether or not the title has been taken out of a bag.
pub spec fn suits(household: HouseholdId, book: BookId, register: Register) -> Bool {
  records = register.records
  not has_a_copy(household, book, register)
    and (any id: ReaderId {
      records.lives_in(id, household) and records.may_have(id, book)
    })
    and every id: ReaderId {
      if records.lives_in(id, household) { not records.has_had(id, book) }
    }
}

// Someone in the household has the title packed or at home.
pub spec fn has_a_copy(household: HouseholdId, book: BookId, register: Register) -> Bool {
  any _, item in register.copies {
    item.book == book
      and item.loan() is some(loan)
      and register.records.lives_in(loan.reader, household)
  }
}

// These are the turns for the trip on `day`, if `line` is today's.
pub spec fn is_fair_deal(
  turns: [DealtCopy],
  line: [Waiting],
  register: Register,
  day: Date,
) -> Bool {
  records = register.records
  (every turn in turns {
    is_new_and_aboard(turn.item, register, day) and any it in line {
      is_owed_a_turn(it, register, day) and is_offer(turn, it, register)
    }
  })
    // No copy is dealt twice, and no household gets two.
    and (every j in 0..turns.size {
      every i in 0..j {
        turns[i].item != turns[j].item
          and records.readers[turns[i].reader].household
            != records.readers[turns[j].reader].household
      }
    })
    // Nobody jumps the line.
    and every it in line {
      not is_owed_a_turn(it, register, day)
        or (any turn in turns { records.lives_in(turn.reader, it.household) })
        or was_outranked(it, line, turns, register, day)
    }
}

// The turn gives the household a copy that it could take, at its next visit.
pub spec fn is_offer(turn: DealtCopy, waiting: Waiting, register: Register) -> Bool {
  register.copies.get(turn.item)?.book == turn.book
    and could_take(waiting, turn.book, register)
    and register.records.lives_in(turn.reader, waiting.household)
    and register.records.may_have(turn.reader, turn.book)
    and turn.visit == waiting.visit
}

// Every new copy that the household could take has gone to one that's ahead of it in `line`.
pub spec fn was_outranked(
  waiting: Waiting,
  line: [Waiting],
  turns: [DealtCopy],
  register: Register,
  day: Date,
) -> Bool {
  every id, item in register.copies {
    if is_new_and_aboard(id, register, day) and could_take(waiting, item.book, register) {
      went_ahead(id, waiting, line, turns, register)
    }
  }
}

pub spec fn went_ahead(
  id: CopyId,
  waiting: Waiting,
  line: [Waiting],
  turns: [DealtCopy],
  register: Register,
) -> Bool {
  any turn in turns {
    turn.item == id and any other in line {
      register.records.lives_in(turn.reader, other.household) and is_ahead(other, waiting)
    }
  }
}
