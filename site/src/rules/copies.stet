// Where a copy is, and where it's allowed to be.
import json { Json }
import time { Date }
import ./calendar { comes_to, is_due_date, stays_away }
import ./ids { BookId, CopyId, ReaderId }
import ./records { Records }

// `day` is that of the visit at which the copy is handed over.
pub data Loan { reader: ReaderId, day: Date, due: Date } where day < due

// A copy has just one place, so it can't be in two bags, or in a bag while it's at someone's home.
pub type Place = aboard | bagged(Loan) | lent(Loan)

pub data BookCopy { book: BookId, place: Place = :aboard }

pub Loan is Json
pub Place is Json
pub BookCopy is Json

pub fn BookCopy.loan(self) -> Loan? {
  match @place {
    :aboard => none
    :bagged(loan) | :lent(loan) => loan
  }
}

// Returns the due date, or today if that has passed.
pub fn Loan.due_or(self, today: Date) -> Date {
  if today < @due { @due } else { today }
}

pub fn BookCopy.is_well_placed(self, records: Records) -> Bool {
  match @place {
    :aboard => true
    :bagged(loan) => records.bus_visits(loan.reader, loan.due)
      and records.bus_visits(loan.reader, loan.day)
      and not records.visit_is_over(loan.reader, loan.day)
      and records.may_have(loan.reader, @book)
    :lent(loan) => records.bus_visits(loan.reader, loan.due) and records.has_had(loan.reader, @book)
  }
}

pub fn BookCopy.is_lent_but_unread(self, records: Records) -> Bool {
  @place is :lent(loan)
    and records.readers.get(loan.reader) is some(reader)
    and not reader.had.has(@book)
}

pub spec fn has_usual_length(loan: Loan, records: Records) -> Bool {
  records.readers.get(loan.reader) is some(reader)
    and records.households.get(reader.household) is some(household)
    and is_due_date(loan.due, household, records.stops, loan.day)
}

// Returns the loan of a book to a reader on that day, if the rules allow that.
pub fn loan_for(records: Records, book: BookId, reader: ReaderId, day: Date) -> Loan? {
  if not records.may_have(reader, book) or not records.bus_visits(reader, day) { return none }
  household = try records.household_of(reader)
  Loan { reader, day, due: try household.due_date(records.stops, day) }
}

// Returns the place of a book that's packed for a reader on that day, if the rules allow that.
pub fn bag_for(records: Records, book: BookId, reader: ReaderId, day: Date) -> Place? {
  claim if result is some(place) {
    place is :bagged(loan)
      and loan.reader == reader
      and loan.day == day
      and has_usual_length(loan, records)
      and BookCopy { book, place }.is_well_placed(records)
  }

  if records.visit_is_over(reader, day) { return none }
  :bagged(try loan_for(records, book, reader, day))
}

// Returns where the copy belongs once the records have changed. A packed one may go back on the
// shelf, and a lent one may be due later. It's none if a lent one could never be collected.
pub fn BookCopy.mended(self, records: Records, today: Date) -> BookCopy? {
  claim if result is some(now) {
    now.is_well_placed(records)
      and now.is_same_or_unpacked(self)
      and now.keeps_a_good_loan(self, records, today)
  }

  match @place {
    :aboard => self
    :bagged(loan) => BookCopy {
      ..self,
      place: bag_for(records, @book, loan.reader, loan.day) else :aboard,
    }
    :lent(loan) => {
      if not records.has_had(loan.reader, @book) { return none }
      if records.bus_visits(loan.reader, loan.due) { return self }
      household = try records.household_of(loan.reader)
      due = try household.next_visit(records.stops, loan.due_or(today))
      BookCopy { ..self, place: :lent(Loan { ..loan, due }) }
    }
  }
}

pub spec fn BookCopy.is_same_or_unpacked(self, before: BookCopy) -> Bool {
  @book == before.book and match before.place {
    :aboard => @place is :aboard
    :bagged(was) => @place is :aboard
      or @place is :bagged(now) and now.reader == was.reader and now.day == was.day
    :lent(was) => @place is :lent(now)
      and now.reader == was.reader
      and now.day == was.day
      and now.due >= was.due
  }
}

// Every copy that was at someone's home is still there.
pub spec fn keeps_loans(before: Map<CopyId, BookCopy>, after: Map<CopyId, BookCopy>) -> Bool {
  every id, was in before {
    if was.place is :lent(_) { after.get(id) is some(now) and now.is_same_or_unpacked(was) }
  }
}

// A renewal runs to the first visit that's after both the due date and today.
pub spec fn is_renewal(was: Loan, now: Loan, records: Records, today: Date) -> Bool {
  from = max(was.due.day_number(), today.day_number()) + 1
  now.reader == was.reader
    and now.day == was.day
    and now.due.day_number() >= from
    and records.readers.get(was.reader) is some(reader)
    and records.households.get(reader.household) is some(household)
    and stays_away(household, records.stops, from, now.due.day_number())
}

// The copy is due at the reader's first visit from the loan's due date on, or from today if later.
pub spec fn is_due_at_first_visit(
  item: BookCopy,
  was: Loan,
  records: Records,
  today: Date,
) -> Bool {
  from = max(was.due.day_number(), today.day_number())
  item.place is :lent(now)
    and records.readers.get(was.reader) is some(reader)
    and records.households.get(reader.household) is some(household)
    and now.due.day_number() >= from
    and comes_to(household, records.stops, now.due)
    and stays_away(household, records.stops, from, now.due.day_number())
}

// A lent copy's due date moves only if the bus no longer comes on that day.
pub spec fn BookCopy.keeps_a_good_loan(
  self,
  before: BookCopy,
  records: Records,
  today: Date,
) -> Bool {
  :lent(loan) = before.place else return true
  if records.bus_visits(loan.reader, loan.due) {
    self == before
  } else {
    is_due_at_first_visit(self, loan, records, today)
  }
}
