// Where a copy is, and where it's allowed to be.
import json { Json }
import time { Date }
import ./delays { Delay }
import ./households { Household, Timetable, shortest_loan }
import ./ids { BookId, ReaderId }
import ./lending {
  due_date_moves_for_cause, has_usual_length, is_renewal, stays_put_or_is_unpacked,
}
import ./records { Records }

// `day` is that of the visit at which the copy is handed over. Only a lent copy has a `delay`,
// since a packed one's due date is worked out afresh at every change.
pub data Loan { reader: ReaderId, day: Date, due: Date, delay: Delay? = none } where day < due

// A copy has just one place, so it can't be in two bags, or in a bag while it's at someone's home.
pub type Place = aboard | bagged(Loan) | lent(Loan)

pub data BookCopy { book: BookId, place: Place = :aboard }

pub Loan is Json
pub Place is Json
pub BookCopy is Json

pub fn BookCopy.loan(self) -> Loan? {
  match @place {
    :aboard => none
    :bagged(loan) | :lent(loan) => loan
  }
}

// Returns the due date, or today if that has passed.
pub fn Loan.due_or(self, today: Date) -> Date { max(@due, today) }

// Returns the loan as it's handed over, with any break or call-off that has made it longer.
pub fn Loan.begun(self, records: Records) -> Loan {
  claim result == Loan { ..self, delay: result.delay }

  from = @day.plus_days(shortest_loan) else panic("its due date is no earlier")
  @with_due_date(@due, Delay { from }.with_step(:changed, @day, records, @reader))
}

// Returns the loan with one more visit, or none if the bus has no later one.
pub fn Loan.renewed(self, records: Records, today: Date) -> Loan? {
  claim if result is some(now) {
    is_renewal(self, now, records, today) and records.bus_visits(@reader, now.due)
  }

  due = try records.household_of(@reader)?.next_visit(records.stops, @due_or(today), wait: 1)
  so_far = @delay else Delay { from: @due }
  @with_due_date(due, so_far.with_step(:renewed, today, records, @reader))
}

// Returns the loan as it stands after an edit, or none if it could never be collected.
fn Loan.rescheduled(self, before: Records, after: Records, today: Date) -> Loan? {
  household = try after.household_of(@reader)

  // With no delay there's nothing to take back, so only losing its visit could move the date.
  if @delay is none and household.is_visited(after.stops, @due) { return self }

  so_far = @delay else Delay { from: @due }.with_step(:changed, today, before, @reader)
  (soonest, corrected) = match so_far.corrected(before, after) {
    some(it) => @brought_forward(it, household, after, today)
    none => (@due, so_far)
  }

  due = try pushed_to_a_visit(soonest, household, after.stops, today)
  @with_due_date(due, corrected.with_step(:changed, today, after, @reader))
}

// Returns the due date, which is sooner if the corrected delay leads to an earlier open visit. The
// delay comes back with a step for that.
fn Loan.brought_forward(
  self,
  take corrected: Delay,
  household: Household,
  records: Records,
  today: Date,
) -> (Date, Delay) {
  earliest = corrected.due() else @due
  if earliest >= @due { return (@due, corrected) }

  // It never comes forward to a visit that has gone by or been recorded.
  visit = household.next_open_visit(records.stops, max(earliest, today))
  due = if visit is some(day) and @day < day < @due { day } else { @due }
  first_open_day = if household.outcomes.has(today) { today.plus_days(1) else today } else { today }
  (due, corrected.with_step(:corrected, first_open_day, records, @reader))
}

// Returns `due` if the bus comes that day, and otherwise its first visit after that, from today on.
fn pushed_to_a_visit(due: Date, household: Household, stops: Timetable, today: Date) -> Date? {
  if household.is_visited(stops, due) { due } else { household.next_visit(stops, max(due, today)) }
}

// Returns the loan with that due date, and with the delay that led to it if that's worth keeping.
fn Loan.with_due_date(self, due: Date, delay: Delay) -> Loan {
  proved require @day < due

  // Judging a delay means replaying it twice, and most edits leave it as it was.
  if due == @due and @delay == delay { return self }
  Loan { ..self, due, delay: delay.if_worth_keeping(due) }
}

pub fn BookCopy.is_well_placed(self, records: Records) -> Bool {
  match @place {
    :aboard => true
    :bagged(loan) => records.bus_visits(loan.reader, loan.due)
      and records.bus_visits(loan.reader, loan.day)
      and not records.visit_is_over(loan.reader, loan.day)
      and records.may_have(loan.reader, @book)
    :lent(loan) => records.bus_visits(loan.reader, loan.due) and records.has_had(loan.reader, @book)
  }
}

pub fn BookCopy.is_lent_but_unread(self, records: Records) -> Bool {
  @place is :lent(loan)
    and records.readers.get(loan.reader) is some(reader)
    and not reader.had.has(@book)
}

// Returns the loan of a book to a reader on that day, if the rules allow that.
pub fn loan_for(records: Records, book: BookId, reader: ReaderId, day: Date) -> Loan? {
  if not records.may_have(reader, book) or not records.bus_visits(reader, day) { return none }
  household = try records.household_of(reader)
  Loan { reader, day, due: try household.due_date(records.stops, day) }
}

// Returns the place of a book that's packed for a reader on that day, if the rules allow that.
pub fn bag_for(records: Records, book: BookId, reader: ReaderId, day: Date) -> Place? {
  claim if result is some(place) {
    place is :bagged(loan)
      and loan.reader == reader
      and loan.day == day
      and has_usual_length(loan, records)
      and BookCopy { book, place }.is_well_placed(records)
  }

  if records.visit_is_over(reader, day) { return none }
  :bagged(try loan_for(records, book, reader, day))
}

// Returns where the copy belongs once the records have changed. A packed one may go back on the
// shelf, and a lent one may be due on another day. It's none if that could never be collected.
pub fn BookCopy.mended(self, before: Records, records: Records, today: Date) -> BookCopy? {
  claim if result is some(now) {
    now.is_well_placed(records)
      and stays_put_or_is_unpacked(self, now)
      and due_date_moves_for_cause(self, now, before, records, today)
  }

  match @place {
    :aboard => self
    :bagged(loan) => BookCopy {
      ..self,
      place: bag_for(records, @book, loan.reader, loan.day) else :aboard,
    }
    :lent(loan) => {
      if not records.has_had(loan.reader, @book) { return none }
      BookCopy { ..self, place: :lent(try loan.rescheduled(before, records, today)) }
    }
  }
}
