// How long a loan lasts, and what a change may do to one. Only claims use this file, and it calls
// none of the code that moves a due date.
import time { Date }
import ./calendar { calls_at, comes_to, is_due_date, stays_away }
import ./copies { BookCopy, Loan }
import ./ids { CopyId }
import ./records { Records }

// The copy is where it was, for the same reader and visit, or has gone from a bag to the shelf.
// This says nothing of its due date.
pub spec fn stays_put_or_is_unpacked(before: BookCopy, after: BookCopy) -> Bool {
  after.book == before.book and match before.place {
    :aboard => after.place is :aboard
    :bagged(was) => after.place is :aboard
      or after.place is :bagged(now) and now.reader == was.reader and now.day == was.day
    :lent(was) => after.place is :lent(now) and now.reader == was.reader and now.day == was.day
  }
}

// Every copy that was at someone's home is still there.
pub spec fn no_loan_ends(before: Map<CopyId, BookCopy>, after: Map<CopyId, BookCopy>) -> Bool {
  every id, was in before {
    if was.place is :lent(_) {
      after.get(id) is some(now) and stays_put_or_is_unpacked(was, now)
    }
  }
}

// They're all still there, and none is due sooner.
pub spec fn no_loan_ends_or_shortens(
  before: Map<CopyId, BookCopy>,
  after: Map<CopyId, BookCopy>,
) -> Bool {
  every id, was in before {
    if was.place is :lent(loan) {
      after.get(id) is some(now)
        and stays_put_or_is_unpacked(was, now)
        and now.place is :lent(kept)
        and kept.due >= loan.due
    }
  }
}

pub spec fn has_usual_length(loan: Loan, records: Records) -> Bool {
  records.readers.get(loan.reader) is some(reader)
    and records.households.get(reader.household) is some(household)
    and is_due_date(loan.due, household, records.stops, loan.day)
}

// A renewal runs to the first visit that's after both the due date and today.
pub spec fn is_renewal(was: Loan, now: Loan, records: Records, today: Date) -> Bool {
  from = max(was.due.day_number(), today.day_number()) + 1
  now.reader == was.reader
    and now.day == was.day
    and now.due.day_number() >= from
    and records.readers.get(was.reader) is some(reader)
    and records.households.get(reader.household) is some(household)
    and stays_away(household, records.stops, from, now.due.day_number())
}

// The copy is due at the reader's first visit from the loan's due date on, or from today if later.
pub spec fn is_due_at_first_visit(
  item: BookCopy,
  was: Loan,
  records: Records,
  today: Date,
) -> Bool {
  from = max(was.due.day_number(), today.day_number())
  item.place is :lent(now)
    and records.readers.get(was.reader) is some(reader)
    and records.households.get(reader.household) is some(household)
    and now.due.day_number() >= from
    and comes_to(household, records.stops, now.due)
    and stays_away(household, records.stops, from, now.due.day_number())
}

// The edit changes a household's break, or adds a single visit or puts one back.
pub spec fn corrects(before: Records, after: Records) -> Bool {
  (any id, was in before.households {
    after.households.get(id) is some(now) and now.break_days != was.break_days
  })
    or any id, was in before.stops {
      after.stops.get(id) is some(now) and any day: Date {
        calls_at(now, day)
          and not calls_at(was, day)
          and (was.canceled.has(day) or now.extra.has(day))
      }
    }
}

// A lent copy's due date comes forward only by a correction, and only to an open visit from today
// on. It moves later only if the bus no longer comes on that day.
pub spec fn due_date_moves_for_cause(
  before: BookCopy,
  after: BookCopy,
  earlier: Records,
  records: Records,
  today: Date,
) -> Bool {
  :lent(loan) = before.place else return true
  :lent(now) = after.place else return false
  if now.due < loan.due {
    corrects(earlier, records)
      and now.due >= today
      and not records.visit_is_over(loan.reader, now.due)
  } else if records.bus_visits(loan.reader, loan.due) {
    now.due == loan.due
  } else {
    is_due_at_first_visit(after, loan, records, today)
  }
}
