// Calling off a stop's visit, whether it's still to come or the bus never came.
import time { Date }
import ./calendar { calls_at }
import ./copies { BookCopy }
import ./edits
import ./ids { StopId }
import ./lending { is_due_at_first_visit, no_loan_ends_or_shortens }
import ./records { Records }
import ./refusals { Refusal }
import ./register { Register }

// The copy is packed for that visit to the stop, or is at someone's home and due at it.
spec fn awaits(item: BookCopy, stop: StopId, day: Date, records: Records) -> Bool {
  match item.place {
    :aboard => false
    :bagged(loan) => loan.day == day and records.stop_of(loan.reader, day) == stop
    :lent(loan) => loan.due == day and records.stop_of(loan.reader, day) == stop
  }
}

// A copy is waiting for the visit, and nothing says that the bus was there.
spec fn is_left_open(stop: StopId, day: Date, register: Register) -> Bool {
  (any _, item in register.copies { awaits(item, stop, day, register.records) })
    and every _, household in register.records.households {
      household.stop_in(day.month) != stop or not household.outcomes.has(day)
    }
}

// Returns the days before `today` on which the stop's visit can still be called off, in order.
pub fn earlier_days(register: Register, stop: StopId, today: Date) -> List<Date> {
  claim every day: Date {
    result.has(day) == (day < today and is_left_open(stop, day, register))
  }

  var days = Set<Date>()
  for _, item in register.copies {
    invariant every day: Date {
      days.has(day)
        == (day < today and any id, it in register.copies {
          not _rest.has(id) and awaits(it, stop, day, register.records)
        })
    }

    loan = item.loan() else continue
    day = if item.place is :lent(_) { loan.due } else { loan.day }
    if day < today and register.records.stop_of(loan.reader, day) == stop { days.add(day) }
  }

  awaited = days.keys()
  prove every day: Date { awaited.has(day) == days.has(day) }
  open = awaited.filter(day => not register.records.is_recorded(stop, day))
  prove every day: Date {
    open.has(day) == (day < today and is_left_open(stop, day, register))
  }

  open.sorted()
}

pub fn call_off(edit register: Register, stop: StopId, day: Date, today: Date) {
  spec before = old register
  claim if succeeds { not calls_at(register.records.stops[stop], day) }
  claim if succeeds and day < today { is_left_open(stop, day, before) }

  // Nobody misses a turn, and no reader's history changes.
  claim identical(register.records, Records { ..before.records, stops: register.records.stops })
  claim no_loan_ends_or_shortens(before.copies, register.copies)

  // Its bags are unpacked, and what was due at it is due at the first visit that's still to come.
  claim if succeeds {
    every id, was in before.copies {
      if awaits(was, stop, day, before.records) {
        register.copies.get(id) is some(now) and match was.place {
          :lent(loan) => is_due_at_first_visit(now, loan, register.records, today)
          else => now.place is :aboard
        }
      }
    }
  }

  var records = copy register.records
  edits.set_served(edit records, stop, day, false)
  if day < today and not earlier_days(register, stop, today).has(day) { fail Refusal.nothing_left }
  register.amend(records, today)
}
