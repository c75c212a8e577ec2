// The line for new titles: when each household last had a turn, and so who is first.
import time { Date }
import ./books { Catalog }
import ./fairness {
  are_last_turns, had_turn_on, is_last_turn, is_true_entry, is_true_line, is_turn,
}
import ./ids { HouseholdId, ReaderId }
import ./readers { Reader }
import ./records { Records }

// A household in line, with its next visit and the day of its last turn, taken or missed.
pub data Waiting { key household: HouseholdId, visit: Date, last_turn: Date? }

fn last_turn(reader: Reader, catalog: Catalog) -> Date? {
  claim if result is some(last) { is_turn(last, reader, catalog) }
  claim every day: Date {
    if is_turn(day, reader, catalog) { result is some(last) and day <= last }
  }

  var days = List<Date>()
  for id, _ in reader.had {
    invariant every done, _ in reader.had {
      if not _rest.has(done)
          and reader.first_loan(done) is some(first)
          and catalog.get(done) is some(it)
          and it.is_new(first)
          and not it.arrives_after(first) {
        days.has(first)
      }
    }

    book = catalog.get(id) else continue
    arrived = book.arrived else continue
    day = reader.first_loan(id) else continue
    if arrived <= day and book.is_new(day) { days.push(day) }
  }

  days.max()
}

fn last_turn_in(records: Records, household: HouseholdId) -> Date? {
  claim is_last_turn(result, records, household)

  missed = records.households.get(household)?.missed_turns else []
  var days = copy missed
  for _, reader in records.readers {
    invariant every day in days { had_turn_on(day, records, household) }
    invariant every done, it in records.readers {
      if not _rest.has(done)
          and it.household == household
          and last_turn(it, records.books) is some(day) {
        days.has(day)
      }
    }

    if reader.household == household and last_turn(reader, records.books) is some(day) {
      days.push(day)
    }
  }

  days.max()
}

pub fn last_turns(records: Records) -> Map<HouseholdId, Date?> {
  claim are_last_turns(result, records)

  Map.of(records.households.keys(), id => (id, last_turn_in(records, id)))
}

// A household that has never had a turn comes before all those that have.
fn waiting_since(last_turn: Date?) -> Int {
  if last_turn is some(day) { day.day_number() } else { Int.min_value() }
}

// Returns the households that the bus will visit from `day` on, with the longest waiting first.
// One that it won't visit again after that is left out, since a book there could never be due.
pub fn line(records: Records, day: Date) -> List<Waiting> {
  claim is_true_line(result, records, day)

  line_by(records, last_turns(records), day)
}

// This is `line`, for a caller that has already worked out the last turns.
pub fn line_by(records: Records, last: Map<HouseholdId, Date?>, day: Date) -> List<Waiting> {
  proved require are_last_turns(last, records)
  claim is_true_line(result, records, day)

  var waiting = List<Waiting>()
  for id, household in records.households {
    invariant every it in waiting {
      is_true_entry(it, records, day) and not _rest.has(it.household)
    }

    invariant every j in 0..waiting.size {
      every i in 0..j { waiting[i].household != waiting[j].household }
    }

    visit = household.next_open_visit(records.stops, day) else continue
    if household.due_date(records.stops, visit) is none { continue }
    waiting.push(Waiting { household: id, visit, last_turn: last[id] })
  }

  waiting.sorted_by(it => (waiting_since(it.last_turn), Int(it.household)))
}

// Returns a household's readers, with whoever has waited longest for a turn first.
pub fn by_wait(records: Records, household: HouseholdId) -> List<ReaderId> {
  claim every id: ReaderId { result.has(id) == records.lives_in(id, household) }

  records.members(household)
    .sorted_by(id => waiting_since(last_turn(records.readers[id], records.books)))
}
