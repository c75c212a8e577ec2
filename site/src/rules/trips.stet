// A trip is a day on which the bus visits someone. This lays one out, stop by stop and bag by bag.
import time { Date }
import ./households { Outcome }
import ./ids { BookId, CopyId, HouseholdId, ReaderId, StopId }
import ./records { Records }
import ./register { Register }
import ./visits

// `item` is the copy while it's still in the bag, and none once it has been handed over.
pub data Packed { key book: BookId, item: CopyId?, is_repeat: Bool }

pub data Portion { key reader: ReaderId, books: List<Packed> }

pub data Bag {
  key household: HouseholdId,
  outcome: Outcome?,
  portions: List<Portion>,
  due: Date?,
  // What the household has at home from earlier visits.
  to_collect: List<CopyId>,
}

pub data Call { key stop: StopId, bags: List<Bag> }

pub fn Bag.size(self) -> Int { @portions.sum(portion => portion.books.size) }

pub fn Call.is_done(self) -> Bool { @bags.all(bag => bag.outcome is not none) }

// Returns the stops of the trip on `day`, in the order that the bus reaches them.
pub fn calls(register: Register, day: Date) -> List<Call> {
  records = register.records
  var by_stop = Map<StopId, List<Bag>>()
  for id, household in records.households {
    if household.is_visited(records.stops, day) or household.outcomes.has(day) {
      by_stop.get_or_insert(household.stop_in(day.month), []).push(bag(register, id, day))
    }
  }

  by_stop.keys()
    .sorted_by(stop => (records.stops[stop].time.hour, records.stops[stop].time.minute))
    .map(stop => Call { stop, bags: by_stop[stop] })
}

fn bag(register: Register, household: HouseholdId, day: Date) -> Bag {
  // Until it's handed over, a bag is shown with just the copies that are packed in it.
  claim if result.outcome != :handed_over {
    every portion in result.portions {
      every it in portion.books { is_packed(it, portion.reader, day, register) }
    }
  }

  claim every id in visits.bag(register, household, day) {
    any portion in result.portions {
      any it in portion.books { it.item == id }
    }
  }

  // Its due date is that of a book in it.
  claim if result.outcome != :handed_over and result.due is some(due) {
    any id in visits.bag(register, household, day) { register.copies[id].loan()?.due == due }
  }

  outcome = copy register.records.households[household].outcomes.get(day)
  packed = visits.bag(register, household, day)
  at_home = visits.at_home(register, household)
  is_lent = outcome == :handed_over
  members = register.records.members(household)
  portions = members.map(reader => Portion {
    reader,
    books: if is_lent {
      lent_to(register, reader, day)
    } else {
      packed_for(register, reader, packed)
    },
  })

  // A visit that's over has nothing left in its bag.
  prove if packed.first() is some(id) {
    register.copies[id].place is :bagged(loan)
      and register.records.lives_in(loan.reader, household)
      and not register.records.visit_is_over(loan.reader, day)
  }

  prove packed.is_empty() or not is_lent
  prove every i in 0..members.size {
    every id in packed {
      if register.copies[id].loan()?.reader == members[i] {
        any it in portions[i].books { it.item == id }
      }
    }
  }

  Bag {
    household,
    outcome,
    portions,
    due: first_due(register, if is_lent { at_home } else { packed }, day),
    to_collect: at_home.filter(id => register.copies[id].loan() is some(loan) and loan.day < day),
  }
}

// Returns the first due date among those of the copies that go out on `day`.
fn first_due(register: Register, copies: [CopyId], day: Date) -> Date? {
  claim if result is some(due) {
    any id in copies { register.copies.get(id)?.loan()?.due == due }
  }

  var days = List<Date>()
  for id in copies {
    invariant every due in days {
      any other in copies { register.copies.get(other)?.loan()?.due == due }
    }

    if register.copies[id].loan() is some(loan) and loan.day == day { days.push(loan.due) }
  }

  days.min()
}

spec fn is_packed(it: Packed, reader: ReaderId, day: Date, register: Register) -> Bool {
  it.item is some(id)
    and register.copies.get(id) is some(item)
    and item.book == it.book
    and item.place is :bagged(loan)
    and loan.reader == reader
    and loan.day == day
}

fn packed_for(register: Register, reader: ReaderId, packed: [CopyId]) -> List<Packed> {
  packed.filter(item => register.copies[item].loan()?.reader == reader).map(item => {
    book = register.copies[item].book
    Packed { book, item, is_repeat: register.records.has_had(reader, book) }
  })
}

// The copies may have moved on since, so this goes by the reader's record.
fn lent_to(register: Register, reader: ReaderId, day: Date) -> List<Packed> {
  record = register.records.readers[reader]
  var books = List<Packed>()
  for book, days in record.had {
    if days.has(day) {
      books.push(Packed { book, item: none, is_repeat: record.had_again(book, day) })
    }
  }

  books
}

// Returns the first trip on or after `day`. A break doesn't take away a visit that's been recorded.
pub fn next_trip(records: Records, day: Date) -> Date? {
  var days = List<Date>()
  for _, household in records.households {
    if household.next_visit(records.stops, day) is some(visit) { days.push(visit) }
    for visited, _ in household.outcomes {
      if household.is_on_break(visited) and visited >= day { days.push(visited) }
    }
  }

  days.min()
}

// Returns the days before `today` whose bags are still packed, and so are holding up their copies.
pub fn unfinished(register: Register, today: Date) -> List<Date> {
  var days = Set<Date>()
  for _, item in register.copies {
    if item.place is :bagged(loan) and loan.day < today { days.add(loan.day) }
  }

  days.keys().sorted()
}

// Returns `count` trips around `day`, up to two of them before it. The trips before today are those
// that really took place, whatever the timetable now says.
pub fn nearby(register: Register, day: Date, today: Date, count: Size) -> List<Date> {
  var days = Set.of(unfinished(register, today))
  for _, household in register.records.households {
    for visited, _ in household.outcomes { days.add(visited) }
  }

  // Starting five weeks back finds the trips that lead up to a day that's far ahead.
  var next = next_trip(register.records, [today, day.plus_days(-35) else day].max() else today)
  var found_after = 0
  while next is some(trip) and found_after < count {
    days.add(trip)
    if trip > day { found_after += 1 }
    next = next_trip(register.records, trip.plus_days(1) else break)
  }

  sorted = days.keys().sorted()
  first = max(0, sorted.count(trip => trip < day) - 2)
  copy sorted[first..min(first + count, sorted.size)]
}
