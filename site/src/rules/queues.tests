import ./helpers { add_book, add_reader, date, mark_had, stocked, trip_day, two_stops }
import ./ids { StopId }
import ./packing { pack_trip, plan }
import ./refusals { Refusal }
import ./reservations { reserve }
import ./stops { Season }
import ./worlds { after, comes_again, world }
import ./turns

pub const wanted = BookId(1)

// Readers 1 and 2 share a household, and reader 3 is their neighbor. Reader 4's stop is on another
// trip. These readers have reserved the only book, in this order.
pub fn reserved_by(readers: [Int]) -> Records {
  var records = two_stops()
  for (id, household) in [(1, 1), (2, 1), (3, 2)] {
    add_reader(edit records, id, household: household)
  }

  add_reader(edit records, 4, household: 3, at_stop: 2)
  add_book(edit records, 1)
  for id in readers { reserve(edit records, ReaderId(id), wanted, trip_day()) }
  records
}

fn dealt_to(register: Register) -> List<Text> {
  deal(register, turns.turns(register, trip_day(), trip_day()), trip_day(), trip_day())
    .map(it => "{Int(it.reader)} on {it.visit}")
}

fn packed_for(register: Register, day: Date = trip_day()) -> List<Int> {
  plan(register, day, trip_day()).map(pick => Int(pick.reader))
}

test "copies go down the queue, one to a household, and are kept for another trip" {
  register = stocked(reserved_by([2, 1, 4, 3]), spares: [1])
  expect dealt_to(register) == ["2 on 2027-01-12", "4 on 2027-01-28"]
  expect packed_for(register) == [2]
}

test "a reserved copy is kept for five weeks, and not a day more" {
  var records = reserved_by([4, 3])
  records.stops[StopId(2)].season = Season { first: 6, last: 8 }
  for (extra, dealt) in [("2027-02-16", "4 on 2027-02-16"), ("2027-02-17", "3 on 2027-01-12")] {
    records.stops[StopId(2)].extra = [date(extra)]
    expect dealt_to(stocked(records)) == [dealt]
  }
}

test "a reader whose book could never be due is passed over" {
  var records = reserved_by([4, 3])
  records.stops[StopId(2)].weeks = []
  records.stops[StopId(2)].extra = [trip_day()]
  expect packed_for(stocked(records)) == [3]
}

test "a reservation comes before a repeat, and a repeat keeps no copy aboard" {
  var records = reserved_by([])
  mark_had(edit records, 4, [1])
  records.readers[ReaderId(4)].asked_again = [wanted]
  expect packed_for(stocked(records)) == [1]
  expect packed_for(stocked(records), date("2027-01-28")) == [4]
  reserve(edit records, ReaderId(3), wanted, trip_day())
  expect packed_for(stocked(records), date("2027-01-28")).is_empty()
}

test "a later trip doesn't pack a second copy for a household that has one kept for an earlier" {
  for is_new in [false, true] {
    var records = reserved_by([2])
    records.readers.retain((id, _) => Int(id) <= 2)
    add_book(edit records, 1, is_new: is_new)
    expect packed_for(stocked(records, spares: [1]), date("2027-02-09")).is_empty()
  }
}

// The model below is written from README.md. It shares only `is_visited`, `queue` and the turns
// with the code, and those are proved.
fn plain_ready_visit(
  register: Register,
  id: ReaderId,
  book: BookId,
  day: Date,
  today: Date,
) -> Date? {
  records = register.records
  (reader, title) = (records.readers[id], records.books[book])
  parts_had = reader.had.keys()
    .map(it => records.books[it])
    .filter(it => it.language == title.language and it.part?.series == title.part?.series)
    .filter_map(it => it.part?.number)
  for number in 1..(title.part?.number else 1) {
    if not parts_had.any(it => it == number) { return none }
  }

  household = records.households[reader.household]
  visit = try today.through(after(day, 35))
    .first_where(it => household.is_visited(records.stops, it) and not household.outcomes.has(it))
  can_be_due =
    after(visit, 21).through(after(visit, 400)).any(it => household.is_visited(records.stops, it))
  has_a_copy = register.copies.any(
    (_, it) => it.book == book
      and it.loan() is some(loan)
      and records.readers[loan.reader].household == reader.household
  )
  if can_be_due and not has_a_copy and not reader.declined.has((book, visit)) {
    visit
  } else {
    none
  }
}

// Returns who is dealt each copy of a title, turns included, and the ready readers who go without.
pub fn plain_deal(
  register: Register,
  book: BookId,
  day: Date,
  today: Date,
) -> (List<(ReaderId, Date)>, List<ReaderId>) {
  readers = register.records.readers
  aboard = register.copies.count((_, it) => it.book == book and it.place is :aboard)
  var without = List<ReaderId>()
  var served = turns.turns(register, day, today)
    .filter(turn => turn.book == book)
    .map(turn => (turn.reader, turn.visit))
  for id in queue(register.records, book) {
    visit = plain_ready_visit(register, id, book, day, today) else continue
    if served.any(it => readers[it.0].household == readers[id].household) { continue }
    if served.size < aboard { served.push((id, visit)) } else { without.push(id) }
  }

  (served, without)
}

test "packing serves the queues as a plain model does, before anyone else" (seed: u32) {
  register = world(seed)
  for day in [trip_day(), after(trip_day(), 16), after(trip_day(), 28)] {
    var packed = copy register
    _ = pack_trip(edit packed, day, trip_day())
    for book, _ in register.records.books {
      (served, without) = plain_deal(register, book, day, trip_day())
      places = visits.copies_aboard(register, book).map(id => packed.copies[id].loan())
      got = places.filter_map(loan => loan?.reader)
      due_now = served.filter(it => it.1 == day).map(it => it.0)
      expect due_now.all(reader => got.has(reader))
      expect places.count(loan => loan is none) >= served.size - due_now.size
      expect without.is_empty() or got.size == due_now.size
    }

    // On a later trip, a new title that's packed ahead can free a turn that was kept for today's.
    if day == trip_day() { expect plan(packed, day, day).is_empty() }
  }
}

test "a copy is kept for just the reservations that a plain model serves" (seed: u32) {
  register = world(seed)
  for day in [trip_day(), after(trip_day(), 16)] {
    dealt = turns.turns(register, day, trip_day())
    reserved = deal(register, dealt, day, trip_day())
    for book, _ in register.records.books {
      found = (dealt + reserved).filter(it => it.book == book).map(it => (it.reader, it.visit))
      expect found == plain_deal(register, book, day, trip_day()).0
    }
  }
}

test "a reservation is ready, with a copy or without, as in a plain model" (seed: u32) {
  (register, day) = (world(seed), trip_day())
  for_turns = turns.turns(register, day, day)
  dealt = for_turns + deal(register, for_turns, day, day)
  for book, _ in register.records.books {
    (served, without) = plain_deal(register, book, day, day)
    for id in queue(register.records, book) {
      found = readiness(register, id, book, dealt, day, day)
      if served.first_where(it => it.0 == id) is some((_, visit)) {
        expect found == :ready(visit)
      } else {
        expect (found is :ready(_)) == without.has(id)
      }
    }
  }
}

// Reader 3 has copy 1001 at home, and this many more are aboard.
fn lent_out(readers: [Int], aboard: Int) -> Register {
  var register = stocked(reserved_by([]), spares: List.filled(aboard, 1))
  register.lend_at_door(CopyId(1001), ReaderId(3), date("2026-12-08"))
  for id in readers {
    register.revise(trip_day(), it => reserve(edit it, ReaderId(id), wanted, trip_day()))
  }

  register
}

test "a renewal is refused only while the copies aboard can't serve the ready reservations" {
  cases: List<(List<Int>, Int, Int?)> = [
    ([], 0, none),
    ([4], 0, 4),
    ([4], 1, none),
    ([4, 1], 1, 4),
    ([4, 1], 2, none),
    ([2, 1], 0, 2),
    ([2, 1], 1, none),
  ]
  for (readers, aboard, named) in cases {
    var register = lent_out(readers, aboard)
    expect first_in_need(register, wanted, [], trip_day()).map(id => Int(id)) == named
    if named is none {
      expect register.renew(CopyId(1001), trip_day()) succeeds
    } else {
      expect register.renew(CopyId(1001), trip_day()) fails Refusal.reserved(..)
      expect register == lent_out(readers, aboard)
    }
  }
}

test "a renewal is refused as in a plain model" (seed: u32) {
  (register, day) = (world(seed), trip_day())
  for id, item in register.copies {
    :lent(loan) = item.place else continue
    household = register.records.households[register.records.readers[loan.reader].household]
    (served, without) = plain_deal(register, item.book, day, day)
    ready = queue(register.records, item.book)
      .filter(reader => without.has(reader) or served.any(it => it.0 == reader))
    var renewed = copy register
    if ready.size > visits.copies_aboard(register, item.book).size {
      expect renewed.renew(id, day) fails Refusal.reserved(..)
      expect first_in_need(register, item.book, turns.turns(register, day, day), day) == ready[0]
    } else if comes_again(register.records, household, loan.due_or(day), wait: 1) {
      expect renewed.renew(id, day) succeeds
    } else {
      expect renewed.renew(id, day) fails Refusal.no_later_visit(_)
    }
  }
}
