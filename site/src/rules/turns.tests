import ./helpers { add_book, add_reader, date, mark_had, stocked, stop, trip_day, two_stops }
import ./households { Outcome }
import ./ids { StopId }
import ./packing { pack_trip }
import ./reservations
import ./stops { Season }
import ./waiting { by_wait }
import ./worlds { after, comes_again, is_under_a_year_old, world }

// Book 1 is new. Reader 1 had a new title in December, reader 2 in November, and reader 3, whose
// stop is on another trip, has only had one that was no longer new.
pub fn three_households() -> Records {
  var records = two_stops()
  add_reader(edit records, 1, household: 1)
  add_reader(edit records, 2, household: 2)
  add_reader(edit records, 3, household: 3, at_stop: 2)
  add_book(edit records, 1, is_new: true)
  add_book(edit records, 2)
  records.books[BookId(2)].arrived = date("2025-12-20")
  mark_had(edit records, 1, [2], days: [date("2026-12-08")])
  mark_had(edit records, 2, [2], days: [date("2026-11-10")])
  mark_had(edit records, 3, [2], days: [date("2026-12-24")])
  records
}

fn dealt(register: Register) -> List<Text> {
  turns(register, trip_day(), trip_day()).map(turn => "{Int(turn.reader)} on {turn.visit}")
}

test "a scarce copy is kept for a household on a later trip" {
  expect dealt(stocked(three_households())) == ["3 on 2027-01-28"]
  expect dealt(stocked(three_households(), spares: [1])) == ["3 on 2027-01-28", "2 on 2027-01-12"]
}

test "a copy doesn't sit idle for a stop that's closed until summer" {
  var records = three_households()
  records.stops[StopId(2)].season = Season { first: 6, last: 8 }
  expect dealt(stocked(records)) == ["2 on 2027-01-12"]
}

test "a household that reads another language, or has had the title, is passed over" {
  var records = three_households()
  add_reader(edit records, 3, household: 3, languages: [:lule])
  add_reader(edit records, 4, household: 2)
  mark_had(edit records, 4, [1])
  expect dealt(stocked(records)) == ["1 on 2027-01-12"]
}

test "a household whose turn is already packed isn't dealt another" {
  var records = three_households()
  add_book(edit records, 3, is_new: true)
  var register = stocked(records)
  register.pack(CopyId(1001), ReaderId(3), date("2027-01-28"))
  expect dealt(register) == ["2 on 2027-01-12"]
}

test "within a household, the turn goes to whoever has waited longest" {
  var records = three_households()
  add_reader(edit records, 4, household: 1)
  expect taker(records, by_wait(records, HouseholdId(1)), BookId(1), trip_day()) == ReaderId(4)
}

test "a copy is kept for five weeks, and not a day more" {
  var records = three_households()
  records.stops[StopId(2)].season = Season { first: 6, last: 8 }
  for (extra, turn) in [("2027-02-16", "3 on 2027-02-16"), ("2027-02-17", "2 on 2027-01-12")] {
    records.stops[StopId(2)].extra = [date(extra)]
    expect dealt(stocked(records)) == [turn]
  }
}

test "a title is new for a year" {
  book = three_households().books[BookId(1)]
  expect book.is_new(date("2027-11-30")) and not book.is_new(date("2027-12-01"))
}

// The model below is written from README.md. It shares only `is_visited`, `may_have` and `queue`
// with the code, and those are proved.

// Returns the day of their last turn, as text that sorts by date, or "" if they've had none.
fn plain_last_turn(records: Records, readers: [ReaderId]) -> Text {
  var last = ""
  for reader in readers {
    for book, days in records.readers[reader].had {
      repeats = records.readers[reader].repeats.get(book) else []
      first = days.sorted().first_where(day => not repeats.has(day)) else continue
      if first < (records.books[book].arrived else continue) { continue }
      if is_under_a_year_old(records, book, first) and "{first}" > last { last = "{first}" }
    }
  }

  last
}

fn family(records: Records, household: HouseholdId) -> List<ReaderId> {
  records.readers.keys().filter(id => records.readers[id].household == household)
}

fn plain_line(records: Records, day: Date) -> List<(Text, Int, Date)> {
  var found = List<(Text, Int, Date)>()
  for id, household in records.households {
    visit = day.through(after(day, 400)).first_where(
      it => household.is_visited(records.stops, it) and not household.outcomes.has(it)
    ) else continue
    if not comes_again(records, household, visit) { continue }
    days =
      household.missed_turns.map(it => "{it}") + [plain_last_turn(records, family(records, id))]
    found.push((days.max() else "", Int(id), visit))
  }

  found.sorted()
}

fn plain_turns(register: Register, day: Date, today: Date) -> List<DealtCopy> {
  records = register.records
  var shelf = register.copies.keys()
    .filter(id => register.copies[id].place is :aboard)
    .filter(id => is_under_a_year_old(records, register.copies[id].book, day))
    .sorted_by(id => "{records.books[register.copies[id].book].arrived else day}")

  var found = List<DealtCopy>()
  for (_, number, visit) in plain_line(records, today) {
    household = HouseholdId(number)
    if visit > after(day, 35) or records.households[household].outcomes.has(day) { continue }
    readers = family(records, household).sorted_by(id => plain_last_turn(records, [id]))
    theirs =
      register.copies.values().filter(it => it.loan() is some(loan) and readers.has(loan.reader))
    has_one_packed = theirs.any(
      it => it.place is :bagged(loan)
        and is_under_a_year_old(records, it.book, loan.day)
        and not records.readers[loan.reader].had.has(it.book)
    )
    if has_one_packed { continue }

    for i, item in copy shelf {
      book = register.copies[item].book
      if theirs.any(it => it.book == book) or readers.any(id => records.readers[id].had.has(book)) {
        continue
      }

      reservers = reservations.queue(records, book).filter(id => readers.has(id))
      reader = (reservers + readers).first_where(
        id => records.may_have(id, book) and not records.readers[id].declined.has((book, visit))
      ) else continue
      found.push(DealtCopy { item, book, reader, visit, purpose: :turn })
      _ = shelf.remove(i)
      break
    }
  }

  found
}

test "the line and the turns agree with a plain model" (seed: u32) {
  register = world(seed)
  for day in [trip_day(), after(trip_day(), 16)] {
    found = line(register.records, day)
      .map(it => (it.last_turn.map(last => "{last}") else "", Int(it.household), it.visit))
    expect found == plain_line(register.records, day)
    for today in [trip_day(), day] {
      expect turns(register, day, today) == plain_turns(register, day, today)
    }
  }
}

test "packing gives this trip's households their turns, and leaves the others' aboard" (seed: u32) {
  for day in [trip_day(), after(trip_day(), 16), after(trip_day(), 28)] {
    var register = world(seed)
    owed = plain_turns(register, day, trip_day())
    _ = pack_trip(edit register, day, trip_day())
    for turn in owed {
      place = register.copies[turn.item].place
      if turn.visit == day {
        expect place is :bagged(loan) and loan.reader == turn.reader and loan.day == day
      } else {
        expect place is :aboard
      }
    }
  }
}

test "the line and the turns of an empty register are empty" {
  expect line(Records {}, trip_day()).is_empty()
    and turns(Register(), trip_day(), trip_day()).is_empty()
}

// Takes back any returns, packs the trip and visits everyone. Returns whose bag had copy 1001.
fn drive(edit register: Register, day: Date, are_out: [Int]) -> Int? {
  for id in register.copies_where(item => item.place is :lent(_)) {
    visits.take_back(edit register, id)
  }

  _ = pack_trip(edit register, day, day)
  packed_for = register.copies[CopyId(1001)].loan().map(loan => Int(loan.reader))
  for id in register.records.households.keys() {
    outcome: Outcome = if are_out.has(Int(id)) { :nobody_home } else { :handed_over }
    visits.finish(edit register, id, day, outcome, day)
  }

  packed_for
}

// Four households share a stop that's served on first Mondays, and one new title is all there is.
fn four_neighbors() -> Register {
  var records = two_stops()
  records.stops[StopId(1)] = stop("Njellim", 1, [1])
  for id in 1..=4 { add_reader(edit records, id, household: id) }
  add_book(edit records, 1, is_new: true)
  stocked(records)
}

test "a household that's never home doesn't keep a new title from the others" {
  var register = four_neighbors()
  for (day, household) in [
    ("2027-03-01", 1), ("2027-04-05", 2), ("2027-05-03", 3), ("2027-06-07", 4), ("2027-07-05", 1),
  ] {
    expect drive(edit register, date(day), [1]) == household
    expect (register.copies[CopyId(1001)].place is :lent(_)) == (household != 1)
  }
}

test "a new title goes round the households that haven't had it, whoever is out" (
  is_out: [[Bool; 4]; 8],
) {
  var register = four_neighbors(), today = date("2027-03-01")
  var queue: List<Int> = [1, 2, 3, 4]
  for trip in is_out {
    are_out = [1, 2, 3, 4].filter(id => trip[id - 1])
    expect drive(edit register, today, are_out) == queue.first()
    if queue.is_empty() { break }
    first = queue.remove(0)
    if are_out.has(first) { queue.push(first) }
    today = line(register.records, today)[0].visit
  }
}
