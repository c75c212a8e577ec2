import ./helpers { add_book, add_reader, date, mark_had, stocked, trip_day, two_stops }
import ./ids { StopId }
import ./stops { Season }

// Book 1 is new. Reader 1 had a new title in December, reader 2 in November, and reader 3, whose
// stop is on another trip, has only had one that was no longer new.
fn three_households() -> Records {
  var records = two_stops()
  add_reader(edit records, 1, household: 1)
  add_reader(edit records, 2, household: 2)
  add_reader(edit records, 3, household: 3, at_stop: 2)
  add_book(edit records, 1, is_new: true)
  add_book(edit records, 2)
  records.books[BookId(2)].arrived = date("2025-12-20")
  mark_had(edit records, 1, [2], days: [date("2026-12-08")])
  mark_had(edit records, 2, [2], days: [date("2026-11-10")])
  mark_had(edit records, 3, [2], days: [date("2026-12-24")])
  records
}

fn dealt(register: Register) -> List<Text> {
  turns(register, trip_day()).map(turn => "{Int(turn.reader)} on {turn.visit}")
}

test "the household that has waited longest is first in line" {
  expect line(three_households(), trip_day()).map(it => Int(it.household)) == [3, 2, 1]
}

test "a scarce copy is kept for a household on a later trip" {
  expect dealt(stocked(three_households())) == ["3 on 2027-01-28"]
  expect dealt(stocked(three_households(), spares: [1])) == ["3 on 2027-01-28", "2 on 2027-01-12"]
}

test "a copy doesn't sit idle for a stop that's closed until summer" {
  var records = three_households()
  records.stops[StopId(2)].season = Season { first: 6, last: 8 }
  expect dealt(stocked(records)) == ["2 on 2027-01-12"]
}

test "a household that reads another language, or has had the title, is passed over" {
  var records = three_households()
  add_reader(edit records, 3, household: 3, languages: [:lule])
  add_reader(edit records, 4, household: 2)
  mark_had(edit records, 4, [1])
  expect dealt(stocked(records)) == ["1 on 2027-01-12"]
}

test "a household whose turn is already packed isn't dealt another" {
  var records = three_households()
  add_book(edit records, 3, is_new: true)
  var register = stocked(records)
  register.pack(CopyId(1001), ReaderId(3), date("2027-01-28"))
  expect dealt(register) == ["2 on 2027-01-12"]
}

test "within a household, the turn goes to whoever has waited longest" {
  var records = three_households()
  add_reader(edit records, 4, household: 1)
  expect taker(records, [ReaderId(1), ReaderId(4)], BookId(1), trip_day()) == ReaderId(4)
}

test "a copy is kept for five weeks, and not a day more" {
  var records = three_households()
  records.stops[StopId(2)].season = Season { first: 6, last: 8 }
  for (extra, turn) in [("2027-02-16", "3 on 2027-02-16"), ("2027-02-17", "2 on 2027-01-12")] {
    records.stops[StopId(2)].extra = [date(extra)]
    expect dealt(stocked(records)) == [turn]
  }
}

test "a title is new for a year" {
  book = three_households().books[BookId(1)]
  expect book.is_new(date("2027-11-30")) and not book.is_new(date("2027-12-01"))
}

test "a household's last turn is the latest that anyone there has had" {
  var records = three_households()
  add_reader(edit records, 4, household: 2)
  mark_had(edit records, 4, [2], days: [date("2026-12-15")])
  expect line(records, trip_day()).map(it => Int(it.household)) == [3, 1, 2]
}
