import ./copies { Place }
import ./helpers { add_book, add_reader, date, mark_had, stocked, trip_day, two_stops }
import ./packing { pack_trip }

const house = HouseholdId(1)
const ann = ReaderId(1)
const first_copy = CopyId(1001)
const second_copy = CopyId(1002)

// Ann's bag has the first of two books.
fn packed() -> Register {
  var records = two_stops()
  add_reader(edit records, 1, household: 1)
  for book in 1..=2 { add_book(edit records, book) }
  var register = stocked(records)
  _ = pack_trip(edit register, trip_day(), trip_day())
  register
}

test "a bag is handed over once, and not before the day" {
  var register = packed()
  expect finish(
    edit register,
    house,
    trip_day(),
    :handed_over,
    date("2027-01-11"),
  ) fails Refusal.too_early
  finish(edit register, house, trip_day(), :handed_over, trip_day())
  expect at_home(register, house) == [first_copy]
  expect register.records.readers[ann].had[BookId(1)] == [trip_day()]
  expect finish(
    edit register,
    house,
    trip_day(),
    :nobody_home,
    trip_day(),
  ) fails Refusal.visit_is_over
  expect pack_trip(edit register, trip_day(), trip_day()) == 0
}

test "a bag that nobody took is unpacked, and its books stay unread" {
  var register = packed()
  finish(edit register, house, trip_day(), :nobody_home, trip_day())
  expect register.copies[first_copy].place == Place.aboard
  expect put_in(edit register, BookId(1), ann, trip_day()) fails Refusal.visit_is_over
  reopen(edit register, house, trip_day(), trip_day())
  expect pack_trip(edit register, trip_day(), trip_day()) == 1
    and bag(register, house, trip_day()) == [first_copy]
}

test "a book that's taken out isn't packed again for that visit" {
  var register = packed()
  take_out(edit register, first_copy, trip_day())
  for day in [trip_day(), date("2027-02-09")] { _ = pack_trip(edit register, day, trip_day()) }
  expect bag(register, house, trip_day()) == [second_copy]
  expect bag(register, house, date("2027-02-09")) == [first_copy]
}

test "a book that's added at the door is lent at once" {
  var register = packed()
  finish(edit register, house, trip_day(), :handed_over, trip_day())
  put_in(edit register, BookId(2), ann, trip_day())
  expect at_home(register, house) == [first_copy, second_copy]
}

test "a copy that's in a bag can't be returned" {
  var register = packed()
  expect take_back(edit register, first_copy) fails Refusal.gone
}

test "a reader who moves to a household whose visit is over leaves no book in its bag" (
  outcome: Outcome,
) {
  var register = packed()
  register.revise(trip_day(), it => add_reader(edit it, 2, household: 2))
  finish(edit register, HouseholdId(2), trip_day(), outcome, trip_day())
  register.revise(trip_day(), it => it.readers[ann].household = HouseholdId(2))
  expect register.copies[first_copy].place == Place.aboard
  expect not register.records.has_had(ann, BookId(1))
}

test "a reader who moves to a household that's still to be visited takes their books along" {
  var register = packed()
  register.revise(trip_day(), it => add_reader(edit it, 2, household: 2))
  register.revise(trip_day(), it => it.readers[ann].household = HouseholdId(2))
  expect bag(register, HouseholdId(2), trip_day()) == [first_copy]
}

test "nothing is packed for a visit that's over" (outcome: Outcome) {
  var register = packed()
  finish(edit register, house, trip_day(), outcome, trip_day())
  expect register.pack(second_copy, ann, trip_day()) fails Refusal.not_allowed
}

test "neither of two books that are taken out is packed again" {
  var register = packed()
  for item in [first_copy, second_copy] {
    take_out(edit register, item, trip_day())
    _ = pack_trip(edit register, trip_day(), trip_day())
  }

  expect bag(register, house, trip_day()).is_empty()
}

test "a visit that's recorded late is closed, and only one that nobody was home for reopens" {
  var register = packed()
  (february, march) = (date("2027-02-09"), date("2027-03-09"))
  finish(edit register, house, trip_day(), :handed_over, march)
  for day in [february, march] { finish(edit register, house, day, :nobody_home, march) }
  for day in [trip_day(), march] { reopen(edit register, house, day, march) }
  outcomes = register.records.households[house].outcomes
  expect outcomes.map((day, outcome) => "{day} {outcome.name}")
    == ["2027-01-12 handed_over", "2027-02-09 nobody_home"]
}

test "a bag of older books and repeats costs no turn" {
  var records = two_stops()
  add_reader(edit records, 1, household: 1)
  for book in 1..=2 { add_book(edit records, book, is_new: true) }
  records.books[BookId(1)].arrived = date("2026-01-12")
  mark_had(edit records, 1, [2])
  records.readers[ann].asked_again = [BookId(2)]
  var register = stocked(records)
  expect pack_trip(edit register, trip_day(), trip_day()) == 2
  finish(edit register, house, trip_day(), :nobody_home, trip_day())
  expect register.records.households[house].missed_turns.is_empty()
}
