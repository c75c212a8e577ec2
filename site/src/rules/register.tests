import ./copies { Place }
import ./helpers { add_book, add_reader, date, stocked, trip_day, two_stops }
import ./ids { HouseholdId, StopId }

const ann = ReaderId(1)
const bo = ReaderId(2)
const first_copy = CopyId(1001)
const second_copy = CopyId(1002)

// Ann and Bo live apart, at the same stop. There are two copies of one book, and Ann's bag has one.
fn packed() -> Register {
  var records = two_stops()
  add_reader(edit records, 1, household: 1)
  add_reader(edit records, 2, household: 2)
  add_book(edit records, 1)
  var register = stocked(records, spares: [1])
  register.pack(first_copy, ann, trip_day())
  register
}

fn lent() -> Register {
  var register = packed()
  register.lend(first_copy)
  register
}

fn due(register: Register) -> Text { "{register.copies[first_copy].loan()?.due else trip_day()}" }

test "a copy can't be packed while it's in a bag or lent" {
  var register = packed()
  expect register.pack(first_copy, bo, trip_day()) fails Refusal.not_aboard
  register.lend(first_copy)
  expect register.pack(first_copy, bo, date("2027-02-09")) fails Refusal.not_aboard
  register.shelve(first_copy)
  register.pack(first_copy, bo, date("2027-02-09"))
  expect due(register) == "2027-03-09"
}

test "a copy can't be packed for a day with no visit" {
  var register = packed()
  expect register.pack(second_copy, bo, date("2027-01-13")) fails Refusal.not_allowed
}

test "one request is good for one repeat" {
  var register = lent()
  expect register.pack(second_copy, ann, date("2027-02-09")) fails Refusal.not_allowed
  register.revise(date("2027-01-12"), it => it.readers[ann].asked_again = [BookId(1)])
  register.shelve(first_copy)
  register.pack(first_copy, ann, date("2027-02-09"))
  expect register.pack(second_copy, ann, date("2027-03-09")) fails Refusal.not_allowed
  register.lend(first_copy)
  expect register.pack(second_copy, ann, date("2027-03-09")) fails Refusal.not_allowed
}

test "a bag is unpacked when its book stops suiting, or its visit is canceled" {
  var register = packed()
  register.revise(date("2027-01-10"), it => it.books[BookId(1)].language = :lule)
  expect register.copies[first_copy].place == Place.aboard

  register = packed()
  register.revise(date("2027-01-10"), it => it.stops[StopId(1)].canceled = [trip_day()])
  expect register.copies[first_copy].place == Place.aboard
}

test "a due date follows the timetable and the household" {
  var register = lent()
  expect due(register) == "2027-02-09"
  register.revise(date("2027-01-20"), it => it.stops[StopId(1)].canceled = [date("2027-02-09")])
  expect due(register) == "2027-03-09"
  register.revise(date("2027-01-20"), it => it.households[HouseholdId(1)].home = StopId(2))
  expect due(register) == "2027-03-25"

  // An overdue book is never given another date that has already passed.
  register.revise(date("2027-05-01"), it => it.households[HouseholdId(1)].home = StopId(1))
  expect due(register) == "2027-05-11"
}

test "a change that would strand a lent book is refused" {
  var register = lent()
  left = Stranded { household: "House 1", titles: ["Book 1"], needs_last_day: false }
  expect register.revise(date("2027-01-20"), it => it.stops.clear()) fails Refusal.strands_a_loan([
    left,
  ])
  expect register == lent()
}

test "a change that would leave a loose end, or reuse an id, is refused" {
  var register = packed()
  today = trip_day()
  expect register.revise(today, it => it.books.clear()) fails Refusal.gone
  expect register.revise(today, it => it.households.clear()) fails Refusal.gone
  expect register.revise(today, it => it.stops.clear()) fails Refusal.gone
  expect register.revise(today, it => it.readers[bo].had[BookId(7)] = []) fails Refusal.gone
  expect register.revise(today, it => it.last_id -= 1) fails Refusal.gone
  expect register.revise(today, it => add_reader(edit it, 2000, household: 1)) fails Refusal.gone
  expect register.revise(today, it => add_reader(edit it, 3, household: 2000)) fails Refusal.gone
  expect register.revise(today, it => add_book(edit it, 2000)) fails Refusal.gone
  expect register == packed()
}

test "a renewal runs to the next visit that's still to come" {
  var register = lent()
  register.renew(first_copy, date("2027-02-09"))
  expect due(register) == "2027-03-09"
  register.renew(first_copy, date("2027-05-11"))
  expect due(register) == "2027-06-08"
}

test "a renewal adds just one visit, even at a weekly stop" {
  var register = lent()
  register.revise(trip_day(), it => it.stops[StopId(1)].weeks = [1, 2, 3, 4])
  register.renew(first_copy, trip_day())
  expect due(register) == "2027-02-16"
}

test "saved text that breaks a rule isn't read" {
  text = json.encode(lent())
  expect json.try_decode<Register>(text) == lent()
  expect json.try_decode<Register>(text.replace("2027-02-09", "2027-02-10")) is none
}
