import ./helpers { add_book, add_reader, date, stocked, trip_day, two_stops }
import ./households { Break }
import ./packing { pack_trip }

// Both stops are on the second Tuesday, and stop 2 comes first in the day.
fn two_households() -> Register {
  var records = two_stops()
  records.stops[StopId(2)] = copy records.stops[StopId(1)]
  records.stops[StopId(2)].time.hour = 8
  add_reader(edit records, 1, household: 1)
  add_reader(edit records, 2, household: 2, at_stop: 2)
  for book in 1..=2 { add_book(edit records, book) }
  var register = stocked(records)
  _ = pack_trip(edit register, trip_day(), trip_day())
  register
}

test "the stops are in order of time, and a day with no visits has none" {
  expect calls(two_households(), trip_day()).map(call => Int(call.stop)) == [2, 1]
  expect calls(two_households(), date("2027-01-13")).is_empty()
}

test "a bag that's been handed over is still shown, and is collected on the next trip" {
  var register = two_households()
  visits.finish(edit register, HouseholdId(1), trip_day(), :handed_over, trip_day())
  handed = bag(register, HouseholdId(1), trip_day())
  expect handed.size() == 1 and handed.due == date("2027-02-09") and handed.to_collect.is_empty()
  next = bag(register, HouseholdId(1), date("2027-02-09"))
  expect next.size() == 0 and next.to_collect == [CopyId(1001)]
}

test "a past trip is listed only if something happened on it" {
  today = date("2027-03-01")
  expect unfinished(two_households(), today) == [trip_day()]
  expect nearby(two_households(), date("2027-03-09"), today, 3).map(day => "{day}")
    == ["2027-01-12", "2027-03-09", "2027-04-13"]
}

test "a day on which everyone is on a break is a trip only if a visit was recorded" (
  is_recorded: Bool,
) {
  var register = two_households()
  if is_recorded {
    visits.finish(edit register, HouseholdId(1), trip_day(), :handed_over, trip_day())
  }

  register.revise(trip_day(), (edit records) => {
    for _, edit household in records.households {
      household.break_days = Break { first: trip_day(), last: trip_day() }
    }
  })

  next = date("2027-02-09")
  expect calls(register, trip_day()).size == if is_recorded { 1 } else { 0 }
  expect next_trip(register.records, trip_day()) == if is_recorded { trip_day() } else { next }
  expect next_trip(register.records, date("2027-01-13")) == next
}
