import ./edits
import ./helpers { add_reader, date, mark_had, stocked, trip_day }
import ./ids { BookId, CopyId }
import ./register { Register }
import ./turns { three_households }

test "the household that has waited longest is first in line" {
  expect line(three_households(), trip_day()).map(it => Int(it.household)) == [3, 2, 1]
}

test "a household's last turn is the latest that anyone there has had" {
  var records = three_households()
  add_reader(edit records, 4, household: 2)
  mark_had(edit records, 4, [2], days: [date("2026-12-15")])
  expect line(records, trip_day()).map(it => Int(it.household)) == [3, 1, 2]
}

// Reader 3 had book 1 on those days, and has it again on January 28.
fn with_repeat(days: List<Date>) -> Register {
  var records = three_households()
  mark_had(edit records, 3, [1], days: days)
  records.readers[ReaderId(3)].asked_again = [BookId(1)]
  var register = stocked(records)
  register.lend_at_door(CopyId(1001), ReaderId(3), date("2027-01-28"))
  register
}

test "a repeat leaves the last turn as it was, whenever the earlier loan is dated" {
  expect last_turn_in(with_repeat([]).records, HouseholdId(3)) is none
  for day in ["2026-12-24", "2027-01-28", "2027-01-29"].map(date) {
    expect last_turn_in(with_repeat([day]).records, HouseholdId(3)) == day
  }
}

test "once a book is marked as unread, its next loan is a turn, even on the day of a repeat" {
  var register = with_repeat([])
  day = date("2027-01-28")
  register.shelve(CopyId(1001))
  register.revise(day, it => edits.mark_unread(edit it, ReaderId(3), BookId(1)))
  register.lend_at_door(CopyId(1001), ReaderId(3), day)
  expect last_turn_in(register.records, HouseholdId(3)) == day
}
