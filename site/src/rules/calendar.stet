// When the bus comes, in the words of a printed timetable. Only claims use this file. It calls none
// of the code that reads the timetable, so that a slip there can't change what's promised.
import time { Date }
import ./households { Household, Timetable }
import ./stops { Season, Stop }

// Counting on from the season's first month, this month is reached no later than its last.
spec fn is_in_season(season: Season, month: Int) -> Bool {
  (month - season.first + 12) % 12 <= (season.last - season.first + 12) % 12
}

// The second Tuesday, say, is the one from the 8th to the 14th.
spec fn is_regular_day(stop: Stop, day: Date) -> Bool {
  is_in_season(stop.season, day.month)
    and day.weekday() == stop.weekday
    and any week in stop.weeks { 7 * week - 6 <= day.day <= 7 * week }
}

pub spec fn calls_at(stop: Stop, day: Date) -> Bool {
  not stop.canceled.has(day) and (is_regular_day(stop, day) or stop.extra.has(day))
}

pub spec fn is_break_day(household: Household, day: Date) -> Bool {
  household.break_days is some(it) and match it.last {
    some(last) => it.first.day_number() <= day.day_number() <= last.day_number()
    none => it.first.day_number() <= day.day_number()
  }
}

pub spec fn comes_to(household: Household, timetable: Timetable, day: Date) -> Bool {
  if is_break_day(household, day) { return false }
  if household.away is some(stay) and is_in_season(stay.season, day.month) {
    timetable.get(stay.stop) is some(stop) and calls_at(stop, day)
  } else {
    timetable.get(household.home) is some(stop) and calls_at(stop, day)
  }
}

// The bus doesn't come from day number `from` up to, but not including, day number `to`.
pub spec fn stays_away(household: Household, timetable: Timetable, from: Int, to: Int) -> Bool {
  every day: Date {
    if from <= day.day_number() < to { not comes_to(household, timetable, day) }
  }
}

// A loan lasts at least three weeks, and then until the next visit.
pub spec fn is_due_date(
  due: Date,
  household: Household,
  timetable: Timetable,
  lent_on: Date,
) -> Bool {
  comes_to(household, timetable, due)
    and due.day_number() >= lent_on.day_number() + 21
    and stays_away(household, timetable, lent_on.day_number() + 21, due.day_number())
}

// Any visit in that stretch has already been recorded.
pub spec fn has_no_open_visit(
  household: Household,
  timetable: Timetable,
  from: Int,
  to: Int,
) -> Bool {
  every day: Date {
    if from <= day.day_number() < to and comes_to(household, timetable, day) {
      household.outcomes.has(day)
    }
  }
}

pub spec fn is_next_open_visit(
  visit: Date,
  household: Household,
  timetable: Timetable,
  from: Date,
) -> Bool {
  comes_to(household, timetable, visit)
    and not household.outcomes.has(visit)
    and visit.day_number() >= from.day_number()
    and has_no_open_visit(household, timetable, from.day_number(), visit.day_number())
}
