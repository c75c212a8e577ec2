// When the bus visits a household, which may move with the seasons or take a break.
import json { Json }
import time { Date }
import ./calendar { comes_to, has_no_open_visit, is_due_date, is_next_open_visit, stays_away }
import ./ids { StopId }
import ./refusals { Refusal }
import ./stops { Season, Stop }

// A loan lasts at least this many days, and then until the bus next comes.
pub const shortest_loan = 21

// A household that the bus doesn't visit within two years counts as never being visited.
pub const days_searched = 731

pub type Timetable = Map<StopId, Stop>

// A part of the year that's spent by another stop, such as the summer pasture.
pub data Stay { stop: StopId, season: Season }

// Days on which the bus doesn't visit, both included. With no last, it runs until further notice.
pub data Break { first: Date, last: Date? = none } where first <= (last else first)

// What happened when the bus came.
pub type Outcome = handed_over | nobody_home

pub data Household {
  name: Text,
  home: StopId,
  away: Stay? = none,
  outcomes: Map<Date, Outcome> = Map(),
  // The days when nobody was home for a bag that held a new title.
  missed_turns: List<Date> = [],
  break_days: Break? = none,
}

pub Stay is Json
pub Break is Json
pub Outcome is Json
pub Household is Json

// Returns the break that a form's two days stand for, which is none if both are blank.
pub fn break_between(first: Date?, last: Date?) -> Break? {
  claim fails == (last is some(end) and not (first is some(start) and start <= end))
  claim if succeeds { result?.first == first and result?.last == last }

  if first is none and last is not none { fail Refusal.no_first_day }
  start = try first
  if last is some(end) and end < start { fail Refusal.ends_too_soon }
  Break { first: start, last }
}

pub fn Break.is_over(self, day: Date) -> Bool { @last is some(last) and last < day }

pub fn Household.is_on_break(self, day: Date) -> Bool {
  @break_days is some(it) and it.first <= day and not it.is_over(day)
}

pub fn Household.stop_in(self, month: Int) -> StopId {
  if @away is some(stay) and stay.season.has(month) { stay.stop } else { @home }
}

pub fn Household.uses(self, stop: StopId) -> Bool { @home == stop or @away?.stop == stop }

pub fn Household.is_visited(self, timetable: Timetable, day: Date) -> Bool {
  claim result == comes_to(self, timetable, day)

  not @is_on_break(day) and timetable.get(@stop_in(day.month)) is some(stop) and stop.is_served(day)
}

// Returns the first visit that's at least `wait` days after `day`.
pub fn Household.next_visit(self, timetable: Timetable, day: Date, wait: u16 = 0) -> Date? {
  spec from = day.day_number() + wait
  claim match result {
    some(visit) => comes_to(self, timetable, visit)
      and visit.day_number() >= from
      and stays_away(self, timetable, from, visit.day_number())
    none => stays_away(self, timetable, from, from + 731)
  }

  for ahead in 0..days_searched {
    invariant stays_away(self, timetable, from, from + ahead)

    candidate = try day.plus_days(wait + ahead)
    if @is_visited(timetable, candidate) { return candidate }
  }

  none
}

// Whether its break runs until further notice, and a last day would leave it a `next_visit`.
pub fn Household.needs_last_day(self, timetable: Timetable, day: Date, wait: u16 = 0) -> Bool {
  days = @break_days else return false
  shortest = Household { ..self, break_days: Break { ..days, last: days.first } }
  days.last is none and shortest.next_visit(timetable, day, wait: wait) is not none
}

// Returns when a book that's lent on `day` is due back.
pub fn Household.due_date(self, timetable: Timetable, day: Date) -> Date? {
  claim match result {
    some(due) => is_due_date(due, self, timetable, day)
    none => stays_away(self, timetable, day.day_number() + 21, day.day_number() + 21 + 731)
  }

  @next_visit(timetable, day, wait: shortest_loan)
}

// Returns the first visit from `day` on that hasn't been recorded yet.
pub fn Household.next_open_visit(self, timetable: Timetable, day: Date) -> Date? {
  claim match result {
    some(visit) => is_next_open_visit(visit, self, timetable, day)
    none => has_no_open_visit(self, timetable, day.day_number(), day.day_number() + 731)
  }

  for ahead in 0..=days_searched {
    invariant has_no_open_visit(self, timetable, day.day_number(), day.day_number() + ahead)

    candidate = try day.plus_days(ahead)
    if @is_visited(timetable, candidate) and not @outcomes.has(candidate) { return candidate }
  }

  none
}
