import ./helpers { date, stop }
import ./stops { Week, Weekday }

// The bus is in the village on the second Tuesday of each month, and at the pasture on the first
// and third Fridays from June to August.
fn timetable() -> Timetable {
  var stops = Timetable()
  stops[StopId(1)] = stop("Village", 2, [2])
  stops[StopId(2)] = stop("Pasture", 5, [1, 3], Season { first: 6, last: 8 })
  stops
}

fn villagers() -> Household { Household { name: "Aikio", home: StopId(1) } }

fn herders() -> Household {
  Household { ..villagers(), away: Stay { stop: StopId(2), season: Season { first: 5, last: 8 } } }
}

test "a season can run over the New Year" {
  months = List.filled_by(12, i => i + 1)
  expect months.filter(month => Season { first: 11, last: 2 }.has(month)) == [1, 2, 11, 12]
  expect months.filter(month => Season { first: 6, last: 6 }.has(month)) == [6]
  expect Season {}.is_all_year() and Season { first: 5, last: 4 }.is_all_year()
  expect not Season { first: 2, last: 12 }.is_all_year()
}

test "a household that moves is visited only where it's living" {
  days = date("2027-04-01").through(date("2027-09-30"))
  expect days.filter(day => herders().is_visited(timetable(), day)).map(day => "{day}") == [
    "2027-04-13", "2027-06-04", "2027-06-18", "2027-07-02", "2027-07-16", "2027-08-06",
    "2027-08-20", "2027-09-14",
  ]
}

test "a book is due at the first visit that's three weeks or more away" {
  expect villagers().due_date(timetable(), date("2027-01-19")) == date("2027-02-09")
  expect villagers().due_date(timetable(), date("2027-01-20")) == date("2027-03-09")
  expect herders().due_date(timetable(), date("2027-04-13")) == date("2027-06-04")
}

test "a due date waits for a seasonal stop to open again" {
  summer_guests = Household { name: "Guests", home: StopId(2) }
  expect summer_guests.due_date(timetable(), date("2027-08-20")) == date("2028-06-02")
}

test "a canceled visit is skipped, and an extra one counts" {
  var stops = timetable()
  stops[StopId(1)].canceled = [date("2027-02-09")]
  expect villagers().due_date(stops, date("2027-01-12")) == date("2027-03-09")
  stops[StopId(1)].extra = [date("2027-02-13")]
  expect villagers().due_date(stops, date("2027-01-12")) == date("2027-02-13")
}

test "the next open visit is past all those that have been recorded" {
  var household = villagers()
  for day in ["2027-01-12", "2027-02-09"] { household.outcomes[date(day)] = :handed_over }
  expect household.next_open_visit(timetable(), date("2027-01-12")) == date("2027-03-09")
  expect household.next_open_visit(timetable(), date("2027-01-13")) == date("2027-03-09")
}

fn visits_in_2027(household: Household) -> List<Text> {
  days = date("2027-01-01").through(date("2027-12-31"))
  days.filter(day => household.is_visited(timetable(), day)).map(day => "{day}")
}

test "a break takes in its first and last days, at either stop" {
  break_days = Break { first: date("2027-03-09"), last: date("2027-08-06") }
  expect visits_in_2027(Household { ..herders(), break_days }) == [
    "2027-01-12", "2027-02-09", "2027-08-20", "2027-09-14", "2027-10-12", "2027-11-09",
    "2027-12-14",
  ]
}

test "a break with no last day leaves no later visit, and so no due date" {
  household = Household { ..herders(), break_days: Break { first: date("2027-02-10") } }
  expect visits_in_2027(household) == ["2027-01-12", "2027-02-09"]
  expect household.due_date(timetable(), date("2027-01-12")) == date("2027-02-09")
  expect household.due_date(timetable(), date("2027-02-09")) is none
  expect household.next_open_visit(timetable(), date("2027-02-10")) is none
}

test "a break's last day needs a first day that isn't after it" {
  (ninth, tenth) = (date("2027-03-09"), date("2027-03-10"))
  expect break_between(none, none) is none
  expect break_between(ninth, none) == Break { first: ninth }
  expect break_between(ninth, ninth) == Break { first: ninth, last: ninth }
  expect break_between(tenth, ninth) fails Refusal.ends_too_soon
  expect break_between(none, ninth) fails Refusal.no_first_day
}

test "there's no due date if the bus never comes, or the calendar ends" {
  expect villagers().due_date(Timetable(), date("2027-01-12")) is none
  expect villagers().due_date(timetable(), date("9999-12-14")) is none
}

const all_weeks: List<Week> = [1, 2, 3, 4]

type Offset = Int where 0 <= it <= 430

data StopSketch {
  weekday: Weekday,
  weeks: [Bool; 4],
  season: Season,
  canceled: [Offset; 40],
  extra: [Offset; 3],
}

// Walks through a season's months, over the New Year if need be.
fn months_of(season: Season) -> List<Int> {
  var months: List<Int> = [season.first]
  while months[months.size - 1] != season.last { months.push(months[months.size - 1] % 12 + 1) }
  months
}

// Goes through a wall calendar that starts on a Friday, counting each month's Mondays, Tuesdays and
// so on.
fn marked_days(days: [Date], sketch: StopSketch) -> List<Bool> {
  var marks = List<Bool>(), seen = 0
  for i, day in days {
    if day.day == 1 { seen = 0 }
    is_the_weekday = (i + 4) % 7 + 1 == sketch.weekday
    if is_the_weekday { seen += 1 }
    marks.push(
      is_the_weekday
        and seen <= 4
        and sketch.weeks[seen - 1]
        and months_of(sketch.season).has(day.month)
    )
  }

  for i in sketch.extra { marks[i] = true }
  for i in sketch.canceled { marks[i] = false }
  marks
}

// The calendar takes in a leap day, and doesn't ask Date for the weekday, as the proofs do.
test "visits and due dates agree with a wall calendar" (
  sketches: [StopSketch; 2],
  away: Season?,
  time_off: (Offset, Offset?)?,
  lent_on: Offset,
) {
  days = date("2027-01-01").through(date("2030-06-30"))
  var stops = Timetable()
  for i, it in sketches {
    weeks = all_weeks.filter(week => it.weeks[week - 1])
    stops[StopId(i + 1)] = Stop {
      ..stop("Stop", it.weekday, weeks, it.season),
      canceled: it.canceled.map(offset => days[offset]),
      extra: it.extra.map(offset => days[offset]),
    }
  }

  household = Household {
    ..villagers(),
    away: away.map(season => Stay { stop: StopId(2), season }),
    break_days: time_off.map(((start, length)) => Break {
      first: days[start],
      last: length.map(it => days[start + it]),
    }),
  }

  marks = sketches.map(it => marked_days(days, it))
  months_away = away.map(months_of) else []
  var visits = List<Date>()
  for i, day in days {
    if time_off is some((start, length)) and start <= i <= start + (length else days.size) {
      continue
    }

    if marks[if months_away.has(day.month) { 1 } else { 0 }][i] { visits.push(day) }
  }

  expect days.filter(day => household.is_visited(stops, day)) == visits
  expect household.due_date(stops, days[lent_on])
    == visits.first_where(day => days[lent_on + 21] <= day <= days[lent_on + 21 + 730])
}
