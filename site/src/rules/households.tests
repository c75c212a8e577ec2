import ./helpers { date, stop }

// The bus is in the village on the second Tuesday of each month, and at the pasture on the first
// and third Fridays from June to August.
fn timetable() -> Timetable {
  var stops = Timetable()
  stops[StopId(1)] = stop("Village", 2, [2])
  stops[StopId(2)] = stop("Pasture", 5, [1, 3], Season { first: 6, last: 8 })
  stops
}

fn villagers() -> Household { Household { name: "Aikio", home: StopId(1) } }

fn herders() -> Household {
  Household { ..villagers(), away: Stay { stop: StopId(2), season: Season { first: 5, last: 8 } } }
}

test "a season can run over the New Year" {
  months = List.filled_by(12, i => i + 1)
  expect months.filter(month => Season { first: 11, last: 2 }.has(month)) == [1, 2, 11, 12]
  expect months.filter(month => Season { first: 6, last: 6 }.has(month)) == [6]
  expect Season {}.is_all_year() and Season { first: 5, last: 4 }.is_all_year()
  expect not Season { first: 2, last: 12 }.is_all_year()
}

test "a household that moves is visited only where it's living" {
  days = date("2027-04-01").through(date("2027-09-30"))
  expect days.filter(day => herders().is_visited(timetable(), day)).map(day => "{day}") == [
    "2027-04-13", "2027-06-04", "2027-06-18", "2027-07-02", "2027-07-16", "2027-08-06",
    "2027-08-20", "2027-09-14",
  ]
}

test "a book is due at the first visit that's three weeks or more away" {
  expect villagers().due_date(timetable(), date("2027-01-19")) == date("2027-02-09")
  expect villagers().due_date(timetable(), date("2027-01-20")) == date("2027-03-09")
  expect herders().due_date(timetable(), date("2027-04-13")) == date("2027-06-04")
}

test "a due date waits for a seasonal stop to open again" {
  summer_guests = Household { name: "Guests", home: StopId(2) }
  expect summer_guests.due_date(timetable(), date("2027-08-20")) == date("2028-06-02")
}

test "a canceled visit is skipped, and an extra one counts" {
  var stops = timetable()
  stops[StopId(1)].canceled = [date("2027-02-09")]
  expect villagers().due_date(stops, date("2027-01-12")) == date("2027-03-09")
  stops[StopId(1)].extra = [date("2027-02-13")]
  expect villagers().due_date(stops, date("2027-01-12")) == date("2027-02-13")
}

test "there's no due date if the bus never comes, or the calendar ends" {
  expect villagers().due_date(Timetable(), date("2027-01-12")) is none
  expect villagers().due_date(timetable(), date("9999-12-14")) is none
}
