// Two registers go through the same months, but only one is given a mistaken break or call-off.
// Once that's put right, its book should be due when the other's is.
import json
import random
import time { Date }
import ./backup { read_register }
import ./edits
import ./helpers { add_book, add_reader, date, stocked, stop, trip_day, two_stops }
import ./households { Break, Stay }
import ./ids { BookId, CopyId, HouseholdId, ReaderId, StopId }
import ./register { Register }
import ./stops { Season }
import ./visits
import ./worlds { after, pick }

const borrower = ReaderId(1)
const first_home = HouseholdId(1)
const only_copy = CopyId(1001)

type Change =
  | lend
  | renew
  | record_visit
  | set_served(StopId, Date, Bool)
  | set_break(Break?)
  | move_household(StopId, Stay?)
  | move_reader(HouseholdId)
  | set_weekday(StopId, Int)

fn make(edit register: Register, change: Change, today: Date) {
  household = register.records.readers[borrower].household
  match change {
    :lend => {
      visits.put_in(edit register, BookId(1), borrower, today)
      visits.finish(edit register, household, today, :handed_over, today)
    }
    :renew => register.renew(only_copy, today)
    :record_visit => visits.finish(edit register, household, today, :nobody_home, today)
    :set_served(id, day, is_served) =>
      register.revise(today, it => edits.set_served(edit it, id, day, is_served))
    :set_break(days) => register.revise(today, it => it.households[first_home].break_days = days)
    :move_household(home, away) => register.revise(today, (edit it) => {
      it.households[household].home = home
      it.households[household].away = away
    })
    :move_reader(to) => register.revise(today, it => it.readers[borrower].household = to)
    :set_weekday(id, weekday) => register.revise(today, it => it.stops[id].weekday = weekday)
  }
}

fn due(register: Register) -> Date? { register.copies[only_copy].loan()?.due }

fn visits_from(register: Register, day: Date) -> List<Date> {
  day.through(after(day, 730)).filter(it => register.records.bus_visits(borrower, it))
}

fn stop_on(register: Register, day: Date) -> StopId {
  register.records.stop_of(borrower, day) else panic("the borrower has a stop")
}

// `touched` has the days that have been called off, since adding one of those would put it back.
type Twins { right: Register, wrong: Register, today: Date, touched: Set<Date> = Set() }

fn Twins.new() -> Twins {
  var records = two_stops()
  records.stops[StopId(3)] = stop("Weekly", 5, [1, 2, 3, 4])
  for id in 1..=2 { add_reader(edit records, id, household: id, at_stop: id) }
  add_book(edit records, 1)
  Twins { right: stocked(records), wrong: stocked(records), today: trip_day() }
}

// Makes a change in each, unless either refuses. No due date comes forward.
fn Twins.make(edit self, in_right: Change?, in_wrong: Change) -> Bool {
  var right = copy @right, wrong = copy @wrong
  {
    if in_right is some(change) { make(edit right, change, @today) }
    make(edit wrong, in_wrong, @today)
  } catch _ {
    return false
  }

  for (was, now) in [(due(@right), due(right)), (due(@wrong), due(wrong))] {
    if was is some(earlier) { expect now is some(later) and later >= earlier }
  }

  if in_wrong is :set_served(_, day, false) { @touched.add(day) }
  @right = right
  @wrong = wrong
  true
}

// Returns the book's due date in either register, or one of the reader's next few visits.
fn Twins.some_visit(self, edit rng: random.Rng) -> Date {
  dues = [due(@right), due(@wrong)].filter_map(it => it).filter(day => day >= @today)
  pick(edit rng, dues + visits_from(@right, @today)[..3])
}

fn Twins.live_a_while(edit self, edit rng: random.Rng) {
  for _ in 0..rng.below(7) {
    @today = after(@today, pick(edit rng, [0, 0, 0, 1, 10, 40]))
    (day, extra) = (@some_visit(edit rng), after(@today, rng.below(70)))
    (one, other) = (StopId(rng.below(3) + 1), StopId(rng.below(3) + 1))
    stay = Stay { stop: other, season: Season { first: 3, last: rng.below(4) + 3 } }
    change = pick(edit rng, [
      Change.renew,
      :renew,
      :renew,
      :record_visit,
      :set_served(stop_on(@right, day), day, false),
      :set_served(stop_on(@right, extra), extra, true),
      :set_served(stop_on(@right, extra), extra, true),
      :move_household(one, if rng.below(2) == 0 { stay } else { none }),
      :move_reader(HouseholdId(rng.below(2) + 1)),
      :set_weekday(one, rng.below(5) + 1),
    ])
    if change is :set_served(_, on, _) and @touched.has(on) { continue }
    if due(@right) is none and rng.below(2) == 0 {
      @today = visits_from(@wrong, @today).first() else continue
      _ = @make(Change.lend, :lend)
    } else {
      _ = @make(change, change)
    }
  }
}

// Returns the mistake, what's left of it in the other register, and its correction.
fn Twins.some_mistake(self, edit rng: random.Rng) -> (Change, Change?, Change) {
  day = @some_visit(edit rng)
  id = stop_on(@right, day)

  // An extra visit that's called off leaves the timetable, so there's none to put back.
  if rng.below(3) == 0 and not @right.records.stops[id].extra.has(day) {
    return (:set_served(id, day, false), none, :set_served(id, day, true))
  }

  first = after(day, -pick(edit rng, [0, 5, 40]))
  length = pick(edit rng, [10, 50, 120, 300])
  shift = rng.below(length + 1)
  typed = Change.set_break(Break { first, last: after(first, length) })
  shorter = Change.set_break(Break { first, last: after(first, shift) })
  overlap = Change.set_break(Break { first: after(first, shift), last: after(first, length) })
  moved = Change.set_break(Break { first: after(first, shift), last: after(first, shift + length) })
  match rng.below(3) {
    0 => (typed, none, :set_break(none))
    1 => (typed, shorter, shorter)
    else => (typed, overlap, moved)
  }
}

// Returns whether the due date came forward.
fn try_a_mistake(seed: u32) -> Bool {
  var rng = random.new(seed), twins = Twins()
  twins.live_a_while(edit rng)
  (mistake, meant, correction) = twins.some_mistake(edit rng)
  if mistake is :set_served(_, day, _) and twins.touched.has(day) { return false }
  if not twins.make(meant, mistake) { return false }
  twins.live_a_while(edit rng)
  was = due(twins.wrong) else return false
  if rng.below(3) == 0 { twins.today = twins.some_visit(edit rng) }
  if rng.below(2) == 0 { _ = twins.make(Change.record_visit, :record_visit) }

  Twins { today, .. } = twins
  var right = copy twins.right
  var wrong = read_register(json.encode(twins.wrong)) else panic("it's read")
  make(edit right, correction, today)
  make(edit wrong, correction, today)
  open = visits_from(right, [due(right) else today, today].max() else today)
    .first_where(day => not right.records.visit_is_over(borrower, day))
  expected = if open is some(day) and day < was {
    day
  } else if right.records.bus_visits(borrower, was) {
    was
  } else {
    visits_from(right, [was, today].max() else today)[0]
  }

  expect due(wrong) == expected
  expected < was
}

test "once a mistake is put right, a book is due when it would have been without it" (seed: u32) {
  _ = try_a_mistake(seed)
}

test "many of those mistakes do push a book later" {
  expect List.filled_by(300, seed => seed).count(seed => try_a_mistake(u32(seed))) >= 50
}

// The book is lent on January 12, and is due on February 9. Each change is made on that first day.
fn due_after(changes: [Change]) -> Text {
  var register = Twins().right
  make(edit register, :lend, trip_day())
  for change in changes { make(edit register, change, trip_day()) }
  "{due(register) else panic("it's lent")}"
}

fn serve(day: Str, is_served: Bool) -> Change { :set_served(StopId(1), date(day), is_served) }

fn break_until(last: Str) -> Change {
  :set_break(Break { first: date("2027-02-01"), last: date(last) })
}

test "a renewal during a mistaken break still adds a visit once that's cleared" {
  expect due_after([break_until("2028-02-28"), :renew, :set_break(none)]) == "2027-03-09"
}

test "a visit that makes up for one that's called off brings nothing forward, then or later" {
  made_up: List<Change> = [serve("2027-02-09", false), serve("2027-02-16", true)]
  expect due_after(made_up) == "2027-03-09"
  expect due_after(made_up + [break_until("2027-02-02"), :set_break(none)]) == "2027-03-09"
  expect due_after(made_up + [serve("2027-02-09", true)]) == "2027-02-09"
}

test "two mistakes can be put right in either order" {
  both: List<Change> = [break_until("2027-03-31"), serve("2027-02-09", false)]
  (cleared, put_back) = (Change.set_break(none), serve("2027-02-09", true))
  expect due_after(both + [cleared]) == "2027-03-09"
  expect due_after(both + [put_back]) == "2027-04-13"
  expect due_after(both + [cleared, put_back]) == "2027-02-09"
  expect due_after(both + [put_back, cleared]) == "2027-02-09"
}

test "adding an extra visit again puts it back for a book that was due at it" {
  gone: List<Change> = [
    serve("2027-02-16", true), serve("2027-02-09", false), serve("2027-02-16", false),
  ]
  expect due_after(gone) == "2027-03-09"
  expect due_after(gone + [serve("2027-02-16", true)]) == "2027-02-16"
}

test "a break can be moved to run until further notice, once the book is due before it" {
  later = Change.set_break(Break { first: date("2027-03-01") })
  expect due_after([break_until("2027-02-28"), later]) == "2027-02-09"
}

test "a loan remembers nothing once nothing holds it up" {
  var register = Twins().right
  make(edit register, :lend, trip_day())
  lent = copy register
  for change in [break_until("2028-02-28"), break_until("2027-02-28"), :set_break(none)] {
    make(edit register, change, trip_day())
  }

  expect register == lent
}

// An earlier release has to read this too, and it needs the household's blank name.
test "a delay's route is saved as it always has been" {
  var register = Twins().right
  for change in [:lend, break_until("2027-02-28")] { make(edit register, change, trip_day()) }
  expect json.encode(register).contains(
    `"route":{"id":1,"household":{"name":"","home":1,"outcomes":{},"missed_turns":[],`
      + `"break_days":{"first":"2027-02-01","last":"2027-02-28"}},"stops":[[1,{"name":"Njellim",`
  )
}
