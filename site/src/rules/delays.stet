// What a loan remembers while a break or a called-off visit has made it due later. It's enough to
// work out the due date again, step by step, as if that had never been there.
import json { Json }
import time { Date }
import ./households { Break, Household, Timetable }
import ./ids { HouseholdId, ReaderId, StopId }
import ./lending { corrects }
import ./records { Records }

// When the bus visited the reader, as the records had it at one time. Going by today's instead
// would let a move or an extra visit bring the date forward. Only the stops and the break of
// `household` are set or read. It's a Household because that's how registers and backups have it.
data Route { id: HouseholdId, household: Household, stops: Timetable }

// A step is a loan or an edit (`changed`), a renewal, or a correction that brings the date forward.
pub type Reason = changed | renewed | corrected

data Step { day: Date, reason: Reason, route: Route }

// `from` is the first day on which the book could have been due.
pub data Delay { from: Date, steps: List<Step> = [] }

pub Route is Json
pub Reason is Json
pub Step is Json
pub Delay is Json

// Returns the due date that the steps lead to.
pub fn Delay.due(self) -> Date? {
  var due = @from
  for Step { day, reason, route } in @steps {
    if reason is :changed and route.is_visited(due) { continue }
    wait: u16 = if reason is :renewed { 1 } else { 0 }
    due = try route.next_visit(max(due, day), wait)
  }

  due
}

// Returns the delay with a step that goes by these records, unless that would only repeat the last.
pub fn Delay.with_step(
  take self,
  reason: Reason,
  day: Date,
  records: Records,
  reader: ReaderId,
) -> Delay {
  route = Route(records, records.readers[reader].household, self)
  if reason is :changed and @steps.last()?.route == route { return self }
  @steps.push(Step { day, reason, route })
  self
}

// A delay is worth keeping while a break or a call-off is why the book is due on that day and no
// sooner. Otherwise this returns none.
pub fn Delay.if_worth_keeping(self, due: Date) -> Delay? {
  var unhindered = copy self
  for edit step in unhindered.steps { step.route.unhinder() }
  if @due() == due and unhindered.due() != due { self } else { none }
}

// Returns the delay without what an edit takes back, or none if that leaves it as it is.
pub fn Delay.corrected(self, before: Records, after: Records) -> Delay? {
  claim result is none or corrects(before, after)

  if not @steps.any(step => step.route.is_corrected(before, after)) { return none }

  var delay = copy self
  for edit step in delay.steps { step.route.correct(before, after) }
  delay
}

// Returns a household's route as the records have it now, for the next step of that delay.
fn Route.new(records: Records, id: HouseholdId, delay: Delay) -> Route {
  Household { home, away, break_days, .. } = records.households[id]
  var stops = Timetable()
  for stop_id in [home, away?.stop else home] {
    var stop = copy (records.stops.get(stop_id) else continue)

    // An extra visit that's called off leaves the timetable, but here it can still be put back.
    dropped = Set.of(delay.steps.flat_map(step => step.route.stops.get(stop_id)?.extra else []))
      .keys()
      .filter(day => not stop.is_scheduled(day) and not stop.canceled.has(day))
    stop.extra = (stop.extra + dropped).filter(day => day >= delay.from).sorted()
    stop.canceled = (stop.canceled + dropped).filter(day => day >= delay.from).sorted()
    stops[stop_id] = stop
  }

  Route { id, household: Household { name: "", home, away, break_days }, stops }
}

fn Route.is_visited(self, day: Date) -> Bool { @household.is_visited(@stops, day) }

fn Route.next_visit(self, day: Date, wait: u16) -> Date? {
  @household.next_visit(@stops, day, wait: wait)
}

// Takes away its break, and puts back every visit that's called off.
fn Route.unhinder(edit self) {
  @household.break_days = none
  for _, edit stop in @stops { stop.canceled.clear() }
}

// Takes away the days of its break that the edit leaves out, and the call-offs that it takes back.
fn Route.correct(edit self, before: Records, after: Records) {
  if after.households.get(@id) is some(now) {
    @household.break_days = overlap(@household.break_days, now.break_days)
  }

  for id, edit stop in @stops {
    stop.canceled.retain(day => not is_put_back(id, day, before, after))
  }
}

fn Route.is_corrected(self, before: Records, after: Records) -> Bool {
  before.households.get(@id) is some(was)
      and after.households.get(@id) is some(now)
      and was.break_days != now.break_days
    or @stops.any((id, stop) => stop.canceled.any(day => is_put_back(id, day, before, after)))
}

// A change to the stop's regular days doesn't count.
fn is_put_back(id: StopId, day: Date, before: Records, after: Records) -> Bool {
  before.stops.get(id) is some(was)
    and after.stops.get(id) is some(now)
    and not was.is_served(day)
    and now.is_served(day)
    and (was.canceled.has(day) or now.extra.has(day))
}

fn overlap(one: Break?, other: Break?) -> Break? {
  (a, b) = (try one, try other)
  first = max(a.first, b.first)
  last = [a.last, b.last].filter_map(day => day).min()
  if last is some(day) and day < first { none } else { Break { first, last } }
}
