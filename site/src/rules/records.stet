// All that the librarian writes down, apart from where each copy is.
import json { Json }
import time { Date }
import ./books { Catalog }
import ./households { Household, Timetable }
import ./ids { BookId, HouseholdId, ReaderId, StopId }
import ./readers { Reader }

pub data Records {
  stops: Timetable = Map(),
  households: Map<HouseholdId, Household> = Map(),
  readers: Map<ReaderId, Reader> = Map(),
  books: Catalog = Map(),
  last_id: Int = 0,
  is_sample: Bool = false,
}

pub Records is Json

// A removed record's id isn't used again, so an old link can't lead to someone else. Undo, or
// replacing the register, does take the count back.
pub fn Records.new_id(edit self) -> Int {
  @last_id += 1
  @last_id
}

pub fn Records.has_no_loose_ends(self) -> Bool {
  @readers.all(
    (_, reader) => @households.has(reader.household)
      and reader.had.all((book, _) => @books.has(book))
  )
    and @households.all(
      (_, household) => @stops.has(household.home)
        and @stops.has(household.away?.stop else household.home)
    )
}

// A record that's added later would take the place of one whose id hasn't been given out yet.
pub fn Records.has_no_future_ids(self) -> Bool {
  @books.all((id, _) => Int(id) <= @last_id)
    and @readers.all((id, _) => Int(id) <= @last_id)
    and @households.all((id, _) => Int(id) <= @last_id)
    and @stops.all((id, _) => Int(id) <= @last_id)
}

pub fn Records.has_sound_reservations(self) -> Bool {
  @readers.all((_, reader) => reader.has_sound_reservations(@books, @last_id))
}

pub fn Records.household_of(self, reader: ReaderId) -> read Household? {
  @households.get(try @readers.get(reader)?.household)
}

pub fn Records.members(self, household: HouseholdId) -> List<ReaderId> {
  claim every id: ReaderId { result.has(id) == @lives_in(id, household) }

  var members = List<ReaderId>()
  for id, reader in @readers {
    if reader.household == household { members.push(id) }
  }

  members
}

pub fn Records.lives_in(self, reader: ReaderId, household: HouseholdId) -> Bool {
  @readers.get(reader)?.household == household
}

pub fn Records.bus_visits(self, reader: ReaderId, day: Date) -> Bool {
  @household_of(reader) is some(household) and household.is_visited(@stops, day)
}

// Whether the bus's visit to the reader on that day has been recorded.
pub fn Records.visit_is_over(self, reader: ReaderId, day: Date) -> Bool {
  @household_of(reader) is some(household) and household.outcomes.has(day)
}

pub fn Records.stop_of(self, reader: ReaderId, day: Date) -> StopId? {
  @household_of(reader)?.stop_in(day.month)
}

// Whether any household's visit at the stop on that day has been recorded.
pub fn Records.is_recorded(self, stop: StopId, day: Date) -> Bool {
  @households.any((_, it) => it.stop_in(day.month) == stop and it.outcomes.has(day))
}

pub fn Records.may_have(self, reader: ReaderId, book: BookId) -> Bool {
  @readers.get(reader) is some(found) and found.may_have(@books, book)
}

pub fn Records.has_had(self, reader: ReaderId, book: BookId) -> Bool {
  @readers.get(reader) is some(found) and found.had.has(book)
}

pub fn Records.has_reserved(self, reader: ReaderId, book: BookId) -> Bool {
  @readers.get(reader) is some(found) and found.reservations.has(book)
}

pub fn Records.full_name(self, reader: Reader) -> Text {
  "{reader.name} {@households.get(reader.household)?.name else ""}"
}
