// Whose turn it is for a new title.
import time { Date }
import ./books { Catalog }
import ./ids { BookId, CopyId, HouseholdId, ReaderId }
import ./readers { Reader }
import ./records { Records }
import ./register { Register }
import ./sharing
import ./visits

// A copy is kept aboard for a household that the bus will reach within this many days, which takes
// in every monthly stop. Otherwise the stops that it calls at most often would get everything
// first.
const longest_hold = 35

// A household in line, with its next visit and the day when it last got a new title.
pub data Waiting { key household: HouseholdId, visit: Date, last_turn: Date? }

// A new copy that goes to a reader on this trip, or that's kept aboard until `visit`.
pub data Turn { key item: CopyId, book: BookId, reader: ReaderId, visit: Date }

fn last_turn(reader: Reader, catalog: Catalog) -> Date? {
  var days = List<Date>()
  for id, lent_on in reader.had {
    day = lent_on.min() else continue
    if catalog.get(id) is some(book) and book.is_new(day) { days.push(day) }
  }

  days.max()
}

// A household that has never had a turn comes before all those that have.
fn rank(last_turn: Date?) -> Int {
  if last_turn is some(day) { day.day_number() } else { Int.min_value() }
}

// Returns the households that the bus will visit from `day` on, with the longest waiting first.
// One that it won't visit again after that is left out, since a book there could never be due.
pub fn line(records: Records, day: Date) -> List<Waiting> {
  var waiting = List<Waiting>()
  for id, household in records.households {
    visit = household.next_open_visit(records.stops, day) else continue
    if household.due_date(records.stops, visit) is none { continue }
    turns =
      records.members(id).filter_map(member => last_turn(records.readers[member], records.books))
    waiting.push(Waiting { household: id, visit, last_turn: turns.max() })
  }

  waiting.sorted_by(it => (rank(it.last_turn), Int(it.household)))
}

// Returns who in a household would get this title. It's none if anyone there has already had it.
pub fn taker(records: Records, members: [ReaderId], book: BookId, visit: Date) -> ReaderId? {
  if members.any(member => records.has_had(member, book)) { return none }
  members
    .filter(
      member => records.may_have(member, book)
        and not records.readers[member].has_declined(book, visit)
    )
    .min_by(member => rank(last_turn(records.readers[member], records.books)))
}

// Returns the households that could have a title, and haven't had it or had it packed.
pub fn line_for(register: Register, book: BookId, day: Date) -> List<Waiting> {
  line(register.records, day).filter(waiting => {
    members = register.records.members(waiting.household)
    taker(register.records, members, book, waiting.visit) is not none
      and not visits.titles_held(register, waiting.household).has(book)
  })
}

// Deals the new titles that are aboard, one to a household, going down the line.
pub fn turns(register: Register, day: Date) -> List<Turn> {
  copies = new_copies_aboard(register, day)
  offers = line(register.records, day)
    .filter(waiting => is_ready(register, waiting, day))
    .map(waiting => offers_to(register, waiting, copies))

  var turns = List<Turn>()
  for i, share in sharing.deal(offers.map(list => list.map(offer => offer.item))) {
    if offers[i].first_where(offer => offer.item == share) is some(turn) { turns.push(turn) }
  }

  turns
}

// The titles that arrived first are dealt first.
fn new_copies_aboard(register: Register, day: Date) -> List<CopyId> {
  books = register.records.books
  register
    .copies_where(item => item.place is :aboard and books[item.book].is_new(day))
    .sorted_by(id => rank(books[register.copies[id].book].arrived))
}

// A household is passed over if it's too far off, if its visit on `day` is over, or if its turn is
// packed.
fn is_ready(register: Register, waiting: Waiting, day: Date) -> Bool {
  records = register.records
  waiting.visit.day_number() - day.day_number() <= longest_hold
    and not records.households[waiting.household].outcomes.has(day)
    and not register.copies.any(
      (_, item) => item.place is :bagged(loan)
        and records.lives_in(loan.reader, waiting.household)
        and records.books[item.book].is_new(loan.day)
        and not records.has_had(loan.reader, item.book)
    )
}

fn offers_to(register: Register, waiting: Waiting, copies: [CopyId]) -> List<Turn> {
  members = register.records.members(waiting.household)
  held = visits.titles_held(register, waiting.household)
  copies.filter_map(item => {
    book = register.copies[item].book
    if held.has(book) { return none }
    reader = try taker(register.records, members, book, waiting.visit)
    Turn { item, book, reader, visit: waiting.visit }
  })
}
