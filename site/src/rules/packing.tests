import random
import ./books { Part }
import ./helpers { add_book, add_reader, date, mark_had, stocked, trip_day, two_stops }
import ./ids { HouseholdId, StopId }
import ./languages { Language }
import ./worlds { comes_again, pick, world }

// Packs the trip, and returns each packed copy as (reader, book).
fn packed(take register: Register) -> List<(Int, Int)> {
  _ = pack_trip(edit register, trip_day(), trip_day())
  register.copies.values()
    .filter_map(item => if item.place is :bagged(loan) {
      (Int(loan.reader), Int(item.book))
    } else {
      none
    })
    .sorted()
}

test "every household gets a book before any gets two" {
  var records = two_stops()
  add_reader(edit records, 1, household: 1, appetite: 3)
  add_reader(edit records, 2, household: 1)
  add_reader(edit records, 3, household: 2)
  for book in 1..=2 { add_book(edit records, book) }
  expect packed(stocked(records)) == [(1, 1), (3, 2)]

  add_book(edit records, 3)
  expect packed(stocked(records)) == [(1, 1), (2, 3), (3, 2)]
}

test "a household gives up its first choice if that's all another can read" {
  var records = two_stops()
  add_reader(edit records, 1, household: 1)
  add_reader(edit records, 2, household: 2)
  for number in 1..=2 {
    add_book(edit records, number, part: Part { series: "Fox", number })
  }

  add_book(edit records, 3)
  mark_had(edit records, 1, [1])
  mark_had(edit records, 2, [1, 3])
  expect packed(stocked(records)) == [(1, 3), (2, 2)]
}

test "a bag stays empty sooner than take another language" {
  var records = two_stops()
  add_reader(edit records, 1, household: 1, languages: [:skolt])
  add_book(edit records, 1, language: :inari)
  expect packed(stocked(records)).is_empty()
}

test "a reader of two languages gets some of each" {
  var records = two_stops()
  add_reader(edit records, 1, household: 1, languages: [:north, :inari], appetite: 2)
  for book in 1..=2 { add_book(edit records, book) }
  add_book(edit records, 3, language: :inari)
  expect packed(stocked(records)) == [(1, 1), (1, 3)]
}

test "a series goes on one part at a time, ahead of other books" {
  var records = two_stops()
  add_reader(edit records, 1, household: 1)
  add_book(edit records, 9)
  for number in 1..=3 {
    add_book(edit records, number, part: Part { series: "Fox", number })
  }

  mark_had(edit records, 1, [1])
  expect packed(stocked(records)) == [(1, 2)]

  records.readers[ReaderId(1)].appetite = 3
  expect packed(stocked(records)) == [(1, 2), (1, 9)]
}

test "a repeat goes on top, unless it's another household's only unread book" {
  var records = two_stops()
  add_reader(edit records, 1, household: 1)
  for book in 1..=2 { add_book(edit records, book) }
  mark_had(edit records, 1, [1])
  records.readers[ReaderId(1)].asked_again = [BookId(1)]
  expect packed(stocked(records)) == [(1, 1), (1, 2)]

  add_reader(edit records, 2, household: 2)
  expect packed(stocked(records)) == [(1, 2), (2, 1)]
}

test "a household doesn't get two copies of one title" {
  var records = two_stops()
  add_reader(edit records, 1, household: 1)
  add_reader(edit records, 2, household: 1)
  add_book(edit records, 1)
  expect packed(stocked(records, spares: [1])) == [(1, 1)]
}

test "a book that's due back on this trip is packed only once it's aboard" {
  var records = two_stops()
  add_reader(edit records, 1, household: 1)
  add_reader(edit records, 2, household: 2)
  add_book(edit records, 1)
  var register = stocked(records)
  register.pack(CopyId(1001), ReaderId(1), date("2026-12-08"))
  register.lend(CopyId(1001))
  expect packed(register).is_empty()
  register.shelve(CopyId(1001))
  expect packed(register) == [(2, 1)]
}

test "a new title that's kept for a later trip isn't used to fill a bag" {
  var records = two_stops()
  add_reader(edit records, 1, household: 1, at_stop: 2)
  add_reader(edit records, 2, household: 2)
  add_book(edit records, 1, is_new: true)
  expect packed(stocked(records)).is_empty()
  expect packed(stocked(records, spares: [1])) == [(2, 1)]
}

type Few = Int where 0 <= it <= 3
data ReaderSketch { household: Few, is_inari: Bool, is_north: Bool, appetite: Few, had: [Bool; 8] }
data BookSketch { is_inari: Bool, is_new: Bool, in_series: Bool, has_spare: Bool }

// Household 3 is on another trip.
fn sketched(readers: [ReaderSketch], books: [BookSketch]) -> Register {
  var records = two_stops(), spares = List<Int>()
  for id, book in books {
    language: Language = if book.is_inari { :inari } else { :north }
    earlier = books[..id].count(it => it.in_series and it.is_inari == book.is_inari)
    part: Part? = if book.in_series { Part { series: "Fox", number: earlier + 1 } } else { none }
    add_book(edit records, id, language: language, part: part, is_new: book.is_new)
    if book.has_spare { spares.push(id) }
  }

  for id, reader in readers {
    var languages = List<Language>()
    if reader.is_inari { languages.push(:inari) }
    if reader.is_north or not reader.is_inari { languages.push(:north) }
    at_stop = if reader.household == 3 { 2 } else { 1 }
    add_reader(
      edit records,
      id,
      household: reader.household,
      languages: languages,
      at_stop: at_stop,
      appetite: reader.appetite + 1,
    )
    mark_had(edit records, id, List.filled_by(8, book => book).filter(book => reader.had[book]))
  }

  stocked(records, spares: spares)
}

test "nobody is left short while a book for them is free" (
  readers: [ReaderSketch; 6],
  books: [BookSketch; 8],
) {
  var register = sketched(readers, books)
  bags = packed(register)
  _ = pack_trip(edit register, trip_day(), trip_day())
  kept = turns.turns(register, trip_day(), trip_day()).map(turn => turn.item)

  for id, reader in readers {
    mine = bags.filter(((who, _)) => who == id).map(((_, book)) => book)
    expect mine.size <= if reader.household == 3 { 0 } else { reader.appetite + 1 }
    if reader.household == 3 or mine.size == reader.appetite + 1 { continue }

    for copy_id, item in register.copies {
      in_household = bags.any(
        ((who, book)) => readers[who].household == reader.household and book == Int(item.book)
      )
      is_free = item.place is :aboard and not kept.has(copy_id) and not in_household
      expect not (is_free and register.records.may_have(ReaderId(id), item.book))
    }
  }
}

test "packing twice adds nothing" (readers: [ReaderSketch; 6], books: [BookSketch; 8]) {
  var register = sketched(readers, books)
  _ = pack_trip(edit register, trip_day(), trip_day())
  expect plan(register, trip_day(), trip_day()).is_empty()
}

test "a reader of two languages who takes one book gets each in turn" {
  var records = two_stops()
  add_reader(edit records, 1, household: 1, languages: [:north, :inari])
  for book in 1..=2 { add_book(edit records, book) }
  add_book(edit records, 3, language: :inari)
  mark_had(edit records, 1, [1], days: [date("2026-12-08")])
  expect packed(stocked(records)) == [(1, 3)]
}

test "a household that the bus will never visit again gets no bag, and doesn't hold up the rest" {
  var records = two_stops()
  add_reader(edit records, 1, household: 1, at_stop: 2)
  add_reader(edit records, 2, household: 2)
  add_book(edit records, 1, is_new: true)
  add_book(edit records, 2)
  records.stops[StopId(2)].weeks = []
  records.stops[StopId(2)].extra = [trip_day()]
  expect packed(stocked(records)) == [(2, 1)]
}

test "a new title that's packed for a much later visit isn't packed again now" {
  var records = two_stops()
  add_reader(edit records, 1, household: 1)
  add_book(edit records, 1, is_new: true)
  var register = stocked(records, spares: [1])
  register.pack(CopyId(1001), ReaderId(1), date("2027-12-14"))
  expect pack_trip(edit register, trip_day(), trip_day()) == 0
}

test "a household that has a new title waits until one with nothing has a book" {
  var records = two_stops()
  add_reader(edit records, 1, household: 1)
  add_reader(edit records, 2, household: 1)
  add_reader(edit records, 3, household: 2)
  add_book(edit records, 1, is_new: true)
  add_book(edit records, 2)
  expect packed(stocked(records)) == [(1, 1), (3, 2)]
}

// Returns the register with this trip's turns and reservations packed, and the copies that are kept
// for later gone.
fn after_dealing(take register: Register) -> Register {
  dealt = turns.turns(register, trip_day(), trip_day())
  reserved = queues.deal(register, dealt, trip_day(), trip_day())
  for DealtCopy { item, reader, visit, .. } in dealt + reserved {
    if visit == trip_day() { register.pack(item, reader, visit) } else { register.withdraw(item) }
  }

  register
}

fn readers_on_trip(register: Register) -> List<ReaderId> {
  records = register.records
  records.readers.keys().filter(
    id => records.bus_visits(id, trip_day())
      and not records.visit_is_over(id, trip_day())
      and comes_again(records, records.households[records.readers[id].household], trip_day())
  )
}

fn unread_in_bag(register: Register, reader: ReaderId) -> List<CopyId> {
  register.copies_where(
    item => item.place is :bagged(loan)
      and loan.reader == reader
      and loan.day == trip_day()
      and not register.records.has_had(reader, item.book)
  )
}

fn could_use(register: Register, id: ReaderId, book: BookId) -> Bool {
  reader = register.records.readers[id]
  register.records.may_have(id, book)
    and not reader.had.has(book)
    and not reader.declined.has((book, trip_day()))
    and not visits.titles_held(register, reader.household).has(book)
}

test "as many empty bags get an unread book as in the best of all ways" (seed: u32) {
  var register = world(seed)
  before = after_dealing(register)
  _ = pack_trip(edit register, trip_day(), trip_day())

  var wishes = List<List<CopyId>>(), served = 0
  for household in before.records.households.keys() {
    readers = readers_on_trip(before).filter(id => before.records.lives_in(id, household))
    if readers.any(id => not unread_in_bag(before, id).is_empty()) { continue }
    wishes.push(
      before.copies_where(
        item => item.place is :aboard and readers.any(id => could_use(before, id, item.book))
      )
    )
    if readers.any(id => not unread_in_bag(register, id).is_empty()) { served += 1 }
  }

  expect served == sharing.most_served(wishes, [])
}

// Seven readers in three households share five titles, and each has had about half of them.
fn scarce(seed: u32) -> Register {
  var rng = random.new(seed), records = two_stops()
  titles: List<Int> = [1, 2, 3, 4, 5]
  spoken: List<Language> = [:north, :inari]
  for id in titles {
    part: Part? = if id <= 2 { Part { series: "Fox", number: id } } else { none }
    add_book(edit records, id, language: spoken[id / 4], part: part)
  }

  for id in 1..=7 {
    add_reader(
      edit records,
      id,
      household: rng.below(3),
      languages: pick(edit rng, [spoken[..1], spoken[1..], spoken[..], spoken[..]]),
      appetite: rng.below(3) + 1,
    )
    mark_had(edit records, id, titles.filter(_ => rng.below(5) < 2))
  }

  stocked(records, spares: titles.filter(_ => rng.below(3) == 0))
}

// Returns how many households these readers are in, and then how many they are.
fn reach(readers: [ReaderId], register: Register) -> (Int, Int) {
  (Set.of(readers.map(id => register.records.readers[id].household)).size, readers.size)
}

// Tries every way of giving each of `waiting` one unread title or none. `given` has the titles that
// have gone so far, and `served` has everyone who has something unread.
fn best_reach(
  register: Register,
  waiting: [(ReaderId, List<BookId>)],
  served: List<ReaderId>,
  given: List<(HouseholdId, BookId)>,
) -> (Int, Int) {
  (id, titles) = waiting.first() else return reach(served, register)
  household = register.records.readers[id].household
  ceiling = reach(served + waiting.map(it => it.0), register)
  var best = (0, 0)
  for book in titles {
    is_left = given.count(it => it.1 == book) < visits.copies_aboard(register, book).size
    if not is_left or given.has((household, book)) { continue }
    found = best_reach(register, waiting[1..], served + [id], given + [(household, book)])
    if found == ceiling { return found }
    if found > best { best = found }
  }

  without = best_reach(register, waiting[1..], served, given)
  if without > best { without } else { best }
}

test "as many households, and then readers, get something unread as in the best of all ways" (
  seed: u32,
) {
  for start in [scarce(seed), world(seed)] {
    var register = copy start
    before = after_dealing(start)
    _ = pack_trip(edit register, trip_day(), trip_day())

    readers = readers_on_trip(before)
    served = readers.filter(id => not unread_in_bag(before, id).is_empty())
    waiting = readers
      .filter(id => not served.has(id))
      .map(id => (id, before.records.books.keys().filter(book => could_use(before, id, book))))
    expect reach(readers.filter(id => not unread_in_bag(register, id).is_empty()), register)
      == best_reach(before, waiting, served, [])

    for id, item in register.copies {
      if start.copies[id].place is not :aboard { continue }
      household = register.records.readers[item.loan()?.reader else continue].household
      held = register.copies_where(
        it => it.loan() is some(loan) and register.records.lives_in(loan.reader, household)
      )
      expect held.count(other => register.copies[other].book == item.book) == 1
    }
  }
}

test "a reader who is short isn't passed over twice, and none gets too many" (seed: u32) {
  var register = world(seed)
  before = after_dealing(register)
  _ = pack_trip(edit register, trip_day(), trip_day())

  for id in readers_on_trip(register) {
    (got, appetite) = (unread_in_bag(register, id).size, register.records.readers[id].appetite)
    expect got <= max(appetite, unread_in_bag(before, id).size)
    if got >= appetite { continue }

    free = before.copies_where(item => item.place is :aboard and could_use(register, id, item.book))
    expect free.all(item => register.copies[item].place is not :aboard)
    for other in readers_on_trip(register) {
      expect unread_in_bag(register, other).count(item => free.has(item)) <= got + 1
    }
  }
}

test "every reader gets a second book before any gets a third" {
  var records = two_stops()
  for (id, household) in [(1, 1), (2, 1), (3, 2)] {
    add_reader(edit records, id, household: household, appetite: 3)
  }

  for book in 1..=6 { add_book(edit records, book) }
  expect packed(stocked(records)).map(((reader, _)) => reader) == [1, 1, 2, 2, 3, 3]
}
