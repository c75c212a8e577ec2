// Small generated registers, for comparing the rules with plain models. Each has only a few of
// everything, so that readers want the same books, and dates tie or fall on a limit.
import random
import time { Date }
import ./books { Book, Part }
import ./helpers { stop, trip_day, two_stops }
import ./households { Break, Household, Stay }
import ./ids { BookId, HouseholdId, ReaderId, StopId }
import ./languages { Language, Level, Skill }
import ./readers { Reader }
import ./records { Records }
import ./register { Register }
import ./reservations
import ./stops { Season }

const spoken: List<Language> = [:north, :inari]

// Draws from a seed, since generated numbers lean toward 0, and a dull register shows little.
pub fn pick<T: Copy>(edit rng: random.Rng, choices: [T]) -> T { choices[rng.below(choices.size)] }

pub fn after(day: Date, days: Int) -> Date { day.plus_days(days) else panic("it's in range") }

// Whether the bus visits the household in the two years that start `wait` days after `day`. A break
// until further notice can leave a book with no day to be due.
pub fn comes_again(records: Records, household: Household, day: Date, wait: Int = 21) -> Bool {
  for ahead in wait..wait + 731 {
    if household.is_visited(records.stops, after(day, ahead)) { return true }
  }

  false
}

pub fn is_under_a_year_old(records: Records, book: BookId, day: Date) -> Bool {
  records.books[book].arrived is some(arrived) and day < after(arrived, 365)
}

pub fn reads(records: Records, reader: ReaderId, book: BookId) -> Bool {
  records.readers.get(reader) is some(it)
    and it.skills.any(skill => skill.language == records.books.get(book)?.language)
}

pub fn some_book(edit rng: random.Rng, title: Str) -> Book {
  is_part = rng.below(2) == 0
  part = Part { series: pick(edit rng, ["Fox", "Fox", "Owl"]), number: rng.below(4) + 1 }
  age = pick(edit rng, [0, 40, 40, 200, 364, 365, 900])
  Book {
    title,
    language: pick(edit rng, [Language.north, :north, :inari]),
    level: pick(edit rng, [Level.picture, :easy, :easy, :easy, :chapter]),
    part: if is_part { part } else { none },
    arrived: if rng.below(3) == 0 { none } else { after(trip_day(), -age) },
  }
}

pub fn some_reader(edit rng: random.Rng, name: Str, household: HouseholdId) -> Reader {
  var skills = List<Skill>()
  for language in pick(edit rng, [spoken[..1], spoken[..1], spoken[1..], spoken[..]]) {
    easiest = pick(edit rng, [Level.picture, :easy])
    skills.push(Skill { language, easiest, hardest: pick(edit rng, [Level.easy, :fluent]) })
  }

  Reader { name, household, skills, appetite: rng.below(3) + 1 }
}

// Counted from the trip day, it starts and ends on a visit or next to one, or else has no end.
pub fn some_break(edit rng: random.Rng, day: Date) -> Break {
  first = after(day, pick(edit rng, [-35, -7, 0, 0, 1, 16, 28, 29, 64]))
  length = pick(edit rng, [0, 15, 16, 27, 28, 35, 100])
  Break { first, last: if rng.below(4) == 0 { none } else { after(first, length) } }
}

// Stop 1 is on the trip day, and stop 2 is 16 days later. Stop 3 is weekly from February to April,
// and so is 21 days later, and stop 4 is too far off, in summer.
pub fn some_household(edit rng: random.Rng, name: Str) -> Household {
  season = Season { first: rng.below(12) + 1, last: rng.below(12) + 1 }
  stay = Stay { stop: StopId(rng.below(4) + 1), season }
  Household {
    name,
    home: StopId(pick(edit rng, [1, 1, 1, 1, 2, 3, 4])),
    away: if rng.below(4) == 0 { stay } else { none },
    break_days: if rng.below(5) == 0 { some_break(edit rng, trip_day()) } else { none },
  }
}

fn some_records(edit rng: random.Rng) -> Records {
  var records = two_stops()
  records.stops[StopId(3)] = stop("Weekly", 2, [1, 2, 3, 4], Season { first: 2, last: 4 })
  records.stops[StopId(4)] = stop("Pasture", 5, [1], Season { first: 6, last: 8 })
  for id in 1..=12 {
    book = some_book(edit rng, "Book {id}")
    is_taken = records.books.any((_, it) => it.language == book.language and it.part == book.part)
    records.books[BookId(id)] = Book { ..book, part: if is_taken { none } else { book.part } }
  }

  // The households are out of order, so that a tie isn't settled by where one is in the Map.
  for id in [3, 1, 5, 2, 4] {
    var household = some_household(edit rng, "House {id}")
    if rng.below(8) == 0 and household.is_visited(records.stops, trip_day()) {
      household.outcomes[trip_day()] = :nobody_home
    }

    for _ in 0..pick(edit rng, [0, 0, 1, 2]) {
      household.missed_turns.push(after(trip_day(), -pick(edit rng, [7, 35, 63])))
    }

    records.households[HouseholdId(id)] = household
  }

  for id in 1..=7 {
    household = HouseholdId(rng.below(5) + 1)
    var reader = some_reader(edit rng, "Reader {id}", household)
    add_history(edit rng, edit reader)
    records.readers[ReaderId(id)] = reader
  }

  // Half of these are for the first three books, so that queues form.
  for _ in 0..pick(edit rng, [0, 8, 16, 32]) {
    (reader, book) = (ReaderId(rng.below(7) + 1), BookId(rng.below(pick(edit rng, [3, 12])) + 1))
    reservations.reserve(edit records, reader, book, after(trip_day(), -40)) catch _ { continue }
  }

  records
}

fn add_history(edit rng: random.Rng, edit reader: Reader) {
  for _ in 0..rng.below(5) {
    book = BookId(rng.below(12) + 1)
    edit days = reader.had.get_or_insert(book, [])
    for _ in 0..rng.below(3) {
      days.push(after(trip_day(), -pick(edit rng, [7, 35, 35, 63, 535, 536])))
    }

    if rng.below(4) == 0 and days.last() is some(day) { reader.repeats[book] = [day] }
    if rng.below(4) == 0 and not reader.asked_again.has(book) { reader.asked_again.push(book) }
  }

  if rng.below(3) == 0 {
    reader.declined.push((BookId(rng.below(12) + 1), after(trip_day(), pick(edit rng, [0, 16]))))
  }
}

// The register on the morning of the trip day. A few copies are out, or are packed for some visit.
pub fn world(seed: u32) -> Register {
  var rng = random.new(seed), register = Register()
  register.amend(some_records(edit rng), trip_day())
  for book in register.records.books.keys() {
    for _ in 0..pick(edit rng, [0, 1, 1, 1, 1, 2]) { register.add_copy(book) }
  }

  for id in register.copies.keys() {
    reader = ReaderId(rng.below(7) + 1)
    day = after(trip_day(), pick(edit rng, [-35, -35, 0, 16, 28]))

    // Most of these are refused, and leave the copy aboard.
    register.pack(id, reader, day) catch _ { continue }
    if day < trip_day() { register.lend(id) }
  }

  register
}
