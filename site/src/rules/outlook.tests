import ./helpers { add_book, add_reader, date, mark_had, stocked, trip_day, two_stops }
import ./ids { CopyId, HouseholdId }
import ./records { Records }
import ./worlds { after, world }

// The visits are on January 12, February 9, March 9, April 13 and May 11.
fn one_reader(books: Int, languages: [Language] = [:north]) -> Records {
  var records = two_stops()
  add_reader(edit records, 1, household: 1, languages: languages, appetite: 2)
  for book in 1..=books { add_book(edit records, book) }
  records
}

fn summary(register: Register, today: Date = trip_day()) -> List<Text> {
  outlook(register, today).map(it => {
    last = it.last_visit.map(day => "{day}") else "-"
    "{it.skill.language.name} {it.had} had, {it.left} left, {last}, {it.supply.name}"
  })
}

test "running low means getting the last book within 90 days" {
  expect summary(stocked(one_reader(6))) == ["north 0 had, 6 left, 2027-03-09, running_low"]
  expect summary(stocked(one_reader(7))) == ["north 0 had, 7 left, 2027-04-13, enough"]
  expect summary(stocked(one_reader(6)), date("2027-01-13"))
    == ["north 0 had, 6 left, 2027-04-13, running_low"]
  expect summary(stocked(one_reader(40))) == ["north 0 had, 40 left, -, enough"]
}

test "plenty in one language doesn't hide an empty shelf in another" {
  expect summary(stocked(one_reader(40, [:north, :skolt])))
    == ["skolt 0 had, 0 left, -, used_up", "north 0 had, 40 left, -, enough"]
}

test "a book isn't left if it's been had, is too hard or has no copy" {
  var records = one_reader(4)
  mark_had(edit records, 1, [1])
  records.books[BookId(2)].level = :fluent
  var register = stocked(records)
  register.withdraw(CopyId(1003))
  expect summary(register) == ["north 1 had, 1 left, 2027-01-12, running_low"]
}

test "a visit that's over isn't counted" {
  var records = one_reader(1)
  records.households[HouseholdId(1)].outcomes[trip_day()] = :nobody_home
  expect summary(stocked(records)) == ["north 0 had, 1 left, 2027-02-09, running_low"]
}

test "a series takes a visit for each part, and ends at a gap" {
  var records = one_reader(0)
  for number in [5, 4, 2, 1] {
    add_book(edit records, number, part: Part { series: "Fox", number })
  }

  add_book(edit records, 3, language: :lule, part: Part { series: "Fox", number: 3 })
  mark_had(edit records, 1, [3])
  expect summary(stocked(records)) == ["north 0 had, 2 left, 2027-02-09, running_low"]
  expect outlook(stocked(records), trip_day())[0].gaps == [Part { series: "Fox", number: 3 }]
}

// The model below has the reader really read, as one who takes only this language and never waits
// for a copy. It shares only `is_visited` and `may_have` with the code, and those are proved.
fn on_offer(register: Register, reader: Reader) -> List<BookId> {
  register.records.books.keys().filter(
    id => register.copies.any((_, item) => item.book == id)
      and not reader.had.has(id)
      and reader.may_have(register.records.books, id)
  )
}

fn after_reading_all(register: Register, take reader: Reader) -> Reader {
  while on_offer(register, reader).first() is some(book) { reader.had[book] = [] }
  reader
}

// Going on with the longest series first gets through the books soonest.
fn visits_to_read_all(register: Register, take reader: Reader) -> Int {
  books = register.records.books
  readable = after_reading_all(register, reader).had.keys()
  var visits = 0
  while not on_offer(register, reader).is_empty() {
    var bag = on_offer(register, reader).sorted_by(
      id => -readable.count(
        other => not reader.had.has(other)
          and books[id].part is some(part)
          and books[other].part?.series == part.series
          and books[other].language == books[id].language
      )
    )
    bag.truncate(reader.appetite)
    for id in bag { reader.had[id] = [] }
    visits += 1
  }

  visits
}

fn plain_prospect(register: Register, id: ReaderId, skill: Skill, today: Date) -> Prospect {
  records = register.records
  reader = Reader { ..records.readers[id], skills: [skill], reservations: Map() }
  household = records.households[reader.household]
  done = after_reading_all(register, reader)
  left = done.had.size - reader.had.size

  visits = today.through(after(today, 365))
    .filter(day => household.is_visited(records.stops, day) and not household.outcomes.has(day))
  needed = visits_to_read_all(register, reader)
  last_visit: Date? = if 1 <= needed <= visits.size { visits[needed - 1] } else { none }
  is_soon = last_visit is some(day) and day <= after(today, 90)

  var gaps = Set<Part>()
  for _, item in register.copies {
    book = records.books[item.book]
    if done.obstacle(records.books, item.book, book) is some(:earlier_part(number)) {
      gaps.add(Part { series: book.part?.series else "", number })
    }
  }

  Prospect {
    reader: id,
    skill,
    had: reader.had.count((book, _) => reader.is_suited_by(records.books[book])),
    left,
    last_visit,
    supply: if left == 0 { :used_up } else if is_soon { :running_low } else { :enough },
    gaps: in_order(gaps.keys()),
  }
}

fn in_order(gaps: [Part]) -> List<Part> { gaps.sorted_by(gap => "{gap.series} {gap.number}") }

test "the forecast agrees with reading through the shelves, a visit at a time" (
  seed: u32,
  days_on: u8,
) {
  register = world(seed)
  today = after(trip_day(), days_on)
  found = outlook(register, today).map(it => Prospect { ..it, gaps: in_order(it.gaps) })

  expect found.size == register.records.readers.values().sum(reader => reader.skills.size)
  for id, reader in register.records.readers {
    for skill in reader.skills {
      expect found.first_where(it => it.reader == id and it.skill == skill)
        == plain_prospect(register, id, skill, today)
    }
  }

  // Those with nothing left come first, and then the rest by date, with any that have none last.
  urgency = found.map(it => (it.left > 0, it.last_visit.map(day => "{day}") else "never", it.left))
  expect urgency == urgency.sorted()
}

test "what would help is counted from the readers who are short" (seed: u32) {
  prospects = outlook(world(seed), trip_day())
  found = needs(prospects)
  for i in 1..found.size { expect found[i - 1].readers >= found[i].readers }
  for language in Language.all {
    var short = 0, helped = [0; 4], gaps = Set<Part>()
    for it in prospects {
      if it.skill.language != language { continue }
      for gap in it.gaps { gaps.add(gap) }
      if it.supply == :enough { continue }
      short += 1
      for level in Int(it.skill.easiest)..=Int(it.skill.hardest) { helped[level] += 1 }
    }

    listed = found.filter(need => need.language == language)
    expect listed.size == if short == 0 and gaps.is_empty() { 0 } else { 1 }
    for need in listed {
      expect need.readers == short and in_order(need.gaps) == in_order(gaps.keys())
      expect need.by_level == Level.all.map(level => (level, helped[Int(level)]))
    }
  }
}

test "the forecast looks a year ahead" {
  expect summary(stocked(one_reader(26))) == ["north 0 had, 26 left, 2028-01-11, enough"]
  expect summary(stocked(one_reader(27))) == ["north 0 had, 27 left, -, enough"]
}
