// Which readers will soon have read everything that suits them. Each of a reader's languages is
// judged by itself, since a full shelf in one is no help in another.
import time { Date }
import ./books { Book, Catalog, Part }
import ./households { Household, Timetable }
import ./ids { BookId, ReaderId }
import ./languages { Language, Level, Skill }
import ./readers { Reader, is_in_order }
import ./register { Register }

const days_that_are_soon = 90
const days_ahead = 365

pub table Supply | label: Str {
  used_up        | "Nothing left"
  running_low    | "Running low"
  enough         | "Enough for now"
}

pub data Prospect {
  reader: ReaderId,
  skill: Skill,
  // How many titles at their level they've had, and how many more the library can offer.
  had: Int,
  left: Int,
  // The earliest visit at which they could get the last of those, if that's within a year.
  last_visit: Date?,
  supply: Supply,
  // The parts that they'd need before they could go on with a series that's at their level.
  gaps: List<Part>,
}

// What's left for a reader in one language.
type Remainder { titles: List<Book> = [], gaps: List<Part> = [] }

// Returns a prospect for each reader and language, with the most urgent first.
pub fn outlook(register: Register, today: Date) -> List<Prospect> {
  // Nobody is overlooked.
  claim every id, reader in register.records.readers {
    every skill in reader.skills { is_listed(id, skill, result) }
  }

  claim every it in result { is_right_about_running_out(it, register) }

  records = register.records
  shelf = titles_in_stock(register)
  var prospects = List<Prospect>()
  for id, reader in records.readers {
    invariant every it in prospects { is_right_about_running_out(it, register) }
    invariant every done, it in records.readers {
      _rest.has(done) or every skill in it.skills { is_listed(done, skill, prospects) }
    }

    visits = coming_visits(records.households[reader.household], records.stops, today)
    own = reader.skills.map(skill => prospect(register, shelf, id, skill, visits, today))
    prove every i in 0..own.size { own[i].reader == id and own[i].skill == reader.skills[i] }
    prospects.extend(own)
  }

  prospects.sorted_by(
    it => (Int(it.supply), it.last_visit?.day_number() else Int.max_value(), it.left)
  )
}

spec fn is_listed(reader: ReaderId, skill: Skill, prospects: [Prospect]) -> Bool {
  any it in prospects { it.reader == reader and it.skill == skill }
}

// It says "Nothing left" just when no copy, wherever it is, could be their next unread book.
spec fn is_right_about_running_out(it: Prospect, register: Register) -> Bool {
  register.records.readers.get(it.reader) is some(reader)
    and (it.supply is :used_up)
      == not (any _, item in register.copies {
        could_be_next(item.book, reader, it.skill, register.records.books)
      })
}

spec fn could_be_next(id: BookId, reader: Reader, skill: Skill, catalog: Catalog) -> Bool {
  catalog.get(id) is some(book)
    and not reader.had.has(id)
    and book.language == skill.language
    and Int(skill.easiest) <= Int(book.level) <= Int(skill.hardest)
    and is_in_order(reader, catalog, book)
}

spec fn is_stock(shelf: [BookId], register: Register) -> Bool {
  every id: BookId {
    shelf.has(id) == (any _, item in register.copies { item.book == id })
  }
}

fn prospect(
  register: Register,
  shelf: [BookId],
  id: ReaderId,
  skill: Skill,
  visits: [Date],
  today: Date,
) -> Prospect {
  proved require is_stock(shelf, register)
  claim result.reader == id and result.skill == skill
  claim is_right_about_running_out(result, register)

  reader = register.records.readers[id]
  books = register.records.books
  unread = shelf.filter(book => not reader.had.has(book) and suits(skill, books[book]))
  reached = parts_had(reader, books, skill.language)
  titles = unread.map(book => books[book])
  prove every book in unread {
    is_next(books[book], reached) == could_be_next(book, reader, skill, books)
  }

  prove (any book in titles { is_next(book, reached) })
    == (any book in shelf { could_be_next(book, reader, skill, books) })
  rest = remainder(titles, reached)
  left = rest.titles.size
  last_visit = copy visits.get(visits_needed(rest.titles, reader) - 1)
  had = reader.had.count((book, _) => suits(skill, books[book]))
  supply = supply_of(left, last_visit, today)
  Prospect { reader: id, skill, had, left, last_visit, supply, gaps: rest.gaps }
}

fn suits(skill: Skill, book: Book) -> Bool { skill.covers(book.language, book.level) }

// Returns the books that have a copy, with each part of a series after the earlier ones.
fn titles_in_stock(register: Register) -> List<BookId> {
  claim is_stock(result, register)

  books = register.records.books
  stocked = Set.of(register.copies.values().map(item => item.book))
  books.keys().filter(id => stocked.has(id)).sorted_by(id => books[id].part?.number else 0)
}

fn parts_had(reader: Reader, catalog: Catalog, language: Language) -> Set<Part> {
  claim every part: Part {
    result.has(part) == (any id, _ in reader.had {
      catalog.get(id) is some(book) and book.language == language and book.part == part
    })
  }

  var parts = Set<Part>()
  for id, _ in reader.had {
    book = catalog[id]
    if book.language == language and book.part is some(part) { parts.add(part) }
  }

  parts
}

spec fn is_next(book: Book, reached: Set<Part>) -> Bool {
  if book.part is some(part) { has_no_gap(part, reached) } else { true }
}

spec fn has_no_gap(part: Part, reached: Set<Part>) -> Bool {
  every number in 1..part.number { reached.has(Part { series: part.series, number }) }
}

// A later part counts only if the reader can get to it, through parts that they've had or could.
fn remainder(unread: [Book], take reached: Set<Part>) -> Remainder {
  claim (result.titles.size > 0) == (any book in unread { is_next(book, old reached) })

  var rest = Remainder {}
  for book in unread {
    invariant rest.titles.size > 0 or identical(reached, old reached)

    if book.part is some(part) {
      if first_gap(part, reached) is some(gap) {
        if not rest.gaps.has(gap) { rest.gaps.push(gap) }
        continue
      }

      reached.add(part)
    }

    rest.titles.push(book)
  }

  rest
}

fn first_gap(part: Part, reached: Set<Part>) -> Part? {
  claim (result is none) == has_no_gap(part, reached)

  for number in 1..part.number {
    earlier = Part { series: part.series, number }
    if not reached.has(earlier) { return earlier }
  }

  none
}

// A series takes a visit for each part, however many books the reader takes at a time.
fn visits_needed(titles: [Book], reader: Reader) -> Int {
  var parts_left = Map<Text, Int>()
  for part in titles.filter_map(book => book.part) { parts_left.get_or_insert(part.series, 0) += 1 }
  max(titles.size.ceil_div(reader.appetite), parts_left.values().max() else 0)
}

fn coming_visits(household: Household, timetable: Timetable, today: Date) -> List<Date> {
  today.through(today.plus_days(days_ahead) else today)
    .filter(day => household.is_visited(timetable, day) and not household.outcomes.has(day))
}

fn supply_of(left: Int, last_visit: Date?, today: Date) -> Supply {
  if left == 0 { return :used_up }
  day = last_visit else return :enough
  if day.day_number() - today.day_number() <= days_that_are_soon { :running_low } else { :enough }
}

// What the library should look for in one language.
pub data Need {
  key language: Language,
  readers: Int,
  by_level: List<(Level, Int)>,
  gaps: List<Part>,
}

// Counts the readers who are short of books, and how many of them a book at each level would suit.
pub fn needs(prospects: [Prospect]) -> List<Need> {
  Language.all
    .map(language => {
      own = prospects.filter(it => it.skill.language == language)
      short = own.filter(it => it.supply != :enough)
      by_level =
        Level.all.map(level => (level, short.count(it => it.skill.covers(language, level))))
      gaps = Set.of(own.flat_map(it => it.gaps)).keys()
      Need { language, readers: short.size, by_level, gaps }
    })
    .filter(need => need.readers > 0 or not need.gaps.is_empty())
    .sorted_by(need => -need.readers)
}
