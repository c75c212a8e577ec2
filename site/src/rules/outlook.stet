// Which readers will soon have read everything that suits them. Each of a reader's languages is
// judged by itself, since a full shelf in one is no help in another.
import time { Date }
import ./books { Book, Part }
import ./households { Household, Timetable }
import ./ids { BookId, ReaderId }
import ./languages { Language, Level, Skill }
import ./readers { Reader }
import ./register { Register }

const days_that_are_soon = 90
const days_ahead = 365

pub table Supply | label: Str {
  used_up        | "Nothing left"
  running_low    | "Running low"
  enough         | "Enough for now"
}

pub data Prospect {
  reader: ReaderId,
  skill: Skill,
  // How many titles at their level they've had, and how many more the library can offer.
  had: Int,
  left: Int,
  // The earliest visit at which they could get the last of those, if that's within a year.
  last_visit: Date?,
  supply: Supply,
  // The parts that they'd need before they could go on with a series that's at their level.
  gaps: List<Part>,
}

// What's left for a reader in one language.
type Remainder { titles: List<Book> = [], gaps: List<Part> = [] }

// Returns a prospect for each reader and language, with the most urgent first.
pub fn outlook(register: Register, today: Date) -> List<Prospect> {
  records = register.records
  shelf = titles_in_stock(register)
  var prospects = List<Prospect>()
  for id, reader in records.readers {
    visits = coming_visits(records.households[reader.household], records.stops, today)
    had_books = reader.had.keys().map(book => records.books[book])
    for skill in reader.skills {
      unread = shelf
        .filter(book => not reader.had.has(book) and suits(skill, records.books[book]))
        .map(book => records.books[book])
      rest = remainder(unread, parts_in(had_books, skill.language))
      left = rest.titles.size
      last_visit = copy visits.get(visits_needed(rest.titles, reader) - 1)
      had = had_books.count(book => suits(skill, book))
      supply = supply_of(left, last_visit, today)
      prospects.push(Prospect { reader: id, skill, had, left, last_visit, supply, gaps: rest.gaps })
    }
  }

  prospects.sorted_by(
    it => (Int(it.supply), it.last_visit?.day_number() else Int.max_value(), it.left)
  )
}

fn suits(skill: Skill, book: Book) -> Bool { skill.covers(book.language, book.level) }

// Returns the books that have a copy, with each part of a series after the earlier ones.
fn titles_in_stock(register: Register) -> List<BookId> {
  books = register.records.books
  stocked = Set.of(register.copies.values().map(item => item.book))
  books.keys().filter(id => stocked.has(id)).sorted_by(id => books[id].part?.number else 0)
}

fn parts_in(books: [Book], language: Language) -> Set<Part> {
  Set.of(books.filter(book => book.language == language).filter_map(book => book.part))
}

// A later part counts only if the reader can get to it, through parts that they've had or could.
fn remainder(unread: [Book], take reached: Set<Part>) -> Remainder {
  var rest = Remainder {}
  for book in unread {
    if book.part is some(part) {
      if first_gap(part, reached) is some(gap) {
        if not rest.gaps.has(gap) { rest.gaps.push(gap) }
        continue
      }

      reached.add(part)
    }

    rest.titles.push(book)
  }

  rest
}

fn first_gap(part: Part, reached: Set<Part>) -> Part? {
  for number in 1..part.number {
    earlier = Part { series: part.series, number }
    if not reached.has(earlier) { return earlier }
  }

  none
}

// A series takes a visit for each part, however many books the reader takes at a time.
fn visits_needed(titles: [Book], reader: Reader) -> Int {
  var parts_left = Map<Text, Int>()
  for part in titles.filter_map(book => book.part) { parts_left.get_or_insert(part.series, 0) += 1 }
  max(titles.size.ceil_div(reader.appetite), parts_left.values().max() else 0)
}

fn coming_visits(household: Household, timetable: Timetable, today: Date) -> List<Date> {
  today.through(today.plus_days(days_ahead) else today)
    .filter(day => household.is_visited(timetable, day) and not household.outcomes.has(day))
}

fn supply_of(left: Int, last_visit: Date?, today: Date) -> Supply {
  if left == 0 { return :used_up }
  day = last_visit else return :enough
  if day.day_number() - today.day_number() <= days_that_are_soon { :running_low } else { :enough }
}

// What the library should look for in one language.
pub data Need {
  key language: Language,
  readers: Int,
  by_level: List<(Level, Int)>,
  gaps: List<Part>,
}

// Counts the readers who are short of books, and how many of them a book at each level would suit.
pub fn needs(prospects: [Prospect]) -> List<Need> {
  Language.all
    .map(language => {
      own = prospects.filter(it => it.skill.language == language)
      short = own.filter(it => it.supply != :enough)
      by_level =
        Level.all.map(level => (level, short.count(it => it.skill.covers(language, level))))
      gaps = Set.of(own.flat_map(it => it.gaps)).keys()
      Need { language, readers: short.size, by_level, gaps }
    })
    .filter(need => need.readers > 0 or not need.gaps.is_empty())
    .sorted_by(need => -need.readers)
}
