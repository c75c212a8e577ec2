// What it means to share new titles in turn. Only claims use this file, and it calls none of the
// code that deals them.
import time { Date }
import ./books { Book, Catalog }
import ./calendar { is_next_open_visit }
import ./ids { BookId, HouseholdId }
import ./readers { Reader }
import ./records { Records }
import ./turns { Waiting }

pub spec fn is_new_on(day: Date, book: Book) -> Bool {
  book.arrived is some(arrived) and day.day_number() < arrived.day_number() + 365
}

// A turn is a reader's first loan of a title, while that's new.
pub spec fn is_turn(day: Date, reader: Reader, catalog: Catalog) -> Bool {
  any id, days in reader.had {
    days.min() == day and catalog.get(id) is some(book) and is_new_on(day, book)
  }
}

pub spec fn had_turn_on(day: Date, records: Records, household: HouseholdId) -> Bool {
  any _, reader in records.readers {
    reader.household == household and is_turn(day, reader, records.books)
  }
}

pub spec fn is_last_turn(last: Date?, records: Records, household: HouseholdId) -> Bool {
  (if last is some(day) { had_turn_on(day, records, household) }) and every day: Date {
    if had_turn_on(day, records, household) { last is some(latest) and day <= latest }
  }
}

// The entry has its household's next visit and last turn right.
pub spec fn is_true_entry(waiting: Waiting, records: Records, day: Date) -> Bool {
  records.households.get(waiting.household) is some(household)
    and is_next_open_visit(waiting.visit, household, records.stops, day)
    and is_last_turn(waiting.last_turn, records, waiting.household)
}

// Whoever has gone longer without a turn is ahead, and in a tie, whoever was registered first.
pub spec fn is_ahead(a: Waiting, b: Waiting) -> Bool {
  if a.last_turn == b.last_turn { return Int(a.household) < Int(b.household) }
  later = b.last_turn else return false
  earlier = a.last_turn else return true
  earlier < later
}
