// How a reader's history may change. That's the books that they've had, which loans were repeats,
// and the books that they've asked for again. The rules about repeats, series and turns rest on it.
// Only claims use this file.
import time { Date }
import ./ids { BookId, ReaderId }
import ./readers { Reader }
import ./records { Records }

pub spec fn is_same_about(book: BookId, was: Reader, now: Reader) -> Bool {
  now.had.get(book) == was.had.get(book)
    and now.repeats.get(book) == was.repeats.get(book)
    and now.asked_again.has(book) == was.asked_again.has(book)
}

pub spec fn keeps_reservation(book: BookId, was: Reader, now: Reader) -> Bool {
  now.reservations.get(book) == was.reservations.get(book)
    and now.lapsed.get(book) == was.lapsed.get(book)
}

// All but their history and reservations is the same, down to the books taken out of their bags.
pub spec fn keeps_the_rest(was: Reader, now: Reader) -> Bool {
  identical(now, Reader {
    ..was,
    had: now.had,
    repeats: now.repeats,
    asked_again: now.asked_again,
    reservations: now.reservations,
    lapsed: now.lapsed,
  })
}

// Every reader is still there, with the history that they had.
pub spec fn keeps_histories(before: Records, after: Records) -> Bool {
  every id, was in before.readers {
    after.readers.get(id) is some(now)
      and now.had == was.had
      and now.repeats == was.repeats
      and now.asked_again == was.asked_again
  }
}

// Nothing has changed but what one reader's history and reservations say about one book.
pub spec fn changes_only(reader: ReaderId, book: BookId, before: Records, after: Records) -> Bool {
  identical(after, Records { ..before, readers: after.readers })
    and (every id: ReaderId {
      id == reader or after.readers.get(id) == before.readers.get(id)
    })
    and before.readers.get(reader) is some(was)
    and after.readers.get(reader) is some(now)
    and keeps_the_rest(was, now)
    and every other: BookId {
      other == book or is_same_about(other, was, now) and keeps_reservation(other, was, now)
    }
}

// The loan is added to the reader's history, and uses up their request for that book alone.
pub spec fn records_loan(
  reader: ReaderId,
  book: BookId,
  day: Date,
  before: Records,
  after: Records,
) -> Bool {
  changes_only(reader, book, before, after)
    and after.readers[reader].had.get(book) is some(days)
    and days == (before.readers[reader].had.get(book) else []) + [day]
    and not after.readers[reader].asked_again.has(book)
    and (before.has_had(reader, book)
      or after.readers[reader].repeats == before.readers[reader].repeats)
}
