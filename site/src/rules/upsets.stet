// What a change did to the bags, the loans and the reservations, which the librarian should be
// told.
import time { Date }
import ./copies { Loan }
import ./ids { BookId, CopyId, HouseholdId, ReaderId }
import ./records { Records }
import ./register { Register }

// `repacked` has each copy that has left its bag, for the shelf or for another household's.
pub data Upsets { repacked: List<CopyId> = [], due_dates_moved: Int = 0 }

// Whose bag a copy is in, and for which day.
spec fn bag_of(id: CopyId, register: Register) -> (HouseholdId, Date)? {
  :bagged(loan) = try register.copies.get(id)?.place else return none
  (try register.records.readers.get(loan.reader)?.household, loan.day)
}

pub fn upsets(before: Register, after: Register) -> Upsets {
  // The real bags match the register again once just these copies have been moved.
  claim every id: CopyId {
    result.repacked.has(id) == (bag_of(id, before) is some(was) and bag_of(id, after) != was)
  }

  var found = Upsets {}
  for id, item in before.copies {
    was = item.loan() else continue
    now = after.copies.get(id)?.loan()
    if now is some(loan) and loan.due != was.due { found.due_dates_moved += 1 }
    if item.place is :bagged(_) and not is_in_same_bag(id, was, before, after) {
      found.repacked.push(id)
    }
  }

  found
}

fn is_in_same_bag(id: CopyId, was: Loan, before: Register, after: Register) -> Bool {
  after.copies.get(id)?.place is some(:bagged(now))
    and now.day == was.day
    and after.records.lives_in(now.reader, before.records.readers[was.reader].household)
}

// `no_room` is for one that "They came after all" would have brought back as a sixth.
pub type Cause = missed_twice | other_language | no_room

pub data Ending { reader: ReaderId, book: BookId, cause: Cause }

// Returns the reservations that a change ended, other than by a loan, a cancellation or a removal.
pub fn endings(before: Records, after: Records) -> List<Ending> {
  var found = List<Ending>()
  for id, was in before.readers {
    now = after.readers.get(id) else continue
    for book, _ in was.reservations {
      if now.reservations.has(book) { continue }
      language = after.books.get(book)?.language else continue
      if now.lapsed.has(book) {
        found.push(Ending { reader: id, book, cause: :missed_twice })
      }

      if not now.reads(language) {
        found.push(Ending { reader: id, book, cause: :other_language })
      }
    }

    for book, _ in was.lapsed {
      is_dropped = not now.lapsed.has(book) and not now.reservations.has(book)
      if is_dropped and not was.reservations.has(book) and now.could_reserve(after.books, book) {
        found.push(Ending { reader: id, book, cause: :no_room })
      }
    }
  }

  found
}
