// What a change to the records did to the bags and the loans, which the librarian should be told.
import time { Date }
import ./ids { CopyId, HouseholdId }
import ./register { Register }

// `repacked` has each copy that has left its bag, for the shelf or for another household's.
pub data Upsets { repacked: List<CopyId> = [], due_dates_moved: Int = 0 }

// Whose bag a copy is in, and for which day.
spec fn bag_of(id: CopyId, register: Register) -> (HouseholdId, Date)? {
  :bagged(loan) = try register.copies.get(id)?.place else return none
  (try register.records.readers.get(loan.reader)?.household, loan.day)
}

pub fn upsets(before: Register, after: Register) -> Upsets {
  // The real bags match the register again once just these copies have been moved.
  claim every id: CopyId {
    result.repacked.has(id) == (bag_of(id, before) is some(was) and bag_of(id, after) != was)
  }

  var found = Upsets {}
  for id, item in before.copies {
    was = item.loan() else continue
    match after.copies.get(id)?.loan() {
      none => found.repacked.push(id)
      some(now) => if now.due != was.due { found.due_dates_moved += 1 }
    }
  }

  found
}
