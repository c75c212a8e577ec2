// What a change to the records did to the bags and the loans, which the librarian should be told.
import time { Date }
import ./copies { Loan }
import ./ids { CopyId, HouseholdId }
import ./register { Register }

// `repacked` has each copy that has left its bag, for the shelf or for another household's.
pub data Upsets { repacked: List<CopyId> = [], due_dates_moved: Int = 0 }

// Whose bag a copy is in, and for which day.
spec fn bag_of(id: CopyId, register: Register) -> (HouseholdId, Date)? {
  :bagged(loan) = try register.copies.get(id)?.place else return none
  (try register.records.readers.get(loan.reader)?.household, loan.day)
}

pub fn upsets(before: Register, after: Register) -> Upsets {
  // The real bags match the register again once just these copies have been moved.
  claim every id: CopyId {
    result.repacked.has(id) == (bag_of(id, before) is some(was) and bag_of(id, after) != was)
  }

  var found = Upsets {}
  for id, item in before.copies {
    was = item.loan() else continue
    now = after.copies.get(id)?.loan()
    if now is some(loan) and loan.due != was.due { found.due_dates_moved += 1 }
    if item.place is :bagged(_) and not is_in_same_bag(id, was, before, after) {
      found.repacked.push(id)
    }
  }

  found
}

fn is_in_same_bag(id: CopyId, was: Loan, before: Register, after: Register) -> Bool {
  after.copies.get(id)?.place is some(:bagged(now))
    and now.day == was.day
    and after.records.lives_in(now.reader, before.records.readers[was.reader].household)
}
