// What a change to the records did to the bags and the loans, which the librarian should be told.
import ./register { Register }

// `unpacked` has the title of each book that has left its bag.
pub data Upsets { unpacked: List<Text> = [], due_dates_moved: Int = 0 }

pub fn upsets(before: Register, after: Register) -> Upsets {
  var found = Upsets {}
  for id, item in before.copies {
    was = item.loan() else continue
    match after.copies.get(id)?.loan() {
      none => found.unpacked.push(before.records.books[item.book].title)
      some(now) => if now.due != was.due { found.due_dates_moved += 1 }
    }
  }

  found
}
