// What no reader will ever find, in any register. These follow from the claim on Register, and are
// worded from the reader's side, so that a slip in its helpers can't hide one.
import time { Date }
import ./calendar { comes_to }
import ./ids { CopyId, ReaderId }
import ./readers { is_in_order }
import ./register { Register }

pub proof fn what_a_bag_holds(register: Register, id: CopyId) {
  spec records = register.records

  claim if register.copies.get(id) is some(item) and item.place is :bagged(loan) {
    records.readers.get(loan.reader) is some(reader)
      and records.books.get(item.book) is some(book)
      // It isn't in a language that they don't read.
      and (any skill in reader.skills { skill.language == book.language })
      // It isn't a repeat that they didn't ask for.
      and (not reader.had.has(item.book) or reader.asked_again.has(item.book))
      // It doesn't give away a part of a series that they haven't had.
      and (reader.had.has(item.book) or is_in_order(reader, records.books, book))
  }
}

// No book is left in a bag that nobody will hand over.
pub proof fn whose_bag_it_is(register: Register, id: CopyId) {
  spec records = register.records

  claim if register.copies.get(id)?.place is some(:bagged(loan)) {
    records.readers.get(loan.reader) is some(reader)
      and records.households.get(reader.household) is some(household)
      and comes_to(household, records.stops, loan.day)
      and not household.outcomes.has(loan.day)
  }
}

// Nobody waits at the roadside with a book that's due, on a day when the bus isn't coming.
pub proof fn when_a_copy_is_due(register: Register, id: CopyId) {
  spec records = register.records

  claim if register.copies.get(id)?.place is some(:bagged(loan) | :lent(loan)) {
    records.readers.get(loan.reader) is some(reader)
      and records.households.get(reader.household) is some(household)
      and comes_to(household, records.stops, loan.due)
      and loan.day < loan.due
  }
}

// Nothing is packed for a day of a household's break, and nothing is due on one.
pub proof fn while_they_are_away(register: Register, id: CopyId, day: Date) {
  spec records = register.records

  claim if register.copies.get(id)?.place is some(place)
      and place is :bagged(loan) | :lent(loan)
      and records.readers.get(loan.reader) is some(reader)
      and records.households.get(reader.household)?.break_days is some(days)
      and days.first <= day <= (days.last else day) {
    loan.due != day and (place is :lent(_) or loan.day != day)
  }
}

// Nobody waits for a book that they could never be given.
pub proof fn what_a_reader_has_reserved(register: Register, id: ReaderId) {
  claim if register.records.readers.get(id) is some(reader) {
    reader.reservations.size <= 5 and every title, _ in reader.reservations {
      register.records.books.get(title) is some(book)
        and (any skill in reader.skills { skill.language == book.language })
        and not reader.had.has(title)
    }
  }
}
