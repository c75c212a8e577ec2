// What the turns on every trip have in common, so that a Dealer can work it out once.
import time { Date }
import ./fairness { has_turn_in_bag, is_new_and_aboard, suits }
import ./ids { BookId, CopyId, HouseholdId, ReaderId }
import ./register { Register }
import ./visits
import ./waiting { by_wait }

// What a household's turn depends on, whichever trip is packed. `titles` are the new ones aboard
// that it could take, unless they've been taken out of its bag.
pub data Claimant { members: List<ReaderId>, titles: Set<BookId>, has_turn_packed: Bool }

// Returns a claimant for each household, which is good for any trip from `since` on.
pub fn claimants_of(register: Register, since: Date) -> Map<HouseholdId, Claimant> {
  claim are_true_claimants(result, register, since)

  books = new_titles_aboard(register, since)
  var claimants = Map<HouseholdId, Claimant>()
  for id, _ in register.records.households {
    invariant every done, _ in register.records.households {
      _rest.has(done)
        or claimants.get(done) is some(it) and is_true_claimant(it, done, register, since)
    }

    members = by_wait(register.records, id)
    packed = visits.packed_turns(register, id)
    prove if packed.first() is some(day) { has_turn_in_bag(register, id, day) }
    claimants[id] = Claimant {
      members,
      titles: suiting(register, id, members, books),
      has_turn_packed: not packed.is_empty(),
    }
  }

  claimants
}

// The titles that arrived first are dealt first.
pub fn new_copies_aboard(register: Register, day: Date) -> List<CopyId> {
  claim every id: CopyId { result.has(id) == is_new_and_aboard(id, register, day) }

  books = register.records.books
  register
    .copies_where(item => item.place is :aboard and books[item.book].is_new(day))
    .sorted_by(
      id => books[register.copies[id].book].arrived?.day_number()
        else panic("a new title has a date")
    )
}

fn new_titles_aboard(register: Register, day: Date) -> List<BookId> {
  claim every id: CopyId {
    if is_new_and_aboard(id, register, day) { result.has(register.copies[id].book) }
  }

  Set.of(new_copies_aboard(register, day).map(id => register.copies[id].book)).keys()
}

fn suiting(
  register: Register,
  household: HouseholdId,
  members: [ReaderId],
  books: [BookId],
) -> Set<BookId> {
  proved require every id: ReaderId { members.has(id) == register.records.lives_in(id, household) }
  claim every book in books { result.has(book) == suits(household, book, register) }

  (records, held) = (register.records, visits.titles_held(register, household))
  Set.of(
    books.filter(
      book => not held.has(book)
        and not members.any(id => records.has_had(id, book))
        and members.any(id => records.may_have(id, book))
    )
  )
}

pub spec fn are_true_claimants(
  claimants: Map<HouseholdId, Claimant>,
  register: Register,
  since: Date,
) -> Bool {
  every id, _ in register.records.households {
    claimants.get(id) is some(it) and is_true_claimant(it, id, register, since)
  }
}

spec fn is_true_claimant(
  it: Claimant,
  household: HouseholdId,
  register: Register,
  since: Date,
) -> Bool {
  records = register.records
  it.has_turn_packed == (any day: Date { has_turn_in_bag(register, household, day) })
    and (every id: ReaderId { it.members.has(id) == records.lives_in(id, household) })
    and every item: CopyId {
      if is_new_and_aboard(item, register, since) {
        it.titles.has(register.copies[item].book)
          == suits(household, register.copies[item].book, register)
      }
    }
}
