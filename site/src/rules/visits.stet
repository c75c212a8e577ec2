// What the librarian does with one household's bag.
import time { Date }
import ./households { Outcome }
import ./ids { BookId, CopyId, HouseholdId, ReaderId }
import ./refusals { Refusal }
import ./register { Register }

pub fn bag(register: Register, household: HouseholdId, day: Date) -> List<CopyId> {
  register.copies_where(
    item => item.place is :bagged(loan)
      and loan.day == day
      and register.records.lives_in(loan.reader, household)
  )
}

// Returns the copies that a household has at home, with the first that's due first.
pub fn at_home(register: Register, household: HouseholdId) -> List<CopyId> {
  register
    .copies_where(
      item => item.place is :lent(loan) and register.records.lives_in(loan.reader, household)
    )
    .sorted_by(id => register.copies[id].loan()?.due.day_number() else 0)
}

// Returns the titles that a household has at home or in a bag.
pub fn titles_held(register: Register, household: HouseholdId) -> Set<BookId> {
  held = register.copies_where(
    item => item.loan() is some(loan) and register.records.lives_in(loan.reader, household)
  )
  Set.of(held.map(id => register.copies[id].book))
}

// Lends the bag's books, or puts them back on the shelf if nobody was there to take them.
pub fn finish(
  edit register: Register,
  household: HouseholdId,
  day: Date,
  outcome: Outcome,
  today: Date,
) {
  if today < day { fail Refusal.too_early }
  visited = register.records.households.get(household) else fail Refusal.gone
  if not visited.is_visited(register.records.stops, day) { fail Refusal.gone }
  if visited.outcomes.has(day) { fail Refusal.visit_is_over }

  if outcome is :handed_over {
    for id in bag(register, household, day) { register.lend(id) }
  }

  // Closing the visit unpacks whatever is still in its bag.
  register.revise(today, (edit records) => records.households[household].outcomes[day] = outcome)
}

// For a household that turns up after all.
pub fn reopen(edit register: Register, household: HouseholdId, day: Date, today: Date) {
  register.revise(today, (edit records) => {
    edit visited = records.households.get(household) else fail Refusal.gone
    visited.outcomes.retain((other, outcome) => other != day or outcome is :handed_over)
  })
}

pub fn copies_aboard(register: Register, book: BookId) -> List<CopyId> {
  register.copies_where(item => item.book == book and item.place is :aboard)
}

// Adds a copy of a book to a bag. If that's already been handed over, the copy is lent at once.
pub fn put_in(edit register: Register, book: BookId, reader: ReaderId, day: Date) {
  id = copy (copies_aboard(register, book).first() else fail Refusal.not_aboard)
  household = register.records.household_of(reader) else fail Refusal.gone
  match copy household.outcomes.get(day) {
    none => register.pack(id, reader, day)
    some(:handed_over) => register.lend_at_door(id, reader, day)
    some(:nobody_home) => fail Refusal.visit_is_over
  }
}

// The title is remembered, so that topping up the bag doesn't put it straight back.
pub fn take_out(edit register: Register, id: CopyId, today: Date) {
  item = copy (register.copies.get(id) else fail Refusal.gone)
  :bagged(loan) = item.place else fail Refusal.gone
  register.shelve(id)
  register.revise(today, (edit records) => {
    edit declined = records.readers[loan.reader].declined
    declined.retain(((_, day)) => day >= today)
    declined.push((item.book, loan.day))
  })
}

// Only a copy that's lent comes aboard, so a second press can't take it out of its next bag.
pub fn take_back(edit register: Register, id: CopyId) {
  if register.copies.get(id)?.place is not some(:lent(_)) { fail Refusal.gone }
  register.shelve(id)
}
