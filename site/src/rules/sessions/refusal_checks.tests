// A step is refused only for a reason, and a refusal for a lent book says whose it is, and why.
import random
import time { Date }
import ../households { Break, Household }
import ../ids { CopyId }
import ../records { Records }
import ../refusals { Refusal }
import ../register { Register }
import ../worlds { comes_again, reads }
import ./steps { Step, Subject, edit_records, typed_book }

// `rng` is as it was before the step, so that what the step typed can be drawn again.
pub fn expect_a_reason(
  refusal: Refusal,
  step: Step,
  subject: Subject,
  register: Register,
  today: Date,
  take rng: random.Rng,
) {
  if refusal is :strands_a_loan(..) {
    var proposed = copy register.records
    edit_records(edit proposed, step, subject, today, edit rng)
    expect_named(refusal.message(), stranded(proposed, register, today), proposed, register, today)
  } else if refusal is :not_arrived {
    expect typed_book(edit rng, "", today).arrived is some(day) and day > today
  } else {
    expect is_fair_refusal(refusal, step, subject, register, today)
    if refusal is :no_later_visit(..) {
      expect_named(refusal.message(), [subject.item], register.records, register, today)
    }
  }
}

// Says whether the librarian could be told this about a step whose records all exist.
fn is_fair_refusal(
  refusal: Refusal,
  step: Step,
  subject: Subject,
  register: Register,
  today: Date,
) -> Bool {
  Subject { reader, household, book, item, day } = subject
  records = register.records
  place = register.copies[item].place
  is_over = records.visit_is_over(reader, day)
  match (step, refusal) {
    (:hand_over | :nobody_home | :put_in, :visit_is_over) => is_over
    (:put_in, :not_aboard) =>
      not register.copies.any((_, it) => it.book == book and it.place is :aboard)
    (:put_in, :not_allowed) => not records.may_have(reader, book)
      or register.has_packed(book, reader)
      or not comes_again(records, records.households[household], day)
    (:take_out, :gone) => place is not :bagged(_)
    (:take_back | :renew, :gone) => place is not :lent(_)
    (:renew, :reserved(..)) =>
      records.readers.any((_, it) => it.reservations.has(register.copies[item].book))
    (:renew, :no_later_visit(_)) => place is :lent(loan)
      and records.household_of(loan.reader) is some(borrower)
      and not comes_again(records, borrower, loan.due_or(today), wait: 1)
    (:reserve, :other_language) => not reads(records, reader, book)
    (:reserve, :already_had) => records.has_had(reader, book)
    (:reserve, :reserved_twice) => records.has_reserved(reader, book)
    (:reserve, :too_many) => records.readers[reader].reservations.size == 5
    (:cancel, :gone) => not records.has_reserved(reader, book)
    (:ask_again | :drop_request, :gone) => not records.has_had(reader, book)
    (:mark_unread, :still_on_loan) => register.copies.any(
      (_, it) => it.book == book and it.place is :lent(loan) and loan.reader == reader
    )
    (:remove_book, :book_in_use) => records.readers.any((_, it) => it.had.has(book))
    (:call_off | :call_off_earlier, :visit_is_over) =>
      records.households.any((_, it) => it.outcomes.has(day))
    (_, :name_taken | :book_exists | :part_taken) => true
    else => false
  }
}

// Returns the lent copies that have no reader, or no day to be due, with these records. One that an
// earlier break had pushed later may find a day by coming forward, which corrections.tests checks.
fn stranded(records: Records, register: Register, today: Date) -> List<CopyId> {
  register.copies_where(item => {
    :lent(loan) = item.place else return false
    household = records.household_of(loan.reader) else return true
    if loan.delay is not none and item.mended(register.records, records, today) is not none {
      return false
    }

    not household.is_visited(records.stops, loan.due)
      and household.next_visit(records.stops, loan.due_or(today)) is none
  })
}

// The message names each of these copies' titles and households. It asks for a last day just if
// one of those has a break with none, and would be visited again if it had one.
fn expect_named(message: Str, copies: [CopyId], records: Records, register: Register, today: Date) {
  var needs_last_day = false
  for id in copies {
    item = register.copies[id]
    loan = item.loan() else panic("it's lent")
    household = records.household_of(loan.reader)
      else register.records.households[register.records.readers[loan.reader].household]
    expect message.contains(records.books[item.book].title) and message.contains(household.name)
    if records.readers.has(loan.reader)
        and household.break_days is some(days)
        and days.last is none
        and comes_again(
          records,
          Household { ..household, break_days: Break { ..days, last: days.first } },
          loan.due_or(today),
          wait: if records.bus_visits(loan.reader, loan.due) { 1 } else { 0 },
        ) {
      needs_last_day = true
    }
  }

  expect not copies.is_empty()
  expect message.contains("until further notice") == needs_last_day
  expect message.contains("Give the break a last day") == needs_last_day
}
