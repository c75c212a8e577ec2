// Every change that the page can make, as a step that a long run can take.
import random
import time { Date }
import ../books { Book }
import ../call_offs
import ../edits
import ../households { Household }
import ../ids { BookId, CopyId, HouseholdId, ReaderId }
import ../packing
import ../readers { Reader }
import ../records { Records }
import ../register { Register }
import ../reservations
import ../stops { Stop }
import ../visits
import ../worlds { after, pick, some_book, some_break, some_household, some_reader }

pub type Step =
  | wait
  | pack
  | hand_over
  | nobody_home
  | reopen
  | put_in
  | take_out
  | take_back
  | renew
  | withdraw
  | add_copy
  | add_book
  | edit_book
  | remove_book
  | add_reader
  | edit_reader
  | move_reader
  | remove_reader
  | edit_household
  | set_break
  | remove_household
  | edit_stop
  | call_off
  | call_off_earlier
  | add_visit
  | past_loan
  | mark_unread
  | ask_again
  | drop_request
  | reserve
  | cancel

// What a step is about. `day` is that of the household's next visit, open or not.
pub data Subject { reader: ReaderId, household: HouseholdId, book: BookId, item: CopyId, day: Date }

pub fn some_subject(edit rng: random.Rng, register: Register, today: Date) -> Subject? {
  records = register.records
  reader = try rng.choice(records.readers.keys())
  household = records.readers[reader].household
  books = if rng.below(3) == 0 { records.readers[reader].had.keys() } else { records.books.keys() }
  Subject {
    reader,
    household,
    book: try rng.choice(books),
    item: try rng.choice(register.copies.keys()),
    day: try records.households[household].next_visit(records.stops, today),
  }
}

// Returns the days for which the household has a book packed or due.
pub fn awaited_days(register: Register, household: HouseholdId) -> List<Date> {
  register.copies.values().filter_map(item => {
    loan = try item.loan()
    if not register.records.lives_in(loan.reader, household) { return none }
    if item.place is :lent(_) { loan.due } else { loan.day }
  })
}

// The librarian may type any date of arrival.
pub fn typed_book(edit rng: random.Rng, title: Str, today: Date) -> Book {
  book = some_book(edit rng, title)
  if rng.below(4) > 0 { return book }
  Book { ..book, arrived: after(today, pick(edit rng, [0, 1, 4000])) }
}

pub fn take_step(
  edit register: Register,
  step: Step,
  subject: Subject,
  today: Date,
  edit rng: random.Rng,
) {
  Subject { reader, household, book, item, day } = subject
  stop = register.records.households[household].stop_in(day.month)
  match step {
    :wait => {}
    :pack => _ = packing.pack_trip(edit register, day, today)
    :hand_over => visits.finish(edit register, household, day, :handed_over, today)
    :nobody_home => visits.finish(edit register, household, day, :nobody_home, today)
    :reopen => visits.reopen(edit register, household, day, today)
    :put_in => visits.put_in(edit register, book, reader, day)
    :take_out => visits.take_out(edit register, item, today)
    :take_back => visits.take_back(edit register, item)
    :renew => register.renew(item, today)
    :withdraw => register.withdraw(item)
    :add_copy => register.add_copy(book)
    :add_book =>
      edits.add_book(edit register, typed_book(edit rng, "New on {today}", today), 1, today)
    :remove_book => edits.remove_book(edit register, book, today)
    :cancel => reservations.cancel(edit register, reader, book, today)
    :call_off | :call_off_earlier => call_offs.call_off(edit register, stop, day, today)
    else => register.revise(
      today,
      (edit records) => edit_records(edit records, step, subject, today, edit rng),
    )
  }
}

pub fn edit_records(
  edit records: Records,
  step: Step,
  subject: Subject,
  today: Date,
  edit rng: random.Rng,
) {
  Subject { reader, household, book, day, .. } = subject
  entered = typed_book(edit rng, "Title on {today}", today)
  name = "Name {rng.below(1000)}"
  stop = records.households[household].stop_in(day.month)
  match step {
    :edit_book => _ = edits.save_book(edit records, book, entered, today)
    :add_reader => _ = edits.save_reader(edit records, none, some_reader(edit rng, name, household))
    :edit_reader =>
      _ = edits.save_reader(edit records, reader, some_reader(edit rng, name, household))
    :move_reader => {
      moved = Reader {
        ..records.readers[reader],
        household: pick(edit rng, records.households.keys()),
      }

      _ = edits.save_reader(edit records, reader, moved)
    }
    :remove_reader => edits.remove_reader(edit records, reader)
    :edit_household =>
      _ = edits.save_household(edit records, household, some_household(edit rng, name))
    :set_break => {
      // It may be any household, since one that has no visit left is never a step's subject.
      id = pick(edit rng, records.households.keys())
      changed = Household {
        ..records.households[id],
        break_days: if rng.below(3) == 0 { none } else { some_break(edit rng, day) },
      }

      _ = edits.save_household(edit records, id, changed)
    }
    :remove_household => edits.remove_household(edit records, household)
    :edit_stop => {
      changed = Stop { ..records.stops[stop], weekday: rng.below(7) + 1 }
      _ = edits.save_stop(edit records, stop, changed)
    }
    :call_off | :call_off_earlier => edits.set_served(edit records, stop, day, false)
    :add_visit => edits.set_served(edit records, stop, after(today, rng.below(3)), true)
    :past_loan => {
      lent_on: Date? = if rng.below(3) == 0 { none } else { after(today, -rng.below(60)) }
      edits.add_past_loan(edit records, reader, book, lent_on, today)
    }
    :mark_unread => edits.mark_unread(edit records, reader, book)
    :ask_again => edits.set_asked_again(edit records, reader, book, true)
    :drop_request => edits.set_asked_again(edit records, reader, book, false)
    :reserve => reservations.reserve(edit records, reader, book, today)
    else => panic("take_step does the rest")
  }
}
