// Long runs of all the changes that the page can make, in any order, beside plain notes of who has
// had what, and of their turns and reservations. The claims are about one change at a time, and
// allow most of them to be refused.
import json
import random
import time { Date }
import ./backup { read_register }
import ./books { Book }
import ./call_offs
import ./edits
import ./helpers { trip_day }
import ./households { Break, Household }
import ./ids { BookId, CopyId, HouseholdId, ReaderId }
import ./packing
import ./readers { Reader }
import ./records { Records }
import ./refusals { Refusal }
import ./register { Register }
import ./reservations
import ./stops { Stop }
import ./trips
import ./turns
import ./visits
import ./worlds {
  after, comes_again, pick, some_book, some_break, some_household, some_reader, world,
}

type Step =
  | wait
  | pack
  | hand_over
  | nobody_home
  | reopen
  | put_in
  | take_out
  | take_back
  | renew
  | withdraw
  | add_copy
  | add_book
  | edit_book
  | remove_book
  | add_reader
  | edit_reader
  | move_reader
  | remove_reader
  | edit_household
  | set_break
  | remove_household
  | edit_stop
  | call_off
  | call_off_earlier
  | add_visit
  | past_loan
  | mark_unread
  | ask_again
  | drop_request
  | reserve
  | cancel

// What a step is about. `day` is that of the household's next visit, open or not.
data Subject { reader: ReaderId, household: HouseholdId, book: BookId, item: CopyId, day: Date }

data Notebook { had: Set<(ReaderId, BookId)> = Set(), asked: Set<(ReaderId, BookId)> = Set() }

fn notebook_of(register: Register) -> Notebook {
  var notebook = Notebook {}
  for id, reader in register.records.readers {
    for book, _ in reader.had { notebook.had.add((id, book)) }
    for book in reader.asked_again { notebook.asked.add((id, book)) }
  }

  notebook
}

fn some_subject(edit rng: random.Rng, register: Register, today: Date) -> Subject? {
  records = register.records
  reader = try rng.choice(records.readers.keys())
  household = records.readers[reader].household
  books = if rng.below(3) == 0 { records.readers[reader].had.keys() } else { records.books.keys() }
  Subject {
    reader,
    household,
    book: try rng.choice(books),
    item: try rng.choice(register.copies.keys()),
    day: try records.households[household].next_visit(records.stops, today),
  }
}

// Returns the days for which the household has a book packed or due.
fn awaited_days(register: Register, household: HouseholdId) -> List<Date> {
  register.copies.values().filter_map(item => {
    loan = try item.loan()
    if not register.records.lives_in(loan.reader, household) { return none }
    if item.place is :lent(_) { loan.due } else { loan.day }
  })
}

// The librarian may type any date of arrival.
fn typed_book(edit rng: random.Rng, title: Str, today: Date) -> Book {
  book = some_book(edit rng, title)
  if rng.below(4) > 0 { return book }
  Book { ..book, arrived: after(today, pick(edit rng, [0, 1, 4000])) }
}

fn take_step(
  edit register: Register,
  step: Step,
  subject: Subject,
  today: Date,
  edit rng: random.Rng,
) {
  Subject { reader, household, book, item, day } = subject
  stop = register.records.households[household].stop_in(day.month)
  match step {
    :wait => {}
    :pack => _ = packing.pack_trip(edit register, day, today)
    :hand_over => visits.finish(edit register, household, day, :handed_over, today)
    :nobody_home => visits.finish(edit register, household, day, :nobody_home, today)
    :reopen => visits.reopen(edit register, household, day, today)
    :put_in => visits.put_in(edit register, book, reader, day)
    :take_out => visits.take_out(edit register, item, today)
    :take_back => visits.take_back(edit register, item)
    :renew => register.renew(item, today)
    :withdraw => register.withdraw(item)
    :add_copy => register.add_copy(book)
    :add_book =>
      edits.add_book(edit register, typed_book(edit rng, "New on {today}", today), 1, today)
    :remove_book => edits.remove_book(edit register, book, today)
    :cancel => reservations.cancel(edit register, reader, book, today)
    :call_off | :call_off_earlier => call_offs.call_off(edit register, stop, day, today)
    else => register.revise(
      today,
      (edit records) => edit_records(edit records, step, subject, today, edit rng),
    )
  }
}

fn edit_records(
  edit records: Records,
  step: Step,
  subject: Subject,
  today: Date,
  edit rng: random.Rng,
) {
  Subject { reader, household, book, day, .. } = subject
  entered = typed_book(edit rng, "Title on {today}", today)
  name = "Name {rng.below(1000)}"
  stop = records.households[household].stop_in(day.month)
  match step {
    :edit_book => _ = edits.save_book(edit records, book, entered, today)
    :add_reader => _ = edits.save_reader(edit records, none, some_reader(edit rng, name, household))
    :edit_reader =>
      _ = edits.save_reader(edit records, reader, some_reader(edit rng, name, household))
    :move_reader => {
      moved = Reader {
        ..records.readers[reader],
        household: pick(edit rng, records.households.keys()),
      }

      _ = edits.save_reader(edit records, reader, moved)
    }
    :remove_reader => edits.remove_reader(edit records, reader)
    :edit_household =>
      _ = edits.save_household(edit records, household, some_household(edit rng, name))
    :set_break => {
      // It may be any household, since one that has no visit left is never a step's subject.
      id = pick(edit rng, records.households.keys())
      changed = Household {
        ..records.households[id],
        break_days: if rng.below(3) == 0 { none } else { some_break(edit rng, day) },
      }

      _ = edits.save_household(edit records, id, changed)
    }
    :remove_household => edits.remove_household(edit records, household)
    :edit_stop => {
      changed = Stop { ..records.stops[stop], weekday: rng.below(7) + 1 }
      _ = edits.save_stop(edit records, stop, changed)
    }
    :call_off | :call_off_earlier => edits.set_served(edit records, stop, day, false)
    :add_visit => edits.set_served(edit records, stop, after(today, rng.below(3)), true)
    :past_loan => {
      lent_on: Date? = if rng.below(3) == 0 { none } else { after(today, -rng.below(60)) }
      edits.add_past_loan(edit records, reader, book, lent_on, today)
    }
    :mark_unread => edits.mark_unread(edit records, reader, book)
    :ask_again => edits.set_asked_again(edit records, reader, book, true)
    :drop_request => edits.set_asked_again(edit records, reader, book, false)
    :reserve => reservations.reserve(edit records, reader, book, today)
    else => panic("take_step does the rest")
  }
}

// A book only goes in the notebook when it's seen to leave the bus, or the librarian says so.
fn Notebook.note(edit self, step: Step, subject: Subject, before: Register, now: Register) {
  entry = (subject.reader, subject.book)
  if step is :past_loan { @had.add(entry) }
  if step is :mark_unread { _ = @had.swap_remove(entry) }
  if step is :ask_again { @asked.add(entry) }
  if step is :mark_unread | :drop_request { _ = @asked.swap_remove(entry) }

  for id, item in now.copies {
    :lent(loan) = item.place else continue
    if before.copies[id].place is :lent(_) { continue }
    lent = (loan.reader, item.book)
    expect not @had.has(lent) or @asked.has(lent)
    @had.add(lent)
    _ = @asked.swap_remove(lent)
  }

  @had.retain(((reader, _)) => now.records.readers.has(reader))
  @asked.retain(((reader, _)) => now.records.readers.has(reader))
}

// `loans` has the dated loans that weren't seen to be repeats.
data TurnLog { loans: List<(ReaderId, BookId, Date)> = [], missed: List<(HouseholdId, Date)> = [] }

fn turn_log_of(records: Records) -> TurnLog {
  var log = TurnLog {}
  for id, reader in records.readers {
    for book, days in reader.had {
      repeats = reader.repeats.get(book) else []
      log.loans.extend(days.filter(day => not repeats.has(day)).map(day => (id, book, day)))
    }
  }

  for id, household in records.households {
    log.missed.extend(household.missed_turns.map(day => (id, day)))
  }

  log
}

fn is_under_a_year_old(records: Records, book: BookId, day: Date) -> Bool {
  records.books[book].arrived is some(arrived) and day < after(arrived, 365)
}

fn TurnLog.note(edit self, step: Step, subject: Subject, before: Register, now: Register) {
  Subject { reader, household, book, day, .. } = subject
  if step is :reopen { @missed.retain(it => it != (household, day)) }
  if step is :mark_unread { @loans.retain(it => (it.0, it.1) != (reader, book)) }
  if step is :past_loan {
    known = before.records.readers[reader].had.get(book) else []
    added = now.records.readers[reader].had[book].filter(it => not known.has(it))
    @loans.extend(added.map(it => (reader, book, it)))
  }

  for id, item in now.copies {
    was = before.copies.get(id) else continue
    loan = item.loan() else was.loan() else continue
    if before.records.has_had(loan.reader, item.book) { continue }
    if item.place is :lent(_) { @loans.push((loan.reader, item.book, loan.day)) }
    if step is :nobody_home
        and item.place is :aboard
        and is_under_a_year_old(now.records, item.book, day) {
      @missed.push((household, day))
    }
  }
}

fn TurnLog.last_turn(self, records: Records, household: HouseholdId) -> Date? {
  var days = @missed.filter(it => it.0 == household).map(it => it.1)
  for (reader, book, day) in @loans {
    if not records.lives_in(reader, household) { continue }
    if day < (records.books[book].arrived else continue) { continue }
    is_first = not @loans.any(it => (it.0, it.1) == (reader, book) and it.2 < day)
    if is_first and is_under_a_year_old(records, book, day) { days.push(day) }
  }

  days.max()
}

// A reservation is known by its place in `made`. The queues are found by replaying what has
// happened, and a "Nobody home" that's taken back is struck out.
type Happening = made(Int) | ended(Int) | missed(HouseholdId, Date, List<Int>)

data Diary { made: List<(ReaderId, BookId)> = [], happenings: List<Happening> = [] }

fn diary_of(records: Records) -> Diary {
  var diary = Diary {}
  for book, _ in records.books {
    for reader in reservations.queue(records, book) { diary.add(reader, book) }
  }

  diary
}

fn Diary.add(edit self, reader: ReaderId, book: BookId) {
  @happenings.push(:made(@made.size))
  @made.push((reader, book))
}

// Returns the reservations that stand, in the order of their queues.
fn Diary.replay(self) -> List<Int> {
  var line = List<Int>(), warned = List<Int>()
  for happening in @happenings {
    match happening {
      :made(id) => line.push(id)
      :ended(id) => line.retain(other => other != id)
      :missed(_, _, ids) => {
        to_back = line.filter(id => ids.has(id) and not warned.has(id))
        line = line.filter(id => not ids.has(id)) + to_back
        warned.extend(to_back)
      }
    }
  }

  line
}

fn reads(records: Records, reader: ReaderId, book: BookId) -> Bool {
  records.readers.get(reader) is some(it)
    and it.skills.any(skill => skill.language == records.books.get(book)?.language)
}

fn Diary.note(edit self, step: Step, subject: Subject, before: Register, now: Register) {
  Subject { reader, household, book, day, .. } = subject
  if step is :reserve { @add(reader, book) }
  if step is :reopen { @strike_out(household, day) }
  if step is :nobody_home {
    in_bag = before.copies.values().filter_map(item => {
      :bagged(loan) = item.place else return none
      is_in = loan.day == day and before.records.lives_in(loan.reader, household)
      if is_in { (loan.reader, item.book) } else { none }
    })

    missed = @replay().filter(id => in_bag.has(@made[id]))
    @happenings.push(:missed(household, day, missed))
  }

  for id, (who, what) in copy @made {
    is_over = not reads(now.records, who, what)
      or now.records.has_had(who, what)
      or step is :cancel and (who, what) == (reader, book)
    if is_over and not @happenings.has(:ended(id)) { @happenings.push(:ended(id)) }
  }
}

fn Diary.strike_out(edit self, household: HouseholdId, day: Date) {
  var standing = @replay()
  @happenings.retain(it => not (it is :missed(at, on, _) and (at, on) == (household, day)))
  for id in @replay().filter(it => not standing.has(it)) {
    if standing.first_where(other => @made[other] == @made[id]) is some(newer) {
      @happenings.push(:ended(newer))
    } else if standing.count(other => @made[other].0 == @made[id].0) == 5 {
      @happenings.push(:ended(id))
    } else {
      standing.push(id)
    }
  }
}

fn Diary.expect_queues(self, records: Records) {
  standing = @replay().map(id => @made[id])
  for book, _ in records.books {
    expect reservations.queue(records, book) == standing.filter(it => it.1 == book).map(it => it.0)
  }
}

// A book that has just been lent is marked as a repeat exactly if its reader had already had it.
fn expect_repeats_marked(before: Register, now: Register) {
  for id, item in now.copies {
    :lent(loan) = item.place else continue
    if before.copies[id].place is :lent(_) { continue }
    marks = trips.calls(now, loan.day)
      .flat_map(call => call.bags)
      .flat_map(bag => bag.portions.filter(portion => portion.reader == loan.reader))
      .flat_map(portion => portion.books.filter(it => it.book == item.book))
      .map(it => it.is_repeat)
    expect marks == [before.records.has_had(loan.reader, item.book)]
  }
}

// A book stays in its bag, unless the step is meant to take it out or the rules no longer allow it.
fn expect_bags_kept(step: Step, subject: Subject, before: Register, now: Register) {
  for id, item in before.copies {
    :bagged(loan) = item.place else continue
    if step is :take_out | :withdraw and id == subject.item { continue }
    if step is :cancel and (loan.reader, item.book) == (subject.reader, subject.book) {
      expect now.copies[id].place is :aboard
      continue
    }

    is_allowed = now.records.may_have(loan.reader, item.book)
      and now.records.bus_visits(loan.reader, loan.day)
      and not now.records.visit_is_over(loan.reader, loan.day)
      and now.records.household_of(loan.reader) is some(household)
      and comes_again(now.records, household, loan.day)
    expect (now.copies.get(id)?.place is some(:bagged(_))) == is_allowed
  }
}

// Only a change to a break, or a visit that's put back, brings a lent book's date forward.
fn expect_due_dates_kept(step: Step, before: Register, now: Register, today: Date) {
  for id, item in before.copies {
    :lent(was) = item.place else continue
    some(:lent(loan)) = now.copies.get(id)?.place else continue
    if loan.due >= was.due { continue }
    expect step is :set_break | :edit_household | :add_visit
    expect loan.due >= today and not now.records.visit_is_over(loan.reader, loan.due)
  }
}

// Says whether the librarian could be told this about a step whose records all exist.
fn is_fair_refusal(
  refusal: Refusal,
  step: Step,
  subject: Subject,
  register: Register,
  today: Date,
) -> Bool {
  Subject { reader, household, book, item, day } = subject
  records = register.records
  place = register.copies[item].place
  is_over = records.visit_is_over(reader, day)
  match (step, refusal) {
    (:hand_over | :nobody_home | :put_in, :visit_is_over) => is_over
    (:put_in, :not_aboard) =>
      not register.copies.any((_, it) => it.book == book and it.place is :aboard)
    (:put_in, :not_allowed) => not records.may_have(reader, book)
      or register.has_packed(book, reader)
      or not comes_again(records, records.households[household], day)
    (:take_out, :gone) => place is not :bagged(_)
    (:take_back | :renew, :gone) => place is not :lent(_)
    (:renew, :reserved) =>
      records.readers.any((_, it) => it.reservations.has(register.copies[item].book))
    (:renew, :no_later_visit(_)) => place is :lent(loan)
      and records.household_of(loan.reader) is some(borrower)
      and not comes_again(records, borrower, loan.due_or(today), wait: 1)
    (:reserve, :other_language) => not reads(records, reader, book)
    (:reserve, :already_had) => records.has_had(reader, book)
    (:reserve, :reserved_twice) => records.has_reserved(reader, book)
    (:reserve, :too_many) => records.readers[reader].reservations.size == 5
    (:cancel, :gone) => not records.has_reserved(reader, book)
    (:ask_again | :drop_request, :gone) => not records.has_had(reader, book)
    (:mark_unread, :still_on_loan) => register.copies.any(
      (_, it) => it.book == book and it.place is :lent(loan) and loan.reader == reader
    )
    (:remove_book, :book_in_use) => records.readers.any((_, it) => it.had.has(book))
    (:call_off | :call_off_earlier, :visit_is_over) =>
      records.households.any((_, it) => it.outcomes.has(day))
    (_, :name_taken | :book_exists | :part_taken) => true
    else => false
  }
}

// Returns the lent copies that have no reader, or no day to be due, with these records. One that an
// earlier break had pushed later may find a day by coming forward, which corrections.tests checks.
fn stranded(records: Records, register: Register, today: Date) -> List<CopyId> {
  register.copies_where(item => {
    :lent(loan) = item.place else return false
    household = records.household_of(loan.reader) else return true
    if loan.delay is not none and item.mended(register.records, records, today) is not none {
      return false
    }

    not household.is_visited(records.stops, loan.due)
      and household.next_visit(records.stops, loan.due_or(today)) is none
  })
}

// The message names each of these copies' titles and households. It asks for a last day just if
// one of those has a break with none, and would be visited again if it had one.
fn expect_named(message: Str, copies: [CopyId], records: Records, register: Register, today: Date) {
  var needs_last_day = false
  for id in copies {
    item = register.copies[id]
    loan = item.loan() else panic("it's lent")
    household = records.household_of(loan.reader)
      else register.records.households[register.records.readers[loan.reader].household]
    expect message.contains(records.books[item.book].title) and message.contains(household.name)
    if records.readers.has(loan.reader)
        and household.break_days is some(days)
        and days.last is none
        and comes_again(
          records,
          Household { ..household, break_days: Break { ..days, last: days.first } },
          loan.due_or(today),
          wait: if records.bus_visits(loan.reader, loan.due) { 1 } else { 0 },
        ) {
      needs_last_day = true
    }
  }

  expect not copies.is_empty()
  expect message.contains("until further notice") == needs_last_day
  expect message.contains("Give the break a last day") == needs_last_day
}

const usual_steps: List<Step> = [:wait, :pack, :pack, :hand_over, :hand_over, :put_in, :take_back]

test "months of work keep every history and turn, and nothing fair is refused" (seed: u32) {
  set_time_limit(2m)
  work_for_months(seed, usual_steps)
}

test "months of reserving, with readers often out, keep every queue" (seed: u32) {
  set_time_limit(2m)
  work_for_months(seed, [
    :wait, :pack, :pack, :reserve, :reserve, :nobody_home, :nobody_home, :reopen,
  ])
}

test "months of breaks cost no turn, no reservation and no place in a queue" (seed: u32) {
  set_time_limit(2m)
  work_for_months(seed, [:wait, :pack, :pack, :reserve, :set_break, :set_break, :hand_over])
}

// Half of the steps are drawn from `usual`, and the rest from every kind.
fn work_for_months(seed: u32, usual: [Step]) {
  var rng = random.new(seed), register = world(seed), today = trip_day()
  var notebook = notebook_of(register), log = turn_log_of(register.records)
  var diary = diary_of(register.records)
  for _ in 0..120 {
    var subject = some_subject(edit rng, register, today) else continue
    step = if rng.below(2) == 0 { pick(edit rng, usual) } else { pick(edit rng, Step.all) }
    if step is :hand_over | :nobody_home | :wait { today = subject.day }
    if step is :wait { today = after(today, 1) }
    if step is :call_off_earlier {
      subject.day =
        awaited_days(register, subject.household).first_where(day => day < today) else continue
    }

    if step is :cancel {
      reserved = register.records.readers[subject.reader].reservations.keys()
      subject.book = rng.choice(reserved) else subject.book
    }

    // As on the page, a change that's refused is thrown away.
    var changed = copy register, same_draws = copy rng
    take_step(edit changed, step, subject, today, edit rng) catch refusal {
      if refusal is :strands_a_loan(..) {
        var proposed = copy register.records
        edit_records(edit proposed, step, subject, today, edit same_draws)
        expect_named(
          refusal.message(),
          stranded(proposed, register, today),
          proposed,
          register,
          today,
        )
      } else if refusal is :not_arrived {
        expect typed_book(edit same_draws, "", today).arrived is some(day) and day > today
      } else {
        expect is_fair_refusal(refusal, step, subject, register, today)
        if refusal is :no_later_visit(..) {
          expect_named(refusal.message(), [subject.item], register.records, register, today)
        }
      }

      continue
    }

    notebook.note(step, subject, register, changed)
    expect notebook_of(changed) == notebook
    log.note(step, subject, register, changed)
    for it in turns.line(changed.records, today) {
      expect it.last_turn == log.last_turn(changed.records, it.household)
    }

    diary.note(step, subject, register, changed)
    diary.expect_queues(changed.records)
    expect changed.records.books.all((_, book) => (book.arrived else today) <= today)
    expect_repeats_marked(register, changed)
    expect_bags_kept(step, subject, register, changed)
    expect_due_dates_kept(step, register, changed, today)
    register = changed
  }

  expect read_register(json.encode(register)) == register
}
