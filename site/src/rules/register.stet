// The register holds the records and the copies together, and keeps them true to each other.
import json { Json }
import time { Date }
import ./copies { BookCopy, Loan, bag_for, loan_for }
import ./fairness { repeat_is_no_turn }
import ./histories { records_loan }
import ./ids { BookId, CopyId, HouseholdId, ReaderId }
import ./lending {
  corrects, due_date_moves_for_cause, has_usual_length, is_renewal, no_loan_ends,
  no_loan_ends_or_shortens, stays_put_or_is_unpacked,
}
import ./priority { is_needed_back }
import ./queues
import ./records { Records }
import ./refusals { Refusal, Stranded }
import ./turns

// Other files can't write these fields, so only the methods here have to keep the claims true.
pub type Register { pub readonly records: Records, pub readonly copies: Map<CopyId, BookCopy> }
  claim every _, item in @copies { item.is_well_placed(@records) }
  claim is_whole(@records, @copies)
  // Only an edit or a loan touches the readers.
  claim every pub method except [amend, revise, lend, lend_at_door] {
    identical(@records.readers, old @records.readers)
  }
  // A lent copy stays lent until it's shelved or withdrawn.
  claim every pub method except [shelve, withdraw] { no_loan_ends(old @copies, @copies) }
  // Nothing but a correction brings its due date forward.
  claim every pub method except [shelve, withdraw] {
    no_loan_ends_or_shortens(old @copies, @copies) or corrects(old @records, @records)
  }

pub Register is Json {
  is_saved = true
  version = 2

  // The first version could leave a book in a bag whose visit was over. It goes back on the shelf.
  fn upgrade(take old: RegisterV1) -> Register {
    var copies = Map<CopyId, BookCopy>()
    for id, item in old.copies {
      is_left = item.place is :bagged(loan) and old.records.visit_is_over(loan.reader, loan.day)
      copies[id] = if is_left { BookCopy { book: item.book } } else { item }
    }

    Register { records: old.records, copies }
  }
}

// This is Register as the first version saved it. Backups of that age still have to be read.
type RegisterV1 { records: Records, copies: Map<CopyId, BookCopy> }
  claim every _, item in @copies {
    match item.place {
      :bagged(loan) => @records.bus_visits(loan.reader, loan.due)
        and @records.bus_visits(loan.reader, loan.day)
        and @records.may_have(loan.reader, item.book)
      else => item.is_well_placed(@records)
    }
  }
  claim is_whole(@records, @copies)

pub RegisterV1 is Json

// Nothing refers to a record that's missing, the next id is free, and every reservation is allowed.
fn is_whole(records: Records, copies: Map<CopyId, BookCopy>) -> Bool {
  records.has_no_loose_ends()
    and records.has_no_future_ids()
    and records.has_sound_reservations()
    and copies.all((id, item) => records.books.has(item.book) and Int(id) <= records.last_id)
}

pub fn Register.new() -> Register { Register { records: Records {}, copies: Map() } }

pub fn Register.copies_where(self, is_wanted: pure fn(BookCopy) -> Bool) -> List<CopyId> {
  claim every id: CopyId {
    result.has(id) == (@copies.get(id) is some(item) and is_wanted(item))
  }

  var found = List<CopyId>()
  for id, item in @copies {
    if is_wanted(item) { found.push(id) }
  }

  found
}

pub fn Register.copies_of(self, book: BookId) -> List<CopyId> {
  @copies_where(item => item.book == book)
}

// Every change to the records comes through here, so that the bags and due dates follow it.
pub fn Register.amend(edit self, take records: Records, today: Date) {
  claim if fails { identical(self, old self) } else { identical(@records, records) }
  claim if succeeds {
    every id, before in old @copies {
      @copies.get(id) is some(now)
        and stays_put_or_is_unpacked(before, now)
        and due_date_moves_for_cause(before, now, old @records, records, today)
    }
  }

  if @copies.any((_, item) => item.is_lent_but_unread(records)) { fail Refusal.still_on_loan }
  copies = mend_all(@copies, @records, records, today)
    else fail Refusal.strands_a_loan(@uncollected(records, today))
  if not is_whole(records, copies) { fail Refusal.gone }
  self = Register { records, copies }
}

pub fn Register.revise<E>(edit self, today: Date, change: fn(edit Records) fails E)
    fails E | Refusal {
  var records = copy @records
  change(edit records)
  @amend(records, today)
}

fn mend_all(
  copies: Map<CopyId, BookCopy>,
  earlier: Records,
  records: Records,
  today: Date,
) -> Map<CopyId, BookCopy>? {
  claim if result is some(mended) {
    every id, before in copies {
      mended.get(id) is some(now)
        and stays_put_or_is_unpacked(before, now)
        and due_date_moves_for_cause(before, now, earlier, records, today)
    }
  }

  claim if result is some(mended) {
    every id, now in mended { copies.has(id) and now.is_well_placed(records) }
  }

  var mended = Map<CopyId, BookCopy>()
  for id, item in copies { mended[id] = try item.mended(earlier, records, today) }
  mended
}

// Returns the lent books that couldn't be collected with these records, by household.
fn Register.uncollected(self, records: Records, today: Date) -> List<Stranded> {
  lost = @copies.values()
    .filter(item => item.place is :lent(_) and item.mended(@records, records, today) is none)
  @stranded(lost, records, today)
}

// Describes lent copies that have no visit with these records, once `wait` days have gone by after
// they're due. A reader who is being removed counts as in the household that they're leaving.
fn Register.stranded(
  self,
  lent: [BookCopy],
  records: Records,
  today: Date,
  wait: u16 = 0,
) -> List<Stranded> {
  var found = Map<HouseholdId, Stranded>()
  for item in lent {
    loan = item.loan() else panic("it's lent")
    now = records.household_of(loan.reader)
    id = (if now is none { @records } else { records }).readers[loan.reader].household
    edit entry = found.get_or_insert(id, Stranded {
      household: now?.name else @records.households[id].name,
      titles: [],
      needs_last_day: now is some(it)
        and it.needs_last_day(records.stops, loan.due_or(today), wait: wait),
    })

    entry.titles.push(@records.books[item.book].title)
  }

  found.values()
}

pub fn Register.add_copy(edit self, book: BookId) {
  if not @records.books.has(book) { fail Refusal.gone }
  @records.last_id += 1
  @copies[CopyId(@records.last_id)] = BookCopy { book }
}

// Takes a lost or worn-out copy off the register. Those who have had the book stay on record.
pub fn Register.withdraw(edit self, id: CopyId) { @copies.retain((other, _) => other != id) }

// A second copy of a book that's waiting in one of the reader's bags would be a repeat.
pub fn Register.has_packed(self, book: BookId, reader: ReaderId) -> Bool {
  @copies.any(
    (_, item) => item.book == book and item.place is :bagged(loan) and loan.reader == reader
  )
}

pub fn Register.pack(edit self, id: CopyId, reader: ReaderId, day: Date) {
  // A copy that's due back, or that's in another bag, is never counted on.
  claim if succeeds { (old @copies).get(id)?.place == :aboard }
  claim if succeeds {
    @copies.get(id)?.place is some(:bagged(loan))
      and loan.reader == reader
      and loan.day == day
      and has_usual_length(loan, @records)
  }

  claim if fails { identical(self, old self) }
  claim every other, item in old @copies { other == id or @copies.get(other) == item }

  book = @free_book(id, reader)
  place = bag_for(@records, book, reader, day) else fail Refusal.not_allowed
  @copies[id] = BookCopy { book, place }
}

// Returns which book a copy is, or fails if it can't be taken off the shelf for this reader.
fn Register.free_book(self, id: CopyId, reader: ReaderId) -> BookId {
  item = @copies.get(id) else fail Refusal.gone
  if item.place is not :aboard { fail Refusal.not_aboard }
  if @has_packed(item.book, reader) { fail Refusal.not_allowed }
  item.book
}

// Puts a copy back on the shelf, whether it's taken out of a bag or has been returned.
pub fn Register.shelve(edit self, id: CopyId) {
  item = @copies.get(id) else fail Refusal.gone
  @copies[id] = BookCopy { book: item.book }
}

// Hands over a packed copy.
pub fn Register.lend(edit self, id: CopyId) {
  claim if fails { identical(self, old self) }
  claim if succeeds {
    (old @copies).get(id) is some(item)
      and item.place is :bagged(loan)
      and (old @records).may_have(loan.reader, item.book)
      and not @records.may_have(loan.reader, item.book)
      and records_loan(loan.reader, item.book, loan.day, old @records, @records)
      and repeat_is_no_turn(loan.reader, item.book, old @records, @records)
      and @copies.get(id) is some(now)
      and now.book == item.book
      and now.place is :lent(lent)
      and (lent.reader, lent.day, lent.due) == (loan.reader, loan.day, loan.due)
  }

  claim no_loan_ends_or_shortens(old @copies, @copies)
  claim every other: CopyId { @copies.has(other) == old @copies.has(other) }
  claim every other, was in old @copies {
    other == id or @copies.get(other) is some(now) and stays_put_or_is_unpacked(was, now)
  }

  item = @copies.get(id) else fail Refusal.gone
  :bagged(loan) = item.place else fail Refusal.gone
  @record_loan(id, item.book, loan)
}

// Lends a copy straight from the shelf, to a reader whose bag has already been handed over.
pub fn Register.lend_at_door(edit self, id: CopyId, reader: ReaderId, day: Date) {
  claim if fails { identical(self, old self) }
  claim if succeeds {
    (old @copies).get(id) is some(item)
      and item.place is :aboard
      and (old @records).may_have(reader, item.book)
      and not @records.may_have(reader, item.book)
      and records_loan(reader, item.book, day, old @records, @records)
      and repeat_is_no_turn(reader, item.book, old @records, @records)
      and @copies.get(id)?.place is some(:lent(now))
      and now.reader == reader
      and now.day == day
      and has_usual_length(now, old @records)
  }

  book = @free_book(id, reader)
  @record_loan(id, book, loan_for(@records, book, reader, day) else fail Refusal.not_allowed)
}

fn Register.record_loan(edit self, id: CopyId, book: BookId, loan: Loan) {
  proved require @copies.get(id)?.book == book and @copies[id].place is not :lent(_)
  proved require @records.bus_visits(loan.reader, loan.due)
  claim if fails { identical(self, old self) }
  claim if succeeds {
    not @records.may_have(loan.reader, book)
      and records_loan(loan.reader, book, loan.day, old @records, @records)
      and repeat_is_no_turn(loan.reader, book, old @records, @records)
  }

  claim if succeeds {
    @copies.get(id) is some(now)
      and now.book == book
      and now.place is :lent(lent)
      and (lent.reader, lent.day, lent.due) == (loan.reader, loan.day, loan.due)
  }

  claim no_loan_ends_or_shortens(old @copies, @copies)
  claim every other: CopyId { @copies.has(other) == old @copies.has(other) }
  claim every other, was in old @copies {
    other == id or @copies.get(other) is some(now) and stays_put_or_is_unpacked(was, now)
  }

  var records = copy @records, copies = copy @copies
  edit reader = records.readers.get(loan.reader) else fail Refusal.gone
  prove reader.has_sound_reservations(@records.books, @records.last_id)
  reader.add_loan(book, loan.day)
  prove reader.has_sound_reservations(@records.books, @records.last_id)
  prove records.has_sound_reservations()
  prove records_loan(loan.reader, book, loan.day, @records, records)
  prove repeat_is_no_turn(loan.reader, book, @records, records)
  prove not corrects(@records, records)
  copies[id] = BookCopy { book, place: :lent(loan.begun(@records)) }

  mended = mend_all(copies, @records, records, loan.day)
    else fail Refusal.strands_a_loan(@uncollected(records, loan.day))
  prove every other, item in mended { @copies.get(other)?.book == item.book }
  prove records.has_no_loose_ends() and records.has_no_future_ids()
  self = Register { records, copies: mended }
}

// Lets a reader keep a copy until the visit after its due date, or after today if it's overdue.
pub fn Register.renew(edit self, id: CopyId, today: Date) {
  claim if succeeds {
    (old @copies).get(id)?.place is some(:lent(was))
      and @copies.get(id)?.place is some(:lent(now))
      and is_renewal(was, now, @records, today)
  }

  // A reader who is ready isn't kept waiting for the only copies.
  claim if succeeds { not is_needed_back((old @copies)[id].book, old self, today) }

  claim every other, item in old @copies { other == id or @copies.get(other) == item }

  item = @copies.get(id) else fail Refusal.gone
  :lent(loan) = item.place else fail Refusal.gone
  dealt = turns.turns(self, today, today)
  prove if is_needed_back(item.book, self, today) { dealt.all(turn => turn.book != item.book) }
  if queues.first_in_need(self, item.book, dealt, today) is some(reader) {
    fail Refusal.reserved(
      @records.books[item.book].title,
      @records.full_name(@records.readers[reader]),
    )
  }

  renewed = loan.renewed(@records, today)
    else fail Refusal.no_later_visit(@stranded([copy item], @records, today, wait: 1)[0])
  @copies[id] = BookCopy { book: item.book, place: :lent(renewed) }
}
