// Whose turn it is for a new title.
import time { Date }
import ./books { Catalog }
import ./copies { BookCopy }
import ./dealing { DealtCopy, most_days_kept }
import ./fairness {
  could_take, had_turn_on, holds, is_ahead, is_last_turn, is_new_and_aboard, is_offer,
  is_owed_a_turn, is_true_entry, is_turn, was_outranked, went_ahead,
}
import ./households { Household }
import ./ids { BookId, CopyId, HouseholdId, ReaderId }
import ./priority { is_before }
import ./readers { Reader }
import ./records { Records }
import ./register { Register }
import ./visits

// A household in line, with its next visit and the day of its last turn, taken or missed.
pub data Waiting { key household: HouseholdId, visit: Date, last_turn: Date? }

fn last_turn(reader: Reader, catalog: Catalog) -> Date? {
  claim if result is some(last) { is_turn(last, reader, catalog) }
  claim every day: Date {
    if is_turn(day, reader, catalog) { result is some(last) and day <= last }
  }

  var days = List<Date>()
  for id, _ in reader.had {
    invariant every done, _ in reader.had {
      if not _rest.has(done)
          and reader.first_loan(done) is some(first)
          and catalog.get(done) is some(it)
          and it.is_new(first)
          and not it.arrives_after(first) {
        days.has(first)
      }
    }

    book = catalog.get(id) else continue
    arrived = book.arrived else continue
    day = reader.first_loan(id) else continue
    if arrived <= day and book.is_new(day) { days.push(day) }
  }

  days.max()
}

fn last_turn_in(records: Records, household: HouseholdId) -> Date? {
  claim is_last_turn(result, records, household)

  missed = records.households.get(household)?.missed_turns else []
  var days = copy missed
  for _, reader in records.readers {
    invariant every day in days { had_turn_on(day, records, household) }
    invariant every done, it in records.readers {
      if not _rest.has(done)
          and it.household == household
          and last_turn(it, records.books) is some(day) {
        days.has(day)
      }
    }

    if reader.household == household and last_turn(reader, records.books) is some(day) {
      days.push(day)
    }
  }

  days.max()
}

fn last_turns(records: Records) -> Map<HouseholdId, Date?> {
  claim are_last_turns(result, records)

  Map.of(records.households.keys(), id => (id, last_turn_in(records, id)))
}

spec fn are_last_turns(days: Map<HouseholdId, Date?>, records: Records) -> Bool {
  every id, _ in records.households {
    days.get(id) is some(last) and is_last_turn(last, records, id)
  }
}

// A household that has never had a turn comes before all those that have.
fn rank(last_turn: Date?) -> Int {
  if last_turn is some(day) { day.day_number() } else { Int.min_value() }
}

// Returns the households that the bus will visit from `day` on, with the longest waiting first.
// One that it won't visit again after that is left out, since a book there could never be due.
pub fn line(records: Records, day: Date) -> List<Waiting> {
  claim is_true_line(result, records, day)

  line_by(records, last_turns(records), day)
}

fn line_by(records: Records, last: Map<HouseholdId, Date?>, day: Date) -> List<Waiting> {
  proved require are_last_turns(last, records)
  claim is_true_line(result, records, day)

  var waiting = List<Waiting>()
  for id, household in records.households {
    invariant every it in waiting {
      is_true_entry(it, records, day) and not _rest.has(it.household)
    }

    invariant every j in 0..waiting.size {
      every i in 0..j { waiting[i].household != waiting[j].household }
    }

    visit = household.next_open_visit(records.stops, day) else continue
    if household.due_date(records.stops, visit) is none { continue }
    waiting.push(Waiting { household: id, visit, last_turn: last[id] })
  }

  waiting.sorted_by(it => (rank(it.last_turn), Int(it.household)))
}

spec fn is_true_line(waiting: [Waiting], records: Records, day: Date) -> Bool {
  (every it in waiting { is_true_entry(it, records, day) })
    and (every j in 0..waiting.size {
      every i in 0..j { is_ahead(waiting[i], waiting[j]) }
    })
    and every id, household in records.households {
      if can_borrow(household, records, day) {
        any it in waiting { it.household == id }
      }
    }
}

spec fn can_borrow(household: Household, records: Records, day: Date) -> Bool {
  household.next_open_visit(records.stops, day) is some(visit)
    and household.due_date(records.stops, visit) is not none
}

// Returns a household's readers, with whoever has waited longest for a turn first.
fn by_wait(records: Records, household: HouseholdId) -> List<ReaderId> {
  claim every id: ReaderId { result.has(id) == records.lives_in(id, household) }

  records.members(household).sorted_by(id => rank(last_turn(records.readers[id], records.books)))
}

// Returns who in a household would get this title: the first who reserved it, or else the first of
// `members` who may have it. It's none if anyone there has already had it.
pub fn taker(records: Records, members: [ReaderId], book: BookId, visit: Date) -> ReaderId? {
  claim if result is some(reader) { members.has(reader) and records.may_have(reader, book) }
  claim (result is not none)
    == ((every member in members { not records.has_had(member, book) }) and any member in members {
      records.may_have(member, book) and not records.readers[member].declined.has((book, visit))
    })

  claim if result is some(reader) {
    every member in members {
      if records.may_have(member, book)
          and not records.readers[member].declined.has((book, visit)) {
        not is_before(member, reader, book, records)
      }
    }
  }

  if members.any(member => records.has_had(member, book)) { return none }
  willing = members.filter(
    member => records.may_have(member, book)
      and not records.readers[member].has_declined(book, visit)
  )
  willing
      .filter(member => records.has_reserved(member, book))
      .min_by(member => records.readers[member].reservations[book].rank())
    else willing.first()
}

// Returns the households that could have a title, and haven't had it or had it packed.
pub fn line_for(register: Register, book: BookId, day: Date) -> List<Waiting> {
  claim every it: Waiting {
    result.has(it) == (line(register.records, day).has(it) and could_take(it, book, register))
  }

  claim every j in 0..result.size {
    every i in 0..j { is_ahead(result[i], result[j]) }
  }

  line(register.records, day).filter(waiting => {
    members = register.records.members(waiting.household)
    taker(register.records, members, book, waiting.visit) is not none
      and not visits.titles_held(register, waiting.household).has(book)
  })
}

// What a household's turn depends on, whichever trip is packed. `titles` are the new ones aboard
// that it could take, unless they've been taken out of its bag.
data Claimant { members: List<ReaderId>, titles: Set<BookId>, has_turn_packed: Bool }

// Deals the turns for any trip from `since` on. Saying whom a copy is kept for takes the deals of
// many trips, so what they have in common is worked out once.
pub type Dealer {
  register: read Register,
  since: Date,
  last: Map<HouseholdId, Date?>,
  claimants: Map<HouseholdId, Claimant>,
}
  claim identical(@last, last_turns(@register.records))
  claim are_last_turns(@last, @register.records)
  claim every id, _ in @register.records.households {
    @claimants.get(id) is some(it) and is_true_claimant(it, id, @register, @since)
  }

pub fn Dealer.new(register: Register, since: Date) -> Dealer {
  claim identical(result.register, register) and result.since == since

  books = new_titles_aboard(register, since)
  var claimants = Map<HouseholdId, Claimant>()
  for id, _ in register.records.households {
    invariant every done, _ in register.records.households {
      _rest.has(done)
        or claimants.get(done) is some(it) and is_true_claimant(it, done, register, since)
    }

    members = by_wait(register.records, id)
    claimants[id] = Claimant {
      members,
      titles: suiting(register, id, members, books),
      has_turn_packed: has_turn_packed(register, id),
    }
  }

  Dealer { register, since, last: last_turns(register.records), claimants }
}

fn new_titles_aboard(register: Register, day: Date) -> List<BookId> {
  claim every id: CopyId {
    if is_new_and_aboard(id, register, day) { result.has(register.copies[id].book) }
  }

  Set.of(new_copies_aboard(register, day).map(id => register.copies[id].book)).keys()
}

fn suiting(
  register: Register,
  household: HouseholdId,
  members: [ReaderId],
  books: [BookId],
) -> Set<BookId> {
  proved require every id: ReaderId { members.has(id) == register.records.lives_in(id, household) }
  claim every book in books { result.has(book) == suits(household, book, register) }

  (records, held) = (register.records, visits.titles_held(register, household))
  Set.of(
    books.filter(
      book => not held.has(book)
        and not members.any(id => records.has_had(id, book))
        and members.any(id => records.may_have(id, book))
    )
  )
}

fn has_turn_packed(register: Register, household: HouseholdId) -> Bool {
  records = register.records
  register.copies.any(
    (_, item) => item.place is :bagged(loan)
      and records.lives_in(loan.reader, household)
      and records.books[item.book].is_new(loan.day)
      and not records.has_had(loan.reader, item.book)
  )
}

spec fn is_true_claimant(
  it: Claimant,
  household: HouseholdId,
  register: Register,
  since: Date,
) -> Bool {
  records = register.records
  it.has_turn_packed == has_turn_packed(register, household)
    and (every id: ReaderId { it.members.has(id) == records.lives_in(id, household) })
    and every item: CopyId {
      if is_new_and_aboard(item, register, since) {
        it.titles.has(register.copies[item].book)
          == suits(household, register.copies[item].book, register)
      }
    }
}

spec fn suits(household: HouseholdId, book: BookId, register: Register) -> Bool {
  records = register.records
  not holds(household, book, register)
    and (any id: ReaderId {
      records.lives_in(id, household) and records.may_have(id, book)
    })
    and every id: ReaderId {
      if records.lives_in(id, household) { not records.has_had(id, book) }
    }
}

spec fn is_fair_deal(dealt: [DealtCopy], register: Register, day: Date, today: Date) -> Bool {
  records = register.records
  all = line(records, today)
  (every turn in dealt {
    is_new_and_aboard(turn.item, register, day) and any it in all {
      is_owed_a_turn(it, register, day) and is_offer(turn, it, register)
    }
  })
    // No copy is dealt twice, and no household gets two.
    and (every j in 0..dealt.size {
      every i in 0..j {
        dealt[i].item != dealt[j].item
          and records.readers[dealt[i].reader].household
            != records.readers[dealt[j].reader].household
      }
    })
    // Nobody jumps the line.
    and every it in all {
      not is_owed_a_turn(it, register, day)
        or (any turn in dealt { records.lives_in(turn.reader, it.household) })
        or was_outranked(it, all, dealt, register, day)
    }
}

pub fn turns(register: Register, day: Date, today: Date) -> List<DealtCopy> {
  claim is_fair_deal(result, register, day, today)

  Dealer(register, day).turns(day, today)
}

// Deals the new titles that are aboard for the trip on `day`, one to a household, going down the
// line. That's the line as it stands today, since trips may be packed in any order.
pub fn Dealer.turns(self, day: Date, today: Date) -> List<DealtCopy> {
  require @since <= day
  spec register = @register
  spec records = register.records
  spec all = line(records, today)
  claim is_fair_deal(result, register, day, today)
  claim every turn in result {
    register.copies.get(turn.item) == BookCopy { book: turn.book }
  }

  ready = line_by(@register.records, @last, today).filter(waiting => @is_ready(waiting, day))
  dealt = @deal_to(ready, new_copies_aboard(@register, day))
  prove every j in 0..ready.size {
    every i in 0..j { is_ahead(ready[i], ready[j]) }
  }

  var turns = List<DealtCopy>()
  for at, share in dealt {
    invariant every turn in turns {
      any i in 0..at { dealt[i] == turn }
    }

    invariant every i in 0..at {
      if dealt[i] is some(turn) { turns.has(turn) }
    }

    invariant every j in 0..turns.size {
      every i in 0..j {
        turns[i].item != turns[j].item
          and records.readers[turns[i].reader].household
            != records.readers[turns[j].reader].household
      }
    }

    if share is some(turn) { turns.push(turn) }
  }

  prove every i in 0..ready.size { all.has(ready[i]) }
  prove every j in 0..ready.size {
    if dealt[j] is some(turn) {
      turns.has(turn) and records.lives_in(turn.reader, ready[j].household)
    }
  }

  prove every j in 0..ready.size {
    every i in 0..j {
      if dealt[i] is some(turn) { went_ahead(turn.item, ready[j], all, turns, register) }
    }
  }

  prove every j in 0..ready.size {
    if dealt[j] is none { was_outranked(ready[j], all, turns, register, day) }
  }

  prove every it in all {
    if is_owed_a_turn(it, register, day) { ready.has(it) }
  }

  turns
}

// Returns each household's turn, or none if it goes without.
fn Dealer.deal_to(self, ready: [Waiting], copies: [CopyId]) -> List<DealtCopy?> {
  proved require every it in ready { @register.records.households.has(it.household) }
  proved require every id in copies { is_new_and_aboard(id, @register, @since) }
  claim result.size == ready.size
  claim every j in 0..ready.size {
    match result[j] {
      some(turn) => copies.has(turn.item)
        and is_offer(turn, ready[j], @register)
        and every i in 0..j { result[i]?.item != turn.item }
      none => every id in copies {
        if could_take(ready[j], @register.copies[id].book, @register) {
          any i in 0..j { result[i]?.item == id }
        }
      }
    }
  }

  var dealt = List<DealtCopy?>(), taken = Set<CopyId>()
  for waiting in ready {
    invariant every id: CopyId {
      taken.has(id) == any i in 0..dealt.size { dealt[i]?.item == id }
    }

    share = @first_offer(waiting, copies, taken)
    if share is some(turn) { taken.add(turn.item) }
    dealt.push(share)
  }

  dealt
}

fn Dealer.first_offer(self, waiting: Waiting, copies: [CopyId], taken: Set<CopyId>) -> DealtCopy? {
  proved require @register.records.households.has(waiting.household)
  proved require every id in copies { is_new_and_aboard(id, @register, @since) }
  claim match result {
    some(turn) =>
      copies.has(turn.item) and not taken.has(turn.item) and is_offer(turn, waiting, @register)
    none => every id in copies {
      taken.has(id) or not could_take(waiting, @register.copies[id].book, @register)
    }
  }

  Claimant { members, titles, .. } = @claimants[waiting.household]
  for item in copies {
    if taken.has(item) { continue }
    book = @register.copies[item].book
    prove titles.has(book) == suits(waiting.household, book, @register)
    if not titles.has(book) { continue }
    reader = taker(@register.records, members, book, waiting.visit) else continue
    return DealtCopy { item, book, reader, visit: waiting.visit, purpose: :turn }
  }

  none
}

// The titles that arrived first are dealt first.
fn new_copies_aboard(register: Register, day: Date) -> List<CopyId> {
  claim every id: CopyId { result.has(id) == is_new_and_aboard(id, register, day) }

  books = register.records.books
  register
    .copies_where(item => item.place is :aboard and books[item.book].is_new(day))
    .sorted_by(id => rank(books[register.copies[id].book].arrived))
}

// A household is passed over if it's too far off, if its visit on `day` is over, or if its turn is
// packed.
fn Dealer.is_ready(self, waiting: Waiting, day: Date) -> Bool {
  claim result == is_owed_a_turn(waiting, @register, day)

  waiting.visit.day_number() - day.day_number() <= most_days_kept
    and not @register.records.households[waiting.household].outcomes.has(day)
    and not @claimants[waiting.household].has_turn_packed
}
