// Dealing the new titles to the households in line, one turn to each.
import time { Date }
import ./claimants { Claimant, are_true_claimants, claimants_of, new_copies_aboard }
import ./copies { BookCopy }
import ./dealing { DealtCopy, most_days_kept }
import ./fairness {
  are_last_turns, could_take, is_ahead, is_fair_deal, is_new_and_aboard, is_offer, is_owed_a_turn,
  suits, was_outranked, went_ahead,
}
import ./ids { BookId, CopyId, HouseholdId, ReaderId }
import ./priority { is_before }
import ./records { Records }
import ./register { Register }
import ./visits
import ./waiting { Waiting, last_turns, line, line_by }

// Returns who in a household would get this title: the first who reserved it, or else the first of
// `members` who may have it. It's none if anyone there has already had it.
pub fn taker(records: Records, members: [ReaderId], book: BookId, visit: Date) -> ReaderId? {
  claim if result is some(reader) { members.has(reader) and records.may_have(reader, book) }
  claim (result is not none)
    == ((every member in members { not records.has_had(member, book) }) and any member in members {
      records.may_have(member, book) and not records.readers[member].declined.has((book, visit))
    })

  claim if result is some(reader) {
    every member in members {
      if records.may_have(member, book)
          and not records.readers[member].declined.has((book, visit)) {
        not is_before(member, reader, book, records)
      }
    }
  }

  if members.any(member => records.has_had(member, book)) { return none }
  willing = members.filter(
    member => records.may_have(member, book)
      and not records.readers[member].has_declined(book, visit)
  )
  willing
      .filter(member => records.has_reserved(member, book))
      .min_by(member => records.readers[member].reservations[book].rank())
    else willing.first()
}

// Returns the households that could have a title, and haven't had it or had it packed.
pub fn line_for(register: Register, book: BookId, day: Date) -> List<Waiting> {
  claim every it: Waiting {
    result.has(it) == (line(register.records, day).has(it) and could_take(it, book, register))
  }

  claim every j in 0..result.size {
    every i in 0..j { is_ahead(result[i], result[j]) }
  }

  line(register.records, day).filter(waiting => {
    members = register.records.members(waiting.household)
    taker(register.records, members, book, waiting.visit) is not none
      and not visits.titles_held(register, waiting.household).has(book)
  })
}

// Deals the turns for any trip from `since` on. Saying whom a copy is kept for takes the deals of
// many trips, so what they have in common is worked out once.
pub type Dealer {
  register: read Register,
  since: Date,
  last: Map<HouseholdId, Date?>,
  claimants: Map<HouseholdId, Claimant>,
}
  claim identical(@last, last_turns(@register.records))
  claim are_last_turns(@last, @register.records)
  claim are_true_claimants(@claimants, @register, @since)

pub fn Dealer.new(register: Register, since: Date) -> Dealer {
  claim identical(result.register, register) and result.since == since

  Dealer {
    register,
    since,
    last: last_turns(register.records),
    claimants: claimants_of(register, since),
  }
}

pub fn turns(register: Register, day: Date, today: Date) -> List<DealtCopy> {
  claim is_fair_deal(result, line(register.records, today), register, day)

  Dealer(register, day).turns(day, today)
}

// Deals the new titles that are aboard for the trip on `day`, one to a household, going down the
// line. That's the line as it stands today, since trips may be packed in any order.
pub fn Dealer.turns(self, day: Date, today: Date) -> List<DealtCopy> {
  require @since <= day
  spec register = @register
  spec records = register.records
  spec all = line(records, today)
  claim is_fair_deal(result, all, register, day)
  claim every turn in result {
    register.copies.get(turn.item) == BookCopy { book: turn.book }
  }

  ready = line_by(@register.records, @last, today).filter(waiting => @is_ready(waiting, day))
  dealt = @deal_to(ready, new_copies_aboard(@register, day))
  prove every j in 0..ready.size {
    every i in 0..j { is_ahead(ready[i], ready[j]) }
  }

  var turns = List<DealtCopy>()
  for at, offer in dealt {
    invariant every turn in turns {
      any i in 0..at { dealt[i] == turn }
    }

    invariant every i in 0..at {
      if dealt[i] is some(turn) { turns.has(turn) }
    }

    invariant every j in 0..turns.size {
      every i in 0..j {
        turns[i].item != turns[j].item
          and records.readers[turns[i].reader].household
            != records.readers[turns[j].reader].household
      }
    }

    if offer is some(turn) { turns.push(turn) }
  }

  prove every i in 0..ready.size { all.has(ready[i]) }
  prove every j in 0..ready.size {
    if dealt[j] is some(turn) {
      turns.has(turn) and records.lives_in(turn.reader, ready[j].household)
    }
  }

  prove every j in 0..ready.size {
    every i in 0..j {
      if dealt[i] is some(turn) { went_ahead(turn.item, ready[j], all, turns, register) }
    }
  }

  prove every j in 0..ready.size {
    if dealt[j] is none { was_outranked(ready[j], all, turns, register, day) }
  }

  prove every it in all {
    if is_owed_a_turn(it, register, day) { ready.has(it) }
  }

  turns
}

// Returns each household's turn, or none if it goes without.
fn Dealer.deal_to(self, ready: [Waiting], copies: [CopyId]) -> List<DealtCopy?> {
  proved require every it in ready { @register.records.households.has(it.household) }
  proved require every id in copies { is_new_and_aboard(id, @register, @since) }
  claim result.size == ready.size
  claim every j in 0..ready.size {
    match result[j] {
      some(turn) => copies.has(turn.item)
        and is_offer(turn, ready[j], @register)
        and every i in 0..j { result[i]?.item != turn.item }
      none => every id in copies {
        if could_take(ready[j], @register.copies[id].book, @register) {
          any i in 0..j { result[i]?.item == id }
        }
      }
    }
  }

  var dealt = List<DealtCopy?>(), taken = Set<CopyId>()
  for waiting in ready {
    invariant every id: CopyId {
      taken.has(id) == any i in 0..dealt.size { dealt[i]?.item == id }
    }

    offer = @first_offer(waiting, copies, taken)
    if offer is some(turn) { taken.add(turn.item) }
    dealt.push(offer)
  }

  dealt
}

fn Dealer.first_offer(self, waiting: Waiting, copies: [CopyId], taken: Set<CopyId>) -> DealtCopy? {
  proved require @register.records.households.has(waiting.household)
  proved require every id in copies { is_new_and_aboard(id, @register, @since) }
  claim match result {
    some(turn) =>
      copies.has(turn.item) and not taken.has(turn.item) and is_offer(turn, waiting, @register)
    none => every id in copies {
      taken.has(id) or not could_take(waiting, @register.copies[id].book, @register)
    }
  }

  Claimant { members, titles, .. } = @claimants[waiting.household]
  for item in copies {
    if taken.has(item) { continue }
    book = @register.copies[item].book
    prove titles.has(book) == suits(waiting.household, book, @register)
    if not titles.has(book) { continue }
    reader = taker(@register.records, members, book, waiting.visit) else continue
    return DealtCopy { item, book, reader, visit: waiting.visit, purpose: :turn }
  }

  none
}

// A household is passed over if it's too far off, if its visit on `day` is over, or if its turn is
// packed.
fn Dealer.is_ready(self, waiting: Waiting, day: Date) -> Bool {
  claim result == is_owed_a_turn(waiting, @register, day)

  waiting.visit.day_number() - day.day_number() <= most_days_kept
    and not @register.records.households[waiting.household].outcomes.has(day)
    and not @claimants[waiting.household].has_turn_packed
}
