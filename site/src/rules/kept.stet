// Whom a copy can be said to be kept for. Each trip makes its own deal, and who is within five
// weeks or has been visited differs between them. So a copy that one trip leaves aboard for a
// household may go to another when that day comes.
import time { Date }
import ./dealing { DealtCopy }
import ./ids { BookId }
import ./queues
import ./register { Register }
import ./turns { Dealer }

// `promise` says who really gets the title and when, or is none if that can't be told.
pub data Kept { dealt: DealtCopy, promise: DealtCopy? }

// Dealing a trip's turns is slow, so they're remembered by the trip and the day when it's packed.
type Lookahead {
  register: read Register,
  dealer: Dealer,
  known: Map<(Date, Date), List<DealtCopy>> = Map(),
}

// Returns the copies of a title that the trip on `day` deals, if it's packed on `packed_on`.
fn Lookahead.deal(edit self, book: BookId, day: Date, packed_on: Date) -> List<DealtCopy> {
  var turns = List<DealtCopy>()
  if @register.records.books[book].is_new(day) {
    if not @known.has((day, packed_on)) { @known[(day, packed_on)] = @dealer.turns(day, packed_on) }
    turns = @known[(day, packed_on)].filter(it => it.book == book)
  }

  turns + queues.deal_title(@register, book, turns, day, packed_on)
}

// The trip of that visit deals them the title too, whether it's packed today or on the day.
fn Lookahead.is_sure(edit self, offer: DealtCopy, today: Date) -> Bool {
  for packed_on in [today, offer.visit] {
    there = @deal(offer.book, offer.visit, packed_on)
    if not there.any(it => it.reader == offer.reader and it.visit == offer.visit) { return false }
  }

  true
}

// Where a dealt copy isn't sure, this looks at whom the trip of its visit deals the title to, and
// so on.
fn Lookahead.follow(edit self, book: BookId, day: Date, today: Date) -> List<Kept> {
  records = @register.records
  dealt = @deal(book, day, today)
  var candidates = Deque<DealtCopy>(), sure = List<DealtCopy>(), days_seen = Set.of([day])
  for offer in dealt { candidates.push_back(offer) }
  while sure.size < dealt.size and candidates.pop_front() is some(offer) {
    household = records.readers[offer.reader].household
    if sure.any(it => records.lives_in(it.reader, household)) { continue }
    if @is_sure(offer, today) {
      sure.push(offer)
    } else if not days_seen.has(offer.visit) {
      days_seen.add(offer.visit)
      for other in @deal(book, offer.visit, today) { candidates.push_back(other) }
    }
  }

  // Copies of a title are alike, so those whose readers won't get them go to the others in order.
  var others = sure.filter(it => not dealt.has(it)).reversed(), found = List<Kept>()
  for offer in dealt {
    promise: DealtCopy? = if sure.has(offer) {
      offer
    } else if offer.visit == day {
      none
    } else {
      others.pop()
    }

    found.push(Kept { dealt: offer, promise })
  }

  found
}

// Returns each copy that's dealt for the trip on `day`, with the turns first, in their order.
pub fn on_trip(register: Register, day: Date, today: Date) -> List<Kept> {
  dealer = Dealer(register, min(day, today))
  dealt = dealer.turns(day, today)
  var lookahead = Lookahead { register, dealer }, found = List<Kept>()
  lookahead.known[(day, today)] = copy dealt
  for book in Set.of(dealt.map(it => it.book) + queues.reserved_titles(register.records)) {
    found.extend(lookahead.follow(book, day, today))
  }

  found.sorted_by(it => dealt.find_where(turn => turn.item == it.dealt.item) else dealt.size)
}
