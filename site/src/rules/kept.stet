// Whom a copy can be said to be kept for. Each trip makes its own deal, and who is within five
// weeks or has been visited differs between them. So a copy that one trip leaves aboard for a
// household may go to another when that day comes.
import time { Date }
import ./ids { BookId, CopyId, ReaderId }
import ./queues { Entry, Standing }
import ./records { Records }
import ./register { Register }
import ./turns { Dealer, Turn }

// A copy that a trip deals to a reader, as their household's turn or else for their reservation.
pub data Share { item: CopyId, book: BookId, reader: ReaderId, visit: Date, is_turn: Bool }

// `promise` says who really gets the title and when, or is none if that can't be told.
pub data Kept { dealt: Share, promise: Share? }

// Dealing a trip's turns is slow, so they're remembered by the trip and the day when it's packed.
type Forecast {
  register: read Register,
  dealer: Dealer,
  known: Map<(Date, Date), List<Turn>> = Map(),
}

fn Forecast.shares(edit self, book: BookId, day: Date, today: Date) -> List<Share> {
  var dealt = List<Turn>()
  if @register.records.books[book].is_new(day) {
    if not @known.has((day, today)) { @known[(day, today)] = @dealer.turns(day, today) }
    dealt = @known[(day, today)].filter(it => it.book == book)
  }

  dealt.map(it => Share { item: it.item, book, reader: it.reader, visit: it.visit, is_turn: true })
    + queues.holds_on(@register, book, dealt, day, today)
      .map(it => Share { item: it.item, book, reader: it.reader, visit: it.visit, is_turn: false })
}

// The trip of that visit deals them the title too, whether it's packed today or on the day.
fn Forecast.is_sure(edit self, share: Share, today: Date) -> Bool {
  for packed_on in [today, share.visit] {
    there = @shares(share.book, share.visit, packed_on)
    if not there.any(it => it.reader == share.reader and it.visit == share.visit) { return false }
  }

  true
}

// Where a share isn't sure, this looks at whom the trip of its visit deals the title to, and so on.
fn Forecast.follow(edit self, book: BookId, day: Date, today: Date) -> List<Kept> {
  records = @register.records
  dealt = @shares(book, day, today)
  var candidates = Deque<Share>(), sure = List<Share>(), days_seen = Set.of([day])
  for share in dealt { candidates.push_back(share) }
  while sure.size < dealt.size and candidates.pop_front() is some(share) {
    household = records.readers[share.reader].household
    if sure.any(it => records.lives_in(it.reader, household)) { continue }
    if @is_sure(share, today) {
      sure.push(share)
    } else if not days_seen.has(share.visit) {
      days_seen.add(share.visit)
      for other in @shares(book, share.visit, today) { candidates.push_back(other) }
    }
  }

  // Copies of a title are alike, so those whose readers won't get them go to the others in order.
  var others = sure.filter(it => not dealt.has(it)).reversed(), found = List<Kept>()
  for share in dealt {
    promise: Share? = if sure.has(share) {
      share
    } else if share.visit == day {
      none
    } else {
      others.pop()
    }

    found.push(Kept { dealt: share, promise })
  }

  found
}

// Returns each copy that's dealt for the trip on `day`, with the turns first, in their order.
pub fn on_trip(register: Register, day: Date, today: Date) -> List<Kept> {
  dealer = Dealer(register, if day < today { day } else { today })
  dealt = dealer.turns(day, today)
  var forecast = Forecast { register, dealer }, found = List<Kept>()
  forecast.known[(day, today)] = copy dealt
  for book in Set.of(dealt.map(it => it.book) + queues.reserved_titles(register.records)) {
    found.extend(forecast.follow(book, day, today))
  }

  found.sorted_by(it => dealt.find_where(turn => turn.item == it.dealt.item) else dealt.size)
}

// Corrects how a title's reservations stand today, so that one is kept only if it's promised the
// title. `kept` has that title's copies, as dealt for today's trip.
pub fn standings(entries: [Entry], kept: [Kept], records: Records) -> List<Entry> {
  promises = kept.filter_map(it => it.promise)
  entries.map(entry => {
    household = records.readers[entry.reader].household
    standing: Standing = if promises.first_where(it => it.reader == entry.reader) is some(it) {
      :kept(it.visit)
    } else if entry.standing is not :kept(_) {
      entry.standing
    } else if promises.any(it => records.lives_in(it.reader, household)) {
      :delayed(:in_household)
    } else if kept.any(it => it.dealt.reader == entry.reader and it.promise is none) {
      :stays_aboard
    } else {
      :no_copy
    }

    Entry { ..entry, standing }
  })
}
