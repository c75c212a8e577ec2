// Chooses a first book for as many households as possible, and then for as many readers.
import ./ids { HouseholdId }
import ./sharing { Pick, among_households, among_readers }

// `wishes` are those of every reader who has nothing unread in their bag. `served` has the
// households in which someone else already does.
pub fn choose(wishes: [Pick], served: Set<HouseholdId>) -> List<Pick> {
  claim every pick in result { wishes.has(pick) }

  // The households come first: one book for each that has none.
  var picks = among_households(wishes.filter(it => not served.has(it.household)))

  // Then the readers get what they prefer of the rest, one in each household at a time.
  loop {
    round = among_households(still_open(wishes, picks))
    if round.is_empty() { break }
    picks.extend(round)
  }

  // An early round may have taken the only book that suits a later reader, so books are now moved
  // to serve more readers. No reader is left without by that, and so no household is.
  among_readers(wishes, picks)
}

// Leaves out the readers who now have a book, the copies that are gone, and any title that's
// already in that bag.
fn still_open(wishes: [Pick], picks: [Pick]) -> List<Pick> {
  readers = Set.of(picks.map(it => it.reader))
  copies = Set.of(picks.map(it => it.item))
  titles = Set.of(picks.map(it => (it.household, it.book)))
  wishes.filter(
    it => not readers.has(it.reader)
      and not copies.has(it.item)
      and not titles.has((it.household, it.book))
  )
}
