// Ways to share out copies. Each takes a list of wishes for each household or reader, with the
// first choice first, and gives each of them at most one copy.
import ./ids { BookId, CopyId, ReaderId }

// Serves as many households as can be served. One may be moved to a later wish, to free the only
// copy that another can read. Those that are first in line never go without for it.
pub fn spread(wishes: [List<CopyId>]) -> List<CopyId?> {
  var takers = Map<CopyId, Int>()
  for i in 0..wishes.size {
    var tried = Set<CopyId>()
    _ = find_share(wishes, i, edit takers, edit tried)
  }

  var shares = List<CopyId?>.filled(wishes.size, none)
  for id, taker in takers { shares[taker] = id }
  shares
}

// Finds a free copy for `taker`, or else one whose holder can be found another.
fn find_share(
  wishes: [List<CopyId>],
  taker: Int,
  edit takers: Map<CopyId, Int>,
  edit tried: Set<CopyId>,
) -> Bool {
  if wishes[taker].first_where(id => not takers.has(id)) is some(free) {
    takers[free] = taker
    return true
  }

  for id in wishes[taker] {
    if tried.has(id) { continue }
    tried.add(id)
    if find_share(wishes, takers[id], edit takers, edit tried) {
      takers[id] = taker
      return true
    }
  }

  false
}

// A reader who needs a first book. Those with the same `bag` can't have two copies of one title.
pub data Seeker { bag: Int, wishes: List<(CopyId, BookId)> }

// Adds to `takers` until as many readers are served as can be. One who has a copy may be moved to
// another wish, but never goes without.
pub fn serve_the_rest(
  seekers: Map<ReaderId, Seeker>,
  edit takers: Map<CopyId, (ReaderId, BookId)>,
) {
  served = Set.of(takers.values().map(it => it.0))
  var tried = Set<CopyId>()
  for reader, _ in seekers {
    // A search that fails changes nothing, so the next needn't try its copies again.
    if not served.has(reader) and make_room(seekers, reader, edit takers, edit tried) {
      tried.clear()
    }
  }
}

// Finds a free copy for `reader`, or else one whose holder can be found another.
fn make_room(
  seekers: Map<ReaderId, Seeker>,
  reader: ReaderId,
  edit takers: Map<CopyId, (ReaderId, BookId)>,
  edit tried: Set<CopyId>,
) -> Bool {
  // Of a title that's in their bag, they can only take over that same copy.
  var in_bag = Map<BookId, CopyId>()
  for id, (holder, book) in takers {
    if seekers[holder].bag == seekers[reader].bag { in_bag[book] = id }
  }

  choices = seekers[reader].wishes.filter(
    ((id, book)) => not tried.has(id) and (in_bag.get(book) else id) == id
  )
  if choices.first_where(it => not takers.has(it.0)) is some((free, book)) {
    takers[free] = (reader, book)
    return true
  }

  // All are marked at once, so that nobody further on can bring a second copy into this bag.
  for (id, _) in choices { tried.add(id) }
  for (id, book) in choices {
    if make_room(seekers, takers[id].0, edit takers, edit tried) {
      takers[id] = (reader, book)
      return true
    }
  }

  false
}
