// Shares out copies, at most one to each household or to each reader, so that as many as possible
// get one. `wishes` always has whoever is first in line first, and their first choice first.
import ./ids { BookId, CopyId, HouseholdId, ReaderId }

// A copy for a reader's bag.
pub data Pick { item: CopyId, book: BookId, reader: ReaderId, household: HouseholdId }

// Serves as many households as can be served. One may be moved to a later wish, to free the only
// copy that another can read. Those that are first in line never go without for it.
pub fn among_households(wishes: [Pick]) -> List<Pick> {
  claim every pick in result { wishes.has(pick) }

  share_out(:households, wishes, [])
}

// Serves as many readers as can be served, starting from `given`. One who has a copy there may be
// moved to another wish, but never goes without. No bag gets two copies of one title.
pub fn among_readers(wishes: [Pick], given: [Pick]) -> List<Pick> {
  claim every pick in result { wishes.has(pick) }

  share_out(:readers, wishes, given)
}

type Seekers = households | readers

// A seeker is known by the number of its household, or of its reader.
fn Seekers.number_of(self, pick: Pick) -> Int {
  match self {
    :households => Int(pick.household)
    :readers => Int(pick.reader)
  }
}

// `given` says who has each copy so far, and `tried` has those whose holders were asked to move.
type Search {
  seekers: Seekers,
  wishes: Map<Int, List<Pick>> = Map(),
  given: Map<CopyId, Pick>,
  tried: Set<CopyId> = Set(),
}

fn share_out(seekers: Seekers, wishes: [Pick], given: [Pick]) -> List<Pick> {
  claim every pick in result { wishes.has(pick) }

  var search = Search { seekers, given: Map.of(given, it => (it.item, it)) }
  for wish in wishes {
    search.wishes.get_or_insert(seekers.number_of(wish), []).push(wish)
  }

  served = Set.of(given.map(it => seekers.number_of(it)))
  for seeker in search.wishes.keys() {
    // A search that fails changes nothing, so the next needn't try its copies again.
    if not served.has(seeker) and search.serve(seeker) { search.tried.clear() }
  }

  wishes.filter(wish => search.given.get(wish.item) == wish)
}

// Finds a free copy for the seeker, or else one whose holder can be found another. A holder gives a
// copy up only once it has that other, so nobody who has been served is ever left without.
fn Search.serve(edit self, seeker: Int) -> Bool {
  choices = @choices(seeker)
  if choices.first_where(it => not @given.has(it.item)) is some(free) {
    @given[free.item] = free
    return true
  }

  // A reader's choices are all marked at once, so that nobody further on can bring a second copy of
  // one into the same bag. A household has its bag to itself, and marks each as it comes to it.
  if @seekers is :readers {
    for choice in choices { @tried.add(choice.item) }
  }

  for choice in choices {
    if @seekers is :households and @tried.has(choice.item) { continue }
    @tried.add(choice.item)
    if @serve(@seekers.number_of(@given[choice.item])) {
      @given[choice.item] = choice
      return true
    }
  }

  false
}

// Returns the wishes that are left to try. Of a title that's in their bag, a reader can only take
// over that same copy.
fn Search.choices(self, seeker: Int) -> List<Pick> {
  wishes = @wishes[seeker]
  var in_bag = Map<BookId, CopyId>()
  if @seekers is :readers {
    for item, pick in @given {
      if pick.household == wishes[0].household { in_bag[pick.book] = item }
    }
  }

  wishes.filter(it => not @tried.has(it.item) and (in_bag.get(it.book) else it.item) == it.item)
}
