// Chooses what goes in each bag. This only proposes, and Register.pack decides.
import time { Date }
import ./books { Catalog }
import ./dealing { DealtCopy }
import ./first_books
import ./ids { BookId, CopyId, HouseholdId, ReaderId }
import ./languages { Language }
import ./priority { jumps_no_queue }
import ./queues
import ./readers { Reader }
import ./register { Register }
import ./sharing { Pick }
import ./turns
import ./visits
import ./waiting { line }

// A reader on this trip. `options` are the copies aboard that they may have, and `unread` are the
// books that are in their bag so far, apart from repeats. `last_read` has the number of the day
// when they last got a book in each language.
type Member {
  id: ReaderId,
  appetite: Int,
  options: List<Pick>,
  unread: List<BookId>,
  last_read: Map<Language, Int>,
}

// `titles` are those that are in the bag or at home, so that a household never holds two of one.
type Bag { household: HouseholdId, members: List<Member>, titles: Set<BookId> }

type Packer {
  register: read Register,
  bags: List<Bag>,
  // How many of the trip's readers could have each copy.
  demand: Map<CopyId, Int> = Map(),
  taken: Set<CopyId> = Set(),
  picks: List<Pick> = [],
}

// Fills the bags for the trip on `day`, and returns how many books it added.
pub fn pack_trip(edit register: Register, day: Date, today: Date) -> Int {
  claim identical(register.records, old register.records)

  // It takes only what's on the shelf, so no return is counted on, and no other bag is robbed.
  claim every id, was in old register.copies {
    was.place is :aboard or register.copies.get(id) == was
  }

  // Apart from turns, no copy goes to anyone while a ready reservation ahead of them goes without.
  spec before = old register
  claim every id, was in before.copies {
    if was.place is :aboard and register.copies.get(id)?.place is some(:bagged(loan)) {
      jumps_no_queue(id, loan.reader, before, day, today)
    }
  }

  // Each copy that's dealt to a reservation is packed for it, or is left aboard for its visit.
  claim if succeeds {
    every it in queues.deal(before, turns.turns(before, day, today), day, today) {
      if it.visit == day {
        is_packed(it.item, it.reader, day, register)
      } else {
        register.copies.get(it.item)?.place == :aboard
      }
    }
  }

  picks = plan(register, day, today)
  for at, pick in picks {
    invariant every done in picks[..at] { is_packed(done.item, done.reader, day, register) }
    invariant every id, was in before.copies {
      register.copies.get(id) == was
        or was.place is :aboard and any done in picks[..at] { done.item == id }
    }

    register.pack(pick.item, pick.reader, day)
  }

  picks.size
}

spec fn is_packed(item: CopyId, reader: ReaderId, day: Date, register: Register) -> Bool {
  register.copies.get(item)?.place is some(:bagged(loan))
    and loan.reader == reader
    and loan.day == day
}

// Returns what could be added to the bags. What's in them already stays there.
pub fn plan(register: Register, day: Date, today: Date) -> List<Pick> {
  spec all_turns = turns.turns(register, day, today)
  claim follows_the_deal(result, all_turns, queues.deal(register, all_turns, day, today), day)

  var packer = Packer.new(register, day)
  for_turns = turns.turns(register, day, today)
  packer.give_all(for_turns + queues.deal(register, for_turns, day, today), day)
  packer.fill_up()
  packer.picks
}

// The copies that are dealt to reservations for this trip are picked for them. No other pick takes
// a copy that's dealt to one, unless it's a turn.
spec fn follows_the_deal(
  picks: [Pick],
  for_turns: [DealtCopy],
  reserved: [DealtCopy],
  day: Date,
) -> Bool {
  (every it in reserved { it.visit != day or is_picked(it, picks) }) and every pick in picks {
    (any it in for_turns { it.item == pick.item })
      or (any it in reserved {
        it.item == pick.item and it.reader == pick.reader and it.visit == day
      })
      or every it in reserved { it.item != pick.item }
  }
}

spec fn is_picked(dealt: DealtCopy, picks: [Pick]) -> Bool {
  any pick in picks { pick.item == dealt.item and pick.reader == dealt.reader }
}

fn pick_for(register: Register, item: CopyId, reader: ReaderId) -> Pick {
  Pick {
    item,
    book: register.copies[item].book,
    reader,
    household: register.records.readers[reader].household,
  }
}

// Returns the copies aboard that a reader may have at this visit.
fn options(register: Register, reader: ReaderId, day: Date) -> List<Pick> {
  register
    .copies_where(
      item => item.place is :aboard
        and register.records.may_have(reader, item.book)
        and not register.records.readers[reader].has_declined(item.book, day)
    )
    .map(item => pick_for(register, item, reader))
}

fn Member.new(register: Register, id: ReaderId, day: Date) -> Member {
  reader = register.records.readers[id]
  packed = register.copies_where(
    item => item.place is :bagged(loan) and loan.reader == id and loan.day == day
  )
  unread = packed.map(item => register.copies[item].book).filter(book => not reader.had.has(book))
  last_read = last_read_by_language(reader, register.records.books)
  Member { id, appetite: reader.appetite, options: options(register, id, day), unread, last_read }
}

fn last_read_by_language(reader: Reader, catalog: Catalog) -> Map<Language, Int> {
  var latest = Map<Language, Int>()
  for book, days in reader.had {
    day = days.max()?.day_number() else continue
    edit so_far = latest.get_or_insert(catalog[book].language, day)
    so_far = max(so_far, day)
  }

  latest
}

fn Bag.has_unread(self) -> Bool { @members.any(member => not member.unread.is_empty()) }

fn Packer.new(register: Register, day: Date) -> Packer {
  claim result.picks.is_empty()

  records = register.records
  var bags = List<Bag>(), demand = Map<CopyId, Int>()
  for waiting in line(records, day) {
    if waiting.visit != day { continue }
    members = records.members(waiting.household).map(id => Member.new(register, id, day))
    for member in members {
      for pick in member.options { demand.get_or_insert(pick.item, 0) += 1 }
    }

    bags.push(Bag {
      household: waiting.household,
      members,
      titles: visits.titles_held(register, waiting.household),
    })
  }

  Packer { register, bags, demand }
}

fn Packer.is_repeat(self, pick: Pick) -> Bool { @register.records.has_had(pick.reader, pick.book) }

fn Packer.is_free(self, bag: Bag, pick: Pick) -> Bool {
  not @taken.has(pick.item) and not bag.titles.has(pick.book)
}

fn Packer.add(edit self, pick: Pick) {
  claim @picks == old @picks + [pick]
  claim every item: CopyId {
    @taken.has(item) == (item == pick.item or old @taken.has(item))
  }

  is_repeat = @is_repeat(pick)
  for edit bag in @bags {
    edit member = bag.members.first_where(it => it.id == pick.reader) else continue
    if not is_repeat { member.unread.push(pick.book) }
    bag.titles.add(pick.book)
  }

  @taken.add(pick.item)
  @picks.push(pick)
}

fn Packer.give_all(edit self, dealt: [DealtCopy], day: Date) {
  proved require @picks.is_empty()
  claim every it in dealt {
    @taken.has(it.item) and (it.visit != day or is_picked(it, @picks))
  }

  claim every pick in @picks {
    any it in dealt {
      it.item == pick.item and it.reader == pick.reader and it.visit == day
    }
  }

  for it in dealt {
    @give(pick_for(@register, it.item, it.reader), it.visit == day)
  }
}

// Packs a copy that has been dealt, or else keeps it aboard for its reader's next visit.
fn Packer.give(edit self, pick: Pick, is_on_trip: Bool) {
  claim @picks == if is_on_trip { old @picks + [pick] } else { old @picks }
  claim every item: CopyId {
    @taken.has(item) == (item == pick.item or old @taken.has(item))
  }

  if is_on_trip { return @add(pick) }
  @taken.add(pick.item)

  // That visit may be before this trip, and a second copy in this bag would cost a reservation the
  // one that's kept.
  if not @register.records.has_reserved(pick.reader, pick.book) { return }
  for edit bag in @bags {
    if bag.household == pick.household { bag.titles.add(pick.book) }
  }
}

spec fn adds_free_copies(before: Packer, after: Packer) -> Bool {
  (every item in before.taken { after.taken.has(item) })
    and (every pick in before.picks { after.picks.has(pick) })
    and every pick in after.picks { before.picks.has(pick) or not before.taken.has(pick.item) }
}

// Every household gets something before any gets a second book, and then so does every reader.
fn Packer.fill_up(edit self) {
  claim adds_free_copies(old self, self)

  served = @bags.filter_map(bag => if bag.has_unread() { bag.household } else { none })
  wishes = @wishes(member => member.unread.is_empty())
  for pick in first_books.choose(wishes, Set.of(served)) { @add(pick) }
  @add_repeats()
  most = @bags.flat_map(bag => bag.members.map(member => member.appetite)).max() else 0
  for size in 2..=most { @fill_to(size) }
}

// A repeat goes on top of the unread books, and never takes their place.
fn Packer.add_repeats(edit self) {
  claim adds_free_copies(old self, self)

  for i in 0..@bags.size {
    invariant adds_free_copies(old self, self)

    for member in copy @bags[i].members {
      invariant adds_free_copies(old self, self)

      for pick in member.options {
        invariant adds_free_copies(old self, self)

        if @is_repeat(pick) and @is_free(@bags[i], pick) { @add(pick) }
      }
    }
  }
}

// Goes round, adding one unread book to each bag, until no reader with room for `size` can get one.
fn Packer.fill_to(edit self, size: Int) {
  claim adds_free_copies(old self, self)

  loop {
    round =
      sharing.among_households(@wishes(member => member.unread.size < min(size, member.appetite)))
    if round.is_empty() { return }
    for pick in round { @add(pick) }
  }
}

// Returns the wishes of each reader who has room, bag by bag in the order of the line.
fn Packer.wishes(self, has_room: fn(Member) -> Bool) -> List<Pick> {
  claim every pick in result { not @taken.has(pick.item) }

  var wishes = List<Pick>()
  for bag in @bags {
    for member in bag.members {
      if has_room(member) { wishes.extend(@wishes_of(bag, member)) }
    }
  }

  wishes
}

// A reader's languages take turns. Within one, the next part of a series comes first, and then the
// books that fewest others on the trip could use.
fn Packer.wishes_of(self, bag: Bag, member: Member) -> List<Pick> {
  claim every pick in result { not @taken.has(pick.item) }

  books = @register.records.books
  member.options.filter(pick => @is_free(bag, pick) and not @is_repeat(pick)).sorted_by(pick => {
    book = books[pick.book]
    in_same_language = member.unread.count(id => books[id].language == book.language)
    is_sequel = book.part is some(part) and part.number > 1
    last_read = member.last_read.get(book.language) else Int.min_value()
    (in_same_language, last_read, not is_sequel, @demand[pick.item])
  })
}
