// Chooses what goes in each bag. This only proposes, and Register.pack decides.
import time { Date }
import ./books { Catalog }
import ./ids { BookId, CopyId, ReaderId }
import ./languages { Language }
import ./queues
import ./readers { Reader }
import ./register { Register }
import ./sharing
import ./turns
import ./visits

pub data Pick { item: CopyId, reader: ReaderId }

// A reader on this trip. `options` are the copies aboard that they may have, and `unread` are the
// books that are in their bag so far, apart from repeats. `last_read` has the number of the day
// when they last got a book in each language.
type Member {
  id: ReaderId,
  appetite: Int,
  options: List<CopyId>,
  unread: List<BookId>,
  last_read: Map<Language, Int>,
}

// `titles` are those that are in the bag or at home, so that a household never holds two of one.
type Bag { members: List<Member>, titles: Set<BookId> }

type Packer {
  register: read Register,
  bags: List<Bag>,
  // How many of the trip's readers could have each copy.
  demand: Map<CopyId, Int> = Map(),
  taken: Set<CopyId> = Set(),
  picks: List<Pick> = [],
}

// Fills the bags for the trip on `day`, and returns how many books it added.
pub fn pack_trip(edit register: Register, day: Date, today: Date) -> Int {
  claim identical(register.records, old register.records)

  // It takes only what's on the shelf, so no return is counted on, and no other bag is robbed.
  claim every id, was in old register.copies {
    was.place is :aboard or register.copies.get(id) == was
  }

  picks = plan(register, day, today)
  for pick in picks { register.pack(pick.item, pick.reader, day) }
  picks.size
}

// Returns what could be added to the bags. What's in them already stays there.
pub fn plan(register: Register, day: Date, today: Date) -> List<Pick> {
  var packer = Packer.new(register, day)
  dealt = turns.turns(register, day, today)
  for turn in dealt {
    packer.give(Pick { item: turn.item, reader: turn.reader }, turn.visit == day)
  }

  for hold in queues.holds(register, dealt, day, today) {
    packer.give(Pick { item: hold.item, reader: hold.reader }, hold.visit == day)
  }

  // Every household gets something before any gets a second book, and then so does every reader.
  _ = packer.add_round((bag, _) => bag.members.all(member => member.unread.is_empty()))
  packer.fill_to(1)
  packer.add_repeats()
  most = packer.bags.flat_map(bag => bag.members.map(member => member.appetite)).max() else 0
  for size in 2..=most { packer.fill_to(size) }
  packer.picks
}

// Returns the copies aboard that a reader may have at this visit.
fn options(register: Register, reader: ReaderId, day: Date) -> List<CopyId> {
  register.copies_where(
    item => item.place is :aboard
      and register.records.may_have(reader, item.book)
      and not register.records.readers[reader].has_declined(item.book, day)
  )
}

fn Member.new(register: Register, id: ReaderId, day: Date) -> Member {
  reader = register.records.readers[id]
  packed = register.copies_where(
    item => item.place is :bagged(loan) and loan.reader == id and loan.day == day
  )
  unread = packed.map(item => register.copies[item].book).filter(book => not reader.had.has(book))
  last_read = last_read_by_language(reader, register.records.books)
  Member { id, appetite: reader.appetite, options: options(register, id, day), unread, last_read }
}

fn last_read_by_language(reader: Reader, catalog: Catalog) -> Map<Language, Int> {
  var latest = Map<Language, Int>()
  for book, days in reader.had {
    day = days.max()?.day_number() else continue
    edit so_far = latest.get_or_insert(catalog[book].language, day)
    so_far = max(so_far, day)
  }

  latest
}

fn Packer.new(register: Register, day: Date) -> Packer {
  records = register.records
  var bags = List<Bag>(), demand = Map<CopyId, Int>()
  for waiting in turns.line(records, day) {
    if waiting.visit != day { continue }
    members = records.members(waiting.household).map(id => Member.new(register, id, day))
    for item in members.flat_map(member => member.options) { demand.get_or_insert(item, 0) += 1 }
    bags.push(Bag { members, titles: visits.titles_held(register, waiting.household) })
  }

  Packer { register, bags, demand }
}

fn Packer.book_of(self, item: CopyId) -> BookId { @register.copies[item].book }

fn Packer.is_repeat(self, pick: Pick) -> Bool {
  @register.records.has_had(pick.reader, @book_of(pick.item))
}

fn Packer.is_free(self, bag: Bag, item: CopyId) -> Bool {
  not @taken.has(item) and not bag.titles.has(@book_of(item))
}

fn Packer.add(edit self, pick: Pick) {
  (book, is_repeat) = (@book_of(pick.item), @is_repeat(pick))
  for edit bag in @bags {
    edit member = bag.members.first_where(it => it.id == pick.reader) else continue
    if not is_repeat { member.unread.push(book) }
    bag.titles.add(book)
  }

  @taken.add(pick.item)
  @picks.push(pick)
}

// Packs a copy that has been dealt, or else keeps it aboard for its reader's next visit.
fn Packer.give(edit self, pick: Pick, is_on_trip: Bool) {
  if is_on_trip { return @add(pick) }
  @taken.add(pick.item)

  // That visit may be before this trip, and a second copy in this bag would cost a reservation the
  // one that's kept.
  book = @book_of(pick.item)
  if not @register.records.has_reserved(pick.reader, book) { return }
  for edit bag in @bags {
    if bag.members.any(it => it.id == pick.reader) { bag.titles.add(book) }
  }
}

// A repeat goes on top of the unread books, and never takes their place.
fn Packer.add_repeats(edit self) {
  for i in 0..@bags.size {
    for member in copy @bags[i].members {
      for item in member.options {
        pick = Pick { item, reader: member.id }
        if @is_repeat(pick) and @is_free(@bags[i], item) { @add(pick) }
      }
    }
  }
}

fn Packer.fill_to(edit self, size: Int) {
  while @add_round((_, member) => member.unread.size < min(size, member.appetite)) {}
}

// Adds at most one unread book to each bag, and returns whether there was any to add.
fn Packer.add_round(edit self, has_room: fn(Bag, Member) -> Bool) -> Bool {
  wishes = @bags.map(
    bag => bag.members
      .filter(member => has_room(bag, member))
      .flat_map(member => @wishes_of(bag, member))
  )
  shares = sharing.spread(wishes.map(picks => picks.map(pick => pick.item)))
  for i, share in shares {
    if wishes[i].first_where(pick => pick.item == share) is some(pick) { @add(pick) }
  }

  shares.any(share => share is not none)
}

// A reader's languages take turns. Within one, the next part of a series comes first, and then the
// books that fewest others on the trip could use.
fn Packer.wishes_of(self, bag: Bag, member: Member) -> List<Pick> {
  books = @register.records.books
  member.options
    .map(item => Pick { item, reader: member.id })
    .filter(pick => @is_free(bag, pick.item) and not @is_repeat(pick))
    .sorted_by(pick => {
      book = books[@book_of(pick.item)]
      in_same_language = member.unread.count(id => books[id].language == book.language)
      is_sequel = book.part is some(part) and part.number > 1
      last_read = member.last_read.get(book.language) else Int.min_value()
      (in_same_language, last_read, not is_sequel, @demand[pick.item])
    })
}
