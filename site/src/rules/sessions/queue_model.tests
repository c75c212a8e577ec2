// A plain diary of reservations, from which each title's queue follows.
import time { Date }
import ../ids { BookId, HouseholdId, ReaderId }
import ../records { Records }
import ../register { Register }
import ../reservations
import ../worlds { reads }
import ./steps { Step, Subject }

// A reservation is known by its place in `made`. The queues are found by replaying what has
// happened, and a "Nobody home" that's taken back is struck out.
pub type Happening = made(Int) | ended(Int) | missed(HouseholdId, Date, List<Int>)

pub data Diary { made: List<(ReaderId, BookId)> = [], happenings: List<Happening> = [] }

pub fn diary_of(records: Records) -> Diary {
  var diary = Diary {}
  for book, _ in records.books {
    for reader in reservations.queue(records, book) { diary.add(reader, book) }
  }

  diary
}

fn Diary.add(edit self, reader: ReaderId, book: BookId) {
  @happenings.push(:made(@made.size))
  @made.push((reader, book))
}

// Returns the reservations that stand, in the order of their queues.
fn Diary.replay(self) -> List<Int> {
  var line = List<Int>(), warned = List<Int>()
  for happening in @happenings {
    match happening {
      :made(id) => line.push(id)
      :ended(id) => line.retain(other => other != id)
      :missed(_, _, ids) => {
        to_back = line.filter(id => ids.has(id) and not warned.has(id))
        line = line.filter(id => not ids.has(id)) + to_back
        warned.extend(to_back)
      }
    }
  }

  line
}

pub fn Diary.note(edit self, step: Step, subject: Subject, before: Register, now: Register) {
  Subject { reader, household, book, day, .. } = subject
  if step is :reserve { @add(reader, book) }
  if step is :reopen { @strike_out(household, day) }
  if step is :nobody_home {
    in_bag = before.copies.values().filter_map(item => {
      :bagged(loan) = item.place else return none
      is_in = loan.day == day and before.records.lives_in(loan.reader, household)
      if is_in { (loan.reader, item.book) } else { none }
    })

    missed = @replay().filter(id => in_bag.has(@made[id]))
    @happenings.push(:missed(household, day, missed))
  }

  for id, (who, what) in copy @made {
    is_over = not reads(now.records, who, what)
      or now.records.has_had(who, what)
      or step is :cancel and (who, what) == (reader, book)
    if is_over and not @happenings.has(:ended(id)) { @happenings.push(:ended(id)) }
  }
}

fn Diary.strike_out(edit self, household: HouseholdId, day: Date) {
  var standing = @replay()
  @happenings.retain(it => not (it is :missed(at, on, _) and (at, on) == (household, day)))
  for id in @replay().filter(it => not standing.has(it)) {
    if standing.first_where(other => @made[other] == @made[id]) is some(newer) {
      @happenings.push(:ended(newer))
    } else if standing.count(other => @made[other].0 == @made[id].0) == 5 {
      @happenings.push(:ended(id))
    } else {
      standing.push(id)
    }
  }
}

pub fn Diary.expect_queues(self, records: Records) {
  standing = @replay().map(id => @made[id])
  for book, _ in records.books {
    expect reservations.queue(records, book) == standing.filter(it => it.1 == book).map(it => it.0)
  }
}
