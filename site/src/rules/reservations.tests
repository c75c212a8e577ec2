import ./backup { read_register }
import ./books { Book, Part }
import ./edits
import ./helpers { add_book, add_reader, date, mark_had, stocked, trip_day, two_stops }
import ./ids { CopyId, HouseholdId }
import ./outlook { outlook }
import ./upsets { Ending, endings }
import ./visits

const ann = ReaderId(1)
const bo = ReaderId(2)
const wanted = BookId(1)
const its_copy = CopyId(1001)

// Ann and Bo live apart, and read easy North Sámi. Book 2 is too hard for them, book 7 is in Inari
// Sámi, and Ann has had book 8.
fn neighbors() -> Records {
  var records = two_stops()
  for id in 1..=2 { add_reader(edit records, id, household: id) }
  for id in 1..=8 { add_book(edit records, id) }
  records.books[BookId(2)].level = :fluent
  records.books[BookId(7)].language = :inari
  mark_had(edit records, 1, [8])
  records
}

// Bo has reserved the book, and then Ann has.
fn reserved(book: BookId = wanted) -> Register {
  var register = stocked(neighbors())
  for id in [bo, ann] {
    register.revise(trip_day(), it => reserve(edit it, id, book, trip_day()))
  }

  register
}

test "a queue is in the order made, even within a day" {
  expect queue(reserved().records, wanted) == [bo, ann]
  expect queue(reserved().records, BookId(2)).is_empty()
}

test "a reservation is for an unread title in their language, once, and five at most" {
  var records = neighbors()
  expect reserve(edit records, ann, BookId(7), trip_day()) fails Refusal.other_language
  expect reserve(edit records, ann, BookId(8), trip_day()) fails Refusal.already_had
  expect reserve(edit records, ann, BookId(9), trip_day()) fails Refusal.gone
  for id in 1..=5 { reserve(edit records, ann, BookId(id), trip_day()) }
  expect reserve(edit records, ann, wanted, trip_day()) fails Refusal.reserved_twice
  expect reserve(edit records, ann, BookId(6), trip_day()) fails Refusal.too_many
  expect reserve(edit records, bo, BookId(6), trip_day()) succeeds
}

test "a reserved title suits at any level, but not out of its series' order" {
  expect not neighbors().may_have(ann, BookId(2))
  var records = copy reserved(BookId(2)).records
  expect records.may_have(ann, BookId(2))
  records.books[BookId(2)].part = Part { series: "Fox", number: 2 }
  expect not records.may_have(ann, BookId(2))
}

test "the forecast ignores reservations" {
  expect outlook(reserved(BookId(2)), trip_day()) == outlook(stocked(neighbors()), trip_day())
}

test "cancelling shelves the reader's own packed copy, and nobody else's" {
  var register = reserved()
  register.pack(its_copy, ann, trip_day())
  cancel(edit register, bo, wanted, trip_day())
  expect register.copies[its_copy].place is :bagged(_) and queue(register.records, wanted) == [ann]
  expect cancel(edit register, bo, wanted, trip_day()) fails Refusal.gone
  cancel(edit register, ann, wanted, trip_day())
  expect register.copies[its_copy].place is :aboard and queue(register.records, wanted).is_empty()
}

test "a reservation ends when the reader gets the title, from a bag or at the door" {
  var register = reserved()
  register.pack(its_copy, bo, trip_day())
  expect queue(register.records, wanted) == [bo, ann]
  register.lend(its_copy)
  expect queue(register.records, wanted) == [ann]
  register.shelve(its_copy)
  register.lend_at_door(its_copy, ann, trip_day())
  expect queue(register.records, wanted).is_empty()
}

fn queue_after(change: fn(edit Records) fails Refusal) -> List<ReaderId> {
  var register = reserved()
  register.revise(trip_day(), change)
  queue(register.records, wanted)
}

test "a past loan or a removal ends a reservation" {
  expect queue_after(it => edits.add_past_loan(edit it, bo, wanted, none, trip_day())) == [ann]
  expect queue_after(it => edits.remove_reader(edit it, bo)) == [ann]
  expect queue_after(it => edits.remove_household(edit it, HouseholdId(1))) == [bo]

  var register = reserved()
  edits.remove_book(edit register, wanted, trip_day())
  expect queue(register.records, wanted).is_empty()
}

test "an edit of the reader or the book ends a reservation only by its language" {
  (reader, book) = (copy neighbors().readers[bo], copy neighbors().books[wanted])
  var inari_reader = copy reader
  inari_reader.skills[0].language = :inari
  expect queue_after(it => _ = edits.save_reader(edit it, bo, inari_reader)) == [ann]
  renamed = Reader { ..reader, name: "Boaz" }
  expect queue_after(it => _ = edits.save_reader(edit it, bo, renamed)) == [bo, ann]

  (in_inari, harder) = (Book { ..book, language: :inari }, Book { ..book, level: :fluent })
  expect queue_after(it => _ = edits.save_book(edit it, wanted, in_inari, trip_day())).is_empty()
  expect queue_after(it => _ = edits.save_book(edit it, wanted, harder, trip_day())) == [bo, ann]
}

test "reservations are read back, unless one breaks a rule" {
  text = json.encode(reserved())
  expect read_register(text) == reserved()
  for book in [7, 8, 9] {
    expect read_register(text.replace(`"reservations":[[1,`, "\"reservations\":[[{book},")) is none
  }

  expect read_register(text.replace(`"number":1010`, `"number":1011`)) is none
}

const visit_days: List<Text> = ["2027-01-12", "2027-02-09", "2027-03-09"]

// Packs the book for Bo on one of those visits, and finds nobody home.
fn miss(edit register: Register, visit: Int) {
  day = date(visit_days[visit])
  register.pack(its_copy, bo, day)
  visits.finish(edit register, HouseholdId(2), day, :nobody_home, day)
}

fn came_after_all(edit register: Register, visit: Int) {
  visits.reopen(edit register, HouseholdId(2), date(visit_days[visit]), date("2027-03-09"))
}

fn missed_twice() -> Register {
  var register = reserved()
  for visit in 0..2 { miss(edit register, visit) }
  register
}

test "a miss sends a reservation to the back, a second ends it, and each can be taken back" {
  var register = reserved()
  miss(edit register, 0)
  expect queue(register.records, wanted) == [ann, bo]
  miss(edit register, 1)
  expect queue(register.records, wanted) == [ann] and not register.records.has_reserved(bo, wanted)
  expect read_register(json.encode(register)) == register

  for order in [[0, 1], [1, 0]] {
    register = missed_twice()
    came_after_all(edit register, order[0])
    expect queue(register.records, wanted) == [ann, bo]
    came_after_all(edit register, order[1])
    expect register.records.readers == reserved().records.readers
  }
}

test "a miss costs only the reservations that had a copy in that bag" {
  var register = reserved()
  register.pack(its_copy, bo, date("2027-02-09"))
  register.pack(CopyId(1003), bo, trip_day())
  visits.finish(edit register, HouseholdId(2), trip_day(), :nobody_home, trip_day())
  expect register.records.readers == reserved().records.readers
}

test "two reservations that are missed in one bag keep their order" {
  var register = reserved()
  register.add_copy(wanted)
  register.revise(trip_day(), it => {
    it.readers[ann].household = HouseholdId(2)
    add_reader(edit it, 3, household: 1)
    reserve(edit it, ReaderId(3), wanted, trip_day())
  })

  visits.put_in(edit register, wanted, ann, trip_day())
  visits.put_in(edit register, wanted, bo, trip_day())
  visits.finish(edit register, HouseholdId(2), trip_day(), :nobody_home, trip_day())
  expect queue(register.records, wanted) == [ReaderId(3), bo, ann]
}

test "a miss is taken back at its own household, even if the reader has moved" {
  var register = reserved()
  miss(edit register, 0)
  register.revise(trip_day(), it => it.readers[bo].household = HouseholdId(1))
  visits.finish(edit register, HouseholdId(1), trip_day(), :nobody_home, trip_day())
  visits.reopen(edit register, HouseholdId(1), trip_day(), trip_day())
  expect queue(register.records, wanted) == [ann, bo]
  came_after_all(edit register, 0)
  expect queue(register.records, wanted) == [bo, ann]
}

// Returns Bo's reservations, if that's changed between his second miss and its being taken back.
fn brought_back_after(change: fn(edit Records) fails Refusal) -> Map<BookId, Reservation> {
  var register = missed_twice()
  register.revise(trip_day(), change)
  came_after_all(edit register, 1)
  register.records.readers[bo].reservations
}

test "an ended reservation comes back in place of a newer one, but never against a rule" {
  as_it_was = brought_back_after(_ => {})
  expect as_it_was.has(wanted)
  expect brought_back_after(it => reserve(edit it, bo, wanted, date("2027-02-09"))) == as_it_was
  expect brought_back_after(it => edits.add_past_loan(edit it, bo, wanted, none, trip_day()))
    .is_empty()

  var inari_reader = copy neighbors().readers[bo]
  inari_reader.skills[0].language = :inari
  expect brought_back_after(it => _ = edits.save_reader(edit it, bo, inari_reader)).is_empty()
  five = brought_back_after(it => {
    for id in 2..=6 { reserve(edit it, bo, BookId(id), trip_day()) }
  })

  expect five.size == 5 and not five.has(wanted)
}

test "the librarian is told of a reservation that can't come back, but not of one that's cancelled" {
  var before = missed_twice()
  for id in 2..=6 {
    before.revise(trip_day(), it => reserve(edit it, bo, BookId(id), trip_day()))
  }

  var after = copy before
  came_after_all(edit after, 1)
  expect endings(before.records, after.records)
    == [Ending { reader: bo, book: wanted, cause: :no_room }]

  before = missed_twice()
  before.revise(trip_day(), it => reserve(edit it, bo, wanted, trip_day()))
  after = copy before
  cancel(edit after, bo, wanted, trip_day())
  expect endings(before.records, after.records).is_empty()
  came_after_all(edit after, 1)
  expect queue(after.records, wanted) == [ann]
}
