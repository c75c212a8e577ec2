import ./books { Part }
import ./helpers { add_reader, date, mark_had, stocked, stop, trip_day, two_stops }
import ./ids { CopyId }

const ann = ReaderId(1)

// Ann has had book 1, which begins a series. Nobody has had book 2.
fn known() -> Records {
  var records = two_stops()
  add_reader(edit records, 1, household: 1)
  helpers.add_book(edit records, 1, part: Part { series: "Čakča", number: 1 })
  helpers.add_book(edit records, 2)
  mark_had(edit records, 1, [1])
  records
}

test "a name is trimmed, and can't be blank or taken" {
  var records = known()
  expect save_stop(edit records, none, stop(" \u{a0}", 1, [1])) fails Refusal.no_name
  expect save_stop(edit records, none, stop("áŋŋel", 1, [1])) fails Refusal.name_taken
  expect save_stop(edit records, none, stop("Leammi", 1, [])) fails Refusal.no_weeks
  id = save_stop(edit records, none, stop(" Leammi ", 1, [3, 1]))
  expect records.stops[id] == stop("Leammi", 1, [1, 3])
}

test "saving a form keeps what isn't on it" {
  var records = known()
  form = Reader { ..records.readers[ann], name: "Ánne", had: Map() }
  _ = save_reader(edit records, ann, form)
  expect records.readers[ann].name == "Ánne" and records.has_had(ann, BookId(1))

  set_served(edit records, StopId(1), trip_day(), false)
  _ = save_stop(edit records, StopId(1), stop("Njellim", 2, [2, 4]))
  expect not records.bus_visits(ann, trip_day()) and records.bus_visits(ann, date("2027-01-26"))
}

test "a record that has been removed isn't brought back by an open form" {
  var records = known()
  form = copy records.readers[ann]
  remove_reader(edit records, ann)
  expect save_reader(edit records, ann, form) fails Refusal.gone
}

test "calling a visit off and on again leaves no trace" {
  var records = known()
  for is_served in [false, true] { set_served(edit records, StopId(1), trip_day(), is_served) }
  for is_served in [true, false] {
    set_served(edit records, StopId(1), date("2027-01-13"), is_served)
  }

  expect records == known()
}

test "a series is found however it's typed, and has each part once" {
  var records = known()
  sequel = Book {
    title: "Next",
    language: :north,
    level: :easy,
    part: Part { series: "čakča ", number: 2 },
  }

  id = save_book(edit records, none, sequel, trip_day())
  expect records.may_have(ann, id)
  expect save_book(
    edit records,
    none,
    Book { ..sequel, title: "Other" },
    trip_day(),
  ) fails Refusal.part_taken
}

test "a book is entered once in each language" {
  var records = known()
  twin = Book { title: "BOOK 2", language: :north, level: :picture }
  expect save_book(edit records, none, twin, trip_day()) fails Refusal.book_exists
  _ = save_book(edit records, none, Book { ..twin, language: :lule }, trip_day())
}

test "nothing is removed while something depends on it" {
  var register = stocked(known())
  today = trip_day()
  expect register.revise(today, it => remove_stop(edit it, StopId(1))) fails Refusal.stop_in_use
  expect remove_book(edit register, BookId(1), today) fails Refusal.book_in_use

  register.pack(CopyId(1002), ann, today)
  register.lend(CopyId(1002))
  expect register.revise(
    today,
    it => remove_household(edit it, HouseholdId(1)),
  ) fails Refusal.strands_a_loan(_)
  expect register.revise(
    today,
    it => mark_unread(edit it, ann, BookId(2)),
  ) fails Refusal.still_on_loan
}

// Ann has had books 1 and 2, and has asked for both again. So has Bo, who lives with her.
fn two_histories() -> Records {
  var records = known()
  add_reader(edit records, 2, household: 1)
  for reader in 1..=2 {
    mark_had(edit records, reader, [1, 2], days: [date("2026-11-10")])
    records.readers[ReaderId(reader)].asked_again = [BookId(1), BookId(2)]
  }

  records
}

test "marking a book as unread forgets that book, for that reader" {
  var records = two_histories(), expected = two_histories()
  mark_unread(edit records, ann, BookId(1))
  _ = expected.readers[ann].had.swap_remove(BookId(1))
  expected.readers[ann].asked_again = [BookId(2)]
  expect records == expected
}

test "a loan adds its day, and uses up one request" {
  var register = stocked(two_histories()), expected = copy register.records
  register.pack(CopyId(1001), ann, trip_day())
  register.lend(CopyId(1001))
  expected.readers[ann].had[BookId(1)] = [date("2026-11-10"), trip_day()]
  expected.readers[ann].repeats[BookId(1)] = [trip_day()]
  expected.readers[ann].asked_again = [BookId(2)]
  expect register.records == expected
}

test "a past loan can't be in the future" {
  var records = known()
  expect add_past_loan(
    edit records,
    ann,
    BookId(2),
    date("2027-01-13"),
    trip_day(),
  ) fails Refusal.not_past
}

test "saving a household keeps a visit that was recorded while its form was open" {
  var records = known()
  form = copy records.households[HouseholdId(1)]
  records.households[HouseholdId(1)].outcomes[trip_day()] = :handed_over
  _ = save_household(edit records, HouseholdId(1), form)
  expect records.households[HouseholdId(1)].outcomes.has(trip_day())
}

test "saving a stop keeps a visit that was added while its form was open" {
  var records = known()
  form = copy records.stops[StopId(1)]
  set_served(edit records, StopId(1), date("2027-01-13"), true)
  _ = save_stop(edit records, StopId(1), form)
  expect records.bus_visits(ann, date("2027-01-13"))
}

test "a visit that has been made can't be called off" {
  var records = known()
  records.households[HouseholdId(1)].outcomes[trip_day()] = :handed_over
  expect set_served(edit records, StopId(1), trip_day(), false) fails Refusal.visit_is_over
}

test "two readers may share a name, unless they share a household" {
  var records = known()
  add_reader(edit records, 2, household: 2)
  namesake = copy records.readers[ann]
  expect save_reader(edit records, none, namesake) fails Refusal.name_taken
  expect save_reader(edit records, none, Reader { ..namesake, household: HouseholdId(2) }) succeeds
}

test "a book is added with its copies, and takes only those when it's removed" {
  var register = stocked(known())
  add_book(edit register, Book { title: "Dolla", language: :north, level: :easy }, 3, trip_day())
  expect register.copies.values().map(item => Int(item.book)) == [1, 2, 1003, 1003, 1003]
  remove_book(edit register, BookId(1003), trip_day())
  expect register.copies == stocked(known()).copies and register.records.books == known().books
}
