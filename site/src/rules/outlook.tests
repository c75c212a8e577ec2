import ./helpers { add_book, add_reader, date, mark_had, stocked, trip_day, two_stops }
import ./ids { CopyId, HouseholdId }
import ./records { Records }

// The visits are on January 12, February 9, March 9, April 13 and May 11.
fn one_reader(books: Int, languages: [Language] = [:north]) -> Records {
  var records = two_stops()
  add_reader(edit records, 1, household: 1, languages: languages, appetite: 2)
  for book in 1..=books { add_book(edit records, book) }
  records
}

fn summary(register: Register, today: Date = trip_day()) -> List<Text> {
  outlook(register, today).map(it => {
    last = it.last_visit.map(day => "{day}") else "-"
    "{it.skill.language.name} {it.had} had, {it.left} left, {last}, {it.supply.name}"
  })
}

test "running low means getting the last book within 90 days" {
  expect summary(stocked(one_reader(6))) == ["north 0 had, 6 left, 2027-03-09, running_low"]
  expect summary(stocked(one_reader(7))) == ["north 0 had, 7 left, 2027-04-13, enough"]
  expect summary(stocked(one_reader(6)), date("2027-01-13"))
    == ["north 0 had, 6 left, 2027-04-13, running_low"]
  expect summary(stocked(one_reader(40))) == ["north 0 had, 40 left, -, enough"]
}

test "plenty in one language doesn't hide an empty shelf in another" {
  expect summary(stocked(one_reader(40, [:north, :skolt])))
    == ["skolt 0 had, 0 left, -, used_up", "north 0 had, 40 left, -, enough"]
}

test "a book isn't left if it's been had, is too hard or has no copy" {
  var records = one_reader(4)
  mark_had(edit records, 1, [1])
  records.books[BookId(2)].level = :fluent
  var register = stocked(records)
  register.withdraw(CopyId(1003))
  expect summary(register) == ["north 1 had, 1 left, 2027-01-12, running_low"]
}

test "a visit that's over isn't counted" {
  var records = one_reader(1)
  records.households[HouseholdId(1)].outcomes[trip_day()] = :nobody_home
  expect summary(stocked(records)) == ["north 0 had, 1 left, 2027-02-09, running_low"]
}

test "a series takes a visit for each part, and ends at a gap" {
  var records = one_reader(0)
  for number in [5, 4, 2, 1] {
    add_book(edit records, number, part: Part { series: "Fox", number })
  }

  add_book(edit records, 3, language: :lule, part: Part { series: "Fox", number: 3 })
  mark_had(edit records, 1, [3])
  expect summary(stocked(records)) == ["north 0 had, 2 left, 2027-02-09, running_low"]
  expect outlook(stocked(records), trip_day())[0].gaps == [Part { series: "Fox", number: 3 }]
}
