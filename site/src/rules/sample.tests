import ./helpers { add_book, date, stocked, trip_day, two_stops }
import ./ids { BookId }

test "the sample opens on a packed trip, whatever the date" {
  set_time_limit(2m)
  for today in date("2027-01-25").through(date("2027-02-01"))
      + [date("2028-02-29"), date("2027-07-04")] {
    register = sample(today)
    expect register.copies.count((_, item) => item.place is :bagged(loan) and loan.day == today)
      >= 6
    expect register.copies.any((_, item) => item.place is :lent(_))
  }
}

// The monthly stop is far from the depot, and the weekly one could pass the book round by itself.
test "one new copy reaches every household in turn, however seldom the bus calls" {
  var records = two_stops()
  records.stops[StopId(1)].weeks = [1, 2, 3, 4]
  for id in 1..=4 {
    helpers.add_reader(edit records, id, household: id, at_stop: if id == 2 { 2 } else { 1 })
  }

  add_book(edit records, 1, is_new: true)
  var register = stocked(records)
  for day in trip_day().through(date("2027-06-30")) { drive(edit register, day) }

  expect register.records.readers.values().map(reader => "{reader.had[BookId(1)][0]}")
    == ["2027-01-12", "2027-02-25", "2027-04-06", "2027-05-04"]
}

test "half a year of trips gives nobody a book twice, or a series out of order" {
  today = date("2027-03-05")
  var register = sample(today)
  for day in today.through(date("2027-09-05")) { drive(edit register, day) }

  books = register.records.books
  for _, reader in register.records.readers {
    expect reader.had.size >= 2
    for id, days in reader.had {
      expect days.size == 1 and reader.skills.any(skill => skill.language == books[id].language)
      part = books[id].part else continue
      earlier = reader.had.count(
        (other, lent_on) => books[other].part?.series == part.series and lent_on[0] < days[0]
      )
      expect earlier == part.number - 1
    }
  }
}
