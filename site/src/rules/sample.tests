import ./helpers { date }

test "the sample opens on a packed trip, whatever the date" {
  set_time_limit(2m)
  for today in date("2027-01-25").through(date("2027-02-01"))
      + [date("2028-02-29"), date("2027-07-04")] {
    register = sample(today)
    expect register.copies.count((_, item) => item.place is :bagged(loan) and loan.day == today)
      >= 6
    expect register.copies.any((_, item) => item.place is :lent(_))
  }
}
