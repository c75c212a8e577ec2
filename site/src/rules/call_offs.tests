import ./helpers { add_book, add_reader, date, stocked, trip_day, two_stops }
import ./households { Stay }
import ./ids { CopyId, HouseholdId, ReaderId }
import ./stops { Season }
import ./visits

const njellim = StopId(1)

// Two households each have a book that's due at Njellim on February 9. The second one spends March
// and April by the other stop.
fn two_books_due() -> Register {
  var records = two_stops()
  for id in 1..=2 {
    add_reader(edit records, id, household: id)
    add_book(edit records, id)
  }

  records.households[HouseholdId(2)].away = Stay {
    stop: StopId(2),
    season: Season { first: 3, last: 4 },
  }

  var register = stocked(records)
  for id in 1..=2 {
    register.pack(CopyId(1000 + id), ReaderId(id), trip_day())
    visits.finish(edit register, HouseholdId(id), trip_day(), :handed_over, trip_day())
  }

  register
}

fn due_dates(register: Register) -> List<Text> {
  register.copies.values().filter_map(item => item.loan()).map(loan => "{loan.due}")
}

test "each due date moves to that reader's first visit from today on" {
  for (today, first, second) in [
    ("2027-02-10", "2027-03-09", "2027-03-25"),
    ("2027-03-09", "2027-03-09", "2027-03-25"),
    ("2027-03-10", "2027-04-13", "2027-03-25"),
    ("2031-01-01", "2031-01-14", "2031-01-14"),
  ] {
    var register = two_books_due()
    call_off(edit register, njellim, date("2027-02-09"), date(today))
    expect due_dates(register) == [first, second]
  }
}

test "an earlier visit is refused if it was recorded, or nothing is waiting for it" {
  var register = two_books_due()
  (february, march, today) = (date("2027-02-09"), date("2027-03-09"), date("2027-03-10"))
  expect earlier_days(register, njellim, today) == [february]
  expect call_off(edit register, njellim, march, today) fails Refusal.nothing_left
  expect call_off(edit register, StopId(2), february, today) fails Refusal.nothing_left
  visits.finish(edit register, HouseholdId(2), february, :nobody_home, today)
  expect call_off(edit register, njellim, february, today) fails Refusal.visit_is_over
}

test "an earlier extra visit can be called off" {
  var register = two_books_due()
  (extra, today) = (date("2027-01-20"), date("2027-01-21"))
  register.revise(trip_day(), it => edits.set_served(edit it, njellim, extra, true))
  register.shelve(CopyId(1001))
  register.pack(CopyId(1001), ReaderId(2), extra)
  call_off(edit register, njellim, extra, today)
  expect register.copies[CopyId(1001)].place is :aboard
    and register.records == two_books_due().records
}
