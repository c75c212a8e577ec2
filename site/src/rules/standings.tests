import ./helpers { stocked, trip_day }
import ./ids { CopyId, StopId }
import ./packing { pack_trip }
import ./queues { plain_deal, reserved_by, wanted }
import ./visits
import ./worlds { world }

fn standings(register: Register) -> List<Standing> {
  entries(register, wanted, kept.on_trip(register, trip_day(), trip_day()), trip_day())
    .map(entry => entry.standing)
}

test "each reservation says how it stands" {
  var register = stocked(reserved_by([2, 1, 3]))
  expect standings(register) == [:kept(trip_day()), :not_ready(:in_household), :no_copy]
  _ = pack_trip(edit register, trip_day(), trip_day())
  expect standings(register) == [:packed(trip_day()), :not_ready(:in_household), :no_copy]
  visits.take_out(edit register, CopyId(1004), trip_day())
  expect standings(register) == [:not_ready(:taken_out(trip_day())), :kept(trip_day()), :no_copy]

  var records = reserved_by([4])
  records.stops[StopId(2)].weeks = []
  expect standings(stocked(records)) == [:not_ready(:far_visit)]
  records.stops[StopId(2)].extra = [trip_day()]
  expect standings(stocked(records)) == [:not_ready(:no_due_date)]
}

// Which copies are promised is tested by packing their trips, in trip/kept.tests.
test "a reservation is shown as kept, or as short of a copy, as in a plain model" (seed: u32) {
  (register, day) = (world(seed), trip_day())
  copies = kept.on_trip(register, day, day)
  for book, _ in register.records.books {
    (served, without) = plain_deal(register, book, day, day)
    promises = copies.filter_map(it => it.promise).filter(it => it.book == book)
    for Entry { reader, standing } in entries(register, book, copies, day) {
      if promises.first_where(it => it.reader == reader) is some(promise) {
        expect standing == :kept(promise.visit)
      } else if served.any(it => it.0 == reader) {
        expect standing is :stays_aboard | :no_copy | :not_ready(:in_household)
      } else if without.has(reader) {
        expect standing is :no_copy
      } else {
        expect standing is :packed(_) | :not_ready(_)
      }
    }
  }
}
