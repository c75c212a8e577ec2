// Reads a register that was saved in the browser or in a file, where it may have been damaged.
import json
import ./register { Register }

// Reading tests the claim on Register, so a file can't bring in a bag or a due date that's wrong.
pub fn read_register(text: Str) -> Register? {
  register = try json.try_decode<Register>(text)
  if has_no_loose_ends(register) and has_no_future_ids(register) { register } else { none }
}

fn has_no_loose_ends(register: Register) -> Bool {
  records = register.records
  register.copies.all((_, item) => records.books.has(item.book))
    and records.readers.all(
      (_, reader) => records.households.has(reader.household)
        and reader.had.all((book, _) => records.books.has(book))
    )
    and records.households.all(
      (_, household) => records.stops.has(household.home)
        and records.stops.has(household.away?.stop else household.home)
    )
}

// A record that's added later would take the place of one whose id hasn't been given out yet.
fn has_no_future_ids(register: Register) -> Bool {
  records = register.records
  last = records.last_id
  register.copies.all((id, _) => Int(id) <= last)
    and records.books.all((id, _) => Int(id) <= last)
    and records.readers.all((id, _) => Int(id) <= last)
    and records.households.all((id, _) => Int(id) <= last)
    and records.stops.all((id, _) => Int(id) <= last)
}
