import ./helpers { add_reader, stocked, trip_day, two_stops }
import ./sample { sample }

test "a register reads back as it was written" {
  register = sample(trip_day())
  expect read_register(json.encode(register)) == register
}

test "other JSON isn't taken for an empty register" {
  for text in ["", `{}`, "[]", `{"name":"Ann"}`] { expect read_register(text) is none }
}

test "a register with a missing record or a wrong counter is refused" {
  var records = two_stops()
  add_reader(edit records, 1, household: 7)
  text = json.encode(stocked(records))
  expect read_register(text) is not none
  for (right, wrong) in [
    (`"household":7`, `"household":8`),
    (`"home":1`, `"home":3`),
    ("1000", "6"),
  ] {
    expect read_register(text.replace(right, wrong)) is none
  }
}
