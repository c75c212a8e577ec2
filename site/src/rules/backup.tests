import ./helpers { add_reader, stocked, trip_day, two_stops }
import ./copies { Place }
import ./ids { CopyId, HouseholdId }
import ./sample { sample }
import ./waiting { line }

test "a register reads back as it was written" {
  register = sample(trip_day())
  expect read_register(json.encode(register)) == register
}

test "other JSON isn't taken for an empty register" {
  for text in ["", `{}`, "[]", `{"name":"Ann"}`] { expect read_register(text) is none }
}

test "a register with a missing record or a wrong counter is refused" {
  var records = two_stops()
  add_reader(edit records, 1, household: 7)
  text = json.encode(stocked(records))
  expect read_register(text) is not none
  for (right, wrong) in [
    (`"household":7`, `"household":8`),
    (`"home":1`, `"home":3`),
    ("1000", "6"),
  ] {
    expect read_register(text.replace(right, wrong)) is none
  }
}

// The first version saved this. Copy 1001 is packed for a visit that's over, copy 1002 is packed
// for the next, and copy 1003 is lent.
const first_version = """
  \{"records":\{
    "stops":[[1,\{"name":"Njellim","weekday":2,"weeks":[2],"time":"10:00:00"}]],
    "households":[[1,\{"name":"Aikio","home":1,"outcomes":\{"2027-01-12":"handed_over"}}]],
    "readers":[[1,\{"name":"Áile","household":1,"had":[[3,["2027-01-12"]]],
      "skills":[\{"language":"north","easiest":"easy","hardest":"easy"}]}]],
    "books":[[1,\{"title":"Dolla","language":"north","level":"easy"}],
      [2,\{"title":"Beana","language":"north","level":"easy"}],
      [3,\{"title":"Fanas","language":"north","level":"easy"}]],
    "last_id":1003},
  "copies":[
    [1001,\{"book":1,"place":\{"bagged":\{"reader":1,"day":"2027-01-12","due":"2027-02-09"}}}],
    [1002,\{"book":2,"place":\{"bagged":\{"reader":1,"day":"2027-02-09","due":"2027-03-09"}}}],
    [1003,\{"book":3,"place":\{"lent":\{"reader":1,"day":"2027-01-12","due":"2027-02-09"}}}]]}
  """

test "a register from the first version is read, with a book that was left in a bag unpacked" {
  register = read_register(first_version) else panic("it's read")
  expect register.copies[CopyId(1001)].place == Place.aboard
  expect register.copies[CopyId(1002)].place is :bagged(_)
  expect register.copies[CopyId(1003)].place is :lent(_)
  expect read_register(json.encode(register)) == register
}

test "a book that's left in a bag is all that's forgiven, and only in the first version" {
  expect read_register(first_version.replace("2027-03-09", "2027-03-10")) is none
  expect read_register(first_version.replace(`"last_id":1003`, `"last_id":1002`)) is none
  expect read_register(first_version.replace(`{"records"`, `{"stet_version":2,"records"`)) is none
}

// The second version saved this, when it didn't yet keep missed turns.
const second_version = """
  \{"stet_version":2,"records":\{
    "stops":[[1,\{"name":"Njellim","weekday":2,"weeks":[2],"time":"10:00:00"}]],
    "households":[[1,\{"name":"Aikio","home":1,"outcomes":\{"2026-12-08":"nobody_home"}}]],
    "readers":[[1,\{"name":"Áile","household":1,
      "skills":[\{"language":"north","easiest":"easy","hardest":"easy"}]}]],
    "books":[[1,\{"title":"Ođđa","language":"north","level":"easy","arrived":"2026-12-01"}]],
    "last_id":1001},
  "copies":[[1001,\{"book":1}]]}
  """

test "a visit that was recorded before missed turns were kept costs nothing" {
  register = read_register(second_version) else panic("it's read")
  expect line(register.records, trip_day()).map(it => it.last_turn) == [none]
}

test "nobody in an older register is on a break" {
  for text in [first_version, second_version] {
    register = read_register(text) else panic("it's read")
    expect register.records.households.values().map(it => it.break_days) == [none]
  }
}

// The first version has a bag packed for February 9, and a lent book that's due that day.
test "a register is refused if a break ends before it starts, or covers a bag or a due date" {
  for (days, is_read) in [
    (`{"first":"2027-04-01"}`, true),
    (`{"first":"2027-04-01","last":"2027-04-01"}`, true),
    (`{"first":"2027-04-02","last":"2027-04-01"}`, false),
    (`{"last":"2027-04-01"}`, false),
    (`{"first":"2027-02-09","last":"2027-02-09"}`, false),
  ] {
    text = json.encode(read_register(first_version) else panic("it's read"))
    changed = text.replace(`"name":"Aikio"`, `"name":"Aikio","break_days":` + days)
    expect changed != text and (read_register(changed) is not none) == is_read
  }
}

test "a loan from before delays were kept keeps its date when the break is cleared" {
  on_break = `"name":"Aikio","break_days":{"first":"2027-01-13","last":"2027-01-31"}`
  var register =
    read_register(first_version.replace(`"name":"Aikio"`, on_break)) else panic("it's read")
  lent = copy register.copies[CopyId(1003)]
  register.revise(trip_day(), it => it.households[HouseholdId(1)].break_days = none)
  expect register.copies[CopyId(1003)] == lent
}
