// Wherever the page says that a copy is kept for someone on a day, that's who gets it that day.
import json
import random
import test_tabs { BrowserTab, css }
import time { Date }
import ../fixtures {
  aile, bag, hamlet_records, hamlet_with_a_loan, kept, open, piera, queue, reserve, reserved,
  risten, today,
}
import ../rules/edits
import ../rules/helpers { add_reader, date, mark_had }
import ../rules/households { Break }
import ../rules/ids { BookId, CopyId, HouseholdId, ReaderId, StopId }
import ../rules/packing { pack_trip }
import ../rules/records { Records }
import ../rules/register { Register }
import ../rules/visits
import ../rules/worlds { after, pick, world }

with test_tabs

// Returns the title and the note of each row that has a note.
fn notes(tab: BrowserTab, row: Str, note: Str) -> List<(Text, Text)> {
  (titles, texts) = (tab.texts(css("{row}:has({note}) .title")), tab.texts(css("{row} {note}")))
  List.filled_by(titles.size, i => (titles[i], texts[i]))
}

// Ođđa is new, and Risten is the only one of the three who hasn't had it.
fn new_to_risten_alone() -> Records {
  var records = hamlet_records(["Ođđa"])
  records.books[BookId(2)].arrived = date("2026-12-01")
  for reader in [aile, piera] { mark_had(edit records, Int(reader), [2]) }
  records
}

test "a reserved turn is the household's on the trip, and the reader's in the list to add by hand" {
  var records = new_to_risten_alone()
  add_reader(edit records, 6, household: 1)
  records.readers[ReaderId(6)].name = "Elle"
  tab = open(reserved([(risten, 2)], records))
  tab.click("Giđđa is aboard")
  expect kept(tab) == ["Kept for their turn", "Kept for Magga, Mar 10"]
  expect tab.texts(css("aside .title")) == ["Ođđa"]

  tab.click("Add a book for Elle")
  expect tab.texts(css("[role=option] .title")) == ["Giđđa", "Ođđa"]
  expect notes(tab, "[role=option]", ".badge") == [("Ođđa", "Kept for Risten, Mar 10")]
  tab.click("Cancel")
  expect queue(tab, "Ođđa") == ["Risten Magga: Kept for Mar 10"]
}

test "a turn is listed above a reservation, and one reader gets both" {
  tab = open(reserved([(risten, 1)], new_to_risten_alone()))
  tab.click("Giđđa is aboard")
  expect tab.is_visible("Nothing to pack") and tab.texts(css("aside .title")) == ["Ođđa", "Giđđa"]
  expect kept(tab) == [
    "Kept for their turn", "Kept for Magga, Mar 10",
    "Kept for a reservation", "Kept for Risten, Mar 10",
  ]

  for button in ["Wed Mar 10", "Pack the bags"] { tab.click(button) }
  expect bag(tab, "Magga") == ["Giđđa", "Ođđa"]
  expect notes(tab, ".portion li", ".badge") == [("Giđđa", "Reserved"), ("Ođđa", "New")]
}

test "a reader who shares a name is told apart by their household" {
  var records = hamlet_records()
  records.readers[risten].name = "Piera"
  tab = open(reserved([(risten, 1)], records))
  tab.click("Giđđa is aboard")
  expect kept(tab) == ["Kept for a reservation", "Kept for Piera Magga, Mar 10"]
  tab.click(css("[aria-label=\"Feodoroff's bag\"] [aria-label=\"Add a book for Piera\"]"))
  expect notes(tab, "[role=option]", ".badge") == [("Giđđa", "Kept for Piera Magga, Mar 10")]
}

test "a new title that comes back mid-trip is shown as kept for the household that will get it" {
  var records = hamlet_records(["Ođđa"])
  records.books[BookId(2)].arrived = date("2026-12-01")
  var register = reserved([(risten, 2)], records)
  register.pack(CopyId(1002), piera, date("2027-02-01"))
  visits.finish(edit register, HouseholdId(2), date("2027-02-01"), :handed_over, date("2027-02-01"))

  tab = open(register)
  for button in ["Giđđa is aboard", "Hand over to Aikio", "Ođđa is aboard"] { tab.click(button) }
  for day in ["2027-03-01", "2027-03-10"] {
    tab.visit("/trips/{day}")
    expect kept(tab) == ["Kept for their turn", "Kept for Aikio, Apr 5"]
  }

  tab.click("Add a book for Risten")
  expect tab.texts(css("[role=option] .badge")) == ["Kept for Aikio, Apr 5"]
  tab.click("Cancel")
  expect queue(tab, "Ođđa") == ["Risten Magga: Waiting for a copy"]
  tab.visit("/trips/2027-04-05")
  tab.click("Pack the bags")
  expect bag(tab, "Aikio") == ["Ođđa"]
}

test "a copy is shown as kept for a reservation that will be ready by the time it would go out" {
  var records = hamlet_records()
  for (household, first, last) in [
    (3, "2027-03-02", "2027-03-31"), (2, "2027-03-01", "2027-03-01"),
  ] {
    records.households[HouseholdId(household)].break_days = Break {
      first: date(first),
      last: date(last),
    }
  }

  tab = open(reserved([(risten, 1), (piera, 1)], records))
  tab.click("Giđđa is aboard")
  for day in ["2027-03-01", "2027-04-05"] {
    tab.visit("/trips/{day}")
    expect kept(tab) == ["Kept for a reservation", "Kept for Risten, Apr 14"]
  }

  expect queue(tab, "Giđđa")
    == ["Risten Magga: Kept for Apr 14", "Piera Feodoroff: Waiting for a copy"]
  tab.visit("/trips/2027-04-14")
  tab.click("Pack the bags")
  expect bag(tab, "Magga") == ["Giđđa"]
}

test "a copy only stays aboard if its title won't be new by the visit that it's waiting for" {
  var records = hamlet_records(["Ođđa"])
  records.books[BookId(2)].arrived = date("2026-03-05")
  mark_had(edit records, Int(aile), [2])
  mark_had(edit records, Int(piera), [2])
  tab = open(hamlet_with_a_loan(records))
  expect kept(tab) == ["Not for this trip", "Stays aboard"]

  // Once it's reserved, she gets it either way.
  tab.visit("/households/3")
  reserve(tab, "Risten", "Ođđa")
  tab.click("Trip")
  expect kept(tab) == ["Kept for their turn", "Kept for Magga, Mar 10"]
}

// Once today has gone by, Piera's next visit is April 5, for which the book wasn't taken out.
test "a copy only stays aboard if who gets it depends on when that trip is packed" {
  var records = hamlet_records()
  add_reader(edit records, 6, household: 4, at_stop: 2)
  tab = open(reserved([(piera, 1), (risten, 1)], records))
  for button in ["Giđđa is aboard", "Pack the bags", "Take out Giđđa"] { tab.click(button) }
  expect kept(tab) == ["Not for this trip", "Stays aboard"]
  expect queue(tab, "Giđđa")[1] == "Risten Magga: A copy stays aboard"
  tab.visit("/trips/2027-03-10")
  tab.click("Add a book for Reader 6")
  expect tab.texts(css("[role=option] .badge")) == ["Wanted on this trip"]
  tab.click("Cancel")

  tab.click("Trip")
  tab.click("Hand over to Feodoroff")
  expect kept(tab) == ["Kept for a reservation", "Kept for Piera, Apr 5"]
}

test "two copies that change hands are shown as kept for two households" {
  var records = hamlet_records(["Ođđa"])
  add_reader(edit records, 6, household: 4, at_stop: 2)
  records.books[BookId(2)].arrived = date("2026-12-01")
  var register = hamlet_with_a_loan(records)
  register.add_copy(BookId(2))
  visits.finish(edit register, HouseholdId(1), today(), :handed_over, today())
  visits.finish(edit register, HouseholdId(2), today(), :handed_over, today())
  expect kept(open(register))
    == ["Kept for their turn", "Kept for Aikio, Apr 5", "Kept for Feodoroff, Apr 5"]
}

// The bus is part of the way round stop 1 today, and some households are about to take a break. So
// who is within reach, or has been visited, differs from one trip to the next.
fn mid_trip(seed: u32) -> Register {
  var rng = random.new(seed), register = world(seed)
  register.revise(today(), it => edits.set_served(edit it, StopId(1), today(), true))
  for id, household in copy register.records.households {
    if rng.below(2) == 0 and household.is_visited(register.records.stops, today()) {
      visits.finish(edit register, id, today(), :handed_over, today())
    }

    if rng.below(2) == 0 {
      days = Break { first: after(today(), 1), last: after(today(), pick(edit rng, [10, 30, 50])) }
      register.revise(today(), it => it.households[id].break_days = days)
    }
  }

  register
}

// Packs the trip that a note such as "Kept for House 3, Mar 9" names, both today and on the day.
// Returns how many such notes there were. Each comes with its book's title.
fn expect_promises_kept(register: Register, notes: [(Text, Text)]) -> Int {
  records = register.records
  var promises = 0
  for (title, note) in notes {
    (name, some(on)) = (note.strip_prefix("Kept for ") else continue).cut_text(", ")
      else panic("it names someone and a day")
    (month, some(number)) = on.cut(' ') else panic("it's a day of this year")
    at = ["Mar", "Apr", "May", "Jun", "Jul"].find(month) else panic("it's within a few months")
    day = date("2027-0{at + 3}-{number.pad_start(2, fill: '0')}")
    for packed_on in [today(), day] {
      var packed = copy register
      _ = pack_trip(edit packed, day, packed_on)
      got = packed.copies.values().filter_map(item => {
        :bagged(loan) = item.place else return none
        is_it = loan.day == day and records.books[item.book].title == title
        if is_it { records.full_name(records.readers[loan.reader]) } else { none }
      })

      expect got.any(full_name => full_name.contains(name))
    }

    promises += 1
  }

  promises
}

// Shows each of many registers at that address. They share a tab, since opening one is slow.
fn try_worlds(address: Str, count: Int, read_notes: fn(BrowserTab) -> List<(Text, Text)>) {
  tab = open(hamlet_with_a_loan(), address)
  var promises = 0
  for seed in 0..count {
    register = mid_trip(u32(seed))
    tab.store(:unsent, "register", json.encode(register))
    promises += expect_promises_kept(register, read_notes(tab))
  }

  expect promises >= 20
  tab.close()
}

test "each copy that a trip shows as kept is packed for them on that day" {
  set_time_limit(5m)
  for day in ["2027-03-01", "2027-03-25", "2027-05-11"] {
    try_worlds("/trips/{day}", 100, tab => notes(tab, "aside li", ".note"))
  }
}

test "each copy that the list to add by hand marks as kept is packed for them on that day" {
  set_time_limit(5m)
  try_worlds("/trips/2027-03-01", 100, tab => {
    buttons = [1, 2, 3, 4, 5, 6, 7].map(id => "Add a book for Reader {id}")
    tab.click(buttons.first_where(button => tab.count(button) > 0) else return [])
    found = notes(tab, "[role=option]", ".badge")
    tab.click("Cancel")
    found
  })
}

test "each reservation that's shown as kept is packed for its reader on that day" {
  set_time_limit(5m)
  for book in 1..=2 {
    try_worlds("/books/{book}", 150, tab => {
      (names, standings) = (tab.texts(css(".queue a")), tab.texts(css(".queue small")))
      List.filled_by(names.size, i => {
        standing = standings[i].cut_text(" · ").1 else ""
        ("Book {book}", standing.replace("Kept for ", "Kept for {names[i]}, "))
      })
    })
  }
}
