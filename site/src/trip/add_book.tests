import json
import test_tabs { BrowserTab, css }
import ../fixtures {
  aile, bag, hamlet_records, open, packed_village, piera, queue, reserved, risten, today, village,
  village_records,
}
import ../rules/households { Break }
import ../rules/helpers { add_book, add_reader, date, mark_had }
import ../rules/ids { HouseholdId }
import ../rules/queues
import ../rules/register { Register }
import ../rules/turns
import ../rules/worlds { world }

with test_tabs

const offered = "[role=option] .title"

test "only what the rules allow can be added by hand" {
  tab = open(village())
  tab.click("Add a book for Piera")
  expect tab.is_visible("Nothing unread that suits them is aboard.")
  tab.click("Cancel")

  tab.click("Add a book for Uulá")
  expect tab.texts(css(offered)) == ["Puásui", "Tullâ"]
  tab.type("Find a book", "tulla")
  tab.press("enter")
  expect bag(tab, "Aikio") == ["Tullâ"]
}

test "a repeat is offered only when the reader has asked" {
  tab = open(village())
  tab.click("Giđđa is aboard")
  tab.click("Add a book for Áile")
  expect tab.texts(css(offered)) == ["Geassi"]
  tab.click("Áile has asked to have one again")
  tab.click(css(offered, text: "Giđđa"))
  expect bag(tab, "Aikio") == ["Giđđa"] and tab.is_visible("Asked again")
}

test "a book that's added at the door is on loan at once" {
  tab = open(packed_village())
  tab.click("Hand over to Aikio")
  tab.click("Add a book for Uulá")
  tab.click(css(offered, text: "Tullâ"))
  tab.click("Mon Apr 5")
  expect tab.texts(css(".coming .title")) == ["Giđđa", "Geassi", "Puásui", "Tullâ"]
}

test "the list says whose turn a new title is" {
  var records = village_records()
  add_book(edit records, 5, is_new: true)
  tab = open(village(records))
  tab.click("Add a book for Piera")
  expect tab.texts(css("[role=option] .badge")) == ["Kept for Aikio, Mar 1"]
}

test "the list of repeats says whose turn a new title is" {
  var records = village_records()
  add_book(edit records, 5, is_new: true)
  mark_had(edit records, 1, [5])
  tab = open(village(records))
  tab.click("Add a book for Áile")
  tab.click("Áile has asked to have one again")
  expect tab.texts(css("[role=option] .badge")) == ["Kept for Feodoroff, Mar 1"]
}

test "on a past trip, the list says whose turn it is now" {
  var records = village_records()
  add_book(edit records, 5, is_new: true)
  tab = open(village(records), "/trips/2027-02-01")
  tab.click("Add a book for Piera")
  expect tab.texts(css("[role=option] .badge")) == ["Kept for Aikio, Mar 1"]
}

test "a double click on Aboard doesn't bring the next book aboard too" {
  tab = open(packed_village())
  tab.click("Hand over to Aikio")
  tab.click("Mon Apr 5")
  tab.double_click("Giđđa is aboard")
  expect tab.texts(css(".coming .title")) == ["Geassi", "Puásui"]
}

test "a repeat is still marked once it's been handed over" {
  tab = open(village())
  tab.click("Giđđa is aboard")
  tab.click("Add a book for Áile")
  tab.click("Áile has asked to have one again")
  tab.click(css(offered, text: "Giđđa"))
  tab.click("Hand over to Aikio")
  expect tab.texts(css(".portion .badge")) == ["Asked again"]
  tab.click("Mon Feb 1")
  expect bag(tab, "Aikio") == ["Giđđa"] and tab.count(css(".portion .badge")) == 0
}

test "a reservation can be overruled, and the list names the one that would lose its copy" {
  var register = reserved([(aile, 2), (risten, 2)], hamlet_records(["Beana"]))
  register.add_copy(BookId(2))
  tab = open(register)
  tab.click("Add a book for Áile")
  expect tab.texts(css(offered)) == ["Beana"] and tab.count(css("[role=option] .badge")) == 0
  tab.click("Cancel")
  tab.click("Add a book for Piera")
  expect tab.texts(css("[role=option] .badge")) == ["Kept for Risten, Mar 10"]
  tab.click(css(offered, text: "Beana"))
  expect bag(tab, "Feodoroff") == ["Beana"]
  expect queue(tab, "Beana") == ["Áile Aikio: Kept for Mar 1", "Risten Magga: Waiting for a copy"]
}

test "the list names a reservation in the same household, even with a copy to spare" {
  var records = hamlet_records(["Beana"])
  add_reader(edit records, 6, household: 2)
  records.readers[ReaderId(6)].name = "Risten"
  var register = reserved([(ReaderId(6), 2)], records)
  register.add_copy(BookId(2))
  tab = open(register)
  tab.click("Add a book for Piera")
  expect tab.texts(css("[role=option] .badge")) == ["Kept for Risten Feodoroff, Mar 1"]
}

test "nothing is offered if a break leaves no day for it to be due, and the bag says so" {
  var records = village_records()
  records.households[HouseholdId(2)].break_days = Break { first: date("2027-03-02") }
  tab = open(village(records))
  tab.click("Giđđa is aboard")
  reason = "Nothing can be lent, since there's no visit at which it could be due."
  expect tab.texts(css("[aria-label=\"Feodoroff's bag\"] .gap")) == [reason, reason]
  tab.click("Add a book for Piera")
  expect tab.count(css("[role=option]")) == 0 and tab.has_text(css("dialog"), reason)
}

// This is the next trip to stop 1 of a generated register, once the page's clock has started.
fn trip() -> Date { date("2027-03-09") }

fn households_with_a_turn(register: Register) -> List<HouseholdId> {
  turns.turns(register, trip(), today())
    .map(turn => register.records.readers[turn.reader].household)
}

fn readers_with_a_copy(register: Register, book: BookId) -> List<ReaderId> {
  for_turns = turns.turns(register, trip(), today())
  (for_turns + queues.deal_title(register, book, for_turns, trip(), today()))
    .filter(it => it.book == book and register.records.has_reserved(it.reader, book))
    .map(it => it.reader)
}

fn try_each_unmarked_book(tab: BrowserTab, register: Register) {
  tab.store(:unsent, "register", json.encode(register))
  for id, reader in register.records.readers {
    if not register.records.bus_visits(id, trip()) { continue }
    tab.click("Add a book for {reader.name}")
    var unmarked = tab.texts(css("[role=option] .about:last-child .title"))
    tab.click("{reader.name} has asked to have one again")
    unmarked.extend(tab.texts(css("[role=option] .about:last-child .title")))
    tab.click("Cancel")

    for book, it in register.records.books {
      if not unmarked.has(it.title) { continue }
      var after = copy register
      if reader.had.has(book) {
        after.revise(trip(), (edit records) => edits.set_asked_again(edit records, id, book, true))
      }

      visits.put_in(edit after, book, id, trip())
      still_served = households_with_a_turn(after) + [reader.household]
      expect households_with_a_turn(register).all(household => still_served.has(household))
      still_kept = readers_with_a_copy(after, book) + [id]
      expect readers_with_a_copy(register, book).all(other => still_kept.has(other))
    }
  }
}

// The registers share a tab, since opening one takes far longer than trying a register.
test "no book that's offered without a mark costs anyone else a turn or a reserved copy" {
  set_time_limit(5m)
  tab = open(village(), "/trips/{trip()}")
  for seed in 0..100 { try_each_unmarked_book(tab, world(u32(seed))) }
}
