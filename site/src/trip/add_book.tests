import json
import test_tabs { BrowserTab, css }
import ../fixtures { bag, open, packed_village, village, village_records }
import ../rules/helpers { add_book, date, mark_had }
import ../rules/ids { HouseholdId }
import ../rules/register { Register }
import ../rules/worlds { world }

with test_tabs

const offered = "[role=option] .title"

test "only what the rules allow can be added by hand" {
  tab = open(village())
  tab.click("Add a book for Piera")
  expect tab.is_visible("Nothing unread that suits them is aboard.")
  tab.click("Cancel")

  tab.click("Add a book for Uulá")
  expect tab.texts(css(offered)) == ["Puásui", "Tullâ"]
  tab.type("Find a book", "tulla")
  tab.press("enter")
  expect bag(tab, "Aikio") == ["Tullâ"]
}

test "a repeat is offered only when the reader has asked" {
  tab = open(village())
  tab.click("Giđđa is aboard")
  tab.click("Add a book for Áile")
  expect tab.texts(css(offered)) == ["Geassi"]
  tab.click("Áile has asked to have one again")
  tab.click(css(offered, text: "Giđđa"))
  expect bag(tab, "Aikio") == ["Giđđa"] and tab.is_visible("Asked again")
}

test "a book that's added at the door is on loan at once" {
  tab = open(packed_village())
  tab.click("Hand over to Aikio")
  tab.click("Add a book for Uulá")
  tab.click(css(offered, text: "Tullâ"))
  tab.click("Mon Apr 5")
  expect tab.texts(css(".coming .title")) == ["Giđđa", "Geassi", "Puásui", "Tullâ"]
}

test "the list says whose turn a new title is" {
  var records = village_records()
  add_book(edit records, 5, is_new: true)
  tab = open(village(records))
  tab.click("Add a book for Piera")
  expect tab.texts(css("[role=option] .badge")) == ["Kept for Aikio, Mar 1"]
}

test "the list of repeats says whose turn a new title is" {
  var records = village_records()
  add_book(edit records, 5, is_new: true)
  mark_had(edit records, 1, [5])
  tab = open(village(records))
  tab.click("Add a book for Áile")
  tab.click("Áile has asked to have one again")
  expect tab.texts(css("[role=option] .badge")) == ["Kept for Feodoroff, Mar 1"]
}

test "on a past trip, the list says whose turn it is now" {
  var records = village_records()
  add_book(edit records, 5, is_new: true)
  tab = open(village(records), "/trips/2027-02-01")
  tab.click("Add a book for Piera")
  expect tab.texts(css("[role=option] .badge")) == ["Kept for Aikio, Mar 1"]
}

test "a double click on Aboard doesn't bring the next book aboard too" {
  tab = open(packed_village())
  tab.click("Hand over to Aikio")
  tab.click("Mon Apr 5")
  tab.double_click("Giđđa is aboard")
  expect tab.texts(css(".coming .title")) == ["Geassi", "Puásui"]
}

test "a repeat is still marked once it's been handed over" {
  tab = open(village())
  tab.click("Giđđa is aboard")
  tab.click("Add a book for Áile")
  tab.click("Áile has asked to have one again")
  tab.click(css(offered, text: "Giđđa"))
  tab.click("Hand over to Aikio")
  expect tab.texts(css(".portion .badge")) == ["Asked again"]
  tab.click("Mon Feb 1")
  expect bag(tab, "Aikio") == ["Giđđa"] and tab.count(css(".portion .badge")) == 0
}

// This is the next trip to stop 1 of a generated register, once the page's clock has started.
fn trip() -> Date { date("2027-03-09") }

fn households_with_a_turn(register: Register) -> List<HouseholdId> {
  turns.turns(register, trip(), date("2027-03-01"))
    .map(turn => register.records.readers[turn.reader].household)
}

fn try_each_unmarked_book(tab: BrowserTab, register: Register) {
  tab.store(:unsent, "register", json.encode(register))
  for id, reader in register.records.readers {
    if not register.records.bus_visits(id, trip()) { continue }
    tab.click("Add a book for {reader.name}")
    var unmarked = tab.texts(css("[role=option] .about:last-child .title"))
    tab.click("{reader.name} has asked to have one again")
    unmarked.extend(tab.texts(css("[role=option] .about:last-child .title")))
    tab.click("Cancel")

    for book, it in register.records.books {
      if not unmarked.has(it.title) { continue }
      var after = copy register
      if reader.had.has(book) {
        after.revise(trip(), (edit records) => edits.set_asked_again(edit records, id, book, true))
      }

      visits.put_in(edit after, book, id, trip())
      still_served = households_with_a_turn(after) + [reader.household]
      expect households_with_a_turn(register).all(household => still_served.has(household))
    }
  }
}

// The registers share a tab, since opening one takes far longer than trying a register.
test "no book that's offered without a mark costs another household its turn" {
  set_time_limit(3m)
  tab = open(village(), "/trips/{trip()}")
  for seed in 0..100 { try_each_unmarked_book(tab, world(u32(seed))) }
}
