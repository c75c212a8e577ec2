// The cases of the ticket that asked for reservations, played through the page.
import test_tabs { BrowserTab, css, open_tab, wait }
import ../fixtures {
  bag, days_later, hamlet_records, hamlet_with_a_loan, kept, open, piera, queue, reserve, reserved,
  restore, risten,
}
import ../rules/books { Part }
import ../rules/helpers { add_reader, date }
import ../rules/ids { BookId, ReaderId }

with test_tabs

fn marks(tab: BrowserTab) -> List<Text> { tab.texts(css(".portion .badge")) }

fn expect_kept_for_risten(tab: BrowserTab) {
  expect tab.is_visible("Nothing to pack")
    and kept(tab) == ["Kept for a reservation", "Kept for Risten, Mar 10"]
  tab.click("Add a book for Piera")
  expect tab.texts(css("[role=option] .badge")) == ["Kept for Risten, Mar 10"]
  tab.click("Cancel")
}

test "a reserved book isn't renewed, and is kept for the first in its queue" {
  var tab = open(hamlet_with_a_loan(), "/households/3")
  reserve(tab, "Risten", "Giđđa")
  tab.click("Trip")
  reserve(tab, "Piera", "Giđđa")
  expect tab.texts(css("[aria-label=\"Aikio's bag\"] .coming .badge")) == ["Reserved"]
  tab.click("Renew Giđđa")
  expect tab.is_visible("Giđđa can't be renewed, since Risten Magga has reserved it.")
  expect tab.texts(css(".coming .note")) == ["Áile, due today"]

  tab.click("Giđđa is aboard")
  expect_kept_for_risten(tab)
  tab.reload()
  expect_kept_for_risten(tab)
  tab.click("Backups")
  tab.click("Download a backup")
  phone = open_tab("/", browser: "phone")
  restore(phone, tab.downloads()[0].body)
  phone.click("Replace it")
  expect_kept_for_risten(phone)
  phone.close()

  tab = days_later(tab, 9)
  tab.click("Pack the bags")
  expect bag(tab, "Magga") == ["Giđđa"] and marks(tab) == ["Reserved"]
  expect tab.is_visible("Due back Wed, Apr 14")
  tab.click("Hand over to Magga")
  expect queue(tab, "Giđđa") == ["Piera Feodoroff: Waiting for a copy"]
}

test "a reader whose visit is far off is passed over, and keeps their place" {
  tab = open(hamlet_with_a_loan(), "/stops")
  for day in ["Mar 10", "Apr 14"] { tab.click("Call off Áŋŋel on Wed, {day}") }
  tab.visit("/households/3")
  reserve(tab, "Risten", "Giđđa")
  tab.click("Trip")
  expect tab.count(css(".coming .badge")) == 0
  tab.click("Renew Giđđa")
  expect tab.texts(css(".coming .note")) == ["Áile, not due until Apr 5"]
  tab.click("Undo")

  reserve(tab, "Piera", "Giđđa")
  wait(1s)
  tab.click("Renew Giđđa")
  expect tab.is_visible("Giđđa can't be renewed, since Piera Feodoroff has reserved it.")
  tab.click("Giđđa is aboard")
  tab.click("Pack the bags")
  expect queue(tab, "Giđđa")
    == ["Risten Magga: Waiting for a visit within five weeks", "Piera Feodoroff: Packed for Mar 1"]
}

test "a reserved sequel waits for its first part, which suits at any level once it's reserved" {
  var records = hamlet_records(["Dálvi", "Geassi"])
  records.books[BookId(2)].level = :picture
  for number in 1..=2 {
    records.books[BookId(number + 1)].part = Part { series: "Jahki", number }
  }

  tab = open(hamlet_with_a_loan(records))
  reserve(tab, "Piera", "Geassi")
  expect tab.is_visible("Nothing to pack")
  expect queue(tab, "Geassi") == ["Piera Feodoroff: Waiting for part 1"]

  tab.click("Trip")
  reserve(tab, "Piera", "Dálvi")
  tab.click("Pack the bags")
  expect bag(tab, "Feodoroff") == ["Dálvi"] and marks(tab) == ["Reserved"] and kept(tab).is_empty()
  tab.click("Hand over to Feodoroff")
  expect bag(tab, "Feodoroff") == ["Dálvi"] and marks(tab).is_empty()
  expect tab.texts(css(".held .title")) == ["Geassi"]
    and kept(tab) == ["Kept for a reservation", "Kept for Piera, Apr 5"]

  tab.click("Undo")
  tab.click("Dálvi")
  tab.click("Cancel Dálvi for Piera Feodoroff")
  expect tab.texts(css(".place")) == ["On the shelf"]
}

test "a reservation doesn't jump the line for a new title, but picks who there gets the turn" {
  var records = hamlet_records(["Ođđa"])
  records.books[BookId(2)].arrived = date("2026-12-01")
  var tab = open(reserved([(risten, 2)], records))
  tab.click("Pack the bags")
  expect tab.texts(css(".portion:has(.title) h4")) == ["For Áile"] and marks(tab) == ["New"]
  expect queue(tab, "Ođđa") == ["Risten Magga: Waiting for a copy"]

  elle = ReaderId(6)
  add_reader(edit records, Int(elle), household: 1)
  records.readers[elle].name = "Elle"
  tab = open(reserved([(risten, 2), (elle, 2)], records))
  tab.click("Pack the bags")
  expect tab.texts(css(".portion:has(.title) h4")) == ["For Elle"]
  expect marks(tab) == ["New", "Reserved"]
}

fn packed_with(wishes: [(ReaderId, Int)]) -> BrowserTab {
  tab = open(reserved(wishes, hamlet_records(["Beana", "Dolla"])))
  tab.click("Pack the bags")
  tab
}

test "a reserved book counts toward a reader's books a visit" {
  tab = packed_with([(piera, 2)])
  expect bag(tab, "Feodoroff") == ["Beana"] and bag(tab, "Aikio") == ["Dolla"]
}

test "every reserved book goes in, and one that's taken out is free for another bag" {
  tab = packed_with([(piera, 2), (piera, 3)])
  expect bag(tab, "Feodoroff") == ["Beana", "Dolla"] and bag(tab, "Aikio").is_empty()
  tab.click("Take out Beana")
  tab.click("Top up the bags")
  expect bag(tab, "Feodoroff") == ["Dolla"] and bag(tab, "Aikio") == ["Beana"]
  expect queue(tab, "Beana")
    == ["Piera Feodoroff: Taken out for Mar 1, so waiting for a later visit"]
}

test "a copy that was packed before it was reserved stays in its bag" {
  tab = packed_with([])
  reserve(tab, "Piera", "Beana")
  expect bag(tab, "Aikio") == ["Beana"] and marks(tab).is_empty()
  expect tab.is_visible("The bags are packed")
}

test "nobody home costs a reservation its place, but coming after all or a call-off doesn't" {
  tab = open(reserved([(piera, 1), (risten, 1)]))
  tab.click("Giđđa is aboard")
  tab.click("Pack the bags")
  expect bag(tab, "Feodoroff") == ["Giđđa"]
  tab.click("Nobody home at Feodoroff")
  expect kept(tab) == ["Kept for a reservation", "Kept for Risten, Mar 10"]
  expect queue(tab, "Giđđa")
    == ["Risten Magga: Kept for Mar 10", "Piera Feodoroff: Waiting for a copy"]

  tab.click("Trip")
  tab.click("They came after all")
  tab.click("Pack the bags")
  expect queue(tab, "Giđđa")
    == ["Piera Feodoroff: Packed for Mar 1", "Risten Magga: Waiting for a copy"]

  tab.click("Stops")
  tab.click("Call off Njellim on Mon, Mar 1")
  expect queue(tab, "Giđđa")
    == ["Piera Feodoroff: Kept for Apr 5", "Risten Magga: Waiting for a copy"]
  tab.visit("/trips/2027-03-10")
  expect kept(tab) == ["Kept for a reservation", "Kept for Piera, Apr 5"]
}

test "a reservation ends the second time that nobody is home, unless they come after all" {
  var tab = open(reserved([(piera, 1)]))
  for button in ["Giđđa is aboard", "Pack the bags", "Nobody home at Feodoroff", "Wed Mar 10"] {
    tab.click(button)
  }

  expect kept(tab) == ["Kept for a reservation", "Kept for Piera, Apr 5"]
    and tab.is_visible("Nothing to pack")
  expect not tab.has_text(css(".toasts"), "has ended")

  tab = days_later(tab, 35)
  tab.click("Pack the bags")
  expect bag(tab, "Feodoroff") == ["Giđđa"]
  tab.click("Nobody home at Feodoroff")
  expect tab.is_visible(
    "Piera Feodoroff's reservation of Giđđa has ended, since nobody was home for it a second time."
  )
  expect queue(tab, "Giđđa").is_empty()
  tab.visit("/")
  tab.click("They came after all")
  expect queue(tab, "Giđđa") == ["Piera Feodoroff: Kept for Apr 5"]

  tab.click("Undo")
  tab.visit("/trips/2027-04-14")
  tab.click("Pack the bags")
  expect bag(tab, "Magga") == ["Giđđa"]
}

test "a change of language ends a reservation and says so, and a past loan ends one too" {
  tab = open(reserved([(piera, 1), (risten, 1)]), "/households/2")
  tab.click("Edit Piera")
  tab.type("Language 1", "inari")
  tab.click("Save")
  expect tab.is_visible(
    "Piera Feodoroff's reservation of Giđđa has ended, since it's no longer in a language that they read."
  )
  expect queue(tab, "Giđđa") == ["Risten Magga: Waiting for a copy"]
  tab.click("Undo")
  expect tab.texts(css(".queue a")) == ["Piera Feodoroff", "Risten Magga"]

  tab.click("Piera Feodoroff")
  tab.click("Record past loans for Piera")
  tab.click(css("[role=option] .title", text: "Giđđa"))
  tab.click("Done")
  expect queue(tab, "Giđđa") == ["Risten Magga: Waiting for a copy"]
}
