// Which reservation gets a copy, and what that means for packing and renewing.
import test_tabs { BrowserTab, css, open_tab, wait }
import ../fixtures {
  bag, days_later, hamlet_records, hamlet_with_a_loan, kept, marks, open, piera, queue, reserve,
  reserved, restore, risten,
}
import ../rules/books { Part }
import ../rules/helpers { add_reader, date }
import ../rules/ids { BookId, ReaderId }

with test_tabs

fn expect_kept_for_risten(tab: BrowserTab) {
  expect tab.is_visible("Nothing to pack")
    and kept(tab) == ["Kept for a reservation", "Kept for Risten, Mar 10"]
  tab.click("Add a book for Piera")
  expect tab.texts(css("[role=option] .badge")) == ["Kept for Risten, Mar 10"]
  tab.click("Cancel")
}

test "a reserved book isn't renewed, and is kept for the first in its queue" {
  var tab = open(hamlet_with_a_loan(), "/households/3")
  reserve(tab, "Risten", "Giđđa")
  tab.click("Trip")
  reserve(tab, "Piera", "Giđđa")
  expect tab.texts(css("[aria-label=\"Aikio's bag\"] .coming .badge")) == ["Reserved"]
  tab.click("Renew Giđđa")
  expect tab.is_visible("Giđđa can't be renewed, since Risten Magga has reserved it.")
  expect tab.texts(css(".coming .note")) == ["Áile, due today"]

  tab.click("Giđđa is aboard")
  expect_kept_for_risten(tab)
  tab.reload()
  expect_kept_for_risten(tab)
  tab.click("Backups")
  tab.click("Download a backup")
  phone = open_tab("/", browser: "phone")
  restore(phone, tab.downloads()[0].body)
  phone.click("Replace it")
  expect_kept_for_risten(phone)
  phone.close()

  tab = days_later(tab, 9)
  tab.click("Pack the bags")
  expect bag(tab, "Magga") == ["Giđđa"] and marks(tab) == ["Reserved"]
  expect tab.is_visible("Due back Wed, Apr 14")
  tab.click("Hand over to Magga")
  expect queue(tab, "Giđđa") == ["Piera Feodoroff: Waiting for a copy"]
}

test "a reader whose visit is far off is passed over, and keeps their place" {
  tab = open(hamlet_with_a_loan(), "/stops")
  for day in ["Mar 10", "Apr 14"] { tab.click("Call off Áŋŋel on Wed, {day}") }
  tab.visit("/households/3")
  reserve(tab, "Risten", "Giđđa")
  tab.click("Trip")
  expect tab.count(css(".coming .badge")) == 0
  tab.click("Renew Giđđa")
  expect tab.texts(css(".coming .note")) == ["Áile, not due until Apr 5"]
  tab.click("Undo")

  reserve(tab, "Piera", "Giđđa")
  wait(1s)
  tab.click("Renew Giđđa")
  expect tab.is_visible("Giđđa can't be renewed, since Piera Feodoroff has reserved it.")
  tab.click("Giđđa is aboard")
  tab.click("Pack the bags")
  expect queue(tab, "Giđđa")
    == ["Risten Magga: Waiting for a visit within five weeks", "Piera Feodoroff: Packed for Mar 1"]
}

test "a reserved sequel waits for its first part, which suits at any level once it's reserved" {
  var records = hamlet_records(["Dálvi", "Geassi"])
  records.books[BookId(2)].level = :picture
  for number in 1..=2 {
    records.books[BookId(number + 1)].part = Part { series: "Jahki", number }
  }

  tab = open(hamlet_with_a_loan(records))
  reserve(tab, "Piera", "Geassi")
  expect tab.is_visible("Nothing to pack")
  expect queue(tab, "Geassi") == ["Piera Feodoroff: Waiting for part 1"]

  tab.click("Trip")
  reserve(tab, "Piera", "Dálvi")
  tab.click("Pack the bags")
  expect bag(tab, "Feodoroff") == ["Dálvi"] and marks(tab) == ["Reserved"] and kept(tab).is_empty()
  tab.click("Hand over to Feodoroff")
  expect bag(tab, "Feodoroff") == ["Dálvi"] and marks(tab).is_empty()
  expect tab.texts(css(".held .title")) == ["Geassi"]
    and kept(tab) == ["Kept for a reservation", "Kept for Piera, Apr 5"]

  tab.click("Undo")
  tab.click("Dálvi")
  tab.click("Cancel Dálvi for Piera Feodoroff")
  expect tab.texts(css(".place")) == ["On the shelf"]
}

test "a reservation doesn't jump the line for a new title, but picks who there gets the turn" {
  var records = hamlet_records(["Ođđa"])
  records.books[BookId(2)].arrived = date("2026-12-01")
  var tab = open(reserved([(risten, 2)], records))
  tab.click("Pack the bags")
  expect tab.texts(css(".portion:has(.title) h4")) == ["For Áile"] and marks(tab) == ["New"]
  expect queue(tab, "Ođđa") == ["Risten Magga: Waiting for a copy"]

  elle = ReaderId(6)
  add_reader(edit records, Int(elle), household: 1)
  records.readers[elle].name = "Elle"
  tab = open(reserved([(risten, 2), (elle, 2)], records))
  tab.click("Pack the bags")
  expect tab.texts(css(".portion:has(.title) h4")) == ["For Elle"]
  expect marks(tab) == ["New", "Reserved"]
}

fn packed_with(wishes: [(ReaderId, Int)]) -> BrowserTab {
  tab = open(reserved(wishes, hamlet_records(["Beana", "Dolla"])))
  tab.click("Pack the bags")
  tab
}

test "a reserved book counts toward a reader's books a visit" {
  tab = packed_with([(piera, 2)])
  expect bag(tab, "Feodoroff") == ["Beana"] and bag(tab, "Aikio") == ["Dolla"]
}

test "every reserved book goes in, and one that's taken out is free for another bag" {
  tab = packed_with([(piera, 2), (piera, 3)])
  expect bag(tab, "Feodoroff") == ["Beana", "Dolla"] and bag(tab, "Aikio").is_empty()
  tab.click("Take out Beana")
  tab.click("Top up the bags")
  expect bag(tab, "Feodoroff") == ["Dolla"] and bag(tab, "Aikio") == ["Beana"]
  expect queue(tab, "Beana")
    == ["Piera Feodoroff: Taken out for Mar 1, so waiting for a later visit"]
}

test "a copy that was packed before it was reserved stays in its bag" {
  tab = packed_with([])
  reserve(tab, "Piera", "Beana")
  expect bag(tab, "Aikio") == ["Beana"] and marks(tab).is_empty()
  expect tab.is_visible("The bags are packed")
}
