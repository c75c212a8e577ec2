import test_tabs { BrowserTab, css, open_tab, wait }
import ../fixtures {
  bag, hamlet, open, packed_village, restore, village, village_records, village_with_a_new_title,
  waiting_list,
}
import ../rules/helpers { add_book }

with test_tabs

test "a return goes into a later bag only once it's aboard" {
  tab = open(village())
  expect tab.is_visible("2 books from the shelves can go in the bags.")
  tab.click("Pack the bags")
  expect bag(tab, "Aikio") == ["Geassi", "Puásui"] and bag(tab, "Feodoroff").is_empty()
  expect tab.texts(css(".gap"))
    == ["The library has nothing unread that suits.", "Nothing suitable is free just now."]
  expect tab.texts(css(".coming .note")) == ["Áile, due today"]

  tab.click("Giđđa is aboard")
  tab.click("Top up the bags")
  expect bag(tab, "Feodoroff") == ["Giđđa"] and tab.is_visible("The bags are packed")
}

test "handing over moves the bus on, and lasts through a reload" {
  tab = open(packed_village())
  expect tab.count(css(".landscape .done")) == 0
  tab.double_click("Hand over to Aikio")
  tab.click("Hand over to Feodoroff")
  tab.reload()
  expect tab.texts(css(".bag footer")) == ["Handed over", "Visited"]
  expect tab.is_visible("2 books went out.") and tab.count(css(".landscape .done")) == 1

  tab.click("Mon Apr 5")
  expect tab.texts(css(".coming .note"))
    == ["Áile, due today", "Áile, due Apr 5", "Uulá, due Apr 5"]
  expect not tab.is_visible("Hand over to Aikio")
}

test "a bag that nobody takes is unpacked, and can be packed again" {
  tab = open(packed_village())
  tab.click("Nobody home at Aikio")
  expect bag(tab, "Aikio").is_empty() and tab.has_text(css(".summary"), "· 0 books packed")
  tab.click("They came after all")
  tab.click("Pack the bags")
  expect bag(tab, "Aikio") == ["Geassi", "Puásui"]
}

test "a book that's taken out makes room for another, and Undo brings it back" {
  tab = open(packed_village())
  tab.click("Take out Puásui")
  tab.click("Top up the bags")
  expect bag(tab, "Aikio") == ["Geassi", "Tullâ"]
  for _ in 0..2 { tab.click("Undo") }
  expect bag(tab, "Aikio") == ["Geassi", "Puásui"] and tab.is_disabled("Undo")
  tab.click("Redo")
  expect bag(tab, "Aikio") == ["Geassi"]
}

test "a renewal moves the due date to the next visit" {
  tab = open(village())
  tab.click("Renew Giđđa")
  expect tab.texts(css(".coming .note")) == ["Áile, not due until Apr 5"]
}

test "a double tap renews a book once" {
  tab = open(village())
  tab.double_click("Renew Giđđa")
  expect tab.texts(css(".coming .note")) == ["Áile, not due until Apr 5"]
  wait(1s)
  tab.press("enter")
  expect tab.texts(css(".coming .note")) == ["Áile, not due until May 3"]
}

test "bags that were never handed over are pointed out the next day" {
  tab = open(packed_village())
  wait(16h)
  tab.click("Mon, Mar 1")
  expect tab.texts(css(".late")) == ["Áile, overdue since Mar 1"]
  tab.click("Hand over to Aikio")
  tab.click("Trip")
  expect not tab.is_visible("Mon, Mar 1")
}

test "a new title is kept for the household whose turn it is" {
  var records = village_records()
  add_book(edit records, 5, is_new: true)
  add_book(edit records, 6, is_new: true)
  add_book(edit records, 7, is_new: true)
  tab = open(village(records))
  tab.click("Pack the bags")
  expect bag(tab, "Aikio") == ["Book 5", "Puásui"] and bag(tab, "Feodoroff") == ["Book 6"]
  expect tab.texts(css(".kept .title")) == ["Book 7"]
  expect tab.texts(css(".kept .note")) == ["Kept for Magga, Mar 10"]
}

test "a button that's only an icon says what it does" {
  tab = open(village())
  tab.hover("Renew Giđđa")
  wait(1s)
  expect tab.is_visible("Renew until the next visit")
}

test "a past loan that's dated on the day of a trip isn't in that trip's bag" {
  tab = open(packed_village(), "/households/1")
  tab.click("Record past loans for Uulá")
  tab.type("Lent on, if known", "2027-03-01")
  tab.click(css("[role=option] .title", text: "Tullâ"))
  tab.click("Done")
  tab.click("Trip")
  expect bag(tab, "Aikio") == ["Geassi", "Puásui"] and tab.is_visible("Hand over 2 books")
  tab.click("Nobody home at Aikio")
  tab.click("Hand over to Feodoroff")
  expect tab.is_visible("0 books went out.")
}

test "a reader who moves after their hand-over adds nothing to their new household's bag" {
  tab = open(packed_village())
  tab.click("Hand over to Aikio")
  tab.click("Aikio")
  tab.click("Edit Uulá")
  tab.type("Household", "Feodoroff")
  tab.click("Save")
  tab.click("Trip")
  expect bag(tab, "Feodoroff").is_empty() and tab.is_visible("Mark as visited")
  expect tab.count(css(".due")) == 1
}

fn expect_turn_missed_by_aikio(tab: BrowserTab) {
  expect waiting_list(tab, "Ođđa")
    == ["Feodoroff: No turn yet", "Magga: No turn yet", "Aikio: Missed turn Mar 1"]
  expect tab.is_visible("Nobody yet.")
  tab.click("Trip")
  tab.click("Wed Mar 10")
  expect tab.texts(css(".kept .note")) == ["Kept for Feodoroff, Apr 5"]
}

test "a household that isn't home for its new title goes to the back of the line" {
  tab = open(village_with_a_new_title())
  tab.click("Pack the bags")
  expect bag(tab, "Aikio") == ["Ođđa"]
  tab.click("Nobody home at Aikio")
  tab.click("Hand over to Feodoroff")
  expect_turn_missed_by_aikio(tab)
  tab.reload()
  expect_turn_missed_by_aikio(tab)

  tab.click("Backups")
  tab.click("Download a backup")
  phone = open_tab("/", browser: "phone")
  restore(phone, tab.downloads()[0].body)
  phone.click("Replace it")
  expect_turn_missed_by_aikio(phone)
}

test "a household that came after all has its turn back" {
  tab = open(village_with_a_new_title())
  tab.click("Pack the bags")
  tab.click("Nobody home at Aikio")
  tab.click("They came after all")
  expect waiting_list(tab, "Ođđa")[0] == "Aikio: No turn yet"
  tab.click("Trip")
  tab.click("Pack the bags")
  expect bag(tab, "Aikio") == ["Ođđa"]
}

test "a household misses no turn once the new title is out of its bag" {
  tab = open(village_with_a_new_title())
  tab.click("Pack the bags")
  tab.click("Take out Ođđa")
  tab.click("Nobody home at Aikio")
  expect waiting_list(tab, "Ođđa")[0] == "Aikio: No turn yet"
}

test "a missed turn outlasts the household's form, even one that was already open" {
  tab = open(village_with_a_new_title(), "/households/1")
  tab.click("Edit")
  roadside = open_tab("/")
  roadside.click("Pack the bags")
  roadside.click("Nobody home at Aikio")
  tab.type("Name", "Aikio-Magga")
  tab.click("Save")
  expect waiting_list(tab, "Ođđa")[2] == "Aikio-Magga: Missed turn Mar 1"
}

test "recording a visit doesn't forget a book that was taken out of another bag" {
  for button in ["Hand over to Aikio", "Nobody home at Aikio"] {
    tab = open(hamlet())
    for step in ["Pack the bags", "Take out Giđđa", button] { tab.click(step) }
    expect tab.is_visible("Nothing to pack")
    tab.close()
  }
}
