import json
import test_tabs { BrowserTab, css, open_tab, role }
import ./fixtures {
  bag, hamlet_records, open, packed_village, piera, reserved, restore, risten, village,
}

with test_tabs

test "a librarian goes from nothing to a first bag" {
  tab = open_tab("/")
  tab.click("Start your own register")
  tab.click("Replace it")
  expect tab.is_visible("No trips yet") and not tab.is_visible("Start your own register")

  tab.click("1. Add the stops")
  tab.click("Add a stop")
  tab.type("Name", "Jåhkåmåhkke")
  tab.click("Save")
  tab.click("Readers")
  tab.click("Add a household")
  tab.type("Name", "Kuoljok")
  tab.click("Save")
  tab.click("Add a reader")
  tab.type("Name", "Nilá")
  tab.type("Language 1", "lule")
  tab.click("Save")
  tab.click("Books")
  tab.click("Add a book")
  tab.type("Title", "Boatsoj")
  tab.type(css("dialog select", showing: "Choose one"), "Lule Sámi")
  tab.click("Save")

  tab.click("Trip")
  tab.click("Pack the bags")
  tab.reload()
  expect bag(tab, "Kuoljok") == ["Boatsoj"] and tab.is_visible("Due back Mon, Apr 5")
}

test "a backup brings the register to another device" {
  tab = open(packed_village())
  tab.click("Backups")
  tab.click("Download a backup")
  backup = tab.downloads()[0]
  expect backup.name == "reader-book-2027-03-01.json"

  phone = open_tab("/", browser: "phone")
  restore(phone, backup.body)
  expect phone.is_visible("Restore 5 readers and 4 titles?")
  phone.click("Replace it")
  expect bag(phone, "Aikio") == ["Geassi", "Puásui"]
  phone.click("Undo")
  expect phone.is_visible("Start your own register")
}

test "a bad file, or a change of mind, leaves the register alone" {
  tab = open(packed_village())
  restore(tab, json.encode(packed_village()).replace("inari\",\"level", "skolt\",\"level").bytes)
  expect tab.has_text(css(".toasts"), "Nothing was changed.")
  restore(tab, json.encode(village()).bytes)
  tab.click("Cancel")
  expect bag(tab, "Aikio") == ["Geassi", "Puásui"]
}

test "a damaged register isn't hidden by the sample, and can be downloaded" {
  tab = open_tab("/")
  tab.store(:unsent, "register", "half a regis")
  tab.reload()
  expect tab.count(css(".bag")) == 0
  tab.click("Download it")
  expect tab.downloads()[0].text() == "half a regis"
}

test "an edit doesn't overwrite a damaged register" {
  tab = open_tab("/")
  tab.store(:unsent, "register", "half a regis")
  tab.visit("/stops")
  tab.click("Add a stop")
  tab.type("Name", "Leammi")
  tab.click("Save")
  expect tab.stored(:unsent, "register") == "half a regis"
  expect tab.has_text(css("dialog"), "nothing can be changed until it's replaced")
}

test "a backup can take the place of a damaged register" {
  tab = open(village())
  tab.click("Renew Giđđa")
  tab.store(:unsent, "register", "half a regis", is_heard: false)
  tab.click("Undo")
  expect tab.stored(:unsent, "register") == "half a regis"
  restore(tab, json.encode(packed_village()).bytes)
  tab.click("Replace it")
  expect bag(tab, "Aikio") == ["Geassi", "Puásui"] and tab.is_disabled("Undo")
}

test "a backup of a damaged register isn't an empty one" {
  tab = open_tab("/")
  tab.store(:unsent, "register", "half a regis")
  tab.reload()
  tab.click("Backups")
  tab.click("Download a backup")
  expect tab.downloads()[0].text() == "half a regis"
}

test "two tabs keep each other's work, and can't pack one copy twice" {
  first = open(village())
  second = open_tab("/trips/2027-03-10")
  first.click("Giđđa is aboard")
  first.click("Add a book for Piera")
  second.click("Pack the bags")
  expect bag(second, "Magga") == ["Giđđa"]
  expect first.is_visible("Nothing unread that suits them is aboard.")
  first.click("Cancel")
  expect first.is_disabled("Undo")
}

test "a form that was left open doesn't undo another tab's correction" {
  first = open(village(), "/households/1")
  second = open_tab("/households/1")
  for tab in [first, second] { tab.click("Edit Uulá") }
  second.type("Language 1", "skolt")
  second.click("Save")
  first.type("Books a visit", "3")
  first.click("Save")
  expect second.texts(css(".reader .skill"))[1] == "Skolt Sámi · Easy readers"
}

test "a form is refused even if its tab missed the change" {
  tab = open(village(), "/stops")
  tab.click("Edit Áŋŋel")
  corrected = json.encode(village()).replace("Áŋŋel", "Leammi")
  tab.store(:unsent, "register", corrected, is_heard: false)
  tab.click("Save")
  expect tab.stored(:unsent, "register") == corrected
}

test "a tab that missed another's change is refused, and catches up" {
  tab = open(village())
  tab.click("Add a book for Uulá")
  tab.store(:unsent, "register", json.encode(packed_village()), is_heard: false)
  tab.click(css("[role=option] .title", text: "Puásui"))
  expect tab.is_visible("That copy isn't aboard, so it can't go in a bag.")
  expect bag(tab, "Aikio") == ["Geassi", "Puásui"]
}

test "no screen is too wide for a phone" {
  tab = open_tab("/")
  tab.resize(360, 740)
  book_address = tab.attribute(css(".portion .title", text: "Guovssahas"), "href") else "/none"
  for address in [
    "/",
    "/households",
    "/households/6",
    "/books",
    book_address,
    "/stops",
    "/outlook",
  ] {
    tab.visit(address)
    expect not tab.has_text(css("h1"), "no such") and not tab.overflows_horizontally(css("html"))
  }
}

test "a phone shows all of a reservation's standing, and a list's marks clear of the next row" {
  titles: List<Str> = ["Beana ja guovssahas", "Dolla", "Fanas", "Guolli", "Jávri", "Muorra"]
  tab = open(reserved([(piera, 1), (piera, 2), (piera, 3), (risten, 2)], hamlet_records(titles)))
  tab.resize(360, 740)
  for address in ["/households/2", "/books/1", "/"] {
    tab.visit(address)
    expect not tab.overflows_horizontally(css("html"))
    if address == "/books/1" { expect not tab.overflows_horizontally(css(".queue small")) }
  }

  tab.click("Reserve a title for Piera")
  mark = tab.bounding_box(css("[role=option]:nth-last-child(3) .badge"))
  expect mark.y + mark.height <= tab.bounding_box(css("[role=option]:nth-last-child(2)")).y
}

test "clicking about at random never panics" {
  set_time_limit(3m)
  open(packed_village()).run_random_steps(200)
}

// The screen's text gives each control as "[name]" or "[name: what it shows]".
fn buttons(tab: BrowserTab) -> List<Text> {
  tab.screen()
    .split('[')
    .list()
    .map(part => role(:button, part.cut(']').0.cut(':').0))
    .filter(button => tab.count(button) == 1)
}

test "a double tap on any button changes the register as one tap does" {
  set_time_limit(5m)
  tab = open(packed_village())
  var changes = 0
  for address in ["/", "/households/1", "/books/1", "/stops"] {
    tab.visit(address)
    for button in buttons(tab) {
      var saved = List<Text?>()
      for is_double in [false, true] {
        if is_double { tab.double_click(button) } else { tab.click(button) }
        saved.push(tab.stored(:unsent, "register"))
        tab.store(:unsent, "register", json.encode(packed_village()))
        tab.visit(address)
      }

      expect saved[0] == saved[1]
      if saved[0] != json.encode(packed_village()) { changes += 1 }
    }
  }

  expect changes >= 20
}

// Every form that edits a record, as its address and the button that opens it.
const forms: List<(Text, Text)> = [
  ("/books/2", "Edit"), ("/households/1", "Edit"), ("/households/1", "Edit Áile"),
  ("/stops", "Edit Áŋŋel"),
]

test "saving a form as it opened never undoes what another tab has done since" {
  set_time_limit(2m)
  for (address, button) in forms {
    first = open(packed_village(), address)
    second = open_tab("/")
    first.click(button)
    second.click("Hand over to Aikio")
    var saved = second.stored(:unsent, "register")
    first.click("Save")
    expect first.count(role(:dialog)) == 0 and first.stored(:unsent, "register") == saved

    first.click(button)
    second.visit(address)
    second.click(button)
    second.type(css("dialog input[autofocus]"), "Corrected")
    second.click("Save")
    saved = second.stored(:unsent, "register")
    first.click("Save")
    expect first.stored(:unsent, "register") == saved
    expect first.has_text(css("dialog"), "changed, perhaps in another tab")
    for tab in [first, second] { tab.close() }
  }
}

test "saving each form as it opens changes nothing" {
  tab = open(packed_village())
  for (address, button) in forms {
    tab.visit(address)
    tab.click(button)
    tab.click("Save")
    expect tab.is_enabled("Undo")
      and tab.stored(:unsent, "register") == json.encode(packed_village())
  }
}

test "Undo doesn't erase another tab's change that this one missed" {
  tab = open(village())
  tab.click("Renew Giđđa")
  tab.store(:unsent, "register", json.encode(packed_village()), is_heard: false)
  tab.click("Undo")
  expect bag(tab, "Aikio") == ["Geassi", "Puásui"]
}
