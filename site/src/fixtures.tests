// A small register for page tests, whose clock starts on Monday, March 1, 2027.
import json
import test_tabs { BrowserTab, css, open_tab, wait }
import time { Date }
import ./rules/books { Part }
import ./rules/helpers { add_book, add_reader, date, stocked, stop }
import ./rules/ids { BookId, CopyId, HouseholdId, ReaderId, StopId }
import ./rules/packing { pack_trip }
import ./rules/records { Records }
import ./rules/register { Register }
import ./rules/reservations
import ./rules/visits

pub fn today() -> Date { date("2027-03-01") }

// Njellim is served on first Mondays (February 1, March 1, April 5, May 3), and Áŋŋel on second
// Wednesdays (March 10, April 14). Every book has one copy, whose id is 1000 more than the book's.
//
//   Njellim  Aikio    Áile reads North Sámi, and Uulá reads Inari Sámi.
//   Njellim  Feodoroff  Näskk reads Skolt Sámi, and Piera reads North Sámi.
//   Áŋŋel    Magga    Risten reads North Sámi, two books at a time.
pub fn village_records() -> Records {
  var records = Records { last_id: 1000 }
  records.stops[StopId(1)] = stop("Njellim", 1, [1])
  records.stops[StopId(2)] = stop("Áŋŋel", 3, [2])
  add_reader(edit records, 1, household: 1)
  add_reader(edit records, 2, household: 1, languages: [:inari])
  add_reader(edit records, 3, household: 2, languages: [:skolt])
  add_reader(edit records, 4, household: 2)
  add_reader(edit records, 5, household: 3, at_stop: 2, appetite: 2)
  for i, name in ["Áile", "Uulá", "Näskk", "Piera", "Risten"] {
    records.readers[ReaderId(i + 1)].name = name
  }

  for i, name in ["Aikio", "Feodoroff", "Magga"] {
    records.households[HouseholdId(i + 1)].name = name
  }

  add_book(edit records, 1, part: Part { series: "Jahki", number: 1 }, title: "Giđđa")
  add_book(edit records, 2, part: Part { series: "Jahki", number: 2 }, title: "Geassi")
  add_book(edit records, 3, language: :inari, title: "Puásui")
  add_book(edit records, 4, language: :inari, title: "Tullâ")
  records
}

// Áile has had Giđđa since February 1, and it's due today. Nothing is packed.
pub fn village(records: Records = village_records()) -> Register {
  var register = stocked(records)
  last_trip = date("2027-02-01")
  register.pack(CopyId(1001), ReaderId(1), last_trip)
  visits.finish(edit register, HouseholdId(1), last_trip, :handed_over, last_trip)
  register
}

// Today's bags have Geassi for Áile and Puásui for Uulá, and nothing for the Feodoroffs.
pub fn packed_village() -> Register {
  var register = village()
  _ = pack_trip(edit register, today(), today())
  register
}

pub const aile = ReaderId(1)
pub const piera = ReaderId(4)
pub const risten = ReaderId(5)

// Here each household has one reader, of North Sámi: Áile, Piera or Risten. They take one book a
// visit. Book 1 is Giđđa, and the rest have these titles.
pub fn hamlet_records(titles: [Str] = []) -> Records {
  var records = village_records()
  records.readers.retain((_, reader) => reader.reads(:north))
  records.readers[risten].appetite = 1
  records.books.clear()
  add_book(edit records, 1, title: "Giđđa")
  for i, title in titles { add_book(edit records, i + 2, title: title) }
  records
}

// Áile has Giđđa at home, and it's due today.
pub fn hamlet_with_a_loan(records: Records = hamlet_records()) -> Register { village(records) }

// Áile has had Giđđa, and its one copy is aboard.
pub fn hamlet(records: Records = hamlet_records()) -> Register {
  var register = hamlet_with_a_loan(records)
  visits.take_back(edit register, CopyId(1001))
  register
}

// Áile has Giđđa at home, and each of these readers has reserved that book today, in this order.
pub fn reserved(wishes: [(ReaderId, Int)], records: Records = hamlet_records()) -> Register {
  var register = hamlet_with_a_loan(records)
  for (reader, book) in wishes {
    register.revise(today(), it => reservations.reserve(edit it, reader, BookId(book), today()))
  }

  register
}

// The hamlet has Giđđa, which Áile has at home, and the new title Ođđa. Nobody has had a turn.
pub fn village_with_a_new_title() -> Register {
  var records = hamlet_records(["Ođđa"])
  records.books[BookId(2)].arrived = date("2026-12-01")
  village(records)
}

pub fn open(register: Register, address: Str = "/") -> BrowserTab {
  tab = open_tab("/")
  tab.store(:unsent, "register", json.encode(register))
  tab.visit(address)
  tab
}

// The tab is closed meanwhile, since an open one looks at the clock every minute.
pub fn days_later(tab: BrowserTab, days: Int) -> BrowserTab {
  tab.close()
  wait(24h * days)
  open_tab("/")
}

pub fn restore(tab: BrowserTab, contents: [u8]) {
  tab.add_file("backup.json", "application/json", contents)
  tab.click("Backups")
  tab.click("Restore a backup…")
  tab.drop_files("Choose a file", ["backup.json"])
}

// Types a date's month, day and year a key at a time, as a person would. Only Chromium's date field
// takes keys, and asking about layout moves a test there.
pub fn type_date(tab: BrowserTab, field: Str, keys: Str) {
  box = tab.bounding_box(field)
  tab.point_at(field, 16.0, box.height / 2.0)
  tab.pointer_down()
  tab.pointer_up()
  for key in keys.chars { tab.press("{key}") }
}

// Returns the titles in a household's bag, on the trip that's shown.
pub fn bag(tab: BrowserTab, household: Str) -> List<Text> {
  tab.texts(css("[aria-label=\"{household}'s bag\"] .portion .title"))
}

// Returns the marks on the books in the bags, such as "New" and "Reserved".
pub fn marks(tab: BrowserTab) -> List<Text> { tab.texts(css(".portion .badge")) }

// Returns what the trip that's shown says of each copy that stays aboard, under its panel's
// heading.
pub fn kept(tab: BrowserTab) -> List<Text> {
  tab.texts(css("aside .card:has(.note) :is(h2, .note)"))
}

pub fn column(tab: BrowserTab, number: Int) -> List<Text> {
  tab.texts(css("tbody tr > :nth-child({number})"))
}

// Enters a North Sámi title that arrived on that day.
pub fn add_new_title(tab: BrowserTab, title: Str, arrived: Str) {
  tab.click("Books")
  tab.click("Add a book")
  tab.type("Title", title)
  tab.type(css("dialog select", showing: "Choose one"), "North Sámi")
  tab.click("New title, shared in turn for its first year")
  tab.type("Arrived", arrived)
  tab.click("Save")
}

// Opens a new title's page, and returns each household that's waiting for it, with its last turn.
pub fn waiting_list(tab: BrowserTab, title: Str) -> List<Text> {
  tab.click("Books")
  tab.click(title)
  (names, turns) = (tab.texts(css(".line a")), tab.texts(css(".line small")))
  List.filled_by(names.size, i => "{names[i]}: {turns[i]}")
}

// Opens a title's page, and returns each reader in its queue, with how their reservation stands.
pub fn queue(tab: BrowserTab, title: Str) -> List<Text> {
  tab.click("Books")
  tab.click(title)
  (names, notes) = (tab.texts(css(".queue a")), tab.texts(css(".queue small")))
  List.filled_by(names.size, i => "{names[i]}: {notes[i].cut_text(" · ").1 else ""}")
}

// Reserves a title from the reader's bag or their own page, whichever is shown.
pub fn reserve(tab: BrowserTab, reader: Str, title: Str) {
  tab.click("Reserve a title for {reader}")
  tab.click(css("[role=option] .title", text: title))
}

pub fn open_household(tab: BrowserTab, name: Str) {
  tab.click("Readers")
  tab.click(name)
}

pub fn give_break(tab: BrowserTab, household: Str, first: Str, last: Str) {
  open_household(tab, household)
  tab.click("Edit")
  tab.type("First day", first)
  tab.type("Last day, if known", last)
  tab.click("Save")
}

pub fn clear_break(tab: BrowserTab, household: Str) {
  open_household(tab, household)
  for button in ["Edit", "Clear the break", "Save"] { tab.click(button) }
}

// Opens a household's page, and returns who has each book that's at home, and when it's due.
pub fn on_loan(tab: BrowserTab, household: Str) -> List<Text> {
  open_household(tab, household)
  tab.texts(css(".at-home .note"))
}
