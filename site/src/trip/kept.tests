// Wherever the page says that a copy is kept for someone on a day, that's who gets it that day.
import test_tabs { BrowserTab, css }
import ../fixtures { bag, hamlet_records, open, piera, queue, reserved, risten }
import ../rules/helpers { date }
import ../rules/households { Break }
import ../rules/ids { BookId, CopyId, HouseholdId }
import ../rules/visits

with test_tabs

// Opens the trip on that day, and returns what it says of each copy that stays aboard.
fn kept_on(tab: BrowserTab, day: Str) -> List<Text> {
  tab.visit("/trips/{day}")
  tab.texts(css("aside .note"))
}

test "a new title that comes back mid-trip is shown as kept for the household that will get it" {
  var records = hamlet_records(["Ođđa"])
  records.books[BookId(2)].arrived = date("2026-12-01")
  var register = reserved([(risten, 2)], records)
  register.pack(CopyId(1002), piera, date("2027-02-01"))
  visits.finish(edit register, HouseholdId(2), date("2027-02-01"), :handed_over, date("2027-02-01"))

  tab = open(register)
  for button in ["Giđđa is aboard", "Hand over to Aikio", "Ođđa is aboard"] { tab.click(button) }
  for day in ["2027-03-01", "2027-03-10"] { expect kept_on(tab, day) == ["Kept for Aikio, Apr 5"] }
  tab.click("Add a book for Risten")
  expect tab.texts(css("[role=option] .badge")) == ["Kept for Aikio, Apr 5"]
  tab.click("Cancel")
  expect queue(tab, "Ođđa") == ["Risten Magga: Waiting for a copy"]
  tab.visit("/trips/2027-04-05")
  tab.click("Pack the bags")
  expect bag(tab, "Aikio") == ["Ođđa"]
}

test "a copy is shown as kept for a reservation that will be ready by the time it would go out" {
  var records = hamlet_records()
  for (household, first, last) in [
    (3, "2027-03-02", "2027-03-31"), (2, "2027-03-01", "2027-03-01"),
  ] {
    records.households[HouseholdId(household)].break_days = Break {
      first: date(first),
      last: date(last),
    }
  }

  tab = open(reserved([(risten, 1), (piera, 1)], records))
  tab.click("Giđđa is aboard")
  for day in ["2027-03-01", "2027-04-05"] {
    expect kept_on(tab, day) == ["Kept for Risten, Apr 14"]
  }

  expect queue(tab, "Giđđa")
    == ["Risten Magga: Kept for Apr 14", "Piera Feodoroff: Waiting for a copy"]
  tab.visit("/trips/2027-04-14")
  tab.click("Pack the bags")
  expect bag(tab, "Magga") == ["Giđđa"]
}
