// A change is refused if a lent book would have no visit, and the page says which book, and why.
import test_tabs { css, wait }
import ./fixtures {
  bag, clear_break, days_later, give_break, hamlet_records, hamlet_with_a_loan, on_loan, open,
  open_household, piera,
}
import ./rules/helpers { date }
import ./rules/ids { BookId, HouseholdId }
import ./rules/visits

with test_tabs

test "a book that's due during a break is due after it, so the break needs a last day" {
  tab = open(hamlet_with_a_loan())
  give_break(tab, "Aikio", "2027-03-01", "")
  expect tab.texts(css("dialog .alert")) == [
    "A book is still on loan, and the bus would have no day to collect it. Giđđa would be left with Aikio, whose break runs until further notice. Give the break a last day, which you can change later. Or bring their books aboard first.",
  ]

  tab.type("Last day, if known", "2027-04-05")
  tab.click("Save")
  expect tab.is_visible("Moved 1 due date to a day when the bus comes.")
  expect tab.texts(css(".at-home .note")) == ["Áile, not due until May 3"]
  clear_break(tab, "Aikio")
  expect tab.texts(css(".at-home .note")) == ["Áile, due today"]
}

test "a call-off that a break stands in the way of names the book, the household and the way out" {
  var tab = open(hamlet_with_a_loan(hamlet_records(["Geassi"])))
  give_break(tab, "Aikio", "2027-03-02", "")
  for button in ["Trip", "Pack the bags"] { tab.click(button) }
  expect bag(tab, "Feodoroff") == ["Geassi"]
  tab = days_later(tab, 1)
  for button in ["Stops", "Call off Njellim on Mon, Mar 1"] { tab.click(button) }
  wait(15s)
  expect tab.is_visible(
    "A book is still on loan, and the bus would have no day to collect it. Giđđa would be left with Aikio, whose break runs until further notice. Give the break a last day, which you can change later."
  )

  give_break(tab, "Aikio", "2027-03-02", "2027-04-30")
  for button in ["Stops", "Call off Njellim on Mon, Mar 1"] { tab.click(button) }
  expect tab.is_visible("Put back on the shelf: Geassi.")
  expect on_loan(tab, "Aikio") == ["Áile, not due until May 3"]
}

test "a renewal, a change of day, a move and a removal say which book is in the way, and whose" {
  tab = open(hamlet_with_a_loan())
  give_break(tab, "Aikio", "2027-03-02", "")
  way_out =
    "whose break runs until further notice. Give the break a last day, which you can change later."
  tab.click("Renew Giđđa")
  expect tab.is_visible(
    "Giđđa can't be renewed, since the bus has no later visit to Aikio, {way_out}"
  )

  stranded =
    "A book is still on loan, and the bus would have no day to collect it. Giđđa would be left with"
  for button in ["Remove Áile", "Remove them"] { tab.click(button) }
  expect tab.is_visible("{stranded} Aikio. Bring it aboard first.")

  tab.visit("/stops")
  tab.click("Edit Njellim")
  tab.type("Day", "Friday")
  tab.click("Save")
  expect tab.texts(css("dialog .alert")) == ["{stranded} Aikio, {way_out}"]
  tab.click("Cancel")

  give_break(tab, "Magga", "2027-03-02", "")
  open_household(tab, "Aikio")
  tab.click("Edit Áile")
  tab.type("Household", "Magga")
  tab.click("Save")
  expect tab.texts(css("dialog .alert")) == ["{stranded} Magga, {way_out}"]
}

test "a call-off that would strand two households' books names each, and changes neither" {
  var register = hamlet_with_a_loan(hamlet_records(["Geassi"]))
  last_trip = date("2027-02-01")
  visits.put_in(edit register, BookId(2), piera, last_trip)
  visits.finish(edit register, HouseholdId(2), last_trip, :handed_over, last_trip)
  tab = open(register)
  for household in ["Aikio", "Feodoroff"] { give_break(tab, household, "2027-03-02", "") }
  for button in ["Stops", "Call off Njellim on Mon, Mar 1"] { tab.click(button) }
  expect tab.is_visible(
    "Books are still on loan, and the bus would have no day to collect them. Giđđa would be left with Aikio, whose break runs until further notice. Give the break a last day, which you can change later. Geassi would be left with Feodoroff, whose break runs until further notice. Give the break a last day, which you can change later."
  )

  expect on_loan(tab, "Aikio") == ["Áile, due today"]
  expect on_loan(tab, "Feodoroff") == ["Piera, due today"]
}
