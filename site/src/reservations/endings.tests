// How a reservation loses its place in the queue or ends, and how that is taken back.
import test_tabs { css }
import ../fixtures { bag, days_later, kept, open, piera, queue, reserved, risten }

with test_tabs

test "nobody home costs a reservation its place, but coming after all or a call-off doesn't" {
  tab = open(reserved([(piera, 1), (risten, 1)]))
  tab.click("Giđđa is aboard")
  tab.click("Pack the bags")
  expect bag(tab, "Feodoroff") == ["Giđđa"]
  tab.click("Nobody home at Feodoroff")
  expect kept(tab) == ["Kept for a reservation", "Kept for Risten, Mar 10"]
  expect queue(tab, "Giđđa")
    == ["Risten Magga: Kept for Mar 10", "Piera Feodoroff: Waiting for a copy"]

  tab.click("Trip")
  tab.click("They came after all")
  tab.click("Pack the bags")
  expect queue(tab, "Giđđa")
    == ["Piera Feodoroff: Packed for Mar 1", "Risten Magga: Waiting for a copy"]

  tab.click("Stops")
  tab.click("Call off Njellim on Mon, Mar 1")
  expect queue(tab, "Giđđa")
    == ["Piera Feodoroff: Kept for Apr 5", "Risten Magga: Waiting for a copy"]
  tab.visit("/trips/2027-03-10")
  expect kept(tab) == ["Kept for a reservation", "Kept for Piera, Apr 5"]
}

test "a reservation ends the second time that nobody is home, unless they come after all" {
  var tab = open(reserved([(piera, 1)]))
  for button in ["Giđđa is aboard", "Pack the bags", "Nobody home at Feodoroff", "Wed Mar 10"] {
    tab.click(button)
  }

  expect kept(tab) == ["Kept for a reservation", "Kept for Piera, Apr 5"]
    and tab.is_visible("Nothing to pack")
  expect not tab.has_text(css(".toasts"), "has ended")

  tab = days_later(tab, 35)
  tab.click("Pack the bags")
  expect bag(tab, "Feodoroff") == ["Giđđa"]
  tab.click("Nobody home at Feodoroff")
  expect tab.is_visible(
    "Piera Feodoroff's reservation of Giđđa has ended, since nobody was home for it a second time."
  )
  expect queue(tab, "Giđđa").is_empty()
  tab.visit("/")
  tab.click("They came after all")
  expect queue(tab, "Giđđa") == ["Piera Feodoroff: Kept for Apr 5"]

  tab.click("Undo")
  tab.visit("/trips/2027-04-14")
  tab.click("Pack the bags")
  expect bag(tab, "Magga") == ["Giđđa"]
}

test "a change of language ends a reservation and says so, and a past loan ends one too" {
  tab = open(reserved([(piera, 1), (risten, 1)]), "/households/2")
  tab.click("Edit Piera")
  tab.type("Language 1", "inari")
  tab.click("Save")
  expect tab.is_visible(
    "Piera Feodoroff's reservation of Giđđa has ended, since it's no longer in a language that they read."
  )
  expect queue(tab, "Giđđa") == ["Risten Magga: Waiting for a copy"]
  tab.click("Undo")
  expect tab.texts(css(".queue a")) == ["Piera Feodoroff", "Risten Magga"]

  tab.click("Piera Feodoroff")
  tab.click("Record past loans for Piera")
  tab.click(css("[role=option] .title", text: "Giđđa"))
  tab.click("Done")
  expect queue(tab, "Giđđa") == ["Risten Magga: Waiting for a copy"]
}
