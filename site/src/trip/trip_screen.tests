import test_tabs { css, open_tab, wait }
import ../fixtures { bag, kept, open, packed_village, village, village_records }
import ../rules/helpers { add_book }
import ../rules/ids { StopId }
import ../rules/stops { Season }

with test_tabs

test "the page opens on today's trip, with each bag and its due date" {
  tab = open(packed_village())
  expect tab.texts(css("h1")) == ["Monday, March 1, 2027"]
  expect tab.texts(css(".summary")) == ["today · 1 stop · 2 households · 2 books packed"]
  expect bag(tab, "Aikio") == ["Geassi", "Puásui"] and bag(tab, "Feodoroff").is_empty()
  expect tab.texts(css(".portion .book-line small"))
    == ["North Sámi · Jahki, part 2", "Inari Sámi · Easy readers"]
  expect tab.texts(css(".due")) == ["Due back Mon, Apr 5"]
}

test "the other trips are a click away" {
  tab = open(packed_village())
  expect tab.texts(css(".trip-links a"))[..4]
    == ["Mon Feb 1", "Today Mar 1", "Wed Mar 10", "Mon Apr 5"]
  tab.click("Wed Mar 10")
  expect tab.texts(css(".landscape b")) == ["Áŋŋel"] and tab.texts(css(".bag h3")) == ["Magga"]
  tab.click("Mon Feb 1")
  expect bag(tab, "Aikio") == ["Giđđa"]
  tab.visit("/trips/2027-03-02")
  expect tab.is_visible("The bus visits nobody on this day.")
}

test "a page that's left open overnight moves on to the next trip" {
  tab = open(packed_village())
  wait(16h)
  expect tab.texts(css("h1")) == ["Wednesday, March 10, 2027"]
}

test "a first visit shows the sample" {
  expect open_tab("/").texts(css(".bag h3")) == ["Morottaja", "Länsman", "Saijets", "Semenoff"]
}

test "the bus is drawn at the first stop that isn't done" {
  tab = open_tab("/")
  for (household, place, stop) in [
    ("Morottaja", "16%", "Aanaar"), ("Länsman", "50%", "Njellim"),
    ("Saijets", "83%", "Čeʹvetjäuʹrr"),
  ] {
    tab.click("Hand over to {household}")
    expect tab.attribute(css(".bus"), "style")?.contains(place) == true
    expect tab.texts(css(".landscape [aria-current] b")) == [stop]
  }
}

// Today's visit to Njellim, where Aikio is first in line, is the last until November.
test "packing a later trip first doesn't take the new title of a household on an earlier one" {
  var records = village_records()
  add_book(edit records, 5, is_new: true)
  records.stops[StopId(1)].season = Season { first: 11, last: 3 }
  tab = open(village(records), "/trips/2027-03-10")
  expect kept(tab) == ["Kept for their turn", "Kept for Aikio, Mar 1"]
  expect tab.is_visible("Nothing to pack")
}
