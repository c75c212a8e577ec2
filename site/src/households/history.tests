import test_tabs { BrowserTab, css, open_tab, wait }
import ../fixtures {
  add_new_title, bag, open, packed_village, type_date, village, village_with_a_new_title,
  waiting_list,
}

with test_tabs

const offered = "[role=option] .title"

test "past loans are listed with the latest first, and aren't packed" {
  tab = open(village(), "/households/3")
  tab.click("Record past loans for Risten")
  expect tab.texts(css(offered)) == ["Geassi", "Giđđa"]
  tab.click(css(offered, text: "Giđđa"))
  tab.type("Lent on, if known", "2026-05-06")
  tab.click(css(offered, text: "Geassi"))
  expect tab.is_visible("There are no more books in their languages.")
  tab.click("Done")
  expect tab.texts(css(".history .note")) == ["Lent May 6, 2026", "Date unknown"]
  expect tab.is_visible("Has had 2 books")

  tab.click("Wed, Mar 10")
  expect tab.is_visible("The library has nothing unread that suits.")
}

test "a past loan that's dated in the future is refused" {
  tab = open(village(), "/households/3")
  tab.click("Record past loans for Risten")
  tab.type("Lent on, if known", "2027-03-02")
  tab.click(css(offered, text: "Giđđa"))
  expect tab.is_visible("A past loan can't be dated after today.")
    and tab.is_visible("Has had 0 books")
}

test "a book that's asked for again is packed on top, until the request is dropped" {
  tab = open(packed_village(), "/households/1")
  tab.click("Giđđa is aboard")
  tab.click("Áile asks for Giđđa again")
  tab.click("Mon, Mar 1")
  tab.click("Nobody home at Feodoroff")
  tab.click("Top up the bags")
  expect bag(tab, "Aikio") == ["Giđđa", "Geassi", "Puásui"]

  tab.click("Aikio")
  tab.click("Áile asks for Giđđa again")
  tab.click("Mon, Mar 1")
  expect bag(tab, "Aikio") == ["Geassi", "Puásui"]
}

test "marking a first part as unread takes its sequel out of the bag" {
  tab = open(packed_village(), "/households/1")
  tab.click("Giđđa is aboard")
  tab.click("Mark Giđđa as unread by Áile")
  tab.click("Mon, Mar 1")
  expect bag(tab, "Aikio") == ["Puásui"]
}

// Records that Áile has had Ođđa, on a day that may be left blank.
fn with_past_loan(lent_on: Str) -> BrowserTab {
  tab = open(village_with_a_new_title(), "/households/1")
  tab.click("Record past loans for Áile")
  tab.type("Lent on, if known", lent_on)
  tab.click(css(offered, text: "Ođđa"))
  tab.click("Done")
  tab
}

fn expect_repeat_to_stay_marked(tab: BrowserTab) {
  tab.click("Trip")
  tab.click("Add a book for Áile")
  tab.click("Áile has asked to have one again")
  tab.click(css(offered, text: "Ođđa"))
  expect tab.texts(css(".portion .badge")) == ["Asked again"]
  tab.click("Hand over to Aikio")
  expect tab.texts(css(".portion .badge")) == ["Asked again"]
}

test "a repeat of a loan with no date is still a repeat once it's handed over, and isn't a turn" {
  tab = with_past_loan("")
  expect_repeat_to_stay_marked(tab)
  tab.reload()
  add_new_title(tab, "Nubbi", "2027-03-01")
  expect waiting_list(tab, "Nubbi")[0] == "Aikio: No turn yet"
}

test "a reader's form that was open during a repeat still saves, and keeps it a repeat" {
  tab = with_past_loan("")
  tab.click("Edit Áile")
  roadside = open_tab("/")
  expect_repeat_to_stay_marked(roadside)
  tab.type("Books a visit", "3")
  tab.click("Save")
  expect tab.texts(css(".appetite")) == ["3 books a visit"]
  expect roadside.texts(css(".portion .badge")) == ["Asked again"]
}

test "a repeat on the day of the earlier loan isn't marked as new" {
  expect_repeat_to_stay_marked(with_past_loan("2027-03-01"))
}

test "a past loan is a turn only from the day when the title arrived" {
  for (lent_on, place, entry) in [
    ("2020-06-01", 0, "Aikio: No turn yet"),
    ("2026-11-30", 0, "Aikio: No turn yet"),
    ("2026-12-01", 2, "Aikio: Last turn Dec 1, 2026"),
  ] {
    tab = with_past_loan(lent_on)
    add_new_title(tab, "Nubbi", "2027-03-01")
    expect waiting_list(tab, "Nubbi")[place] == entry
    tab.close()
  }
}

test "a book that's on loan can't be marked as unread, and that's the reason given" {
  tab = open(village_with_a_new_title(), "/households/1")
  tab.click("Mark Giđđa as unread by Áile")
  expect tab.is_visible("That book is still on loan. Bring it aboard first.")
    and not tab.has_text(css(".toasts"), "collect")
    and tab.is_visible("Has had 1 book")
}

const date_field = "Lent on, if known"

fn start_past_loan(keys: Str) -> BrowserTab {
  tab = open(village_with_a_new_title())
  add_new_title(tab, "Nubbi", "2027-03-01")
  tab.visit("/households/1")
  tab.click("Record past loans for Áile")
  type_date(tab, date_field, keys)
  tab
}

test "a past loan's mistyped date is refused with the reason, until it's put right" {
  set_time_limit(2m)
  tab = start_past_loan("")
  saved = tab.stored(:unsent, "register")
  no_such_day =
    "That date is incomplete, or there's no such day. Correct it, or leave all of it blank."
  for (keys, reason) in [
    ("021527", "Enter the year in full, with four digits."),
    ("02292027", no_such_day),
    ("021520277", "Enter the year in full, with four digits."),
    ("0215", no_such_day),
  ] {
    for button in ["Done", "Record past loans for Áile"] { tab.click(button) }
    type_date(tab, date_field, keys)

    // The second pick would go through if the refusal had emptied the field.
    for _ in 0..2 {
      tab.click(css(offered, text: "Ođđa"))
      expect tab.texts(css("dialog .alert")) == [reason]
        and tab.stored(:unsent, "register") == saved
      wait(1s)
    }
  }

  type_date(tab, date_field, "02152027")
  tab.click(css(offered, text: "Ođđa"))
  expect tab.count(css("dialog .alert")) == 0
  tab.click("Done")
  expect tab.texts(css(".history .note")) == ["Lent Feb 15", "Lent Feb 1"]
  expect waiting_list(tab, "Nubbi").last() == "Aikio: Last turn Feb 15"
}

test "a past loan's date that's wiped blank is unknown" {
  tab = start_past_loan("021527")
  for key in ["backspace", "left", "backspace", "left", "backspace"] { tab.press(key) }
  tab.click(css(offered, text: "Ođđa"))
  tab.click("Done")
  expect tab.texts(css(".history .note")) == ["Lent Feb 1", "Date unknown"]
}
