// Every date field on the page, with each way of getting a date wrong. Nothing may be saved.
import test_tabs { BrowserTab, css }
import ./fixtures { hamlet, open, type_date }

with test_tabs

// Each date is cut short after any of its keys, or has a key too many, or doesn't exist.
fn mistypings() -> List<Text> {
  whole = "02152027"
  List.filled_by(6, cut => "{whole[..cut + 2]}") + ["021520277", "02292027", "04312026", "02150000"]
}

// Opens the dialog afresh for each, and then shows that a good date does get saved.
fn expect_all_refused(address: Str, field: Str, save: Str, good: Str, begin: fn(BrowserTab)) {
  tab = open(hamlet(), address)
  saved = tab.stored(:unsent, "register")
  for keys in mistypings() + [good] {
    begin(tab)
    type_date(tab, field, keys)
    tab.click(save)
    expect (tab.stored(:unsent, "register") != saved) == (keys == good)
    if keys != good {
      tab.click(css("dialog footer [type=button], dialog button.end"))
    }
  }
}

test "no mistyped date is saved for a past loan" {
  set_time_limit(3m)
  expect_all_refused(
    "/households/3",
    "Lent on, if known",
    css("[role=option] .title"),
    "02152027",
    tab => tab.click("Record past loans for Risten"),
  )
}

test "no mistyped date is saved for a break" {
  set_time_limit(3m)
  expect_all_refused("/households/3", "First day", "Save", "02152027", tab => tab.click("Edit"))
  expect_all_refused("/households/3", "Last day, if known", "Save", "02152027", tab => {
    tab.click("Edit")
    tab.type("First day", "2026-01-01")
  })
}

test "no mistyped date is saved for an extra visit" {
  set_time_limit(3m)
  expect_all_refused(
    "/stops",
    "Date",
    "Save",
    "03152027",
    tab => tab.click("Add an extra visit to Njellim"),
  )
}

test "no mistyped date is saved for a book's arrival" {
  set_time_limit(3m)
  expect_all_refused("/books/1", "Arrived", "Save", "02152027", tab => {
    for button in ["Edit", "New title, shared in turn for its first year"] { tab.click(button) }
    tab.type("Arrived", "")
  })
}
