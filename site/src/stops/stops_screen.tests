import json
import test_tabs { BrowserTab, css, role, wait }
import ../fixtures {
  bag, open, packed_village, today, village, village_with_a_new_title, waiting_list,
}
import ../rules/backup { read_register }
import ../rules/ids { CopyId }
import ../rules/register { Register }
import ../rules/worlds { after, world }

with test_tabs

fn visits(tab: BrowserTab, stop: Str) -> List<Text> {
  tab.texts(css("[aria-label=\"{stop}\"] .visits div"))
}

test "a winter stop is added, and lists its days" {
  tab = open(village(), "/stops")
  tab.click("Add a stop")
  tab.type("Name", "Leammi")
  tab.type("Day", "Friday")
  tab.type("Time", "13:15")
  tab.click("3rd")
  tab.type("Season starts in", "November")
  tab.type("Season ends after", "March")
  tab.click("Save")
  expect tab.texts(css(".schedule"))[2] == "1st and 3rd Friday at 1:15 PM, from November to March"
  expect visits(tab, "Leammi") == ["Fri, Mar 5", "Fri, Mar 19", "Fri, Nov 5", "Fri, Nov 19"]
  expect tab.texts(css("[aria-label=Leammi] .open")) == ["Jan", "Feb", "Mar", "Nov", "Dec"]
  expect tab.texts(css(".users"))
    == ["For Aikio and Feodoroff", "For Magga", "No household uses it yet."]
}

test "a form that's wrong says why, and one that's canceled changes nothing" {
  tab = open(village(), "/stops")
  tab.click("Edit Njellim")
  tab.click("1st")
  tab.click("Save")
  expect tab.is_visible("Tick at least one week of the month.")
  tab.click("Cancel")
  tab.click("Edit Njellim")
  expect tab.is_checked("1st") and tab.count(role(:dialog)) == 1
}

test "calling off a visit moves its due dates and unpacks its bags" {
  tab = open(packed_village(), "/stops")
  tab.click("Call off Njellim on Mon, Mar 1")
  expect tab.is_visible("Put back on the shelf: Geassi, Puásui.")
  expect tab.is_visible("Moved 1 due date to a day when the bus comes.")
  expect visits(tab, "Njellim")[..2] == ["Mon, Mar 1 Called off", "Mon, Apr 5"]
  tab.visit("/trips/2027-04-05")
  expect tab.texts(css(".coming .note")) == ["Áile, due Apr 5"]
}

test "an extra visit becomes a trip, and can be a due date" {
  tab = open(packed_village(), "/stops")
  tab.click("Add an extra visit to Njellim")
  tab.type("Date", "2027-03-25")
  tab.click("Save")
  expect visits(tab, "Njellim")[1] == "Thu, Mar 25 Extra"
  tab.click("Trip")
  expect tab.texts(css(".due")) == ["Due back Thu, Mar 25"] and bag(tab, "Aikio").size == 2
}

test "a visit that has been made can't be called off, and a stop in use can't be removed" {
  tab = open(packed_village())
  tab.click("Hand over to Aikio")
  tab.click("Stops")
  tab.click("Call off Njellim on Mon, Mar 1")
  expect tab.is_visible("That visit has already been recorded.")
  tab.click("Remove Áŋŋel")
  expect tab.is_visible("A household uses this stop. Move it to another one first.")
}

test "the morning after a storm, yesterday's visit is called off" {
  tab = open(village_with_a_new_title())
  tab.click("Pack the bags")
  wait(16h)
  expect tab.has_text(css("main"), "Bags are still packed")
  tab.click("call off the visit")
  expect visits(tab, "Njellim")[..2] == ["Mon, Mar 1 Not recorded", "Mon, Apr 5"]
  tab.click("Call off Njellim on Mon, Mar 1")
  expect tab.is_visible("Put back on the shelf: Ođđa.")
  expect tab.is_visible("Moved 1 due date to a day when the bus comes.")

  expect waiting_list(tab, "Ođđa")[0] == "Aikio: No turn yet"
  expect tab.texts(css(".place")) == ["On the shelf"]
  tab.click("Aikio")
  expect tab.texts(css(".at-home .note")) == ["Áile, not due until Apr 5"]
  tab.click("Trip")
  expect not tab.has_text(css("main"), "Bags are still packed")
}

test "an earlier visit can't be called off once a household's has been recorded" {
  tab = open(village_with_a_new_title())
  tab.click("Pack the bags")
  tab.click("Hand over to Feodoroff")
  wait(16h)
  expect tab.has_text(css("main"), "Bags are still packed")
    and not tab.is_visible("call off the visit")
  tab.click("Stops")
  expect visits(tab, "Njellim")[0] == "Mon, Apr 5"
}

test "a double tap on an earlier visit doesn't call off the one that takes its place" {
  tab = open(village(), "/stops")
  wait(16h)
  tab.double_click("Call off Njellim on Mon, Mar 1")
  expect visits(tab, "Njellim")[0] == "Mon, Apr 5"
}

test "a tab that missed the return of a visit's last book can't call that visit off" {
  var register = village()
  tab = open(register, "/stops")
  wait(16h)
  register.shelve(CopyId(1001))
  tab.store(:unsent, "register", json.encode(register), is_heard: false)
  tab.click("Call off Njellim on Mon, Mar 1")
  expect tab.has_text(css(".toasts"), "there's nothing to call off")
    and tab.stored(:unsent, "register") == json.encode(register)
}

// Returns the visit that each copy is waiting for, to be handed over or collected.
fn awaited_visits(register: Register) -> Map<CopyId, (StopId, Date)> {
  var found = Map<CopyId, (StopId, Date)>()
  for id, item in register.copies {
    loan = item.loan() else continue
    day = if item.place is :lent(_) { loan.due } else { loan.day }
    household = register.records.households[register.records.readers[loan.reader].household]
    found[id] = (household.stop_in(day.month), day)
  }

  found
}

fn expect_called_off(visit: (StopId, Date), before: Register, now: Register) {
  records = now.records
  expect records.readers == before.records.readers
    and records.households == before.records.households
  for id, awaited in awaited_visits(before) {
    if awaited != visit {
      expect awaited_visits(now).get(id) == awaited
    } else if before.copies[id].place is :lent(loan) {
      next = today()
        .through(after(today(), 400))
        .first_where(day => records.bus_visits(loan.reader, day))
      expect now.copies[id].place is :lent(moved) and moved.due == next
    } else {
      expect now.copies[id].place is :aboard
    }
  }
}

// Returns how many visits it called off.
fn try_each_earlier_visit(tab: BrowserTab, register: Register) -> Int {
  records = register.records
  tab.store(:unsent, "register", json.encode(register))
  open_visits = Set.of(awaited_visits(register).values())
    .keys()
    .filter(
      ((stop, day)) => day < today()
        and not records.households.any(
          (_, it) => it.stop_in(day.month) == stop and it.outcomes.has(day)
        )
    )

  expect ["2026", "2027-01", "2027-02"].sum(it => tab.count(css("[href^=\"/trips/{it}\"]")))
    == open_visits.size
  for (stop, day) in open_visits {
    name = records.stops[stop].name
    tab.click(css("[aria-label=\"{name}\"] li:has([href=\"/trips/{day}\"]) button"))
    now = read_register(tab.stored(:unsent, "register") else "") else panic("it's read")
    expect_called_off((stop, day), register, now)
    tab.click("Undo")
    expect tab.stored(:unsent, "register") == json.encode(register)
  }

  open_visits.size
}

// The generated registers were last touched in January, so all their visits have since gone by.
test "no book is left waiting for an earlier visit that nobody recorded" {
  set_time_limit(3m)
  tab = open(village(), "/stops")
  var tried = 0
  for seed in 0..40 { tried += try_each_earlier_visit(tab, world(u32(seed))) }
  expect tried >= 20
}
