// A made-up register, so that there's something to try. It's set around Inari, where three Sámi
// languages are spoken side by side. The people are invented, and each title is just a common word.
import time { Date, TimeOfDay }
import ./edits
import ./households { Household, Stay }
import ./ids { HouseholdId, StopId }
import ./languages { Language, Level, Skill }
import ./packing
import ./readers { Appetite, Reader }
import ./records { Records }
import ./register { Register }
import ./sample_books
import ./stops { Season, Stop, Week, Weekday, week_of_month }
import ./visits

const days_of_history = 65

// The timetable is fitted to `today`, so that the page always opens on the morning of a trip.
pub fn sample(today: Date) -> Register {
  build(today) catch _ { panic("the sample keeps the register's rules") }
}

fn build(today: Date) -> Register {
  var records = Records { is_sample: true }
  add_people(edit records, today)
  var register = Register()
  register.amend(records, today)
  sample_books.add_backlist(edit register, today)
  for day in days_before(today, days_of_history).through(days_before(today, 1)) {
    drive(edit register, day)
  }

  sample_books.add_new_arrivals(edit register, today)
  _ = packing.pack_trip(edit register, today, today)
  register
}

fn days_before(day: Date, days: Int) -> Date { day.plus_days(-days) else day }

// Plays out a trip on which everyone is at home, and brings back what's due.
fn drive(edit register: Register, day: Date) {
  visited = register.records.households.keys()
    .filter(id => register.records.households[id].is_visited(register.records.stops, day))
  if visited.is_empty() { return }
  _ = packing.pack_trip(edit register, day, day)
  for id in register.copies_where(item => item.place is :lent(loan) and loan.due <= day) {
    visits.take_back(edit register, id)
  }

  for id in visited { visits.finish(edit register, id, day, :handed_over, day) }
}

fn add_people(edit records: Records, today: Date) {
  (weekday, week) = (today.weekday(), week_after(week_of_month(today), 0))
  fortnightly: List<Week> = [week, week_after(week, 2)]
  (other_day, next_week) = ((weekday + 3) % 5 + 1, week_after(week, 1))
  summer = Season { first: 6, last: 8 }

  anar = add_stop(edit records, "Aanaar", weekday, fortnightly, 9)
  njellim = add_stop(edit records, "Njellim", weekday, [week], 11)
  sevetti = add_stop(edit records, "Čeʹvetjäuʹrr", weekday, [week], 14)
  angeli = add_stop(edit records, "Áŋŋel", other_day, [next_week], 10)
  pasture = add_stop(edit records, "Muotkeduottar", other_day, [next_week], 13, summer)
  for id in [anar, njellim, sevetti] { edits.set_served(edit records, id, today, true) }

  var home = add_household(edit records, "Morottaja", anar)
  add_reader(edit records, home, "Máárjá", 1, [skill(:inari, :chapter, :fluent)])
  add_reader(edit records, home, "Piäkká", 1, [
    skill(:inari, :picture, :easy), skill(:north, :picture, :picture),
  ])

  home = add_household(edit records, "Länsman", anar)
  add_reader(edit records, home, "Áile", 2, [skill(:north, :easy, :fluent)])

  home = add_household(edit records, "Saijets", njellim)
  add_reader(edit records, home, "Uulá", 2, [skill(:inari, :picture, :chapter)])
  add_reader(edit records, home, "Tiina", 1, [skill(:skolt, :picture, :easy)])

  home = add_household(edit records, "Semenoff", sevetti)
  add_reader(edit records, home, "Näskk", 2, [skill(:skolt, :picture, :chapter)])
  add_reader(edit records, home, "Ååjjaž", 1, [
    skill(:skolt, :fluent, :fluent), skill(:north, :fluent, :fluent),
  ])

  home = add_household(edit records, "Magga", angeli, Stay { stop: pasture, season: summer })
  add_reader(edit records, home, "Máhtte", 1, [skill(:north, :easy, :chapter)])
  add_reader(edit records, home, "Risten", 1, [skill(:north, :picture, :easy)])

  home = add_household(edit records, "Paltto", angeli)
  add_reader(edit records, home, "Ovllá", 1, [
    skill(:north, :chapter, :fluent), skill(:inari, :easy, :easy),
  ])
}

fn week_after(week: Int, weeks: Int) -> Week { (min(week, 4) - 1 + weeks) % 4 + 1 }

fn skill(language: Language, easiest: Level, hardest: Level) -> Skill {
  Skill { language, easiest, hardest }
}

fn add_stop(
  edit records: Records,
  name: Str,
  weekday: Weekday,
  weeks: List<Week>,
  hour: Int,
  season: Season = Season {},
) -> StopId {
  time = TimeOfDay { hour, minute: 30, second: 0, ms: 0 }
  edits.save_stop(edit records, none, Stop { name, weekday, weeks, time, season })
}

fn add_household(
  edit records: Records,
  name: Str,
  home: StopId,
  away: Stay? = none,
) -> HouseholdId {
  edits.save_household(edit records, none, Household { name, home, away })
}

fn add_reader(
  edit records: Records,
  household: HouseholdId,
  name: Str,
  appetite: Appetite,
  skills: List<Skill>,
) {
  _ = edits.save_reader(edit records, none, Reader { name, household, skills, appetite })
}
