// How dates, levels and timetables are put into words.
import locale
import time { Date }
import ../rules/books { Book }
import ../rules/households { Break }
import ../rules/languages { Skill }
import ../rules/outlook { Supply }
import ../rules/standings { Standing }
import ../rules/stops { Season, Stop, Week }

// The year is left out if it's the current one.
pub fn day(date: Date, today: Date) -> Text {
  locale.date(date, if date.year == today.year { :month_and_day } else { :medium })
}

pub fn weekday_and_day(date: Date, today: Date) -> Text {
  "{locale.date(date, :short_weekday)}, {day(date, today)}"
}

pub fn levels(skill: Skill) -> Text {
  if skill.easiest == skill.hardest { return skill.easiest.label }
  "{skill.easiest.label} to {skill.hardest.label.lower_ascii()}"
}

pub fn part(book: Book) -> Text? { book.part.map(it => "{it.series}, part {it.number}") }

pub table ordinal(week: Week) -> Str {
  1    => "1st"
  2    => "2nd"
  3    => "3rd"
  else => "4th"
}

pub fn season(months: Season) -> Text {
  if months.is_all_year() { return "all year" }
  if months.first == months.last { return "in {locale.month_name(months.first)}" }
  "from {locale.month_name(months.first)} to {locale.month_name(months.last)}"
}

pub fn break_days(days: Break, today: Date) -> Text {
  first = day(days.first, today)
  last = days.last else return "Break from {first} until further notice"
  if last == days.first { "Break on {first}" } else { "Break from {first} to {day(last, today)}" }
}

pub fn schedule(stop: Stop) -> Text {
  weeks = locale.list(stop.weeks.map(week => "{ordinal(week)}"))
  "{weeks} {locale.weekday_name(stop.weekday)} at {locale.time(stop.time)}, {season(stop.season)}"
}

pub fn running_out(supply: Supply, last_visit: Date?, today: Date) -> Text {
  if supply == :used_up { return "Already" }
  visit = last_visit else return "Not within a year"
  if visit == today { "Today" } else { day(visit, today) }
}

pub fn standing(now: Standing, today: Date) -> Text {
  match now {
    :packed(visit) => "Packed for {day(visit, today)}"
    :kept(visit) => "Kept for {day(visit, today)}"
    :stays_aboard => "A copy stays aboard"
    :no_copy => "Waiting for a copy"
    :not_ready(:earlier_part(number)) => "Waiting for part {number}"
    :not_ready(:far_visit) => "Waiting for a visit within five weeks"
    :not_ready(:no_due_date) => "Waiting for a visit at which it could be due"
    :not_ready(:in_household) => "Waiting for someone else in the household to finish it"
    :not_ready(:taken_out(visit)) =>
      "Taken out for {day(visit, today)}, so waiting for a later visit"
  }
}
