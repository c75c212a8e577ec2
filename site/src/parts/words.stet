// How dates, levels and timetables are put into words.
import locale
import time { Date }
import ../rules/books { Book }
import ../rules/languages { Skill }

// The year is left out if it's the current one.
pub fn day(date: Date, today: Date) -> Text {
  locale.date(date, if date.year == today.year { :month_and_day } else { :medium })
}

pub fn weekday_and_day(date: Date, today: Date) -> Text {
  "{locale.date(date, :short_weekday)}, {day(date, today)}"
}

pub fn levels(skill: Skill) -> Text {
  if skill.easiest == skill.hardest { return skill.easiest.label }
  "{skill.easiest.label} to {skill.hardest.label.lower_ascii()}"
}

pub fn part(book: Book) -> Text? { book.part.map(it => "{it.series}, part {it.number}") }
