// When the bus calls at a stop.
import json { Json }
import time { Date, TimeOfDay }

pub type Month = Int where 1 <= it <= 12

// Monday is 1.
pub type Weekday = Int where 1 <= it <= 7

// Which of a month's Tuesdays, say. Most months have no fifth, so it's never a regular day.
pub type Week = Int where 1 <= it <= 4

// A run of whole months, which may go over the New Year, as November to April does.
pub data Season { first: Month = 1, last: Month = 12 }

pub data Stop {
  name: Text,
  weekday: Weekday,
  weeks: List<Week>,
  time: TimeOfDay,
  season: Season = Season {},
  // Days that are called off, as for a storm, and days that are added to make up for one.
  canceled: List<Date> = [],
  extra: List<Date> = [],
}

pub Season is Json
pub Stop is Json

pub fn Season.has(self, month: Int) -> Bool {
  if @first <= @last { @first <= month <= @last } else { month >= @first or month <= @last }
}

pub fn Season.is_all_year(self) -> Bool { @last % 12 + 1 == @first }

pub fn week_of_month(day: Date) -> Int { (day.day - 1) / 7 + 1 }

// Whether the day is in the timetable, even if it has since been called off.
pub fn Stop.is_scheduled(self, day: Date) -> Bool {
  @extra.has(day)
    or @season.has(day.month)
      and day.weekday() == @weekday
      and @weeks.any(week => week == week_of_month(day))
}

pub fn Stop.is_served(self, day: Date) -> Bool { @is_scheduled(day) and not @canceled.has(day) }

// Returns the next `count` days in the timetable, and any extra or canceled ones after those.
pub fn Stop.coming_days(self, today: Date, count: Size) -> List<Date> {
  var days = today.through(today.plus_days(366) else today).filter(day => @is_scheduled(day))
  days.truncate(count)
  exceptions = (@extra + @canceled).filter(day => day >= today and @is_scheduled(day))
  Set.of(days + exceptions).keys().sorted()
}
