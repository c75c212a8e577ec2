import time { Date, TimeOfDay }
import ./stops { Season, Stop, Week, Weekday }

pub fn date(text: Str) -> Date { Date.parse(text) else panic("a test's date is valid") }

pub fn stop(name: Str, weekday: Weekday, weeks: List<Week>, season: Season = Season {}) -> Stop {
  Stop { name, weekday, weeks, season, time: TimeOfDay { hour: 10, minute: 0, second: 0, ms: 0 } }
}
