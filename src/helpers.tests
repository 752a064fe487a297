// Shorthand that the tests share.
import time { Date }
import tzdata
import zone { Zone }
import ./period { Period }

pub fn london() -> Zone { tzdata.load("Europe/London") else panic("London has a zone") }
pub fn date(text: Str) -> Date { Date.parse(text) else panic("that's a date") }

// Reads a time in UTC, such as "2027-03-01 09:00".
pub fn utc(text: Str) -> Moment {
  time.parse("{text}:00Z") else panic("that's a date and a time")
}

// Reads a period such as "08:00-10:30".
pub fn at(text: Str) -> Period {
  (from, some(to)) = text.cut('-') else panic("a period has a dash")
  start = period.parse_minute(from) else panic("a period starts with a time")
  end = period.parse_minute(to) else panic("a period ends with a time")
  Period { start, end }
}

// Reads periods that have spaces between them.
pub fn all_at(text: Str) -> List<Period> { text.words().map(word => at(word)) }

// Generated periods are whole hours, so that they often touch, overlap and tie.
pub data Hours { first: FirstHour, count: HourCount }
pub type FirstHour = Int where 0 <= it <= 21
pub type HourCount = Int where 1 <= it <= 3

pub fn Hours.period(self) -> Period { Period { start: @first * 60, end: (@first + @count) * 60 } }
