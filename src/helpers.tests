// Shorthand that the tests share.
import ./period { Period }

// Reads a period such as "08:00-10:30".
pub fn at(text: Str) -> Period {
  (from, some(to)) = text.cut('-') else panic("a period has a dash")
  start = period.parse_minute(from) else panic("a period starts with a time")
  end = period.parse_minute(to) else panic("a period ends with a time")
  Period { start, end }
}
