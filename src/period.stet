// Periods within one day, in minutes since midnight on the controller's clock.

pub const minutes_per_day = 1440

// 1440 is the midnight that ends the day.
pub type Minute = Int where 0 <= it <= minutes_per_day

// It includes `start` and leaves out `end`, so periods that only touch don't overlap.
pub data Period { start: Minute, end: Minute } where start < end

pub const whole_day = Period { start: 0, end: minutes_per_day }

// Returns the part of start..end that's within the day, or none if there isn't any.
pub fn within_day(start: Int, end: Int) -> Period? {
  claim every minute in 0..minutes_per_day {
    (result is some(part) and part.has(minute)) == (start <= minute < end)
  }

  first = max(start, 0)
  last = min(end, minutes_per_day)
  if first < last { Period { start: first, end: last } } else { none }
}

pub fn Period.has(self, minute: Int) -> Bool { @start <= minute < @end }

pub fn Period.minutes(self) -> Minute { @end - @start }

pub fn Period.overlaps(self, other: Period) -> Bool {
  claim result == any minute in 0..minutes_per_day { @has(minute) and other.has(minute) }

  @start < other.end and other.start < @end
}

pub fn Period.intersection(self, other: Period) -> Period? {
  within_day(max(@start, other.start), min(@end, other.end))
}

pub fn Period.since(self, minute: Minute) -> Period? { within_day(max(@start, minute), @end) }

pub Period is Shown {
  fn text(self) -> Text { "{format_minute(@start)}-{format_minute(@end)}" }
}

pub fn format_minute(minute: Minute) -> Text {
  "{(minute / 60).zero_pad(2)}:{(minute % 60).zero_pad(2)}"
}

// Reads a time from 00:00 to 24:00.
pub fn parse_minute(text: Str) -> Minute? {
  (hour_digits, some(minute_digits)) = text.cut(':') else return none
  if hour_digits.size != 2 or minute_digits.size != 2 { return none }
  hour = try hour_digits.parse_digits(10)
  minute = try minute_digits.parse_digits(10)
  if minute < 60 { Minute.of(hour * 60 + minute) } else { none }
}
