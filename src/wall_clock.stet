// Converts real time, which bookings are in, to the local clock that the controller follows.
import time { Date }
import zone { Zone }
import ./period { Minute, Period, minutes_per_day }

const micros_per_minute = 60_000_000

// Readings of the clock, in minutes since it showed the start of 1970.
pub type Span { start: Int, end: Int }

pub spec fn Span.has(self, minute: Int) -> Bool { @start <= minute < @end }

pub spec fn Span.starts_before(self, date: Date) -> Bool { @start < reading_of(date, 0) }

// What the clock shows at a moment.
pub spec fn reading_at(hall_zone: Zone, moment: Moment) -> Int {
  (moment.micros() + hall_zone.offset_at(moment).seconds * 1_000_000).floor_div(60_000_000)
}

pub spec fn reading_of(date: Date, minute: Int) -> Int { date.day_number() * 24 * 60 + minute }

// Within 9,000 years of 1970, which is more than a calendar can name. Near the ends of a Moment's
// own range, adding an offset stops short.
pub spec fn is_ordinary(moment: Moment) -> Bool { -(1 << 58) < moment.micros() < 1 << 58 }

// Returns the shortest span that has every minute that the clock shows from `start` to `end`. When
// the clocks go back, its ends needn't be the readings at those two moments.
pub fn span(hall_zone: Zone, start: Moment, end: Moment) -> Span {
  require start < end
  claim every moment: Moment {
    if is_ordinary(moment) and start <= moment < end { result.has(reading_at(hall_zone, moment)) }
  }

  // So `Span.on` can't overflow.
  claim is_small(result)

  var whole = Span { start: Int.max_value(), end: Int.min_value() }, from = start
  while from < end {
    invariant is_small(whole)
      or (from == start and whole.start == Int.max_value() and whole.end == Int.min_value())

    // The offset is steady from `from` to `until`, so those two bound every reading in between.
    invariant every moment: Moment {
      if is_ordinary(moment) and start <= moment < from { whole.has(reading_at(hall_zone, moment)) }
    }

    until = min(hall_zone.next_change(from) else end, end)
    offset = Duration.from_seconds(hall_zone.offset_at(from).seconds)
    whole.start = min(whole.start, (from + offset).micros().floor_div(micros_per_minute))
    whole.end = max(whole.end, (until + offset).micros().ceil_div(micros_per_minute))
    from = until
  }

  whole
}

spec fn is_small(whole: Span) -> Bool {
  -(1 << 40) < whole.start < 1 << 40 and -(1 << 40) < whole.end < 1 << 40
}

// Returns the part of the span that falls on this date.
pub fn Span.on(self, date: Date) -> Period? {
  claim every minute in 0..minutes_per_day {
    (result is some(part) and part.has(minute)) == @has(reading_of(date, minute))
  }

  midnight = date.day_number() * minutes_per_day
  period.within_day(@start - midnight, @end - midnight)
}

pub fn Span.first_day_number(self) -> Int {
  claim every date: Date { @starts_before(date) == (result < date.day_number()) }

  @start.floor_div(minutes_per_day)
}

// Returns the numbers of the first day that the span falls on, and of the day after its last.
pub fn Span.day_numbers(self) -> (Int, Int) {
  claim every number: Int {
    (result.0 <= number < result.1) == any reading: Int {
      @has(reading) and reading.floor_div(minutes_per_day) == number
    }
  }

  if @end <= @start { return (0, 0) }
  (first, beyond) = (@first_day_number(), @end.ceil_div(minutes_per_day))

  // Each of those days has the span's start, or else its midnight is in the span.
  prove every number in first..beyond { @has(max(@start, number * minutes_per_day)) }
  (first, beyond)
}

// Returns the earliest reading that isn't over for good. That's what the clock shows now, except
// just before it goes back.
pub fn earliest_to_come(hall_zone: Zone, now: Moment) -> (Date, Minute) {
  claim every moment: Moment {
    if is_ordinary(moment) and now <= moment < now + 24h {
      reading_of(result.0, result.1) <= reading_at(hall_zone, moment)
    }
  }

  reading = span(hall_zone, now, now + 24h).start
  (Date.from_day_number(reading.floor_div(minutes_per_day)), reading.floor_mod(minutes_per_day))
}

pub fn clocks_change_on(hall_zone: Zone, date: Date) -> Bool {
  hall_zone.start_of_day(days_after(date, 1)) - hall_zone.start_of_day(date) != 24h
}

pub fn days_after(date: Date, count: Int) -> Date {
  date.plus_days(count) else panic("the clock is more than a year short of 10000")
}
