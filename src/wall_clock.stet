// Converts real time, which bookings are in, to the local clock that the controller follows.
import time { Date }
import zone { Zone }
import ./period { Minute, Period, minutes_per_day }

const micros_per_minute = 60_000_000

// Readings of the clock, in minutes since it showed the start of 1970.
pub type Span { start: Int, end: Int }

// Returns the shortest span that has every minute that the clock shows from `start` to `end`. When
// the clocks go back, its ends needn't be the readings at those two moments.
pub fn span(hall_zone: Zone, start: Moment, end: Moment) -> Span {
  require start < end

  var whole = Span { start: Int.max_value(), end: Int.min_value() }, from = start
  while from < end {
    until = min(hall_zone.next_change(from) else end, end)
    offset = Duration.from_seconds(hall_zone.offset_at(from).seconds)
    whole.start = min(whole.start, (from + offset).micros().floor_div(micros_per_minute))
    whole.end = max(whole.end, (until + offset).micros().ceil_div(micros_per_minute))
    from = until
  }

  whole
}

// Returns the part of the span that falls on this date.
pub fn Span.on(self, date: Date) -> Period? {
  midnight = date.day_number() * minutes_per_day
  period.within_day(@start - midnight, @end - midnight)
}

// Returns the earliest reading that isn't over for good. That's what the clock shows now, except
// just before it goes back.
pub fn earliest_to_come(hall_zone: Zone, now: Moment) -> (Date, Minute) {
  reading = span(hall_zone, now, now + 24h).start
  (Date.from_day_number(reading.floor_div(minutes_per_day)), reading.floor_mod(minutes_per_day))
}
