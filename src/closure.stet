// The days on which the hall is closed.
import time { Date }
import ./hall { Hall }
import ./wall_clock { Span }

// Days are kept by their numbers, since a booking can reach beyond the range of a Date.
pub type ClosedDays { numbers: Set<Int> }

pub fn ClosedDays.of(hall: Hall) -> ClosedDays {
  ClosedDays { numbers: Set.of(hall.closed_dates.map(date => Int(date.day_number()))) }
}

pub fn ClosedDays.has(self, date: Date) -> Bool { @numbers.has(date.day_number()) }

pub fn ClosedDays.has_all_of(self, span: Span) -> Bool {
  (first, last) = span.day_numbers()
  for number in first..last + 1 {
    if not @numbers.has(number) { return false }
  }

  true
}
