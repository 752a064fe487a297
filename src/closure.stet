// The days on which the hall is closed.
import time { Date }
import ./period { minutes_per_day }
import ./wall_clock { Span, reading_of }

// Days are kept by their numbers, since a booking can reach beyond the range of a Date.
pub type ClosedDays { numbers: Set<Int> }

pub fn ClosedDays.of(dates: [Date]) -> ClosedDays {
  claim result.is_just(dates)
  claim every date: Date { result.has(date) == dates.has(date) }

  ClosedDays { numbers: Set.of(dates.map(date => Int(date.day_number()))) }
}

pub fn ClosedDays.has(self, date: Date) -> Bool { @numbers.has(date.day_number()) }

pub fn ClosedDays.has_all_of(self, span: Span) -> Bool {
  claim every dates: [Date] {
    if @is_just(dates) { result == lies_wholly_on(span, dates) }
  }

  (first, beyond) = span.day_numbers()
  for number in first..beyond {
    if not @numbers.has(number) { return false }
  }

  true
}

pub spec fn ClosedDays.is_just(self, dates: [Date]) -> Bool {
  every reading: Int {
    @numbers.has(reading.floor_div(minutes_per_day)) == falls_on(reading, dates)
  }
}

pub spec fn lies_wholly_on(span: Span, dates: [Date]) -> Bool {
  every reading: Int {
    if span.has(reading) { falls_on(reading, dates) }
  }
}

// The clock shows this reading on one of the dates.
pub spec fn falls_on(reading: Int, dates: [Date]) -> Bool {
  any date in dates {
    reading_of(date, 0) <= reading < reading_of(date, minutes_per_day)
  }
}
