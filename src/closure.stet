// The days on which the hall is closed.
import time { Date }
import ./period { minutes_per_day }
import ./wall_clock { Span, reading_of }

// Days are kept by their numbers, since a booking can reach beyond the range of a Date.
pub type ClosedDays { numbers: Set<Int> }

pub fn ClosedDays.of(dates: [Date]) -> ClosedDays {
  claim result.is_just(dates)
  claim every date: Date { result.has(date) == dates.has(date) }

  ClosedDays { numbers: Set.of(dates.map(date => Int(date.day_number()))) }
}

pub fn ClosedDays.has(self, date: Date) -> Bool { @numbers.has(date.day_number()) }

pub fn ClosedDays.has_all_of(self, span: Span) -> Bool {
  claim every dates: [Date] {
    if @is_just(dates) { result == lies_wholly_on(span, dates) }
  }

  (first, beyond) = span.day_numbers()
  for number in first..beyond {
    if not @numbers.has(number) { return false }
  }

  true
}

// Whether the hall is closed on some day after `date`, up to the one on which `own_time` starts.
// Any warmth from `date` would be lost on that day.
pub fn ClosedDays.cuts_off(self, date: Date, own_time: Span) -> Bool {
  claim every dates: [Date] {
    if @is_just(dates) { result == is_cut_off(date, own_time, dates) }
  }

  // A closed date has its own midnight, so its number is in the set.
  prove every dates: [Date] {
    every closed in dates {
      if @is_just(dates) {
        falls_on(reading_of(closed, 0), dates) and @numbers.has(closed.day_number())
      }
    }
  }

  for number in date.day_number() + 1..own_time.first_day_number() + 1 {
    if @numbers.has(number) {
      prove every dates: [Date] {
        if @is_just(dates) { falls_on(number * minutes_per_day, dates) }
      }

      return true
    }
  }

  false
}

pub spec fn ClosedDays.is_just(self, dates: [Date]) -> Bool {
  every reading: Int {
    @numbers.has(reading.floor_div(minutes_per_day)) == falls_on(reading, dates)
  }
}

pub spec fn lies_wholly_on(span: Span, dates: [Date]) -> Bool {
  every reading: Int {
    if span.has(reading) { falls_on(reading, dates) }
  }
}

pub spec fn is_cut_off(date: Date, own_time: Span, dates: [Date]) -> Bool {
  any closed in dates { date < closed and not own_time.starts_before(closed) }
}

// The clock shows this reading on one of the dates.
pub spec fn falls_on(reading: Int, dates: [Date]) -> Bool {
  any date in dates {
    reading_of(date, 0) <= reading < reading_of(date, minutes_per_day)
  }
}
