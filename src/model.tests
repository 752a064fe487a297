// A slow account of which hours are each booking's heat, written from NOTES.md's rules for short
// and closed days, with none of the program's own code. Everything here happens on the hour.
import time { Date }
import ./calendar { Booking }
import ./period { Period }

// `now` is the first hour that isn't over.
pub data ModelDay {
  midnight: Moment,
  now: Int,
  warm_up: Duration,
  protected: List<Period>,
  capacity: Int,
  bookings: List<Booking>,
  closed_dates: List<Date> = [],
}

// The hours to come of a booking and its warm-up, less those that it gives up.
pub fn ModelDay.kept_hours(self, booking: Booking) -> List<Int> {
  asked = @asked_hours(booking)
  if not @is_short() { return asked }
  own_stretches = @hours_in(booking.start, booking.end).filter_map(hour => @stretch_of(hour))
  asked.filter(hour => @stretch_of(hour) is not some(stretch) or own_stretches.has(stretch))
}

fn ModelDay.is_short(self) -> Bool {
  asked = @bookings.flat_map(booking => @asked_hours(booking))
  Set.of(asked.filter_map(hour => @stretch_of(hour))).size > @capacity
}

fn ModelDay.asked_hours(self, booking: Booking) -> List<Int> {
  if @is_closed_at(@midnight) or not @takes_place(booking) { return [] }
  @hours_in(booking.start - @warm_up, booking.end)
    .filter(hour => hour >= @now and not @closes_between(@midnight + 1h * hour, booking.start))
}

fn ModelDay.closes_between(self, first: Moment, last: Moment) -> Bool {
  @closed_dates.any(date => first < date.start_of_day() <= last)
}

fn ModelDay.takes_place(self, booking: Booking) -> Bool {
  hours = (booking.end - booking.start).seconds() / 3600
  List.filled_by(hours, hour => booking.start + 1h * hour).any(moment => not @is_closed_at(moment))
}

fn ModelDay.is_closed_at(self, moment: Moment) -> Bool { @closed_dates.has(time.date(moment)) }

fn ModelDay.hours_in(self, start: Moment, end: Moment) -> List<Int> {
  List.filled_by(24, hour => hour).filter(hour => start <= @midnight + 1h * hour < end)
}

// Tells the stretches apart by how many protected periods come before them.
fn ModelDay.stretch_of(self, hour: Int) -> Int? {
  if @protected.any(held => held.has(hour * 60)) { return none }
  @protected.count(held => held.start < hour * 60)
}
