// Keeps a day's plan up to date. A run can be held up for minutes, and would then undo a later
// run's work if it went by what it knew when it began.
import time { Date }
import zone { Zone }
import ./calendar { Booking, Calendar }
import ./hall { Celsius, Hall }
import ./room_day { RoomDay }
import ./wall_clock { days_after }

// `bookings` are the calendar's from `since` on, as they were last read.
pub type Tracker {
  pub readonly hall: Hall,
  zone: Zone,  // Loading it for each day would be slow.
  pub readonly outdoor: Celsius,
  calendar: read Calendar,
  since: Moment,
  pub readonly bookings: List<Booking>,
  pub readonly has_seen_change: Bool = false,
  pub readonly has_missed_read: Bool = false,
}
  claim identical(@zone, @hall.zone())

pub fn Tracker.new(
  hall: Hall,
  outdoor: Celsius,
  calendar: Calendar,
  since: Moment,
  bookings: [Booking],
) -> Tracker {
  claim not result.has_missed_read

  Tracker { hall, zone: hall.zone(), outdoor, calendar, since, bookings }
}

pub fn Tracker.is_over(self, day: RoomDay) -> Bool {
  claim last Clock.now() returned now
    and wall_clock.earliest_to_come(@hall.zone(), now) is (today, _)
    and result == (day.date < today)

  day.date < @today(Clock.now())
}

// Whether it's today or tomorrow. Old bookings can do a later day no lasting harm, since the run
// starts over before that day begins. But heat that's in the past by then can't be put back.
pub fn Tracker.is_near(self, day: RoomDay) -> Bool {
  claim last Clock.now() returned now
    and wall_clock.earliest_to_come(@hall.zone(), now) is (today, _)
    and result == (day.date.day_number() <= today.day_number() + 1)

  day.date <= days_after(@today(Clock.now()), 1)
}

// Reads the bookings that can reach this day again. A calendar that fails mustn't leave the day
// cold or hold up the others, so the run then goes on with the bookings that it has.
pub fn Tracker.refresh(edit self, day: RoomDay) {
  claim (@hall, @outdoor, @since) == (old @hall, old @outdoor, old @since)
  claim @has_seen_change == (old @has_seen_change or @bookings != old @bookings)
  claim @has_missed_read
    or (last Calendar.refreshed(_, _, from, to) returned latest
      and latest == @bookings
      and from == @since
      and to == @reach(day.date))
  claim @has_missed_read == (old @has_missed_read or Calendar.refreshed failed)

  if @has_missed_read { return }
  latest = @calendar.refreshed(@bookings, @since, @reach(day.date)) catch _ {
    @has_missed_read = true
    return
  }

  if latest != @bookings { @has_seen_change = true }
  @bookings = latest
}

// Returns the day as a run that began now would plan it, or none if it's over. A day that isn't
// near is returned as it is.
pub fn Tracker.current(self, day: RoomDay) -> RoomDay? {
  claim last Clock.now() returned now
    and wall_clock.earliest_to_come(@hall.zone(), now) is (today, _)
    and match result {
      none => day.date < today
      some(made) => made.room == day.room
        and made.date == day.date
        and ((day.date > days_after(today, 1) and made == day)
          or (day.date >= today and @gives(made, now)))
    }

  claim if result is some(made) and made != day {
    made.is_closed == @hall.closed_dates.has(day.date)
  }

  now = Clock.now()
  today = @today(now)
  if day.date < today { return none }
  if day.date > days_after(today, 1) { return day }
  until = @reach(day.date)
  day.remade(@hall, @bookings.filter(booking => booking.start < until), @outdoor, now)
}

// It's one of the days that `from_bookings` makes from all the bookings that can reach its date.
spec fn Tracker.gives(self, day: RoomDay, now: Moment) -> Bool {
  until = @reach(day.date)
  near = @bookings.filter(booking => booking.start < until)
  if room_day.from_bookings(@hall, near, @outdoor, [day.date], now) returns days { days.has(day) }
}

fn Tracker.today(self, now: Moment) -> Date { wall_clock.earliest_to_come(@zone, now).0 }

fn Tracker.reach(self, date: Date) -> Moment { horizon(@hall, @outdoor, days_after(date, 1)) }

// A booking that starts before this may need heat before `date`, for its warm-up.
pub fn horizon(hall: Hall, outdoor: Celsius, date: Date) -> Moment {
  claim every room in hall.rooms {
    result >= hall.zone().start_of_day(date) + 1m * room.warm_up_minutes(outdoor)
  }

  hall.zone().start_of_day(date) + hall.longest_warm_up(outdoor)
}
