// Keeps a day's plan up to date. A run can be held up for minutes, and would then undo a later
// run's work if it went by what it knew when it began.
import time { Date }
import zone { Zone }
import ./calendar { Booking, Calendar }
import ./hall { Celsius, Hall }
import ./retries { Retries }
import ./room_day { RoomDay }
import ./timetable { Timetable }
import ./wall_clock { days_after }

// A day is *near* if it's today or tomorrow, when heat that a run takes out may be past before it
// can be put back. A later day is safe, since the run starts over before it begins.
pub type Timing = over | near | later

// What the calendar did during a pass. A change is *unchecked* if some write went ahead on the old
// bookings, because the calendar couldn't be read first.
pub type Drift = unchanged | changed | changed_unchecked

// `bookings` are the calendar's from `since` on, as they were last read.
pub type Tracker {
  pub readonly hall: Hall,
  zone: Zone,  // Loading it for each day would be slow.
  pub readonly outdoor: Celsius,
  calendar: read Calendar,
  since: Moment,
  pub readonly bookings: List<Booking>,
  pub readonly has_seen_change: Bool = false,
  has_missed_read: Bool = false,
}
  claim identical(@zone, @hall.zone())

pub fn Tracker.new(
  hall: Hall,
  outdoor: Celsius,
  calendar: Calendar,
  since: Moment,
  bookings: [Booking],
) -> Tracker {
  claim not result.has_missed_read

  Tracker { hall, zone: hall.zone(), outdoor, calendar, since, bookings }
}

pub fn Tracker.timing(self, day: RoomDay) -> Timing {
  claim last Clock.now() returned now
    and wall_clock.earliest_to_come(@hall.zone(), now) is (today, _)
    and (result is :over) == (day.date < today)
    and (result is :later) == (day.date.day_number() > today.day_number() + 1)

  @timing_at(day.date, Clock.now())
}

fn Tracker.timing_at(self, date: Date, now: Moment) -> Timing {
  (today, _) = wall_clock.earliest_to_come(@zone, now)
  if date < today { :over } else if date <= days_after(today, 1) { :near } else { :later }
}

// Returns the day as it's to be written over these slots, or none if it's over. They may be a later
// run's work, so the calendar is read again first, unless they're already right.
pub fn Tracker.checked(
  edit self,
  day: RoomDay,
  found: Timetable,
  edit retries: Retries,
) -> RoomDay? {
  claim @has_seen_change == (old @has_seen_change or @bookings != old @bookings)
  claim if result is some(made) and made != day {
    made.is_closed == @hall.closed_dates.has(day.date)
  }

  planned = try @current(day)
  if not planned.needs_write(found) { return planned }

  asked_at = Clock.monotonic()
  @refresh(day)
  retries.leave_out(Clock.monotonic() - asked_at)
  @current(day)
}

// Reads the bookings that can reach this day again. A calendar that fails mustn't leave the day
// cold or hold up the others, so the run then goes on with the bookings that it has.
fn Tracker.refresh(edit self, day: RoomDay) {
  claim (@hall, @outdoor, @since) == (old @hall, old @outdoor, old @since)
  claim @has_seen_change == (old @has_seen_change or @bookings != old @bookings)
  claim @has_missed_read
    or (last Calendar.refreshed(_, _, from, to) returned latest
      and latest == @bookings
      and from == @since
      and to == @reach(day.date))
  claim @has_missed_read == (old @has_missed_read or Calendar.refreshed failed)

  if @has_missed_read { return }
  latest = @calendar.refreshed(@bookings, @since, @reach(day.date)) catch _ {
    @has_missed_read = true
    return
  }

  if latest != @bookings { @has_seen_change = true }
  @bookings = latest
}

// Returns the day as a run that began now would plan it, or none if it's over. A day that isn't
// near is returned as it is.
pub fn Tracker.current(self, day: RoomDay) -> RoomDay? {
  claim last Clock.now() returned now
    and wall_clock.earliest_to_come(@hall.zone(), now) is (today, _)
    and match result {
      none => day.date < today
      some(made) => made.room == day.room
        and made.date == day.date
        and ((day.date > days_after(today, 1) and made == day)
          or (day.date >= today and @gives(made, now)))
    }

  claim if result is some(made) and made != day {
    made.is_closed == @hall.closed_dates.has(day.date)
  }

  now = Clock.now()
  match @timing_at(day.date, now) {
    :over => none
    :later => day
    :near => {
      until = @reach(day.date)
      day.remade(@hall, @bookings.filter(booking => booking.start < until), @outdoor, now)
    }
  }
}

// It's one of the days that `from_bookings` makes from all the bookings that can reach its date.
spec fn Tracker.gives(self, day: RoomDay, now: Moment) -> Bool {
  until = @reach(day.date)
  reaching = @bookings.filter(booking => booking.start < until)
  if room_day.from_bookings(@hall, reaching, @outdoor, [day.date], now) returns days {
    days.has(day)
  }
}

// `latest` is the calendar once the pass is over. A change that has since been undone still counts.
pub fn Tracker.drift(self, latest: [Booking]) -> Drift {
  if latest == @bookings and not @has_seen_change { return :unchanged }
  if @has_missed_read { :changed_unchecked } else { :changed }
}

pub spec fn Tracker.hides_no_change_since(self, earlier: Tracker) -> Bool {
  @has_seen_change or (@bookings == earlier.bookings and not earlier.has_seen_change)
}

fn Tracker.reach(self, date: Date) -> Moment { horizon(@hall, @outdoor, days_after(date, 1)) }

// A booking that starts before this may need heat before `date`, for its warm-up.
pub fn horizon(hall: Hall, outdoor: Celsius, date: Date) -> Moment {
  claim every room in hall.rooms {
    result >= hall.zone().start_of_day(date) + 1m * room.warm_up_minutes(outdoor)
  }

  hall.zone().start_of_day(date) + hall.longest_warm_up(outdoor)
}
