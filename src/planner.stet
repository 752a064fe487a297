// Keeps a day's plan up to date. A run can be held up for minutes, and would then undo a later
// run's work if it went by what it knew when it began.
import time { Date }
import ./calendar { Booking }
import ./hall { Celsius, Hall }
import ./room_day { RoomDay }
import ./wall_clock { days_after }

pub data Planner { hall: Hall, outdoor: Celsius, bookings: List<Booking> }

// Returns the day as a run that began now would plan it, or none if it's over.
pub fn Planner.current(self, day: RoomDay) -> RoomDay? {
  claim last Clock.now() returned now
    and wall_clock.earliest_to_come(@hall.zone(), now) is (today, _)
    and match result {
      none => day.date < today
      some(made) => made.room == day.room
        and made.date == day.date
        and ((day.date > today and made == day) or (day.date >= today and @gives(made, now)))
    }

  claim if result is some(made) and made != day {
    made.is_closed == @hall.closed_dates.has(day.date)
  }

  now = Clock.now()
  (today, _) = wall_clock.earliest_to_come(@hall.zone(), now)
  if day.date < today { return none }
  if day.date > today { return day }  // The time makes no difference to it yet.
  until = horizon(@hall, @outdoor, days_after(day.date, 1))
  day.remade(@hall, @bookings.filter(booking => booking.start < until), @outdoor, now)
}

// It's one of the days that `from_bookings` makes from all the bookings that can reach its date.
spec fn Planner.gives(self, day: RoomDay, now: Moment) -> Bool {
  until = horizon(@hall, @outdoor, days_after(day.date, 1))
  near = @bookings.filter(booking => booking.start < until)
  if room_day.from_bookings(@hall, near, @outdoor, [day.date], now) returns days { days.has(day) }
}

// A booking that starts before this may need heat before `date`, for its warm-up.
pub fn horizon(hall: Hall, outdoor: Celsius, date: Date) -> Moment {
  claim every room in hall.rooms {
    result >= hall.zone().start_of_day(date) + 1m * room.warm_up_minutes(outdoor)
  }

  hall.zone().start_of_day(date) + hall.longest_warm_up(outdoor)
}
