// What the bookings ask of one room on one date, and the periods that give it to them.
import time { Date }
import ./calendar { Booking }
import ./hall { Celsius, Hall, Room }
import ./period { Minute, Period, minutes_per_day }
import ./plan { covers }
import ./rewrite
import ./timetable { Timetable }
import ./wall_clock

// `period` is the part of the booking and its warm-up that falls on the day.
pub data Demand { booking: Booking, period: Period, has_begun: Bool }

// `now` is the first minute that isn't over, so it's 0 on any day but today. The demands are in the
// order in which their bookings start.
pub data RoomDay { room: Text, date: Date, now: Minute, demands: List<Demand> }

// Returns a day for each date and room, soonest first. `bookings` are in order of their starts.
pub fn from_bookings(
  hall: Hall,
  bookings: [Booking],
  outdoor: Celsius,
  dates: [Date],
  now: Moment,
) -> List<RoomDay> {
  zone = hall.zone()
  (today, minute) = wall_clock.earliest_to_come(zone, now)
  var days = List<RoomDay>()
  for room in hall.rooms {
    var room_days = dates.map(date => RoomDay {
      room: room.name,
      date,
      now: if date == today { minute } else { 0 },
      demands: [],
    })

    warm_up = 1m * room.warm_up_minutes(outdoor)
    for booking in bookings {
      if not room.is_named(booking.room) or booking.end <= booking.start { continue }
      span = wall_clock.span(zone, booking.start - warm_up, booking.end)
      for edit day in room_days {
        part = span.on(day.date) else continue
        day.demands.push(Demand { booking, period: part, has_begun: booking.start <= now })
      }
    }

    days.append(room_days)
  }

  days.sort_by(day => day.date)
  days
}

// Returns the periods that the day's booked slots should hold.
pub fn RoomDay.wanted(self, timetable: Timetable) -> List<Period> {
  claim rewrite.fits(timetable, result)

  plan.periods(@needs(timetable), timetable.protected_periods(), timetable.capacity())
}

// The past can't be heated, so a need starts no earlier than now. But a period that's already
// running keeps its start, so that it isn't rewritten at every run.
fn RoomDay.needs(self, timetable: Timetable) -> List<Period> {
  claim every minute in 0..minutes_per_day {
    covers(result, minute) == (minute >= timetable.running_since(@now) and asks_for(self, minute))
  }

  earliest = timetable.running_since(@now)
  @demands.filter_map(
    demand => period.within_day(max(demand.period.start, earliest), demand.period.end)
  )
}

spec fn asks_for(day: RoomDay, minute: Int) -> Bool {
  any demand in day.demands { demand.period.start <= minute < demand.period.end }
}

// **Canceling one booking never removes another's heat.** `fewer` is `day` after cancellations. If
// an update would have heated a minute of a booking that's left, it still does.
pub proof fn canceling_keeps_other_heat(
  day: RoomDay,
  fewer: RoomDay,
  found: Timetable,
  minute: Int,
) {
  require fewer.now == day.now, every demand in fewer.demands { day.demands.has(demand) }
  require asks_for(fewer, minute)
  claim if rewrite.outcome(found, day.wanted(found)).heats(minute) {
    rewrite.outcome(found, fewer.wanted(found)).heats(minute)
  }

  if minute >= found.running_since(day.now) {
    plan.canceling_keeps_other_heat(
      day.needs(found),
      fewer.needs(found),
      found.protected_periods(),
      found.capacity(),
      minute,
    )
  }
}

// **Nobody goes cold for want of a slot** while bookings have more slots than the caretaker does.
pub proof fn an_update_heats_every_booking(day: RoomDay, found: Timetable, minute: Int) {
  require found.capacity() > found.protected_periods().size
  require minute >= day.now, asks_for(day, minute), not covers(found.protected_periods(), minute)
  claim rewrite.outcome(found, day.wanted(found)).heats(minute)

  plan.enough_slots_heat_every_need(
    day.needs(found),
    found.protected_periods(),
    found.capacity(),
    minute,
  )
}
