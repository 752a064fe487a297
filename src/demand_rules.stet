// The terms of the claims in demands.stet, and the promise that follows from them.
part of room_day

spec fn is_made_from(day: RoomDay, bookings: [Booking], conditions: Conditions) -> Bool {
  asked = bookings.filter_map(each => demand_on(day.date, each, conditions))
  day.room == conditions.room.name
    and day.demands == asked.filter(demand => not demand.booking.has_ended(conditions.now))
    and day.ended == asked.filter(demand => demand.booking.has_ended(conditions.now))
    and day.rates == conditions.rates_on(day.date)
    and day.is_closed == conditions.closed_dates.has(day.date)
}

// What one booking asks of a room on a date. No other booking comes into it.
spec fn demand_on(date: Date, booking: Booking, conditions: Conditions) -> Demand? {
  span = try conditions.heated_span(booking)
  own_span = wall_clock.span(conditions.zone, booking.start, booking.end)
  if closure.lies_wholly_on(own_span, conditions.closed_dates) { return none }
  if closure.is_cut_off(date, own_span, conditions.closed_dates) { return none }
  own_time = own_span.on(date)
  Demand {
    booking,
    period: try span.on(date),
    own_time,
    has_begun: booking.start <= conditions.now,
  }
}

// What a run gives `from_bookings`, besides the hall and the temperature.
pub data Run { bookings: List<Booking>, dates: List<Date>, now: Moment }

// **A booking asks for all of its time,** from the start of its warm-up, on whichever day it falls.
// From the booking's start, that's its own time. It has to have some moment on an open day, and
// asks for no warm-up before a closed day that has begun by the time that it starts.
pub proof fn a_booking_asks_for_every_moment(
  hall: Hall,
  outdoor: Celsius,
  run: Run,
  room: Room,
  booking: Booking,
  moment: Moment,
  day: RoomDay,
  minute: Int,
) {
  require hall.rooms.has(room), run.bookings.has(booking), room.is_named(booking.room)
  require wall_clock.is_ordinary(moment), booking.start < booking.end, run.now < booking.end
  require booking.start - 1m * room.warm_up_minutes(outdoor) <= moment < booking.end
  require any open: Moment {
    wall_clock.is_ordinary(open)
      and booking.start <= open < booking.end
      and not closure.falls_on(wall_clock.reading_at(hall.zone(), open), hall.closed_dates)
  }

  require booking.start <= moment
    or (wall_clock.is_ordinary(booking.start) and every closed in hall.closed_dates {
      closed <= day.date
        or wall_clock.reading_at(hall.zone(), booking.start) < wall_clock.reading_of(closed, 0)
    })

  require from_bookings(hall, run.bookings, outdoor, run.dates, run.now).has(day)
  require day.room == room.name, 0 <= minute < minutes_per_day
  require wall_clock.reading_of(day.date, minute) == wall_clock.reading_at(hall.zone(), moment)
  claim any demand in day.demands {
    demand.booking == booking
      and demand.period.has(minute)
      and (moment < booking.start or demand.is_own_time(minute))
  }

  zone = hall.zone()
  conditions = Conditions(room, hall, zone, outdoor, run.now)
  own_span = wall_clock.span(zone, booking.start, booking.end)
  prove not closure.lies_wholly_on(own_span, hall.closed_dates)
  prove not closure.is_cut_off(day.date, own_span, hall.closed_dates)
  prove day.demands
    == run.bookings
      .filter_map(each => demand_on(day.date, each, conditions))
      .filter(demand => not demand.booking.has_ended(run.now))
  prove conditions.heated_span(booking) is not none
  prove demand_on(day.date, booking, conditions) is some(demand)
    and demand.period.has(minute)
    and (moment < booking.start or demand.is_own_time(minute))
}

// A day that takes in what the next booking asks is made from the bookings up to that one.
proof fn one_more_booking(day: RoomDay, bookings: [Booking], at: Size, conditions: Conditions) {
  require at < bookings.size, is_made_from(day, bookings[..at], conditions)
  claim every next: RoomDay {
    if next == RoomDay { ..day, demands: next.demands, ended: next.ended }
        and match demand_on(day.date, bookings[at], conditions) {
          none => next == day
          some(demand) if bookings[at].has_ended(conditions.now) =>
            next.demands == day.demands and next.ended == day.ended + [demand]
          some(demand) => next.demands == day.demands + [demand] and next.ended == day.ended
        } {
      is_made_from(next, bookings[..at + 1], conditions)
    }
  }
}
