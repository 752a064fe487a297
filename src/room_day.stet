// What the bookings ask of one room on one date, and the periods that give it to them.
import time { Date }
import zone { Zone }
import ./calendar { Booking }
import ./closure { ClosedDays }
import ./hall { Celsius, Hall, Rates, Room }
import ./period { Minute, Period, minutes_per_day }
import ./plan { covers }
import ./rewrite
import ./timetable { Slot, Timetable }
import ./wall_clock { Span }

part cancellation, closure_rules, past_heat, short_day, temperature, warmth, warmth_rules

// `period` is the part of the booking and its warm-up that falls on the day. `own_time` leaves out
// the warm-up, so it's none for a later day's booking. Only `RoomDay.shortened` shortens a warm-up.
pub data Demand {
  booking: Booking,
  period: Period,
  own_time: Period?,
  has_begun: Bool,
  is_shortened: Bool = false,
}

// `now` is the first minute that isn't over, so it's 0 on any day but today. The demands are in the
// order in which their bookings start. Those of bookings that have ended are kept apart, since they
// aren't reported. `rates` is none if the room has no cooling rate, or the clocks change that day.
// A closed day gets no heat, but has demands so that the report can say who goes without.
pub data RoomDay {
  room: Text,
  date: Date,
  now: Minute,
  demands: List<Demand>,
  ended: List<Demand> = [],
  rates: Rates? = none,
  is_closed: Bool = false,
}

// Returns a day for each date and room, soonest first. `bookings` are in order of their starts.
pub fn from_bookings(
  hall: Hall,
  bookings: [Booking],
  outdoor: Celsius,
  dates: [Date],
  now: Moment,
) -> List<RoomDay> {
  // **Every room has a day for every date.**
  claim result.size == hall.rooms.size * dates.size
  claim every room in hall.rooms {
    every date in dates {
      any day in result { day.room == room.name and day.date == date }
    }
  }

  // **No booking that takes place is left out of a day, or changes what another asks of it.**
  claim every day in result {
    any room in hall.rooms {
      is_made_from(day, bookings, room, hall.zone(), hall.closed_dates, outdoor, now)
    }
  }

  claim every day in result { day.is_closed == hall.closed_dates.has(day.date) }

  claim every room in hall.rooms {
    every day in for_room(room, hall.zone(), hall.closed_dates, bookings, outdoor, dates, now) {
      result.has(day)
    }
  }

  // Only today has minutes that are over.
  claim every day in result {
    wall_clock.earliest_to_come(hall.zone(), now) is (today, minute)
      and day.now == if day.date == today { minute } else { 0 }
  }

  zone = hall.zone()
  var days = List<RoomDay>()
  for room in hall.rooms {
    days.append(for_room(room, zone, hall.closed_dates, bookings, outdoor, dates, now))
  }

  days.sort_by(day => day.date)
  days
}

// Returns the same room's day as a run with these bookings would plan it at `now`.
pub fn RoomDay.remade(
  self,
  hall: Hall,
  bookings: [Booking],
  outdoor: Celsius,
  now: Moment,
) -> RoomDay {
  claim result.room == @room and result.date == @date
  claim result.is_closed == hall.closed_dates.has(@date)
  claim if from_bookings(hall, bookings, outdoor, [@date], now) returns days { days.has(result) }

  room =
    hall.rooms.first_where(each => each.name == @room) else panic("a day's room is in the hall")
  for_room(room, hall.zone(), hall.closed_dates, bookings, outdoor, [@date], now)[0]
}

fn for_room(
  room: Room,
  hall_zone: Zone,
  closed: [Date],
  bookings: [Booking],
  outdoor: Celsius,
  dates: [Date],
  now: Moment,
) -> List<RoomDay> {
  claim result.size == dates.size
  claim every index, day in result {
    day.date == dates[index] and is_made_from(day, bookings, room, hall_zone, closed, outdoor, now)
  }

  claim every day in result {
    wall_clock.earliest_to_come(hall_zone, now) is (today, minute)
      and day.now == if day.date == today { minute } else { 0 }
  }

  (today, minute) = wall_clock.earliest_to_come(hall_zone, now)
  closed_days = ClosedDays.of(closed)
  var days = dates.map(date => RoomDay {
    room: room.name,
    date,
    now: if date == today { minute } else { 0 },
    demands: [],
    rates: rates_on(date, room, hall_zone, outdoor),
    is_closed: closed_days.has(date),
  })

  for at, booking in bookings {
    // Each day has the demands of the bookings so far.
    invariant every index, day in days {
      day.date == dates[index]
        and is_made_from(day, bookings[..at], room, hall_zone, closed, outdoor, now)
    }

    span = heated_span(booking, room, hall_zone, outdoor) else continue
    own_span = wall_clock.span(hall_zone, booking.start, booking.end)
    if closed_days.has_all_of(own_span) { continue }  // It won't take place.
    for done, edit day in days {
      invariant every index, each in days { each.date == dates[index] }
      invariant every index in 0..done {
        is_made_from(days[index], bookings[..at + 1], room, hall_zone, closed, outdoor, now)
      }

      invariant every index in done..days.size {
        is_made_from(days[index], bookings[..at], room, hall_zone, closed, outdoor, now)
      }

      proof one_more_booking(day, bookings, at, room, hall_zone, closed, outdoor, now)
      part = span.on(day.date) else continue
      if closed_days.cuts_off(day.date, own_span) { continue }
      own_time = own_span.on(day.date)
      demand = Demand { booking, period: part, own_time, has_begun: booking.start <= now }
      if booking.has_ended(now) { day.ended.push(demand) } else { day.demands.push(demand) }
    }
  }

  days
}

// A day that takes in what the next booking asks is made from the bookings up to that one.
proof fn one_more_booking(
  day: RoomDay,
  bookings: [Booking],
  at: Size,
  room: Room,
  hall_zone: Zone,
  closed: [Date],
  outdoor: Celsius,
  now: Moment,
) {
  require at < bookings.size,
    is_made_from(day, bookings[..at], room, hall_zone, closed, outdoor, now)
  claim every next: RoomDay {
    if next == RoomDay { ..day, demands: next.demands, ended: next.ended }
        and match demand_on(day.date, bookings[at], room, hall_zone, closed, outdoor, now) {
          none => next == day
          some(demand) if bookings[at].has_ended(now) =>
            next.demands == day.demands and next.ended == day.ended + [demand]
          some(demand) => next.demands == day.demands + [demand] and next.ended == day.ended
        } {
      is_made_from(next, bookings[..at + 1], room, hall_zone, closed, outdoor, now)
    }
  }
}

fn rates_on(date: Date, room: Room, hall_zone: Zone, outdoor: Celsius) -> Rates? {
  rates = try room.rates(outdoor)
  if wall_clock.clocks_change_on(hall_zone, date) { none } else { rates }
}

// From the start of the booking's warm-up to its end, or none if it asks nothing of this room.
fn heated_span(booking: Booking, room: Room, hall_zone: Zone, outdoor: Celsius) -> Span? {
  claim (result is not none) == (room.is_named(booking.room) and booking.start < booking.end)
  claim if result is some(span) {
    every moment: Moment {
      if wall_clock.is_ordinary(moment)
          and booking.start - 1m * room.warm_up_minutes(outdoor) <= moment < booking.end {
        span.has(wall_clock.reading_at(hall_zone, moment))
      }
    }
  }

  if not room.is_named(booking.room) or booking.end <= booking.start { return none }
  wall_clock.span(hall_zone, booking.start - 1m * room.warm_up_minutes(outdoor), booking.end)
}

spec fn is_made_from(
  day: RoomDay,
  bookings: [Booking],
  room: Room,
  hall_zone: Zone,
  closed: [Date],
  outdoor: Celsius,
  now: Moment,
) -> Bool {
  asked =
    bookings.filter_map(each => demand_on(day.date, each, room, hall_zone, closed, outdoor, now))
  day.room == room.name
    and day.demands == asked.filter(demand => not demand.booking.has_ended(now))
    and day.ended == asked.filter(demand => demand.booking.has_ended(now))
    and day.rates == rates_on(day.date, room, hall_zone, outdoor)
    and day.is_closed == closed.has(day.date)
}

// What one booking asks of a room on a date. No other booking comes into it.
pub spec fn demand_on(
  date: Date,
  booking: Booking,
  room: Room,
  hall_zone: Zone,
  closed: [Date],
  outdoor: Celsius,
  now: Moment,
) -> Demand? {
  span = try heated_span(booking, room, hall_zone, outdoor)
  own_span = wall_clock.span(hall_zone, booking.start, booking.end)
  if closure.lies_wholly_on(own_span, closed) { return none }
  if closure.is_cut_off(date, own_span, closed) { return none }
  own_time = own_span.on(date)
  Demand { booking, period: try span.on(date), own_time, has_begun: booking.start <= now }
}

// **A booking asks for all of its time,** from the start of its warm-up, on whichever day it falls.
// From the booking's start, that's its own time. It has to have some moment on an open day, and
// asks for no warm-up before a closed day that has begun by the time that it starts.
pub proof fn a_booking_asks_for_every_moment(
  hall: Hall,
  outdoor: Celsius,
  run: Run,
  room: Room,
  booking: Booking,
  moment: Moment,
  day: RoomDay,
  minute: Int,
) {
  require hall.rooms.has(room), run.bookings.has(booking), room.is_named(booking.room)
  require wall_clock.is_ordinary(moment), booking.start < booking.end, run.now < booking.end
  require booking.start - 1m * room.warm_up_minutes(outdoor) <= moment < booking.end
  require any open: Moment {
    wall_clock.is_ordinary(open)
      and booking.start <= open < booking.end
      and not closure.falls_on(wall_clock.reading_at(hall.zone(), open), hall.closed_dates)
  }

  require booking.start <= moment
    or (wall_clock.is_ordinary(booking.start) and every closed in hall.closed_dates {
      closed <= day.date
        or wall_clock.reading_at(hall.zone(), booking.start) < wall_clock.reading_of(closed, 0)
    })

  require from_bookings(hall, run.bookings, outdoor, run.dates, run.now).has(day)
  require day.room == room.name, 0 <= minute < minutes_per_day
  require wall_clock.reading_of(day.date, minute) == wall_clock.reading_at(hall.zone(), moment)
  claim any demand in day.demands {
    demand.booking == booking
      and demand.period.has(minute)
      and (moment < booking.start or demand.is_own_time(minute))
  }

  prove not closure.lies_wholly_on(
    wall_clock.span(hall.zone(), booking.start, booking.end),
    hall.closed_dates,
  )
  prove not closure.is_cut_off(
    day.date,
    wall_clock.span(hall.zone(), booking.start, booking.end),
    hall.closed_dates,
  )
  prove day.demands
    == run.bookings
      .filter_map(
        each => demand_on(day.date, each, room, hall.zone(), hall.closed_dates, outdoor, run.now)
      )
      .filter(demand => not demand.booking.has_ended(run.now))
  prove heated_span(booking, room, hall.zone(), outdoor) is not none
  prove demand_on(day.date, booking, room, hall.zone(), hall.closed_dates, outdoor, run.now)
      is some(demand)
    and demand.period.has(minute)
    and (moment < booking.start or demand.is_own_time(minute))
}

// Returns the periods that the day's booked slots should hold.
pub fn RoomDay.wanted(self, timetable: Timetable) -> List<Period> {
  claim rewrite.fits(timetable, result)
  claim if @is_closed { result.size == 0 }
  claim if not @is_closed and not @keeps_warmth(timetable) {
    result == @wanted_from_cold(timetable)
  }

  claim if @warmth(timetable) is some(found) { result == found.fitted().wanted() }
  claim if @warmth(timetable) is some(found) {
    found.is_met_by(result) or found.without_ended().is_met_by(result)
  }

  if @is_closed { return [] }
  warmth = @warmth(timetable) else return @wanted_from_cold(timetable)
  warmth.fitted().wanted()
}

fn RoomDay.wanted_from_cold(self, timetable: Timetable) -> List<Period> {
  claim rewrite.fits(timetable, result)

  // `plan.periods` gets all that's kept and all the slots, so its promises hold for the real day.
  claim plan.joins_shortest_gaps(result, @kept_needs(timetable), timetable.protected_periods())
  claim every minute in 0..minutes_per_day {
    if covers(result, minute) and not is_kept(self, timetable, minute) {
      result.size == timetable.capacity()
    }
  }

  claim every period in result {
    is_kept(self, timetable, period.start) and is_kept(self, timetable, period.end - 1)
  }

  // What's kept is heated unless earlier stretches have taken all the slots.
  claim every minute in @now..minutes_per_day {
    if is_kept(self, timetable, minute) and not covers(timetable.protected_periods(), minute) {
      covers(result, minute)
        == (plan.stretches_before(@kept_needs(timetable), timetable.protected_periods(), minute + 1)
          <= timetable.capacity())
    }
  }

  plan.periods(@kept_needs(timetable), timetable.protected_periods(), timetable.capacity())
}

// The past can't be heated, so a need starts no earlier than now. But a period that's already
// running keeps its start, so that it isn't rewritten at every run.
fn RoomDay.needs(self, timetable: Timetable) -> List<Period> {
  claim every minute in 0..minutes_per_day {
    covers(result, minute) == (minute >= timetable.running_since(@now) and asks_for(self, minute))
  }

  earliest = timetable.running_since(@now)
  @demands.filter_map(demand => demand.period.since(earliest))
}

pub spec fn asks_for(day: RoomDay, minute: Int) -> Bool {
  any demand in day.demands { demand.period.start <= minute < demand.period.end }
}

// **Canceling one booking never removes another's heat.** `fewer` is `day` after cancellations. If
// an update would have heated a minute that a booking that's left didn't give up, it still does.
// On a day that keeps warmth, the rule runs from a finished update, and is in warmth_rules.stet.
pub proof fn canceling_keeps_other_heat(
  day: RoomDay,
  fewer: RoomDay,
  found: Timetable,
  left: Timetable,
  left_for_fewer: Timetable,
  minute: Int,
) {
  require not day.keeps_warmth(found), fewer.rates == day.rates, fewer.is_closed == day.is_closed
  require fewer.now == day.now, every demand in fewer.demands { day.demands.has(demand) }
  require any demand in fewer.demands { keeps(demand, day, found, minute) }
  require rewrite.is_finished(left, found, day.wanted(found))
  require rewrite.is_finished(left_for_fewer, found, fewer.wanted(found))
  claim if left.heats(minute) { left_for_fewer.heats(minute) }

  if minute >= found.running_since(day.now) {
    a_later_plan_keeps_other_heat(day, found, fewer, found, minute)
  }
}

// **Nobody goes cold for want of a slot** while bookings have more slots than the caretaker does.
pub proof fn an_update_heats_every_booking(
  day: RoomDay,
  found: Timetable,
  left: Timetable,
  minute: Int,
) {
  require not day.is_closed
  require not day.keeps_warmth(found), found.capacity() > found.protected_periods().size
  require minute >= day.now, asks_for(day, minute), not covers(found.protected_periods(), minute)
  require rewrite.is_finished(left, found, day.wanted(found))
  claim left.heats(minute)

  plan.enough_slots_heat_every_need(
    day.needs(found),
    found.protected_periods(),
    found.capacity(),
    minute,
  )
  prove covers(day.wanted_from_cold(found), minute)
}
