// Makes each room's days from the bookings.
part of room_day

// All that a room's days depend on, apart from the bookings.
data Conditions {
  room: read Room,
  zone: read Zone,
  closed_dates: [Date],
  outdoor: Celsius,
  now: Moment,
}

// The hall's zone is passed in, since loading it for each room would be slow.
fn Conditions.new(room: Room, hall: Hall, zone: Zone, outdoor: Celsius, now: Moment) -> Conditions {
  // The claims below go by these conditions too, so they have to be just what was given.
  claim result.room == room and identical(result.zone, zone)
  claim result.closed_dates == hall.closed_dates and result.outdoor == outdoor and result.now == now

  Conditions { room, zone, closed_dates: hall.closed_dates, outdoor, now }
}

// Returns a day for each date and room, soonest first. `bookings` are in order of their starts.
pub fn from_bookings(
  hall: Hall,
  bookings: [Booking],
  outdoor: Celsius,
  dates: [Date],
  now: Moment,
) -> List<RoomDay> {
  // **Every room has a day for every date.**
  claim result.size == hall.rooms.size * dates.size
  claim every room in hall.rooms {
    every date in dates {
      any day in result { day.room == room.name and day.date == date }
    }
  }

  // **No booking that takes place is left out of a day, or changes what another asks of it.**
  claim every day in result {
    any room in hall.rooms {
      is_made_from(day, bookings, Conditions(room, hall, hall.zone(), outdoor, now))
    }
  }

  claim every day in result { day.is_closed == hall.closed_dates.has(day.date) }

  claim every room in hall.rooms {
    every day in for_room(Conditions(room, hall, hall.zone(), outdoor, now), bookings, dates) {
      result.has(day)
    }
  }

  // Only today has minutes that are over.
  claim every day in result {
    wall_clock.earliest_to_come(hall.zone(), now) is (today, minute)
      and day.now == if day.date == today { minute } else { 0 }
  }

  zone = hall.zone()
  var days = List<RoomDay>()
  for room in hall.rooms {
    days.append(for_room(Conditions(room, hall, zone, outdoor, now), bookings, dates))
  }

  days.sort_by(day => day.date)
  days
}

// Returns the same room's day as a run with these bookings would plan it at `now`.
pub fn RoomDay.remade(
  self,
  hall: Hall,
  bookings: [Booking],
  outdoor: Celsius,
  now: Moment,
) -> RoomDay {
  claim result.room == @room and result.date == @date
  claim result.is_closed == hall.closed_dates.has(@date)
  claim if from_bookings(hall, bookings, outdoor, [@date], now) returns days { days.has(result) }

  room =
    hall.rooms.first_where(each => each.name == @room) else panic("a day's room is in the hall")
  for_room(Conditions(room, hall, hall.zone(), outdoor, now), bookings, [@date])[0]
}

fn for_room(conditions: Conditions, bookings: [Booking], dates: [Date]) -> List<RoomDay> {
  claim result.size == dates.size
  claim every index, day in result {
    day.date == dates[index] and is_made_from(day, bookings, conditions)
  }

  claim every day in result {
    wall_clock.earliest_to_come(conditions.zone, conditions.now) is (today, minute)
      and day.now == if day.date == today { minute } else { 0 }
  }

  Conditions { room, zone, now, .. } = conditions
  (today, minute) = wall_clock.earliest_to_come(zone, now)
  closed_days = ClosedDays.of(conditions.closed_dates)
  var days = dates.map(date => RoomDay {
    room: room.name,
    date,
    now: if date == today { minute } else { 0 },
    demands: [],
    rates: conditions.rates_on(date),
    is_closed: closed_days.has(date),
  })

  for at, booking in bookings {
    // Each day has the demands of the bookings so far.
    invariant every index, day in days {
      day.date == dates[index] and is_made_from(day, bookings[..at], conditions)
    }

    span = conditions.heated_span(booking) else continue
    own_span = wall_clock.span(zone, booking.start, booking.end)
    if closed_days.has_all_of(own_span) { continue }  // It won't take place.
    for done, edit day in days {
      invariant every index, each in days { each.date == dates[index] }
      invariant every index in 0..done { is_made_from(days[index], bookings[..at + 1], conditions) }

      invariant every index in done..days.size {
        is_made_from(days[index], bookings[..at], conditions)
      }

      proof one_more_booking(day, bookings, at, conditions)
      part = span.on(day.date) else continue
      if closed_days.cuts_off(day.date, own_span) { continue }
      own_time = own_span.on(day.date)
      demand = Demand { booking, period: part, own_time, has_begun: booking.start <= now }
      if booking.has_ended(now) { day.ended.push(demand) } else { day.demands.push(demand) }
    }
  }

  days
}

fn Conditions.rates_on(self, date: Date) -> Rates? {
  rates = try @room.rates(@outdoor)
  if wall_clock.clocks_change_on(@zone, date) { none } else { rates }
}

// From the start of the booking's warm-up to its end, or none if it asks nothing of this room.
fn Conditions.heated_span(self, booking: Booking) -> Span? {
  claim (result is not none) == (@room.is_named(booking.room) and booking.start < booking.end)
  claim if result is some(span) {
    every moment: Moment {
      if wall_clock.is_ordinary(moment)
          and booking.start - 1m * @room.warm_up_minutes(@outdoor) <= moment < booking.end {
        span.has(wall_clock.reading_at(@zone, moment))
      }
    }
  }

  if not @room.is_named(booking.room) or booking.end <= booking.start { return none }
  wall_clock.span(@zone, booking.start - 1m * @room.warm_up_minutes(@outdoor), booking.end)
}
