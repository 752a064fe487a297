// Shorter warm-ups, for a room that's still warm from an earlier booking.
part of room_day

// It takes a slot for every stretch, needed or not, so that neither bookings nor the passing of
// time can change the answer.
pub fn RoomDay.keeps_warmth(self, timetable: Timetable) -> Bool {
  @rates is not none
    and not plan.is_short([period.whole_day], timetable.protected_periods(), timetable.capacity())
}

// Returns the day with the warm-ups that its bookings get, by the past heat that these slots show.
pub fn RoomDay.shortened(self, timetable: Timetable) -> RoomDay {
  rates = @rates else return self
  if not @keeps_warmth(timetable) { return self }
  heating = Heating { rates, timetable, now: @now }
  warm_ends = heating.warm_ends(@demands + @ended)
  RoomDay {
    ..self,
    demands: @demands.map(demand => heating.shorten(demand, warm_ends)),
    ended: @ended.map(demand => heating.shorten(demand, warm_ends)),
  }
}

// All that a day's warm-ups depend on, besides its bookings.
data Heating { rates: Rates, timetable: Timetable, now: Minute }

// Returns, for each minute, the latest end of the bookings that start before it and leave the room
// warm.
fn Heating.warm_ends(self, demands: [Demand]) -> List<Minute?> {
  var ends = List<Minute?>(), latest: Minute? = none
  for minute in 0..minutes_per_day {
    ends.push(latest)
    latest = @next_warm_end(demands, minute, latest)
  }

  ends
}

// Takes in the bookings that start in this minute. None of them can shorten another's warm-up.
fn Heating.next_warm_end(self, demands: [Demand], minute: Int, warm_end: Minute?) -> Minute? {
  var latest = warm_end
  for demand in demands {
    if demand.starts_at(minute) and @leaves_room_warm(demand, warm_end) {
      latest = max(latest else 0, demand.period.end)
    }
  }

  latest
}

fn Demand.starts_at(self, minute: Int) -> Bool { @own_time is some(own) and own.start == minute }

fn Heating.shorten(self, demand: Demand, warm_ends: [Minute?]) -> Demand {
  own = demand.own_time else return demand
  start = @start_for(demand, warm_ends[own.start])
  is_shortened = start > demand.period.start
  Demand { ..demand, period: Period { start, end: demand.period.end }, is_shortened }
}

// Returns when a booking's warm-up begins, if the room was last left warm at `warm_end`.
fn Heating.start_for(self, demand: Demand, warm_end: Minute?) -> Minute {
  full_start = demand.period.start
  (some(own), some(left_at)) = (demand.own_time, warm_end) else return full_start
  start = own.start - @rates.rewarm_minutes(max(own.start - left_at, 0))
  if start <= full_start or @timetable.is_off_within(start, own.start) { full_start } else { start }
}

fn Heating.leaves_room_warm(self, demand: Demand, warm_end: Minute?) -> Bool {
  own = demand.own_time else return false
  start = @start_for(demand, warm_end)
  begins_today = start > demand.period.start or own.start - start >= @rates.full_warm_up
  begins_today and @heats_all(start, demand.period.end)
}

// There's a slot for every stretch, so only the caretaker can stop heat that's still to come.
fn Heating.heats_all(self, start: Minute, end: Minute) -> Bool {
  for minute in start..min(end, @now) {
    if not @timetable.heats(minute) { return false }
  }

  not @timetable.is_off_within(start, end)
}
