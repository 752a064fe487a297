// Shorter warm-ups, for a room that's still warm from an earlier booking.
part of room_day

pub fn RoomDay.keeps_warmth(self, timetable: Timetable) -> Bool {
  not @is_closed and @rates is not none and has_slot_for_every_stretch(timetable)
}

// A stretch counts even if it needs no heat, so that neither bookings nor the passing of time can
// change the answer.
fn has_slot_for_every_stretch(timetable: Timetable) -> Bool {
  not plan.is_short([period.whole_day], timetable.protected_periods(), timetable.capacity())
}

// Returns the day with the warm-ups that its bookings get, by the past heat that these slots show.
pub fn RoomDay.shortened(self, timetable: Timetable) -> RoomDay {
  claim result.room == @room and result.date == @date and result.now == @now
  claim match @warmth(timetable) {
    none => result == self
    some(warmth) => warmth.gives_all(@demands, result.demands)
  }

  warmth = @warmth(timetable) else return self
  RoomDay { ..self, demands: warmth.shorten_all(@demands) }
}

// All that a day's warm-ups depend on. `standing` has the bookings that have ended too.
pub data Warmth { rates: Rates, standing: List<Demand>, timetable: Timetable, now: Minute }

pub fn RoomDay.warmth(self, timetable: Timetable) -> Warmth? {
  if not @keeps_warmth(timetable) { return none }
  Warmth { rates: try @rates, standing: @demands + @ended, timetable, now: @now }
}

fn Warmth.shorten_all(self, demands: [Demand]) -> List<Demand> {
  claim @gives_all(demands, result)

  warm_ends = @warm_ends()
  demands.map(demand => {
    own = demand.own_time else return demand
    start = @start_after(warm_ends[own.start], demand)
    is_shortened = start > demand.period.start
    Demand { ..demand, period: Period { start, end: demand.period.end }, is_shortened }
  })
}

// Returns, for each minute, the latest end of the bookings that start before it and leave the room
// warm.
fn Warmth.warm_ends(self) -> List<Minute?> {
  claim result.size == minutes_per_day
  claim every minute, end in result { end == @warm_end_at(minute) }

  var ends = List<Minute?>(), latest: Minute? = none
  for minute in 0..minutes_per_day {
    ends.push(latest)
    latest = @next_warm_end(latest, minute)
  }

  ends
}

// Takes in the bookings that start in this minute. None of them can shorten another's warm-up.
fn Warmth.next_warm_end(self, warm_end: Minute?, minute: Minute) -> Minute? {
  claim is_no_later(warm_end, result)
  claim every demand in @standing {
    if demand.starts_at(minute) and @leaves_room_warm(warm_end, demand) {
      is_no_later(demand.period.end, result)
    }
  }

  claim result == warm_end or any demand in @standing {
    demand.starts_at(minute) and @leaves_room_warm(warm_end, demand) and result == demand.period.end
  }

  var latest = warm_end
  for demand in @standing {
    if demand.starts_at(minute) and @leaves_room_warm(warm_end, demand) {
      latest = max(latest else 0, demand.period.end)
    }
  }

  latest
}

fn Demand.starts_at(self, minute: Minute) -> Bool { @own_time is some(own) and own.start == minute }

// Returns when a booking's warm-up begins, if the room was last left warm at `warm_end`.
fn Warmth.start_after(self, warm_end: Minute?, demand: Demand) -> Minute {
  full_start = demand.period.start
  (some(own), some(left_at)) = (demand.own_time, warm_end) else return full_start
  start = own.start - @rates.rewarm_minutes(max(own.start - left_at, 0))
  if start <= full_start or @timetable.is_off_within(start, own.start) { full_start } else { start }
}

fn Warmth.leaves_room_warm(self, warm_end: Minute?, demand: Demand) -> Bool {
  own = demand.own_time else return false
  start = @start_after(warm_end, demand)
  begins_today = start > demand.period.start or own.start - start >= @rates.full_warm_up
  begins_today and @heats_all(start, demand.period.end)
}

fn Warmth.heats_all(self, start: Minute, end: Minute) -> Bool {
  claim result == every minute in start..end { @is_heated(minute) }

  for minute in start..min(end, @now) {
    if not @timetable.heats(minute) { return false }
  }

  not @timetable.is_off_within(start, end)
}
