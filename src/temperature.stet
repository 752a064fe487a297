// How warm a room really is, and the promise that a shortened warm-up is enough.
part of room_day

// How far the room is below its target as a minute begins. It starts the day at the outdoor
// temperature, which is `coldest` below. The unit is a sixtieth of a hundredth of a degree, so that
// a rate's units are its change in one minute.
pub spec fn Warmth.chill_at(self, coldest: Int, minute: Minute) -> Int {
  claim if coldest >= 0 { 0 <= result <= coldest }

  if minute == 0 { return coldest }
  before = @chill_at(coldest, minute - 1)
  if @timetable.heats(minute - 1) {
    max(before - @rates.heating.units, 0)
  } else {
    min(before + @rates.cooling.units, coldest)
  }
}

// An update has finished, a full warm-up is enough, and each booking ends after it starts.
pub spec fn Warmth.is_sound(self, coldest: Int) -> Bool {
  @is_served()
    and 0 <= coldest <= @rates.full_warm_up * @rates.heating.units
    and every demand in @standing {
      if demand.own_time is some(own) { own.start < demand.period.end }
    }
}

// **A shortened warm-up never leaves anyone cold,** if the slots heat all of it. If they don't,
// `coverage.uncovered` lists the booking.
pub proof fn a_shortened_warm_up_is_enough(
  warmth: Warmth,
  coldest: Int,
  demand: Demand,
  own: Period,
) {
  require warmth.is_sound(coldest), demand.own_time == own
  require warmth.start_of(demand) > demand.period.start
  require every minute in warmth.start_of(demand)..own.start { warmth.timetable.heats(minute) }
  claim warmth.chill_at(coldest, own.start) == 0

  a_room_left_warm_is_at_target(warmth, coldest, own.start)
  rewarming_wins_back_the_loss(warmth, coldest, demand, own)
}

// The room is at its target at the latest warm end, and from this minute until then.
spec fn Warmth.is_warm_to_the_end(self, coldest: Int, minute: Minute) -> Bool {
  end = @warm_end_at(minute) else return true
  every each in min(minute, end)..=end { @chill_at(coldest, each) == 0 }
}

proof fn a_room_left_warm_is_at_target(warmth: Warmth, coldest: Int, minute: Minute) {
  require warmth.is_sound(coldest)
  claim warmth.is_warm_to_the_end(coldest, minute)

  if minute == 0 { return }
  a_room_left_warm_is_at_target(warmth, coldest, minute - 1)
  prove every demand in warmth.standing {
    every each in minute..=demand.period.end {
      if demand.starts_at(minute - 1)
          and warmth.leaves_room_warm(warmth.warm_end_at(minute - 1), demand) {
        warmth.chill_at(coldest, each) == 0
      }
    }
  } by {
    a_warm_booking_stays_at_target(warmth, coldest, demand, minute - 1, each)
  }
}

proof fn a_warm_booking_stays_at_target(
  warmth: Warmth,
  coldest: Int,
  demand: Demand,
  own_start: Minute,
  minute: Minute,
) {
  require warmth.is_sound(coldest), warmth.is_warm_to_the_end(coldest, own_start)
  require warmth.standing.has(demand), demand.starts_at(own_start)
  require warmth.leaves_room_warm(warmth.warm_end_at(own_start), demand)
  require own_start <= minute <= demand.period.end
  claim warmth.chill_at(coldest, minute) == 0

  some(own) = demand.own_time else return
  start = warmth.start_of(demand)
  if start > demand.period.start {
    rewarming_wins_back_the_loss(warmth, coldest, demand, own)
  } else {
    heat_warms(warmth, coldest, start, own.start)
  }

  // Either warm-up reaches the target.
  prove warmth.chill_at(coldest, own.start) == 0

  // The booking's own heat then holds the room there.
  heat_warms(warmth, coldest, own.start, minute)
}

proof fn rewarming_wins_back_the_loss(warmth: Warmth, coldest: Int, demand: Demand, own: Period) {
  require coldest >= 0, warmth.is_warm_to_the_end(coldest, own.start), demand.own_time == own
  require warmth.start_of(demand) > demand.period.start
  require every minute in warmth.start_of(demand)..own.start { warmth.timetable.heats(minute) }
  claim warmth.chill_at(coldest, own.start) == 0

  some(left_at) = warmth.warm_end_at(own.start) else return
  if left_at < own.start {
    cooling_takes_time(warmth, coldest, left_at, warmth.start_of(demand))
    heat_warms(warmth, coldest, warmth.start_of(demand), own.start)
  }
}

proof fn heat_warms(warmth: Warmth, coldest: Int, start: Minute, end: Minute) {
  require coldest >= 0, start <= end, every minute in start..end { warmth.timetable.heats(minute) }
  claim warmth.chill_at(coldest, end)
    <= max(warmth.chill_at(coldest, start) - (end - start) * warmth.rates.heating.units, 0)

  if start < end { heat_warms(warmth, coldest, start, end - 1) }
}

proof fn cooling_takes_time(warmth: Warmth, coldest: Int, start: Minute, end: Minute) {
  require coldest >= 0, start <= end
  claim warmth.chill_at(coldest, end)
    <= warmth.chill_at(coldest, start) + (end - start) * warmth.rates.cooling.units

  if start < end { cooling_takes_time(warmth, coldest, start, end - 1) }
}
