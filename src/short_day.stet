// Who gets heat on a *short* day, when more stretches need it than there are slots for bookings.
part of room_day

fn RoomDay.is_short(self, timetable: Timetable) -> Bool {
  claim result == is_short_day(self, timetable)

  plan.is_short(@needs(timetable), timetable.protected_periods(), timetable.capacity())
}

// Returns the needs, less the warm-up that a short day gives up.
fn RoomDay.kept_needs(self, timetable: Timetable) -> List<Period> {
  claim every minute in 0..minutes_per_day {
    covers(result, minute)
      == (minute >= timetable.running_since(@now) and is_kept(self, timetable, minute))
  }

  if not @is_short(timetable) { return @needs(timetable) }
  protected = timetable.protected_periods()
  earliest = timetable.running_since(@now)
  @demands.filter_map(demand => demand.kept_part(protected)?.since(earliest))
}

// Returns the booking's own time, and the warm-up that no protected period cuts off from it. No
// other booking comes into it, or canceling that one could cost this one its heat.
fn Demand.kept_part(self, protected: [Period]) -> Period? {
  claim every minute in 0..minutes_per_day {
    (result is some(part) and part.has(minute))
      == (@period.has(minute) and @reaches_own_time(protected, minute))
  }

  own = try @own_time
  var start = @period.start, end = @period.end
  for at, held in protected {
    // An end has moved only because of a protected period, and none so far has been overlooked.
    invariant start == @period.start
      or (start <= own.start and (covers(protected, start - 1) or covers(protected, own.start)))
    invariant end == @period.end
      or (end >= own.end and (covers(protected, end) or covers(protected, own.end - 1)))
    invariant every earlier in protected[..at] {
      earlier.start > own.start or min(earlier.end, own.start) <= start
    }

    invariant every earlier in protected[..at] {
      earlier.end < own.end or max(earlier.start, own.end) >= end
    }

    if held.start <= own.start { start = max(start, min(held.end, own.start)) }

    // When the clocks go back, a warm-up can have later readings than its booking.
    if held.end >= own.end { end = min(end, max(held.start, own.end)) }
  }

  // Any other minute reaches the booking's own time through one of these two.
  prove @is_own_time(own.start) and @is_own_time(own.end - 1)
  period.within_day(start, end)
}

pub spec fn Demand.is_own_time(self, minute: Int) -> Bool {
  @own_time is some(own) and own.start <= minute < own.end
}

// The minute is the booking's own, or is in a stretch that holds one that is.
spec fn Demand.reaches_own_time(self, protected: [Period], minute: Int) -> Bool {
  @is_own_time(minute) or any own in 0..minutes_per_day {
    @is_own_time(own) and plan.is_clear(protected, min(minute, own), max(minute, own) + 1)
  }
}

spec fn is_short_day(day: RoomDay, found: Timetable) -> Bool {
  plan.stretches_before(day.needs(found), found.protected_periods(), minutes_per_day)
    > found.capacity()
}

// The booking asks for the minute, and doesn't give it up on this day.
pub spec fn keeps(demand: Demand, day: RoomDay, found: Timetable, minute: Int) -> Bool {
  demand.period.start <= minute < demand.period.end
    and (not is_short_day(day, found) or demand.reaches_own_time(found.protected_periods(), minute))
}

pub spec fn is_kept(day: RoomDay, found: Timetable, minute: Int) -> Bool {
  any demand in day.demands { keeps(demand, day, found, minute) }
}

// **No slot goes on warm-up alone while a booking goes cold for want of one.** If an update leaves
// any minute of a booking cold, and the caretaker hasn't taken that minute, then each booked slot
// heats some booking's own time. It supposes that each booking asks for its own time, and isn't
// over. On a day that keeps warmth, nobody goes cold for want of a slot.
pub proof fn no_slot_goes_on_warm_up_alone(
  day: RoomDay,
  found: Timetable,
  left: Timetable,
  cold: Int,
  heated: Period,
) {
  require every demand in day.demands {
    if demand.own_time is some(own) {
      demand.period.start <= own.start and day.now < own.end <= demand.period.end
    }
  }

  require not day.keeps_warmth(found)
  require rewrite.is_finished(left, found, day.wanted(found)), left.slots.has(:booked(heated))
  require cold >= day.now, asks_for(day, cold)
  require not left.heats(cold), not covers(found.protected_periods(), cold)
  claim any demand in day.demands { demand.own_time is some(own) and own.overlaps(heated) }

  protected = found.protected_periods()
  if day.is_short(found) {
    plan.a_period_takes_whole_needs(day.kept_needs(found), protected, found.capacity(), heated)
    prove every demand in day.demands {
      if keeps(demand, day, found, heated.start) {
        demand.own_time is some(own) and own.overlaps(heated)
      }
    } by {
      kept_heat_meets_own_time(demand, protected, found.running_since(day.now), heated)
    }
  } else {
    plan.only_a_short_day_leaves_a_need_cold(day.needs(found), protected, found.capacity(), cold)
  }
}

// Warm-up that's kept runs unbroken into its booking, so a period can't stop short of that.
proof fn kept_heat_meets_own_time(
  demand: Demand,
  protected: [Period],
  earliest: Int,
  heated: Period,
) {
  require demand.own_time is some(own)
    and demand.period.start <= own.start
    and earliest < own.end <= demand.period.end
  require heated.start >= earliest,
    demand.period.has(heated.start),
    demand.reaches_own_time(protected, heated.start)
  require every minute in earliest..minutes_per_day {
    if (minute == heated.start - 1 or minute == heated.end)
        and demand.period.has(minute)
        and demand.reaches_own_time(protected, minute) {
      covers(protected, minute)
    }
  }

  claim demand.own_time is some(own) and own.overlaps(heated)

  some(own) = demand.own_time else return
  if heated.end <= own.start {
    prove plan.is_clear(protected, heated.end, own.start + 1)
  } else if heated.start >= own.end {
    prove plan.is_clear(protected, own.end - 1, heated.start)
  }
}
