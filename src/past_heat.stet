// Plans a day that keeps warmth. Its past heat stays in the slots, which are the only record that
// the room was really heated.
part of room_day

// Before this minute, the slots are a record that a later run will go by.
pub fn RoomDay.record_end(self, timetable: Timetable) -> Minute {
  if @keeps_warmth(timetable) { @now } else { 0 }
}

// Forgets the periods that have ended, if they would leave too few slots for what's to come.
fn Warmth.fitted(self) -> Warmth {
  claim result == self or result == @without_ended()
  claim result == self or @is_overfull()

  // **What's to come always fits.**
  claim if has_slot_for_every_stretch(@timetable) and result.is_overfull() returns is_overfull {
    not is_overfull
  }

  if not @is_overfull() { return self }
  fitted = @without_ended()

  // The past heat that's left runs on to the end of its stretch, or can be joined to what's to
  // come.
  proof same_protected_periods(fitted.timetable, @timetable)
  prove every booked in fitted.timetable.booked_periods() { booked.end >= fitted.now }
  fitted
}

pub fn Warmth.without_ended(self) -> Warmth {
  Warmth { ..self, timetable: @timetable.without_ended(@now) }
}

// Whether the past heat that's kept and the heat to come need more slots than there are.
fn Warmth.is_overfull(self) -> Bool {
  claim if result and has_slot_for_every_stretch(@timetable) {
    any booked in @timetable.booked_periods() { booked.end < @now }
  }

  (needs, barriers) = (@needs(), @barriers())
  spec protected = @timetable.protected_periods()
  prove if every booked in @timetable.booked_periods() { booked.end >= @now } {
    plan.stretches_before(needs, barriers, minutes_per_day)
      <= plan.stretches_before([period.whole_day], protected, minutes_per_day)
  } by {
    prove every part in @past_heat() { part.end == @now or covers(protected, part.end) }
    plan.narrowing_adds_no_stretch(needs, barriers, [period.whole_day], protected, minutes_per_day)
  }

  plan.is_short(needs, barriers, @timetable.capacity())
}

fn Warmth.wanted(self) -> List<Period> {
  claim rewrite.fits(@timetable, result)
  claim if not @is_overfull() { @is_met_by(result) }

  // **The past is just what's kept of it,** so no heat is added there.
  claim every minute in 0..@now {
    if not @is_overfull() { covers(result, minute) == covers(@past_heat(), minute) }
  }

  // From now on, an empty room is heated only to save a slot, and across the shortest gaps.
  claim every minute in @now..minutes_per_day {
    if covers(result, minute) and not @asks_for(minute) { result.size == @timetable.capacity() }
  }

  claim every period in result {
    covers(@needs(), period.start) and covers(@needs(), period.end - 1)
  }

  claim plan.joins_shortest_gaps(result, @needs(), @barriers())

  (needs, barriers, capacity) = (@needs(), @barriers(), @timetable.capacity())
  periods = plan.periods(needs, barriers, capacity)
  prove every minute in 0..minutes_per_day {
    if not @is_overfull() and covers(needs, minute) and not covers(barriers, minute) {
      covers(periods, minute)
    }
  } by {
    plan.only_a_short_day_leaves_a_need_cold(needs, barriers, capacity, minute)
  }

  periods
}

// A booking that ended during the present minute still needs the rest of it, or the slots wouldn't
// show afterward that it was heated to its end.
fn Warmth.needs(self) -> List<Period> {
  claim every minute in 0..@now { covers(result, minute) == covers(@past_heat(), minute) }
  claim every minute in @now..minutes_per_day { covers(result, minute) == @asks_for(minute) }

  @past_heat() + @shorten_all(@standing).filter_map(demand => demand.period.since(@now))
}

// The past can't change, so `plan.periods` is kept out of each minute of it that isn't needed, just
// as it is from the caretaker's periods. It then joins no gap that began in the past.
fn Warmth.barriers(self) -> List<Period> {
  claim every minute in 0..minutes_per_day {
    covers(result, minute)
      == (covers(@timetable.protected_periods(), minute)
        or (minute < @now and not covers(@past_heat(), minute)))
  }

  @timetable.protected_periods() + plan.gaps_between(@past_heat(), 0, @now)
}

// Returns the past minutes of the booked periods that keep them. The caretaker may have set a
// period across one, and then each part is judged by itself, as the next run will judge it.
fn Warmth.past_heat(self) -> List<Period> {
  spec held = @timetable.protected_periods()
  claim every part: Period {
    result.has(part)
      == (@timetable.booked_before(@now).has(part)
        and any demand in @standing { demand.period.overlaps(part) })
  }

  claim every demand in @standing {
    every minute in demand.period.start..min(demand.period.end, @now) {
      if @timetable.is_booked_at(minute) and not covers(held, minute) { covers(result, minute) }
    }
  }

  @timetable.booked_before(@now)
    .filter(part => @standing.any(demand => demand.period.overlaps(part)))
}
