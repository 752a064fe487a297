// Chooses the periods that a day's slots should hold.
part of room_day

// Returns the periods that the day's booked slots should hold.
pub fn RoomDay.wanted(self, timetable: Timetable) -> List<Period> {
  claim rewrite.fits(timetable, result)
  claim if @is_closed { result.size == 0 }
  claim if not @is_closed and not @keeps_warmth(timetable) {
    result == @wanted_from_cold(timetable)
  }

  claim if @warmth(timetable) is some(found) { result == found.fitted().wanted() }
  claim if @warmth(timetable) is some(found) {
    found.is_met_by(result) or found.without_ended().is_met_by(result)
  }

  if @is_closed { return [] }
  warmth = @warmth(timetable) else return @wanted_from_cold(timetable)
  warmth.fitted().wanted()
}

pub fn RoomDay.needs_write(self, timetable: Timetable) -> Bool {
  rewrite.next_write(timetable, @wanted(timetable), @record_end(timetable)) is not none
}

fn RoomDay.wanted_from_cold(self, timetable: Timetable) -> List<Period> {
  claim rewrite.fits(timetable, result)

  // `plan.periods` gets all that's kept and all the slots, so its promises hold for the real day.
  claim plan.joins_shortest_gaps(result, @kept_needs(timetable), timetable.protected_periods())
  claim every minute in 0..minutes_per_day {
    if covers(result, minute) and not is_kept(self, timetable, minute) {
      result.size == timetable.capacity()
    }
  }

  claim every period in result {
    is_kept(self, timetable, period.start) and is_kept(self, timetable, period.end - 1)
  }

  // What's kept is heated unless earlier stretches have taken all the slots.
  claim every minute in @now..minutes_per_day {
    if is_kept(self, timetable, minute) and not covers(timetable.protected_periods(), minute) {
      covers(result, minute)
        == (plan.stretches_before(@kept_needs(timetable), timetable.protected_periods(), minute + 1)
          <= timetable.capacity())
    }
  }

  plan.periods(@kept_needs(timetable), timetable.protected_periods(), timetable.capacity())
}

// The past can't be heated, so a need starts no earlier than now. But a period that's already
// running keeps its start, so that it isn't rewritten at every run.
fn RoomDay.needs(self, timetable: Timetable) -> List<Period> {
  claim every minute in 0..minutes_per_day {
    covers(result, minute) == (minute >= timetable.running_since(@now) and asks_for(self, minute))
  }

  earliest = timetable.running_since(@now)
  @demands.filter_map(demand => demand.period.since(earliest))
}
