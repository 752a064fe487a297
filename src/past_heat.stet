// Plans a day that keeps warmth. Its past heat stays in the slots, which are the only record that
// the room was really heated.
part of room_day

fn RoomDay.wanted_with_warmth(self, timetable: Timetable) -> List<Period> {
  claim rewrite.fits(timetable, result)

  (needs, barriers) = @needs_and_barriers(@usable_record(timetable))
  plan.periods(needs, barriers, timetable.capacity())
}

// Before this minute, the slots are a record that a later run will go by.
pub fn RoomDay.record_end(self, timetable: Timetable) -> Minute {
  if @keeps_warmth(timetable) { @now } else { 0 }
}

// Returns the slots to plan from. They lack the periods that have ended if those would leave no
// room for what's to come.
fn RoomDay.usable_record(self, timetable: Timetable) -> Timetable {
  (needs, barriers) = @needs_and_barriers(timetable)
  if plan.is_short(needs, barriers, timetable.capacity()) {
    timetable.without_ended(@now)
  } else {
    timetable
  }
}

// The past can't change, so each minute of it is either needed or barred. The planner treats a
// barrier as it does a protected period, and joins no gap that has one.
fn RoomDay.needs_and_barriers(self, timetable: Timetable) -> (List<Period>, List<Period>) {
  kept = @past_heat(timetable)
  unheated = period.gaps_between(kept, 0, @now)
  (kept + @shortened(timetable).needs_to_come(), timetable.protected_periods() + unheated)
}

// A booking that ended during the present minute still needs the rest of it, or the slots wouldn't
// show afterward that it was heated to its end.
fn RoomDay.needs_to_come(self) -> List<Period> {
  (@demands + @ended).filter_map(demand => demand.period.since(@now))
}

// Returns the past minutes of the booked periods that keep them. The caretaker may have set a
// period across one, and then each part is judged by itself, as the next run will judge it.
fn RoomDay.past_heat(self, timetable: Timetable) -> List<Period> {
  protected = timetable.protected_periods()
  standing = @demands + @ended
  timetable.booked_periods()
    .flat_map(booked => period.gaps_between(protected, booked.start, min(booked.end, @now)))
    .filter(part => standing.any(demand => demand.period.overlaps(part)))
}
