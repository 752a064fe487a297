// Plans a day that keeps warmth. Its past heat stays in the slots, which are the only record that
// the room was really heated.
part of room_day

// Before this minute, the slots are a record that a later run will go by.
pub fn RoomDay.record_end(self, timetable: Timetable) -> Minute {
  if @keeps_warmth(timetable) { @now } else { 0 }
}

// Forgets the periods that have ended, if they would leave too few slots for what's to come.
pub fn Warmth.fitted(self) -> Warmth {
  if not @is_short() { return self }
  Warmth { ..self, timetable: @timetable.without_ended(@now) }
}

fn Warmth.is_short(self) -> Bool { plan.is_short(@needs(), @barriers(), @timetable.capacity()) }

fn Warmth.wanted(self) -> List<Period> {
  claim rewrite.fits(@timetable, result)

  plan.periods(@needs(), @barriers(), @timetable.capacity())
}

// A booking that ended during the present minute still needs the rest of it, or the slots wouldn't
// show afterward that it was heated to its end.
fn Warmth.needs(self) -> List<Period> {
  @past_heat() + @shorten_all(@standing).filter_map(demand => demand.period.since(@now))
}

// The past can't change, so the planner is kept out of each minute of it that isn't needed, just as
// it is from the caretaker's periods. It then joins no gap that began in the past.
fn Warmth.barriers(self) -> List<Period> {
  @timetable.protected_periods() + period.gaps_between(@past_heat(), 0, @now)
}

// Returns the past minutes of the booked periods that keep them. The caretaker may have set a
// period across one, and then each part is judged by itself, as the next run will judge it.
fn Warmth.past_heat(self) -> List<Period> {
  protected = @timetable.protected_periods()
  @timetable.booked_periods()
    .flat_map(booked => period.gaps_between(protected, booked.start, min(booked.end, @now)))
    .filter(part => @standing.any(demand => demand.period.overlaps(part)))
}
