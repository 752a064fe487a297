// The terms of the claims about days that keep warmth, and the promises that follow from them.
part of room_day

// There's a slot for every stretch, so only the caretaker can stop heat that's still to come.
spec fn Warmth.is_heated(self, minute: Minute) -> Bool {
  not @timetable.is_off_at(minute) and (minute >= @now or @timetable.heats(minute))
}

spec fn Warmth.warm_end_at(self, minute: Minute) -> Minute? {
  if minute == 0 { none } else { @next_warm_end(@warm_end_at(minute - 1), minute - 1) }
}

// When the warm-up that a booking gets begins.
pub spec fn Warmth.start_of(self, demand: Demand) -> Minute {
  own = demand.own_time else return demand.period.start
  @start_after(@warm_end_at(own.start), demand)
}

spec fn Warmth.asks_for(self, minute: Int) -> Bool {
  any demand in @standing { @start_of(demand) <= minute < demand.period.end }
}

// `given` is `demands` with the warm-ups that they get, and nothing else changed.
pub spec fn Warmth.gives_all(self, demands: [Demand], given: [Demand]) -> Bool {
  given.size == demands.size and every index, demand in demands {
    given[index].booking == demand.booking
      and given[index].own_time == demand.own_time
      and given[index].has_begun == demand.has_begun
      and given[index].period.start == @start_of(demand)
      and given[index].period.end == demand.period.end
      and (given[index].is_shortened or @start_of(demand) == demand.period.start)
  }
}

spec fn is_no_later(first: Minute?, second: Minute?) -> Bool {
  first is not some(early) or (second is some(late) and early <= late)
}

// The periods add no heat in the past, keep the past heat of every booking's own time and full
// warm-up, and have all that's asked for from now on, outside the caretaker's periods.
pub spec fn Warmth.is_met_by(self, wanted: [Period]) -> Bool {
  protected = @timetable.protected_periods()
  (every minute in 0..@now {
    @timetable.is_booked_at(minute) or not covers(wanted, minute)
  })
    and (every demand in @standing {
      every minute in demand.period.start..demand.period.end {
        if minute < @now and @timetable.is_booked_at(minute) {
          covers(wanted, minute) or covers(protected, minute)
        }
      }
    })
    and every minute in @now..minutes_per_day {
      if @asks_for(minute) { covers(wanted, minute) or covers(protected, minute) }
    }
}

// The slots heat all that's to come of every booking and the warm-up that it gets, unless it's off.
pub spec fn Warmth.is_served(self) -> Bool {
  every minute in @now..minutes_per_day {
    if @asks_for(minute) { @timetable.heats(minute) or @timetable.is_off_at(minute) }
  }
}

// **Nobody goes cold for want of a slot.** This goes by the warm-ups that the report does, which
// are worked out from the slots that the update left.
pub proof fn an_update_serves_a_warm_day(day: RoomDay, found: Timetable, left: Warmth) {
  require rewrite.is_finished(left.timetable, found, day.wanted(found))
  require day.warmth(left.timetable) == left
  claim left.is_served()
  claim adds_no_past_heat(left.timetable, found, day.now)

  same_protected_periods(left.timetable, found)
  before = Warmth { ..left, timetable: found }
  prove day.warmth(found) == before
  wanted = day.wanted(found)
  planned = if before.is_met_by(wanted) { before } else { before.without_ended() }
  an_update_changes_no_warm_up(planned, wanted, left)
}

proof fn an_update_changes_no_warm_up(planned: Warmth, wanted: [Period], left: Warmth) {
  require planned.is_met_by(wanted), left == Warmth { ..planned, timetable: left.timetable }
  require rewrite.is_finished(left.timetable, planned.timetable, wanted)
  claim every demand in left.standing { left.start_of(demand) == planned.start_of(demand) }
  claim left.is_served()
  claim adds_no_past_heat(left.timetable, planned.timetable, left.now)

  prove every demand in left.standing {
    every minute in demand.period.start..demand.period.end {
      left.is_heated(minute) == planned.is_heated(minute)
    }
  }

  prove every demand in left.standing { left.start_of(demand) == planned.start_of(demand) } by {
    less_warmth_shortens_nothing(left, planned, demand)
    less_warmth_shortens_nothing(planned, left, demand)
  }
}

pub spec fn adds_no_past_heat(after: Timetable, before: Timetable, now: Minute) -> Bool {
  rewrite.has_same_protected(after, before) and every minute in 0..now {
    if after.is_booked_at(minute) { before.is_booked_at(minute) }
  }
}

// **Canceling one booking never removes another's heat, or shortens its warm-up.** `left` is as one
// run left the day. A later one, with some of the same bookings, takes it from `resumed` to
// `finished`. Other runs may have come between, finished or not, as the next lemma shows.
pub proof fn canceling_only_lengthens_warm_ups(
  left: Warmth,
  later: RoomDay,
  resumed: Timetable,
  finished: Warmth,
  demand: Demand,
) {
  require adds_no_past_heat(resumed, left.timetable, left.now)
  require rewrite.is_finished(finished.timetable, resumed, later.wanted(resumed))
  require later.warmth(finished.timetable) == finished
  require finished.rates == left.rates, finished.now >= left.now, finished.standing.has(demand)
  require every each in finished.standing { has_same_demand(left.standing, each) }
  claim finished.start_of(demand) <= left.start_of(demand)
  claim every minute in max(left.start_of(demand), later.now)..demand.period.end {
    finished.timetable.heats(minute) or left.timetable.is_off_at(minute)
  }

  an_update_serves_a_warm_day(later, resumed, finished)

  less_warmth_shortens_nothing(finished, left, demand)
}

pub proof fn no_part_of_a_run_adds_past_heat(day: RoomDay, found: Timetable, partway: Timetable) {
  require day.warmth(found) is not none, rewrite.has_same_protected(partway, found)
  require rewrite.keeps_heat(partway, found, day.wanted(found))
  claim adds_no_past_heat(partway, found, day.now)
}

// `colder` has no booking that `warmer` lacks, and no heat for one that `warmer` lacks.
spec fn is_no_warmer(colder: Warmth, warmer: Warmth) -> Bool {
  colder.rates == warmer.rates
    and (every minute in 0..minutes_per_day {
      colder.timetable.is_off_at(minute) == warmer.timetable.is_off_at(minute)
    })
    and every demand in colder.standing {
      has_same_demand(warmer.standing, demand)
        and every minute in demand.period.start..demand.period.end {
          if colder.is_heated(minute) { warmer.is_heated(minute) }
        }
    }
}

proof fn less_warmth_shortens_nothing(colder: Warmth, warmer: Warmth, demand: Demand) {
  require is_no_warmer(colder, warmer)
  claim colder.start_of(demand) <= warmer.start_of(demand)

  some(own) = demand.own_time else return
  less_warmth_ends_sooner(colder, warmer, own.start)
}

proof fn less_warmth_ends_sooner(colder: Warmth, warmer: Warmth, minute: Minute) {
  require is_no_warmer(colder, warmer)
  claim is_no_later(colder.warm_end_at(minute), warmer.warm_end_at(minute))

  if minute == 0 { return }
  less_warmth_ends_sooner(colder, warmer, minute - 1)
  prove every demand in colder.standing {
    if colder.leaves_room_warm(colder.warm_end_at(minute - 1), demand) {
      warmer.leaves_room_warm(warmer.warm_end_at(minute - 1), demand)
    }
  }
}
