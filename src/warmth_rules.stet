// The terms of the claims about days that keep warmth, and the promises that follow from them.
part of room_day

// There's a slot for every stretch, so only the caretaker can stop heat that's still to come.
spec fn Warmth.is_heated(self, minute: Minute) -> Bool {
  not @timetable.is_off_at(minute) and (minute >= @now or @timetable.heats(minute))
}

spec fn Warmth.warm_end_at(self, minute: Minute) -> Minute? {
  if minute == 0 { none } else { @next_warm_end(@warm_end_at(minute - 1), minute - 1) }
}

// When the warm-up that a booking gets begins.
pub spec fn Warmth.start_of(self, demand: Demand) -> Minute {
  own = demand.own_time else return demand.period.start
  @start_after(@warm_end_at(own.start), demand)
}

spec fn Warmth.asks_for(self, minute: Int) -> Bool {
  any demand in @standing { @start_of(demand) <= minute < demand.period.end }
}

// `given` is `demands` with the warm-ups that they get, and nothing else changed.
pub spec fn Warmth.gives_all(self, demands: [Demand], given: [Demand]) -> Bool {
  given.size == demands.size and every index, demand in demands {
    given[index].booking == demand.booking
      and given[index].own_time == demand.own_time
      and given[index].has_begun == demand.has_begun
      and given[index].period.start == @start_of(demand)
      and given[index].period.end == demand.period.end
      and (given[index].is_shortened or @start_of(demand) == demand.period.start)
  }
}

spec fn is_no_later(first: Minute?, second: Minute?) -> Bool {
  first is not some(early) or (second is some(late) and early <= late)
}
