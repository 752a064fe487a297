// What canceling a booking does to the others. Days that keep warmth are in warmth_rules.stet.
part of room_day

// **Canceling a booking leaves the others' demands as they were.** `day` and `later` are the same
// room and date in two runs, and `later` has gained no booking.
pub proof fn canceling_leaves_other_demands(
  hall: Hall,
  outdoor: Celsius,
  first: Run,
  second: Run,
  day: RoomDay,
  later: RoomDay,
) {
  require from_bookings(hall, first.bookings, outdoor, first.dates, first.now).has(day)
  require from_bookings(hall, second.bookings, outdoor, second.dates, second.now).has(later)
  require later.room == day.room, later.date == day.date
  require every demand in later.demands {
    first.bookings.has(demand.booking) and not demand.booking.has_ended(first.now)
  }

  claim later.rates == day.rates and later.is_closed == day.is_closed
  claim every demand in day.demands {
    if second.bookings.has(demand.booking) and not demand.booking.has_ended(second.now) {
      has_same_demand(later.demands, demand)
    }
  }

  claim every demand in later.demands { has_same_demand(day.demands, demand) }
  claim every demand in later.ended {
    if first.bookings.has(demand.booking) { has_same_demand(day.demands + day.ended, demand) }
  }
}

// **Canceling one booking never removes another's heat.** One run took the slots from `found` to
// `left`. A later one, after cancellations, takes them from `resumed` to `finished`. Each minute to
// come that was heated, and that a remaining booking hadn't given up, is heated still, whether or
// not the day is still short.
//
// `resumed` may be `left`, or whatever other runs and failed attempts have made of that since, as
// the next two lemmas show.
pub proof fn a_later_run_keeps_other_heat(
  day: RoomDay,
  found: Timetable,
  left: Timetable,
  later: RoomDay,
  resumed: Timetable,
  finished: Timetable,
  minute: Int,
) {
  require not day.keeps_warmth(found), later.rates == day.rates, later.is_closed == day.is_closed
  require rewrite.is_finished(left, found, day.wanted(found))
  require follows_run(resumed, found, day.now)
  require rewrite.is_finished(finished, resumed, later.wanted(resumed))
  require every demand in later.demands { has_same_demand(day.demands, demand) }
  require day.now <= later.now <= minute
  require any demand in later.demands { keeps(demand, day, found, minute) }
  claim if left.heats(minute) { finished.heats(minute) }

  same_protected_periods(resumed, found)
  a_later_plan_keeps_other_heat(day, found, later, resumed, minute)
}

pub proof fn what_a_run_leaves_follows_it(day: RoomDay, found: Timetable, left: Timetable) {
  require not day.keeps_warmth(found), rewrite.is_finished(left, found, day.wanted(found))
  claim follows_run(left, found, day.now)
}

pub proof fn so_does_any_part_of_a_later_run(
  found: Timetable,
  now: Minute,
  later: RoomDay,
  resumed: Timetable,
  partway: Timetable,
) {
  require not later.keeps_warmth(resumed), follows_run(resumed, found, now), now <= later.now
  require rewrite.has_same_protected(partway, resumed)
  require rewrite.keeps_heat(partway, resumed, later.wanted(resumed))
  claim follows_run(partway, found, now)
}

// **Nor does canceling it before the run.** This compares two updates that could be made at the
// same time from the same slots, for `day` or for `fewer` bookings. So unlike the rule for a later
// run, it covers minutes that are past, and holds whatever heat the slots began with.
pub proof fn canceling_before_a_run_keeps_other_heat(
  day: RoomDay,
  fewer: RoomDay,
  found: Timetable,
  left: Timetable,
  left_for_fewer: Timetable,
  minute: Int,
) {
  require not day.keeps_warmth(found), fewer.rates == day.rates, fewer.is_closed == day.is_closed
  require fewer.now == day.now, every demand in fewer.demands { day.demands.has(demand) }
  require any demand in fewer.demands { keeps(demand, day, found, minute) }
  require rewrite.is_finished(left, found, day.wanted(found))
  require rewrite.is_finished(left_for_fewer, found, fewer.wanted(found))
  claim if left.heats(minute) { left_for_fewer.heats(minute) }

  if minute >= found.running_since(day.now) {
    a_later_plan_keeps_other_heat(day, found, fewer, found, minute)
  }
}

// Since a run found these slots, the caretaker has changed nothing, and nobody has booked heat
// further back in the past than that run did.
spec fn follows_run(timetable: Timetable, found: Timetable, now: Minute) -> Bool {
  rewrite.has_same_protected(timetable, found) and every slot in timetable.slots {
    if slot is :booked(period) { period.start >= found.running_since(now) }
  }
}

spec fn has_same_demand(demands: [Demand], demand: Demand) -> Bool {
  any own in demands {
    own.booking == demand.booking
      and own.period == demand.period
      and own.own_time == demand.own_time
  }
}

// If the later day is short, so was the first, and the same warm-up is given up. If it isn't, all
// of its needs are heated.
proof fn a_later_plan_keeps_other_heat(
  day: RoomDay,
  found: Timetable,
  later: RoomDay,
  resumed: Timetable,
  minute: Int,
) {
  require not day.keeps_warmth(found), not later.keeps_warmth(resumed)
  require later.is_closed == day.is_closed
  require resumed.protected_periods() == found.protected_periods()
  require resumed.capacity() == found.capacity()
  require found.running_since(day.now) <= resumed.running_since(later.now) <= minute
  require every demand in later.demands { has_same_demand(day.demands, demand) }
  require any demand in later.demands { keeps(demand, day, found, minute) }
  claim if covers(day.wanted(found), minute) { covers(later.wanted(resumed), minute) }

  protected = found.protected_periods()
  capacity = found.capacity()
  plan.canceling_makes_no_day_short(day.needs(found), later.needs(resumed), protected, capacity)
  if later.is_short(resumed) {
    plan.canceling_keeps_other_heat(
      day.kept_needs(found),
      later.kept_needs(resumed),
      protected,
      capacity,
      minute,
    )
  } else if not covers(protected, minute) {
    plan.only_a_short_day_leaves_a_need_cold(later.needs(resumed), protected, capacity, minute)
  }
}

proof fn same_protected_periods(after: Timetable, before: Timetable) {
  require rewrite.has_same_protected(after, before)
  claim after.protected_periods() == before.protected_periods()
  claim after.capacity() == before.capacity()
}
