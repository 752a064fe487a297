// The terms of the claims in plan.stet, and the promises that follow from them.
part of plan

pub spec fn covers(list: [Period], minute: Int) -> Bool {
  any period in list { period.start <= minute < period.end }
}

// **Canceling one booking never removes another's heat.** If the needs shrink to `fewer`, each
// minute that was heated and is still needed stays heated.
pub proof fn canceling_keeps_other_heat(
  needs: [Period],
  fewer: [Period],
  protected: [Period],
  capacity: Size,
  minute: Int,
) {
  require every each in 0..minutes_per_day {
    if covers(fewer, each) { covers(needs, each) }
  }

  require covers(fewer, minute)
  claim if covers(periods(needs, protected, capacity), minute) {
    covers(periods(fewer, protected, capacity), minute)
  }

  fewer_needs_fewer_stretches(needs, fewer, protected, minute + 1)
}

// **Nobody goes cold for want of a slot,** however many bookings there are, as long as they have
// more slots than the caretaker does.
pub proof fn enough_slots_heat_every_need(
  needs: [Period],
  protected: [Period],
  capacity: Size,
  minute: Int,
) {
  require capacity > protected.size
  require covers(needs, minute) and not covers(protected, minute)
  claim covers(periods(needs, protected, capacity), minute)

  protected_periods_limit_stretches(needs, protected, minute + 1)
}

// A day that isn't short has heat for every need.
pub proof fn only_a_short_day_leaves_a_need_cold(
  needs: [Period],
  protected: [Period],
  capacity: Size,
  minute: Int,
) {
  require not is_short(needs, protected, capacity)
  require covers(needs, minute) and not covers(protected, minute)
  claim covers(periods(needs, protected, capacity), minute)

  stretches_only_add_up(needs, protected, minute + 1, minutes_per_day)
}

// A period never starts or stops partway through a need, unless a protected period makes it.
pub proof fn a_period_takes_whole_needs(
  needs: [Period],
  protected: [Period],
  capacity: Size,
  heated: Period,
) {
  require periods(needs, protected, capacity).has(heated)
  claim not covers(needs, heated.start - 1) or covers(protected, heated.start - 1)
  claim not covers(needs, heated.end) or covers(protected, heated.end)
}

pub proof fn canceling_makes_no_day_short(
  needs: [Period],
  fewer: [Period],
  protected: [Period],
  capacity: Size,
) {
  require every each in 0..minutes_per_day {
    if covers(fewer, each) { covers(needs, each) }
  }

  claim if is_short(fewer, protected, capacity) { is_short(needs, protected, capacity) }

  fewer_needs_fewer_stretches(needs, fewer, protected, minutes_per_day)
}

// Whether heat has been needed since the last protected minute before `end`.
spec fn has_need_in_stretch(needs: [Period], protected: [Period], end: Int) -> Bool {
  if end <= 0 or covers(protected, end - 1) { return false }
  covers(needs, end - 1) or has_need_in_stretch(needs, protected, end - 1)
}

// How many stretches need heat before `end`.
pub spec fn stretches_before(needs: [Period], protected: [Period], end: Int) -> Int {
  if end <= 0 { return 0 }
  is_first_need = has_need_in_stretch(needs, protected, end)
    and not has_need_in_stretch(needs, protected, end - 1)
  stretches_before(needs, protected, end - 1) + if is_first_need { 1 } else { 0 }
}

// No joined gap is longer than one that was left open, unless a protected period kept that open.
pub spec fn joins_shortest_gaps(planned: [Period], needs: [Period], protected: [Period]) -> Bool {
  every at in 1..planned.size {
    if is_clear(protected, planned[at - 1].end, planned[at].start) {
      every minute in 0..minutes_per_day {
        if covers(planned, minute) {
          minutes_since_need(needs, minute) <= planned[at].start - planned[at - 1].end
        }
      }
    }
  }
}

// How far `minute` is into a gap. At a gap's last minute, that's the gap's length.
spec fn minutes_since_need(needs: [Period], minute: Int) -> Int {
  claim every earlier in 0..=minute {
    if covers(needs, earlier) { result <= minute - earlier }
  }

  if minute < 0 or covers(needs, minute) { 0 } else { minutes_since_need(needs, minute - 1) + 1 }
}

pub spec fn is_clear(list: [Period], start: Int, end: Int) -> Bool {
  every minute in start..end { not covers(list, minute) }
}

spec fn heats_only_needs(blocks: [Block], needs: [Period]) -> Bool {
  every block in blocks {
    every minute in block.period.start..block.period.end { covers(needs, minute) }
  }
}

spec fn heats(blocks: [Block], minute: Int) -> Bool {
  any block in blocks { block.period.start <= minute < block.period.end }
}

spec fn is_idle(needs: [Period], protected: [Period], start: Int, end: Int) -> Bool {
  every minute in start..end { not covers(needs, minute) and not covers(protected, minute) }
}

// The blocks are in order, start and end with a need and keep clear of the protected periods.
// There's nothing in any gap that may be joined, and a protected period in each of the others.
spec fn is_sound(blocks: [Block], needs: [Period], protected: [Period]) -> Bool {
  (every j in 0..blocks.size {
    every i in 0..j { blocks[i].period.end < blocks[j].period.start }
  })
    and (every block in blocks {
      covers(needs, block.period.start) and covers(needs, block.period.end - 1)
    })
    and (every block in blocks {
      every minute in block.period.start..block.period.end { not covers(protected, minute) }
    })
    and (every at, block in blocks {
      if block.can_join {
        at > 0 and is_idle(needs, protected, blocks[at - 1].period.end, block.period.start)
      } else {
        at == 0 or not is_clear(protected, blocks[at - 1].period.end, block.period.start)
      }
    })
}

spec fn serves_earliest(
  blocks: [Block],
  needs: [Period],
  protected: [Period],
  capacity: Int,
  end: Int,
) -> Bool {
  every minute in 0..end {
    if covers(needs, minute) and not covers(protected, minute) {
      heats(blocks, minute) == (stretches_before(needs, protected, minute + 1) <= capacity)
    }
  }
}

proof fn stretches_only_add_up(needs: [Period], protected: [Period], early: Int, late: Int) {
  require early <= late
  claim stretches_before(needs, protected, early) <= stretches_before(needs, protected, late)
}

proof fn fewer_needs_fewer_stretches(
  needs: [Period],
  fewer: [Period],
  protected: [Period],
  end: Int,
) {
  require every minute in 0..end {
    if covers(fewer, minute) { covers(needs, minute) }
  }

  claim if has_need_in_stretch(fewer, protected, end) { has_need_in_stretch(needs, protected, end) }
  claim stretches_before(fewer, protected, end) <= stretches_before(needs, protected, end)
  claim if has_need_in_stretch(needs, protected, end)
      and not has_need_in_stretch(fewer, protected, end) {
    stretches_before(fewer, protected, end) < stretches_before(needs, protected, end)
  }

  if end > 0 {
    fewer_needs_fewer_stretches(needs, fewer, protected, end - 1)
  }
}

// Barring just the first minutes of some stretches makes no more of them.
pub proof fn narrowing_adds_no_stretch(
  needs: [Period],
  barriers: [Period],
  all: [Period],
  protected: [Period],
  end: Int,
) {
  require every minute in 0..end { covers(all, minute) }
  require every minute in 0..end { covers(barriers, minute) or not covers(protected, minute) }
  require every minute in 1..end {
    if covers(barriers, minute) { covers(protected, minute) or covers(barriers, minute - 1) }
  }

  claim if has_need_in_stretch(needs, barriers, end) { has_need_in_stretch(all, protected, end) }
  claim stretches_before(needs, barriers, end) <= stretches_before(all, protected, end)
  claim if has_need_in_stretch(all, protected, end)
      and not has_need_in_stretch(needs, barriers, end) {
    stretches_before(needs, barriers, end) < stretches_before(all, protected, end)
  }

  if end > 0 {
    narrowing_adds_no_stretch(needs, barriers, all, protected, end - 1)
  }
}

// Each stretch that's over was ended by the start of a protected period.
proof fn protected_periods_limit_stretches(needs: [Period], protected: [Period], end: Int) {
  claim stretches_before(needs, protected, end)
    <= started_before(protected, end)
      + if has_need_in_stretch(needs, protected, end) { 1 } else { 0 }

  if end > 0 { protected_periods_limit_stretches(needs, protected, end - 1) }
}

spec fn started_before(list: [Period], end: Int) -> Int { list.count(period => period.start < end) }
