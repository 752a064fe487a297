// Fits the heat that a room needs on one day into the slots that are left for bookings.
//
// The caretaker's periods cut the day into *stretches*. A period can't reach from one stretch into
// the next, so each stretch that needs heat takes at least one slot.
import ./period { Minute, Period, minutes_per_day }

part plan_rules

// Unbroken heat. `can_join` is false for the first block of each stretch.
data Block { period: Period, can_join: Bool }

// Returns the periods to heat, in order. `needs` may overlap, and may be in any order.
pub fn periods(needs: [Period], protected: [Period], capacity: Size) -> List<Period> {
  claim result.size <= capacity

  // Periods that touched would be wasting a slot.
  claim every j in 0..result.size {
    every i in 0..j { result[i].end < result[j].start }
  }

  claim every period in result {
    every other in protected { not period.overlaps(other) }
  }

  // No period starts earlier or ends later than a booking asks.
  claim every period in result {
    covers(needs, period.start) and covers(needs, period.end - 1)
  }

  // A needed minute is heated unless earlier stretches have taken all the slots.
  claim every minute in 0..minutes_per_day {
    if covers(needs, minute) and not covers(protected, minute) {
      covers(result, minute) == (stretches_before(needs, protected, minute + 1) <= capacity)
    }
  }

  // **An empty room is heated only to save a slot,** so never while one is free.
  claim every minute in 0..minutes_per_day {
    if covers(result, minute) and not covers(needs, minute) { result.size == capacity }
  }

  // **And then across the shortest gaps.**
  claim joins_shortest_gaps(result, needs, protected)

  var blocks = find_blocks(needs, protected, capacity)
  spec var longest_joined = 0
  while blocks.size > capacity {
    invariant is_sound(blocks, needs, protected)
    invariant blocks.count(block => not block.can_join) <= capacity
    invariant serves_earliest(blocks, needs, protected, capacity, minutes_per_day)
    invariant blocks.size >= capacity or heats_only_needs(blocks, needs)
    invariant every block in blocks {
      every minute in block.period.start..block.period.end {
        minutes_since_need(needs, minute) <= longest_joined
      }
    }

    invariant every open in 1..blocks.size {
      if blocks[open].can_join {
        longest_joined <= blocks[open].period.start - blocks[open - 1].period.end
      }
    }

    at = cheapest_gap(blocks) else panic("find_blocks leaves a slot for each stretch")
    spec longest_joined = blocks[at].period.start - blocks[at - 1].period.end
    join(edit blocks, at)
  }

  blocks.map(block => block.period)
}

// Whether more stretches need heat than there are slots, so that no joining can reach them all.
pub fn is_short(needs: [Period], protected: [Period], capacity: Size) -> Bool {
  claim result == (stretches_before(needs, protected, minutes_per_day) > capacity)

  // Most days have a slot for every stretch, and needn't be searched.
  proof protected_periods_limit_stretches(needs, protected, minutes_per_day)
  if capacity > protected.size { return false }
  find_blocks(needs, protected, capacity + 1).count(block => not block.can_join) > capacity
}

// Returns the unbroken parts of start..end that none of these periods has, in order.
pub fn gaps_between(periods: [Period], start: Minute, end: Minute) -> List<Period> {
  claim every minute in start..end { covers(result, minute) or covers(periods, minute) }
  claim every gap in result {
    start <= gap.start
      and gap.end <= end
      and is_clear(periods, gap.start, gap.end)
      and (gap.start == start or covers(periods, gap.start - 1))
      and (gap.end == end or covers(periods, gap.end))
  }

  var gaps = List<Period>(), from = start
  for minute in start..end {
    invariant start <= from <= minute and is_clear(periods, from, minute)
    invariant from == start or covers(periods, from - 1)
    invariant every past in start..from { covers(gaps, past) or covers(periods, past) }

    if periods.any(period => period.has(minute)) {
      if from < minute { gaps.push(Period { start: from, end: minute }) }
      from = minute + 1
    }
  }

  if from < end { gaps.push(Period { start: from, end }) }
  gaps
}

// Returns the blocks of the first `capacity` stretches that need heat. The choice mustn't depend on
// how busy a stretch is, or canceling a booking could cost its neighbors their slot.
fn find_blocks(needs: [Period], protected: [Period], capacity: Size) -> List<Block> {
  claim is_sound(result, needs, protected)
  claim result.count(block => not block.can_join)
    == min(stretches_before(needs, protected, minutes_per_day), capacity)
  claim serves_earliest(result, needs, protected, capacity, minutes_per_day)
  claim heats_only_needs(result, needs)

  var blocks = List<Block>(), stretches = 0, is_stretch_heated = false
  for minute in 0..minutes_per_day {
    invariant stretches == stretches_before(needs, protected, minute)
    invariant is_stretch_heated == has_need_in_stretch(needs, protected, minute)
    invariant blocks.count(block => not block.can_join) == min(stretches, capacity)
    invariant every block in blocks { block.period.end <= minute }
    invariant if is_stretch_heated and stretches <= capacity {
      blocks.size > 0 and is_idle(needs, protected, blocks[blocks.size - 1].period.end, minute)
    }

    invariant if blocks.size > 0 and not is_stretch_heated {
      not is_clear(protected, blocks[blocks.size - 1].period.end, minute)
    }

    if protected.any(period => period.has(minute)) {
      is_stretch_heated = false
    } else if needs.any(period => period.has(minute)) {
      if not is_stretch_heated { stretches += 1 }
      if stretches <= capacity { add_minute(edit blocks, minute, can_join: is_stretch_heated) }
      is_stretch_heated = true
    }
  }

  blocks
}

fn add_minute(edit blocks: List<Block>, minute: Int, can_join: Bool) {
  require 0 <= minute < minutes_per_day
  claim every other in 0..minutes_per_day {
    heats(blocks, other) == (other == minute or heats(old blocks, other))
  }

  if can_join and blocks.last() is some(last) and last.period.end == minute {
    blocks[blocks.size - 1].period = Period { start: last.period.start, end: minute + 1 }
  } else {
    blocks.push(Block { period: Period { start: minute, end: minute + 1 }, can_join })
  }
}

// Returns the block that has the shortest joinable gap before it. The earliest wins a tie.
fn cheapest_gap(blocks: [Block]) -> Size? {
  claim if result is some(chosen) { 1 <= chosen < blocks.size and blocks[chosen].can_join }
  claim every at in 1..blocks.size {
    if blocks[at].can_join {
      result is some(chosen) and gap_before(blocks, chosen) <= gap_before(blocks, at)
    }
  }

  var cheapest: Size? = none
  for at in 1..blocks.size {
    if not blocks[at].can_join { continue }
    if cheapest is some(best) and gap_before(blocks, best) <= gap_before(blocks, at) { continue }
    cheapest = at
  }

  cheapest
}

fn gap_before(blocks: [Block], at: Int) -> Int {
  blocks[at].period.start - blocks[at - 1].period.end
}

// Joins a block to the one before it.
fn join(edit blocks: List<Block>, at: Size) {
  require 1 <= at < blocks.size

  blocks[at - 1].period = Period { start: blocks[at - 1].period.start, end: blocks[at].period.end }
  _ = blocks.remove(at)
}
