// Fits the heat that a room needs on one day into the slots that are left for bookings.
//
// The caretaker's periods cut the day into *stretches*. A period can't reach from one stretch into
// the next, so each stretch that needs heat takes at least one slot.
import ./period { Period, minutes_per_day }

part plan_rules

// Unbroken heat. `can_join` is false for the first run of each stretch.
data Run { period: Period, can_join: Bool }

// Returns the periods to heat, in order. `needs` may overlap, and may be in any order.
pub fn periods(needs: [Period], protected: [Period], capacity: Size) -> List<Period> {
  claim result.size <= capacity
  claim every j in 0..result.size {
    every i in 0..j { result[i].end <= result[j].start }
  }

  claim every period in result {
    every other in protected { not period.overlaps(other) }
  }

  // No period starts earlier or ends later than a booking asks.
  claim every period in result {
    covers(needs, period.start) and covers(needs, period.end - 1)
  }

  // A needed minute is heated unless earlier stretches have taken all the slots.
  claim every minute in 0..minutes_per_day {
    if covers(needs, minute) and not covers(protected, minute) {
      covers(result, minute) == (stretches_before(needs, protected, minute + 1) <= capacity)
    }
  }

  var runs = find_runs(needs, protected, capacity)
  while runs.size > capacity {
    invariant is_sound(runs, needs, protected)
    invariant runs.count(run => not run.can_join) <= capacity
    invariant serves_earliest(runs, needs, protected, capacity, minutes_per_day)

    at = cheapest_gap(runs) else panic("find_runs leaves a slot for each stretch")
    join(edit runs, at)
  }

  runs.map(run => run.period)
}

// Returns the runs of the first `capacity` stretches that need heat. The choice mustn't depend on
// how busy a stretch is, or canceling a booking could cost its neighbors their slot.
fn find_runs(needs: [Period], protected: [Period], capacity: Size) -> List<Run> {
  claim is_sound(result, needs, protected)
  claim result.count(run => not run.can_join) <= capacity
  claim serves_earliest(result, needs, protected, capacity, minutes_per_day)

  var runs = List<Run>(), stretches = 0, is_stretch_heated = false
  for minute in 0..minutes_per_day {
    invariant stretches == stretches_before(needs, protected, minute)
    invariant is_stretch_heated == has_need_in_stretch(needs, protected, minute)
    invariant runs.count(run => not run.can_join) == min(stretches, capacity)
    invariant every run in runs { run.period.end <= minute }
    invariant if is_stretch_heated and stretches <= capacity {
      runs.size > 0 and is_idle(needs, protected, runs[runs.size - 1].period.end, minute)
    }

    if protected.any(period => period.has(minute)) {
      is_stretch_heated = false
    } else if needs.any(period => period.has(minute)) {
      if not is_stretch_heated { stretches += 1 }
      if stretches <= capacity { add_minute(edit runs, minute, can_join: is_stretch_heated) }
      is_stretch_heated = true
    }
  }

  runs
}

fn add_minute(edit runs: List<Run>, minute: Int, can_join: Bool) {
  require 0 <= minute < minutes_per_day
  claim every other in 0..minutes_per_day {
    heats(runs, other) == (other == minute or heats(old runs, other))
  }

  if can_join and runs.last() is some(last) and last.period.end == minute {
    runs[runs.size - 1].period = Period { start: last.period.start, end: minute + 1 }
  } else {
    runs.push(Run { period: Period { start: minute, end: minute + 1 }, can_join })
  }
}

// Returns the run that has the shortest joinable gap before it. The earliest wins a tie.
fn cheapest_gap(runs: [Run]) -> Size? {
  claim if result is some(chosen) { 1 <= chosen < runs.size and runs[chosen].can_join }
  claim every at in 1..runs.size {
    if runs[at].can_join {
      result is some(chosen) and gap_before(runs, chosen) <= gap_before(runs, at)
    }
  }

  var cheapest: Size? = none
  for at in 1..runs.size {
    if not runs[at].can_join { continue }
    if cheapest is some(best) and gap_before(runs, best) <= gap_before(runs, at) { continue }
    cheapest = at
  }

  cheapest
}

fn gap_before(runs: [Run], at: Int) -> Int { runs[at].period.start - runs[at - 1].period.end }

// Joins a run to the one before it.
fn join(edit runs: List<Run>, at: Size) {
  require 1 <= at < runs.size

  runs[at - 1].period = Period { start: runs[at - 1].period.start, end: runs[at].period.end }
  _ = runs.remove(at)
}
