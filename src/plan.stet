// Fits the heat that a room needs on one day into the slots that are left for bookings.
//
// The caretaker's periods cut the day into *stretches*. A period can't reach from one stretch into
// the next, so each stretch that needs heat takes at least one slot.
import ./period { Period, minutes_per_day }

// What one minute of the day asks for.
type Mark = idle | needed | protected

// Unbroken heat. `can_join` is false for the first run of each stretch.
data Run { period: Period, can_join: Bool }

// Returns the periods to heat, in order. `needs` may overlap, and may be in any order.
pub fn periods(needs: [Period], protected: [Period], capacity: Size) -> List<Period> {
  marks = mark_minutes(needs, protected)
  var runs = find_runs(marks, capacity)
  while runs.size > capacity {
    at = cheapest_gap(runs) else panic("find_runs leaves a slot for each stretch")
    join(edit runs, at)
  }

  runs.map(run => run.period)
}

fn mark_minutes(needs: [Period], protected: [Period]) -> List<Mark> {
  List.filled_by(minutes_per_day, minute => mark(minute, needs, protected))
}

fn mark(minute: Int, needs: [Period], protected: [Period]) -> Mark {
  if protected.any(period => period.has(minute)) { return :protected }
  if needs.any(period => period.has(minute)) { :needed } else { :idle }
}

// Returns the runs of the first `capacity` stretches that need heat. The choice mustn't depend on
// how busy a stretch is, or canceling a booking could cost its neighbors their slot.
fn find_runs(marks: [Mark], capacity: Size) -> List<Run> {
  require marks.size == minutes_per_day

  var runs = List<Run>(), stretches = 0, is_stretch_heated = false
  for minute, mark in marks {
    if mark is :protected { is_stretch_heated = false }
    if mark is not :needed { continue }
    if not is_stretch_heated { stretches += 1 }
    if stretches <= capacity { add_minute(edit runs, minute, can_join: is_stretch_heated) }
    is_stretch_heated = true
  }

  runs
}

fn add_minute(edit runs: List<Run>, minute: Int, can_join: Bool) {
  require 0 <= minute < minutes_per_day

  if can_join and runs.last() is some(last) and last.period.end == minute {
    runs[runs.size - 1].period = Period { start: last.period.start, end: minute + 1 }
  } else {
    runs.push(Run { period: Period { start: minute, end: minute + 1 }, can_join })
  }
}

// Returns the run that has the shortest joinable gap before it. The earliest wins a tie.
fn cheapest_gap(runs: [Run]) -> Size? {
  var cheapest: Size? = none
  for at in 1..runs.size {
    if not runs[at].can_join { continue }
    if cheapest is some(best) and gap_before(runs, best) <= gap_before(runs, at) { continue }
    cheapest = at
  }

  cheapest
}

fn gap_before(runs: [Run], at: Int) -> Int { runs[at].period.start - runs[at - 1].period.end }

// Joins a run to the one before it.
fn join(edit runs: List<Run>, at: Size) {
  require 1 <= at < runs.size

  runs[at - 1].period = Period { start: runs[at - 1].period.start, end: runs[at].period.end }
  _ = runs.remove(at)
}
