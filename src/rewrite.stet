// Turns a day's timetable into a planned one, a slot at a time.
//
// Each write is chosen from the timetable as it stands, so an update that was cut short needs no
// record: the next run carries on from whatever it finds.
import ./period { Minute, Period }
import ./timetable { Slot, Timetable, Write }

part rewrite_rules

// Returns the next write, or none once the booked slots are just the `wanted` periods.
//
// Splitting or joining periods has to take some wanted heat out before it can put it back, or
// slots would overlap. Choosing the write that loses least leaves that until there's no other way.
// Wanted heat before `record_end` is spared above all, since a later attempt couldn't put it back.
pub fn next_write(timetable: Timetable, wanted: [Period], record_end: Minute = 0) -> Write? {
  claim if result is some(write) { timetable.allows(write) }
  claim if result is some(write) and write.slot is :booked(period) { wanted.has(period) }
  claim if result is none and fits(timetable, wanted) { holds_exactly(timetable, wanted) }
  claim if result is some(write) {
    writes_left(timetable.after(write), wanted) < writes_left(timetable, wanted)
  }

  claim if result is some(write) and fits(timetable, wanted) {
    keeps_heat(timetable.after(write), timetable, wanted)
  }

  safe = useful_writes(timetable, wanted).filter(write => timetable.allows(write))
  proof a_safe_write_remains(timetable, wanted)
  proof a_full_day_lacks_nothing(timetable, wanted)
  cheapest = safe.min_by(write => {
    (loses_record(timetable, wanted, write, record_end), cost(timetable, wanted, write))
  })

  // Resizing a one-to-one slot is safe and loses nothing, so no other write to that slot can win.
  prove every write in safe {
    every period in wanted {
      if cheapest == write
          and fits(timetable, wanted)
          and is_one_to_one(timetable, wanted, write.index, period) {
        write.slot == :booked(period)
      }
    }
  } by {
    spec resize = Write { index: write.index, slot: :booked(period) }
    prove is_stale(timetable, wanted, write.index)
    prove not timetable.slots.has(:booked(period))
    prove timetable.allows(resize)
    prove useful_writes(timetable, wanted).has(resize)
    prove safe.has(resize)
    prove cost(timetable, wanted, resize).0 == 0
    prove cost(timetable, wanted, write).0 == 0
  }

  prove every write in safe {
    writes_left(timetable.after(write), wanted) < writes_left(timetable, wanted)
  } by {
    progress_leaves_fewer_writes(timetable, wanted, write)
  }

  cheapest
}

// Returns the timetable as it will be after all the writes.
pub fn outcome(timetable: Timetable, wanted: [Period]) -> Timetable {
  claim if fits(timetable, wanted) { holds_exactly(result, wanted) }
  claim has_same_protected(result, timetable)
  claim terminates

  var current = timetable
  while next_write(current, wanted) is some(write) {
    invariant if fits(timetable, wanted) { fits(current, wanted) }
    decreases writes_left(current, wanted)

    current = current.after(write)
  }

  current
}

// The writes that empty a stale slot, or put a missing period in a stale or empty one.
fn useful_writes(timetable: Timetable, wanted: [Period]) -> List<Write> {
  claim every write in result { is_progress(timetable, wanted, write) }
  claim every index in 0..timetable.slots.size {
    if is_stale(timetable, wanted, index) { result.has(Write { index, slot: :empty }) }
  }

  claim every index, slot in timetable.slots {
    every period in wanted {
      if (slot is :empty or is_stale(timetable, wanted, index))
          and not timetable.slots.has(:booked(period)) {
        result.has(Write { index, slot: :booked(period) })
      }
    }
  }

  missing = wanted.filter(period => not timetable.slots.has(:booked(period)))
  var writes = List<Write>()
  for index, slot in timetable.slots {
    must_go = is_stale(timetable, wanted, index)
    if must_go { writes.push(Write { index, slot: :empty }) }
    if must_go or slot is :empty {
      writes.append(missing.map(period => Write { index, slot: :booked(period) }))
    }
  }

  writes
}

// A booked slot is stale if it isn't wanted, or repeats an earlier one.
fn is_stale(timetable: Timetable, wanted: [Period], index: Size) -> Bool {
  :booked(period) = timetable.slots[index] else return false
  not wanted.has(period) or timetable.slots[..index].has(:booked(period))
}

// The minutes of wanted heat that a write loses. To break a tie, overwriting a stale slot comes
// before filling an empty one or emptying one, since it does both jobs at once.
fn cost(timetable: Timetable, wanted: [Period], write: Write) -> (Int, Bool, Bool) {
  claim result.0 >= 0
  claim (result.0 == 0)
    == every period in wanted { keeps_part(period, timetable.slots[write.index], write.slot) }

  replaced = timetable.slots[write.index]
  lost = wanted.sum(period => minutes_lost(period, replaced, write.slot))
  (lost, write.slot is :empty, replaced is :empty)
}

fn loses_record(timetable: Timetable, wanted: [Period], write: Write, record_end: Minute) -> Bool {
  wanted.any(planned => {
    period.within_day(planned.start, min(planned.end, record_end)) is some(past)
      and minutes_lost(past, timetable.slots[write.index], write.slot) > 0
  })
}

fn minutes_lost(period: Period, before: Slot, after: Slot) -> Int {
  claim result >= 0 and (result == 0) == keeps_part(period, before, after)

  heated = before.period()?.intersection(period) else return 0
  kept = after.period()?.intersection(heated) else return heated.minutes()
  heated.minutes() - kept.minutes()
}

// The wanted periods can all be in the timetable at once, beside the caretaker's.
pub spec fn fits(timetable: Timetable, wanted: [Period]) -> Bool {
  wanted.size <= timetable.capacity()
    and (every first in wanted {
      every second in wanted { first == second or not first.overlaps(second) }
    })
    and (every slot in timetable.slots {
      every period in wanted {
        if slot.is_protected() { not slot.overlaps(:booked(period)) }
      }
    })
}

// An update that began at `found` has done all of its work, and nothing else.
pub spec fn is_finished(timetable: Timetable, found: Timetable, wanted: [Period]) -> Bool {
  holds_exactly(timetable, wanted) and has_same_protected(timetable, found)
}

pub spec fn holds_exactly(timetable: Timetable, wanted: [Period]) -> Bool {
  (every period in wanted { timetable.slots.has(:booked(period)) })
    and (every slot in timetable.slots {
      if slot is :booked(period) { wanted.has(period) }
    })
}

pub spec fn has_same_protected(after: Timetable, before: Timetable) -> Bool {
  after.slots.size == before.slots.size and every index, slot in before.slots {
    if slot.is_protected() or after.slots[index].is_protected() { after.slots[index] == slot }
  }
}

// Emptying a stale slot is always safe. Once none is stale, so is filling an empty one.
proof fn a_safe_write_remains(timetable: Timetable, wanted: [Period]) {
  claim every index in 0..timetable.slots.size {
    if is_stale(timetable, wanted, index) { timetable.allows(Write { index, slot: :empty }) }
  }

  claim if fits(timetable, wanted) and has_none_stale(timetable, wanted) {
    every index, slot in timetable.slots {
      every period in wanted {
        if slot is :empty and not timetable.slots.has(:booked(period)) {
          timetable.allows(Write { index, slot: :booked(period) })
        }
      }
    }
  }
}

// If every free slot holds a different wanted period, there's none left to be missing.
proof fn a_full_day_lacks_nothing(timetable: Timetable, wanted: [Period]) {
  claim if fits(timetable, wanted)
      and has_none_stale(timetable, wanted)
      and not timetable.slots.has(:empty) {
    holds_exactly(timetable, wanted)
  }

  if has_none_stale(timetable, wanted) and not timetable.slots.has(:empty) {
    free = timetable.slots.filter(slot => not slot.is_protected())
    pigeonhole(free, slot => slot, wanted.map(period => Slot.booked(period)))
  }
}

spec fn has_none_stale(timetable: Timetable, wanted: [Period]) -> Bool {
  every index in 0..timetable.slots.size { not is_stale(timetable, wanted, index) }
}
