// What holds partway through an update, and so also if the update is cut short there.
part of rewrite

// **Only a split or a join takes wanted heat out.** The update began at `found`.
pub spec fn keeps_heat(partway: Timetable, found: Timetable, wanted: [Period]) -> Bool {
  partway.slots.size == found.slots.size
    and leaves_right_slots(partway, found, wanted)
    and resizes_in_place(partway, found, wanted)
    and adds_only_wanted(partway, found, wanted)
}

// A period that's already right is never touched.
spec fn leaves_right_slots(partway: Timetable, found: Timetable, wanted: [Period]) -> Bool {
  every index, slot in found.slots {
    if is_right(found, wanted, index) {
      partway.slots.get(index) == slot and is_right(partway, wanted, index)
    }
  }
}

// A period that only changes its times goes straight from the old ones to the new.
spec fn resizes_in_place(partway: Timetable, found: Timetable, wanted: [Period]) -> Bool {
  every index, slot in found.slots {
    every period in wanted {
      if is_one_to_one(found, wanted, index, period) {
        is_one_to_one(partway, wanted, index, period)
          and (partway.slots[index] == slot or partway.slots[index] == :booked(period))
      }
    }
  }
}

// No heat is added that the plan doesn't have.
spec fn adds_only_wanted(partway: Timetable, found: Timetable, wanted: [Period]) -> Bool {
  every index, slot in partway.slots {
    if slot is :booked(period) { wanted.has(period) or found.slots.get(index) == slot }
  }
}

// The slot is the first to hold a wanted period.
spec fn is_right(timetable: Timetable, wanted: [Period], index: Int) -> Bool {
  timetable.slots.get(index) is some(:booked(held))
    and wanted.has(held)
    and every earlier in 0..index { timetable.slots[earlier] != :booked(held) }
}

// The booked slot and the wanted period overlap each other, and no other period or slot.
spec fn is_one_to_one(timetable: Timetable, wanted: [Period], index: Int, period: Period) -> Bool {
  timetable.slots.get(index) is some(:booked(held))
    and (every other in wanted { held.overlaps(other) == (other == period) })
    and every at, slot in timetable.slots { slot.overlaps(:booked(period)) == (at == index) }
}

// The write empties a stale slot, or gives a missing period a slot that wasn't right.
spec fn is_progress(timetable: Timetable, wanted: [Period], write: Write) -> Bool {
  write.index < timetable.slots.size
    and not is_right(timetable, wanted, write.index)
    and if write.slot is :booked(period) {
      wanted.has(period) and not timetable.slots.has(write.slot)
    } else {
      timetable.slots[write.index] is :booked(_)
    }
}

// `after` has all of the period that `before` had.
spec fn keeps_part(period: Period, before: Slot, after: Slot) -> Bool {
  if before.period() is some(held) and held.overlaps(period) {
    after.period() is some(kept)
      and kept.start <= max(held.start, period.start)
      and min(held.end, period.end) <= kept.end
  } else {
    true
  }
}

// The most writes that are still to come.
pub spec fn writes_left(timetable: Timetable, wanted: [Period]) -> Int {
  claim 0 <= result <= 2 * timetable.slots.size

  range_list(0, timetable.slots.size).sum(index => writes_left_at(timetable, wanted, index))
}

// At worst, a stale slot is emptied and then filled.
spec fn writes_left_at(timetable: Timetable, wanted: [Period], index: Int) -> Int {
  match timetable.slots.get(index) {
    some(:empty) => 1
    some(:booked(_)) if not is_right(timetable, wanted, index) => 2
    else => 0
  }
}

proof fn progress_leaves_fewer_writes(timetable: Timetable, wanted: [Period], write: Write) {
  require is_progress(timetable, wanted, write), timetable.allows(write)
  claim writes_left(timetable.after(write), wanted) < writes_left(timetable, wanted)

  written = timetable.after(write)
  prove every index in 0..timetable.slots.size {
    writes_left_at(written, wanted, index) <= writes_left_at(timetable, wanted, index)
  }

  prove writes_left_at(written, wanted, write.index)
    < writes_left_at(timetable, wanted, write.index)
}
