// One room's slots for one day, and the rule for which changes to them are safe.
import ./period { Minute, Period, minutes_per_day }
import ./plan { covers }

// This program writes only `empty` and `booked` slots. The others are the caretaker's.
pub type Slot = empty | booked(Period) | frost(Period) | override_on(Period) | override_off(Period)

pub fn Slot.period(self) -> Period? {
  // No kind of slot can hide from the test for overlaps.
  claim (result is none) == (self is :empty)

  match self {
    :empty => none
    :booked(period) | :frost(period) | :override_on(period) | :override_off(period) => period
  }
}

pub fn Slot.is_protected(self) -> Bool { self is not :empty | :booked(_) }

// A frost period keeps the pipes from freezing, but doesn't make the room fit to use. So it has the
// heat *off*, just as an override that's off does.
fn Slot.time_off(self) -> Period? {
  if self is :frost(period) | :override_off(period) { period } else { none }
}

pub fn Slot.overlaps(self, other: Slot) -> Bool {
  claim result
    == any minute in 0..minutes_per_day { occupies(self, minute) and occupies(other, minute) }

  @period() is some(own) and other.period() is some(theirs) and own.overlaps(theirs)
}

spec fn occupies(slot: Slot, minute: Int) -> Bool {
  slot is :booked(held) | :frost(held) | :override_on(held) | :override_off(held)
    and held.start <= minute < held.end
}

pub data Timetable { slots: List<Slot> }

// Replaces one slot. `index` counts from 0.
pub data Write { index: Size, slot: Slot }

pub fn Timetable.booked_periods(self) -> List<Period> {
  claim every period: Period { result.has(period) == @slots.has(:booked(period)) }

  @slots.filter_map(slot => if slot is :booked(period) { period } else { none })
}

// Returns what's past of each booked period, in parts if the caretaker has set a period across it.
pub fn Timetable.booked_before(self, now: Minute) -> List<Period> {
  spec held = @protected_periods()
  claim every minute in 0..now {
    covers(result, minute) == (@is_booked_at(minute) and not covers(held, minute))
  }

  claim every part in result {
    any booked in @booked_periods() {
      booked.start <= part.start
        and part.end <= min(booked.end, now)
        and (part.start == booked.start or covers(held, part.start - 1))
        and (part.end == min(booked.end, now) or covers(held, part.end))
    }
  }

  (periods, protected) = (@booked_periods(), @protected_periods())
  var parts = List<Period>()
  for at, booked in periods {
    invariant every minute in 0..now {
      covers(parts, minute) == (covers(periods[..at], minute) and not covers(held, minute))
    }

    parts.append(plan.gaps_between(protected, booked.start, min(booked.end, now)))
  }

  parts
}

pub fn Timetable.protected_periods(self) -> List<Period> {
  claim result.size == @slots.count(slot => slot is :frost(_) | :override_on(_) | :override_off(_))
  claim every period: Period {
    result.has(period)
      == (@slots.has(:frost(period))
        or @slots.has(:override_on(period))
        or @slots.has(:override_off(period)))
  }

  @slots.filter_map(slot => if slot.is_protected() { slot.period() } else { none })
}

// How many slots are left for bookings.
pub fn Timetable.capacity(self) -> Size {
  claim result == @slots.count(slot => slot is :empty | :booked(_))

  @slots.count(slot => not slot.is_protected())
}

// The slots can't say which of two overlapping periods wins, so one with the heat off is taken to.
pub fn Timetable.heats(self, minute: Int) -> Bool {
  claim result == ((@is_booked_at(minute) or @is_switched_on_at(minute)) and not @is_off_at(minute))

  @slots.any(slot => slot is :booked(period) | :override_on(period) and period.has(minute))
    and @switched_off_by(minute) is none
}

// Returns the first slot that has the heat off at this minute.
pub fn Timetable.switched_off_by(self, minute: Int) -> Slot? {
  claim (result is not none) == @is_off_at(minute)

  @slots.first_where(slot => slot.time_off() is some(held) and held.has(minute))
}

pub spec fn Timetable.is_booked_at(self, minute: Int) -> Bool {
  any slot in @slots {
    slot is :booked(period) and period.start <= minute < period.end
  }
}

pub spec fn Timetable.is_switched_on_at(self, minute: Int) -> Bool {
  any slot in @slots {
    slot is :override_on(period) and period.start <= minute < period.end
  }
}

pub spec fn Timetable.is_off_at(self, minute: Int) -> Bool {
  any slot in @slots {
    slot is :frost(period) | :override_off(period) and period.start <= minute < period.end
  }
}

pub fn Timetable.is_off_within(self, start: Int, end: Int) -> Bool {
  claim result == any minute in start..end { @is_off_at(minute) }

  // The first minute that the two share is the one that settles it.
  prove every slot in @slots {
    if slot is :frost(held) | :override_off(held) and start < held.end {
      @is_off_at(max(held.start, start))
    }
  }

  @slots.any(slot => {
    slot.time_off() is some(held) and max(held.start, start) < min(held.end, end)
  })
}

// Returns when the latest protected period up to `now` began, or midnight if none has.
pub fn Timetable.last_interruption(self, now: Minute) -> Minute {
  claim result <= now

  @protected_periods().map(period => period.start).filter(start => start <= now).max() else 0
}

// Returns since when a booked period has been running without interruption, or `now` if none is.
pub fn Timetable.running_since(self, now: Minute) -> Minute {
  claim result <= now

  periods = @booked_periods()
  running = periods.first_where(period => period.start < now <= period.end) else return now
  max(running.start, @last_interruption(now))
}

// Empties the booked periods that ended before `now`. One that ends at it may yet run on.
pub fn Timetable.without_ended(self, now: Minute) -> Timetable {
  claim result.capacity() == @capacity()
  claim result.slots.size == @slots.size
  claim every index, slot in @slots {
    result.slots[index] == if slot is :booked(held) and held.end < now { Slot.empty } else { slot }
  }

  Timetable {
    slots: @slots.map(slot => if slot is :booked(held) and held.end < now {
      Slot.empty
    } else {
      slot
    }),
  }
}

pub fn Timetable.allows(self, write: Write) -> Bool {
  // **Only slots that exist.**
  claim if result {
    write.index < @slots.size and @after(write).slots.size == @slots.size
  }

  // **No overlap.** Any two slots that overlap afterward are ones that the write didn't touch.
  claim if result {
    every i, first in @after(write).slots {
      every j, second in @after(write).slots {
        if i != j and first.overlaps(second) { i != write.index and j != write.index }
      }
    }
  }

  // **Frost periods and overrides stay.**
  claim if result {
    every i, slot in @slots {
      if slot is :frost(_) | :override_on(_) | :override_off(_) { @after(write).slots[i] == slot }
    }
  }

  // Nothing else is refused.
  claim result
    == (write.index < @slots.size
      and not @slots[write.index].is_protected()
      and not write.slot.is_protected()
      and every i, slot in @slots { i == write.index or not slot.overlaps(write.slot) })

  replaced = @slots.get(write.index) else return false
  if replaced.is_protected() or write.slot.is_protected() { return false }
  for index, slot in @slots {
    if index != write.index and slot.overlaps(write.slot) { return false }
  }

  true
}

pub fn Timetable.after(self, write: Write) -> Timetable {
  require write.index < @slots.size
  claim if not @slots[write.index].is_protected() and not write.slot.is_protected() {
    result.capacity() == @capacity()
  }

  var slots = copy @slots
  slots[write.index] = write.slot
  Timetable { slots }
}
