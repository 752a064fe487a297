// A slow account of a day that keeps warmth, written from the rules' words a minute at a time, with
// none of the program's own code.
import ./period { Period }
import ./timetable { Slot }

// A booking's own time, in minutes from the day's midnight. It may reach into the next day.
pub data Hire { start: Int, end: Int }

// The rates are in degrees an hour. `hires` are in order of their starts, ended or not.
pub data WarmDay {
  heating: Int,
  cooling: Int,
  full_warm_up: Int,
  now: Int,
  slots: List<Slot>,
  hires: List<Hire>,
}

pub data WarmPlan { periods: List<Period>, warm_ups: List<Int> }

fn minutes(start: Int, end: Int) -> List<Int> {
  List.filled_by(max(end - start, 0), passed => start + passed).filter(minute => 0 <= minute < 1440)
}

pub fn WarmDay.keeps_warmth(self) -> Bool {
  stretches = minutes(0, 1440).count(minute => {
    not @is_protected(minute) and (minute == 0 or @is_protected(minute - 1))
  })

  @capacity() >= stretches
}

pub fn WarmDay.plan(self) -> WarmPlan {
  if @try_plan() is some(found) { return found }
  slots = @slots.map(slot => {
    if slot is :booked(held) and held.end < @now { Slot.empty } else { slot }
  })

  WarmDay { ..self, slots }.try_plan() else panic("there's a slot for every stretch")
}

fn WarmDay.try_plan(self) -> WarmPlan? {
  warm_ups = @warm_ups()
  var is_on = [false; 1440]
  for index, hire in @hires {
    for minute in minutes(max(hire.start - warm_ups[index], @now), hire.end) {
      is_on[minute] = not @is_protected(minute)
    }
  }

  for slot in @slots {
    :booked(held) = slot else continue
    past = minutes(held.start, min(held.end, @now))
    if past.any(minute => @hires.any(hire => hire.start - @full_warm_up <= minute < hire.end)) {
      for minute in past { is_on[minute] = true }
    }
  }

  loop {
    starts = minutes(0, 1440).filter(at => is_on[at] and (at == 0 or not is_on[at - 1]))
    lasts = minutes(0, 1440).filter(at => is_on[at] and (at == 1439 or not is_on[at + 1]))
    periods = List.filled_by(starts.size, n => Period { start: starts[n], end: lasts[n] + 1 })
    if periods.size <= @capacity() { return WarmPlan { periods, warm_ups } }
    gaps = List
      .filled_by(periods.size - 1, n => minutes(periods[n].end, periods[n + 1].start))
      .filter(gap => gap[0] >= @now and not gap.any(minute => @is_protected(minute)))
    for minute in try gaps.min_by(gap => (gap.size, gap[0])) { is_on[minute] = true }
  }
}

fn WarmDay.warm_ups(self) -> List<Int> {
  var warm_ups = List<Int>(), warm = List<Hire>()
  for hire in @hires {
    var warm_up = @full_warm_up
    if warm.filter(other => other.start < hire.start).map(other => other.end).max() is some(end) {
      shortened = (max(hire.start - end, 0) * @cooling).ceil_div(@cooling + @heating)
      is_blocked = minutes(hire.start - shortened, hire.start).any(minute => @is_off(minute))
      if hire.start < 1440 and not is_blocked { warm_up = min(shortened, warm_up) }
    }

    warm_ups.push(warm_up)
    is_heated = minutes(hire.start - warm_up, hire.end).all(minute => {
      if minute >= @now { not @is_off(minute) } else { @shows_heat(minute) }
    })

    if hire.start - warm_up >= 0 and is_heated { warm.push(hire) }
  }

  warm_ups
}

// How far the room is below its target at a minute, in sixtieths of a degree. It starts the day at
// the outdoor temperature, which is `rise` degrees below.
pub fn WarmDay.chill_at(self, end: Int, rise: Int) -> Int {
  var chill = rise * 60
  for minute in 0..end {
    change = if @shows_heat(minute) { -@heating } else { @cooling }
    chill = (chill + change).clamp(0, rise * 60)
  }

  chill
}

fn WarmDay.shows_heat(self, minute: Int) -> Bool {
  not @is_off(minute)
    and @slots.any(slot => slot is :booked(held) | :override_on(held) and held.has(minute))
}

fn WarmDay.is_off(self, minute: Int) -> Bool {
  @slots.any(slot => slot is :frost(held) | :override_off(held) and held.has(minute))
}

fn WarmDay.is_protected(self, minute: Int) -> Bool {
  @is_off(minute) or @slots.any(slot => slot is :override_on(held) and held.has(minute))
}

fn WarmDay.capacity(self) -> Int { @slots.count(slot => slot is :empty | :booked(_)) }
