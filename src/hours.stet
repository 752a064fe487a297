// Shares out the heat that's still to come among the hirers. Past heat is left out, since it may
// have been for a booking that has ended, which isn't reported.
import unicode
import ./period { minutes_per_day }
import ./room_day { RoomDay, asks_for }
import ./timetable { Timetable }
import ./update { DayResult }

pub data Share { hirer: Text, minutes: Int = 0 }

// `gap_minutes` is heat for an empty room, which joining periods costs the hall.
pub data Hours { shares: List<Share>, gap_minutes: Int }

pub fn Hours.total_minutes(self) -> Int { @shares.sum(share => share.minutes) + @gap_minutes }

// Days that couldn't be programmed are left out. Hirers are in order of their names.
pub fn add_up(results: [DayResult]) -> Hours {
  // **Each minute of heat to come is counted exactly once,** for a hirer or as a joined gap.
  claim result.shares.sum(share => share.minutes) == results.sum(each => hired_minutes(each))
  claim result.gap_minutes == results.sum(each => joined_minutes(each))

  var by_hirer = Map<Text, Share>(), gap_minutes = 0
  for at, DayResult { day, outcome } in results {
    invariant by_hirer.values().sum(share => share.minutes)
      == results[..at].sum(each => hired_minutes(each))
    invariant gap_minutes == results[..at].sum(each => joined_minutes(each))

    :programmed(timetable) = outcome else continue
    (minutes, gaps) = share_day(day, timetable)
    gap_minutes += gaps
    for index, demand in day.demands {
      invariant by_hirer.values().sum(share => share.minutes)
        == results[..at].sum(each => hired_minutes(each)) + minutes[..index].sum()

      hirer = unicode.trim(demand.booking.hirer)
      by_hirer.get_or_insert(unicode.name_key(hirer), Share { hirer }).minutes += minutes[index]
    }
  }

  shares = by_hirer.entry_list().sorted_by(entry => entry.key[..]).map(entry => entry.value)
  Hours { shares, gap_minutes }
}

// Returns each demand's minutes of heat, and the minutes in joined gaps. A minute that several
// bookings ask for goes to the one that starts first, so nobody is charged for warming a room that
// someone else is still using.
fn share_day(day: RoomDay, timetable: Timetable) -> (List<Int>, Int) {
  claim result.0.size == day.demands.size
  claim result.0.sum()
    == range_list(0, minutes_per_day).count(minute => is_hired(day, timetable, minute))
  claim result.1
    == range_list(0, minutes_per_day).count(minute => is_joined(day, timetable, minute))
  claim every index, share in result.0 {
    share == range_list(0, minutes_per_day).count(minute => goes_to(index, day, timetable, minute))
  }

  booked = timetable.booked_periods()
  var minutes = List.filled(day.demands.size, 0), gaps = 0
  for minute in 0..minutes_per_day {
    invariant minutes.sum() == range_list(0, minute).count(past => is_hired(day, timetable, past))
    invariant gaps == range_list(0, minute).count(past => is_joined(day, timetable, past))
    invariant every index, share in minutes {
      share == range_list(0, minute).count(past => goes_to(index, day, timetable, past))
    }

    if minute < day.now or not timetable.heats(minute) { continue }
    if day.demands.find_where(demand => demand.period.has(minute)) is some(first) {
      minutes[first] += 1
    } else if booked.any(period => period.has(minute)) {
      gaps += 1
    }
  }

  (minutes, gaps)
}

// The total is all of the booked heat to come, and as much of the overrides as warms a booking.
// **No minute with the heat off is counted,** whatever else the slots hold.
pub proof fn the_total_is_the_heat_given(results: [DayResult]) {
  claim add_up(results).total_minutes() == results.sum(each => given_minutes(each))

  prove every each in results {
    given_minutes(each) == hired_minutes(each) + joined_minutes(each)
  }
}

spec fn given_minutes(each: DayResult) -> Int {
  :programmed(timetable) = each.outcome else return 0
  range_list(0, minutes_per_day).count(minute => {
    minute >= each.day.now
      and not timetable.is_off_at(minute)
      and (timetable.is_booked_at(minute)
        or (timetable.is_switched_on_at(minute) and asks_for(each.day, minute)))
  })
}

spec fn is_hired(day: RoomDay, timetable: Timetable, minute: Int) -> Bool {
  minute >= day.now
    and not timetable.is_off_at(minute)
    and asks_for(day, minute)
    and (timetable.is_booked_at(minute) or timetable.is_switched_on_at(minute))
}

spec fn is_joined(day: RoomDay, timetable: Timetable, minute: Int) -> Bool {
  minute >= day.now
    and not timetable.is_off_at(minute)
    and timetable.is_booked_at(minute)
    and not asks_for(day, minute)
}

// The minute is heated, and this is the first demand that asks for it.
spec fn goes_to(index: Int, day: RoomDay, timetable: Timetable, minute: Int) -> Bool {
  is_hired(day, timetable, minute) and every at, demand in day.demands {
    if at <= index {
      (demand.period.start <= minute < demand.period.end) == (at == index)
    }
  }
}

spec fn hired_minutes(each: DayResult) -> Int {
  :programmed(timetable) = each.outcome else return 0
  range_list(0, minutes_per_day).count(minute => is_hired(each.day, timetable, minute))
}

spec fn joined_minutes(each: DayResult) -> Int {
  :programmed(timetable) = each.outcome else return 0
  range_list(0, minutes_per_day).count(minute => is_joined(each.day, timetable, minute))
}
