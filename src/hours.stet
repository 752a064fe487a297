// Shares out the heating time among the hirers.
import unicode
import ./period { minutes_per_day }
import ./room_day { RoomDay }
import ./timetable { Timetable }
import ./update { DayResult }

pub data Share { hirer: Text, minutes: Int = 0 }

// `gap_minutes` is heat for an empty room, which joining periods costs the hall.
pub data Hours { shares: List<Share>, gap_minutes: Int }

pub fn Hours.total_minutes(self) -> Int { @shares.sum(share => share.minutes) + @gap_minutes }

// Days that couldn't be programmed are left out. Hirers are in order of their names.
pub fn add_up(results: [DayResult]) -> Hours {
  var by_hirer = Map<Text, Share>(), gap_minutes = 0
  for DayResult { day, outcome } in results {
    :programmed(timetable) = outcome else continue
    (minutes, gaps) = share_day(day, timetable)
    gap_minutes += gaps
    for index, demand in day.demands {
      hirer = unicode.trim(demand.booking.hirer)
      by_hirer.get_or_insert(unicode.name_key(hirer), Share { hirer }).minutes += minutes[index]
    }
  }

  shares = by_hirer.entry_list().sorted_by(entry => entry.key[..]).map(entry => entry.value)
  Hours { shares, gap_minutes }
}

// Returns each demand's minutes of heat, and the minutes in joined gaps. A minute that several
// bookings ask for goes to the one that starts first, so nobody is charged for warming a room that
// someone else is still using.
fn share_day(day: RoomDay, timetable: Timetable) -> (List<Int>, Int) {
  booked = timetable.booked_periods()
  var minutes = List.filled(day.demands.size, 0), gaps = 0
  for minute in 0..minutes_per_day {
    if not timetable.heats(minute) { continue }
    if day.demands.find_where(demand => demand.period.has(minute)) is some(first) {
      minutes[first] += 1
    } else if booked.any(period => period.has(minute)) {
      gaps += 1
    }
  }

  (minutes, gaps)
}
