// Finds the bookings that lack heat. It judges by the slots that the controller sent back, and not
// by the plan, so a mistake in planning would show up here too.
import time { Date }
import ./calendar { Booking }
import ./hall { Hall }
import ./period { Minute, Period, minutes_per_day }
import ./room_day { Demand, RoomDay }
import ./timetable { Timetable }
import ./update { DayResult }

pub table Cause | text: Str {
  too_late      | "too late to warm up"
  frost         | "a frost period"
  override_off  | "the caretaker's override"
  no_slot       | "no slot is left"
  closed        | "the hall is closed"
}

pub data Cold { period: Period, cause: Cause }

pub type Problem = unknown_room | no_duration | unconfirmed(Date) | cold(Date, Cold)
pub data Uncovered { booking: Booking, problem: Problem }

// Returns every problem, in the order in which the bookings start.
pub fn uncovered(hall: Hall, bookings: [Booking], results: [DayResult]) -> List<Uncovered> {
  // **Every booking is heated, or it's listed.**
  claim every each in results {
    every demand in each.day.demands { accounts_for(result, each, demand) }
  }

  claim every booking in bookings {
    if booking.end <= booking.start
        or every room in hall.rooms { not room.is_named(booking.room) } {
      any entry in result { entry.booking == booking }
    }
  }

  claim every each in results {
    if result.size == 0 and each.outcome is :programmed(_) { is_fully_heated(each) }
  }

  // **No minute with the heat off passes as heated,** whatever else the slots hold.
  claim every each in results {
    every demand in each.day.demands { lists_time_off(result, each, demand) }
  }

  // There are no false alarms.
  claim every entry in result { is_justified(entry, hall, results) }

  var found =
    bookings.filter_map(booking => Uncovered { booking, problem: try mistake(hall, booking) })
  for at, next in results {
    // Entries are only added, so a day that was accounted for stays so.
    invariant every each in results[..at] {
      every demand in each.day.demands { accounts_for(found, each, demand) }
    }

    found.append(uncovered_on(next))
  }

  found.sort_by(each => (each.booking.start, each.booking.id[..]))
  found
}

fn uncovered_on(each: DayResult) -> List<Uncovered> {
  claim every demand in each.day.demands { accounts_for(result, each, demand) }
  claim every demand in each.day.demands { lists_time_off(result, each, demand) }
  claim every entry in result { shows(each, entry) }

  DayResult { day, outcome } = each
  day.demands.flat_map(demand => {
    problems: List<Problem> = match outcome {
      :programmed(timetable) =>
        cold_spells(demand, timetable, day).map(cold => Problem.cold(day.date, cold))
      :failed(_) => [:unconfirmed(day.date)]
      :over => []
    }

    problems.map(problem => Uncovered { booking: demand.booking, problem })
  })
}

fn mistake(hall: Hall, booking: Booking) -> Problem? {
  if not hall.rooms.any(room => room.is_named(booking.room)) { return :unknown_room }
  if booking.end <= booking.start { :no_duration } else { none }
}

fn cold_spells(demand: Demand, timetable: Timetable, day: RoomDay) -> List<Cold> {
  // Of the minutes that always count, just those that are asked for and not heated are listed.
  claim every minute in counts_from(demand, day.now)..minutes_per_day {
    lists(result, minute) == (demand.period.has(minute) and not timetable.heats(minute))
  }

  claim every minute in demand.period.start..demand.period.end {
    if timetable.is_off_at(minute) and not demand.has_begun { lists(result, minute) }
  }

  // A minute that's over isn't listed without cause either.
  claim every cold in result {
    every minute in cold.period.start..cold.period.end {
      demand.period.has(minute) and not timetable.heats(minute)
    }
  }

  judged = judged_minutes(demand, timetable, day.now)
  var spells = List<Cold>()
  for minute in max(demand.period.start, judged.off_from)..demand.period.end {
    if not timetable.heats(minute) and judged.has(minute, timetable) {
      add_minute(edit spells, minute, cause_at(minute, timetable, day))
    }
  }

  spells
}

// The minutes that a booking can be listed for: those with the heat off from `off_from`, and all
// of them from `all_from`.
data JudgedMinutes { off_from: Minute, all_from: Minute } where off_from <= all_from

fn JudgedMinutes.has(self, minute: Int, timetable: Timetable) -> Bool {
  minute >= @all_from or (minute >= @off_from and timetable.switched_off_by(minute) is not none)
}

fn judged_minutes(demand: Demand, timetable: Timetable, now: Minute) -> JudgedMinutes {
  // A late warm-up matters only until the booking begins.
  if demand.has_begun { return JudgedMinutes { off_from: now, all_from: now } }

  // A shortened one gets no benefit of the doubt, since its day keeps past heat in the slots.
  if demand.is_shortened { return JudgedMinutes { off_from: 0, all_from: 0 } }

  JudgedMinutes {
    // Nothing can have heated a minute with the heat off, however long ago it was.
    off_from: 0,
    // Slots that are over get reused, so heat before an interruption may have left no trace.
    all_from: timetable.last_interruption(now),
  }
}

fn add_minute(edit spells: List<Cold>, minute: Int, cause: Cause) {
  require 0 <= minute < minutes_per_day
  claim every other in 0..minutes_per_day {
    lists(spells, other) == (other == minute or lists(old spells, other))
  }

  if spells.last() is some(last) and last.period.end == minute and last.cause == cause {
    spells[spells.size - 1].period = Period { start: last.period.start, end: minute + 1 }
  } else {
    spells.push(Cold { period: Period { start: minute, end: minute + 1 }, cause })
  }
}

fn cause_at(minute: Int, timetable: Timetable, day: RoomDay) -> Cause {
  if day.is_closed { return :closed }
  if timetable.switched_off_by(minute) is some(slot) {
    return if slot is :frost(_) { :frost } else { :override_off }
  }

  if minute < day.now { :too_late } else { :no_slot }
}

spec fn lists(spells: [Cold], minute: Int) -> Bool {
  any cold in spells { cold.period.start <= minute < cold.period.end }
}

// What's still to come always counts. So does all of a shortened warm-up, until its booking begins.
spec fn counts_from(demand: Demand, now: Minute) -> Minute {
  if demand.is_shortened and not demand.has_begun { 0 } else { now }
}

// If the day failed, the booking is listed as unconfirmed. Otherwise each of its minutes that
// counts is heated, or is listed as cold. None counts on a day that's over.
spec fn accounts_for(found: [Uncovered], each: DayResult, demand: Demand) -> Bool {
  match each.outcome {
    :over => true
    :failed(_) =>
      found.has(Uncovered { booking: demand.booking, problem: :unconfirmed(each.day.date) })
    :programmed(timetable) => every minute in counts_from(demand, each.day.now)..minutes_per_day {
      if demand.period.has(minute) and not timetable.heats(minute) {
        is_listed(found, demand.booking, each.day.date, minute)
      }
    }
  }
}

// Until a booking begins, that goes for the past minutes of its warm-up too.
spec fn lists_time_off(found: [Uncovered], each: DayResult, demand: Demand) -> Bool {
  :programmed(timetable) = each.outcome else return true
  every minute in demand.period.start..demand.period.end {
    if timetable.is_off_at(minute) and (minute >= each.day.now or not demand.has_begun) {
      is_listed(found, demand.booking, each.day.date, minute)
    }
  }
}

spec fn is_listed(found: [Uncovered], booking: Booking, on: Date, minute: Int) -> Bool {
  any entry in found {
    entry.booking == booking
      and entry.problem is :cold(date, cold)
      and date == on
      and cold.period.has(minute)
  }
}

spec fn is_justified(entry: Uncovered, hall: Hall, results: [DayResult]) -> Bool {
  match entry.problem {
    :unknown_room => every room in hall.rooms { not room.is_named(entry.booking.room) }
    :no_duration => entry.booking.end <= entry.booking.start
    :unconfirmed(_) | :cold(_, _) => any each in results { shows(each, entry) }
  }
}

spec fn shows(each: DayResult, entry: Uncovered) -> Bool {
  any demand in each.day.demands {
    demand.booking == entry.booking and match each.outcome {
      :over => false
      :failed(_) => entry.problem == :unconfirmed(each.day.date)
      :programmed(timetable) => entry.problem is :cold(date, cold)
        and date == each.day.date
        and every minute in cold.period.start..cold.period.end {
          demand.period.has(minute) and not timetable.heats(minute)
        }
    }
  }
}

// The day was programmed, and its slots heat every minute still to come that a booking asks for.
pub spec fn is_fully_heated(each: DayResult) -> Bool {
  each.outcome is :programmed(timetable) and every demand in each.day.demands {
    every minute in max(demand.period.start, each.day.now)..demand.period.end {
      (timetable.is_booked_at(minute) or timetable.is_switched_on_at(minute))
        and not timetable.is_off_at(minute)
    }
  }
}
