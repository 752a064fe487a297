// Finds the bookings that lack heat. It judges by the slots that the controller sent back, and not
// by the plan, so a mistake in planning would show up here too.
import time { Date }
import ./calendar { Booking }
import ./hall { Hall }
import ./period { Minute, Period, minutes_per_day }
import ./room_day { Demand }
import ./timetable { Timetable }
import ./update { DayResult }

pub table Cause | text: Str {
  too_late      | "too late to warm up"
  frost         | "a frost period"
  override_off  | "the caretaker's override"
  no_slot       | "no slot is left"
}

pub data Cold { period: Period, cause: Cause }

pub type Problem = unknown_room | no_duration | unconfirmed(Date) | cold(Date, Cold)
pub data Uncovered { booking: Booking, problem: Problem }

// Returns every problem, in the order in which the bookings start.
pub fn uncovered(hall: Hall, bookings: [Booking], results: [DayResult]) -> List<Uncovered> {
  var found =
    bookings.filter_map(booking => Uncovered { booking, problem: try mistake(hall, booking) })
  for DayResult { day, outcome } in results {
    for demand in day.demands {
      problems: List<Problem> = match outcome {
        :programmed(timetable) =>
          cold_spells(demand, timetable, day.now).map(cold => Problem.cold(day.date, cold))
        :failed(_) => [:unconfirmed(day.date)]
      }

      found.append(problems.map(problem => Uncovered { booking: demand.booking, problem }))
    }
  }

  found.sort_by(each => (each.booking.start, each.booking.id[..]))
  found
}

fn mistake(hall: Hall, booking: Booking) -> Problem? {
  if not hall.rooms.any(room => room.is_named(booking.room)) { return :unknown_room }
  if booking.end <= booking.start { :no_duration } else { none }
}

fn cold_spells(demand: Demand, timetable: Timetable, now: Minute) -> List<Cold> {
  // Of the minutes still to come, just those that are asked for and not heated are listed.
  claim every minute in now..minutes_per_day {
    lists(result, minute) == (demand.period.has(minute) and not timetable.heats(minute))
  }

  // A late warm-up matters until the booking begins. Slots that are over get reused, so nothing is
  // known about the time before the last protected period.
  judged_from = if demand.has_begun { now } else { timetable.last_interruption(now) }
  judged =
    period.within_day(max(demand.period.start, judged_from), demand.period.end) else return []
  var spells = List<Cold>()
  for minute in judged.start..judged.end {
    if not timetable.heats(minute) {
      add_minute(edit spells, minute, cause_at(minute, timetable, now))
    }
  }

  spells
}

fn add_minute(edit spells: List<Cold>, minute: Int, cause: Cause) {
  require 0 <= minute < minutes_per_day
  claim every other in 0..minutes_per_day {
    lists(spells, other) == (other == minute or lists(old spells, other))
  }

  if spells.last() is some(last) and last.period.end == minute and last.cause == cause {
    spells[spells.size - 1].period = Period { start: last.period.start, end: minute + 1 }
  } else {
    spells.push(Cold { period: Period { start: minute, end: minute + 1 }, cause })
  }
}

fn cause_at(minute: Int, timetable: Timetable, now: Minute) -> Cause {
  for slot in timetable.slots {
    if slot is :override_off(held) and held.has(minute) { return :override_off }
    if slot is :frost(held) and held.has(minute) { return :frost }
  }

  if minute < now { :too_late } else { :no_slot }
}

spec fn lists(spells: [Cold], minute: Int) -> Bool {
  any cold in spells { cold.period.start <= minute < cold.period.end }
}
