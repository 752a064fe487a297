// Brings the controller into line with the bookings, one room's day at a time.
import error
import ./controller { Controller }
import ./retries { Retries }
import ./rewrite
import ./room_day { RoomDay }
import ./timetable { Timetable }

// After a failure, any number of a day's writes may have been made.
pub type Outcome = programmed(Timetable) | failed(reason: Text)
pub data DayResult { day: RoomDay, outcome: Outcome }

// Returns the result with the warm-ups that its bookings get, by the slots that it ended with.
pub fn DayResult.shortened(self) -> DayResult {
  :programmed(timetable) = @outcome else return self
  DayResult { day: @day.shortened(timetable), outcome: @outcome }
}

const interrupted: Outcome = :failed("not tried, since the run was interrupted")

// A day that gets no answer can take over a minute, so this many running end the tries for a room.
const max_silent_days = 2

// A day that fails doesn't hold up the others, unless their own room has stopped answering.
// `should_stop` is only asked between days, since a half-written day may be missing some heat.
pub fn program_days(
  controller: Controller,
  days: [RoomDay],
  is_dry_run: Bool,
  should_stop: fn() -> Bool,
) -> List<DayResult> {
  // **Every day has a result,** whatever fails.
  claim result.map(each => each.day) == days

  // In a real run, a day counts as programmed only with the slots that its own update ended with.
  claim every each in result {
    if each.outcome is :programmed(timetable) and not is_dry_run {
      was_programmed(each.day, timetable)
    }
  }

  // In a dry run, it has the slots that an update would end with.
  claim every each in result {
    if each.outcome is :programmed(timetable) and is_dry_run { was_previewed(each.day, timetable) }
  }

  // Heat is booked only on the date of an open day.
  claim before Controller.write(_, seen, write) {
    write.slot is :empty or any day in days { day.date == seen.date and not day.is_closed }
  }

  // **No room goes cold for another's failure.**
  claim every each in result {
    was_tried(each.day) or each.outcome == interrupted or has_been_silent(each.day.room)
  }

  var results = List<DayResult>(), is_interrupted = false, silent_days_by_room = Map<Text, Int>()
  for day in days {
    invariant every room, count in silent_days_by_room { count == 0 or has_been_silent(room) }

    if should_stop() { is_interrupted = true }
    silent_days = silent_days_by_room.get(day.room) else 0
    outcome: Outcome = if is_interrupted {
      interrupted
    } else if silent_days >= max_silent_days {
      :failed("not tried, since the controller had stopped answering for this room")
    } else {
      silent_days_by_room[day.room] = 0
      Outcome.programmed(program_with_retries(controller, day, is_dry_run)) catch e {
        if got_no_answer(e) { silent_days_by_room[day.room] = silent_days + 1 }
        :failed(e.operator_message())
      }
    }

    results.push(DayResult { day, outcome })
  }

  results
}

spec fn was_previewed(day: RoomDay, timetable: Timetable) -> Bool {
  any preview_day(_, given) returned shown { given == day and shown == timetable }
}

spec fn was_tried(day: RoomDay) -> Bool { program_with_retries(_, day, _) called }

spec fn has_been_silent(room: Str) -> Bool {
  any program_with_retries(_, day, _) failed failure { day.room == room and got_no_answer(failure) }
}

spec fn was_programmed(day: RoomDay, timetable: Timetable) -> Bool {
  any program_day(_, given, _) returned left { given == day and left == timetable }
}

// Each attempt reads and plans afresh, since a write may have been made though its reply was lost,
// or been refused because the caretaker had just changed the day.
fn program_with_retries(controller: Controller, day: RoomDay, is_dry_run: Bool) -> Timetable {
  claim if succeeds and not is_dry_run { was_programmed(day, result) }
  claim if succeeds and is_dry_run { was_previewed(day, result) }

  var retries = Retries.new()
  loop {
    {
      if is_dry_run { return preview_day(controller, day) }
      return program_day(controller, day, edit retries)
    } catch e {
      if not retries.wait_after(e) { fail e }
    }
  }
}

// A 5xx has these causes too, but it comes with its status, and may concern only one day.
fn got_no_answer(failure: error.Error) -> Bool {
  failure.cause is :down | :timed_out | :gone and failure.code.to_int() is none
}

fn preview_day(controller: Controller, day: RoomDay) -> Timetable {
  claim before Controller.read(_, room, date) { room == day.room and date == day.date }
  claim if succeeds {
    last Controller.read(_, _, _) returned found
      and rewrite.is_finished(result, found.timetable, day.wanted(found.timetable))
  }

  seen = controller.read(day.room, day.date)
  rewrite.outcome(seen.timetable, day.wanted(seen.timetable))
}

fn program_day(controller: Controller, day: RoomDay, edit retries: Retries) -> Timetable {
  claim if succeeds {
    any Controller.read(_, _, _) returned found {
      rewrite.is_finished(result, found.timetable, day.wanted(found.timetable))
    }
  }

  // The result is what the controller last showed of this very room and date.
  claim before Controller.read(_, room, date) { room == day.room and date == day.date }
  claim if succeeds {
    if Controller.write called {
      last Controller.write(_, _, _) returned written and written.timetable == result
    } else {
      last Controller.read(_, _, _) returned found and found.timetable == result
    }
  }

  // Wherever the update stops, only a split or a join has taken wanted heat out.
  claim before Controller.write(_, latest, next) {
    last Controller.read(_, _, _) returned found
      and rewrite.keeps_heat(
        latest.timetable.after(next),
        found.timetable,
        day.wanted(found.timetable),
      )
  }

  // A closed day's slots are only ever emptied.
  claim before Controller.write(_, latest, next) {
    latest.date == day.date and (next.slot is :empty or not day.is_closed)
  }

  // It makes at most two writes for each of the day's slots.
  claim before Controller.write(_, latest, _) {
    Controller.write.calls.size < 2 * latest.timetable.slots.size
  }

  var seen = controller.read(day.room, day.date)
  spec at_first = seen.timetable
  wanted = day.wanted(seen.timetable)
  record_end = day.record_end(seen.timetable)
  while rewrite.next_write(seen.timetable, wanted, record_end) is some(write) {
    invariant rewrite.has_same_protected(seen.timetable, at_first)
    invariant rewrite.keeps_heat(seen.timetable, at_first, wanted)
    invariant Controller.write.calls.size + rewrite.writes_left(seen.timetable, wanted)
      <= 2 * seen.timetable.slots.size

    seen = controller.write(seen, write)
    retries.note_write(seen.timetable.slots.size)
  }

  seen.timetable
}
