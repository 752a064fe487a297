// Brings the controller into line with the bookings, one room's day at a time.
import error
import ./controller { Controller, Snapshot }
import ./tracker { Tracker }
import ./retries { Retries }
import ./rewrite
import ./room_day { RoomDay }
import ./timetable { Timetable }

// After a failure, any number of a day's writes may have been made. A day is `over` if it
// ended during the run, and is then left alone, as it would be by a run that began afterward.
pub type Outcome = programmed(Timetable) | failed(reason: Text) | over
pub data DayResult { day: RoomDay, outcome: Outcome }

// Returns the result with the warm-ups that its bookings get, by the slots that it ended with.
pub fn DayResult.shortened(self) -> DayResult {
  :programmed(timetable) = @outcome else return self
  DayResult { day: @day.shortened(timetable), outcome: @outcome }
}

const interrupted: Outcome = :failed("not tried, since the run was interrupted")

const unanswered: Outcome =
  :failed("not tried, since the controller had stopped answering for this room")

// A day that gets no answer can take over a minute, so this many running end the tries for a room.
const max_silent_days = 2

// A day that fails doesn't hold up the others, unless their own room has stopped answering.
// `should_stop` is only asked between days, since a half-written day may be missing some heat.
pub fn program_days(
  controller: Controller,
  edit tracker: Tracker,
  days: [RoomDay],
  is_dry_run: Bool,
  should_stop: fn() -> Bool,
) -> List<DayResult> {
  proved require every day in days { day.is_closed == tracker.hall.closed_dates.has(day.date) }

  claim tracker.has_seen_change or tracker.bookings == (old tracker).bookings

  // **Every day has a result,** whatever fails.
  claim result.size == days.size
  claim every index, each in result { is_result_for(days[index], each) }

  // In a real run, a day counts as programmed only with the slots that its own update ended with.
  claim every each in result {
    if each.outcome is :programmed(timetable) and not is_dry_run {
      was_programmed(each.day, timetable)
    }
  }

  // In a dry run, it has the slots that an update would end with.
  claim every each in result {
    if each.outcome is :programmed(_) and is_dry_run { was_previewed(each) }
  }

  // Heat is booked only on the date of an open day.
  claim before Controller.write(_, seen, write) {
    write.slot is :empty or not (old tracker).hall.closed_dates.has(seen.date)
  }

  // **No room goes cold for another's failure.**
  claim every index, day in days {
    was_tried(day) or result[index].outcome == interrupted or has_been_silent(day.room)
  }

  var results = List<DayResult>(), is_interrupted = false, silent_days_by_room = Map<Text, Int>()
  for day in days {
    invariant every room, count in silent_days_by_room { count == 0 or has_been_silent(room) }

    if should_stop() { is_interrupted = true }
    silent_days = silent_days_by_room.get(day.room) else 0
    made = if is_interrupted {
      DayResult { day, outcome: interrupted }
    } else if silent_days >= max_silent_days {
      DayResult { day, outcome: unanswered }
    } else {
      silent_days_by_room[day.room] = 0
      program_with_retries(controller, edit tracker, day, is_dry_run) catch e {
        if got_no_answer(e) { silent_days_by_room[day.room] = silent_days + 1 }
        DayResult { day, outcome: :failed(e.operator_message()) }
      }
    }

    results.push(made)
  }

  results
}

// The result has the day as it was given, or as it was planned afresh. Only the tracker says that a
// day is over.
spec fn is_result_for(day: RoomDay, each: DayResult) -> Bool {
  if each.outcome is :over {
    Tracker.timing(_, day) returned :over or Tracker.current(_, day) returned none
  } else {
    each.day == day
      or any Tracker.current(_, given) returned made { given == day and made == each.day }
  }
}

spec fn was_previewed(each: DayResult) -> Bool { preview_day(_, each.day) returned each }

spec fn was_tried(day: RoomDay) -> Bool { program_with_retries(_, _, day, _) called }

spec fn has_been_silent(room: Str) -> Bool {
  any program_with_retries(_, _, day, _) failed failure {
    day.room == room and got_no_answer(failure)
  }
}

spec fn was_programmed(day: RoomDay, timetable: Timetable) -> Bool {
  any rewrite_day(_, _, given, _) returned left { given == day and left.timetable == timetable }
}

// Each attempt reads and plans afresh, since a write may have been made though its reply was lost,
// or been refused because the caretaker had just changed the day.
fn program_with_retries(
  controller: Controller,
  edit tracker: Tracker,
  day: RoomDay,
  is_dry_run: Bool,
) -> DayResult {
  claim if succeeds { is_result_for(day, result) }
  claim if succeeds and result.outcome is :programmed(timetable) {
    if is_dry_run { was_previewed(result) } else { was_programmed(result.day, timetable) }
  }

  claim tracker.hides_no_change_since(old tracker)

  var retries = Retries.new()
  loop {
    invariant tracker.hides_no_change_since(old tracker)

    {
      if is_dry_run { return preview_day(controller, day) }
      return program_day(controller, edit tracker, day, edit retries)
    } catch e {
      if not retries.wait_after(e) { fail e }
    }
  }
}

// A 5xx has these causes too, but it comes with its status, and may concern only one day.
fn got_no_answer(failure: error.Error) -> Bool {
  failure.cause is :down | :timed_out | :gone and failure.code.to_int() is none
}

fn preview_day(controller: Controller, day: RoomDay) -> DayResult {
  claim before Controller.read(_, room, date) { room == day.room and date == day.date }
  claim if succeeds {
    last Controller.read(_, _, _) returned found
      and result.day == day
      and result.outcome is :programmed(timetable)
      and rewrite.is_finished(timetable, found.timetable, day.wanted(found.timetable))
  }

  seen = controller.read(day.room, day.date)
  timetable = rewrite.outcome(seen.timetable, day.wanted(seen.timetable))
  DayResult { day, outcome: :programmed(timetable) }
}

// A near day is planned once its slots have been read, so the plan is no older than any run that
// wrote them. If another writes after that, the controller refuses this one.
fn program_day(
  controller: Controller,
  edit tracker: Tracker,
  day: RoomDay,
  edit retries: Retries,
) -> DayResult {
  // **Each plan goes by a time that's no earlier than the slots that it starts from.**
  claim before Tracker.current(_, given) { given == day }
  claim before rewrite_day(_, _, planned, _) {
    (is_later_since_read(day) and planned == day)
      or (last Tracker.current(_, _) returned some(made)
        and made == planned
        and (after Controller.read(_, _, _) returned _ { Tracker.current called }))
  }

  // **And by bookings that are no older either,** if it writes to today or tomorrow.
  claim before rewrite_day(_, given, planned, _) {
    is_later_since_read(day)
      or not planned.needs_write(given.timetable)
      or ((after Controller.read(_, _, _) returned _ { Tracker.refresh(_, day) called })
        and (after Tracker.refresh(_, _) returned _ { Tracker.current called }))
  }

  // The result is what the controller last showed of this very room and date.
  claim before Controller.read(_, room, date) { room == day.room and date == day.date }
  claim before rewrite_day(_, given, _, _) { is_last_shown(given) }
  claim if succeeds and result.outcome is :programmed(timetable) {
    last rewrite_day(_, _, planned, _) returned left
      and planned == result.day
      and left.timetable == timetable
  }

  claim before Controller.write(_, latest, next) {
    latest.date == day.date
      and (next.slot is :empty
        or not day.is_closed
        or not (old tracker).hall.closed_dates.has(day.date))
  }

  claim tracker.hides_no_change_since(old tracker)

  over = DayResult { day, outcome: :over }
  if tracker.timing(day) is :over { return over }
  var seen = controller.read(day.room, day.date)
  if tracker.timing(day) is :later {
    return programmed(day, rewrite_day(controller, seen, day, edit retries))
  }

  loop {
    invariant seen.date == day.date

    planned = tracker.checked(day, seen.timetable, edit retries) else return over

    // A day that the hall's file closes is still closed when it's planned afresh.
    prove planned.is_closed or not day.is_closed or not tracker.hall.closed_dates.has(day.date)
    left = rewrite_day(controller, seen, planned, edit retries)

    // A booking may have ended while a write was on its way, and then the day is planned again.
    has_written = left.timetable != seen.timetable
    if not has_written or tracker.current(day) == planned { return programmed(planned, left) }
    seen = left
  }
}

fn programmed(take day: RoomDay, left: Snapshot) -> DayResult {
  DayResult { day, outcome: :programmed(left.timetable) }
}

spec fn is_later_since_read(day: RoomDay) -> Bool {
  last Tracker.timing(_, asked) returned :later
    and asked == day
    and (after Controller.read(_, _, _) returned _ { Tracker.timing called })
}

spec fn is_last_shown(seen: Snapshot) -> Bool {
  if rewrite_day called {
    last rewrite_day(_, _, _, _) returned left and left == seen
  } else {
    last Controller.read(_, _, _) returned found and found == seen
  }
}

// Carries out one plan, and returns the day as the controller last showed it.
fn rewrite_day(
  controller: Controller,
  take found: Snapshot,
  day: RoomDay,
  edit retries: Retries,
) -> Snapshot {
  claim if succeeds {
    rewrite.is_finished(result.timetable, found.timetable, day.wanted(found.timetable))
  }

  claim if succeeds {
    if Controller.write called {
      last Controller.write(_, _, _) returned written and written == result
    } else {
      result == found
    }
  }

  claim if succeeds { result.date == found.date }

  // Wherever the update stops, only a split or a join has taken wanted heat out.
  claim before Controller.write(_, latest, next) {
    rewrite.keeps_heat(latest.timetable.after(next), found.timetable, day.wanted(found.timetable))
  }

  // A closed day's slots are only ever emptied.
  claim before Controller.write(_, latest, next) {
    latest.date == found.date and (next.slot is :empty or not day.is_closed)
  }

  // It makes at most two writes for each of the day's slots.
  claim before Controller.write(_, latest, _) {
    Controller.write.calls.size < 2 * latest.timetable.slots.size
  }

  spec at_first = found.timetable
  var seen = found
  wanted = day.wanted(seen.timetable)
  record_end = day.record_end(seen.timetable)
  while rewrite.next_write(seen.timetable, wanted, record_end) is some(write) {
    invariant rewrite.has_same_protected(seen.timetable, at_first)
    invariant rewrite.keeps_heat(seen.timetable, at_first, wanted)
    invariant Controller.write.calls.size + rewrite.writes_left(seen.timetable, wanted)
      <= 2 * seen.timetable.slots.size

    seen = controller.write(seen, write)
    retries.note_write(seen.timetable.slots.size)
  }

  seen
}
