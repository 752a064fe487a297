// A *pass* reads the calendar and programs every day from it. A run that was held up may have
// undone a later one's work with its older bookings. So it reads the calendar again after its last
// write, and makes another pass if that has changed.
import error
import sockets
import time { Date }
import ./calendar { Booking, Calendar }
import ./controller { Controller }
import ./hall { Celsius, Hall }
import ./room_day { RoomDay }
import ./tracker { Drift, Tracker }
import ./update { DayResult }
import ./wall_clock { days_after }

const max_passes = 3

pub type DayCount = Int where 1 <= it <= 366
pub data Job { hall: read Hall, outdoor: Celsius, days: DayCount, is_dry_run: Bool }

// The trouble with the calendar that leaves a run with nothing to report.
pub type Problem = unread(error.Error) | unread_again(error.Error) | changed

// Returns the bookings that haven't ended, and the last pass's result for each day.
pub fn follow_calendar(
  job: Job,
  diary: Calendar,
  heating: Controller,
) -> (List<Booking>, List<DayResult>) {
  // The results are the latest, and were planned from the calendar as it was last read.
  claim if succeeds {
    last update.program_days(_, _, _, _, _) returned made and made == result.1
  }

  claim if succeeds {
    last Calendar.bookings(_, _, _) returned listed
      and last room_day.from_bookings(_, planned, _, _, at) returned _
      and planned == listed
      and result.0 == listed.filter(booking => not booking.has_ended(at))
  }

  // A finished run saw no other bookings in between, so every day was planned from those.
  claim if succeeds and not has_failure(result.1) {
    job.is_dry_run
      or (last update.program_days(_, plans, _, _, _) returned _
        and last Calendar.bookings(_, _, _) returned listed
        and plans.bookings == listed
        and not plans.has_seen_change)
  }

  claim before Controller.write(_, seen, write) {
    write.slot is :empty or not job.hall.closed_dates.has(seen.date)
  }

  // The calendar is read past the last day, by as long as any room takes to warm up.
  claim before Calendar.bookings(_, from, to) {
    any Clock.now() returned moment {
      from == calendar_start(job.hall, moment)
        and wall_clock.earliest_to_come(job.hall.zone(), moment) is (first, _)
        and first.plus_days(job.days) is some(beyond)
        and every room in job.hall.rooms {
          to >= job.hall.zone().start_of_day(beyond) + 1m * room.warm_up_minutes(job.outdoor)
        }
    }
  }

  var drifts = List<Drift>()
  loop {
    now = Clock.now()
    Scope { dates, from, to } = job.scope_at(now)
    bookings = diary.bookings(from, to) catch e {
      fail if drifts.is_empty() { Problem.unread(e) } else { Problem.unread_again(e) }
    }

    days = room_day.from_bookings(job.hall, bookings, job.outdoor, dates, now)
    var plans = Tracker(job.hall, job.outdoor, diary, from, bookings)
    (results, was_signaled) = program_until_signal(heating, edit plans, days, job.is_dry_run)
    to_report = bookings.filter(booking => not booking.has_ended(now))
    if job.is_dry_run or results.any(each => each.outcome is :failed(_)) {
      return (to_report, results)
    }

    latest = diary.bookings(from, to) catch e { fail Problem.unread_again(e) }
    drift = plans.drift(latest)
    match next_step(drift, earlier: drifts, was_signaled) {
      :report => return (to_report, results)
      :start_over => drifts.push(drift)
      :give_up(_) => fail Problem.changed
    }
  }
}

type Step = report | start_over | give_up(Reason)
type Reason = past_heat_in_doubt | signaled | too_many_passes

// Decides what follows a pass that programmed every day, given the drifts of the passes before it.
fn next_step(drift: Drift, earlier: [Drift], was_signaled: Bool) -> Step {
  match drift {
    // Unchecked writes may have cost past heat, which starting over can't put back.
    :unchanged if earlier.has(:changed_unchecked) => :give_up(:past_heat_in_doubt)
    :unchanged => :report
    _ if was_signaled => :give_up(:signaled)
    _ if earlier.size + 1 >= max_passes => :give_up(:too_many_passes)
    else => :start_over
  }
}

// A signal fails the days that haven't been begun. The flag is for one that came too late for that.
fn program_until_signal(
  heating: Controller,
  edit plans: Tracker,
  days: [RoomDay],
  is_dry_run: Bool,
) -> (List<DayResult>, Bool) {
  proved require every day in days { day.is_closed == plans.hall.closed_dates.has(day.date) }

  sockets.receive_signals([:int, :term, :hup], signals => {
    results = update.program_days(
      heating,
      edit plans,
      days,
      is_dry_run,
      should_stop: () => signals.next(wait: 0s) is not none,
    )
    (results, signals.next(wait: 0s) is not none)
  })
}

// The dates that a pass programs, and the part of the calendar that it reads for them.
data Scope { dates: List<Date>, from: Moment, to: Moment }

fn Job.scope_at(self, now: Moment) -> Scope {
  (today, _) = wall_clock.earliest_to_come(@hall.zone(), now)
  Scope {
    dates: List.filled_by(@days, ahead => days_after(today, ahead)),
    from: calendar_start(@hall, now),
    to: tracker.horizon(@hall, @outdoor, days_after(today, @days)),
  }
}

// A booking that has ended today still matters if it may have left its room warm.
pub fn calendar_start(hall: Hall, now: Moment) -> Moment {
  claim result <= now

  if not hall.has_cooling_rate() { return now }
  (today, _) = wall_clock.earliest_to_come(hall.zone(), now)
  min(hall.zone().start_of_day(today), now)
}

pub spec fn has_failure(results: [DayResult]) -> Bool {
  any each in results { each.outcome is :failed(_) }
}
