// hall-heating HALL --outdoor CELSIUS [--days N] [--dry-run]
//
// CALENDAR_URL and CONTROLLER_URL say where the two services are. README.md has their APIs.
import cli
import client
import error
import io
import settings
import sockets
import web
import ./calendar { Booking, Calendar }
import ./controller { Controller }
import ./coverage
import ./hall { Celsius, Hall }
import ./hours
import ./tracker { Tracker }
import ./report
import ./room_day
import ./update { DayResult }
import ./wall_clock { days_after }

// The only call that changes anything is `Controller.write`, whose callers have to prove it safe.
claim never uses network except [
  Calendar.bookings,
  Calendar.refreshed,
  Controller.read,
  Controller.write,
]

// Programs a village hall's heating from its bookings.
data Options {
  hall: cli.File,      // a JSON file with the hall's time zone and rooms
  outdoor: Celsius,    // the outdoor temperature to plan for
  days: DayCount = 7,  // how many days to program, starting today
  dry_run: Bool,       // print the report, but change nothing
}

Options is cli.Cli { hall as "HALL", outdoor as "--outdoor CELSIUS" }

type DayCount = Int where 1 <= it <= 366

const max_passes = 3

table Exit       | code: u8 {
  all_covered    | 0
  some_uncovered | 1
  bad_setup      | 2
  incomplete     | 3
}

type Failure { exit: Exit, message: LogLine }

fn run(options: Options) -> Exit {
  claim if options.dry_run { Controller.write never called }

  // **No heat is ever booked on a closed day,** even by a run that then fails.
  claim before Controller.write(_, seen, write) {
    last settings.json_file<Hall>(_, _) returned described
      and (write.slot is :empty or not described.closed_dates.has(seen.date))
  }

  // **Exit code 0 means that every booking is heated,** on every day that was planned.
  claim if succeeds and result is :all_covered {
    last update.program_days(_, _, _, _, _) returned results and every each in results {
      each.outcome is :over or coverage.is_fully_heated(each.shortened())
    }
  }

  // Each code means just what README.md says, and only a finished run can give 0 or 1.
  claim if succeeds {
    last update.program_days(_, _, _, _, _) returned results
      and last coverage.uncovered(_, _, _) returned found
      and match result {
        :all_covered => found.size == 0 and not has_failure(results)
        :some_uncovered => found.size > 0 and not has_failure(results)
        :incomplete => has_failure(results)
        :bad_setup => false
      }
  }

  claim succeeds
    or fails Failure { exit: :incomplete, .. }
    or (fails Failure { exit: :bad_setup, .. } and Controller.write never called)

  // **A real run succeeds only if the calendar was read after its last write.**
  claim if succeeds and result is not :incomplete and not options.dry_run {
    after update.program_days(_, _, _, _, _) returned _ { Calendar.bookings returned _ }
  }

  // Nothing is dropped between the calendar and the report: each step gets all that the last made.
  claim before Calendar.bookings(_, from, _) {
    any Clock.now() returned moment { from <= moment }
  }

  claim before room_day.from_bookings(described, planned, outdoor, asked, at) {
    last Calendar.bookings(_, from, _) returned listed
      and planned == listed
      and (any Clock.now() returned moment { at == moment })
      and from == calendar_start(described, at)
      and outdoor == options.outdoor
      and asked.size == options.days
      and wall_clock.earliest_to_come(described.zone(), at) is (first, _)
      and every ahead, date in asked { first.plus_days(ahead) == date }
  }

  claim before update.program_days(_, plans, given, is_dry_run, _) {
    last room_day.from_bookings(described, planned, outdoor, _, _) returned made
      and (plans.hall, plans.bookings, plans.outdoor) == (described, planned, outdoor)
      and given == made
      and is_dry_run == options.dry_run
  }

  claim before coverage.uncovered(_, checked, judged) {
    last Calendar.bookings(_, _, _) returned listed
      and last room_day.from_bookings(_, _, _, _, at) returned _
      and checked == listed.filter(booking => not booking.has_ended(at))
      and last update.program_days(_, _, _, _, _) returned made
      and judged == made.map(each => each.shortened())
  }

  claim before report.uncovered(shown, _) {
    last coverage.uncovered(_, _, _) returned found and shown == found
  }

  claim before report.heating_hours(totals) {
    last update.program_days(_, _, _, _, _) returned made
      and totals == hours.add_up(made.map(each => each.shortened()))
  }

  claim if succeeds {
    report.uncovered called and report.heating_hours called and io.write_stdout returned _
  }

  (hall, diary, heating) = (
    settings.json_file<Hall>(options.hall.path()),
    calendar.from_settings(),
    controller.from_settings(),
  ) catch e {
    fail Failure { exit: :bad_setup, message: "{e}" }
  }

  (bookings, updated) = follow_calendar(options, hall, diary, heating)
  results = updated.map(each => each.shortened())
  uncovered = coverage.uncovered(hall, bookings, results)
  sections = [
    report.periods(results),
    report.heating_hours(hours.add_up(results)),
    report.uncovered(uncovered, hall.zone()),
  ]
  notice = if options.dry_run { "This is a dry run. Nothing was changed.\n\n" } else { "" }
  io.write_stdout(notice + report.closed_days(results) + sections.join("\n")) catch e {
    fail Failure { exit: :incomplete, message: "the report was lost: {e}" }
  }

  if results.any(each => each.outcome is :failed(_)) { return :incomplete }
  if uncovered.is_empty() { :all_covered } else { :some_uncovered }
}

// A run that was held up may have undone a later one's work with its older bookings. So it reads
// the calendar again after its last write, and starts over if that has changed.
fn follow_calendar(
  options: Options,
  hall: Hall,
  diary: Calendar,
  heating: Controller,
) -> (List<Booking>, List<DayResult>) {
  // The results are the latest, and were planned from the calendar as it was last read.
  claim if succeeds {
    last update.program_days(_, _, _, _, _) returned made and made == result.1
  }

  claim if succeeds {
    last Calendar.bookings(_, _, _) returned listed
      and last room_day.from_bookings(_, planned, _, _, at) returned _
      and planned == listed
      and result.0 == listed.filter(booking => not booking.has_ended(at))
  }

  // A finished run saw no other bookings in between, so every day was planned from those.
  claim if succeeds and not has_failure(result.1) {
    options.dry_run
      or (last update.program_days(_, plans, _, _, _) returned _
        and last Calendar.bookings(_, _, _) returned listed
        and plans.bookings == listed
        and not plans.has_seen_change)
  }

  claim before Controller.write(_, seen, write) {
    write.slot is :empty or not hall.closed_dates.has(seen.date)
  }

  // The calendar is read past the last day, by as long as any room takes to warm up.
  claim before Calendar.bookings(_, from, to) {
    any Clock.now() returned moment {
      from == calendar_start(hall, moment)
        and wall_clock.earliest_to_come(hall.zone(), moment) is (first, _)
        and first.plus_days(options.days) is some(beyond)
        and every room in hall.rooms {
          to >= hall.zone().start_of_day(beyond) + 1m * room.warm_up_minutes(options.outdoor)
        }
    }
  }

  var is_in_doubt = false
  for pass in 0..max_passes {
    now = Clock.now()
    (today, _) = wall_clock.earliest_to_come(hall.zone(), now)
    dates = List.filled_by(options.days, ahead => days_after(today, ahead))

    horizon = tracker.horizon(hall, options.outdoor, days_after(today, options.days))
    since = calendar_start(hall, now)
    bookings = diary.bookings(since, horizon) catch e {
      fail unread_calendar(e, is_first_read: pass == 0)
    }

    days = room_day.from_bookings(hall, bookings, options.outdoor, dates, now)
    var plans = Tracker(hall, options.outdoor, diary, since, bookings)
    (results, was_signaled_late) = sockets.receive_signals([:int, :term, :hup], signals => {
      made = update.program_days(
        heating,
        edit plans,
        days,
        is_dry_run: options.dry_run,
        should_stop: () => signals.next(wait: 0s) is not none,
      )
      (made, signals.next(wait: 0s) is not none)
    })

    to_report = bookings.filter(booking => not booking.has_ended(now))
    if options.dry_run or results.any(each => each.outcome is :failed(_)) {
      return (to_report, results)
    }

    latest = diary.bookings(since, horizon) catch e {
      fail unread_calendar(e, is_first_read: false)
    }

    if latest == bookings and not plans.has_seen_change {
      if is_in_doubt { break }
      return (to_report, results)
    }

    // Old bookings went unchecked, and may have cost past heat, which starting over can't put back.
    if plans.has_missed_read { is_in_doubt = true }
    if was_signaled_late { break }
  }

  fail Failure {
    exit: :incomplete,
    message: "the calendar changed during the run, so run it again",
  }
}

// A booking that has ended today still matters if it may have left its room warm.
fn calendar_start(hall: Hall, now: Moment) -> Moment {
  claim result <= now

  if not hall.has_cooling_rate() { return now }
  (today, _) = wall_clock.earliest_to_come(hall.zone(), now)
  min(hall.zone().start_of_day(today), now)
}

fn unread_calendar(cause: error.Error, is_first_read: Bool) -> Failure {
  message: LogLine = if is_first_read {
    "can't read the calendar, so nothing was changed: {cause}"
  } else {
    "can't read the calendar again, so the heat may be out of date: {cause}"
  }

  Failure { exit: :incomplete, message }
}

spec fn has_failure(results: [DayResult]) -> Bool {
  any each in results { each.outcome is :failed(_) }
}

fn main() -> u8 {
  claim if run called {
    (result == 0) == (run returned :all_covered) and (result == 1) == (run returned :some_uncovered)
  }

  claim if result == 2 {
    not run called or run failed Failure { exit: :bad_setup, .. }
  }

  options = cli.read<Options>("hall-heating") catch e { return cli.report(e) }

  // The report names each call that failed for good, so the client needn't log every attempt.
  with Http = client.new_pool(quiet: true) {
    run(options).code catch failure {
      io.report(failure.exit.code, "hall-heating: {failure.message}")
    }
  }
}
