// hall-heating HALL --outdoor CELSIUS [--days N] [--dry-run]
//
// CALENDAR_URL and CONTROLLER_URL say where the two services are. README.md has their APIs.
import cli
import client
import io
import settings
import web
import ./calendar { Calendar }
import ./controller { Controller }
import ./coverage
import ./hall { Celsius, Hall }
import ./hours
import ./passes { DayCount, Job, has_failure }
import ./report
import ./room_day
import ./update
import ./wall_clock

// The only call that changes anything is `Controller.write`, whose callers have to prove it safe.
claim never uses network except [
  Calendar.bookings,
  Calendar.refreshed,
  Controller.read,
  Controller.write,
]

// Programs a village hall's heating from its bookings.
data Options {
  hall: cli.File,      // a JSON file with the hall's time zone and rooms
  outdoor: Celsius,    // the outdoor temperature to plan for
  days: DayCount = 7,  // how many days to program, starting today
  dry_run: Bool,       // print the report, but change nothing
}

Options is cli.Cli { hall as "HALL", outdoor as "--outdoor CELSIUS" }

table Exit       | code: u8 {
  all_covered    | 0
  some_uncovered | 1
  bad_setup      | 2
  incomplete     | 3
}

type Failure { exit: Exit, message: LogLine }

fn run(options: Options) -> Exit {
  claim if options.dry_run { Controller.write never called }

  // **No heat is ever booked on a closed day,** even by a run that then fails.
  claim before Controller.write(_, seen, write) {
    last settings.json_file<Hall>(_, _) returned described
      and (write.slot is :empty or not described.closed_dates.has(seen.date))
  }

  // **Exit code 0 means that every booking is heated,** on every day that was planned.
  claim if succeeds and result is :all_covered {
    last update.program_days(_, _, _, _, _) returned results and every each in results {
      each.outcome is :over or coverage.is_fully_heated(each.shortened())
    }
  }

  // Each code means just what README.md says, and only a finished run can give 0 or 1.
  claim if succeeds {
    last update.program_days(_, _, _, _, _) returned results
      and last coverage.uncovered(_, _, _) returned found
      and match result {
        :all_covered => found.size == 0 and not has_failure(results)
        :some_uncovered => found.size > 0 and not has_failure(results)
        :incomplete => has_failure(results)
        :bad_setup => false
      }
  }

  claim succeeds
    or fails Failure { exit: :incomplete, .. }
    or (fails Failure { exit: :bad_setup, .. } and Controller.write never called)

  // **A real run succeeds only if the calendar was read after its last write.**
  claim if succeeds and result is not :incomplete and not options.dry_run {
    after update.program_days(_, _, _, _, _) returned _ { Calendar.bookings returned _ }
  }

  // Nothing is dropped between the calendar and the report: each step gets all that the last made.
  claim before Calendar.bookings(_, from, _) {
    any Clock.now() returned moment { from <= moment }
  }

  claim before room_day.from_bookings(described, planned, outdoor, asked, at) {
    last Calendar.bookings(_, from, _) returned listed
      and planned == listed
      and (any Clock.now() returned moment { at == moment })
      and from == passes.calendar_start(described, at)
      and outdoor == options.outdoor
      and asked.size == options.days
      and wall_clock.earliest_to_come(described.zone(), at) is (first, _)
      and every ahead, date in asked { first.plus_days(ahead) == date }
  }

  claim before update.program_days(_, plans, given, is_dry_run, _) {
    last room_day.from_bookings(described, planned, outdoor, _, _) returned made
      and (plans.hall, plans.bookings, plans.outdoor) == (described, planned, outdoor)
      and given == made
      and is_dry_run == options.dry_run
  }

  claim before coverage.uncovered(_, checked, judged) {
    last Calendar.bookings(_, _, _) returned listed
      and last room_day.from_bookings(_, _, _, _, at) returned _
      and checked == listed.filter(booking => not booking.has_ended(at))
      and last update.program_days(_, _, _, _, _) returned made
      and judged == made.map(each => each.shortened())
  }

  claim before report.uncovered(shown, _) {
    last coverage.uncovered(_, _, _) returned found and shown == found
  }

  claim before report.heating_hours(totals) {
    last update.program_days(_, _, _, _, _) returned made
      and totals == hours.add_up(made.map(each => each.shortened()))
  }

  claim if succeeds {
    report.uncovered called and report.heating_hours called and io.write_stdout returned _
  }

  (hall, diary, heating) = (
    settings.json_file<Hall>(options.hall.path()),
    calendar.from_settings(),
    controller.from_settings(),
  ) catch e {
    fail Failure { exit: :bad_setup, message: "{e}" }
  }

  job = Job { hall, outdoor: options.outdoor, days: options.days, is_dry_run: options.dry_run }
  (bookings, updated) = passes.follow_calendar(job, diary, heating) catch problem {
    fail Failure { exit: :incomplete, message: describe(problem) }
  }

  results = updated.map(each => each.shortened())
  uncovered = coverage.uncovered(hall, bookings, results)
  sections = [
    report.periods(results),
    report.heating_hours(hours.add_up(results)),
    report.uncovered(uncovered, hall.zone()),
  ]
  notice = if options.dry_run { "This is a dry run. Nothing was changed.\n\n" } else { "" }
  io.write_stdout(notice + report.closed_days(results) + sections.join("\n")) catch e {
    fail Failure { exit: :incomplete, message: "the report was lost: {e}" }
  }

  if results.any(each => each.outcome is :failed(_)) { return :incomplete }
  if uncovered.is_empty() { :all_covered } else { :some_uncovered }
}

fn describe(problem: passes.Problem) -> LogLine {
  match problem {
    :unread(cause) => "can't read the calendar, so nothing was changed: {cause}"
    :unread_again(cause) => "can't read the calendar again, so the heat may be out of date: {cause}"
    :changed => "the calendar changed during the run, so run it again"
  }
}

fn main() -> u8 {
  claim if run called {
    (result == 0) == (run returned :all_covered) and (result == 1) == (run returned :some_uncovered)
  }

  claim if result == 2 {
    not run called or run failed Failure { exit: :bad_setup, .. }
  }

  options = cli.read<Options>("hall-heating") catch e { return cli.report(e) }

  // The report names each call that failed for good, so the client needn't log every attempt.
  with Http = client.new_pool(quiet: true) {
    run(options).code catch failure {
      io.report(failure.exit.code, "hall-heating: {failure.message}")
    }
  }
}
