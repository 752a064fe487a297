// The report that the committee reads.
import time { Date }
import unicode
import zone { Zone }
import ./coverage { Problem, Uncovered }
import ./hours { Hours }
import ./timetable { Slot, Timetable }
import ./update { DayResult }

// `results` are in order of their dates, with one for each room.
pub fn closed_days(results: [DayResult]) -> Text {
  var dates = results.filter_map(each => if each.day.is_closed { each.day.date } else { none })
  if dates.is_empty() { return "" }
  dates.dedup()
  "Closed: {dates.map(date => format_date(date)).join(", ")}\n\n"
}

pub fn periods(results: [DayResult]) -> Text {
  var rows = List<List<Text>>()
  for DayResult { day, outcome } in results {
    description = match outcome {
      :programmed(timetable) => describe_timetable(timetable)
      :failed(reason) => "FAILED: {reason}"
      :over => ""
    }

    if not description.is_empty() { rows.push([format_date(day.date), day.room, description]) }
  }

  section("Heating periods", rows)
}

fn describe_timetable(timetable: Timetable) -> Text {
  timetable.slots
    .sorted_by(slot => slot.period()?.start else 0)
    .filter_map(slot => describe_slot(slot))
    .join(", ")
}

fn describe_slot(slot: Slot) -> Text? {
  match slot {
    :empty => none
    :booked(period) => "{period}"
    :frost(period) => "{period} (frost)"
    :override_on(period) => "{period} (override on)"
    :override_off(period) => "{period} (override off)"
  }
}

pub fn heating_hours(totals: Hours) -> Text {
  var rows = List<List<Text>>()
  for share in totals.shares { rows.push([share.hirer, format_hours(share.minutes)]) }
  rows.push(["Joined gaps", format_hours(totals.gap_minutes)])
  rows.push(["Total", format_hours(totals.total_minutes())])
  section("Heating hours to come", rows, [:left, :right])
}

fn format_hours(minutes: Int) -> Text { "{minutes / 60}h {(minutes % 60).zero_pad(2)}m" }

pub fn uncovered(found: [Uncovered], hall_zone: Zone) -> Text {
  var rows = List<List<Text>>()
  for Uncovered { booking, problem } in found {
    start = hall_zone.format("%a %-d %b %H:%M", booking.start)
    rows.push([start, booking.room, "{booking.hirer} ({booking.id})", describe_problem(problem)])
  }

  section("Uncovered bookings", rows)
}

fn describe_problem(problem: Problem) -> Text {
  match problem {
    :unknown_room => "no heat: the hall has no such room"
    :no_duration => "no heat: it doesn't end after it starts"
    :unconfirmed(date) => "heat not confirmed on {format_date(date)}"
    :cold(date, cold) => "no heat {cold.period} on {format_date(date)}: {cold.cause.text}"
  }
}

fn format_date(date: Date) -> Text { zone.format("%a %-d %b", date.start_of_day()) }

// All text from the services goes through the table, which replaces any control characters.
fn section(title: Str, rows: [List<Text>], alignments: [unicode.Align] = []) -> Text {
  body = if rows.is_empty() { "None.\n" } else { unicode.format_table(rows, alignments) }
  "{title}\n{"-".repeat(title.size)}\n{body}"
}
