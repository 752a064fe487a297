import tzdata
import ./helpers { date, utc }

// Whether the hall is closed from `start` to `end`, which are in UTC.
fn is_shut(time_zone: Str, closed_date: Str, start: Str, end: Str) -> Bool {
  hall_zone = tzdata.load(time_zone) else panic("that's a zone")
  ClosedDays.of([date(closed_date)]).has_all_of(wall_clock.span(hall_zone, utc(start), utc(end)))
}

// London's days have 23 and 25 hours, and Santiago's repeats its last.
test is_shut {
  "Europe/London", "2027-03-28", "2027-03-28 00:00", "2027-03-28 23:00"    => true
  "Europe/London", "2027-03-28", "2027-03-28 00:00", "2027-03-28 23:01"    => false
  "Europe/London", "2027-10-31", "2027-10-30 23:00", "2027-11-01 00:00"    => true
  "Europe/London", "2027-10-31", "2027-10-30 22:59", "2027-11-01 00:00"    => false
  "America/Santiago", "2028-04-01", "2028-04-02 02:30", "2028-04-02 04:00" => true
  "America/Santiago", "2028-04-01", "2028-04-02 02:30", "2028-04-02 04:01" => false
}

test "a booking can reach beyond the first date or the last" {
  expect not is_shut("America/Santiago", "0000-01-01", "0000-01-01 00:00", "9999-12-31 23:59")
  expect not is_shut("Pacific/Auckland", "9999-12-31", "9999-12-31 00:00", "9999-12-31 23:59")
}
