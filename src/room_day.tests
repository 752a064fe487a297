import ./helpers { at, booking, date, sample_hall, utc }
import ./timetable { Slot }

// Lists the periods that are wanted over two days, if each day's slots are these.
fn wanted_at(now: Str, bookings: [Booking], slots: List<Slot> = [:empty, :empty]) -> List<Text> {
  today = time.date(utc(now))
  dates = [today, time.date(utc(now) + 24h)]
  from_bookings(sample_hall(), bookings, 12, dates, utc(now)).flat_map(day => {
    day.wanted(Timetable { slots }).map(part => "{day.date.day} {day.room} {part}")
  })
}

test "each room has its own warm-up" {
  bookings = [booking("Yoga", "10:00-11:00"), booking("Chess", "10:00-11:00", room: "annex")]
  expect wanted_at("2027-03-01 06:00", bookings) == ["1 Main 09:00-11:00", "1 Annex 09:30-11:00"]
}

test "a warm-up can start the day before" {
  expect wanted_at("2027-03-01 06:00", [booking("Vigil", "00:15-02:00", days_ahead: 1)])
    == ["1 Main 23:15-24:00", "2 Main 00:00-02:00"]
}

test "a warm-up gets its full time on the night that the clocks go forward" {
  bakers = booking("Bakers", "01:30-03:00", days_ahead: 27)
  expect wanted_at("2027-03-27 12:00", [bakers]) == ["28 Main 00:30-04:00"]
}

test "a late booking's heat starts now, and heat that's running keeps its start" {
  yoga = booking("Yoga", "10:00-11:00")
  expect wanted_at("2027-03-01 09:45", [yoga]) == ["1 Main 09:45-11:00"]
  expect wanted_at("2027-03-01 09:45", [yoga], [:booked(at("09:00-11:00"))])
    == ["1 Main 09:00-11:00"]
}

test "the last slot isn't spent on heat that's over" {
  slots: List<Slot> = [:booked(at("08:00-14:00")), :override_off(at("09:00-10:00"))]
  expect wanted_at("2027-03-01 11:00", [booking("Fair", "09:00-14:00")], slots)
    == ["1 Main 10:00-14:00"]
}
