import ./calendar { Booking }
import ./helpers { at, booking, date, sample_hall, utc }
import ./timetable { Slot }

// Adds up a day on which each room has these slots.
fn hours(bookings: [Booking], slots: List<Slot>) -> Hours {
  dates = [date("2027-03-01")]
  days = room_day.from_bookings(sample_hall(), bookings, 12, dates, utc("2027-03-01 00:00"))
  used = days.filter(day => not day.demands.is_empty())
  add_up(used.map(day => DayResult { day, outcome: :programmed(Timetable { slots }) }))
}

fn Hours.summary(self) -> Text {
  @shares.map(share => "{share.hirer} {share.minutes}, ").join("") + "gaps {@gap_minutes}"
}

test "a hirer has the warm-up and the booking, and the hall has the gap" {
  day = hours(
    [booking("Yoga", "09:00-10:00"), booking("Art", "11:30-13:30")],
    [:booked(at("08:00-13:30"))],
  )
  expect day.summary() == "Art 180, Yoga 120, gaps 30"
  expect day.total_minutes() == 330
}

test "a minute that two bookings share is counted once" {
  bookings = [
    booking("Yoga", "09:00-10:00"),
    booking("Tea", "09:30-09:45"),
    booking("Art", "10:00-11:00"),
  ]
  expect hours(bookings, [:booked(at("08:00-11:00"))]).summary()
    == "Art 60, Tea 0, Yoga 120, gaps 0"
}

test "a hirer's rooms are added together, however the name is typed" {
  bookings = [booking("Café", "09:00-10:00"), booking(" CAFÉ", "09:00-10:00", room: "Annex")]
  expect hours(bookings, [:booked(at("08:30-10:00"))]).summary() == "Café 180, gaps 0"
}

test "an override counts only where it heats a booking" {
  slots: List<Slot> = [
    :override_on(at("06:00-09:00")),
    :booked(at("09:00-10:00")),
    :override_off(at("10:00-12:00")),
  ]
  expect hours([booking("Yoga", "09:00-11:00")], slots).summary() == "Yoga 120, gaps 0"
}
