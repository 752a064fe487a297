import ./calendar { Booking }
import ./helpers { at, booking, date, sample_hall, utc }
import ./timetable { Slot }

// Adds up a day on which each room has these slots.
fn hours(bookings: [Booking], slots: List<Slot>) -> Hours {
  dates = [date("2027-03-01")]
  days = room_day.from_bookings(sample_hall(), bookings, 12, dates, utc("2027-03-01 00:00"))
  used = days.filter(day => not day.demands.is_empty())
  add_up(used.map(day => DayResult { day, outcome: :programmed(Timetable { slots }) }))
}

fn Hours.summary(self) -> Text {
  @shares.map(share => "{share.hirer} {share.minutes}, ").join("") + "gaps {@gap_minutes}"
}

test "a hirer has the warm-up and the booking, and the hall has the gap" {
  day = hours(
    [booking("Yoga", "09:00-10:00"), booking("Art", "11:30-13:30")],
    [:booked(at("08:00-13:30"))],
  )
  expect day.summary() == "Art 180, Yoga 120, gaps 30"
  expect day.total_minutes() == 330
}

test "a minute that two bookings share is counted once" {
  bookings = [
    booking("Yoga", "09:00-10:00"),
    booking("Tea", "09:30-09:45"),
    booking("Art", "10:00-11:00"),
  ]
  expect hours(bookings, [:booked(at("08:00-11:00"))]).summary()
    == "Art 60, Tea 0, Yoga 120, gaps 0"
}

test "a hirer's rooms are added together, however the name is typed" {
  bookings = [booking("Café", "09:00-10:00"), booking(" CAFÉ", "09:00-10:00", room: "Annex")]
  expect hours(bookings, [:booked(at("08:30-10:00"))]).summary() == "Café 180, gaps 0"
}

test "an override counts only where it heats a booking" {
  slots: List<Slot> = [
    :override_on(at("06:00-09:00")),
    :booked(at("09:00-10:00")),
    :override_off(at("10:00-12:00")),
  ]
  expect hours([booking("Yoga", "09:00-11:00")], slots).summary() == "Yoga 120, gaps 0"
}

// Each spelling, and which of two hirers it means.
table Spelling | text: Str | hirer: Size {
  art          | "Art"     | 0
  loud_art     | " ART"    | 0
  yoga         | "yoga"    | 1
}

test "each hirer has the hours of their own bookings, over all the days that were programmed" (
  days: [([(Spelling, helpers.DrawnPeriod); 3], helpers.FirstHour, Bool); 3],
) {
  var results = List<DayResult>(), expected = [0, 0]
  for (booked, heated_from, has_failed) in days {
    demands = booked.map(((spelling, times)) => room_day.Demand {
      booking: booking(spelling.text, "{times.period()}"),
      period: times.period(),
      own_time: times.period(),
      has_begun: false,
    })

    on = period.Period { start: heated_from * 60, end: 24 * 60 }
    timetable = Timetable { slots: [:booked(on)] }
    results.push(DayResult {
      day: RoomDay { room: "Main", date: date("2027-03-01"), now: 0, demands },
      outcome: if has_failed { :failed("down") } else { :programmed(timetable) },
    })

    for hour in heated_from..24 {
      (spelling, _) =
        booked.first_where(((_, times)) => times.period().has(hour * 60)) else continue
      if not has_failed { expected[spelling.hirer] += 60 }
    }
  }

  shares = add_up(results).shares
  for hirer, name in ["art", "yoga"] {
    own = shares.filter(share => share.hirer.lower_ascii() == name)
    expect own.size <= 1 and own.sum(share => share.minutes) == expected[hirer]
  }
}
