import ./helpers { DrawnPeriod, at, booking, date, sample_hall, utc }
import ./model { ModelDay }
import ./timetable { Slot }

// Lists the periods that are wanted over two days, if each day's slots are these.
fn wanted_at(now: Str, bookings: [Booking], slots: List<Slot> = [:empty, :empty]) -> List<Text> {
  today = time.date(utc(now))
  dates = [today, time.date(utc(now) + 24h)]
  from_bookings(sample_hall(), bookings, 12, dates, utc(now)).flat_map(day => {
    day.wanted(Timetable { slots }).map(part => "{day.date.day} {day.room} {part}")
  })
}

test "each room has its own warm-up" {
  bookings = [booking("Yoga", "10:00-11:00"), booking("Chess", "10:00-11:00", room: "annex")]
  expect wanted_at("2027-03-01 06:00", bookings) == ["1 Main 09:00-11:00", "1 Annex 09:30-11:00"]
}

test "a warm-up can start the day before" {
  expect wanted_at("2027-03-01 06:00", [booking("Vigil", "00:15-02:00", days_ahead: 1)])
    == ["1 Main 23:15-24:00", "2 Main 00:00-02:00"]
}

test "a warm-up gets its full time on the night that the clocks go forward" {
  bakers = booking("Bakers", "01:30-03:00", days_ahead: 27)
  expect wanted_at("2027-03-27 12:00", [bakers]) == ["28 Main 00:30-04:00"]
}

test "a late booking's heat starts now, and heat that's running keeps its start" {
  yoga = booking("Yoga", "10:00-11:00")
  expect wanted_at("2027-03-01 09:45", [yoga]) == ["1 Main 09:45-11:00"]
  expect wanted_at("2027-03-01 09:45", [yoga], [:booked(at("09:00-11:00"))])
    == ["1 Main 09:00-11:00"]
}

test "the last slot isn't spent on heat that's over" {
  slots: List<Slot> = [:booked(at("08:00-14:00")), :override_off(at("09:00-10:00"))]
  expect wanted_at("2027-03-01 11:00", [booking("Fair", "09:00-14:00")], slots)
    == ["1 Main 10:00-14:00"]
}

// ## Short days

test "a later day's booking gives up its warm-up, even if that leaves the slot empty" {
  vigil = booking("Vigil", "00:15-02:00", days_ahead: 1)
  frost: Slot = :frost(at("23:30-23:45"))
  expect wanted_at("2027-03-01 06:00", [vigil], [frost, :empty]) == ["2 Main 00:00-02:00"]
  expect wanted_at("2027-03-01 06:00", [vigil], [frost, :empty, :empty])
    == ["1 Main 23:15-23:30", "1 Main 23:45-24:00", "2 Main 00:00-02:00"]
}

test "a booking keeps its warm-up only if it starts before the caretaker's period does" {
  slots: List<Slot> = [:override_on(at("17:00-18:00")), :empty]
  expect wanted_at("2027-03-01 06:00", [booking("Choir", "17:00-19:00")], slots)
    == ["1 Main 18:00-19:00"]
  expect wanted_at("2027-03-01 06:00", [booking("Choir", "16:59-19:00")], slots)
    == ["1 Main 15:59-17:00"]
}

// The booking is in the second 01:00-02:00 of that night, and its warm-up begins in the first.
test "when the clocks go back, warm-up that reads later than its booking is given up too" {
  bakers = Booking {
    ..booking("Bakers", "01:10-01:20"),
    start: utc("2027-10-31 01:10"),
    end: utc("2027-10-31 01:20"),
  }

  frost: Slot = :frost(at("01:05-01:25"))
  expect wanted_at("2027-10-30 12:00", [bakers], [frost, :empty]).is_empty()
  expect wanted_at("2027-10-30 12:00", [bakers], [frost, :empty, :empty])
    == ["31 Main 01:00-01:05", "31 Main 01:25-02:00"]
}

type NearbyMinutes = Int where -150 <= it <= 150
type Length = Int where 1 <= it <= 150

// `no_slot_goes_on_warm_up_alone` and `a_shortened_warm_up_is_enough` suppose this.
test "around any clock change, a booking asks for its own time, and some of that is to come" (
  start_after_change: NearbyMinutes,
  length: Length,
  minutes_left: Length,
) {
  time_zone = each("Europe/London", "America/Santiago", "America/Havana", "Australia/Lord_Howe")
  described = Hall { ..sample_hall(), time_zone }
  change = described.zone().next_change(utc(each("2027-01-01 00:00", "2027-07-01 00:00")))
    else panic("the clocks change twice a year")
  start = change + 1m * start_after_change
  held = Booking { ..booking("Bakers", "01:00-02:00"), start, end: start + 1m * length }
  now = held.end - 1m * minutes_left
  (today, _) = wall_clock.earliest_to_come(described.zone(), now)
  dates = List.filled_by(2, ahead => Date.from_day_number(today.day_number() + ahead))
  days = from_bookings(described, [held], 12, dates, now)
  expect days.any(day => day.demands.any(demand => demand.own_time is not none))
  for day in days {
    for demand in day.demands {
      own = demand.own_time else continue
      expect demand.period.start <= own.start and day.now < own.end <= demand.period.end
    }
  }
}

type WarmUpHours = Int where 0 <= it <= 5
type FewSlots = Int where 0 <= it <= 3

test "a day is planned from just the hours that the model keeps" (
  today: [DrawnPeriod; 3],
  next_day: DrawnPeriod,
  runs_on: Bool,
  caretaker: [DrawnPeriod; 3],
  warm_up: WarmUpHours,
  capacity: FewSlots,
) {
  hour = each(0, 10)
  closed_dates: List<Date> = each([], [date("2027-03-01")], [date("2027-03-02")])
  midnight = utc("2027-03-01 00:00")
  now = midnight + 1h * hour
  var vigil = booking("Vigil", "{next_day.period()}", days_ahead: 1)
  if runs_on { vigil.end += 24h }
  bookings = (today.map(times => booking("Class", "{times.period()}")) + [vigil]).filter(
    held => held.end > now
  )
  protected: List<Period> = caretaker.map(times => times.period())
  expected = ModelDay {
    midnight,
    now: hour,
    warm_up: 1h * warm_up,
    protected,
    capacity,
    bookings,
    closed_dates,
  }

  kept = bookings
    .flat_map(held => expected.kept_hours(held))
    .map(first => Period { start: first * 60, end: first * 60 + 60 })

  var slots = protected.map(held => Slot.frost(held))
  slots.grow_by(capacity, :empty)
  described = Hall { ..sample_hall(), closed_dates }
  days = from_bookings(described, bookings, Celsius(18 - 6 * warm_up), [time.date(now)], now)
  day = days.first_where(each => each.room == "Main") else panic("Main has a day")
  expect day.wanted(Timetable { slots }) == plan.periods(kept, protected, capacity)
}

// ## Days that keep warmth

// Lists the periods that are wanted on a day that's still to come, with four empty slots.
fn wanted_when_warm(day: Str, bookings: [Booking]) -> List<Period> {
  described = Hall { ..sample_hall(), rooms: [helpers.warm_room()] }
  days = from_bookings(described, bookings, 3, [date(day)], utc("2027-02-28 12:00"))
  days[0].wanted(Timetable { slots: List.filled(4, Slot.empty) })
}

test "no warmth is kept on the day that the clocks change" {
  (days_ahead, day, expected) = each(
    (26, "2027-03-27", "04:00-10:00 10:45-12:00"),
    (27, "2027-03-28", "05:00-13:00"),
    (28, "2027-03-29", "05:00-11:00 11:45-13:00"),
    (244, "2027-10-31", "04:00-12:00"),
  )
  bookings = ["09:00-10:00", "11:00-12:00"].map(times => booking("Art", times, "Main", days_ahead))
  expect wanted_when_warm(day, bookings) == helpers.all_at(expected)
}

test "warmth isn't carried over midnight" {
  bookings = [booking("Choir", "19:00-22:00"), booking("Vigil", "00:15-02:00", days_ahead: 1)]
  expect wanted_when_warm("2027-03-01", bookings) == [at("14:00-24:00")]
}

test "the gap runs from the latest end, and not from the end of the latest booking to start" {
  bookings = ["09:00-14:00", "10:00-11:00", "15:00-16:00"].map(times => booking("Art", times))
  expect wanted_when_warm("2027-03-01", bookings) == helpers.all_at("04:00-14:00 14:45-16:00")
}
