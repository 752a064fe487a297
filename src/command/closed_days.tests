// Days on which the hall is closed, and the bookings and warm-ups that touch them.
import json
import server/scenarios {
  Behavior, CommandResult, Peers, run_command, set_peer_behavior, write_file,
}
import ../calendar { Booking }
import ../hall { DegreesPerHour, Hall }
import ../helpers { sample_hall, utc }
import ../main { with_hall }
import ../services { Services }
import ./fixtures {
  booking_between, plan_a_week, plan_eight_days, plan_two_days, use_one_room, wait_until, yoga,
}
import ./readings { Summary, all_booked, all_slots, charged_minutes, summary, uncovered_lines }

with scenarios
with Peers = Services.new()

const nothing_to_report = Summary { booked: [], hours: [], exit_code: 0 }

fn at_christmas(bookings: [Booking], story: fn()) {
  with_hall(() => {
    wait_until("12-23 08:00")
    Peers.set_bookings(bookings)
    story()
  })
}

fn daily_yoga() -> List<Booking> {
  [24, 25, 26, 27].map(day => booking_between("Yoga", "12-{day} 09:00", "12-{day} 10:00"))
}

const untidy_dates: List<Text> = ["2027-12-26", "2027-12-25", "2027-12-25", "2026-12-25"]

const christmas_report = """
  Closed: Sat 25 Dec, Sun 26 Dec

  Heating periods
  ---------------
  Fri 24 Dec  Main  04:00-10:00
  Mon 27 Dec  Main  04:00-10:00

  Heating hours to come
  ---------------------
  Yoga         12h 00m
  Joined gaps   0h 00m
  Total        12h 00m

  Uncovered bookings
  ------------------
  None.

  """

test "the report names each closed day once, in order, and a second run writes nothing" {
  at_christmas(daily_yoga(), () => {
    use_one_room(closed: untidy_dates)
    for _ in 0..2 {
      expect run_command(plan_a_week) == CommandResult { stdout: christmas_report }
      expect all_booked() == ["04:00-10:00 on Fri 24 Dec", "04:00-10:00 on Mon 27 Dec"]
      expect Peers.writes == 2
    }
  })
}

test "days that were programmed can be closed, and opened again" {
  at_christmas(daily_yoga(), () => {
    every_day = ["Fri 24", "Sat 25", "Sun 26", "Mon 27"].map(day => "04:00-10:00 on {day} Dec")
    use_one_room()
    open = run_command(plan_a_week)
    expect open.stdout.starts_with("Heating periods")
    expect summary(open) == Summary { booked: every_day, hours: ["Yoga 24h 00m"], exit_code: 0 }

    use_one_room(closed: untidy_dates)
    expect run_command("{plan_a_week} --dry-run")
      == CommandResult { stdout: "This is a dry run. Nothing was changed.\n\n{christmas_report}" }
    expect Peers.writes == 4
    expect run_command(plan_a_week) == CommandResult { stdout: christmas_report }
    expect Peers.writes == 6 and all_booked() == [every_day[0], every_day[3]]

    use_one_room()
    expect run_command(plan_a_week) == open and all_booked() == every_day
  })
}

test "a closed day is named once for all the rooms, even if one couldn't be cleared" {
  at_christmas([booking_between("Yoga", "12-25 09:00", "12-25 10:00")], () => {
    described = Hall { ..sample_hall(), closed_dates: [helpers.date("2027-12-25")] }
    write_file("hall.json", json.encode(described))
    Peers.set_slots(["booked 08:00-10:00"], "Annex 2027-12-25")
    set_peer_behavior("controller", Behavior {
      path: "/rooms/Main/days/2027-12-25",
      response: :status(503),
    })

    run = run_command(plan_a_week)
    expect run.stdout.starts_with("Closed: Sat 25 Dec\n\nHeating periods\n")
    expect run.exit_code == 3 and uncovered_lines(run) == ["None."]
    expect Peers.slots("Annex 2027-12-25").is_empty()
  })
}

test "closing a day clears its heat, past and to come, even in a room that keeps its warmth" {
  bookings = [
    booking_between("Yoga", "12-25 09:00", "12-25 10:00"),
    booking_between("Toddlers", "12-25 11:00", "12-25 12:00"),
    booking_between("Choir", "12-25 19:30", "12-25 21:00"),
  ]
  at_christmas(bookings, () => {
    use_one_room(cooling: 1)
    _ = run_command(plan_a_week)
    expect all_booked()
      == ["04:00-10:00 on Sat 25 Dec", "10:45-12:00 on Sat 25 Dec", "17:37-21:00 on Sat 25 Dec"]

    wait_until("12-25 11:30")
    use_one_room(closed: ["2027-12-25"], cooling: 1)
    run = run_command(plan_a_week)
    expect charged_minutes(run, "Total") == 0
    expect summary(run) == nothing_to_report
  })
}

test "a booking on a closed day gets no warm-up the day before, even if that's the last day" {
  at_christmas([booking_between("Market", "12-25 03:00", "12-25 05:00")], () => {
    days = each(7, 2)
    use_one_room(closed: ["2027-12-25"])
    run = run_command("{plan_a_week} --days {days}")
    expect charged_minutes(run, "Total") == 0
    expect summary(run) == nothing_to_report
    expect run.stdout.contains("Closed:") == (days == 7)

    use_one_room()
    expect run_command(plan_a_week).exit_code == 0
    expect all_booked() == ["22:00-24:00 on Fri 24 Dec", "00:00-05:00 on Sat 25 Dec"]

    // Only the days being programmed are cleared.
    use_one_room(closed: ["2027-12-25"])
    expect run_command("{plan_a_week} --days {days}") == run
    expect all_booked() == if days == 2 { ["00:00-05:00 on Sat 25 Dec"] } else { [] }
  })
}

test "a closed day runs from midnight to midnight on the hall's clock" {
  bookings = [
    booking_between("Yoga", "12-24 20:00", "12-24 21:00"),
    booking_between("Choir", "12-25 20:00", "12-25 21:00"),
  ]
  at_christmas(bookings, () => {
    use_one_room(closed: ["2027-12-25"], time_zone: "Pacific/Auckland")
    expect summary(run_command(plan_a_week))
      == Summary { booked: ["04:00-10:00 on Sun 26 Dec"], hours: ["Choir 6h 00m"], exit_code: 0 }
  })
}

test "a booking that ends at midnight has none of the next day, open or closed" {
  bookings = [
    booking_between("Carols", "12-24 22:00", "12-25 00:00"),
    booking_between("Scouts", "12-25 18:00", "12-27 00:00"),
  ]
  at_christmas(bookings, () => {
    use_one_room(closed: ["2027-12-25", "2027-12-26"])
    expect summary(run_command(plan_a_week))
      == Summary { booked: ["17:00-24:00 on Fri 24 Dec"], hours: ["Carols 7h 00m"], exit_code: 0 }
  })
}

test "a mistake in the calendar is listed even on a closed day" {
  (held, problem) = each(
    (
      booking_between("Darts", "12-25 09:00", "12-25 10:00", room: "Shed"),
      "the hall has no such room",
    ),
    (booking_between("Darts", "12-25 09:00", "12-25 09:00"), "it doesn't end after it starts"),
  )
  at_christmas([held], () => {
    use_one_room(closed: ["2027-12-25"])
    run = run_command(plan_a_week)
    expect run.exit_code == 1 and Peers.writes == 0
    expect uncovered_lines(run) == ["Sat 25 Dec 09:00 {held.room} Darts (darts) no heat: {problem}"]
  })
}

test "a booking whose warm-up would begin on a closed day is listed" {
  at_christmas([booking_between("Market", "12-26 03:00", "12-26 05:00")], () => {
    use_one_room(closed: ["2027-12-25"], cooling: each(none, 1))
    run = run_command(plan_a_week)
    expect run.exit_code == 1 and all_booked() == ["00:00-05:00 on Sun 26 Dec"]
    expect summary(run).hours == ["Market 5h 00m"]
    expect uncovered_lines(run) == [
      "Sun 26 Dec 03:00 Main Market (market) no heat 22:00-24:00 on Sat 25 Dec: the hall is closed",
    ]
  })
}

test "a booking that's partly on a closed day is heated on the open ones, and listed" {
  bookings = [
    booking_between("Party", "12-24 20:00", "12-25 01:00"),
    booking_between("Vigil", "12-25 23:00", "12-26 02:00"),
  ]
  at_christmas(bookings, () => {
    use_one_room(closed: ["2027-12-25"], cooling: each(none, 1))
    run = run_command(plan_a_week)
    expect all_booked() == ["15:00-24:00 on Fri 24 Dec", "00:00-02:00 on Sun 26 Dec"]
    expect run.exit_code == 1 and summary(run).hours == ["Party 9h 00m", "Vigil 2h 00m"]
    expect uncovered_lines(run) == [
      "Fri 24 Dec 20:00 Main Party (party) no heat 00:00-01:00 on Sat 25 Dec: the hall is closed",
      "Sat 25 Dec 23:00 Main Vigil (vigil) no heat 18:00-24:00 on Sat 25 Dec: the hall is closed",
    ]
  })
}

test "a booking that starts on a closed day gets no warm-up the evening before" {
  with_hall(() => {
    use_one_room(closed: ["2027-03-07"], cooling: each(none, 1))
    Peers.set_bookings([booking_between("Scouts", "03-07 02:00", "03-08 12:00")])
    expect summary(run_command("hall.json --outdoor 3 --days 6")) == nothing_to_report
    expect Peers.writes == 0

    expect summary(run_command(plan_eight_days)) == Summary {
      booked: ["00:00-12:00 on Mon 8 Mar"],
      hours: ["Scouts 12h 00m"],
      cold: ["scouts 00:00-24:00 on Sun 7 Mar: the hall is closed"],
      exit_code: 1,
    }
  })
}

test "if a warm-up would fall on two closed days, only the later is listed" {
  with_hall(() => {
    use_one_room(closed: ["2027-03-06", "2027-03-07"])
    Peers.set_bookings([booking_between("Scouts", "03-07 02:00", "03-08 12:00")])
    expect summary(run_command(plan_eight_days)) == Summary {
      booked: ["00:00-12:00 on Mon 8 Mar"],
      hours: ["Scouts 12h 00m"],
      cold: ["scouts 00:00-24:00 on Sun 7 Mar: the hall is closed"],
      exit_code: 1,
    }
  })
}

test "a warm-up that crosses a closed day begins after it" {
  with_hall(() => {
    use_one_room(heating: 0.5, closed: ["2027-03-07"])
    Peers.set_bookings([booking_between("Market", "03-08 03:00", "03-08 05:00")])
    expect summary(run_command(plan_eight_days)) == Summary {
      booked: ["00:00-05:00 on Mon 8 Mar"],
      hours: ["Market 5h 00m"],
      cold: ["market 00:00-24:00 on Sun 7 Mar: the hall is closed"],
      exit_code: 1,
    }
  })
}

test "a booking that starts before a closed day keeps its warm-up" {
  with_hall(() => {
    use_one_room(closed: ["2027-03-07"])
    Peers.set_bookings([booking_between("Party", "03-06 20:00", "03-07 01:00")])
    expect summary(run_command(plan_eight_days)) == Summary {
      booked: ["15:00-24:00 on Sat 6 Mar"],
      hours: ["Party 9h 00m"],
      cold: ["party 00:00-01:00 on Sun 7 Mar: the hall is closed"],
      exit_code: 1,
    }
  })
}

test "no booking leaves the room warm for another on a closed day" {
  bookings = [
    booking_between("Party", "12-25 20:00", "12-26 01:00"),
    booking_between("Vigil", "12-25 23:00", "12-26 02:00"),
  ]
  at_christmas(bookings, () => {
    use_one_room(closed: ["2027-12-25"], cooling: 1)
    expect summary(run_command(plan_a_week)).cold == [
      "party 15:00-24:00 on Sat 25 Dec: the hall is closed",
      "vigil 18:00-24:00 on Sat 25 Dec: the hall is closed",
    ]
  })
}

test "the caretaker's periods stay on a closed day, and an override that's on still heats" {
  at_christmas([booking_between("Party", "12-24 20:00", "12-25 02:00")], () => {
    slots: [Str] = ["override_on 00:00-01:00", "frost 01:30-05:00", "booked 01:00-01:30"]
    Peers.set_slots(slots, "Main 2027-12-25")
    use_one_room(closed: ["2027-12-25"])
    run = summary(run_command(plan_a_week))
    expect all_slots() == [
      "booked 15:00-24:00 on Fri 24 Dec",
      "override_on 00:00-01:00 on Sat 25 Dec",
      "frost 01:30-05:00 on Sat 25 Dec",
    ]
    expect run.hours == ["Party 10h 00m"]
    expect run.cold == ["party 01:00-02:00 on Sat 25 Dec: the hall is closed"]
  })
}

test "closed dates that aren't a list of real dates are refused, and nothing is changed" {
  with_hall(() => {
    Peers.set_bookings([yoga()])
    dates = each(
      `["2027-02-30"]`,
      `["25/12/2027"]`,
      `"2027-12-25"`,
      `["2027-12-25", "2027-12-26T00:00:00Z"]`,
      `[21177]`,
      `[{"year": 2027, "month": 12, "day": 25}]`,
      `[null]`,
      `null`,
    )
    write_file("hall.json", json.encode(sample_hall()).replace("[]", dates))
    refused = run_command(plan_two_days)
    expect refused.exit_code == 2 and refused.stderr.contains("closed_dates")
    expect Peers.writes == 0
  })
}

type StartHour = Int where 24 <= it < 96
type LongHours = Int where 1 <= it <= 48

test "closed days lose all their heat, open ones only what a closed day makes useless" (
  drawn: [(StartHour, LongHours); 3],
  is_closed: [Bool; 6],
  cooling: DegreesPerHour?,
) {
  with_hall(() => {
    (command, midnight) = ("hall.json --outdoor 3 --days 6", utc("2027-03-01 00:00"))
    dates = List.filled_by(6, ahead => "2027-03-0{ahead + 1}")
    var bookings = List<Booking>(), taking_place = List<Booking>(), chilled = List<Booking>()
    for number, (first, count) in drawn {
      (start, end) = (midnight + 1h * first, midnight + 1h * (first + count))
      held = Booking { id: "b{number}", room: "Main", hirer: "Hirer{number}", start, end }
      bookings.push(held)

      last_day = (first + count - 1) / 24
      if not is_closed[first / 24..last_day + 1].has(false) { continue }

      // One that starts on a closed day has no warm-up before that day.
      earliest = if is_closed[first / 24] { midnight + 24h * (first / 24) + 5h } else { start }
      taking_place.push(Booking { ..held, start: max(start, earliest) })
      if is_closed[(first - 5) / 24..last_day + 1].has(true) { chilled.push(held) }
    }

    use_one_room(cooling: cooling)
    Peers.set_bookings(taking_place)
    expect run_command(command).exit_code == 0
    if_open = dates.map(date => Peers.slots("Main {date}"))

    Peers.set_bookings(bookings)
    expect run_command(command).exit_code == 0
    var closed_dates = List<Text>()
    for ahead, date in dates {
      if is_closed[ahead] { closed_dates.push(date) }
    }

    use_one_room(closed: closed_dates, cooling: cooling)
    run = run_command(command)
    expect run.exit_code == if chilled.is_empty() { 0 } else { 1 }
    for ahead, date in dates {
      expect Peers.slots("Main {date}") == if is_closed[ahead] { [] } else { if_open[ahead] }
    }

    for held in bookings {
      expect run.stdout.contains(held.hirer) == taking_place.any(each => each.id == held.id)
      is_listed = uncovered_lines(run).any(line => line.contains("({held.id}) no heat"))
      expect is_listed == chilled.has(held)
    }
  })
}
