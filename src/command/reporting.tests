// What the report says of the periods, the hirers' hours and the bookings that lack heat.
import server/scenarios { CommandResult, Peers, run_command, set_peer, wait }
import ../calendar { Booking }
import ../helpers { DrawnPeriod, at, booking, utc }
import ../main { with_hall }
import ../services { Services }
import ./fixtures {
  busy_day, busy_slots, heat, plan_a_week, plan_eight_days, set_up_a_hard_update, set_up_tomorrow,
  tomorrow, use_one_room, wait_until_tomorrow, yoga,
}
import ./readings { Summary, charged_minutes, summary, uncovered_lines }

with scenarios
with Peers = Services.new()

test "the report has the periods, each hirer's hours and what's uncovered" {
  with_hall(() => {
    Peers.set_slots(["empty", "frost 00:00-05:00", "empty", "empty"])
    Peers.set_bookings(busy_day() + [booking("Yoga", "07:00-08:00", room: "Annex", days_ahead: 1)])
    expected = """
      Heating periods
      ---------------
      Mon 1 Mar  Main   00:00-05:00 (frost), 10:00-14:00, 16:00-18:00, 19:00-22:00
      Tue 2 Mar  Annex  06:30-08:00

      Heating hours to come
      ---------------------
      Choir         3h 00m
      Lunch club    1h 45m
      Scouts        2h 00m
      Yoga          3h 30m
      Joined gaps   0h 15m
      Total        10h 30m

      Uncovered bookings
      ------------------
      None.

      """
    expect run_command("hall.json --outdoor 12") == CommandResult { stdout: expected }
  })
}

test "a hirer isn't charged for the heat of a booking that has just ended" {
  with_hall(() => {
    Peers.set_bookings([booking("Yoga", "10:00-12:00"), booking("Art", "12:00-13:00")])
    expect charged_minutes(heat(), "Art") == 60
    wait(3h)
    expect charged_minutes(heat(), "Art") == 60
  })
}

test "of two bookings that start together, the lower id has the heat that they share" {
  with_hall(() => {
    (yoga_id, art_id, hours): (Text, Text, List<Text>) =
      each(("b1", "b2", ["Art 1h 00m", "Yoga 6h 00m"]), ("b2", "b1", ["Art 7h 00m", "Yoga 0h 00m"]))
    use_one_room()
    art = tomorrow("Art", "09:00-11:00")
    Peers.set_bookings([Booking { ..yoga(), id: yoga_id }, Booking { ..art, id: art_id }])
    expect summary(run_command(plan_a_week))
      == Summary { booked: ["04:00-11:00"], hours, exit_code: 0 }
  })
}

test "at any hour, a hirer has all their own heat that's to come, and nobody else's" (
  drawn: [DrawnPeriod; 3],
) {
  with_hall(() => {
    times = drawn.sorted_by(held => held.first)
    Peers.set_bookings(
      List.filled_by(3, n => booking("H{n}", "{times[n].period()}", days_ahead: 1))
    )

    // An hour belongs to the first booking that needs it, with its hour of warm-up.
    owners = List.filled_by(24, hour => {
      times.find_where(held => held.first - 1 <= hour < held.first + held.count)
    })

    wait(15h)
    for hour in 0..24 by 2 {
      run = heat()
      for n in 0..3 {
        charged = charged_minutes(run, "H{n}")
        expect charged >= 60 * owners[hour..].count(owner => owner == n)
        expect charged <= 60 * owners.count(owner => owner == n)
      }

      wait(2h)
    }
  })
}

test "a dry run writes nothing, and reports what a real run then does" {
  with_hall(() => {
    set_up_a_hard_update()
    preview = run_command("hall.json --outdoor 12 --days 1 --dry-run")
    expect preview.exit_code == 0 and Peers.writes == 0
    expect preview.stdout == "This is a dry run. Nothing was changed.\n\n{heat().stdout}"
  })
}

test "a hirer's name can't add lines or escape codes to the report" {
  with_hall(() => {
    Peers.set_bookings([booking("A\nForged\u{1b}[2J", "09:30-10:00")])
    run = heat()
    expect run.stdout.contains("Forged")
    expect not run.stdout.contains("\nForged") and not run.stdout.contains("\u{1b}")
  })
}

test "a booking is reported with each period of heat that it lacks, and why" {
  with_hall(() => {
    Peers.set_slots(["override_off 17:30-17:45", "frost 21:30-24:00", "empty"])
    Peers.set_bookings(busy_day())
    run = heat()
    expect run.exit_code == 1
    expect uncovered_lines(run) == [
      "Mon 1 Mar 17:00 Main Scouts (scouts) no heat 17:30-17:45 on Mon 1 Mar: the caretaker's override",
      "Mon 1 Mar 17:00 Main Scouts (scouts) no heat 17:45-18:00 on Mon 1 Mar: no slot is left",
      "Mon 1 Mar 20:00 Main Choir (choir) no heat 19:00-21:30 on Mon 1 Mar: no slot is left",
      "Mon 1 Mar 20:00 Main Choir (choir) no heat 21:30-22:00 on Mon 1 Mar: a frost period",
    ]
  })
}

test "a short warm-up is reported at every run until the booking begins" {
  with_hall(() => {
    Peers.set_bookings([booking("Yoga", "09:30-11:00")])
    for _ in 0..2 {
      expect uncovered_lines(heat()) == [
        "Mon 1 Mar 09:30 Main Yoga (yoga) no heat 08:30-09:00 on Mon 1 Mar: too late to warm up",
      ]
      wait(20m)
    }

    expect heat().exit_code == 0
    expect Peers.slots() == ["booked 09:00-11:00"] and Peers.writes == 1
  })
}

test "a warm-up that an override took over isn't called short" {
  with_hall(() => {
    Peers.set_slots(["override_on 09:20-09:30", "empty", "empty"])
    Peers.set_bookings([booking("Yoga", "10:00-11:00")])
    for _ in 0..8 {
      expect heat().exit_code == 0
      wait(10m)
    }
  })
}

test "a mistake in one booking is reported, and the others are heated" {
  with_hall(() => {
    quiz = booking("Quiz", "15:00-16:00")
    backward = Booking { ..quiz, start: quiz.end, end: quiz.start }
    Peers.set_bookings(busy_day() + [backward, booking("Darts", "12:00-13:00", room: "Attic")])
    run = heat()
    expect run.exit_code == 1 and Peers.slots() == busy_slots
    expect uncovered_lines(run) == [
      "Mon 1 Mar 12:00 Attic Darts (darts) no heat: the hall has no such room",
      "Mon 1 Mar 16:00 Main Quiz (quiz) no heat: it doesn't end after it starts",
    ]
  })
}

test "a booking on a day that couldn't be programmed is reported" {
  with_hall(() => {
    Peers.set_bookings([booking("Yoga", "11:00-12:00")])
    set_peer("controller", :down)
    run = heat()
    expect run.exit_code == 3
    expect uncovered_lines(run)
      == ["Mon 1 Mar 11:00 Main Yoga (yoga) heat not confirmed on Mon 1 Mar"]
  })
}

// The proofs stop short of the calendar's query and the report's text, so this test judges a run
// just by the bookings, the controller's slots and what was printed.
type Event = book(DrawnPeriod, is_annex: Bool, is_tomorrow: Bool) | cancel_oldest | two_hours_pass

test "as bookings come and go, the report lists just the minutes that are cold" (
  events: [Event; 7],
  off: DrawnPeriod,
) {
  with_hall(() => {
    Peers.set_slots(["override_off {off.period()}", "empty"])
    var bookings: List<Booking> = [booking("Fair", "08:00-20:00")], now = 9 * 60
    for number, event in events {
      match event {
        :book(times, is_annex, is_tomorrow) => bookings.push(
          booking(
            "Hirer{number}",
            "{times.period()}",
            room: if is_annex { "Annex" } else { "Main" },
            days_ahead: if is_tomorrow { 1 } else { 0 },
          )
        )
        :cancel_oldest => if not bookings.is_empty() { _ = bookings.remove(0) }
        :two_hours_pass => {
          wait(2h)
          now += 120
        }
      }

      Peers.set_bookings(bookings)
      run = run_command("hall.json --outdoor 12 --days 2")
      lines = uncovered_lines(run)
      expect run.exit_code == if lines == ["None."] { 0 } else { 1 }
      for held in bookings { expect_heated_or_listed(held, now, lines) }
    }
  })
}

// Minutes count from the start of the first day. Everything here happens on a half hour.
fn expect_heated_or_listed(held: Booking, now: Int, lines: [Text]) {
  warm_up = if held.room == "Main" { 60m } else { 30m }
  for minute in now..48 * 60 by 30 {
    if not (held.start - warm_up <= utc("2027-03-01 00:00") + 1m * minute < held.end) { continue }
    (day, clock) = (1 + minute / 1440, minute % 1440)
    is_heated = Peers.slots("{held.room} 2027-03-0{day}").any(text => {
      text.strip_prefix("booked ") is some(times) and at(times).has(clock)
    })

    is_listed = lines.any(line => {
      line.cut_text("({held.id}) no heat ") is (_, some(rest))
        and rest.contains(" {day} Mar:")
        and at(rest.cut(' ').0).has(clock)
    })

    expect is_heated != is_listed
  }
}

// ## Time with the heat off

test "a booking with the heat switched off is listed, even under an override that's on" {
  with_hall(() => {
    (off, hours, cold) = each(
      ("override_off 08:00-12:00", "4h 00m", "08:00-10:00: the caretaker's override"),
      ("frost 00:00-05:00", "5h 00m", "04:00-05:00: a frost period"),
    )
    use_one_room(cooling: each(none, 1))
    set_up_tomorrow(["override_on 00:00-24:00", off, "empty", "empty"], [yoga()])
    expect summary(run_command(plan_eight_days))
      == Summary { booked: [], hours: ["Yoga {hours}"], cold: ["yoga {cold}"], exit_code: 1 }
    expect Peers.writes == 0
  })
}

test "where two periods have the heat off, the one in the earlier slot is given as the cause" {
  with_hall(() => {
    (frost, off) = ("frost 00:00-06:00", "override_off 05:00-07:00")
    (first, second, change) = each((frost, off, "06:00"), (off, frost, "05:00"))
    use_one_room()
    set_up_tomorrow([first, second, "empty"], [yoga()])
    expect summary(run_command(plan_a_week)) == Summary {
      booked: ["07:00-10:00"],
      hours: ["Yoga 3h 00m"],
      cold: [
        "yoga 04:00-{change}: a frost period",
        "yoga {change}-07:00: the caretaker's override",
      ],
      exit_code: 1,
    }
  })
}

test "warm-up that was lost to a frost period stays listed once an override has begun" {
  with_hall(() => {
    use_one_room(cooling: each(none, 1))
    set_up_tomorrow(["frost 00:00-08:00", "override_on 08:00-12:00", "empty"], [yoga()])
    wait_until_tomorrow("08:06")
    expect summary(run_command(plan_eight_days)) == Summary {
      booked: [],
      hours: ["Yoga 1h 54m"],
      cold: ["yoga 04:00-08:00: a frost period"],
      exit_code: 1,
    }
  })
}
