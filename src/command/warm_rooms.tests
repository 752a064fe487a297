// A room that keeps its warmth. Its full warm-up takes five hours, and a shortened one a quarter of
// the gap.
import server/scenarios { Peers, run_command, set_peer, wait, write_file }
import ../calendar { Booking }
import ../main { with_hall }
import ../services { Services }
import ./fixtures {
  choir_at, main_tomorrow, plan_a_week, plan_two_days, set_up_tomorrow, tomorrow, use_one_room,
  wait_until_tomorrow, yoga,
}
import ./readings { Summary, booked_tomorrow, charged_minutes, summary, uncovered_lines }

with scenarios
with Peers = Services.new()

fn toddlers() -> Booking { tomorrow("Toddlers", "11:00-12:00") }
fn tea_dance() -> Booking { tomorrow("Tea dance", "15:00-16:00") }
fn all_four() -> List<Booking> { [yoga(), toddlers(), tea_dance(), choir_at("19:30")] }

const four_periods = Summary {
  booked: ["04:00-10:00", "10:45-12:00", "14:15-16:00", "18:37-21:00"],
  hours: ["Choir 2h 23m", "Tea dance 1h 45m", "Toddlers 1h 15m", "Yoga 6h 00m"],
  exit_code: 0,
}

const choir_after_toddlers = Summary {
  booked: ["04:00-10:00", "10:45-12:00", "17:37-21:00"],
  hours: ["Choir 3h 23m"],
  exit_code: 0,
}

test "a room that's still warm gets a shorter warm-up, but only if it has a cooling rate" {
  with_hall(() => {
    use_one_room(cooling: 1)
    set_up_tomorrow(["empty"; 4], all_four())
    preview = run_command("{plan_two_days} --dry-run")
    expect preview.exit_code == 0 and Peers.writes == 0

    run = run_command(plan_two_days)
    expect summary(run) == four_periods and charged_minutes(run, "Total") == 11 * 60 + 23
    expect preview.stdout == "This is a dry run. Nothing was changed.\n\n{run.stdout}"

    use_one_room()
    expect summary(run_command(plan_two_days)).booked == ["04:00-21:00"]
  })
}

test "an override that's off between two bookings changes nothing" {
  with_hall(() => {
    use_one_room(cooling: 1)
    set_up_tomorrow(["override_off 12:00-13:00", "empty", "empty", "empty"], [yoga(), tea_dance()])
    expect summary(run_command(plan_two_days)) == Summary {
      booked: ["04:00-10:00", "13:45-16:00"],
      hours: ["Tea dance 2h 15m", "Yoga 6h 00m"],
      exit_code: 0,
    }
  })
}

test "a warm-up isn't shortened if the heat would be off during it" {
  with_hall(() => {
    use_one_room(cooling: 1)
    set_up_tomorrow(["override_off 14:00-14:30", "empty", "empty", "empty"], [yoga(), tea_dance()])
    expect summary(run_command(plan_two_days)) == Summary {
      booked: ["04:00-14:00", "14:30-16:00"],
      hours: ["Tea dance 5h 30m", "Yoga 6h 00m"],
      cold: ["tea dance 14:00-14:30: the caretaker's override"],
      exit_code: 1,
    }
  })
}

test "a booking that loses warm-up to a frost period doesn't leave the room warm" {
  with_hall(() => {
    use_one_room(cooling: 1)
    set_up_tomorrow(["frost 00:00-05:00", "empty", "empty", "empty"], [yoga(), tea_dance()])
    expect summary(run_command(plan_two_days)) == Summary {
      booked: ["05:00-16:00"],
      hours: ["Tea dance 6h 00m", "Yoga 5h 00m"],
      cold: ["yoga 04:00-05:00: a frost period"],
      exit_code: 1,
    }
  })
}

test "a day keeps warmth only if it has a slot for every stretch, needed or not" {
  with_hall(() => {
    (on, hours, gaps) =
      each(("22:00-23:00", "2h 00m", "0h 00m"), ("22:00-24:00", "1h 15m", "0h 45m"))
    use_one_room(cooling: 1)
    set_up_tomorrow(["override_on {on}", "empty"], [yoga(), toddlers()])
    expect summary(run_command(plan_two_days)) == Summary {
      booked: ["04:00-12:00"],
      hours: ["Toddlers {hours}", "Yoga 6h 00m"],
      gaps,
      exit_code: 0,
    }
  })
}

test "a booking whose warm-up begins the day before doesn't leave the room warm" {
  with_hall(() => {
    (market, lunch) = (tomorrow("Market", "04:00-06:00"), tomorrow("Lunch", "12:00-13:00"))
    use_one_room(cooling: 1)
    set_up_tomorrow(["empty"; 3], [market, toddlers(), lunch, tea_dance()])
    expect summary(run_command(plan_two_days)) == Summary {
      booked: ["23:00-24:00 on Mon 1 Mar", "00:00-13:00", "14:30-16:00"],
      hours: ["Lunch 1h 00m", "Market 7h 00m", "Tea dance 1h 30m", "Toddlers 6h 00m"],
      exit_code: 0,
    }
  })
}

test "past heat stays in its slots, so that runs through the day write nothing" {
  with_hall(() => {
    use_one_room(cooling: 1)
    set_up_tomorrow(["empty"; 3], all_four())
    booked: List<Text> = ["04:00-12:00", "14:15-16:00", "18:37-21:00"]
    expect summary(run_command(plan_two_days)) == Summary { ..four_periods, booked, gaps: "0h 45m" }

    for (clock, total, gaps) in [("10:30", 338, 15), ("13:00", 248, 0), ("18:00", 143, 0)] {
      wait_until_tomorrow(clock)
      run = run_command(plan_two_days)
      expect run.exit_code == 0 and Peers.writes == 3
      expect run.stdout.contains(booked.join(", ")) and not run.stdout.contains("Yoga")
      expect (charged_minutes(run, "Total"), charged_minutes(run, "Joined gaps")) == (total, gaps)
    }
  })
}

test "canceling the first booking gives the next its full warm-up" {
  with_hall(() => {
    use_one_room(cooling: 1)
    set_up_tomorrow(["empty"; 4], all_four())
    _ = run_command(plan_two_days)
    Peers.set_bookings([Booking { ..yoga(), canceled: true }] + all_four()[1..])
    if each(false, true) { wait_until_tomorrow("05:00") }
    run = run_command(plan_two_days)
    expect charged_minutes(run, "Total") == 10 * 60 + 8
    expect summary(run) == Summary {
      booked: ["06:00-12:00", "14:15-16:00", "18:37-21:00"],
      hours: ["Choir 2h 23m", "Tea dance 1h 45m", "Toddlers 6h 00m"],
      exit_code: 0,
    }
  })
}

test "after a cancellation, the gap runs from a booking that has ended" {
  with_hall(() => {
    use_one_room(cooling: 1)
    set_up_tomorrow(["empty"; 4], all_four())
    _ = run_command(plan_two_days)
    Peers.set_bookings([yoga(), toddlers(), choir_at("19:30")])
    wait_until_tomorrow("13:00")
    expect summary(run_command(plan_two_days)) == choir_after_toddlers
  })
}

test "a booking that warmed up late doesn't leave the room warm" {
  with_hall(() => {
    use_one_room(cooling: 1)
    set_up_tomorrow(["booked 10:00-16:00", "empty", "empty"], [yoga(), tea_dance()])
    wait_until_tomorrow("08:30")
    expect summary(run_command(plan_two_days)) == Summary {
      booked: ["08:30-16:00"],
      hours: ["Tea dance 6h 00m", "Yoga 1h 30m"],
      cold: ["yoga 04:00-08:30: too late to warm up"],
      exit_code: 1,
    }

    wait_until_tomorrow("10:30")
    expect summary(run_command(plan_two_days))
      == Summary { booked: ["08:30-16:00"], hours: ["Tea dance 5h 30m"], exit_code: 0 }
    expect Peers.writes == 1
  })
}

test "a colder figure later in the day gives the next booking its full warm-up" {
  with_hall(() => {
    use_one_room(cooling: 1)
    Peers.set_bookings([yoga(), choir_at("18:00")])
    expect summary(run_command(plan_a_week)) == Summary {
      booked: ["04:00-10:00", "16:00-21:00"],
      hours: ["Choir 5h 00m", "Yoga 6h 00m"],
      exit_code: 0,
    }

    wait_until_tomorrow("12:00")
    expect summary(run_command("hall.json --outdoor 2.9"))
      == Summary { booked: ["04:00-10:00", "12:58-21:00"], hours: ["Choir 8h 02m"], exit_code: 0 }
  })
}

test "a booking that was never heated doesn't leave the room warm" {
  with_hall(() => {
    use_one_room(cooling: 1)
    set_up_tomorrow(["empty"; 3], [yoga(), tea_dance()])
    wait_until_tomorrow("12:00")
    expect summary(run_command(plan_two_days)) == Summary {
      booked: ["12:00-16:00"],
      hours: ["Tea dance 4h 00m"],
      cold: ["tea dance 10:00-12:00: too late to warm up"],
      exit_code: 1,
    }
  })
}

test "periods that have ended are emptied only if what's to come wouldn't fit" {
  with_hall(() => {
    slots: List<Text> = ["booked 04:00-10:00", "booked 10:45-12:00"]
    use_one_room(cooling: 1)
    set_up_tomorrow(slots, [yoga(), toddlers(), choir_at("19:30")])
    wait_until_tomorrow("13:00")
    for _ in 0..2 {
      expect summary(run_command(plan_two_days))
        == Summary { booked: ["14:30-21:00"], hours: ["Choir 6h 30m"], exit_code: 0 }
      expect Peers.writes == 2
    }

    Peers.set_slots(slots + ["empty"], main_tomorrow)
    expect summary(run_command(plan_two_days)) == choir_after_toddlers
  })
}

test "a gap can be joined in the minute that it begins, and no later" {
  with_hall(() => {
    (clock, booked, exit_code) = each(("10:00", "04:00-12:00", 0), ("10:01", "10:01-12:00", 1))
    use_one_room(cooling: 1)
    set_up_tomorrow(["booked 04:00-10:00"], [yoga(), toddlers()])
    wait_until_tomorrow(clock)
    expect run_command(plan_two_days).exit_code == exit_code
    expect booked_tomorrow() == [booked]
  })
}

test "a run just after a booking has ended, within the same minute, writes nothing" {
  with_hall(() => {
    use_one_room(cooling: 1)
    set_up_tomorrow(["empty"; 2], [Booking { ..yoga(), end: yoga().end + 20s }, toddlers()])
    _ = run_command(plan_two_days)
    wait_until_tomorrow("10:00")
    wait(30s)
    expect summary(run_command(plan_two_days)) == Summary {
      booked: ["04:00-10:01", "10:45-12:00"],
      hours: ["Toddlers 1h 15m"],
      gaps: "0h 01m",
      exit_code: 0,
    }

    expect Peers.writes == 2
  })
}

test "past heat gives way to an override that was set across it, and doesn't count there" {
  with_hall(() => {
    slots: [Str] = ["booked 04:00-10:00", "override_off 07:00-08:00", "empty", "empty"]
    use_one_room(cooling: 1)
    set_up_tomorrow(slots, [yoga(), choir_at("19:30")])
    wait_until_tomorrow("12:00")
    expect summary(run_command(plan_two_days)) == Summary {
      booked: ["04:00-07:00", "08:00-10:00", "14:30-21:00"],
      hours: ["Choir 6h 30m"],
      exit_code: 0,
    }
  })
}

test "a shortened warm-up that was missed is listed, even if an override has begun since" {
  with_hall(() => {
    slots: [Str] = ["booked 04:00-10:00", "override_on 14:40-15:00", "empty"]
    use_one_room(cooling: 1)
    set_up_tomorrow(slots, [yoga(), tea_dance()])
    wait_until_tomorrow("14:50")
    expect summary(run_command(plan_two_days)) == Summary {
      booked: ["04:00-10:00", "15:00-16:00"],
      hours: ["Tea dance 1h 10m"],
      cold: ["tea dance 13:45-14:40: too late to warm up"],
      exit_code: 1,
    }
  })
}

test "a busy controller costs no past heat in a split or a join, even if that's the shorter part" {
  with_hall(() => {
    fair = tomorrow("Fair", "11:00-19:00")
    apart: List<Text> = ["04:00-10:00", "10:45-19:00"]
    joined: List<Text> = ["04:00-19:00", "21:15-23:00"]
    (before, after) = each((apart, joined), (joined, apart))
    quiz = Booking { ..tomorrow("Quiz", "22:00-23:00"), canceled: after == apart }
    slots: List<Text> = before.map(times => "booked {times}")
    use_one_room(cooling: 1)
    set_up_tomorrow(slots, [yoga(), fair, quiz])
    wait_until_tomorrow("08:00")
    Peers.refuse_writes([1, 1, 1], retry_after_seconds: 1)
    expect run_command(plan_two_days).exit_code == 0
    expect booked_tomorrow() == after
  })
}

test "a booking that has ended isn't reported, even if it's mistaken or its day fails" {
  with_hall(() => {
    backward = Booking { ..yoga(), start: yoga().end, end: yoga().start }
    use_one_room(cooling: 1)
    set_up_tomorrow(["empty"], [yoga(), backward, Booking { ..yoga(), room: "Attic" }])
    wait_until_tomorrow("10:00")
    expect summary(run_command(plan_two_days)) == Summary { booked: [], hours: [], exit_code: 0 }

    set_peer("controller", :down)
    expect uncovered_lines(run_command(plan_two_days)) == ["None."]
  })
}

test "a wrong cooling rate is refused, and nothing is changed" {
  with_hall(() => {
    set_up_tomorrow(["empty"], [yoga()])
    room = `{"name": "Main", "target_celsius": 18, "degrees_per_hour": 3, `
      + `"cooling_degrees_per_hour": `
      + each("0", "100.01", "1.005")
    write_file("hall.json", `{"time_zone": "UTC", "rooms": [` + room + "}]}")
    refused = run_command(plan_two_days)
    expect refused.exit_code == 2 and refused.stderr.contains("cooling_degrees_per_hour")
    expect Peers.writes == 0
  })
}
