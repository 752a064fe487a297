// Services that fail or are busy, signals, and others who write to the controller at the same time.
import tasks
import server/scenarios {
  Behavior, Peers, checkpoint, run_command, set_peer, set_peer_behavior, start_command, wait,
}
import ../calendar { Booking }
import ../helpers { DrawnPeriod, booking, utc }
import ../main { with_hall }
import ../services { Intervention, Services, slot }
import ./fixtures {
  BusySeconds, busy_day, choir_at, finish, has_finished_the_hard_update, heat, plan_a_week,
  set_up_a_hard_update, set_up_tomorrow, tomorrow, use_one_room, wait_until_tomorrow, yoga,
}
import ./readings {
  Summary, booked_tomorrow, charged_minutes, is_heated_at, report_lines, summary, uncovered_lines,
}

with scenarios
with Peers = Services.new()

test "whatever fails, success is true, and the next run finishes the job" {
  with_hall(() => {
    set_up_a_hard_update()
    if simulate(() => heat()).exit_code == 0 { expect has_finished_the_hard_update() }
    expect heat().exit_code == 0

    wait(1m)  // Any write that was held up arrives in this time.
    expect has_finished_the_hard_update()
  })
}

test "whatever fails, and with two runs at once, a join loses no past heat" {
  with_hall(() => {
    use_one_room(cooling: 1)
    set_up_tomorrow(
      ["booked 04:00-10:00", "booked 10:45-19:00"],
      [yoga(), tomorrow("Fair", "11:00-19:00"), tomorrow("Quiz", "22:00-23:00")],
    )
    wait_until_tomorrow("06:00")
    command = "hall.json --outdoor 3 --days 1"
    _ = simulate(() => tasks.map_index(2, _ => run_command(command)))
    expect run_command(command).exit_code == 0

    wait(1m)
    expect booked_tomorrow() == ["04:00-19:00", "21:15-23:00"]
  })
}

test "whatever fails, and with two runs at once, a closed day only loses heat" {
  with_hall(() => {
    old_slots: List<Text> = ["frost 00:00-04:00", "booked 04:00-10:00", "booked 14:30-21:00"]
    Peers.set_slots(old_slots)
    Peers.set_bookings([booking("Choir", "19:30-21:00"), tomorrow("Market", "03:00-05:00")])
    use_one_room(closed: ["2027-03-01"], cooling: 1)
    command = "hall.json --outdoor 3 --days 1"
    _ = simulate(() => tasks.map_index(2, _ => run_command(command)))
    expect Peers.slots().all(held => old_slots.has(held))
    expect run_command(command).exit_code == 1

    wait(1m)
    expect Peers.slots() == ["frost 00:00-04:00"]
  })
}

test "an outage in the middle of a split is reported, and costs only the part being split off" {
  with_hall(() => {
    spare_slot = "/rooms/Main/days/2027-03-01/slots/3"
    Peers.set_slots(["booked 10:00-14:00", "booked 19:00-22:00", "empty"])
    Peers.set_bookings(busy_day().filter(each => each.hirer != "Scouts"))
    set_peer_behavior("controller", Behavior { path: spare_slot, response: :status(503) })
    failed = heat()
    expect failed.exit_code == 3
    expect uncovered_lines(failed).any(line => line.contains("(lunch club) heat not confirmed"))
    expect Peers.slots() == ["booked 10:00-12:00", "booked 19:00-22:00"]

    set_peer_behavior("controller", Behavior { path: spare_slot })
    expect heat().exit_code == 0
    expect Peers.slots() == ["booked 10:00-12:00", "booked 12:15-14:00", "booked 19:00-22:00"]
  })
}

test "a controller that takes one write a second loses no heat to a cancellation" {
  with_hall(() => {
    Peers.set_slots(["empty"; 6])
    times = [
      "10:00-10:30", "11:45-12:00", "13:30-14:00", "15:30-16:00", "17:30-18:00", "19:30-20:00",
    ]
    kept = times.map(held => booking("Kept", held))
    Peers.set_bookings(kept + [booking("Canceled", "22:00-23:00")])
    expect heat().exit_code == 0

    // It's milder now, so every period changes, and the sixth write is the first half of a split.
    Peers.set_bookings(kept)
    Peers.refuse_writes([0, 1, 1, 1, 1, 1, 1], retry_after_seconds: 1)
    run = run_command("hall.json --outdoor 13 --days 1")
    expect Peers.slots().has("booked 10:55-12:00")
    expect run.exit_code == 0
  })
}

type Refusals = Int where 0 <= it <= 5

test "a day is always finished, as long as each write gets through within six tries" (
  earlier: [DrawnPeriod; 6],
  later: [DrawnPeriod; 6],
  refusals: [Refusals; 8],
  seconds: BusySeconds,
) {
  with_hall(() => {
    command = "hall.json --outdoor 18 --days 1"
    Peers.set_bookings(earlier.map(times => booking("Earlier", "{times.period()}")))
    _ = run_command(command)

    Peers.set_bookings(later.map(times => booking("Later", "{times.period()}")))
    Peers.refuse_writes(refusals.map(count => Int(count)), seconds)
    expect run_command(command).exit_code == 0
    for hour in 9..24 {
      // No heat is booked for the minutes that the run spent waiting.
      minute = max((Clock.now() - utc("2027-03-01 00:00")).seconds() / 60 - hour * 60, 0)
      if later.any(times => times.period().has(hour * 60)) {
        expect is_heated_at(hour, minute: minute)
      }
    }
  })
}

test "two runs at once break no rule" {
  with_hall(() => {
    set_up_a_hard_update()
    set_peer("controller", :flaky(each(0, 30)))
    _ = simulate(only: [], () => tasks.map_index(2, _ => heat()))

    set_peer("controller", :ok)
    expect heat().exit_code == 0
    wait(1m)
    expect has_finished_the_hard_update()
  })
}

test "an override that's set during an update stays, in whichever slot and at whichever write" {
  with_hall(() => {
    set_up_a_hard_update()
    manual = "override_on 18:00-20:00"
    Peers.intervene(Intervention {
      before_write: each(0..3),
      index: each(0, 2, 3),
      slot: slot(manual),
    })

    expect heat().exit_code == 0
    expect Peers.slots()
      == ["frost 00:00-05:00", "booked 10:00-18:00", manual, "booked 20:00-22:00"]
  })
}

test "a write that arrives after a later run's does nothing" {
  with_hall(() => {
    slots_path = "/rooms/Main/days/2027-03-01/slots"
    Peers.set_bookings([booking("Yoga", "11:00-12:00")])
    set_peer_behavior("controller", Behavior { path: slots_path, response: :late(2m) })
    expect heat().exit_code == 3

    Peers.set_bookings([booking("Choir", "20:00-22:00")])
    set_peer_behavior("controller", Behavior { path: slots_path })
    expect heat().exit_code == 0
    wait(5m)
    expect Peers.writes == 7 and Peers.slots() == ["booked 19:00-22:00"]
  })
}

test "an interrupted run finishes the day that it has begun" {
  with_hall(() => {
    set_up_a_hard_update()
    set_peer("controller", :slow(1s))
    process = start_command("hall.json --outdoor 12")
    wait(500ms + 1s * each(0..4))
    process.signal(each(:int, :term))
    expect process.wait_for_exit(5s) == 3
    expect has_finished_the_hard_update()
  })
}

test "after a hang-up during a write, the later days are reported as not tried" {
  with_hall(() => {
    use_one_room()
    Peers.set_bookings([yoga(), choir_at("18:00"), booking("Art", "09:00-10:00", days_ahead: 2)])
    set_peer_behavior("controller", Behavior {
      path: "/rooms/Main/days/2027-03-02/slots",
      response: :slow(1s),
    })

    process = start_command(plan_a_week)
    wait(500ms)
    process.signal(:hup)
    run = finish(process)
    expect summary(run) == Summary {
      booked: ["04:00-10:00", "13:00-21:00"],
      hours: ["Choir 8h 00m", "Yoga 6h 00m"],
      cold: ["art heat not confirmed on Wed 3 Mar"],
      exit_code: 3,
    }

    expect Peers.writes == 2
    for day in ["Wed 3", "Thu 4", "Fri 5", "Sat 6", "Sun 7"] {
      expect report_lines(run)
        .has("{day} Mar Main FAILED: not tried, since the run was interrupted")
    }
  })
}

// Gives this reply to each call whose path begins with `path`.
fn ask_to_wait(peer: Str, path: Str, seconds: Int, status: Int = 429) {
  set_peer_behavior(peer, Behavior {
    path,
    response: :status(status),
    headers: [("retry-after", "{seconds}")],
  })
}

test "a controller that asks for an hour's wait doesn't hold up the other rooms" {
  with_hall(() => {
    Peers.set_bookings([booking("Chess", "10:00-11:00", room: "Annex")])
    ask_to_wait("controller", "/rooms/Main", 3600)
    process = start_command("hall.json --outdoor 12 --days 1")
    expect process.wait_for_exit(3m) == 3
    expect Peers.slots("Annex 2027-03-01") == ["booked 09:30-11:00"]
  })
}

type Doublings = Int where 0 <= it <= 20

test "whatever wait a service asks for, a run of one day ends within three minutes" (
  doublings: Doublings,
) {
  with_hall(() => {
    set_up_a_hard_update()
    (peer, path) = each(
      ("calendar", "/bookings"),
      ("controller", "/rooms/Main"),
      ("controller", "/rooms/Main/days/2027-03-01/slots"),
    )
    ask_to_wait(peer, path, 1 << doublings, status: each(429, 503))
    process = start_command("hall.json --outdoor 12 --days 1")
    expect process.wait_for_exit(3m) == 3
  })
}

test "a calendar that fails takes no heat away" {
  with_hall(() => {
    Peers.set_slots(["booked 10:00-12:00"])
    set_peer("calendar", each(:down, :stall, :status(404), :status(503)))
    failed = heat()
    expect failed.exit_code == 3 and failed.stderr.contains("nothing was changed")
    expect Peers.writes == 0
  })
}

test "a day with a slot that crosses midnight is left alone, and the next is programmed" {
  with_hall(() => {
    use_one_room()
    set_up_tomorrow(
      ["frost 22:00-06:00", "booked 13:00-21:00", "empty"],
      [yoga(), booking("Choir", "18:00-21:00", days_ahead: 2)],
    )
    run = run_command(plan_a_week)
    expect summary(run) == Summary {
      booked: ["13:00-21:00", "13:00-21:00 on Wed 3 Mar"],
      hours: ["Choir 8h 00m"],
      cold: ["yoga heat not confirmed"],
      exit_code: 3,
    }

    expect Peers.writes == 1 and charged_minutes(run, "Total") == 8 * 60
    expect report_lines(run)
      .has("Tue 2 Mar Main FAILED: a slot's times aren't a period within one day")
  })
}

test "a report that can't be written fails the run, but the heat is booked" {
  with_hall(() => {
    use_one_room()
    Peers.set_bookings([yoga()])
    set_peer("calendar", :slow(1s))
    process = start_command(plan_a_week)
    process.close_output()
    run = finish(process)
    expect run.exit_code == 3 and run.stderr.contains("the report was lost")
    expect booked_tomorrow() == ["04:00-10:00"]
  })
}

test "one room's failure doesn't leave another cold" {
  with_hall(() => {
    Peers.set_bookings([booking("Chess", "19:00-21:00", room: "Annex")])
    set_peer_behavior("controller", Behavior {
      path: "/rooms/Main",
      response: :status(each(404, 500, 503)),
    })

    failed = heat()
    expect failed.exit_code == 3 and failed.stdout.contains("Main   FAILED")
    expect Peers.slots("Annex 2027-03-01") == ["booked 18:30-21:00"]
  })
}

test "a room that never answers doesn't leave another cold" {
  with_hall(() => {
    Peers.set_bookings([booking("Chess", "19:00-21:00", room: "Annex")])
    set_peer_behavior("controller", Behavior { path: "/rooms/Main", response: :stall })
    expect heat().exit_code == 3
    expect Peers.slots("Annex 2027-03-01") == ["booked 18:30-21:00"]
  })
}

type Health = works | errs | stalls | hangs_up

test "a day that works is programmed, unless its own room has been silent for two days running" (
  main_days: [Health; 4],
  annex_days: [Health; 4],
) {
  with_hall(() => {
    rooms = [("Main", main_days), ("Annex", annex_days)]
    var bookings = List<Booking>()
    for (room, days) in rooms {
      for ahead, health in days {
        bookings.push(booking("Chess", "19:00-21:00", room, ahead))
        set_peer_behavior("controller", Behavior {
          path: "/rooms/{room}/days/2027-03-0{ahead + 1}",
          response: match health {
            :works => :ok
            :errs => :status(503)
            :stalls => :stall
            :hangs_up => :drop
          },
        })
      }
    }

    Peers.set_bookings(bookings)
    _ = run_command("hall.json --outdoor 12 --days 4")
    for (room, days) in rooms {
      history = days.map(health => if health is :stalls | :hangs_up { "s" } else { "-" }).join("")
      for ahead, health in days {
        is_heated = not Peers.slots("{room} 2027-03-0{ahead + 1}").is_empty()
        expect is_heated == (health is :works and not history[..ahead].contains("ss"))
      }
    }
  })
}

test "a controller that doesn't answer isn't asked about every day" {
  with_hall(() => {
    set_peer("controller", each(:down, :stall, :drop))
    failed = run_command("hall.json --outdoor 12")
    expect failed.exit_code == 3 and failed.stdout.count("not tried") == 10
  })
}

test "a wrong token isn't tried again" {
  with_hall(() => {
    since = checkpoint()
    expect run_command("CONTROLLER_TOKEN=wrong hall.json --outdoor 12 --days 1").exit_code == 3
    expect since.outgoing_calls("GET /rooms/Main").size == 1
  })
}
