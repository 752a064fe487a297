// Runs that are held up, while time passes, the calendar changes and later runs come and go.
import server/scenarios {
  Behavior, CommandResult, HostProcess, Peers, checkpoint, run_command, set_peer, set_peer_behavior,
  start_command, wait,
}
import ../calendar { Booking }
import ../helpers { DrawnPeriod, booking, utc }
import ../main { with_hall }
import ../period
import ../services { Services }
import ./fixtures {
  BusySeconds, choir_at, finish, heat, main_tomorrow, plan_eight_days, plan_two_days,
  set_up_tomorrow, tomorrow, use_one_room, wait_until_tomorrow, yoga,
}
import ./readings { Summary, booked_tomorrow, is_heated_at, summary }

with scenarios
with Peers = Services.new()

// The first call to this path is refused, or is handled late. Either way it costs the same time.
table HoldUp       | peer: Str    | path: Str                           | is_refused: Bool {
  refused_calendar | "calendar"   | "/bookings"                         | true
  slow_calendar    | "calendar"   | "/bookings"                         | false
  refused_read     | "controller" | "/rooms/Main/days/2027-03-02"       | true
  slow_read        | "controller" | "/rooms/Main/days/2027-03-02"       | false
  refused_write    | "controller" | "/rooms/Main/days/2027-03-02/slots" | true
  slow_write       | "controller" | "/rooms/Main/days/2027-03-02/slots" | false
}

// Starts a run, and returns a second later, while it's held up. Later calls are answered at once.
fn start_held_up(hold_up: HoldUp, seconds: Int) -> HostProcess {
  (peer, path) = (hold_up.peer, hold_up.path)
  behavior = if hold_up.is_refused {
    Behavior { path, response: :status(429), headers: [("retry-after", "{seconds}")] }
  } else {
    Behavior { path, response: :slow(1s * seconds) }
  }

  set_peer_behavior(peer, behavior, optional: true)  // A run may have nothing to write.
  process = start_command(plan_eight_days)
  wait(1s)
  set_peer_behavior(peer, Behavior { path }, optional: true)
  process
}

// ## Time passes

test "a run that's held up as a booking ends leaves the next hirer's heat" {
  with_hall(() => {
    (hold_up, slots): (HoldUp, List<Text>) = each(
      (:refused_read, ["booked 04:00-10:00", "override_off 11:00-12:00"]),
      (:slow_read, ["booked 04:00-21:00"]),
    )
    use_one_room()
    set_up_tomorrow(slots, [yoga(), choir_at("18:00")])
    wait_until_tomorrow("09:59")
    wait(58s)
    held_up = start_held_up(hold_up, seconds: 5)
    wait(2s)
    later = run_command(plan_eight_days)

    expect finish(held_up) == later
    expect summary(later)
      == Summary { booked: ["13:00-21:00"], hours: ["Choir 8h 00m"], exit_code: 0 }
    expect Peers.slots(main_tomorrow) == slots[1..] + ["booked 13:00-21:00"]
  })
}

test "a write that lands after its booking has ended is put right" {
  with_hall(() => {
    slots: List<Text> = ["override_off 11:00-12:00", "booked 13:00-21:00"]
    use_one_room()
    set_up_tomorrow(slots, [yoga(), choir_at("18:00")])
    wait_until_tomorrow("09:59")
    wait(58s)
    expect summary(finish(start_held_up(:slow_write, seconds: 5))).exit_code == 0
    expect Peers.slots(main_tomorrow) == slots and Peers.writes == 2
  })
}

test "a day that ends while a run is held up is left alone, and isn't reported" {
  with_hall(() => {
    use_one_room()
    set_up_tomorrow(
      ["booked 04:00-10:00", "empty"],
      [booking("Market", "03:00-05:00", days_ahead: 2)],
    )
    wait_until_tomorrow("23:59")
    wait(58s)
    run = finish(start_held_up(each(:refused_read, :slow_read), seconds: 5))
    expect summary(run) == Summary {
      booked: ["04:00-10:00", "00:00-05:00 on Wed 3 Mar"],
      hours: ["Market 5h 00m"],
      exit_code: 0,
    }

    expect not run.stdout.contains("Tue 2 Mar")
  })
}

test "a controller that takes nine seconds over every call is programmed, as bookings end" {
  with_hall(() => {
    use_one_room(cooling: each(none, 1))
    Peers.set_slots(["booked 04:00-21:00", "empty"], main_tomorrow)
    talks = List.filled_by(9, n => tomorrow("Talk{n}", "09:00-10:0{n}"))
    Peers.set_bookings(
      talks
        + [choir_at("18:00")]
        + List.filled_by(7, ahead => booking("Art", "09:00-10:00", days_ahead: ahead + 2))
    )
    wait_until_tomorrow("09:59")
    wait(1s * each(35, 45, 55))
    set_peer("controller", :slow(9s))
    run = run_command(plan_eight_days)
    expect run.exit_code == 0 and is_heated_at(20, main_tomorrow)
    expect Peers.slots("Main 2027-03-09") == ["booked 04:00-10:00"]
  })
}

// ## The calendar changes

const gave_up = CommandResult {
  exit_code: 3,
  stderr: "hall-heating: the calendar changed during the run, so run it again\n",
}

test "a run that's held up keeps the past heat of a booking that was made meanwhile" {
  with_hall(() => {
    use_one_room(cooling: 1)
    set_up_tomorrow(["booked 13:00-21:00", "empty", "empty"], [choir_at("18:00")])
    wait_until_tomorrow("04:00")
    wait(55s)
    held_up = start_held_up(:refused_read, seconds: 8)
    Peers.set_bookings([yoga(), choir_at("18:00")])
    later = run_command(plan_eight_days)

    first = finish(held_up)
    expected = Summary {
      booked: ["04:00-10:00", "16:00-21:00"],
      hours: ["Choir 5h 00m", "Yoga 6h 00m"],
      exit_code: 0,
    }

    expect summary(later) == expected
    expect summary(first) == Summary { ..expected, hours: ["Choir 5h 00m", "Yoga 5h 59m"] }
    wait_until_tomorrow("04:02")
    expect run_command(plan_eight_days).exit_code == 0 and Peers.writes == 2
  })
}

test "a run that's held up twice keeps a new booking's heat that begins at midnight" {
  with_hall(() => {
    use_one_room()
    wait(utc("2027-03-01 23:59") + 50s - Clock.now())
    held_up = start_held_up(:slow_read, seconds: 5)
    Peers.set_bookings([tomorrow("Market", "05:00-06:00")])
    expect run_command(plan_eight_days).exit_code == 0

    set_peer("controller", :slow(9s))
    expect finish(held_up).exit_code == 0
    expect booked_tomorrow() == ["00:00-06:00"] and Peers.writes == 1
  })
}

test "a booking that comes and goes during a run is left with no heat" {
  with_hall(() => {
    use_one_room()
    Peers.set_bookings([choir_at("18:00")])
    held_up = start_held_up(:slow_read, seconds: 5)
    Peers.set_bookings([yoga(), choir_at("18:00")])
    set_peer_behavior("controller", Behavior {
      path: "/rooms/Main/days/2027-03-03",
      response: :slow(5s),
    })

    wait(6s)
    expect booked_tomorrow() == ["04:00-10:00", "13:00-21:00"]

    Peers.set_bookings([choir_at("18:00")])
    expect finish(held_up).exit_code == 0 and booked_tomorrow() == ["13:00-21:00"]
  })
}

test "a run that can't check its bookings goes on, and succeeds only if they haven't changed" {
  with_hall(() => {
    use_one_room()
    Peers.set_bookings([choir_at("18:00")])
    held_up = start_held_up(:slow_read, seconds: 5)
    set_peer("calendar", :status(404))
    set_peer_behavior("controller", Behavior {
      path: "/rooms/Main/days/2027-03-03",
      response: :slow(5s),
    })

    wait(6s)
    expect booked_tomorrow() == ["13:00-21:00"]

    set_peer("calendar", :ok)
    has_changed = each(false, true)
    if has_changed { Peers.set_bookings([yoga()]) }
    run = finish(held_up)
    if has_changed { expect run == gave_up } else { expect run.exit_code == 0 }
    expect booked_tomorrow() == if has_changed { ["04:00-10:00"] } else { ["13:00-21:00"] }
  })
}

test "a slow calendar doesn't use up the time that a busy controller is given" {
  with_hall(() => {
    use_one_room()
    Peers.set_bookings([yoga()])
    Peers.refuse_writes([5], retry_after_seconds: 20)
    set_peer("calendar", :slow(9s))
    expect run_command(plan_eight_days).exit_code == 0 and booked_tomorrow() == ["04:00-10:00"]
  })
}

test "the calendar is read again only for a write to today or tomorrow" {
  with_hall(() => {
    use_one_room()
    Peers.set_bookings(List.filled_by(8, ahead => booking("Art", "18:00-19:00", days_ahead: ahead)))
    for reads in [4, 2] {
      since = checkpoint()
      expect run_command(plan_eight_days).exit_code == 0
      expect since.outgoing_calls("GET /bookings").size == reads
    }
  })
}

test "a run that was held up doesn't undo a later one's work" {
  with_hall(() => {
    Peers.set_bookings([booking("Yoga", "11:00-12:00")])
    Peers.refuse_writes([1], retry_after_seconds: 30)
    held_up = start_command("hall.json --outdoor 12 --days 1")
    wait(10s)

    Peers.set_bookings([booking("Choir", "20:00-22:00")])
    expect heat().exit_code == 0
    expect held_up.wait_for_exit(1m) == 0
    expect Peers.slots() == ["booked 19:00-22:00"]
  })
}

test "however runs overlap, the slots end up following the latest calendar" (
  changes: [(DrawnPeriod, BusySeconds); 3],
  held_up_writes: [Bool; 3],
  seconds: BusySeconds,
) {
  with_hall(() => {
    Peers.refuse_writes(held_up_writes.map(is_held => if is_held { 1 } else { 0 }), seconds)
    runs = changes.map(((times, pause)) => {
      Peers.set_bookings([booking("Yoga", "{times.period()}", days_ahead: 1)])
      started = start_command("hall.json --outdoor 18 --days 2")
      wait(1s * pause)
      started
    })

    codes = runs.map(started => started.wait_for_exit(10m))
    expect Peers.slots("Main 2027-03-02") == ["booked {changes[2].0.period()}"]
    expect codes.all(code => code == 0)
  })
}

test "a run doesn't succeed unless it has seen that its bookings are still the latest" {
  with_hall(() => {
    // Today's attempts read the calendar for themselves, so they would keep up with more changes.
    (trouble, days_ahead) =
      each(("outage", 0), ("signal", 0), ("outage", 2), ("signal", 2), ("more changes", 2))
    Peers.set_bookings([booking("Yoga", "11:00-12:00", "Annex", days_ahead)])
    Peers.refuse_writes([1, 1, 1], retry_after_seconds: 30)
    process = start_command("hall.json --outdoor 12 --days {days_ahead + 1}")
    wait(10s)

    Peers.set_bookings([booking("Yoga", "13:00-14:00", "Annex", days_ahead)])
    match trouble {
      "outage" => set_peer("calendar", :down)
      "signal" => process.signal(:term)
      else => for times in ["15:00-16:00", "17:00-18:00"] {
        wait(30s)
        Peers.set_bookings([booking("Yoga", times, "Annex", days_ahead)])
      }
    }

    expect process.wait_for_exit(5m) == 3
    expect Peers.writes == if trouble == "more changes" { 3 } else { 1 }  // One for each pass.
    if trouble == "outage" {
      expect process.stdout() == "" and process.stderr().contains("can't read the calendar again")
    } else {
      expect finish(process) == gave_up
    }
  })
}

// ## Generated days

fn tuesday_and_wednesday() -> List<List<Text>> {
  [Peers.slots(main_tomorrow), Peers.slots("Main 2027-03-03")]
}

type FreeSlots = Int where 1 <= it <= 3

// Tuesday, as a run on Monday left it. Only the classes whose flags are set were booked by then.
data Tuesday {
  classes: [(DrawnPeriod, Bool); 3],
  off: DrawnPeriod?,
  free: FreeSlots,
  keeps_warmth: Bool,
}

fn Tuesday.set_up(self) -> List<Booking> {
  use_one_room(cooling: if @keeps_warmth { 1 } else { none })
  var slots = List<Text>()
  slots.grow_by(@free, "empty")
  if @off is some(held) { slots.push("override_off {held.period()}") }
  Peers.set_slots(slots, main_tomorrow)

  var bookings = List<Booking>(), known = List<Booking>()
  for number, (times, was_known) in @classes {
    bookings.push(tomorrow("Class{number}", "{times.period()}"))
    if was_known { known.push(bookings[number]) }
  }

  Peers.set_bookings(known)
  expect run_command(plan_two_days).exit_code <= 1
  bookings
}

// The minutes at which the day's plan is likeliest to change.
fn Tuesday.turning_point(self, choice: Int) -> Moment {
  times = @classes.map(((hours, _)) => hours.period()) + [@off?.period() else period.whole_day]
  minutes = times.flat_map(held => [held.start - 5 * 60 + 1, held.start, held.end, held.end + 1])
  choices = minutes.filter(minute => minute > 0) + [24 * 60]
  utc("2027-03-02 00:00") + 1m * choices[choice.floor_mod(choices.size)]
}

// The held-up run starts just before `moment`, and goes on once a later run has come and gone.
fn expect_nothing_undone(hold_up: HoldUp, moment: Moment, first: [Booking], latest: [Booking]) {
  wait(moment - 2s - Clock.now())
  Peers.set_bookings(first)
  held_up = start_held_up(hold_up, seconds: 5)
  found = Peers.slots(main_tomorrow)

  // A change is programmed at once, so its heat may be in the past when the held-up run goes on.
  Peers.set_bookings(latest)
  if latest != first { expect run_command(plan_eight_days).exit_code <= 1 }
  wait(2s)
  expect run_command(plan_eight_days).exit_code <= 1
  left = tuesday_and_wednesday()
  expect finish(held_up).exit_code <= 1

  // Only another write to its day can stop one that's already on its way. Else it's put right.
  if left[0] != found or hold_up is not :slow_write { expect tuesday_and_wednesday() == left }
  writes = Peers.writes
  expect run_command(plan_eight_days).exit_code <= 1 and Peers.writes == writes
}

test "wherever a run is held up, and whatever the time, it undoes nothing of a later run's" (
  tuesday: Tuesday,
  choice: u8,
  hold_up: HoldUp,
) {
  with_hall(() => {
    bookings = tuesday.set_up() + [booking("Market", "03:00-05:00", days_ahead: 2)]
    expect_nothing_undone(hold_up, tuesday.turning_point(choice), bookings, bookings)
  })
}

test "whatever is booked or canceled meanwhile, a held-up run undoes nothing of a later run's" (
  tuesday: Tuesday,
  choice: u8,
  hold_up: HoldUp,
  stands: [(Bool, Bool); 4],
) {
  with_hall(() => {
    var first = List<Booking>(), latest = List<Booking>()
    for index, held in tuesday.set_up() + [booking("Market", "03:00-05:00", days_ahead: 2)] {
      if stands[index].0 { first.push(held) }
      if stands[index].1 { latest.push(held) }
    }

    expect_nothing_undone(hold_up, tuesday.turning_point(choice), first, latest)
  })
}
