// These tests run the real main against the fake services, on a simulated network and clock. Each
// begins on Monday 2027-03-01 at 09:00, when London's clocks show UTC.
import json
import tasks
import server/scenarios {
  Behavior, CommandResult, Peers, checkpoint, peer_address, run_command, set_peer,
  set_peer_behavior, wait, write_file,
}
import ./calendar { Booking }
import ./helpers { booking, sample_hall }
import ./services { Intervention, Services, slot }

with scenarios
with Peers = Services.new()

fn with_hall(story: fn()) {
  variables: [Str] = [
    "CALENDAR_URL={peer_address("calendar")}",
    "CONTROLLER_URL={peer_address("controller")}",
    "CONTROLLER_TOKEN=placeholder-token",
  ]
  hall_file = json.encode(sample_hall())
  scenarios.run(
    main,
    autostart: false,
    settings: variables,
    files: [("hall.json", hall_file)],
    story,
  )
}

// Programs today, with an hour's warm-up for Main.
fn heat() -> CommandResult { run_command("hall.json --outdoor 12 --days 1") }

// Four bookings, for three slots. The shortest gap is between the first two.
fn busy_day() -> List<Booking> {
  [
    booking("Yoga", "11:00-12:00"),
    booking("Lunch club", "13:15-14:00"),
    booking("Scouts", "17:00-18:00"),
    booking("Choir", "20:00-22:00"),
  ]
}

const busy_slots: List<Text> = ["booked 10:00-14:00", "booked 16:00-18:00", "booked 19:00-22:00"]

// ## Programming

test "a busy day is squeezed into the slots, and a second run writes nothing" {
  with_hall(() => {
    Peers.set_bookings(busy_day())
    expect heat().exit_code == 0
    expect Peers.slots() == busy_slots

    wait(150m)
    expect heat().exit_code == 0
    expect Peers.writes == 3
  })
}

test "canceling one of two joined bookings leaves the other its heat" {
  with_hall(() => {
    Peers.set_bookings(busy_day())
    _ = heat()
    Peers.set_bookings(busy_day().map(each => Booking { ..each, canceled: each.hirer == "Yoga" }))
    expect heat().exit_code == 0
    expect Peers.slots() == ["booked 12:15-14:00", "booked 16:00-18:00", "booked 19:00-22:00"]
  })
}

test "a frosty day's heat starts earlier" {
  with_hall(() => {
    Peers.set_bookings([booking("Choir", "20:00-22:00", days_ahead: 6)])
    expect run_command("hall.json --outdoor -2.5").exit_code == 0
    expect Peers.slots("Main 2027-03-07") == ["booked 16:35-22:00"]
  })
}

test "the last day has the warm-up of a booking that's just after it" {
  with_hall(() => {
    Peers.set_bookings([booking("Vigil", "00:45-02:00", days_ahead: 1)])
    expect heat().exit_code == 0
    expect Peers.slots() == ["booked 23:45-24:00"]
    expect Peers.writes == 1
  })
}

test "the frost period and an override stay, with bookings or without" {
  with_hall(() => {
    Peers.set_slots(["frost 00:00-05:00", "empty", "override_on 15:00-17:30", "empty"])
    Peers.set_bookings(busy_day())
    expect heat().exit_code == 0
    expect Peers.slots() == [
      "frost 00:00-05:00",
      "booked 10:00-14:00",
      "override_on 15:00-17:30",
      "booked 17:30-22:00",
    ]

    Peers.set_bookings([])
    expect heat().exit_code == 0
    expect Peers.slots() == ["frost 00:00-05:00", "override_on 15:00-17:30"]
  })
}

// ## Setting up

test "a wrong option, file or setting is refused before any call" {
  with_hall(() => {
    since = checkpoint()
    (arguments, message) = each(
      ("hall.json", "--outdoor"),
      ("hall.json --outdoor 70", "--outdoor"),
      ("hall.json --outdoor 5 --days 0", "--days"),
      ("missing.json --outdoor 5", "missing.json"),
      ("CALENDAR_URL= hall.json --outdoor 5", "CALENDAR_URL"),
      ("CONTROLLER_URL= hall.json --outdoor 5", "CONTROLLER_URL"),
    )
    refused = run_command(arguments)
    expect refused.exit_code == 2 and refused.stderr.contains(message)
    expect since.outgoing_calls("GET").is_empty()
  })
}
