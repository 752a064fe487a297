// Runs the real main against the fake services, on a simulated network and clock. Each test begins
// on Monday 2027-03-01 at 09:00, when London's clocks show UTC. Those of setting up are here, and
// the rest are in command/.
import json
import server/scenarios { Peers, checkpoint, peer_address, run_command }
import ./helpers { sample_hall }
import ./services { Services }
import ./command/fixtures { plan_a_week, use_one_room, yoga }

with scenarios
with Peers = Services.new()

// Runs the story in the two-room sample hall, with nothing booked.
pub fn with_hall(story: fn()) {
  variables: [Str] = [
    "CALENDAR_URL={peer_address("calendar")}",
    "CONTROLLER_URL={peer_address("controller")}",
    "CONTROLLER_TOKEN=placeholder-token",
  ]
  hall_file = json.encode(sample_hall())
  scenarios.run(
    main,
    autostart: false,
    settings: variables,
    files: [("hall.json", hall_file)],
    story,
  )
}

test "a wrong option, file or setting is refused before any call" {
  with_hall(() => {
    since = checkpoint()
    (arguments, message) = each(
      ("hall.json", "--outdoor"),
      ("hall.json --outdoor 70", "--outdoor"),
      ("hall.json --outdoor 5 --days 0", "--days"),
      ("missing.json --outdoor 5", "missing.json"),
      ("CALENDAR_URL= hall.json --outdoor 5", "CALENDAR_URL"),
      ("CONTROLLER_URL= hall.json --outdoor 5", "CONTROLLER_URL"),
    )
    refused = run_command(arguments)
    expect refused.exit_code == 2 and refused.stderr.contains(message)
    expect since.outgoing_calls("GET").is_empty()
  })
}

test "each token goes to its own service, even if both are at one address" {
  (calendar_peer, controller_peer) = each(("calendar", "controller"), ("both", "both"))
  variables = "CALENDAR_URL={peer_address(calendar_peer)} CALENDAR_TOKEN=calendar-token "
    + "CONTROLLER_URL={peer_address(controller_peer)}"
  with_hall(() => {
    use_one_room()
    Peers.set_bookings([yoga()])
    since = checkpoint()
    expect run_command("{variables} {plan_a_week}").exit_code == 0
    for (request, token) in [
      ("GET /bookings", "calendar-token"),
      ("GET /rooms", "placeholder-token"),
      ("PUT /rooms", "placeholder-token"),
    ] {
      calls = since.outgoing_calls(request)
      expect not calls.is_empty()
      for call in calls { expect call.header("authorization") == "Bearer {token}" }
    }
  })
}
