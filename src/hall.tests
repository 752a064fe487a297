fn warm_up(target_celsius: Celsius, degrees_per_hour: DegreesPerHour, outdoor: Celsius) -> Int {
  Room { name: "Main", target_celsius, degrees_per_hour }.warm_up_minutes(outdoor)
}

test warm_up {
  18, 6, 12     => 60
  18, 6, -3     => 210
  18, 7, 17     => 9
  18, 6, 18     => 0
  18, 6, 25     => 0
  55, 0.01, -60 => 690_000
}

fn rewarm(heating: DegreesPerHour, cooling: DegreesPerHour, gap: Minute) -> Int {
  Rates { heating, cooling, full_warm_up: 300 }.rewarm_minutes(gap)
}

test rewarm {
  3, 1, 0         => 0
  3, 1, 60        => 15
  3, 1, 210       => 53
  100, 0.01, 1    => 1
  0.01, 100, 1440 => 1440
}

const main_room = `{"name": "Main", "target_celsius": 18.5, "degrees_per_hour": 6}`

fn hall_json(rooms: Str) -> Text { `{"time_zone": "Europe/London", "rooms": [` + rooms + "]}" }

fn problem(text: Str) -> Text {
  _ = json.decode_strict<Hall>(text) catch e { return "{e}" }
  ""
}

test "a hall is read from JSON, and its rooms are found however their names are typed" {
  [room] = json.decode_strict<Hall>(hall_json(main_room)).rooms else panic("there's one room")
  expect room.target_celsius == 18.5
  expect room.is_named(" MAIN") and not room.is_named("Main 2")
}

test "a hall has no closed dates unless its file names some" {
  open = hall_json(main_room)
  expect json.decode_strict<Hall>(open).closed_dates.is_empty()

  closed = open.replace(`"rooms"`, `"closed_dates": ["2028-02-29"], "rooms"`)
  expect json.decode_strict<Hall>(closed).closed_dates == [Date { year: 2028, month: 2, day: 29 }]
}

test "a hall that makes no sense is refused, with the reason" {
  good = hall_json(main_room)
  expect problem(hall_json("")).contains("there are no rooms")
  expect problem(hall_json("{main_room},{main_room.lower_ascii()}")).contains("the same name")
  expect problem(good.replace("London", "Ambridge")).contains("must be a time zone")
  expect problem(good.replace(": 6", ": 0")).contains("degrees_per_hour")
  expect problem(good.replace("18.5", "65")).contains("target_celsius")
  expect problem(good.replace("Main", each(" ", "..", "a/b"))).contains("must be a name")
}

test "a cooling rate has the limits of a heating rate" {
  (rate, is_valid) =
    each(("0.01", true), ("100", true), ("0", false), ("100.01", false), ("1.005", false))
  found = problem(hall_json(main_room.replace(": 6", ": 6, \"cooling_degrees_per_hour\": {rate}")))
  expect if is_valid { found == "" } else { found.contains("cooling_degrees_per_hour") }
}
