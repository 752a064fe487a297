// The halls, bookings and command lines that the tests in this folder share.
import json
import server/scenarios { CommandResult, HostProcess, Peers, run_command, wait, write_file }
import ../calendar { Booking }
import ../hall { DegreesPerHour, Hall, Room }
import ../helpers { booking, utc }
import ../services { Services }

with scenarios
with Peers = Services.new()

// ## Halls and commands

// Replaces the hall with one that has only Main. At 3 °C outdoors it has 15 degrees to gain, which
// takes five hours at the usual rate.
pub fn use_one_room(
  heating: DegreesPerHour = 3,
  closed: [Str] = [],
  cooling: DegreesPerHour? = none,
  time_zone: Str = "UTC",
) {
  room = Room {
    name: "Main",
    target_celsius: 18,
    degrees_per_hour: heating,
    cooling_degrees_per_hour: cooling,
  }

  closed_dates = closed.map(text => helpers.date(text))
  write_file("hall.json", json.encode(Hall { time_zone, rooms: [room], closed_dates }))
}

// Programs today, with an hour's warm-up for Main.
pub fn heat() -> CommandResult { run_command("hall.json --outdoor 12 --days 1") }

pub const plan_two_days = "hall.json --outdoor 3 --days 2"
pub const plan_a_week = "hall.json --outdoor 3"
pub const plan_eight_days = "hall.json --outdoor 3 --days 8"

pub fn finish(process: HostProcess) -> CommandResult {
  exit_code = process.wait_for_exit(10m) else panic("a run ends")
  CommandResult { exit_code, stdout: process.stdout(), stderr: process.stderr() }
}

// ## Time

// Reads a month, a day and a time in UTC, such as "12-25 09:00".
fn in_2027(time: Str) -> Moment { utc("2027-{time}") }

pub fn wait_until(time: Str) { wait(in_2027(time) - Clock.now()) }
pub fn wait_until_tomorrow(clock: Str) { wait_until("03-02 {clock}") }

pub type BusySeconds = Int where 0 <= it <= 20

// ## Bookings

pub fn booking_between(hirer: Str, start: Str, end: Str, room: Str = "Main") -> Booking {
  Booking { id: hirer.lower_ascii(), room, hirer, start: in_2027(start), end: in_2027(end) }
}

pub fn tomorrow(hirer: Str, times: Str) -> Booking { booking(hirer, times, days_ahead: 1) }
pub fn yoga() -> Booking { tomorrow("Yoga", "09:00-10:00") }
pub fn choir_at(start: Str) -> Booking { tomorrow("Choir", "{start}-21:00") }

// ## Days

pub const main_tomorrow = "Main 2027-03-02"

pub fn set_up_tomorrow(slots: [Str], bookings: [Booking]) {
  Peers.set_slots(slots, main_tomorrow)
  Peers.set_bookings(bookings)
}

// Four bookings, for three slots. The shortest gap is between the first two.
pub fn busy_day() -> List<Booking> {
  [
    booking("Yoga", "11:00-12:00"),
    booking("Lunch club", "13:15-14:00"),
    booking("Scouts", "17:00-18:00"),
    booking("Choir", "20:00-22:00"),
  ]
}

pub const busy_slots: List<Text> = [
  "booked 10:00-14:00", "booked 16:00-18:00", "booked 19:00-22:00",
]

// Leaves the controller three writes from `busy_slots`, with both a split and a join to make.
pub fn set_up_a_hard_update() {
  Peers.set_slots(["booked 12:15-18:00", "frost 00:00-05:00", "booked 10:00-12:00", "empty"])
  Peers.set_bookings(busy_day())
}

pub fn has_finished_the_hard_update() -> Bool {
  Peers.slots() == ["frost 00:00-05:00"] + busy_slots
}
