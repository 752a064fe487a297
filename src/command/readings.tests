// Reads back what a run left in the controller, and what it printed.
import zone
import server/scenarios { CommandResult, Peers }
import ../helpers
import ../services { Services, main_today, slot }
import ./fixtures { main_tomorrow }

with scenarios
with Peers = Services.new()

// ## The slots

// Lists Main's slots that are in use on any day, as in "booked 04:00-10:00 on Fri 24 Dec".
pub fn all_slots() -> List<Text> {
  Peers.dates("Main").flat_map(day => {
    name = zone.format("%a %-d %b", helpers.date(day).start_of_day())
    Peers.slots("Main {day}").map(held => "{held} on {name}")
  })
}

pub fn all_booked() -> List<Text> { booked_among(all_slots()) }
pub fn booked_tomorrow() -> List<Text> { booked_among(Peers.slots(main_tomorrow)) }

fn booked_among(slots: [Text]) -> List<Text> {
  slots.filter_map(text => "{try text.strip_prefix("booked ")}")
}

pub fn is_heated_at(hour: Int, room_and_date: Str = main_today, minute: Int = 0) -> Bool {
  clock = "{hour.zero_pad(2)}:{minute.zero_pad(2)}"
  Peers.slots(room_and_date).map(text => slot(text)).any(held => {
    held.kind == "booked"
      and (held.start, held.end) is (some(start), some(end))
      and start <= clock < end
  })
}

// ## The report

// Returns what was printed, with one space between columns.
pub fn report_lines(run: CommandResult) -> List<Text> {
  run.stdout.lines().map(line => line.words().list().join(" "))
}

pub fn charged_minutes(run: CommandResult, hirer: Str) -> Int {
  line = run.stdout.lines().first_where(each => each.starts_with("{hirer} ")) else return 0
  [hours, minutes] = line.words().filter_map(word => word.trim_chars(ascii_set("hm")).to_int())
    else panic("a hirer's line has hours and minutes")
  hours * 60 + minutes
}

pub fn uncovered_lines(run: CommandResult) -> List<Text> {
  lines = report_lines(run)
  heading = lines.find("Uncovered bookings") else panic("there's a report")
  lines[heading + 2..]
}

// ## Both at once

// What a run left booked in Main on any day, and what it said. Times that name no date are on
// Tuesday 2 March.
pub data Summary {
  booked: List<Text>,
  hours: List<Text>,
  gaps: Text = "0h 00m",
  cold: List<Text> = [],
  exit_code: Int,
}

// Leaves the total out of the hours.
pub fn summary(run: CommandResult) -> Summary {
  lines = report_lines(run)
  heading = lines.find("Heating hours to come") else panic("there's a report")
  gaps = lines.find_where(line => line.starts_with("Joined gaps ")) else panic("gaps have a row")
  Summary {
    booked: all_booked().map(held => held.replace(" on Tue 2 Mar", "")),
    hours: lines[heading + 2..gaps],
    gaps: lines[gaps].trim_prefix("Joined gaps "),
    cold: uncovered_lines(run).filter_map(line => {
      "{try line.cut('(').1}".replace(") no heat", "").replace(")", "").replace(" on Tue 2 Mar", "")
    }),
    exit_code: run.exit_code,
  }
}
