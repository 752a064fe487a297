// A fake calendar and a fake controller, written from README.md's account of their APIs. The
// controller checks the hall's rules at every write, with none of the program's own code.
import json { Json }
import time
import server/scenarios { FakeResponse, PeerRequest, Peers }
import ./calendar { Booking }

pub data FakeSlot { kind: Text, start: Text? = none, end: Text? = none }
pub FakeSlot is Json

pub data FakeDay { version: Int = 1, slots: List<FakeSlot> }
pub FakeDay is Json

// Reads a slot such as "frost 00:00-05:00", or "empty".
pub fn slot(text: Str) -> FakeSlot {
  (kind, some(times)) = text.cut(' ') else return FakeSlot { kind: text }
  (start, end) = times.cut('-')
  FakeSlot { kind, start, end }
}

fn FakeSlot.overlaps(self, other: FakeSlot) -> Bool {
  (some(start), some(end), some(other_start), some(other_end)) =
    (@start, @end, other.start, other.end) else return false
  start < other_end and other_start < end
}

// The caretaker sets this slot just before the controller handles that write, counting from 0.
pub data Intervention { before_write: Int, index: Int, slot: FakeSlot }

pub shared type Services {
  bookings: List<Booking> = [],
  days: Map<Text, FakeDay> = Map(),
  intervention: Intervention? = none,
  refusals: List<Int> = [],
  retry_after_seconds: Int = 0,
  pub readonly writes: Int = 0,
}

pub fn Services.new() -> Services { Services {} }

pub const main_today = "Main 2027-03-01"

fn empty_day() -> FakeDay { FakeDay { slots: List.filled(3, slot("empty")) } }

pub fn Services.set_bookings(edit self, take bookings: List<Booking>) { @bookings = bookings }
pub fn Services.intervene(edit self, take planned: Intervention) { @intervention = planned }

// The controller says that it's busy this many times before it takes each of the next writes.
pub fn Services.refuse_writes(edit self, take counts: List<Int>, retry_after_seconds: Int) {
  @refusals = counts
  @retry_after_seconds = retry_after_seconds
}

fn Services.refuses_write(edit self) -> Bool {
  if @refusals.is_empty() { return false }
  count = @refusals.remove(0)
  if count > 0 { @refusals.insert(0, count - 1) }
  count > 0
}

pub fn Services.set_slots(edit self, slots: [Str], room_and_date: Str = main_today) {
  @days[room_and_date] = FakeDay { slots: slots.map(text => slot(text)) }
}

// Lists the slots that are in use, earliest first.
pub fn Services.slots(self, room_and_date: Str = main_today) -> List<Text> {
  day = @days.get(room_and_date) else return []
  day.slots
    .sorted_by(each => each.start else "")
    .filter_map(each => "{each.kind} {try each.start}-{try each.end}")
}

// Lists the dates for which the room has slots, in order.
pub fn Services.dates(self, room: Str) -> List<Text> {
  @days.keys().filter_map(key => "{try key.strip_prefix("{room} ")}").sorted()
}

pub Services is Peers {
  fn respond(edit self, request: PeerRequest) -> FakeResponse {
    if is_for_calendar(request) { return list_bookings(@bookings, request) }
    if request.header("authorization") != "Bearer placeholder-token" {
      return FakeResponse { status: 401 }
    }

    match request.route {
      [_, "rooms", room, ..] if room != "Main" and room != "Annex" => FakeResponse { status: 404 }
      ["GET", "rooms", room, "days", date] => {
        FakeResponse { body: json.encode(@days.get_or_insert("{room} {date}", empty_day())) }
      }
      ["PUT", "rooms", room, "days", date, "slots", number] => {
        if @refuses_write() {
          return FakeResponse { status: 429, headers: [("retry-after", "{@retry_after_seconds}")] }
        }

        edit day = @days.get_or_insert("{room} {date}", empty_day())
        if @intervention is some(planned) and planned.before_write == @writes {
          day.slots[planned.index] = planned.slot
          day.version += 1
        }

        @writes += 1
        day.write(number.to_int() else panic("a slot has a number"), request)
      }
      else => panic("the program asks nothing else of the controller")
    }
  }
}

// The peer "both" has the two services at one address.
fn is_for_calendar(request: PeerRequest) -> Bool {
  request.peer == "calendar" or (request.peer == "both" and request.route == ["GET", "bookings"])
}

fn list_bookings(bookings: [Booking], request: PeerRequest) -> FakeResponse {
  expect request.route == ["GET", "bookings"]
  expect request.header("authorization") != "Bearer placeholder-token"
  from = time.parse(request.query.get("from") else "") else panic("`from` is a time")
  to = time.parse(request.query.get("to") else "") else panic("`to` is a time")
  listed = bookings.filter(booking => booking.end > from and booking.start < to)
  FakeResponse { body: "\{\"bookings\": {json.encode(listed)}\}" }
}

fn FakeDay.write(edit self, number: Int, request: PeerRequest) -> FakeResponse {
  // A write that names no version is carried out, so the checks below would catch its harm.
  if request.header("if-match") is some(version) and version != "\"{@version}\"" {
    return FakeResponse { status: 412 }
  }

  sent = json.try_decode<FakeSlot>(request.body) else panic("the body is a slot")
  expect 1 <= number <= @slots.size
  expect @slots[number - 1].kind is "empty" | "booked"
  expect sent.kind is "empty" | "booked"
  for index, other in @slots { expect index == number - 1 or not other.overlaps(sent) }

  @slots[number - 1] = sent
  @version += 1
  FakeResponse { body: json.encode(self) }
}
