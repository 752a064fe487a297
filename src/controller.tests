import ./helpers { at, date }

fn day_reply(version: Int, slots: Str) -> web.SendResult {
  web.reply(200, "\{\"version\": {version}, \"slots\": [{slots}]\}")
}

fn controller() -> Controller {
  Controller { api: web.Client { site: web.site("https://controller.example") } }
}

fn read_slots(slots: Str) -> List<Slot> {
  with Http = web.FakeHttp { replies: [day_reply(1, slots)] } {
    controller().read("Main", date("2027-03-01")).timetable.slots
  }
}

const empty_slot = `{"kind":"empty"}`
const morning_slot = `{"kind":"booked","start":"08:05","end":"10:00"}`

test "each kind of slot is read" {
  kinds = ["booked", "frost", "override_on", "override_off"]
  slots = kinds.map(kind => morning_slot.replace("booked", kind)).join(",")
  morning = at("08:05-10:00")
  expect read_slots("{slots},{empty_slot}")
    == [:booked(morning), :frost(morning), :override_on(morning), :override_off(morning), :empty]
}

test "a slot that isn't understood is never taken for a free one" {
  expect read_slots(morning_slot.replace("booked", "holiday")) fails error.Error { .. }
  expect read_slots(
    morning_slot.replace("10:00", each("08:05", "06:00", "25:00"))
  ) fails error.Error { .. }
  expect read_slots(each("null", `{}`, `{"kind":"frost"}`)) fails error.Error { .. }
}

fn fill_first_slot() {
  seen = controller().read("Main Hall", date("2027-03-01"))
  _ = controller().write(seen, Write { index: 0, slot: :booked(at("08:05-10:00")) })
}

test "a write names its slot, and the version that it was planned for" {
  var http = web.FakeHttp { replies: [day_reply(7, empty_slot), day_reply(8, morning_slot)] }
  with Http = edit http { fill_first_slot() }
  sent = http.sent[1]
  expect sent.url == "https://controller.example/rooms/Main%20Hall/days/2027-03-01/slots/1"
  expect sent.header("if-match") == `"7"`
  expect sent.body == morning_slot.bytes
}

test "a write fails if the controller stored something else" {
  rounded = morning_slot.replace("08:05", "08:10")
  with Http = web.FakeHttp { replies: [day_reply(7, empty_slot), day_reply(8, rounded)] } {
    expect fill_first_slot() fails error.Error { .. }
  }
}
