// The heating controller's API. `write` is the only code in the program that changes anything.
import error
import json { Json }
import settings
import time { Date }
import web
import ./period { Period, format_minute, parse_minute }
import ./timetable { Slot, Timetable, Write }

pub type Controller { api: web.Client }

// A day as the controller last showed it. Only this module can make one, so a write is always
// judged against the very timetable that its version stands for.
pub type Snapshot {
  room: Text,
  pub readonly date: Date,
  version: Int,
  pub readonly timetable: Timetable,
}

pub fn from_settings() -> Controller {
  url = settings.url("CONTROLLER_URL") else fail settings.invalid("CONTROLLER_URL", "must be set")
  auth = if settings.has("CONTROLLER_TOKEN") {
    some(web.bearer_from_env("CONTROLLER_TOKEN", url))
  } else {
    none
  }

  // The client doesn't retry, because after a failed write the day has to be read again first.
  Controller { api: web.Client { site: web.site(url), auth } }
}

pub fn Controller.read(self, room: Str, date: Date) -> Snapshot {
  claim if succeeds { result.room == room and result.date == date }

  @api.get_json<DayJson>("/rooms/{room}/days/{date}").snapshot(room, date)
}

// The controller refuses the write if the day has changed since `seen`. That protects an override
// that was set a moment ago, and makes a write that arrives late or twice harmless.
pub fn Controller.write(self, seen: Snapshot, write: Write) -> Snapshot {
  proved require seen.timetable.allows(write)
  claim if succeeds { result.timetable == seen.timetable.after(write) }
  claim if succeeds { result.room == seen.room and result.date == seen.date }

  version = "\"{seen.version}\""
  body = json.encode(slot_json(write.slot))

  // Some controllers hang up after each reply without saying so. A write that meets such a closed
  // connection is only sent on a new one if it's marked as repeatable.
  call = web.Request {
    method: "PUT",
    headers: [("if-match", version)],
    body: :json(body),
    effect: :repeatable,
  }

  reply = @api.request("/rooms/{seen.room}/days/{seen.date}/slots/{write.index + 1}", call)
  written = reply.parse_json<DayJson>().snapshot(seen.room, seen.date)

  // Without this test, a controller that rounded its times would be written to forever.
  if written.timetable != seen.timetable.after(write) {
    fail error.new(502, "the controller didn't store a slot as it was sent")
  }

  written
}

data DayJson is Json { version: Int, slots: List<SlotJson> }
data Times { start: Text, end: Text }
type SlotJson = empty | booked(Times) | frost(Times) | override_on(Times) | override_off(Times)
SlotJson is Json { tag = :member("kind") }

fn DayJson.snapshot(self, room: Str, date: Date) -> Snapshot {
  timetable = Timetable { slots: @slots.map(slot => slot.parse()) }
  Snapshot { room, date, version: @version, timetable }
}

fn SlotJson.parse(self) -> Slot {
  match self {
    :empty => :empty
    :booked(times) => :booked(times.parse())
    :frost(times) => :frost(times.parse())
    :override_on(times) => :override_on(times.parse())
    :override_off(times) => :override_off(times.parse())
  }
}

fn Times.parse(self) -> Period {
  if parse_minute(@start) is some(start) and parse_minute(@end) is some(end) and start < end {
    return Period { start, end }
  }

  fail error.new(502, "a slot's times aren't a period within one day")
}

fn slot_json(slot: Slot) -> SlotJson {
  require not slot.is_protected()

  :booked(booked) = slot else return :empty
  :booked(Times { start: format_minute(booked.start), end: format_minute(booked.end) })
}
