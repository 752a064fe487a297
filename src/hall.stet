// The hall as its committee describes it, and how long its rooms take to warm up.
import json { Json }
import time { Date }
import tzdata
import unicode
import zone { Zone }
import ./period { Minute }

pub type Hundredths = Decimal(2)

// The ranges are wide enough for any hall, and catch a target that was typed in Fahrenheit.
pub type Celsius = Hundredths where -60 <= it <= 55
pub type DegreesPerHour = Hundredths where 0.01 <= it <= 100

// A room's name becomes one part of the controller's addresses.
pub type RoomName = Text
  where not it.is_blank() and not it.contains("/") and it != "." and it != "..",
    "must be a name with no slash"

// A room with no cooling rate is taken to keep no warmth between bookings.
pub data Room {
  name: RoomName,
  target_celsius: Celsius,
  degrees_per_hour: DegreesPerHour,
  cooling_degrees_per_hour: DegreesPerHour? = none,
}

// The closed dates may be in any order, and may be repeated.
pub data Hall { time_zone: ZoneName, rooms: List<Room>, closed_dates: List<Date> = [] }
  where rooms.size > 0, "there are no rooms",
    has_distinct_names(rooms), "two rooms have the same name"

pub Hall is Json

pub type ZoneName = Text
  where tzdata.load(it) is not none, "must be a time zone, such as Europe/London"

fn has_distinct_names(rooms: [Room]) -> Bool {
  Set.of(rooms.map(room => unicode.name_key(room.name))).size == rooms.size
}

pub fn Hall.zone(self) -> Zone {
  tzdata.load(@time_zone) else panic("a ZoneName names a zone")
}

pub fn Hall.has_cooling_rate(self) -> Bool {
  @rooms.any(room => room.cooling_degrees_per_hour is not none)
}

// People type the calendar's room names, so case and outer spaces don't count.
pub fn Room.is_named(self, name: Str) -> Bool { unicode.name_key(name) == unicode.name_key(@name) }

// The room is taken to have cooled to the outdoor temperature, which errs toward warmth.
pub fn Room.warm_up_minutes(self, outdoor: Celsius) -> Size {
  // The room reaches its target in this time, and wouldn't in a minute less.
  spec rise = @target_celsius.units - outdoor.units
  claim result * @degrees_per_hour.units >= rise * 60
  claim result == 0 or (result - 1) * @degrees_per_hour.units < rise * 60

  if outdoor >= @target_celsius { return 0 }
  ((@target_celsius.units - outdoor.units) * 60).ceil_div(@degrees_per_hour.units)
}

pub fn Hall.longest_warm_up(self, outdoor: Celsius) -> Duration {
  claim every room in @rooms { result >= 1m * room.warm_up_minutes(outdoor) }

  minutes = @rooms.map(room => room.warm_up_minutes(outdoor)).max() else panic("a hall has a room")
  1m * minutes
}

// How a room gains and loses warmth. The full warm-up is in minutes.
pub data Rates { heating: DegreesPerHour, cooling: DegreesPerHour, full_warm_up: Size }

pub fn Room.rates(self, outdoor: Celsius) -> Rates? {
  claim if result is some(rates) {
    rates.full_warm_up * rates.heating.units >= (@target_celsius.units - outdoor.units) * 60
      and rates.heating == @degrees_per_hour
  }

  claim result?.cooling == @cooling_degrees_per_hour

  Rates {
    heating: @degrees_per_hour,
    cooling: try @cooling_degrees_per_hour,
    full_warm_up: @warm_up_minutes(outdoor),
  }
}

// Returns how much of a gap has to be heated, to win back what the room loses in the rest of it.
pub fn Rates.rewarm_minutes(self, gap: Minute) -> Size {
  // This is enough, and a minute less wouldn't be.
  claim result * @heating.units >= (gap - result) * @cooling.units
  claim (result - 1) * @heating.units < (gap - result + 1) * @cooling.units
  claim result <= gap

  (gap * @cooling.units).ceil_div(@cooling.units + @heating.units)
}
