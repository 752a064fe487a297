// Shorthand that the tests share.
import time { Date }
import tzdata
import zone { Zone }
import ./calendar { Booking }
import ./hall { Hall, Room }
import ./period { Period }

pub fn london() -> Zone { tzdata.load("Europe/London") else panic("London has a zone") }
pub fn date(text: Str) -> Date { Date.parse(text) else panic("that's a date") }

// Reads a time in UTC, such as "2027-03-01 09:00".
pub fn utc(text: Str) -> Moment {
  time.parse("{text}:00Z") else panic("that's a date and a time")
}

// Reads a period such as "08:00-10:30".
pub fn at(text: Str) -> Period {
  (from, some(to)) = text.cut('-') else panic("a period has a dash")
  start = period.parse_minute(from) else panic("a period starts with a time")
  end = period.parse_minute(to) else panic("a period ends with a time")
  Period { start, end }
}

// Reads periods that have spaces between them.
pub fn all_at(text: Str) -> List<Period> { text.words().map(word => at(word)) }

// Generated periods are whole hours, so that they often touch, overlap and tie.
pub data DrawnPeriod { first: FirstHour, count: HourCount }
pub type FirstHour = Int where 0 <= it <= 21
pub type HourCount = Int where 1 <= it <= 3

pub fn DrawnPeriod.period(self) -> Period {
  Period { start: @first * 60, end: (@first + @count) * 60 }
}

// At 12 °C outdoors, Main takes an hour to warm up, and Annex takes half an hour.
pub fn sample_hall() -> Hall {
  Hall {
    time_zone: "Europe/London",
    rooms: [
      Room { name: "Main", target_celsius: 18, degrees_per_hour: 6 },
      Room { name: "Annex", target_celsius: 20, degrees_per_hour: 16 },
    ],
  }
}

// At 3 °C outdoors, a full warm-up takes five hours, and a shortened one a quarter of the gap.
pub fn warm_room() -> Room {
  Room { name: "Main", target_celsius: 18, degrees_per_hour: 3, cooling_degrees_per_hour: 1 }
}

// A booking on 2027-03-01, which is the date on a test's clock, or some days after it.
pub fn booking(hirer: Str, times: Str, room: Str = "Main", days_ahead: Int = 0) -> Booking {
  midnight = utc("2027-03-01 00:00") + 24h * days_ahead
  Period { start, end } = at(times)
  Booking {
    id: hirer.lower_ascii(),
    room,
    hirer,
    start: midnight + 1m * start,
    end: midnight + 1m * end,
  }
}
