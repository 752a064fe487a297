// The booking calendar's API, which is only read.
import json { Json }
import settings
import web

pub type Calendar { api: web.Client }

pub data Booking {
  id: Text,
  room: Text,
  hirer: Text,
  start: Moment,
  end: Moment,
  canceled: Bool = false,
}

pub Booking is Json

// `bookings` has no default, so that a reply that lacks it can't pass for an empty calendar.
data Listing is Json { bookings: List<Booking> }

pub fn from_settings() -> Calendar {
  url = settings.url("CALENDAR_URL") else fail settings.invalid("CALENDAR_URL", "must be set")
  auth = if settings.has("CALENDAR_TOKEN") {
    some(web.bearer_from_env("CALENDAR_TOKEN", url))
  } else {
    none
  }

  Calendar { api: web.Client { site: web.site(url), auth, retry: web.Retry { max_attempts: 3 } } }
}

// Returns the bookings that stand and aren't over by `from`, earliest first. One unreadable entry
// fails the whole call, since skipping it would take its heat away as if it had been canceled.
pub fn Calendar.bookings(self, from: Moment, to: Moment) -> List<Booking> {
  claim if succeeds {
    last web.Client.get_json<Listing>(_, _) returned reply and result == reply.standing(from, to)
  }

  @list(from, to)
}

// Returns `known`, with the bookings that start before `to` as the calendar has them now.
pub fn Calendar.refreshed(self, known: [Booking], from: Moment, to: Moment) -> List<Booking> {
  claim if succeeds {
    last web.Client.get_json<Listing>(_, _) returned reply
      and result == reply.standing(from, to) + known.filter(booking => booking.start >= to)
  }

  @list(from, to) + known.filter(booking => booking.start >= to)
}

fn Calendar.list(self, from: Moment, to: Moment) -> List<Booking> {
  @api.get_json<Listing>("/bookings?from={from}&to={to}").standing(from, to)
}

fn Listing.standing(self, from: Moment, to: Moment) -> List<Booking> {
  // A booking that stands is never dropped, whichever others are canceled.
  claim every booking in @bookings {
    if not booking.canceled
        and (booking.end > from or booking.start > from)
        and booking.start < to {
      result.has(booking)
    }
  }

  claim every booking in result { @bookings.has(booking) and not booking.canceled }
  claim every j in 0..result.size {
    every i in 0..j { result[i].start <= result[j].start }
  }

  @bookings
    .filter(booking => not booking.canceled and booking.is_within(from, to))
    .sorted_by(booking => (booking.start, booking.id[..], booking.room[..]))
}

fn Booking.is_within(self, from: Moment, to: Moment) -> Bool {
  not @has_ended(from) and @start < to
}

// A booking whose times are the wrong way round lasts until the later, so that it can be reported.
pub fn Booking.has_ended(self, now: Moment) -> Bool {
  claim result == (@start <= now and @end <= now)

  max(@start, @end) <= now
}
