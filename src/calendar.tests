import error
import ./helpers { booking, utc }

fn entry(id: Str, start: Str, end: Str, canceled: Bool = false) -> Text {
  json.encode(Booking {
    id,
    room: "Main",
    hirer: "Yoga",
    start: utc("2027-03-01 {start}"),
    end: utc("2027-03-01 {end}"),
    canceled,
  })
}

fn listing(entries: [Text]) -> Text { `{"bookings": [` + entries.join(",") + "]}" }

// Returns the ids of the bookings from 09:00 to 21:00, if the calendar replies with this body.
fn ids_in(body: Str) -> List<Text> {
  calendar = Calendar { api: web.Client { site: web.site("https://calendar.example") } }
  with Http = web.FakeHttp { replies: [web.reply(200, body)] } {
    calendar.bookings(utc("2027-03-01 09:00"), utc("2027-03-01 21:00")).map(booking => booking.id)
  }
}

test "bookings are put in order, without those that are canceled, over or too far ahead" {
  body = listing([
    entry("late", "20:00", "23:00"),
    entry("over", "07:00", "09:00"),
    entry("tie-b", "12:00", "13:00"),
    entry("tie-a", "12:00", "14:00"),
    entry("canceled", "10:00", "11:00", canceled: true),
    entry("backward", "19:00", "01:00"),
    entry("begun", "08:00", "10:00"),
    entry("ahead", "21:00", "22:00"),
  ])
  expect ids_in(body) == ["begun", "tie-a", "tie-b", "backward", "late"]
}

test "a calendar that only lists its bookings in another order hasn't changed" {
  (from, to) = (utc("2027-03-01 09:00"), utc("2027-03-01 21:00"))
  wedding = ["Main", "Annex"].map(room => booking("Wedding", "12:00-20:00", room))
  expect Listing { bookings: wedding }.standing(from, to)
    == Listing { bookings: wedding.reversed() }.standing(from, to)
}

test "a reply that can't be read in full is never taken for fewer bookings" {
  good = listing([entry("a", "10:00", "11:00")])
  expect ids_in(each(`{}`, `{"bookings": null}`, "<html>", "")) fails error.Error { .. }
  expect ids_in(good[..good.size - 2]) fails error.Error { .. }
  expect ids_in(good.replace("Z", "")) fails error.Error { .. }
}
