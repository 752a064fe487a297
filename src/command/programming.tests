// An ordinary day: warming up, fitting the slots, and canceling.
import server/scenarios { Peers, run_command, wait }
import ../calendar { Booking }
import ../helpers { DrawnPeriod, booking, utc }
import ../main { with_hall }
import ../model { ModelDay }
import ../services { Services }
import ./fixtures { busy_day, busy_slots, heat }
import ./readings { is_heated_at }

with scenarios
with Peers = Services.new()

test "a busy day is squeezed into the slots, and a second run writes nothing" {
  with_hall(() => {
    Peers.set_bookings(busy_day())
    expect heat().exit_code == 0
    expect Peers.slots() == busy_slots

    wait(150m)
    expect heat().exit_code == 0
    expect Peers.writes == 3
  })
}

test "canceling one of two joined bookings leaves the other its heat" {
  with_hall(() => {
    Peers.set_bookings(busy_day())
    _ = heat()
    Peers.set_bookings(busy_day().map(each => Booking { ..each, canceled: each.hirer == "Yoga" }))
    expect heat().exit_code == 0
    expect Peers.slots() == ["booked 12:15-14:00", "booked 16:00-18:00", "booked 19:00-22:00"]
  })
}

test "canceling any booking takes no heat from the rest" (
  canceled: DrawnPeriod,
  kept: [DrawnPeriod; 4],
  frost: DrawnPeriod?,
  off: DrawnPeriod?,
) {
  with_hall(() => {
    Peers.set_slots([
      frost.map(held => "frost {held.period()}") else "empty",
      off.map(held => "override_off {held.period()}") else "empty",
      "empty",
    ])
    rest = kept.map(times => booking("Kept", "{times.period()}"))
    bookings = rest + [booking("Canceled", "{canceled.period()}")]
    Peers.set_bookings(bookings)
    expect heat().stderr == ""
    protected = [frost, off].filter_map(held => held?.period())
    day = ModelDay {
      midnight: utc("2027-03-01 00:00"),
      now: 9,
      warm_up: 1h,
      protected,
      capacity: 3 - protected.size,
      bookings,
    }

    heated = rest.flat_map(other => day.kept_hours(other)).filter(hour => is_heated_at(hour))

    Peers.set_bookings(rest)
    expect not heat().stdout.contains("FAILED")
    expect heated.all(hour => is_heated_at(hour))
  })
}

test "a cancellation at any hour takes no heat from what's left of the others" {
  with_hall(() => {
    // The overrides leave too few slots for the evening, until the morning's is free again.
    Peers.set_slots([
      each("empty", "override_off 11:00-11:30"),
      each("empty", "override_off 17:30-17:45"),
      "empty",
      "empty",
    ])
    Peers.set_bookings(busy_day())
    had_slots_for_all = not heat().stdout.contains("no slot is left")

    var rest = busy_day()
    _ = rest.remove(each(0..4))
    now = each(10, 12, 13, 17)
    asked = List.filled_by(24 - now, ahead => now + ahead).filter(hour => {
      rest.any(kept => kept.start - 1h <= utc("2027-03-01 00:00") + 1h * hour < kept.end)
    })

    heated = asked.filter(hour => is_heated_at(hour))
    if had_slots_for_all or now < 17 { expect not heated.is_empty() }

    wait(1h * (now - 9))
    Peers.set_bookings(rest)
    expect not heat().stdout.contains("FAILED")
    expect heated.all(hour => is_heated_at(hour))
  })
}

test "a frosty day's heat starts earlier" {
  with_hall(() => {
    Peers.set_bookings([booking("Choir", "20:00-22:00", days_ahead: 6)])
    expect run_command("hall.json --outdoor -2.5").exit_code == 0
    expect Peers.slots("Main 2027-03-07") == ["booked 16:35-22:00"]
  })
}

test "the last day has the warm-up of a booking that's just after it" {
  with_hall(() => {
    Peers.set_bookings([booking("Vigil", "00:45-02:00", days_ahead: 1)])
    expect heat().exit_code == 0
    expect Peers.slots() == ["booked 23:45-24:00"]
    expect Peers.writes == 1
  })
}

test "the calendar is read far enough ahead for whichever room is slowest that day" {
  with_hall(() => {
    Peers.set_bookings([booking("Vigil", "00:07-02:00", room: "Annex", days_ahead: 1)])
    expect run_command("hall.json --outdoor 18 --days 1").exit_code == 0
    expect Peers.slots("Annex 2027-03-01") == ["booked 23:59-24:00"]
  })
}

test "the frost period and an override stay, with bookings or without" {
  with_hall(() => {
    Peers.set_slots(["frost 00:00-05:00", "empty", "override_on 15:00-17:30", "empty"])
    Peers.set_bookings(busy_day())
    expect heat().exit_code == 0
    expect Peers.slots() == [
      "frost 00:00-05:00",
      "booked 10:00-14:00",
      "override_on 15:00-17:30",
      "booked 17:30-22:00",
    ]

    Peers.set_bookings([])
    expect heat().exit_code == 0
    expect Peers.slots() == ["frost 00:00-05:00", "override_on 15:00-17:30"]
  })
}
