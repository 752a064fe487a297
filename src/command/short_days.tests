// Days on which more stretches need heat than there are slots. The room here warms at 5 degrees an
// hour, so a warm-up takes three hours.
import server/scenarios { Peers, run_command }
import ../calendar { Booking }
import ../helpers { DrawnPeriod, at, booking, utc }
import ../main { with_hall }
import ../model { ModelDay }
import ../services { Services }
import ./fixtures {
  choir_at, main_tomorrow, plan_two_days, set_up_tomorrow, tomorrow, use_one_room,
  wait_until_tomorrow,
}
import ./readings { Summary, booked_tomorrow, is_heated_at, summary }

with scenarios
with Peers = Services.new()

const three_slots: List<Text> = ["frost 00:00-05:00", "override_on 17:00-18:00", "empty"]

const choir_alone = Summary {
  booked: ["18:00-21:00"],
  hours: ["Choir 4h 00m"],
  cold: ["choir 16:30-17:00: no slot is left"],
  exit_code: 1,
}

const choir_in_full = Summary {
  booked: ["16:30-17:00", "18:00-21:00"],
  hours: ["Choir 4h 30m"],
  exit_code: 0,
}

test "the last slot goes to the class, and not to its warm-up before an override" {
  with_hall(() => {
    use_one_room(heating: 5)
    set_up_tomorrow(three_slots, [choir_at("19:30")])
    preview = run_command("{plan_two_days} --dry-run")
    expect preview.exit_code == 1 and Peers.writes == 0

    run = run_command(plan_two_days)
    expect summary(run) == choir_alone
    expect preview.stdout == "This is a dry run. Nothing was changed.\n\n{run.stdout}"
    expect run_command(plan_two_days) == run and Peers.writes == 1
  })
}

test "with one more slot, the day isn't short, and the whole warm-up is heated" {
  with_hall(() => {
    use_one_room(heating: 5)
    set_up_tomorrow(three_slots + ["empty"], [choir_at("19:30")])
    expect summary(run_command(plan_two_days)) == choir_in_full
  })
}

test "a warm-up that's under way gives its slot to the class" {
  with_hall(() => {
    use_one_room(heating: 5)
    set_up_tomorrow(three_slots[..2] + ["booked 16:30-17:00"], [choir_at("19:30")])
    wait_until_tomorrow("16:45")
    expect summary(run_command(plan_two_days)) == Summary {
      ..choir_alone,
      cold: ["choir 16:30-16:45: too late to warm up", "choir 16:45-17:00: no slot is left"],
    }
  })
}

test "an earlier class has the last slot until it's over, and heats nobody else's warm-up" {
  with_hall(() => {
    use_one_room(heating: 5)
    set_up_tomorrow(three_slots, [tomorrow("Yoga", "09:00-10:00"), choir_at("19:30")])
    expect summary(run_command(plan_two_days)) == Summary {
      booked: ["06:00-10:00"],
      hours: ["Choir 1h 00m", "Yoga 4h 00m"],
      cold: ["choir 16:30-17:00: no slot is left", "choir 18:00-21:00: no slot is left"],
      exit_code: 1,
    }

    wait_until_tomorrow("10:30")
    expect summary(run_command(plan_two_days)) == choir_alone
  })
}

test "two classes each give up some warm-up, until a cancellation leaves enough slots" {
  with_hall(() => {
    slots: [Str] = ["override_off 12:00-13:00", "override_on 17:00-18:00", "empty", "empty"]
    use_one_room(heating: 5)
    set_up_tomorrow(slots, [tomorrow("Tea dance", "14:00-15:00"), choir_at("19:30")])
    expect summary(run_command(plan_two_days)) == Summary {
      booked: ["13:00-15:00", "18:00-21:00"],
      hours: ["Choir 4h 00m", "Tea dance 2h 00m"],
      cold: [
        "tea dance 11:00-12:00: no slot is left",
        "tea dance 12:00-13:00: the caretaker's override",
        "choir 16:30-17:00: no slot is left",
      ],
      exit_code: 1,
    }

    Peers.set_bookings([choir_at("19:30")])
    expect summary(run_command(plan_two_days)) == choir_in_full
  })
}

test "a booking with its own time in two stretches is heated in the earlier" {
  with_hall(() => {
    use_one_room(heating: 5)
    set_up_tomorrow(three_slots, [tomorrow("Fair", "15:00-20:00")])
    expect summary(run_command(plan_two_days)) == Summary {
      booked: ["12:00-17:00"],
      hours: ["Fair 6h 00m"],
      cold: ["fair 18:00-20:00: no slot is left"],
      exit_code: 1,
    }
  })
}

test "the warm-up before a frost period is given up too" {
  with_hall(() => {
    use_one_room(heating: 5)
    set_up_tomorrow(["frost 03:00-05:00", "empty"], [tomorrow("Yoga", "05:30-06:30")])
    expect summary(run_command(plan_two_days)) == Summary {
      booked: ["05:00-06:30"],
      hours: ["Yoga 1h 30m"],
      cold: ["yoga 02:30-03:00: no slot is left", "yoga 03:00-05:00: a frost period"],
      exit_code: 1,
    }
  })
}

test "no slot goes on warm-up alone while a booking goes cold for want of one" (
  drawn: [DrawnPeriod; 2],
  frost: DrawnPeriod,
  on: DrawnPeriod,
  has_vigil: Bool,
) {
  with_hall(() => {
    var bookings: List<Booking> = drawn.map(times => tomorrow("Class", "{times.period()}"))
    if has_vigil {
      bookings.push(booking("Vigil", "01:00-02:00", days_ahead: 2))
    }

    var slots: List<Text> = ["frost {frost.period()}", "override_on {on.period()}"]
    slots.grow_by(each(1, 2), "empty")
    use_one_room(heating: 5)
    set_up_tomorrow(slots, bookings)
    expect run_command(plan_two_days).stderr == ""

    booked = booked_tomorrow().map(times => at(times))
    taken = booked + [frost.period(), on.period()]
    own_times = drawn.map(times => times.period())
    for minute in 0..24 * 60 by 60 {
      if own_times.any(own => own.has(minute)) and not taken.any(held => held.has(minute)) {
        expect booked.all(held => own_times.any(own => own.overlaps(held)))
      }
    }
  })
}

type HoursPassed = Int where 0 <= it <= 20

test "neither a cancellation nor the passing of time takes heat that a booking had kept" (
  drawn: [DrawnPeriod; 3],
  frost: DrawnPeriod,
  off: DrawnPeriod,
  passed: HoursPassed,
) {
  with_hall(() => {
    bookings: List<Booking> = drawn.map(times => tomorrow("Class", "{times.period()}"))
    capacity = each(1, 2)
    var slots: List<Text> = ["frost {frost.period()}", "override_off {off.period()}"]
    slots.grow_by(capacity, "empty")
    use_one_room(heating: 5)
    set_up_tomorrow(slots, bookings)
    expect run_command(plan_two_days).exit_code <= 1

    day = ModelDay {
      midnight: utc("2027-03-02 00:00"),
      now: 0,
      warm_up: 3h,
      protected: [frost.period(), off.period()],
      capacity,
      bookings,
    }

    rest = bookings[each(0, 1)..]
    heated = rest
      .flat_map(other => day.kept_hours(other))
      .filter(hour => hour >= passed and is_heated_at(hour, main_tomorrow))

    wait_until_tomorrow("{passed.zero_pad(2)}:00")
    Peers.set_bookings(rest)
    expect run_command(plan_two_days).exit_code <= 1
    expect heated.all(hour => is_heated_at(hour, main_tomorrow))
  })
}
