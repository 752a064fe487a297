import ./helpers { DrawnPeriod, all_at, at }
import ./plan

fn booked(text: Str) -> Slot { :booked(at(text)) }

// Lists the writes, each as its slot's index and new period.
fn writes(slots: List<Slot>, wanted: Str) -> Text {
  var current = Timetable { slots }, made = List<Text>()
  while next_write(current, all_at(wanted)) is some(write) {
    made.push("{write.index}={write.slot.period().map(period => "{period}") else "empty"}")
    current = current.after(write)
  }

  made.join(" ")
}

test "a day that's already right isn't written, whatever the order of its slots" {
  expect writes([booked("18:00-20:00"), :empty, booked("08:00-10:00")], "08:00-10:00 18:00-20:00")
    == ""
}

test "a canceled booking's slot is emptied, or reused in one write" {
  slots: List<Slot> = [:empty, booked("08:00-10:00"), booked("18:00-20:00")]
  expect writes(slots, "18:00-20:00") == "1=empty"
  expect writes(slots, "12:00-13:00 18:00-20:00") == "1=12:00-13:00"
}

test "a period that changes length stays in its slot, so its heat is never out" {
  expect writes(
    [:empty, booked("18:00-20:00"), booked("08:00-10:00")],
    "05:00-06:00 07:30-10:00 17:30-20:00",
  ) == "1=17:30-20:00 2=07:30-10:00 0=05:00-06:00"
}

test "a split makes room first, and puts the heat back with the very next write" {
  expect writes([booked("08:00-14:00"), booked("18:00-20:00")], "08:00-11:00 12:00-14:00")
    == "1=empty 0=08:00-11:00 1=12:00-14:00"
}

test "a join takes out the shorter period" {
  expect writes([booked("08:00-09:00"), booked("10:00-14:00")], "08:00-14:00 18:00-20:00")
    == "0=18:00-20:00 1=08:00-14:00"
}

test "slots that were found overlapping are mended" {
  expect writes([booked("08:00-10:00"), booked("08:00-10:00")], "08:00-10:00") == "1=empty"
  expect writes([booked("08:00-12:00"), :override_off(at("10:00-13:00"))], "08:00-10:00")
    == "0=08:00-10:00"
}

test "from any timetable, the update ends, and writes no slot more than twice" (
  found: List<(DrawnPeriod, Bool)?>,
  needed: List<DrawnPeriod>,
) {
  var current = Timetable { slots: [] }
  for entry in found {
    current.slots.push(match entry {
      none => :empty
      some((hours, true)) => :frost(hours.period())
      some((hours, false)) => :booked(hours.period())
    })
  }

  needs = needed.map(hours => hours.period())
  wanted = plan.periods(needs, current.protected_periods(), current.capacity())
  var counts = List.filled(found.size, 0)
  while next_write(current, wanted) is some(write) {
    counts[write.index] += 1
    expect counts[write.index] <= 2
    current = current.after(write)
  }

  expect current.booked_periods().sorted_by(period => period.start) == wanted
}

fn hours_lost(before: Timetable, wanted: [Period], write: Write) -> Int {
  List.filled_by(24, hour => hour * 60).count(minute => {
    wanted.any(period => period.has(minute))
      and before.heats(minute)
      and not before.after(write).heats(minute)
  })
}

test "between any two plans, no write loses more heat than another safe step would" (
  earlier: [DrawnPeriod; 6],
  later: [DrawnPeriod; 6],
) {
  held = plan.periods(earlier.map(hours => hours.period()), [], 4)
  wanted = plan.periods(later.map(hours => hours.period()), [], 4)
  var current = Timetable { slots: held.map(period => Slot.booked(period)) }
  current.slots.grow_to(4, :empty)
  while next_write(current, wanted) is some(write) {
    missing = wanted.map(period => Slot.booked(period)).filter(slot => not current.slots.has(slot))
    for index, replaced in current.slots {
      if replaced is :booked(period) and wanted.has(period) { continue }
      for slot in missing + [:empty] {
        other = Write { index, slot }
        if slot != replaced and current.allows(other) {
          expect hours_lost(current, wanted, write) <= hours_lost(current, wanted, other)
        }
      }
    }

    current = current.after(write)
  }
}
