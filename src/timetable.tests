import ./helpers { at }

fn sample() -> Timetable {
  Timetable {
    slots: [
      :frost(at("00:00-05:00")),
      :booked(at("08:00-12:00")),
      :empty,
      :override_on(at("14:00-15:00")),
      :override_off(at("20:00-22:00")),
    ],
  }
}

fn allows(index: Size, slot: Slot) -> Bool { sample().allows(Write { index, slot }) }

test "a free slot can be filled, and a booked one lengthened or emptied" {
  expect allows(2, :booked(at("12:00-14:00")))
  expect allows(1, :booked(at("05:00-13:00")))
  expect allows(1, :empty)
}

test "a write can't overlap any other slot, even by a minute" {
  clash = each("04:59-06:00", "11:59-13:00", "13:00-14:01", "19:00-23:00")
  expect not allows(2, :booked(at(clash)))
}

test "the caretaker's slots can't be replaced or forged, and there's no sixth slot" {
  expect not allows(Size(each(0, 3, 4, 5)), :empty)
  expect not allows(2, :override_on(at("16:00-17:00")))
}

test "only bookings and an override that's on heat the room" {
  expect sample().heats(each(8, 14) * 60)
  expect not sample().heats(each(0, 12, 20) * 60)
}

test "the caretaker's slots aren't left for bookings" {
  expect sample().capacity() == 2
  expect sample().booked_periods() == [at("08:00-12:00")]
  expect sample().protected_periods() == [at("00:00-05:00"), at("14:00-15:00"), at("20:00-22:00")]
}
