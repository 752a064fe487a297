// Who gets heat on a *short* day, when more stretches need it than there are slots for bookings.
part of room_day

pub spec fn Demand.is_own_time(self, minute: Int) -> Bool {
  @own_time is some(own) and own.start <= minute < own.end
}

// **No slot goes on warm-up alone while a booking goes cold for want of one.** If an update leaves
// any minute of a booking cold, and the caretaker hasn't taken that minute, then each booked slot
// heats some booking's own time. The calendar has left out the bookings that are over.
pub proof fn no_slot_goes_on_warm_up_alone(
  day: RoomDay,
  found: Timetable,
  left: Timetable,
  cold: Int,
  heated: Period,
) {
  require every demand in day.demands {
    if demand.own_time is some(own) { own.end > day.now }
  }

  require rewrite.is_finished(left, found, day.wanted(found)), left.slots.has(:booked(heated))
  require cold >= day.now, asks_for(day, cold)
  require not left.heats(cold), not covers(found.protected_periods(), cold)
  claim any demand in day.demands { demand.own_time is some(own) and own.overlaps(heated) }
}
