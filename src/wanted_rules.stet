// The promise that follows from the claims in wanted.stet. Canceling is in cancellation.stet.
part of room_day

pub spec fn asks_for(day: RoomDay, minute: Int) -> Bool {
  any demand in day.demands { demand.period.start <= minute < demand.period.end }
}

// **Nobody goes cold for want of a slot** while bookings have more slots than the caretaker does.
pub proof fn an_update_heats_every_booking(
  day: RoomDay,
  found: Timetable,
  left: Timetable,
  minute: Int,
) {
  require not day.is_closed
  require not day.keeps_warmth(found), found.capacity() > found.protected_periods().size
  require minute >= day.now, asks_for(day, minute), not covers(found.protected_periods(), minute)
  require rewrite.is_finished(left, found, day.wanted(found))
  claim left.heats(minute)

  plan.enough_slots_heat_every_need(
    day.needs(found),
    found.protected_periods(),
    found.capacity(),
    minute,
  )
  prove covers(day.wanted_from_cold(found), minute)
}
