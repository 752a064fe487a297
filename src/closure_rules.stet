// What closing the hall does to a run. That no write books heat on a closed day is in main.stet.
part of room_day

// **A closed day is cleared,** past or to come, of all but the caretaker's periods.
pub proof fn an_update_clears_a_closed_day(
  hall: Hall,
  outdoor: Celsius,
  run: Run,
  day: RoomDay,
  found: Timetable,
  left: Timetable,
) {
  require from_bookings(hall, run.bookings, outdoor, run.dates, run.now).has(day)
  require hall.closed_dates.has(day.date), rewrite.is_finished(left, found, day.wanted(found))
  claim left.slots.size == found.slots.size
  claim every index, slot in found.slots {
    left.slots[index] == if slot is :booked(_) { Slot.empty } else { slot }
  }
}

// **A booking that lies wholly on closed days asks nothing of any day,** even an open one.
pub proof fn a_booking_on_closed_days_asks_for_nothing(
  hall: Hall,
  outdoor: Celsius,
  run: Run,
  day: RoomDay,
  booking: Booking,
) {
  require from_bookings(hall, run.bookings, outdoor, run.dates, run.now).has(day)
  require booking.start < booking.end
  require closure.lies_wholly_on(
    wall_clock.span(hall.zone(), booking.start, booking.end),
    hall.closed_dates,
  )
  claim every demand in day.demands + day.ended { demand.booking != booking }
}

// **No warm-up comes before a closed day that cuts it off from its booking.** A booking that asks
// anything of an earlier day has some of its own time before the closed one.
pub proof fn no_warm_up_is_cut_off(
  hall: Hall,
  outdoor: Celsius,
  run: Run,
  day: RoomDay,
  closed: Date,
) {
  require from_bookings(hall, run.bookings, outdoor, run.dates, run.now).has(day)
  require hall.closed_dates.has(closed), day.date < closed
  claim every demand in day.demands + day.ended {
    demand.booking.start < demand.booking.end
      and wall_clock.span(hall.zone(), demand.booking.start, demand.booking.end)
        .starts_before(closed)
  }
}
