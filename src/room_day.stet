// What the bookings ask of one room on one date, and the periods that give it to them.
//
// demands.stet makes the days from the bookings. wanted.stet chooses a day's periods, with the help
// of short_day.stet, or of warmth.stet and past_heat.stet. The other parts hold only proofs.
import time { Date }
import zone { Zone }
import ./calendar { Booking }
import ./closure { ClosedDays }
import ./hall { Celsius, Hall, Rates, Room }
import ./period { Minute, Period, minutes_per_day }
import ./plan { covers }
import ./rewrite
import ./timetable { Slot, Timetable }
import ./wall_clock { Span }

part demands, wanted, short_day, warmth, past_heat
part demand_rules, wanted_rules, cancellation, closure_rules, warmth_rules, temperature

// `period` is the part of the booking and its warm-up that falls on the day. `own_time` leaves out
// the warm-up, so it's none for a later day's booking. Only `RoomDay.shortened` shortens a warm-up.
pub data Demand {
  booking: Booking,
  period: Period,
  own_time: Period?,
  has_begun: Bool,
  is_shortened: Bool = false,
}

// `now` is the first minute that isn't over, so it's 0 on any day but today. The demands are in the
// order in which their bookings start. Those of bookings that have ended are kept apart, since they
// aren't reported. `rates` is none if the room has no cooling rate, or the clocks change that day.
// A closed day gets no heat, but has demands so that the report can say who goes without.
pub data RoomDay {
  room: Text,
  date: Date,
  now: Minute,
  demands: List<Demand>,
  ended: List<Demand> = [],
  rates: Rates? = none,
  is_closed: Bool = false,
}
