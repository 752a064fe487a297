# Notes

## Open questions
- **Who goes cold when the slots can't reach everyone?** A period can't be joined across a frost period or an override, so there can be too few slots even after joining. The earliest part of the day is served first. Serving the busiest part would let one cancellation take away another booking's heat. But on such a day, a new booking or a longer warm-up early in the day can take the slot of a later booking, which is then reported. The last slot can even go to a few minutes of warm-up before an override, and leave the booking itself cold.

## Rules that must always hold
1. A day never uses more slots than the controller has.
2. Slots never overlap, even partway through an update.
3. Canceling one booking never removes another's heat, once the update has finished.
4. The frost setting and the caretaker's overrides are always left in place.
5. Every booking is heated from the start of its warm-up to its end, or the report says that it isn't.
6. An empty room is heated only to warm it up or to save a slot, and then across the shortest gaps.
7. Partway through an update, only a period that's being split or joined loses planned heat. An update that's cut off there exits with 3, and lists that day's bookings.
8. Each minute of booked heat that's still to come is counted exactly once, for a hirer or as a joined gap.

## Other rules
- A room is taken to start each warm-up at the outdoor temperature, and one temperature serves for all the days. There's no warm-up if it's at or above the target, but the booking itself is still heated.
- Temperatures are from -60 to 55 °C, and rates from 0.01 to 100 degrees an hour, with at most two decimal places.
- Of two equal gaps, the earlier is joined. A joined period is split again when a slot comes free.
- An override that's on counts as heat for a booking. A frost period or an override that's off doesn't, and the booking is heated around it and reported.
- Every `booked` slot on the days being programmed belongs to this program, and is emptied if no booking asks for it.
- A booking that has ended gives up its slot and isn't reported. Hours are a forecast from now on, and aren't a bill, so a booking that's under way has only what's left of its heat.
- No new heat is asked for in the past. A warm-up that started late is reported until its booking begins, looking back no further than midnight or the start of the caretaker's latest period.
- A hirer's hours are the heated minutes of their bookings and warm-ups, counted for each room. A minute that several bookings ask for goes to the one that starts first, and then to the lower id. Joined gaps are listed apart, and go to no hirer.
- Warm-ups are measured in real time, but hours are counted on the controller's clock, so heat that runs through a clock change can be counted up to an hour out.
- Rooms and hirers are matched without regard to case or outer spaces.
- A booking for an unknown room, or one that doesn't end after it starts, is reported, and the others are still heated.
- If any of the calendar's reply can't be read, nothing is changed. If one of a day's slots can't be read, that day is left alone.
- A day is tried six times, or once after a 401, 403 or 404. A `Retry-After` is obeyed, but one that would take the day past two minutes fails it. Both limits start again after each confirmed write, up to two writes for each slot.
- A day that fails doesn't stop the others, except that a room's remaining days are left untried once two of them in a row have had no answer.
- Ctrl-C, SIGTERM and SIGHUP wait for the day that's being written to be finished.
- If two runs overlap with different temperatures, the one that writes last decides, until the next run.
- A run in which a day failed doesn't read the calendar again. One that can't read it again, or finds it changed for the third time, prints no report. All of these exit with 3.
