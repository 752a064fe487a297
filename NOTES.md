# Notes

## Open questions
None.

## Rules that must always hold
1. A day never uses more slots than the controller has.
2. Slots never overlap, even partway through an update.
3. Canceling one booking never removes another's heat, once the update has finished. Warm-up that a booking has given up on a short day isn't its heat.
4. The frost setting and the caretaker's overrides are always left in place.
5. Every booking is heated from the start of its warm-up to its end, or the report says that it isn't.
6. An empty room is heated only to warm it up or to save a slot, and then across the shortest gaps.
7. Partway through an update, only a period that's being split or joined loses planned heat. An update that's cut off there exits with 3, and lists that day's bookings.
8. Each minute of booked heat that's still to come is counted exactly once, for a hirer or as a joined gap.
9. No slot goes on warm-up alone while a booking in that room goes cold that day, during its own time, for want of a slot.

## Other rules
- The caretaker's periods cut a room's day into stretches, and each stretch that needs heat takes a slot. The day is *short* if more of them need heat, for bookings and their whole warm-ups, than it has slots for bookings.
- On a short day, a booking gives up the part of its warm-up that lies in a stretch holding none of its own time, which is from its start to its end. So does a later day's booking. It's given up even if a slot is then left over, or that stretch is heated for someone else. The report and the hours still go by the whole warm-up.
- If there are still too few slots, the earliest stretches are served first. So a new booking early in a short day can take a later booking's slot, which is reported.
- A room is taken to start each warm-up at the outdoor temperature, and one temperature serves for all the days. There's no warm-up if it's at or above the target, but the booking itself is still heated.
- Temperatures are from -60 to 55 °C, and rates from 0.01 to 100 degrees an hour, with at most two decimal places.
- Of two equal gaps, the earlier is joined. A joined period is split again when a slot comes free.
- An override that's on counts as heat for a booking. A frost period or an override that's off doesn't, and the booking is heated around it and reported.
- Every `booked` slot on the days being programmed belongs to this program, and is emptied if no booking asks for it.
- A booking that has ended gives up its slot and isn't reported. Hours are a forecast from now on, and aren't a bill, so a booking that's under way has only what's left of its heat.
- No new heat is asked for in the past. A warm-up that started late is reported until its booking begins, looking back no further than midnight or the start of the caretaker's latest period.
- A hirer's hours are the heated minutes of their bookings and warm-ups, counted for each room. A minute that several bookings ask for goes to the one that starts first, and then to the lower id. Joined gaps are listed apart, and go to no hirer.
- Warm-ups are measured in real time, but hours are counted on the controller's clock, so heat that runs through a clock change can be counted up to an hour out. A booking's own time runs from the earliest reading that the clock shows during it to the latest.
- Rooms and hirers are matched without regard to case or outer spaces.
- A booking for an unknown room, or one that doesn't end after it starts, is reported, and the others are still heated.
- If any of the calendar's reply can't be read, nothing is changed. If one of a day's slots can't be read, that day is left alone.
- A day is tried six times, or once after a 401, 403 or 404. A `Retry-After` is obeyed, but one that would take the day past two minutes fails it. Both limits start again after each confirmed write, up to two writes for each slot.
- A day that fails doesn't stop the others, except that a room's remaining days are left untried once two of them in a row have had no answer.
- Ctrl-C, SIGTERM and SIGHUP wait for the day that's being written to be finished.
- If two runs overlap with different temperatures, the one that writes last decides, until the next run.
- A run in which a day failed doesn't read the calendar again. One that can't read it again, or finds it changed for the third time, prints no report. All of these exit with 3.
