# Notes

A booking's *own time* is from its start to its end. The caretaker's periods cut the rest of a room's day into *stretches*. An *update* rewrites one room's slots for one day.

## Rules that must always hold
1. A day never uses more slots than the controller has.
2. Slots never overlap, even partway through an update.
3. Canceling one booking never removes another's heat, from one finished run to a later one. It can lengthen another's warm-up, and never shortens one. Warm-up that a booking has given up on a short day isn't its heat.
4. The frost setting and the caretaker's overrides are always left in place, even on a closed day.
5. Every booking is heated from the start of its warm-up to its end, or the report says that it isn't. Heat that rule 13 rules out doesn't count.
6. An empty room is heated only to warm it up or to save a slot, and then across the shortest gaps.
7. Partway through an update, only a period that's being split or joined loses planned heat. An update that's cut off there exits with 3, and lists that day's bookings.
8. Each minute of booked heat that's still to come is counted exactly once, for a hirer or as a joined gap.
9. No slot goes on warm-up alone while a booking in that room goes cold that day, during its own time, for want of a slot.
10. A shortened warm-up never leaves anyone cold: a room that warms and cools at its two rates is at its target when that booking starts, or the booking is listed.
11. Once the update of a day that keeps warmth has finished, a later run writes nothing to that day if only the time has changed.
12. The command never books heat on a closed day.
13. A booking that lies wholly on closed days gets no heat. Nor does warm-up that a closed day *cuts off*, which is all that comes before that day, if the booking's own time starts on it or later. The closed days needn't be among those being programmed. If a warm-up would fall on two closed days, only the later is listed.
14. With the same hall and temperature, a held-up run that exits with 0 or 1 has undone nothing of a later run's that a fresh run would keep.
15. No minute in a frost period or an override that's off ever counts as heat for a booking, whatever overlaps it. The booking is heated around that time, and listed for it. Until the booking begins, that includes such minutes earlier today. Elsewhere an override that's on does count, even on a closed day.

## Other rules

### Short days
- Each stretch that needs heat takes a slot. The day is *short* if more of them need heat, for bookings and their whole warm-ups, than it has slots for bookings.
- On a short day, a booking gives up the part of its warm-up that lies in a stretch holding none of its own time. So does a later day's booking. It's given up even if that stretch is heated for someone else. The report and the hours still go by the whole warm-up.
- If there are still too few slots, the earliest stretches are served first. So a new booking early in a short day can take a later booking's slot, which is reported.

### Planning
- One outdoor temperature serves for all the days. There's no warm-up if it's at or above the target, but the booking itself is still heated.
- Temperatures are from -60 to 55 °C, and rates from 0.01 to 100 degrees an hour, with at most two decimal places.
- Of two equal gaps, the earlier is joined. A joined period is split again when a slot comes free.
- Every `booked` slot on the days being programmed belongs to this program, and is emptied if no booking asks for it and it holds no past heat that's kept.
- A booking that has ended isn't reported, and gives up its slot unless the day keeps warmth.
- No new heat is booked in the past, which is before the present minute. So a write that's held up can show heat for the minutes that it waited.
- Warm-ups are measured in real time. When the clocks change, a booking's own time runs from the earliest reading that the clock shows during it to the latest.
- Rooms and hirers are matched without regard to case or outer spaces.
- A booking with an unknown room or no duration doesn't stop the others from being heated.

### The report
- Until a booking begins, a shortened warm-up is judged from its start, for rule 10. A full one is judged from midnight or the start of the caretaker's latest period, even on a day that keeps warmth.
- If two of the caretaker's periods have the heat off at once, the one in the earlier slot is given as the reason.
- A dry run judges each day by the slots that an update would end with.
- A hirer's hours are counted for each room. A minute that several bookings ask for goes to the one that starts first, and then to the lower id.

### Failures
- If any of the calendar's first reply can't be read, nothing is changed. If one of a day's slots can't be read, that day is left alone.
- One plan takes at most two writes for each slot. A write fails unless the controller's reply shows exactly that change.
- A day is tried six times, or once after a 401, 403 or 404. A `Retry-After` is obeyed, but one that would take the day past two minutes fails it. Time spent on the calendar doesn't count. Both limits start again after each confirmed write, up to two writes for each slot.
- A day that fails doesn't stop the others, except that a room's remaining days are left untried once two of them in a row have had no answer.
- SIGTERM and SIGHUP act as Ctrl-C does. The days that haven't been begun are reported as not tried.

### Runs that are held up
- The *present minute* is the one in which a day is planned, which in a real run is after its slots have been read. If time passes during its writes, the day is planned again. That never fails a run.
- A day that ends during a run is left alone from then on, and has no periods, hours or bookings in the report. The run doesn't take on another in its place.
- Before it writes to today or tomorrow, a run reads the calendar again as far as that day, and plans by that. Any change counts as the calendar having changed. Later days are put right when the run starts over.
- If that read fails, the run goes on with the bookings that it has. If they then turn out to have changed, it starts over, but prints no report and exits with 3.
- Rule 14 is about what a later run wrote. If that run wrote nothing to a day, it can't stop writes that were already planned. They're put right afterward, apart from heat that's past by then.
- A run in which a day failed doesn't read the calendar after its writes. One that can't read it then, or finds it changed for the third time, prints no report. All of these exit with 3.

### Closed days
- A booking lies wholly on closed days if its own time does, so its warm-up doesn't count, and nor does a day that begins just as it ends.
- What a booking lacks on a closed day is listed with `the hall is closed`, even during a frost period or an override that's off.
- A closed day is named on the `Closed:` line even if it couldn't be cleared, which exits with 3.

### Days that keep warmth
- To keep warmth, a day needs a slot for bookings for each of its stretches, whether or not they need heat.
- A booking *leaves the room warm* if the warm-up that it gets begins that day, and every minute that day of both is heated. Outside frost periods and overrides that are off, any minute to come is, and a past one is if a booked slot or an override that's on shows it.
- A booking's warm-up is shortened by the latest end among those that start in an earlier minute and leave the room warm, ended or not. It's the full one if there are none, or if the shortened one would overlap a frost period or an override that's off. Other heat shortens nothing.
- Joining, the hours and the uncovered list go by the warm-up that a booking gets.
- A booked period keeps all its past minutes if any of them lies in the own time or full warm-up of a booking that stands, ended or not. Otherwise they go. If the caretaker has set a period across it, each part that's left is judged by itself, for rules 2 and 11.
- A gap that began before the present minute can't be joined.
- If what's to come can't then fit, every booked period that ended before the present minute is emptied, and the day is planned and reported without them. One that ends at 10:00 stays during the minute 10:00. Each attempt at a day decides this afresh, from the slots that it finds.
- In a split or a join, past heat stays in its slot, and it's the other part that's briefly out.
- A booking that ended partway through the present minute still has that minute heated, which counts as a joined gap.
