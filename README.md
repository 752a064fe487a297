# Village Hall Heating

`hall-heating` programs a hall's heating from its bookings. It reads an HTTP calendar, starts each room's heat early enough to warm it up, and joins the periods with the shortest gaps until each day fits the controller's slots. It rewrites the slots one at a time, and reports each hirer's heating hours to come and any booking left uncovered.

A period can't be joined across a frost period or an override, so a day can be *short* of slots even after joining. A booking then gives up any warm-up that those periods cut off from it, and the report says so. [NOTES.md](NOTES.md) has the exact rule.

## Running it

Build it, and try it against a stand-in calendar and controller:

    stet build
    python3 demo/services.py tmp/main demo/hall.json --outdoor 3

For a real hall, describe its time zone and rooms as [demo/hall.json](demo/hall.json) does, set `CALENDAR_URL` and `CONTROLLER_URL`, and leave out `python3 demo/services.py`. If `CALENDAR_TOKEN` or `CONTROLLER_TOKEN` is set, it's sent to that service as a bearer token, which needs an https or loopback address.

| Option | Meaning |
|-|-|
| `--outdoor CELSIUS` | The outdoor temperature. A full warm-up takes (`target_celsius` − outdoor) ÷ `degrees_per_hour`, rounded up to a minute. |
| `--days N` | How many days to program, starting today. The default is 7, and the most is 366. |
| `--dry-run` | Print the report, but change nothing. |

Only slots that need to change are written, so it can be run as often as you like. Runs may overlap: a run reads the calendar again before it writes to today or tomorrow, and goes by the time then. After writing, it reads the calendar once more, and starts over if the bookings have changed.

**Give `--outdoor` one figure all day, such as the forecast low.** In a room that keeps its warmth, a colder figure makes the morning's warm-up count as too short, so the next booking is warmed up from cold. Going from 3 to 2.9 in the afternoon can add over two hours of heat.

| Exit code | Meaning |
|-|-|
| 0 | Every booking is covered. |
| 1 | The controller is up to date, but some booking is uncovered. |
| 2 | An option, a setting or the hall's file is wrong. Nothing was changed. |
| 3 | A service failed, the calendar kept changing, the run was interrupted, or the report was lost. **Run it again,** since a half-written day may be missing some heat. |

**A last-minute booking during an override can get a short warm-up and exit code 0.** The slots don't show what happened before midnight, or before the caretaker's latest period began, so that time is taken as heated when a late warm-up is judged, apart from today's frost periods and overrides that are off. A shortened warm-up is judged from its start.

**No minute in a frost period or an override that's off counts as heated,** in the list or the hours, even if an override that's on overlaps it. The slots can't say which period wins, so this can warn needlessly, on a controller that lets the override that's on win.

## Days when the hall is closed

The hall's file may have `closed_dates`, beside `time_zone` and `rooms`:

    "closed_dates": ["2027-12-25", "2027-12-26"]

Each is a whole day on the hall's clock, for every room. They may come in any order, be repeated, or lie outside the days being programmed. Anything but a list of real dates in that form exits with 2.

- No heat is booked on a closed day, and a run that programs it clears what was booked, past or to come. The caretaker's periods stay, so frost protection and an override that's on still work.
- A booking that lies wholly on closed days won't take place. It gets no warm-up, even on the day before, and isn't in the report, unless it has an unknown room or no duration.
- **A booking that's partly on a closed day, or whose warm-up is, loses that heat.** It's listed with `the hall is closed`, and the run exits with 1. So a market at 03:00 on the day after is only warmed from midnight. Once that midnight has passed, the lost warm-up is no longer listed.
- A booking gets no warm-up before a closed day on which it starts, or which its warm-up crosses, since the room would only cool again. That time isn't counted in the hours or listed.
- If any of the days being programmed are closed, the report names them first, as in `Closed: Sat 25 Dec, Sun 26 Dec`.

## Rooms that keep their warmth

A room in the hall's file may have `cooling_degrees_per_hour`, which is how fast it cools with the heat off. Like `degrees_per_hour`, it's from 0.01 to 100, with at most two decimal places. A room without it starts every warm-up from the outdoor temperature.

    {"name": "Main Hall", "target_celsius": 18, "degrees_per_hour": 3, "cooling_degrees_per_hour": 1}

Once a booking and its warm-up have been heated in full, a later booking only has to win back what the room has lost since. Its warm-up takes the gap × cooling rate ÷ (cooling rate + heating rate), rounded up to a minute, and never more than the full one. So in this room, an hour's gap needs 15 minutes.

- **Warmth isn't carried over midnight.** Each day's first booking gets the full warm-up, and a booking whose warm-up began the day before shortens nobody's.
- Today's past heat stays in its slots and is printed, since it's the only record that the room was heated. If that leaves too few slots for what's to come, the periods that have ended are emptied, and warm-ups grow again.
- The setting does nothing on a closed day, on a day when the clocks change, or when the caretaker's periods cut the day into more stretches than it has slots for bookings.

[NOTES.md](NOTES.md) has the exact rules.

## The services

**The calendar** answers `GET /bookings?from=TIME&to=TIME` with every booking that overlaps that time, in one reply of up to 16 MiB. Times are RFC 3339. A canceled booking is left out, or has `"canceled": true`. If any room has a cooling rate, `from` is the start of today, so the reply has to have the bookings that have ended since.

    {"bookings": [{"id": "b1", "room": "Main Hall", "hirer": "Yoga",
                   "start": "2027-01-09T08:00:00Z", "end": "2027-01-09T09:00:00Z"}]}

**The controller** answers `GET /rooms/ROOM/days/2027-01-09` with all of that day's slots. Times are on the hall's clock, from 00:00 to 24:00, and a slot ends after it starts.

    {"version": 7, "slots": [{"kind": "frost", "start": "00:00", "end": "05:00"},
                             {"kind": "booked", "start": "06:30", "end": "09:00"},
                             {"kind": "empty"}]}

`empty` and `booked` slots are this program's. `frost`, `override_on` and `override_off` are the caretaker's.

`PUT /rooms/ROOM/days/2027-01-09/slots/2` replaces the second slot with the one in its body, and returns the day with a new version. It's sent with `If-Match: "7"`, and **the controller has to refuse it with 412 if the day's version is no longer 7.** That's what protects an override that's set in the middle of an update.

## What's proved, and what's tested

The proofs cover all inputs, but don't rule out a panic. They go by the hall's file as it was when the run began, and by the time zone rules that are built into the program. [REVIEWS.md](REVIEWS.md) has the known bugs.

- An *update* rewrites one room's slots for one day. After a failure it makes another *attempt*, which reads the slots afresh. An attempt plans again if time passes while it writes.
- A booking's *own time* is from its start to its end. It *asks for* heat during that and its warm-up.
- The *caretaker's periods* are frost periods and overrides. They cut the rest of a day into *stretches*.

### The slots
Proved:
- Judged against the day as the controller last showed it, every write is to a slot that exists, overlaps no other slot, and replaces no frost period or override.
- When a day's update succeeds, its booked slots hold just the planned periods. No plan takes more writes than twice the day's slots.
- Partway through a plan's writes, planned heat is taken out only to split a period or to join periods (see [NOTES.md](NOTES.md)). A period that's already right is never touched, one that only changes its times goes straight from the old ones to the new, and no heat is added that isn't planned.
- A dry run writes nothing, and judges each day by the slots that an update would end with.
- In a real run, today and tomorrow are planned by the clock as it was after their slots were read. Before writing to them, the run reads the calendar after the slots too, unless such a read has failed.
- A day is skipped only if it's over, the run says that it was interrupted, or another day of the same room has failed. That this takes a real signal, or two days running with no answer, is only tested.
- A real run exits with 0 or 1 only if it read the calendar after its last write, and found the bookings that it had planned for.

Only tested:
- That each write of a split or a join is the one that loses least heat, and that on a day that keeps warmth, sparing past heat comes first.
- The services' JSON, the addresses, the slot numbers and `If-Match`.
- That a held-up run undoes nothing of a later run's (see [NOTES.md](NOTES.md)). For days after tomorrow, that relies on the run starting over before they begin.
- Recovery from errors, lost replies, late writes, kills and signals, a busy controller, one that hangs up after each reply, two runs at once, and a caretaker who acts during an update. A fake controller checks the slot rules at every write.

Checked at run time: after each write, the controller's reply has to show exactly that change.

### Who gets heat
Proved:
- A full warm-up is the fewest minutes that reach the target at the room's rate.
- The calendar is read past the last day by the longest warm-up. No booking that it lists in that time is dropped, unless it's canceled.
- Every room is planned for every day that was asked for. On those days, a booking that hasn't ended, and isn't wholly on closed days, asks for each minute that the hall's clock shows from the start of its full warm-up to its end, across midnights and clock changes, and whatever the other bookings are. Only a day that keeps warmth, or a closed day that cuts off some of the warm-up, shortens that.

Proved of an open day that doesn't keep warmth:
- If a day has more slots for bookings than the caretaker is using, a finished update heats all that's still to come of its bookings and warm-ups, outside the caretaker's periods.
- A booking gives up warm-up only on a day that's short of slots, and only in a stretch that holds none of its own time. All else that it asks for from now on is heated outside the caretaker's periods, unless earlier stretches have taken all the slots.
- If a finished update leaves a booking cold for want of a slot, every booked slot heats some booking's own time, so none goes on warm-up alone.
- Canceling bookings takes no heat from the rest, **once the day's update has finished** (see [NOTES.md](NOTES.md)). If one run heated a minute of theirs that's still to come, and that they hadn't given up, so does any later run that finishes the day, even after failed attempts in between, and whether or not the day is still short. That's for the same hall, outdoor temperature and caretaker's periods, with no booking added to that room's day.
- Apart from bookings and the warm-up that they haven't given up, only gaps between them are heated, and only when every slot is in use. No joined gap is longer than one that could have been joined and wasn't.

Only tested:
- The calendar's query, and the matching of room names.
- That a booking asks for no more minutes than it has to, and gives up its slot once it's over, unless the day keeps warmth.
- That a booking's own time is no longer than from its start to its end, lies within what it asks for, and isn't over. The proof that no slot goes on warm-up alone relies on these.
- That a later run never takes the hall's clock to be earlier, which the cancellation proof supposes.
- That no other plan would cover the bookings with less heat, by comparing with an exhaustive search.

### Days that keep warmth
Proved:
- A finished update heats all that's still to come of every booking and the warm-up that it gets, unless the caretaker has the heat off then. The report goes by the same warm-ups as the plan.
- A shortened warm-up leaves nobody cold. After a finished update, a booking that has one and hasn't begun will find the room at its target, or is listed. That's for a room that follows the slots, and warms and cools at the rates that the day was planned with.
- Canceling bookings shortens no other's warm-up, and takes none of their heat that's still to come, from one finished run to a later one. That's for the same hall, outdoor temperature and caretaker's periods, with no booking added to that room's day, and a clock that hasn't gone back.
- No write books a past minute that wasn't booked when its plan was made. *Past* means before the minute in which that was, so a write that's held up can show heat for the minutes that it waited.
- Past heat for a booking that the run has read from the calendar, or for its full warm-up, stays in the slots until its period has ended, outside the caretaker's periods.
- From the present minute on, a gap is joined only when every slot is in use.

Only tested:
- That each day is planned with its room's two rates, as the hall's file gives them.
- That a period that has ended keeps that past heat too, unless the slots are too few.
- That a later run writes nothing if only the time has changed.
- That each warm-up is as short as the rules allow, and which gaps are joined, by comparing with a slow model.
- Telling which days keep warmth, and reading the calendar from the start of today.
- That a booking's own time starts before what it asks for ends, which the proof about the room's temperature supposes.

### Closed days
Proved:
- Every write to a date that the hall's file names as closed empties a slot, even in a run that fails. Only those dates are taken as closed. A run that began before a date was added can still book it.
- A finished update leaves a closed day with no booked slot, and with the caretaker's periods as they were.
- A booking whose own time lies wholly on closed days asks for no heat on any day. That its own time is no longer than from its start to its end is only tested.
- A booking asks for no heat before a closed day, unless some of its own time is before that day too.

Only tested:
- Reading the dates, and the `Closed:` line.
- That open days get the periods that they would if the bookings that won't take place were canceled, and the warm-up that's cut off were left out.
- That a hall with no closed dates is programmed and reported just as it was before the setting existed.

### The report
Here a booking that lies wholly on closed days counts only if it has an unknown room or no duration. A minute counts as heated if a booked slot or an override that's on covers it, and no frost period or override that's off does.

**The step that hands each day's bookings to the report is only tested.** What's proved of the report, here and above, supposes that it passes on every booking, with its planned warm-up and the day's slots.

Proved:
- Every day has a result, whatever the controller does. One that ends during the run is left out of all that follows. In a real run, a day counts as programmed only if its update finished, and it's judged by the slots that the controller last showed.
- The list of uncovered bookings has every minute still to come that a booking asks for and the slots don't heat, every booking on a day that failed, and every booking with an unknown room or no duration, apart from those that have ended. It lists a minute as cold only if the slots now show no heat then, which for a past minute may not be what happened.
- Until a booking begins, the list also has every minute of its warm-up that day, past or not, that's in a frost period or an override that's off.
- A run exits with 0 only if no day failed and that list is empty, so that all that's still to come of every booking on those days is heated, or in a dry run would be. It exits with 1 only if no day failed and the list isn't empty, and with 2 only if it has written nothing.
- Each minute of booked heat that's still to come on a programmed day is counted exactly once: for the first booking that asks for it, or else as a joined gap. An override that's on is counted only where a booking asks for it, and no minute with the heat off is counted.

Only tested:
- Reporting a warm-up that started late, and the cause that's given for each cold spell.
- That each booking's hours go under the right hirer's name.
- Printing the periods, the hours and the list as text.
