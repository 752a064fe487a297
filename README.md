# Village Hall Heating

`hall-heating` programs a village hall's heating from its bookings, so that each room is warm when its hirer arrives and isn't heated while it stands empty.

It reads the bookings from a calendar, and starts each room's heat early enough to warm it up. The heating controller has only a few timer *slots* for each room's day, and each slot holds one period. So the program joins the periods with the shortest gaps between them until the day fits. It leaves frost periods and manual overrides, which are the *caretaker's periods*, in place. Then it reports each hirer's heating hours, and any booking that will lack heat.

## Running it

Describe the hall in a file. This one is [demo/hall.json](demo/hall.json):

    {
      "time_zone": "Europe/London",
      "rooms": [
        {"name": "Main Hall", "target_celsius": 18, "degrees_per_hour": 10, "cooling_degrees_per_hour": 2},
        {"name": "Annex", "target_celsius": 20, "degrees_per_hour": 17}
      ]
    }

Each room has the temperature that it should reach, and the rate at which it warms up. Its cooling rate is optional, and lets it [keep its warmth](#rooms-that-keep-their-warmth) between bookings.

Build the program, and try it against a stand-in calendar and controller:

    stet build
    python3 demo/services.py tmp/main demo/hall.json --outdoor 3 --days 4

It prints this report. Your dates will differ, since the sample bookings are always two and three days ahead. During British Summer Time, their heat is an hour later too.

    Heating periods
    ---------------
    Fri 8 Jan   Main Hall  00:00-05:00 (frost)
    Fri 8 Jan   Annex      00:00-05:00 (frost)
    Sat 9 Jan   Main Hall  00:00-05:00 (frost)
    Sat 9 Jan   Annex      00:00-05:00 (frost)
    Sun 10 Jan  Main Hall  00:00-05:00 (frost), 06:30-12:00, 14:30-16:00, 18:30-21:00
    Sun 10 Jan  Annex      00:00-05:00 (frost)
    Mon 11 Jan  Main Hall  00:00-05:00 (frost)
    Mon 11 Jan  Annex      00:00-05:00 (frost), 17:00-19:00

    Heating hours to come
    ---------------------
    Choir         2h 30m
    Tea dance     1h 30m
    Toddlers      1h 20m
    Yoga          4h 30m
    Joined gaps   1h 40m
    Total        11h 30m

    Uncovered bookings
    ------------------
    None.

### Reading the report

**Heating periods** shows what the controller now holds. Yoga begins at 08:00 on Sunday, and the Main Hall takes 90 minutes to go from 3 °C to 18, so its heat starts at 06:30. That day has four bookings and three free slots, so Yoga's period is joined to that of the Toddlers, who come at 11:00. A day that couldn't be programmed says `FAILED`, and why.

**Heating hours to come** gives each hirer the heat for their bookings and warm-ups. *Joined gaps* is the time that an empty room is heated to save a slot, here from 09:00 to 10:40. The hours are a forecast from now on, and aren't a bill.

**Uncovered bookings** lists each booking that lacks some of its heat, with the time and the reason. It also lists one that names an unknown room, doesn't end after it starts, or is on a day that failed. With `--outdoor -25`, Yoga's warm-up would reach back into the frost period:

    Sun 10 Jan 08:00  Main Hall  Yoga (b1)  no heat 03:42-05:00 on Sun 10 Jan: a frost period

The reason `no slot is left` means that the day is *short* of slots. That can happen because periods can't be joined across one of the caretaker's.

### For a real hall

Set `CALENDAR_URL` and `CONTROLLER_URL` to [the two services](#the-services), and leave out `python3 demo/services.py`. If `CALENDAR_TOKEN` or `CONTROLLER_TOKEN` is set, it's sent to that service as a bearer token, which needs an https or loopback address.

| Option | Meaning |
|-|-|
| `--outdoor CELSIUS` | The outdoor temperature. A full warm-up takes (`target_celsius` − outdoor) ÷ `degrees_per_hour`, rounded up to a minute. |
| `--days N` | How many days to program, starting today. The default is 7, and the most is 366. |
| `--dry-run` | Print the report, but change nothing. |

Only slots that need to change are written, so you can run it as often as you like, and runs may overlap. After writing, a run reads the calendar once more, and starts over if the bookings have changed. **Give `--outdoor` one figure all day,** such as the forecast low.

| Exit code | Meaning |
|-|-|
| 0 | Every booking is covered. |
| 1 | The controller is up to date, but some booking is uncovered. |
| 2 | An option, a setting or the hall's file is wrong. Nothing was changed. |
| 3 | A service failed, the calendar kept changing, the run was interrupted, or the report was lost. **Run it again,** since a half-written day may be missing some heat. |

## Days when the hall is closed

The hall's file may have `closed_dates`, beside `time_zone` and `rooms`:

    "closed_dates": ["2027-12-25", "2027-12-26"]

Each is a whole day on the hall's clock, for every room. They may come in any order, be repeated, or lie outside the days being programmed. Anything but a list of real dates in that form exits with 2.

- No heat is booked on a closed day, and a run that programs it clears what was booked, past or to come. The caretaker's periods stay, so frost protection and an override that's on still work.
- A booking that lies wholly on closed days won't take place. It gets no warm-up, and isn't in the report, unless it has an unknown room or no duration.
- **A booking that's partly on a closed day, or whose warm-up is, loses that heat.** It's listed with `the hall is closed`, and the run exits with 1. So a market at 03:00 on the day after is only warmed from midnight.
- A booking gets no warm-up before a closed day on which it starts, or which its warm-up crosses, since the room would only cool again. That time isn't counted in the hours or listed.
- If any of the days being programmed are closed, the report names them first, as in `Closed: Sat 25 Dec, Sun 26 Dec`.

## Rooms that keep their warmth

A room's `cooling_degrees_per_hour` is how fast it cools with the heat off. A room without it starts every warm-up from the outdoor temperature.

Once a booking and its warm-up have been heated in full, a later booking only has to win back what the room has lost since. Its warm-up takes the gap × cooling rate ÷ (cooling rate + heating rate), rounded up to a minute, and never more than the full one. So in the example, the Tea dance comes three hours after the Toddlers leave, and needs 30 minutes in place of 90.

- Warmth isn't carried over midnight. Each day's first booking gets the full warm-up, and a booking whose warm-up began the day before shortens nobody's.
- Today's past heat stays in its slots and is printed, since it's the only record that the room was heated. If that leaves too few slots for what's to come, the periods that have ended are emptied, and warm-ups grow again.
- A day *keeps warmth* in such a room unless the hall is closed, the clocks change, or the caretaker's periods cut the day into more parts than it has slots for bookings.

## Known limits

### On nights when the clocks change
These three are bugs.
- **A warm-up that starts late in the hour before the clocks go back is never reported.** In London, a 05:00 class with a five-hour warm-up that's first seen at 01:55 BST loses 55 minutes, and the run exits with 0.
- **A fully heated booking can be listed for the hour that the clocks skip,** as it is if a frost period covers 01:00-02:00 that night.
- **The longer of two gaps can be joined,** since gaps are measured on the hall's clock. That wastes up to an hour of heat.

The hours are counted on that clock too, so they can be up to an hour out.

### A cold room that isn't reported
- **A booking that's first seen as it begins passes as heated.** The run exits with 0 though the room starts cold, since a missed warm-up is listed only until its booking begins.
- Warm-up that was lost before midnight, even to a closed day, is no longer listed once midnight has passed.
- A last-minute booking during an override can get too little warm-up and exit code 0. The slots don't show what happened before the caretaker's latest period began, so a full warm-up is taken to have been heated then, unless the caretaker had the heat off.

### Heat that's lost or wasted
- On a day that's short of slots, a booking gives up any warm-up that one of the caretaker's periods separates from it, even if a slot is then left empty. It's listed.
- If the controller fails while a period is being split or joined, a hirer can be left without heat until the next run. That's listed, and the run exits with 3.
- If two runs overlap with different temperatures or closed dates, the one that writes last decides, until the next run. So a run that began before a date was closed can still book it.
- A run that's held up can erase the heat that a later run gave to a new booking after tomorrow. It normally puts that right, but if another day fails, it exits with 3 and doesn't list that booking.
- In a room that keeps its warmth, a colder `--outdoor` later in the day makes the morning's warm-up count as too short. The next booking is then warmed up from cold, and may be listed as too late. Going from 3 to 2.9 can add three hours of heat.

### False alarms
- In a room with no cooling rate, one busy reply during a split can erase the record of a warm-up that's under way. The booking is then listed as `too late to warm up`, though the heat was off for only a moment.
- If an override that's on overlaps a frost period or an override that's off, the heat is taken to be off. That warns needlessly on a controller that lets the first one win.

### The services, and stopping a run
- A room that only answers with errors costs about 12 seconds for each day, or over an hour for a year, and the other rooms' later days wait for it.
- A slot that crosses midnight, such as a frost period of 22:00-06:00, fails its day, and takes as long.
- A controller that asks for a wait of over two minutes gets none. That day fails, and the next is tried at once.
- A redirect from the calendar isn't followed, and the run exits with 3.
- Ctrl-C waits for the day in hand, which can take about two minutes with a silent or busy controller, even in a dry run. During the first or last read of the calendar, it ends the run at once, with no report and not with code 3.
- The time zone rules are built into the program, so they may differ from the controller's where a country has lately changed its clocks.

## What's proved, and what's only tested

*Proved* means that the compiler has checked a promise for every possible hall, calendar and set of slots. *Tested* means that it has been tried on many examples. The proofs go by the hall's file as it was when the run began, and they don't rule out a crash.

**The controller is left safe.** It's proved that the program never writes to a slot that doesn't exist, makes two slots overlap, or replaces one of the caretaker's periods, going by what the controller last showed it. A finished day holds just the planned periods. On the way there, planned heat is out only while a period is split or joined. A dry run writes nothing. The controller's reply to each write is also checked as the program runs.

**Bookings get their heat.** It's proved that a full warm-up is just long enough to reach the target, and that no booking is overlooked, even across midnight or a clock change. If an open day has more slots for bookings than the caretaker is using, a finished run heats all that's to come of its bookings and warm-ups, outside the caretaker's periods. No slot goes on warm-up alone while a booking goes cold for want of one. These rely on two things that are only tested: that room names are matched rightly, and that a booking is given no more time than it needs.

**Empty rooms aren't heated for nothing.** It's proved that a gap is joined only when every slot is in use, and that the shortest gaps on the hall's clock are chosen. On a day that keeps warmth, the choice of gaps is only tested. It's also only tested that no other plan would use less heat.

**Canceling a booking takes no heat from another.** That's proved of heat still to come, from one finished run to a later one. It holds if the hall, the temperature and the caretaker's periods are the same, no booking was added to that room's day, and time hasn't gone backward. It leaves out warm-up that a booking had given up on a short day.

**A shorter warm-up is enough.** It's proved that after a finished run, a booking that gets one and hasn't begun will find the room at its target or be listed, if the room warms and cools at the rates that were planned with. Handing each room's rates to the plan, and that each warm-up is as short as it can be, are only tested. A booking's past heat is proved to stay in the slots until its period ends, and only tested after that.

**No heat is booked on a closed day.** That's proved even of a run that fails. It's also proved that a finished run clears such a day, and that no warm-up is planned before a closed day that would waste it. Reading the dates, and that open days are otherwise heated as usual, are only tested.

**The report matches the slots.** It's proved that the list has every minute to come in which a booking or its warm-up lacks heat, and calls no minute cold that the slots show as heated. Each minute of booked heat to come is counted once, and none while the caretaker has the heat off. A run exits with 0 only if no day failed and the list is empty, and a real run only if the calendar was unchanged after its last write. Handing each day's bookings to the report is only tested. So are noticing a late warm-up, the reasons given, putting hours under the right name, and the printed text.

**Dealing with the services is only tested.** That covers the messages and tokens, and recovery from errors, lost replies, interruptions and a busy controller. It also covers two runs at once, a run that's held up, and a caretaker who changes a slot during a run.

## The services

**The calendar** answers `GET /bookings?from=TIME&to=TIME` with every booking that overlaps that time, in one reply of up to 16 MiB. Times are RFC 3339. A canceled booking is left out, or has `"canceled": true`. If any room has a cooling rate, `from` is the start of today, so the reply has to have the bookings that have ended since.

    {"bookings": [{"id": "b1", "room": "Main Hall", "hirer": "Yoga",
                   "start": "2027-01-09T08:00:00Z", "end": "2027-01-09T09:00:00Z"}]}

**The controller** answers `GET /rooms/ROOM/days/2027-01-09` with all of that day's slots. Times are on the hall's clock, from 00:00 to 24:00, and a slot ends after it starts.

    {"version": 7, "slots": [{"kind": "frost", "start": "00:00", "end": "05:00"},
                             {"kind": "booked", "start": "06:30", "end": "09:00"},
                             {"kind": "empty"}]}

`empty` and `booked` slots are this program's. `frost`, `override_on` and `override_off` are the caretaker's.

`PUT /rooms/ROOM/days/2027-01-09/slots/2` replaces the second slot with the one in its body, and returns the day with a new version. It's sent with `If-Match: "7"`, and **the controller has to refuse it with 412 if the day's version is no longer 7.** That's what protects an override that's set in the middle of an update.

## Working on it

[SPEC.md](SPEC.md) is the owner's brief, and [NOTES.md](NOTES.md) has the exact rules. In src/, a run goes from main.stet through passes.stet to update.stet, which writes each day as room_day.stet plans it. The tests of the whole command are in src/command/. Check a change with `stet prove --thorough` and `stet test --thorough --scripts`. `stet prove --list-claims` gives the exact words of all that's proved.
