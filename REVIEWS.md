# Reviews

These have since been fixed: bug 1 of the first review, and bugs 1 to 3 of the second. So have the first review's warning that disappears after a frost period, and its evening before a closed day. The second's booking that loses its heat unlisted now needs to be after tomorrow.

## 2027-01-08, at ead6f92

Three bugs, all in rare cases. None is in the closed dates.

Unless it's said, the hall is in UTC, its room has a target of 18 and warms at 3 degrees an hour, and `--outdoor` is 3, so a warm-up takes five hours.

### Bugs
1. **A booking in an override that's off passes as heated, if an override that's on overlaps it.**
   - Input: tomorrow's slots are `override_on` 00:00-24:00, `override_off` 08:00-12:00 and two empty ones. Yoga is 09:00-10:00. This needs a controller that lets the caretaker's periods overlap.
   - Right: Yoga is listed for 08:00-10:00, with exit 1, by rule 5. NOTES.md says that a booking in an override that's off is reported, and, of a day that keeps warmth, that no such minute is heated "even if another slot overlaps it".
   - Got: nothing listed, 6h 00m for Yoga and exit 0, with a cooling rate or without.
2. **A warm-up that starts late in the hour before the clocks go back is never reported.**
   - Input: Europe/London, empty slots, and Yoga 05:00-06:00 UTC on 2027-10-31. The first run to see it is at 00:55 UTC, which is 01:55 BST.
   - Right: Yoga is listed as `too late to warm up`, with exit 1, by rule 5. Its warm-up was due at 00:00 UTC, so the room only reaches 15.25 °C. There's no midnight or caretaker's period in between, and the same case on 30 October is listed.
   - Got: 01:00-06:00, nothing listed and exit 0. Runs at 01:30 and 04:00 UTC exit with 0 too.
3. **A fully heated booking is listed for the hour that the clocks skip.**
   - Input: Europe/London, and Yoga 05:00-06:00 UTC on 2027-03-28. That day's slots are `frost` 01:00-02:00 and two empty ones. The run is the day before.
   - Right: nothing listed, and exit 0. It gets 00:00-01:00 and 02:00-07:00, which is unbroken heat that night.
   - Got: `no heat 01:00-02:00 on Sun 28 Mar: a frost period`, and exit 1.

### For the owner to decide
README.md or NOTES.md allows each of these, but each was seen, and could hurt.
- **A true warning disappears once a later period of the caretaker's begins.** With frost until 08:00, Yoga at 09:00 is listed at 08:06. Add an override that's on from 08:00, and the run exits with 0, though Yoga gets one hour of five, and the frost period is still in its slot to show it.
- **It disappears at midnight too.** With 25 December closed, a booking at 03:00 on the 26th is listed at 23:59. At 00:01 the run exits with 0, though the hall's file shows that two hours were lost.
- **An outage in a split leaves another hirer cold.** One slot holds 04:00-21:00, and the bookings that are left are Yoga 09:00-10:00 and Choir 18:00-21:00. If the controller fails after the first write, at 08:06, Yoga has no heat until the next run. It's listed, with exit 3.
- **One busy reply in that split raises a false alarm,** in a room with no cooling rate. After a single 429, Yoga is listed with `no heat 04:00-08:06`, though the heat was off for half a second. That run and the next exit with 1.
- **A run that's held up can book a closed day.** While one waited on a `Retry-After`, tomorrow was closed, and a second run reported it so. The first then booked 04:00-10:00 on it. Both exited with 0.
- **The evening before a closed day can be heated for nothing.** With Sunday closed, a camp from 02:00 on Sunday until Monday gets 21:00-24:00 on Saturday. That's the second open question in NOTES.md.
- **A room that only answers with errors slows the whole run.** One room's 503s made a week take 83 s, which would be over an hour for 366 days, and the other rooms' later days wait. A 400 is tried as long, and so is a frost period of 22:00-06:00, which fails its day.

### What was tried
- About 79,000 runs of the built program, through generated days with cancellations, new bookings, overrides and closed dates. They were checked for overlaps, lost or past heat, needless writes, dry runs that differ and the room's temperature. They showed only the disappearing warning above.
- Bookings and closed dates around 2027's clock changes, in 29 zones. The slots matched Python's but for Casablanca, Chisinau and Havana. That looks like newer zone data (2026f against 2025b), and wasn't confirmed.
- Odd names, dates, times and options, a booking given twice, a file or reply cut short, and the hall's file through a link or a pipe.
- SIGTERM at four points. While the calendar is being read, even after the writes, it ends the run at once, with no report and not with code 3. No heat is lost.
- A 16 MiB calendar with 138,000 bookings on one day took 4 s, and a byte more was refused. A day of 96 slots took 0.2 s.

Cases that need a set date ran the real `main` in a test, on a simulated clock.

### Gaps in the claims
With these four slips in a copy, every claim was still proved. Tests caught the first three, and the fourth wasn't tried alone.
- `DayResult.shortened` drops a day's bookings, so that none is listed as cold or has any hours.
- `rates_on` swaps a room's heating and cooling rates.
- `Warmth.is_short` takes the slots to be too few whenever a period has ended, so past heat is erased.
- `got_no_answer` counts a 5xx as silence.

## 2027-01-08, a second review, at 93381fe

Four more bugs, all in rare cases. This review looked at runs that overlap as time passes, and at HTTP itself. The hall is as above, with no cooling rate unless it's said.

### Bugs
1. **A run that's held up as a booking ends takes away the next hirer's heat.**
   - Input: today's two slots are `booked` 00:00-02:28 and `override_off` 11:00-12:00. Yoga is 01:00-02:28, and Choir 18:00-21:00. A run at 02:27:58 gets a 429 with `Retry-After: 5` when it reads the day. A second run, at 02:28:01, gives Choir 13:00-21:00 and exits with 0.
   - Right: Choir keeps that, since Yoga is over. NOTES.md lets the last writer decide only if the temperatures or closed dates differ, and here only the time does.
   - Got: the first run replaces it with 02:27-02:28, which is all in the past. It lists Choir with `no slot is left` and exits with 1, and Choir has no heat until another run.
   - With just one slot, holding 00:00-21:00, it books 02:27-21:00 instead. That heats an empty room for 10h 32m and saves no slot, against rule 6. Both runs exit with 0.
2. **A run that's held up erases a new booking's past heat, which adds three hours and a false alarm.**
   - Input: the room cools at 1 degree an hour and has three slots, and Choir, 16:28-19:28, is programmed. A run at 02:28:55 gets a 429 with `Retry-After: 8` when it reads the day. A second later, Yoga is booked for 07:28-08:28, and a second run writes 02:28-08:28 and 14:28-19:28, with exit 0.
   - Right: the first run ends with those slots and exit 0. README.md calls it proved that past heat for a booking that isn't canceled stays until its period has ended.
   - Got: 02:29-08:28 and 11:28-19:28, so Choir has 8h 00m in place of 5h 00m. Yoga is listed with `no heat 02:28-02:29: too late to warm up`. That run and the next exit with 1.
3. **A controller that hangs up after each reply is never programmed.**
   - Input: Yoga is 09:00-10:00 tomorrow. The controller answers in HTTP/1.1 with a `Content-Length`, and closes the connection 1 to 50 ms later. This needs a controller that leaves out `Connection: close`, which HTTP requires of it.
   - Right: 04:00-10:00 and exit 0. It has README.md's API, and one `curl` command makes the same GET and PUT without trouble.
   - Got: six reads of the day, no write, `FAILED: the connection was closed or reset without a response` and exit 3, in all five runs. It worked with that header, or when the close came at once.
4. **The longer gap is joined on a night when the clocks change.**
   - Input: Europe/London, with two empty slots on 2027-03-28. On the hall's clock, a party runs from 20:00 the day before until 00:30, Yoga is 09:00-10:00, and Choir 18:00-21:00.
   - Right: 00:00-10:00 and 13:00-21:00, by SPEC.md's "cheapest gaps" and rule 6, since 00:30-04:00 lasts only 2h 30m that night. NOTES.md lets the hours be counted out, but says nothing of the choice of gap.
   - Got: 00:00-00:30 and 04:00-21:00, which joins a gap of 3h. On 2027-10-31, with Choir at 19:00, it joins one that lasts 4h 30m in place of one of 4h.

### For the owner to decide
README.md or NOTES.md allows each of these, but each was seen, and could hurt.
- **A new booking can lose all its heat, with no report listing it.** While one run waited, Yoga was booked for tomorrow, and a second run programmed it. The first then emptied that slot, failed on a later day, and so didn't read the calendar again. It exited with 3, but named only that later day, and had `None.` under "Uncovered bookings".
- **A booking that's first seen as it begins passes as heated.** The first run to see Yoga, 09:00-10:00, is at 09:00. It exits with 0, though the room starts at 3 °C and only reaches 6.
- **A class can go without its warm-up while a slot is empty.** The slots are `override_on` 06:00-06:15 and 08:45-09:00, and two empty ones. Yoga at 09:00 gets only 09:00-10:00, and is listed with `no slot is left`. The spare slot could have heated 06:15-08:45.
- **Ctrl-C can take nearly two minutes, even in a dry run.** After three of them, one went on for 70 s with a silent controller, and for 107 s with `Retry-After: 110`.
- **A controller that asks for a long wait gets none.** With `Retry-After: 300` on every reply, `--days 366` sent it 366 requests within a tenth of a second.

### What was tried
- Overlapping runs across a minute's end, a booking's end, a new booking and a failed day. Canceling a booking that has ended, and putting it back.
- Addresses with a path or a query, room names that need escaping, and TLS with a trusted and an untrusted certificate. Each token went only to its own service, even with both at one address.
- Replies that are chunked, gzipped, HTTP/1.0 or begin with a byte order mark, extra and null fields, and `Retry-After` as a date or out of range. A calendar's redirect isn't followed, and exits with 3.
- `closed_dates` that's null, misspelled, given twice or put inside a room. Each exits with 2.
- SIGHUP with and without `nohup`, and a full disk for the report.
- A year of 109,500 bookings in 20 rooms with a cooling rate took 7 s. With 200 bookings that run until 9999, a year took 2 s.

Bug 4, the booking at 09:00 and the one that was put back ran the real `main` in a test, on a simulated clock. The rest ran the built program.
