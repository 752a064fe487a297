# Reviews

## 2027-01-08, at ead6f92

Three bugs, all in rare cases. None is in the closed dates.

Unless it's said, the hall is in UTC, its room has a target of 18 and warms at 3 degrees an hour, and `--outdoor` is 3, so a warm-up takes five hours.

### Bugs
1. **A booking in an override that's off passes as heated, if an override that's on overlaps it.**
   - Input: tomorrow's slots are `override_on` 00:00-24:00, `override_off` 08:00-12:00 and two empty ones. Yoga is 09:00-10:00. This needs a controller that lets the caretaker's periods overlap.
   - Right: Yoga is listed for 08:00-10:00, with exit 1, by rule 5. NOTES.md says that a booking in an override that's off is reported, and, of a day that keeps warmth, that no such minute is heated "even if another slot overlaps it".
   - Got: nothing listed, 6h 00m for Yoga and exit 0, with a cooling rate or without.
2. **A warm-up that starts late in the hour before the clocks go back is never reported.**
   - Input: Europe/London, empty slots, and Yoga 05:00-06:00 UTC on 2027-10-31. The first run to see it is at 00:55 UTC, which is 01:55 BST.
   - Right: Yoga is listed as `too late to warm up`, with exit 1, by rule 5. Its warm-up was due at 00:00 UTC, so the room only reaches 15.25 °C. There's no midnight or caretaker's period in between, and the same case on 30 October is listed.
   - Got: 01:00-06:00, nothing listed and exit 0. Runs at 01:30 and 04:00 UTC exit with 0 too.
3. **A fully heated booking is listed for the hour that the clocks skip.**
   - Input: Europe/London, and Yoga 05:00-06:00 UTC on 2027-03-28. That day's slots are `frost` 01:00-02:00 and two empty ones. The run is the day before.
   - Right: nothing listed, and exit 0. It gets 00:00-01:00 and 02:00-07:00, which is unbroken heat that night.
   - Got: `no heat 01:00-02:00 on Sun 28 Mar: a frost period`, and exit 1.

### For the owner to decide
README.md or NOTES.md allows each of these, but each was seen, and could hurt.
- **A true warning disappears once a later period of the caretaker's begins.** With frost until 08:00, Yoga at 09:00 is listed at 08:06. Add an override that's on from 08:00, and the run exits with 0, though Yoga gets one hour of five, and the frost period is still in its slot to show it.
- **It disappears at midnight too.** With 25 December closed, a booking at 03:00 on the 26th is listed at 23:59. At 00:01 the run exits with 0, though the hall's file shows that two hours were lost.
- **An outage in a split leaves another hirer cold.** One slot holds 04:00-21:00, and the bookings that are left are Yoga 09:00-10:00 and Choir 18:00-21:00. If the controller fails after the first write, at 08:06, Yoga has no heat until the next run. It's listed, with exit 3.
- **One busy reply in that split raises a false alarm,** in a room with no cooling rate. After a single 429, Yoga is listed with `no heat 04:00-08:06`, though the heat was off for half a second. That run and the next exit with 1.
- **A run that's held up can book a closed day.** While one waited on a `Retry-After`, tomorrow was closed, and a second run reported it so. The first then booked 04:00-10:00 on it. Both exited with 0.
- **The evening before a closed day can be heated for nothing.** With Sunday closed, a camp from 02:00 on Sunday until Monday gets 21:00-24:00 on Saturday. That's the second open question in NOTES.md.
- **A room that only answers with errors slows the whole run.** One room's 503s made a week take 83 s, which would be over an hour for 366 days, and the other rooms' later days wait. A 400 is tried as long, and so is a frost period of 22:00-06:00, which fails its day.

### What was tried
- About 79,000 runs of the built program, through generated days with cancellations, new bookings, overrides and closed dates. They were checked for overlaps, lost or past heat, needless writes, dry runs that differ and the room's temperature. They showed only the disappearing warning above.
- Bookings and closed dates around 2027's clock changes, in 29 zones. The slots matched Python's but for Casablanca, Chisinau and Havana. That looks like newer zone data (2026f against 2025b), and wasn't confirmed.
- Odd names, dates, times and options, a booking given twice, a file or reply cut short, and the hall's file through a link or a pipe.
- SIGTERM at four points. While the calendar is being read, even after the writes, it ends the run at once, with no report and not with code 3. No heat is lost.
- A 16 MiB calendar with 138,000 bookings on one day took 4 s, and a byte more was refused. A day of 96 slots took 0.2 s.

Cases that need a set date ran the real `main` in a test, on a simulated clock.

### Gaps in the claims
With these four slips in a copy, every claim was still proved. Tests caught the first three, and the fourth wasn't tried alone.
- `DayResult.shortened` drops a day's bookings, so that none is listed as cold or has any hours.
- `rates_on` swaps a room's heating and cooling rates.
- `Warmth.is_short` takes the slots to be too few whenever a period has ended, so past heat is erased.
- `got_no_answer` counts a 5xx as silence.
