# Notes

## Open questions
- **What do the real calendar and controller speak?** SPEC.md names neither, so README.md defines a small JSON API for each. The controller is taken to have a row of slots for each room and date, in which frost periods and the caretaker's overrides take up slots too.
- **May a booking's heat be missing for a moment during an update?** One slot is written at a time and slots may never overlap, so a period can't be split or joined without first taking some heat out. The other choice is never to split, and to go on heating an empty room after a cancellation. This program splits. If it's cut off between those writes, that heat is missing until the next run.
- **Who goes cold when the slots can't reach everyone?** A period can't be joined across a frost period or an override, so there can be too few slots even after joining. The earliest part of the day is served first. Serving the busiest part would let one cancellation take away another booking's heat.

## Rules that must always hold
1. A day never uses more slots than the controller has.
2. Slots never overlap, even partway through an update.
3. Canceling one booking never removes another's heat.
4. The frost setting and the caretaker's overrides are always left in place.
5. Every booking is heated from the start of its warm-up to its end, or the report says that it isn't.
6. An empty room is heated only to warm it up or to save a slot, and then across the shortest gaps.
