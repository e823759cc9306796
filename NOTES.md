# Notes

## Open questions
- **What is an offset whose routes disagree to the end?** The spec has no status for it. It's
  reported as unavailable, with the readings as evidence, since choosing one would be a guess.
- **Must the two routes also use different counters?** The spec only says that they share no
  measurement. They're taken at the same time, so here they never share a counter either.
- **Is the deadline a date or a length of time?** It's taken as a length of time from the start.

## Rules that must always hold
1. A reading that was taken while its switch was settling is never used.
2. A loop is judged only from readings that cover the same interval.
3. A loop's sum is exact, in whole picoseconds, however large its readings are.
4. An offset is called cross-checked only when two routes that share no measurement agree within
   the tolerance.
5. A bad loop is repeated on other counters, so one faulty counter doesn't cost me a clock.
6. No counter is asked to measure two pairs at once.
7. I get a report on every clock by the deadline, whatever the instruments do.
