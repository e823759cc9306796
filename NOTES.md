# Notes

## Rules that must always hold
1. A reading that was taken while its switch was settling is never used.
2. A loop is judged only from readings that cover the same interval.
3. A loop's sum is exact, in whole picoseconds, however large its readings are.
4. An offset is called cross-checked only when two routes that share no measurement agree within
   the tolerance.
5. A bad loop is repeated on other counters, so one faulty counter doesn't cost me a clock. That needs
   three counters or more, that clock and the reference to work, every two of the other counters to make
   a good loop, time before the deadline, and a `max_repeats` of at least 3. Fewer are only enough if
   every clock works, the fault spoils every loop that it's in, and every loop on the other counters,
   of two or of three, is good. Then 2 is enough with four counters, and 1 with more. With zeroing,
   this holds whether or not zeroing catches that counter. The others have to pass, and it's their
   corrected readings that have to make good loops.
6. No counter is asked to measure two pairs at once.
7. Measuring stops by the deadline and I get a report on every clock, whatever the instruments do. A
   signal stops the measuring, and never the report, unless it's a Ctrl-C after an earlier signal.
8. An unchecked offset comes from an allowed route, which avoids both the counters in doubt (those that
   were in a bad loop and in no good one) and the counters of that clock's own bad loops. It's only a late
   route if no allowed one was on time. A clock is only unavailable if it has no good loop and no allowed
   route.
9. A last resort is the one exception to rule 8, and even it never comes from a counter in doubt, though
   that counter's readings count toward the median. It's one of that clock's own direct readings, and is
   always marked. Asking for last resorts changes nothing that's measured, and no clock but those whose
   routes disagree.
10. With zeroing, every reading in a loop comes from a counter that passed, and is exactly its raw
    reading minus that counter's own zero. Once a counter has failed, neither it nor its switch is asked
    anything more.
11. No repeat is measured in a round that leaves a clock untried.

## Other rules
- The tolerance is inclusive, and is the same for a loop of two readings or three.
- A first try only takes counters that are expected to fail if a repeat would have had them, or if the
  round would otherwise be empty. Otherwise they stand idle, even while a clock waits. If the repeats have
  more counters than the waiting clocks need, the repeats that have waited longest still run.
- A loop that couldn't be judged is repeated too, each of its clocks alone against the reference.
- A bad loop is repeated whole once, if the lab has twice as many counters as it used. Otherwise its
  clocks are repeated alone.
- A repeat avoids counters that are known to be faulty, and then prefers those that have failed it
  least. From the third repeat on, it first avoids any that has been in every loop that the clock
  has had alone.
- A clock isn't repeated on two counters that have failed it as a pair until it has tried every two
  that it may take. In its first three repeats that includes faulty ones. With only two counters, it
  has to use the same ones.
- A reading that's lost as "no signal" or "beyond the counter's range" only raises a suspicion if every
  other leg of its loop had its reading.
- With one counter, a clock is only repeated if it has no reading.
- A round isn't begun unless its gate can close before the deadline, and it lasts until then even if
  every instrument fails at once.
- A counter's `timeout_ms` is counted from the close of its gate.
- A name in the bench that isn't in the plan is refused, and so is an unknown field in either file.
- `"zeroing": null` and `"last_resort": null` are refused.
- A late or discarded zeroing attempt gave no reading. So if one counter is always late and the others
  find no signal, the reason is "the reference gave no signal".
- A zeroing attempt that's cut off is listed as `interrupted`, and is neither a miss nor a reading.
- A zeroing attempt that's both late and discarded has the problem that it was discarded for.
- A forgiven miss doesn't make a counter suspected in the campaign.
- Once every counter has failed its zeroing, the ending is `finished`, even if a signal or the deadline
  came in that last round.
- On the bench, "no signal" and "beyond the counter's range" aren't readings, so they bring a step no
  nearer.
