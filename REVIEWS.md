# Reviews

## 2027-01-09, of 6b406a5
I found one minor bug, in the order of the schedule. I found no panic, no lost report, and no wrong
offset beyond the limits that README.md names.

### What I tried
- 6,000 generated labs on the built program, with 1 to 40 clocks, 1 to 9 counters, every kind of fault,
  zeroing, last resorts and short deadlines. A separate script worked out each zero, sum, verdict,
  route, status and exit code from the report's readings, and all agreed. In the 4,000 labs that had
  one faulty counter and just the repeats that README.md asks for, every working clock was
  cross-checked within the tolerance of the truth.
- The largest numbers and times, odd names, repeated keys, and files that are empty, cut short, doubled,
  linked or piped. All three signals in zeroing and in a loop, a 3 s suspension, and a full or closed output.
- Up to 100,000 clocks, and up to 2,000 counters that were sound, noisy, biased or jammed. No report
  came more than about half a second after its deadline.

### Bugs
**1. Minor: a repeat can take counters while a clock still waits for its first try, and the deadline
then leaves that clock unmeasured.** The plan and the bench:

    {"reference": "R", "clocks": ["A", "B", "C", "D", "E"], "counters": ["c1", "c2", "c3", "c4"],
     "tolerance_ps": 30, "settle_ms": 100, "gate_ms": 100, "deadline_ms": 850}

    {"counters": {"c1": {"fault": "jammed_switch"}, "c2": {"fault": "late"},
                  "c3": {"fault": "jammed_switch"}, "c4": {"fault": "late"}}}

- The right answer: NOTES.md says "First tries get the counters before repeats do". Round 3 has room
  for two loops, and D and E haven't been tried, so both should be measured in it.
- What it did, in 6 runs of 6: round 3 measures D, and repeats A on c4 and c1. That's the last round, so
  E is unavailable with "the campaign ended first", while the repeat gives A an unchecked offset.
- The order is wrong with sound counters in the lab too. Take clocks A to I on c1 to c5, with c3 jammed,
  c4 and c5 at +400 ps, and a deadline of 900 ms. Round 4 repeats A, and clock I is never measured.
- I saw it only with two or more faulty counters, and seldom: in 11 of 1,200 labs with up to four.

### For the owner to decide
Each of these is documented, and I saw it happen. Clocks are truly at 0 and the tolerance is 30 ps,
unless it says otherwise.
1. **`last_resort` often gives no number.** The ticket promises one to each clock whose routes disagree,
   but none may come from a counter in doubt. It was withheld for 507 of 1,017 such clocks in my labs,
   which had many faults. With one clock at +700 ps on two counters, and c2 at +400 ps, the ticket's
   median is +300 ps, and the clock stays unavailable. So do all three clocks on three counters that are
   each just 20 ps high. This is the open question in NOTES.md.
2. **Errors that cancel give a wrong offset that's called cross-checked, with exit code 0.** With two
   clocks on three counters, c1 at +400 ps and c2 at -400 ps, A is cross-checked at +400 ps. Zeroing
   guards against this, but is off by default.
3. **An unchecked offset can be wrong with no bad loop to show it.** With one clock, c1 at +400 ps and
   c2 jammed, A is unchecked at +400 ps.
4. **A last resort can be the faulty counter's reading.** With four clocks on three counters,
   `max_repeats` 0, and c3 stepping by 400 ps after one reading, D gets -400 ps. It's marked.
5. **One silent counter can use up the deadline.** With six clocks on three counters, a timeout of 5 s and
   a deadline of 3 s, four clocks are never measured. With zeroing, the default timeout and a deadline of
   2 s, none is, though three counters passed.
6. **Too few repeats are accepted without a warning.** With two clocks on three counters, c1 at +400 ps
   and `max_repeats` 1, both clocks are unavailable.
7. **A late reading is preferred to one that was on time, if it's listed first.** With a clock drifting
   at 1,000 ps/s, a 100 ms gate and c1 late, A is unchecked at +151 ps by c1, though c2 gave +101 ps on
   time. Each is right for the interval that the report gives it.
