# Reviews

## 2027-01-09, of 6b406a5
I found one minor bug, in the order of the schedule. I found no panic, no lost report, and no wrong
offset beyond the limits that README.md names.

### What I tried
- 6,000 generated labs on the built program, with 1 to 40 clocks, 1 to 9 counters, every kind of fault,
  zeroing, last resorts and short deadlines. A separate script worked out each zero, sum, verdict,
  route, status and exit code from the report's readings, and all agreed. In the 4,000 labs that had
  one faulty counter and just the repeats that README.md asks for, every working clock was
  cross-checked within the tolerance of the truth.
- The largest numbers and times, odd names, repeated keys, and files that are empty, cut short, doubled,
  linked or piped. All three signals in zeroing and in a loop, a 3 s suspension, and a full or closed output.
- Up to 100,000 clocks, and up to 2,000 counters that were sound, noisy, biased or jammed. No report
  came more than about half a second after its deadline.

### Bugs
**1. Minor: a repeat can take counters while a clock still waits for its first try, and the deadline
then leaves that clock unmeasured.** The plan and the bench:

    {"reference": "R", "clocks": ["A", "B", "C", "D", "E"], "counters": ["c1", "c2", "c3", "c4"],
     "tolerance_ps": 30, "settle_ms": 100, "gate_ms": 100, "deadline_ms": 850}

    {"counters": {"c1": {"fault": "jammed_switch"}, "c2": {"fault": "late"},
                  "c3": {"fault": "jammed_switch"}, "c4": {"fault": "late"}}}

- The right answer: NOTES.md says "First tries get the counters before repeats do". Round 3 has room
  for two loops, and D and E haven't been tried, so both should be measured in it.
- What it did, in 6 runs of 6: round 3 measures D, and repeats A on c4 and c1. That's the last round, so
  E is unavailable with "the campaign ended first", while the repeat gives A an unchecked offset.
- The order is wrong with sound counters in the lab too. Take clocks A to I on c1 to c5, with c3 jammed,
  c4 and c5 at +400 ps, and a deadline of 900 ms. Round 4 repeats A, and clock I is never measured.
- I saw it only with two or more faulty counters, and seldom: in 11 of 1,200 labs with up to four.

### For the owner to decide
Each of these is documented, and I saw it happen. Clocks are truly at 0 and the tolerance is 30 ps,
unless it says otherwise.
1. **`last_resort` often gives no number.** The ticket promises one to each clock whose routes disagree,
   but none may come from a counter in doubt. It was withheld for 507 of 1,017 such clocks in my labs,
   which had many faults. With one clock at +700 ps on two counters, and c2 at +400 ps, the ticket's
   median is +300 ps, and the clock stays unavailable. So do all three clocks on three counters that are
   each just 20 ps high. This is the open question in NOTES.md.
2. **Errors that cancel give a wrong offset that's called cross-checked, with exit code 0.** With two
   clocks on three counters, c1 at +400 ps and c2 at -400 ps, A is cross-checked at +400 ps. Zeroing
   guards against this, but is off by default.
3. **An unchecked offset can be wrong with no bad loop to show it.** With one clock, c1 at +400 ps and
   c2 jammed, A is unchecked at +400 ps.
4. **A last resort can be the faulty counter's reading.** With four clocks on three counters,
   `max_repeats` 0, and c3 stepping by 400 ps after one reading, D gets -400 ps. It's marked.
5. **One silent counter can use up the deadline.** With six clocks on three counters, a timeout of 5 s and
   a deadline of 3 s, four clocks are never measured. With zeroing, the default timeout and a deadline of
   2 s, none is, though three counters passed.
6. **Too few repeats are accepted without a warning.** With two clocks on three counters, c1 at +400 ps
   and `max_repeats` 1, both clocks are unavailable.
7. **A late reading is preferred to one that was on time, if it's listed first.** With a clock drifting
   at 1,000 ps/s, a 100 ms gate and c1 late, A is unchecked at +151 ps by c1, though c2 gave +101 ps on
   time. Each is right for the interval that the report gives it.

## 2027-01-09, second review, of 8b4e433
I looked where the review above didn't, and found one minor bug, in what README.md promises of few
repeats. I found no panic, and no wrong offset beyond the limits that README.md names. The code hasn't
changed since that review, so its bug is still open.

### What I tried
- The text report against the JSON one, line by line apart from the times, and each raw reading against
  the bench's offset, bias and step, on 2,000 generated labs. All agreed, and no counter's readings overlapped.
- 3,000 longer campaigns, with up to 150 clocks, 40 counters, many dead clocks, and faults that begin, end
  or barely exceed the tolerance. The number of repeats, which loops were repeated whole, and the pairs of
  the first three repeats all followed NOTES.md. One faulty counter cost no clock while the rest were
  within 3 ps.
- Sound counters that use up most of the tolerance, which found the bug.
- Fractions, exponents, quoted numbers, nulls, a byte order mark, swapped files, and names that look like
  the report's own text. Gates of over a minute.
- Two signals up to 50 ms apart, signals from `timeout`, a terminal that hangs up, a non-blocking pipe with
  a slow reader, and a limit on the file's size. The report came whole, or the exit code was 3.

### Bugs
**1. Minor: with the 1 or 2 repeats that README.md calls enough, one faulty counter can cost working
clocks, though any two of the other counters agree.** The plan and the bench:

    {"reference": "R", "clocks": ["A", "B"], "counters": ["c1", "c2", "c3", "c4"], "tolerance_ps": 30,
     "settle_ms": 5, "gate_ms": 10, "deadline_ms": 9000, "max_repeats": 2}

    {"counters": {"c1": {"bias_ps": 12}, "c2": {"bias_ps": 12}, "c3": {"bias_ps": 12},
                  "c4": {"bias_ps": 400}}}

- The right answer: both clocks are cross-checked. README.md's table and rule 5 in NOTES.md say that 2
  repeats are enough on four counters, if "the other counters agree within the tolerance". Here c1 to c3
  read exactly alike, and any two of them make a good loop, of +24 ps.
- What it did: the first loop, on c1 to c3, is bad at +36 ps. Both of B's repeats then use c4, and B is
  unavailable with "the routes disagree".
- With c1 at +400 ps, the rest at +12 ps and `max_repeats` 1, five counters cross-check both clocks, but
  six lose both, in 6 runs of 6.
- Noise does it too. With nine clocks, six counters and `max_repeats` 1, where one counter is at +400 ps and
  the rest have `noise_ps` 15, a clock was lost in 13 of 120 labs.
- No clock was lost with 3 repeats, and the default is 5. If "agree" is meant to say that any *three* of the
  other counters make a good loop, then only the wording is wrong.

### For the owner to decide
These add to the list above, and I saw each happen. All but the last follow from documented rules. Clocks
are truly at 0 and the tolerance is 30 ps.
1. **Repeats let noisy counters pass by luck, with exit code 0.** One good loop is enough, however many
   were bad. With one clock on two counters that each have `noise_ps` 200, and the default repeats, 98 of
   200 runs cross-checked it more than 30 ps from the truth, and by up to 193 ps. With no repeats, 24 did.
2. **A counter that fails after a good loop is never in doubt.** Take clocks A to H on three counters, with
   `max_repeats` 0, D dead, and c1 stepping by 400 ps after one reading. C is unchecked at +400 ps by c1,
   though later loops on c1 are bad.
3. **An unchecked offset can be contradicted by the clock's other readings, with no warning.** Take one
   clock on three counters, with c1 late and at +400 ps, and c3 jammed. No loop is judged, and A is
   unchecked at +400 ps, though c2 read 0 ps four times, and c1's own readings also gave -400 ps twice.
4. **Zeroing with `"readings": 1` can't find a counter unsteady.** Two counters with `noise_ps` 200 passed a
   `max_spread_ps` of 20 in 100 runs of 100.
5. **In a long campaign, repeats go back to faulty counters,** since a suspicion lapses after ten rounds. In
   one lab of 46 clocks, with three of its six counters faulty, a working clock spent its last three repeats
   on the same late counter, and ended unchecked. Of the 3,000 campaigns, 8 lost a working clock while three
   or more counters were sound. Each had three faulty ones.
6. **With many thousands of counters, the report can be seconds late.** With 10,600 clocks on 16,000
   counters that are all at +400 ps, and a deadline of 3 s, it came after more than 6 s. README.md says
   "straight afterward", but no real lab is that large.
