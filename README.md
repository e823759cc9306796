# clockcomp
A timing lab uses clockcomp to find how far each of its clocks is from a reference clock, before a
deadline. The program compares pairs of clocks on several counters at once, in *loops* such as
reference → A → B → reference. The differences around a loop should sum to nearly zero, so a loop that
doesn't is repeated on other counters. The report gives each clock's offset, how far it can be trusted,
and every reading behind it.

The clocks, switches and counters are stand-ins, whose faults you choose.

## A first run
The program reads two files. The *plan* says what to measure, and this one is example/first-plan.json:

    {
      "reference": "UTC(LAB)",
      "clocks": ["maser-1", "maser-2"],
      "counters": ["c1", "c2", "c3", "c4", "c5", "c6"],
      "tolerance_ps": 30,
      "settle_ms": 200,
      "gate_ms": 300,
      "deadline_ms": 30000
    }

The *bench* says how the stand-ins behave. In example/first-bench.json, counter c2 reads 400 ps too high:

    {
      "clocks": {"maser-1": {"offset_ps": 1200}, "maser-2": {"offset_ps": -830}},
      "counters": {"c2": {"bias_ps": 400}}
    }

Build the program with `stet build`, and then run it. Only the times will differ from these.

    $ tmp/main example/first-plan.json example/first-bench.json
    Offsets from UTC(LAB), with a tolerance of 30 ps.
    Began at 2027-01-09T02:39:03.213705Z. Finished after 1.003s.

    Clock    Status           Offset  Interval         Evidence
    maser-1  cross-checked  +1200 ps  702ms to 1.002s  round 2 by c4, against +1200 ps by c5 + c6, after 1 bad loop
    maser-2  cross-checked   -830 ps  702ms to 1.002s  round 2 by c6, against -830 ps by c4 + c5, after 1 bad loop

    Round 1: BAD loop, which sums to +400 ps
      c1  UTC(LAB) -> maser-1  +1200 ps  201ms to 501ms
      c2  maser-1 -> maser-2   -1630 ps  201ms to 501ms
      c3  maser-2 -> UTC(LAB)   +830 ps  201ms to 501ms

    Round 2: good loop, which sums to 0 ps
      c4  UTC(LAB) -> maser-1  +1200 ps  702ms to 1.002s
      c5  maser-1 -> maser-2   -2030 ps  702ms to 1.002s
      c6  maser-2 -> UTC(LAB)   +830 ps  702ms to 1.002s
    $ echo $?
    0

The first loop was bad because of c2, so it was repeated on three other counters, and that checked both
clocks. Add `--json` to get the report as JSON, in which picoseconds are in quotes so that no reader
rounds them. For a larger lab, with noise, drift and a dead clock, try example/plan.json with
example/bench.json.

The program exits with 0 if every clock is cross-checked, 1 if any isn't, 2 for bad input, and 3 if the
report can't be written. After Ctrl-C, SIGTERM or SIGHUP it reports what it has, and ends by that signal.
It waits until all of the report has been read, unless you follow the signal with Ctrl-C.

## Reading the report
A run of the program is a *campaign*, which goes in *rounds*. In each round the switches connect the
counters to their pairs and settle, and then the counters all measure over one interval, the *gate*.

A loop has a *leg* for each pair of clocks that it compares, each on a counter of its own. It's only
*judged* if every leg has a reading, and they all cover the same interval. It's then *good* if their sum
is within the tolerance of zero, and otherwise *bad*. A clock's loops are those with a leg to it.

A *route* is the part of a loop that leads from the reference to a clock, or from that clock back. Above,
maser-1 has one route by c4, and another by c5 and c6. A route gives an *offset*, which is how far the
clock was ahead of the reference over that interval. Times are counted from the start of the campaign.

| Status | Meaning |
|-|-|
| cross-checked | The clock was in a good loop, so two routes on different counters agree within the tolerance. The shorter one gives the offset. |
| unchecked | The clock has a route, but nothing confirms it. See "Unchecked offsets" and "A last resort". |
| unavailable | The clock has no offset. The report says why: there's no usable route, the routes disagree, its routes use a counter in doubt, the campaign ended first, or every counter failed its zeroing. |

**Repeats let noisy counters pass by luck.** One good loop is enough, however many were bad, so a
cross-checked offset can be further from the truth than the tolerance. As a warning, a cross-checked clock
that was in bad loops says how many, as both do above. In JSON it has a field such as `"bad_loops": 2`,
which other clocks don't have. A lucky first try has no bad loops to show.

## The plan
The first six rows are required.

| Field | Meaning |
|-|-|
| `reference` | The reference clock's name |
| `clocks`, `counters` | Lists of their names. Each counter has a switch that can connect any pair. |
| `tolerance_ps` | How far from zero a good loop's sum may be |
| `settle_ms` | How long a switch takes to settle |
| `gate_ms` | How long a reading takes |
| `deadline_ms` | When measuring has to stop. It's a length of time from the start, and not a date. |
| `timeout_ms` | How long an instrument may keep its answer waiting (default 1000) |
| `max_repeats` | How many times a clock may be measured again (default 5) |
| `zeroing` | How to zero the counters first, as "Zeroing" says (by default they aren't) |
| `last_resort` | Whether a clock whose routes disagree gets an offset anyway (default false) |

## The bench
Everything is optional, and whatever is left out is perfect.
- `clocks` gives a clock its `offset_ps`, `drift_ps_per_s` and `is_dead`.
- `counters` gives a counter its `bias_ps`, `noise_ps` (the most, either way) and `fault`, which is
  `silent`, `late`, `jammed_switch` or `bouncing_switch`.
- A counter may also have `step_ps` and `step_after`. Once it has given `step_after` readings, counting
  zeroing and discarded ones, its bias is `bias_ps` plus `step_ps`.

## Repeats
A clock's first loop is its *first try*, and each later one is a *repeat*. No round that leaves a clock
untried has a repeat. Counters that a repeat would have had go to the waiting clock.

One faulty counter costs no working clock if the lab has three counters or more, the reference works,
every two of the other counters make a good loop, there's time before the deadline, and `max_repeats` is
at least:

| If | 3 counters | 4 counters | 5 or more |
|-|-|-|-|
| the fault spoils every loop that it's in, no clock is dead, and every loop on the other counters is good | 3 | 2 | 1 |
| the fault comes and goes, some clocks are dead, or three of the other counters can make a bad loop | 3 | 3 | 3 |

For example, with a tolerance of 30 ps, counters that are each 12 ps high are good in twos but bad in
threes, so they need the second row. A plan with fewer repeats is accepted and obeyed, though one faulty
counter may then cost a clock.

To choose counters, the program keeps *suspicions*. A suspicion names some counters, at least one of
which was at fault. A bad loop raises one about all of its counters together. A loop that wasn't judged
raises one about each counter that was late, or that lost a reading through its own fault or its
switch's. A good loop clears its counters from every suspicion. A counter is *known to be faulty* while a
suspicion rests on it alone. All of this only guides the choice of counters, and decides no clock's status.

For repeats every suspicion counts, however old. For first tries a suspicion lapses after ten rounds, so
a counter that recovers gets work again. From its fourth repeat on, a clock takes no counter that's known
to be faulty while at least two others aren't. Once every two of those have failed it as a pair, it uses
such a pair again.

## Unchecked offsets
A clock with no good loop is unchecked if it has an *allowed* route. That's one whose readings cover a
single interval, and that has no counter from that clock's own bad loops, and no counter in doubt.

A counter is *in doubt* if, over the whole campaign, it was in a bad loop of any clock and in no good
loop. Their order doesn't matter, and loops that weren't judged don't count. If doubt alone leaves a
clock with no allowed route, its reason is "its routes use a counter in doubt", or `counter_in_doubt` in
JSON. A sound counter can be in doubt, so some true offsets are lost this way. A faulty counter that was
in no bad loop, or in a good one, can still give an unchecked offset.

A route is *on time* if its readings cover exactly their round's gate, and is otherwise *late*. A late
route only gives the offset, for the interval that it covered, if no allowed route of any length was on
time. Within either kind the shortest wins, and then the first measured. Cross-checks and last resorts
don't look at lateness.

## A last resort
With `"last_resort": true`, a clock that would be unavailable because "the routes disagree" is instead
unchecked, at the median of its *direct readings*. **Such an offset may be wrong,** and by any amount:
the readings disagree, and nothing shows which of them is right.

    Clock  Status      Offset  Interval        Evidence
    C      unchecked  +700 ps  112ms to 122ms  round 2 by c1 alone, as a last resort

The direct readings are the usable ones between that clock and the reference, in any of its loops,
judged or not. Each counts as the offset that it gives once any zero is taken off, so +300 ps from the
clock to the reference counts as -300 ps. Of an even number, the median is the lower of the middle two.
The clock's route is the reading with that value, or the first in the report if several have it.

A counter in doubt has its readings counted toward the median, but they're passed over for the route. If
no other reading has the median's value, the clock stays unavailable, with "the routes disagree". So a
campaign with no good loop seldom gets a last resort.

In JSON the clock has `"is_last_resort": true`, and other clocks don't have that field. The exit code is
still 1. What's measured doesn't change, and nor does any other clock.

## Zeroing
Every counter has a delay of its own, and loops can't see delays that cancel. To measure them and take
them off, give the plan all three of these:

    "zeroing": {"readings": 4, "max_spread_ps": 20, "max_delay_ps": 1000}

Before any loop, all the counters measure the reference against itself, in rounds of their own, until
each has `readings` readings. Their mean is the counter's *zero*, to the nearest picosecond, with a half
going to the even one. The largest minus the smallest is its *spread*. An attempt is a *miss* if its
reading is lost or is `late`, which means that it didn't cover exactly its gate. A counter's first miss
is made up in an extra round.

| Status | When |
|-|-|
| failed | At its second miss, with that miss's problem as the reason. Otherwise it's `unsteady` if its spread is above `max_spread_ps`, or else `delay_too_large` if its zero is further than `max_delay_ps` from 0. |
| passed | It got all its readings, and is within both limits. |
| unfinished | The campaign ended before it was judged. No loop is then measured. |

The campaign runs as if the plan listed only the counters that passed, and each reading has its
counter's zero taken off. One faulty counter still costs no working clock on the conditions under
"Repeats", whether or not zeroing catches it. The others have to pass, and their loops are judged once
corrected.

If you add the line above to the first run's plan, c2's 400 ps spoils no loop. The report then has a table
of counters under that of the clocks, followed by their attempts:

    Counter  Status     Zero  Spread  Good loops  Bad loops  Reason
    c1       passed     0 ps    0 ps           1          0
    c2       passed  +400 ps    0 ps           1          0
    …

    Zeroing of c2: passed
      c2  UTC(LAB) -> UTC(LAB)  +400 ps  201ms to 501ms
      …

    Round 1: good loop, which sums to 0 ps
      c1  UTC(LAB) -> maser-1  +1200 ps  2.206s to 2.506s, from a raw +1200 ps
      c2  maser-1 -> maser-2   -2030 ps  2.206s to 2.506s, from a raw -1630 ps
      c3  maser-2 -> UTC(LAB)   +830 ps  2.206s to 2.506s, from a raw +830 ps

The larger lab's plan with zeroing is example/zeroing-plan.json.

In JSON, each of `counters` has `counter`, `status`, `good_loops`, `bad_loops` and its uncorrected
`attempts`. It has a `reason` if it failed, and `zero_ps` and `spread_ps` if it got all its readings. In
a loop, `difference_ps` is the corrected reading, with `raw_ps` beside it.

If every counter fails, each clock's reason is "no counter passed its zeroing" (`no_counter_passed`).
It's "the reference gave no signal" (`no_reference_signal`) instead if no attempt gave a reading and at
least one found no signal.

## Limits
- Two faulty counters whose errors cancel, such as +400 and -400 ps, make a good loop. They can give wrong
  offsets that are called cross-checked.
- A lab with only one counter can't cross-check anything.
- Every switch has to reach every clock, and to settle within the same `settle_ms`.
- A round waits out a silent counter's `timeout_ms`, and no other counter starts anything new
  meanwhile. So a timeout as long as the deadline can cost every later clock.
- Measuring stops at the deadline, and the report is made after that. With many thousands of counters it
  can be seconds late. With 10,600 clocks, 16,000 counters that were all 400 ps high and a deadline of
  3 s, it came after about 4.5 s.
- Counters have to be armed within `settle_ms`, or 50 ms if that's longer. With tens of thousands of
  stand-ins some aren't, and fail their zeroing as `late`.
- Zeroing only catches a noisy counter if it takes several `readings`. Noise in a zero goes into every
  corrected reading of that counter, and repeats don't average it out. So ask for more `readings`, and
  leave room for it in `tolerance_ps`.
- A counter is only zeroed once. If its delay steps later, only the loops can catch that.
- Zeroing counts against the deadline, and no loop begins until every counter has been judged. So a
  silent counter's `timeout_ms` is waited out twice first.

## What's proved
The proofs take the plan as it was read, and trust the times that the instruments give. They cover what
the report is made from. Reading the files, and writing the report as text or JSON, are only tested,
except where this says otherwise.

**Readings**
- A reading is what its own counter answered for that loop's gate. It's only used if its switch, asked
  afterward, says that it was on the right pair and had settled before the reading began.
- An answer that comes in time and passes that check is accepted as a reading. That every accepted
  reading then reaches its loop is only tested.
- No counter is on two legs in a round, and no switch is asked for any pair but its leg's.

**Loops**
- A loop is judged, and is good or bad, exactly as "Reading the report" says. Its sum is exact.
- No round's loops are left out, and each is judged from all the usable readings recorded for it.

**Offsets**
- An offset's routes are parts of one loop that this campaign measured, and carry that loop's round.
- A clock is cross-checked exactly when it's in a good loop. Its two routes then share no counter, cover
  the same interval and agree within the tolerance.
- If all the counters but one are exactly right, a cross-checked offset is within the tolerance of the
  truth. Noise in those counters or their zeros can add to that.
- `bad_loops` in JSON is the true count, and appears on just the clocks that should have it. The same
  count in the table's evidence is only tested.
- Any other clock's status and route are as "Unchecked offsets" says, and so is when doubt is given as
  the reason. That a tie goes to the first measured is only tested.
- No unchecked offset comes from a counter in doubt, and that includes last resorts.
- If no loop was measured, each clock's reason is that the campaign ended first, unless every counter
  failed its zeroing. Then it's as "Zeroing" says.

**Last resorts**
- A last resort is only given if the plan asks, and only to a clock whose routes disagree. On the same
  measurements, asking changes no other clock.
- Such a clock gets the reading that "A last resort" describes, whenever there is one. That each direct
  reading counts just once toward the median, and that "first" follows the report's order, are only tested.
- A last resort is marked in its row of the table and in its JSON entry. No other clock's entry has
  `is_last_resort`.

**Zeroing**
- With zeroing, loops use only counters that passed, and each reading is exactly the raw one minus its
  own counter's zero. Without zeroing, it's the raw one.
- Once a counter has failed its zeroing, neither it nor its switch is asked anything more.
- A zeroing reading is that counter's own answer for the reference against itself. It was taken after
  the switch had settled, over exactly a gate that the counter was asked for.
- A counter's zero, spread and status follow from its readings and misses as "Zeroing" says. Sorting its
  attempts into readings and misses is only tested.

**Repeats**
- The schedule puts no repeat in a round while a clock is still in its queue for first tries. That the
  queue holds just the clocks that haven't been measured is only tested.
- A campaign doesn't say that it has finished while one counter could be to blame for a clock's having
  no good loop. Whichever counter you pick, such a clock has been tried alone against the reference
  without it. This needs a `max_repeats` of at least 3, and two counters besides the one you picked. With
  zeroing, those two must have passed.
- From its fourth repeat on, a clock is given no counter that's known to be faulty while two others
  aren't. Counting its repeats, and working out which counters are faulty, are only tested.
- A counter that's suspected, or known to be faulty, stays so for repeats until it's in a good loop. That
  repeats then prefer other counters is only tested.

**Getting a report**
- The program never panics, whatever the files hold or the instruments answer. Running out of memory or
  being killed still loses the report.
- Signals are caught from before the campaign begins until its report has been written. Which signals,
  and what they then do, is only tested.

## What's only tested
Besides the points named above, these are tested but not proved.
- One faulty counter costs no clock, from end to end. Steady faults are tried with exactly the repeats in
  the table under "Repeats", including in campaigns long enough for a suspicion to lapse. One repeat
  fewer is shown to lose a clock, or two fewer with three counters. Faults that come and go, dead clocks,
  and other counters that are slightly off are generated.
- A campaign finishes, a sound counter passes its zeroing, and a loop on sound counters is good.
- The right counters are suspected, first tries and repeats come in their order, and a pair is only used
  again when it should be.
- Measuring stops at the deadline or on a signal, an instrument is given its time to answer, and a
  counter's gates in different rounds don't overlap.
- Zeroing measures all the counters that are still to be judged at once, lists every attempt, and ends
  before any loop begins. The schedule is then the one for the counters that passed.
- `last_resort` changes nothing that's measured.
- The report counts each counter's good and bad loops rightly.
- The shorter of its two routes gives a cross-checked offset.
- The stand-ins behave as the bench says, and the exit codes are as above.

The tests include lost and late calls, and campaigns of 3,000 clocks with and without zeroing, and
with last resorts.

## Working on it
Run `stet prove --thorough` and `stet test --thorough --scripts` to check a change. NOTES.md has the rules
that must always hold, and the finer ones that aren't given here.

| To change | Look in src/ at |
|-|-|
| The command, and what it reads | main.stet, plan.stet |
| The course of a campaign | campaign.stet, zeroing_rounds.stet, loop_rounds.stet |
| Which counters measure which clocks | schedule.stet, suspects.stet |
| How the instruments are called | rounds.stet, instruments.stet |
| How a reading, a loop or a counter's zero is judged | measurement.stet, loops.stet, zeroing.stet |
| A clock's status and offset | findings.stet, offsets.stet, routes.stet, doubt.stet, last_resort.stet |
| The reports | text_report.stet, json_report.stet |

Real instruments would provide the two ports in src/instruments.stet, as src/bench.stet does.
