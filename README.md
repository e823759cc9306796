# clockcomp
Compares each of a timing lab's clocks with a reference, on several counters at once, before a
deadline. It measures loops such as reference → A → B → reference, whose differences should sum to
nearly zero, and repeats a bad loop on other counters. The clocks, switches and counters are
stand-ins, whose faults you choose.

    stet build
    tmp/main example/plan.json example/bench.json
    tmp/main --json example/plan.json example/bench.json

In that example, counter c2 is 400 ps out and the rubidium clock is dead. The report looks like
this, give or take the noise:

    Clock     Status            Offset  Interval          Evidence
    maser-1   cross-checked   +1200 ps  1.205s to 1.505s  round 3 by c4, against +1197 ps by c5 + c6, after 1 bad loop
    …
    rubidium  unavailable                                 no usable route

    Round 1: BAD loop, which sums to +404 ps
      c1  UTC(LAB) -> maser-1  +1200 ps  201ms to 501ms
      c2  maser-1 -> maser-2   -1626 ps  201ms to 501ms
      c3  maser-2 -> UTC(LAB)   +830 ps  201ms to 501ms
    …

An offset is how far the clock was ahead of the reference over that interval, which is counted from
the start of the campaign. In JSON, picoseconds are in quotes, so that no reader rounds them.

| Status | Meaning |
|-|-|
| cross-checked | Two routes to the reference, on different counters, agree within the tolerance. |
| unchecked | There's a route, but nothing confirms it. Or it's a last resort, if the plan asks for those. |
| unavailable | There's no usable route, the routes disagree, its routes use a counter in doubt, the campaign ended first, or no counter passed its zeroing. |

**Repeats let noisy counters pass by luck.** One good loop is enough, however many were bad, so a
cross-checked offset can be further from the truth than the tolerance. Zeroing only catches noise if it
takes several `readings`. As a warning, a cross-checked clock that was in bad loops says how many. Its
evidence ends with ", after 1 bad loop", ", after 2 bad loops" and so on. In JSON it has `"bad_loops": 2`,
and other clocks don't have that field. A lucky first try has no bad loops to show.

A counter is *in doubt* if, over the whole campaign, it was in a bad loop of any clock and in no good
loop. Their order doesn't matter, and loops that weren't judged don't count. An unchecked offset comes
from an *allowed* route, which has no counter in doubt, and none from that clock's own bad loops. If
doubt alone leaves a clock without one, its reason is "its routes use a counter in doubt", or
`counter_in_doubt` in JSON. A sound counter can be in doubt, so some true offsets are lost this way. A
faulty counter that was in no bad loop, or in a good one, can still give an unchecked offset. A last
resort is chosen differently, as its section says.

A route is *on time* if its readings cover exactly their round's gate, and is otherwise *late*. An
unchecked offset only comes from a late route if the clock has no allowed one that's on time, however
long. Within either kind the shortest wins, and then the first measured. Cross-checks and last resorts
don't look at lateness.

It exits with 0 if every clock is cross-checked, 1 if any isn't, 2 for bad input, and 3 if the report
can't be written. After Ctrl-C, SIGTERM or SIGHUP it reports what it has, and ends by that signal.
It waits until all of the report has been read, unless you follow the signal with Ctrl-C.

## The plan
| Field | Meaning |
|-|-|
| `reference`, `clocks`, `counters` | Their names. Each counter has a switch that can connect any pair. |
| `tolerance_ps` | How far from zero a good loop's sum may be |
| `settle_ms` | How long a switch takes to settle |
| `gate_ms` | How long a reading takes |
| `deadline_ms` | When measuring has to stop, counted from the start |
| `timeout_ms` | How long an instrument may keep its answer waiting (default 1000) |
| `max_repeats` | How many times a clock may be measured again (default 5) |
| `zeroing` | How to zero the counters first, as below (by default they aren't) |
| `last_resort` | Whether a clock whose routes disagree gets an offset anyway, as below (default false) |

One faulty counter costs no working clock if the lab has three counters or more, the reference works,
every two of the other counters make a good loop, there's time before the deadline, and `max_repeats` is
at least:

| If | 3 counters | 4 counters | 5 or more |
|-|-|-|-|
| the fault spoils every loop that it's in, no clock is dead, and every loop on the other counters is good | 3 | 2 | 1 |
| the fault comes and goes, some clocks are dead, or three of the other counters can make a bad loop | 3 | 3 | 3 |

So one or two repeats are only enough if every loop on the other counters, of two or of three, is good. If
only every two of them make a good loop, it takes 3. With a tolerance of 30 ps, for example, counters that
are each 12 ps high are good in twos, but bad in threes.

No round that leaves a clock untried has a repeat. Counters that a repeat would have had go to the waiting
clock.

From its fourth repeat on, a clock takes no counter that's known to be faulty while at least two others
aren't. Once every two of those have failed it as a pair, it uses such a pair again. In choosing a
repeat's counters, every suspicion counts, however old, until good loops have cleared it. For first tries
a suspicion lapses after ten rounds, so a counter that recovers gets work again.

## Zeroing
Every counter has a delay of its own, and loops can't see delays that cancel. To measure them and take
them off, give the plan all three of these:

    "zeroing": {"readings": 4, "max_spread_ps": 20, "max_delay_ps": 1000}

Before any loop, all the counters measure the reference against itself, in rounds of their own, until
each has `readings` readings. Their mean is the counter's *zero*, to the nearest picosecond, with a half
going to the even one. The largest minus the smallest is its *spread*. An attempt is a *miss* if its
reading is lost or is `late`, which means that it didn't cover exactly its gate. A counter's first miss
is made up in an extra round.

| Status | When |
|-|-|
| failed | At its second miss, with that miss's problem as the reason. Otherwise it's `unsteady` if its spread is above `max_spread_ps`, or else `delay_too_large` if its zero is further than `max_delay_ps` from 0. |
| passed | It got all its readings, and is within both limits. |
| unfinished | The campaign ended before it was judged. No loop is then measured. |

The campaign runs as if the plan listed only the counters that passed, and each reading has its
counter's zero taken off. One faulty counter still costs no working clock on the conditions above,
whether or not zeroing catches it. The others have to pass, and their loops are judged once corrected.

    tmp/main example/zeroing-plan.json example/bench.json

Here c2's 400 ps spoils no loop. The counters' table comes under the clocks', and then their attempts:

    Counter  Status     Zero  Spread  Good loops  Bad loops  Reason
    c1       passed    +2 ps    6 ps           1          0
    c2       passed  +403 ps    4 ps           1          0
    …

    Zeroing of c2: passed
      c2  UTC(LAB) -> UTC(LAB)  +404 ps  201ms to 501ms
      …

    Round 1: good loop, which sums to -5 ps
      c1  UTC(LAB) -> maser-1  +1203 ps  2.207s to 2.507s, from a raw +1205 ps
      c2  maser-1 -> maser-2   -2038 ps  2.207s to 2.507s, from a raw -1635 ps
      c3  maser-2 -> UTC(LAB)   +830 ps  2.207s to 2.507s, from a raw +830 ps

In JSON, each of `counters` has `counter`, `status`, `good_loops`, `bad_loops` and its uncorrected
`attempts`. It has a `reason` if it failed, and `zero_ps` and `spread_ps` if it got all its readings. In
a loop, `difference_ps` is the corrected reading, with `raw_ps` beside it.

If every counter fails, each clock's reason is "no counter passed its zeroing" (`no_counter_passed`).
It's "the reference gave no signal" (`no_reference_signal`) instead if no attempt gave a reading and at
least one found no signal.

## A last resort
With `"last_resort": true`, a clock that would be unavailable because "the routes disagree" is instead
unchecked, at the median of its *direct readings*. **Such an offset may be wrong,** and by any amount:
the readings disagree, and nothing shows which of them is right.

    Clock  Status      Offset  Interval        Evidence
    C      unchecked  +700 ps  112ms to 122ms  round 2 by c1 alone, as a last resort

The direct readings are the usable ones between that clock and the reference, in any of its loops,
judged or not. Each counts as the offset that it gives once any zero is taken off, so +300 ps from the
clock to the reference counts as -300 ps. Of an even number, the median is the lower of the middle two.
The clock's route is the reading with that value, or the first in the report if several have it.

Like any unchecked offset, a last resort never comes from a counter in doubt. That counter's readings
count toward the median, but are passed over for the route. If no other reading has the median's value,
the clock stays unavailable, with "the routes disagree". So a campaign with no good loop seldom gets one.

In JSON the clock has `"is_last_resort": true`, and other clocks don't have that field. The exit code is
still 1. What's measured doesn't change, and nor does any other clock.

## Limits
- Noise in a zero goes into every corrected reading of that counter, and repeats don't average it out.
  Ask for more `readings`, and leave room for it in `tolerance_ps`.
- A counter is only zeroed once. If its delay steps later, only the loops can catch that.
- Zeroing counts against the deadline, and no loop begins until every counter has been judged. So a
  silent counter's `timeout_ms` is waited out twice first.
- Counters have to be armed within `settle_ms`, or 50 ms if that's longer. With tens of thousands of
  stand-ins some aren't, and fail their zeroing as `late`.
- One good loop is enough, even on counters that were in bad ones. So two faulty counters whose errors
  cancel, such as +400 and -400 ps, can give wrong offsets that are called cross-checked.
- A late reading can still give an unchecked offset, for the interval that it covered, if no allowed
  route was on time.
- A round waits out a silent counter's `timeout_ms`, and no other counter starts anything new
  meanwhile. So a timeout as long as the deadline can cost every later clock.
- Routes that disagree to the end leave the clock unavailable, unless it gets a last resort. The report
  still has their readings.
- The two routes of a cross-check use different counters, so one counter alone can't check anything.
- The deadline is a length of time from the start, and not a date. Measuring stops then, and the
  report is printed straight afterward.
- Every switch has to reach every clock, and to settle within the same `settle_ms`.
- A plan with fewer repeats than the table above asks for is accepted and obeyed, though one faulty
  counter may then cost a clock.

## The bench
Everything is optional, and whatever is left out is perfect.
- `clocks` gives a clock its `offset_ps`, `drift_ps_per_s` and `is_dead`.
- `counters` gives a counter its `bias_ps`, `noise_ps` (the most, either way) and `fault`, which is
  `silent`, `late`, `jammed_switch` or `bouncing_switch`.
- A counter may also have `step_ps` and `step_after`. Once it has given `step_after` readings, counting
  zeroing and discarded ones, its bias is `bias_ps` plus `step_ps`.

Real instruments would provide the two ports in src/instruments.stet, as src/bench.stet does.

## What's proved
A loop has a *leg* for each pair of clocks that it compares. A *route* is the part of a loop that leads
from the reference to a clock, or from that clock back. A clock's loops are those with a leg to it.

These rules take the plan as it was read, and trust the times that the instruments give. They cover what
the report is made from. Reading the files, and writing the report as text or JSON, are only tested.

**Readings**
- A reading is what its own counter answered for that loop's gate. It's only used if its switch, asked
  afterward, says that it was on the right pair and had settled before the reading began.
- An answer that comes in time and passes that check is accepted as a reading. That every accepted
  reading then reaches its loop is only tested.
- No counter is on two legs in a round, and no switch is asked for any pair but its leg's.

**Loops**
- A loop is judged exactly when it's complete, has a different counter on each leg, and its readings
  cover the same interval. Its sum is exact, and it's good exactly when that's within the tolerance.
- No round's loops are left out, and each is judged from all the usable readings recorded for it.

**Offsets**
- An offset's routes are parts of one loop that this campaign measured, and carry that loop's round.
- A clock is cross-checked exactly when it's in a good loop. Its two routes then share no counter, cover
  the same interval and agree within the tolerance.
- If all the counters but one are exactly right, a cross-checked offset is within the tolerance of the
  truth. Noise in those counters or their zeros can add to that, and two faulty counters can give a
  wrong offset, as "Limits" says.
- A cross-checked clock's `bad_loops` in JSON is the number of its loops that were bad, and is left out if
  none was. No other clock has it. The same count in the table's evidence is only tested.
- Any other clock is unchecked, by an allowed route. That's one that covers a single interval, and uses
  no counter that's in doubt or was in one of that clock's bad loops. Only a clock with no such route is
  unavailable, or is given a last resort.
- That route is the shortest allowed one that's on time, or the shortest late one if there's none. That a
  tie goes to the first measured is only tested.
- No unchecked offset comes from a counter in doubt, and that includes last resorts.
- A clock's reason is "its routes use a counter in doubt" exactly when doubt alone left it with no
  allowed route.
- If no loop was measured, each clock's reason is that the campaign ended first, unless every counter
  failed its zeroing. Then it's as "Zeroing" says.

**Last resorts**
- A last resort is only given if the plan asks, and only to a clock whose routes disagree. On the same
  measurements, asking changes no other clock.
- The median is that of all the clock's direct readings, and no others. That each counts just once is
  only tested.
- The clock gets the first direct reading that has the median's value and whose counter isn't in doubt,
  if there is one. That "first" follows the report's order is only tested.
- A last resort is marked in its row of the table and in its JSON entry. No other clock's entry has
  `is_last_resort`.

**Zeroing**
- With zeroing, loops use only counters that passed, and each reading is exactly the raw one minus its
  own counter's zero. Without zeroing, it's the raw one.
- Once a counter has failed its zeroing, neither it nor its switch is asked anything more.
- A zeroing reading is that counter's own answer for the reference against itself. It was taken after
  the switch had settled, over exactly a gate that the counter was asked for.
- A counter's zero, spread and status follow from its readings and misses as "Zeroing" says. Sorting its
  attempts into readings and misses is only tested.

**Repeats**
- The schedule puts no repeat in a round while a clock is still in its queue for first tries. That the
  queue holds just the clocks that haven't been measured is only tested.
- A campaign doesn't say that it has finished while one counter could be to blame for a clock's having
  no good loop. Whichever counter you pick, such a clock has been tried alone against the reference
  without it. This needs a `max_repeats` of at least 3, and two counters besides the one you picked. With
  zeroing, those two must have passed.
- From its fourth repeat on, a clock is given no counter that's known to be faulty while two others
  aren't. Counting its repeats, and working out which counters are faulty, are only tested.
- A counter that's suspected, or known to be faulty, stays so for repeats until it's in a good loop. That
  repeats then prefer other counters is only tested.

**Getting a report**
- The program never panics, whatever the files hold or the instruments answer. Running out of memory or
  being killed still loses the report.
- Signals are caught from before the campaign begins until its report has been written. Which signals,
  and what they then do, is only tested.

## What's only tested
- That one faulty counter costs no clock, from end to end. Steady faults are tried with exactly the
  repeats in the table above, including in campaigns long enough for a suspicion to lapse. One
  repeat fewer is shown to lose a clock, or two fewer with three counters. Faults that come and go, dead
  clocks, and other counters that are slightly off are generated.
- That a campaign finishes, that a sound counter passes its zeroing, and that a loop on sound counters
  is good.
- Which counters are suspected, the order among first tries and among repeats, and when a pair is used again.
- That measuring stops at the deadline or on a signal, and that a counter's gates in different
  rounds don't overlap.
- That zeroing measures all the counters that are still to be judged at once, lists every attempt, and
  ends before any loop begins. That the schedule is then the one for the counters that passed.
- That `last_resort` changes nothing that's measured.
- How many good and bad loops the report says that a counter was in.
- How long an instrument is given to answer.
- That the shorter of its two routes gives a cross-checked offset.
- The stand-ins and the exit codes.

The tests include lost and late calls, and campaigns of 3,000 clocks with and without zeroing, and
with last resorts.
