# clockcomp
Compares each of a timing lab's clocks with a reference, on several counters at once, before a
deadline. It measures loops such as reference → A → B → reference, whose differences should sum to
nearly zero, and repeats a bad loop on other counters. The clocks, switches and counters are
stand-ins, whose faults you choose.

    stet build
    tmp/main example/plan.json example/bench.json
    tmp/main --json example/plan.json example/bench.json

In that example, counter c2 is 400 ps out and the rubidium clock is dead. The report looks like
this, give or take the noise:

    Clock     Status            Offset  Interval          Evidence
    maser-1   cross-checked   +1200 ps  1.205s to 1.505s  round 3 by c4, against +1197 ps by c5 + c6
    …
    rubidium  unavailable                                 no usable route

    Round 1: BAD loop, which sums to +404 ps
      c1  UTC(LAB) -> maser-1  +1200 ps  201ms to 501ms
      c2  maser-1 -> maser-2   -1626 ps  201ms to 501ms
      c3  maser-2 -> UTC(LAB)   +830 ps  201ms to 501ms
    …

An offset is how far the clock was ahead of the reference over that interval, which is counted from
the start of the campaign. In JSON, picoseconds are in quotes, so that no reader rounds them.

| Status | Meaning |
|-|-|
| cross-checked | Two routes to the reference, on different counters, agree within the tolerance. |
| unchecked | There's a route, but nothing confirms it. |
| unavailable | There's no usable route, the routes disagree, or the campaign ended first. |

It exits with 0 if every clock is cross-checked, 1 if any isn't, 2 for bad input, and 3 if the report
can't be written. After Ctrl-C, SIGTERM or SIGHUP it reports what it has, and ends by that signal.

## The plan
| Field | Meaning |
|-|-|
| `reference`, `clocks`, `counters` | Their names. Each counter has a switch that can connect any pair. |
| `tolerance_ps` | How far from zero a good loop's sum may be |
| `settle_ms` | How long a switch takes to settle |
| `gate_ms` | How long a reading takes |
| `deadline_ms` | When measuring has to stop, counted from the start |
| `timeout_ms` | How long an instrument may keep its answer waiting (default 1000) |
| `max_repeats` | How many times a clock may be measured again (default 5) |

## The bench
Everything is optional, and whatever is left out is perfect.
- `clocks` gives a clock its `offset_ps`, `drift_ps_per_s` and `is_dead`.
- `counters` gives a counter its `bias_ps`, `noise_ps` (the most, either way) and `fault`, which is
  `silent`, `late`, `jammed_switch` or `bouncing_switch`.

Real instruments would provide the two ports in src/instruments.stet, as src/bench.stet does.

## What's proved
- A counter's answer becomes a reading exactly when its switch, asked afterward, says that it was on
  the right pair and had settled before the reading began. The instruments' times are trusted.
- A loop is judged exactly when it's complete, has a different counter on each leg, and its readings
  cover the same interval. Its sum is exact, and it's good exactly when that's within the tolerance.
- An offset is cross-checked only when two routes between the clock and the reference share no
  counter, cover the same interval and agree within the tolerance.
- A clock is always cross-checked if one of the loops found for it is good. Finding a clock's loops
  is only tested.
- Whatever one counter says, if the others read true then a cross-checked offset is within the
  tolerance of the truth. Two faulty counters whose errors cancel around a loop can't be detected.

That no counter has two jobs in a round is checked on every round.

The rest is only tested: that repeats go to other counters, that one faulty counter costs no clock
(under the conditions of rule 5 in NOTES.md), that measuring stops at the deadline, the reading of the two files, and the
printing of the report. The tests include lost and late calls, and a campaign of 3,000 clocks.
