import sim

// Connects c1 from REF to A at time 0, with 2 s to settle, and measures for 2 s from `start`.
fn measure(
  clock: ClockModel,
  counter: CounterModel = CounterModel {},
  start: Duration = 4s,
) -> Counters.measure {
  sim.set_max_delay(0ms)
  bench = Bench { clocks: Map.of_pairs([("A", clock)]), counters: Map.of_pairs([("c1", counter)]) }
  with Contacts = Relays {}, Tallies = Tally {} {
    with Switches, Counters = StandIns { bench, timebase: Timebase.start(), settle: 2s } {
      _ = Switches.connect("c1", Pair { from: "REF", to: "A" })
      tasks.limit_waits(1m, () => Counters.measure("c1", Interval { start, end: start + 2s }))
    }
  }
}

const drifting = ClockModel { offset_ps: 1000, drift_ps_per_s: 10 }

test "a reading is the difference in the middle of the gate, plus the bias" {
  expect measure(drifting, CounterModel { bias_ps: 3 })
    == :sampled(Sample { interval: Interval { start: 4s, end: 6s }, difference_ps: 1053 })
}

test "a late counter says which interval it covered" {
  expect measure(drifting, CounterModel { fault: :late })
    == :sampled(Sample { interval: Interval { start: 5s, end: 7s }, difference_ps: 1060 })
}

test "a reading is wrong if the switch was settling" {
  expect measure(drifting, start: 1s) is :sampled(sample) and sample.difference_ps == 51_020
}

test "some faults leave no reading" {
  expect measure(ClockModel { is_dead: true }) == :no_signal
  expect measure(drifting, CounterModel { fault: :jammed_switch }) == :no_signal
  expect measure(drifting, CounterModel { bias_ps: Int.max_value() }) == :out_of_range
  expect measure(drifting, CounterModel { fault: :silent }) == :timed_out
}

// What c1 and c2, which share one model, read in turn from REF to each of these clocks.
fn readings_of(counter: CounterModel, clocks: [Str]) -> List<Text> {
  sim.set_max_delay(0ms)
  bench = Bench {
    clocks: Map.of_pairs([
      ("dead", ClockModel { is_dead: true }),
      ("low", ClockModel { offset_ps: Int.min_value() }),
    ]),
    counters: Map.of_pairs([("c1", counter), ("c2", counter)]),
  }

  timebase = Timebase.start()
  with Contacts = Relays {}, Tallies = Tally {} {
    with Switches, Counters = StandIns { bench, timebase, settle: 0s } {
      clocks.map(clock => {
        ["c1", "c2"]
          .map(name => {
            _ = Switches.connect(name, Pair { from: "REF", to: clock })
            start = timebase.now() + 1s
            match Counters.measure(name, Interval { start, end: start + 2s }) {
              :sampled(sample) => "{sample.difference_ps}"
              else => "-"
            }
          })
          .join(" ")
      })
    }
  }
}

test "a counter steps once it has given that many readings of its own" {
  stepping = CounterModel { bias_ps: 3, step_ps: -10, step_after: 2 }
  expect readings_of(stepping, ["REF", "A", "A", "A"]) == ["3 3", "3 3", "-7 -7", "-7 -7"]
  expect readings_of(CounterModel { ..stepping, step_after: 0 }, ["A"]) == ["-7 -7"]
}

test "a reading that will be discarded counts toward the step, but no reading doesn't" {
  stepping = CounterModel { bias_ps: -1, step_ps: 5, step_after: 1 }
  expect readings_of(stepping, ["dead", "low", "A", "A"]) == ["- -", "- -", "-1 -1", "4 4"]
  expect readings_of(CounterModel { ..stepping, fault: :bouncing_switch }, ["A", "A"])
    == ["49999 49999", "50004 50004"]
}

test "a bias and its step may add up to more than 64 bits" {
  most = Int.max_value()
  expect readings_of(CounterModel { bias_ps: most, step_ps: 2 }, ["low", "A"]) == ["1 1", "- -"]
}

test "a step can't come after a negative number of readings" {
  expect json.decode_strict<Bench>(`{"counters": {"c1": {"step_after": -1}}}`) fails json.Error {
    path: "counters.c1.step_after",
    ..,
  }
}
