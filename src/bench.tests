import sim

// Connects c1 from REF to A at time 0, with 2 s to settle, and measures for 2 s from `start`.
fn measure(
  clock: ClockModel,
  counter: CounterModel = CounterModel {},
  start: Duration = 4s,
) -> Counters.measure {
  sim.set_max_delay(0ms)
  bench = Bench { clocks: Map.of_pairs([("A", clock)]), counters: Map.of_pairs([("c1", counter)]) }
  with Contacts = Relays {} {
    with Switches, Counters = StandIns { bench, timebase: Timebase.start(), settle: 2s } {
      _ = Switches.connect("c1", Pair { from: "REF", to: "A" })
      tasks.limit_waits(1m, () => Counters.measure("c1", Interval { start, end: start + 2s }))
    }
  }
}

const drifting = ClockModel { offset_ps: 1000, drift_ps_per_s: 10 }

test "a reading is the difference in the middle of the gate, plus the bias" {
  expect measure(drifting, CounterModel { bias_ps: 3 })
    == :sampled(Sample { interval: Interval { start: 4s, end: 6s }, difference_ps: 1053 })
}

test "a late counter says which interval it covered" {
  expect measure(drifting, CounterModel { fault: :late })
    == :sampled(Sample { interval: Interval { start: 5s, end: 7s }, difference_ps: 1060 })
}

test "a reading is wrong if the switch was settling" {
  expect measure(drifting, start: 1s) is :sampled(sample) and sample.difference_ps == 51_020
}

test "some faults leave no reading" {
  expect measure(ClockModel { is_dead: true }) == :no_signal
  expect measure(drifting, CounterModel { fault: :jammed_switch }) == :no_signal
  expect measure(drifting, CounterModel { bias_ps: Int.max_value() }) == :out_of_range
  expect measure(drifting, CounterModel { fault: :silent }) == :timed_out
}
