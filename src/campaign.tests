import sim
import ./bench { Bench, ClockModel, CounterModel, Fault, run_on_stand_ins }
import ./doubt { counters_in_doubt }
import ./findings
import ./helpers { UpTo40Clocks, plan_for, repeats_needed }
import ./measurement { Interval, Pair }
import ./offsets { Offset, assess }
import ./zeroing { Rules }

// Clock Kn starts n ns ahead of the reference, and gains n ps each millisecond. So readings of
// different intervals, or of the wrong pair, are far outside the tolerance.
fn bench_for(plan: Plan, counters: [(Text, CounterModel)] = []) -> Bench {
  var bench = Bench { counters: Map.of_pairs(counters) }
  for i, clock in plan.clocks {
    bench.clocks[clock] = ClockModel { offset_ps: 1000 * (i + 1), drift_ps_per_s: 1000 * (i + 1) }
  }

  bench
}

fn true_offset(clock: Str, interval: Interval) -> Int {
  if clock == "REF" { return 0 }
  n = clock.trim_prefix("K").to_int() else panic("not a clock of plan_for")
  1000 * n + n * (interval.start + interval.end).micros() / 2000
}

fn Campaign.offset(self, plan: Plan, clock: Str) -> Offset {
  own = @trials.filter(trial => trial.measurements.any(each => each.leg.pair.to == clock))
  in_doubt = counters_in_doubt(@trials, plan)
  assess(own, in_doubt, plan, clock)
}

fn Campaign.has_true_offset(self, plan: Plan, clock: Str) -> Bool {
  @offset(plan, clock) is :cross_checked(route, _)
    and route.offset_ps() == true_offset(clock, route.interval())
}

test "all the counters measure at once, as soon as the switches have settled" {
  sim.set_max_delay(0ms)
  plan = plan_for(8, 6)
  campaign = run_on_stand_ins(plan, bench_for(plan))
  expect campaign.ending == :finished and campaign.elapsed == 24s
  expect campaign.trials.map(trial => trial.gate.start) == [2s, 2s, 14s, 14s]
  expect plan.clocks.all(clock => campaign.has_true_offset(plan, clock))
}

test "one faulty counter among three or more costs no clock" {
  plan = plan_for(each(1, 2, 7), each(3..=7))
  fault: Fault? = each(none, :silent, :late, :jammed_switch, :bouncing_switch)
  faulty = plan.counters[each(0..plan.counters.size)]
  campaign =
    run_on_stand_ins(plan, bench_for(plan, [(faulty, CounterModel { bias_ps: 11, fault })]))
  expect plan.clocks.all(clock => campaign.has_true_offset(plan, clock))
}

test "a steady fault costs no clock with just the repeats needed, even once its suspicion lapses" {
  set_time_limit(120s)
  counter_count = each(3..=6)

  // With 19, 31 or 71 clocks, first tries go back to the faulty counter as its suspicion lapses.
  clock_count = each(2, 19, 31, 71)
  plan = Plan {
    ..plan_for(clock_count, counter_count),
    max_repeats: repeats_needed(counter_count),
    timeout: 6s,  // A late counter's reading arrives, for the wrong interval.
  }

  fault: Fault? = each(none, :silent, :late, :jammed_switch, :bouncing_switch)
  faulty = plan.counters[each(0..counter_count)]
  campaign =
    run_on_stand_ins(plan, bench_for(plan, [(faulty, CounterModel { bias_ps: 11, fault })]))
  expect plan.clocks.all(clock => campaign.has_true_offset(plan, clock))
  if clock_count == 71 { expect campaign.trials.any(trial => trial.round > 12) }
}

// With a tolerance of 10 ps, any two of these make a good loop, but three may not.
type SmallBias = Int where -5 <= it <= 5
type SoundBiases = List<SmallBias> where 2 <= it.size <= 6

test "one or two repeats are enough if all the other counters' loops are good, and otherwise three" (
  clock_count: UpTo40Clocks,
  biases_ps: SoundBiases,
  fault: Fault?,
) {
  sorted = biases_ps.sorted()
  are_threes_good = sorted.first_items(3).sum() >= -10 and sorted.last_items(3).sum() <= 10
  counter_count = biases_ps.size + 1
  plan = Plan {
    ..plan_for(clock_count, counter_count),
    max_repeats: if are_threes_good { repeats_needed(counter_count) } else { 3 },
    timeout: 6s,
  }

  var models = biases_ps.map(bias_ps => CounterModel { bias_ps })
  models.insert(Sim.below(counter_count), CounterModel { bias_ps: 21, fault })
  counters = List.filled_by(counter_count, i => (plan.counters[i], models[i]))
  campaign = run_on_stand_ins(plan, bench_for(plan, counters))
  for clock in plan.clocks {
    expect campaign.offset(plan, clock) is :cross_checked(route, _)
      and (route.offset_ps() - true_offset(clock, route.interval())).abs() <= 5
  }
}

test "with too few repeats, a biased counter can cost a clock, but gives no wrong offset" {
  (clock_count, counter_count, max_repeats) = each((2, 3, 1), (2, 4, 1), (1, 5, 0))
  plan = Plan { ..plan_for(clock_count, counter_count), max_repeats }
  campaign = run_on_stand_ins(plan, bench_for(plan, [("c1", CounterModel { bias_ps: 11 })]))
  lost = plan.clocks.filter(clock => not campaign.has_true_offset(plan, clock))
  expect not lost.is_empty()
  expect lost.all(clock => campaign.offset(plan, clock) is :unavailable(:routes_disagree))
}

test "a repeat doesn't go back to a biased counter that first tries have forgotten" {
  plan = Plan { ..plan_for(31, 3), max_repeats: 2 }
  campaign = run_on_stand_ins(plan, bench_for(plan, [("c1", CounterModel { bias_ps: 11 })]))
  expect plan.clocks.all(clock => campaign.has_true_offset(plan, clock))
}

test "a dead clock is unavailable, and the clock that shared its loop is still checked" {
  plan = plan_for(2, 3)
  var bench = bench_for(plan)
  bench.clocks["K1"] = ClockModel { is_dead: true }
  campaign = run_on_stand_ins(plan, bench)
  expect campaign.offset(plan, "K1") is :unavailable(:no_usable_route)
  expect campaign.has_true_offset(plan, "K2") and campaign.ending == :finished
}

test "a faulty counter doesn't cost a clock whose first loop a dead clock spoiled, among many dead" {
  plan = Plan { ..plan_for(14, 4), max_repeats: 3 }
  var bench = bench_for(plan, [("c1", CounterModel { fault: :bouncing_switch })])

  // K13 shares its first loop with K14.
  for n in [1, 2, 3, 4, 6, 7, 8, 9, 10, 14] { bench.clocks["K{n}"] = ClockModel { is_dead: true } }
  campaign = run_on_stand_ins(plan, bench)
  expect campaign.trials.any(
    trial => trial.measurements.map(each => each.leg.pair.to) == ["K13", "K14", "REF"]
  )
  expect campaign.has_true_offset(plan, "K13")
}

test "a switch that says it's disconnected costs only that reading" {
  plan = plan_for(1, 2)
  Switches.position.answer_next(:disconnected)
  campaign = run_on_stand_ins(plan, bench_for(plan))
  expect campaign.trials.map(trial => trial.readings().size) == [1, 2]
  expect campaign.has_true_offset(plan, "K1")
}

test "a round isn't begun unless it can end before the deadline" {
  sim.set_max_delay(0ms)
  plan = Plan { ..plan_for(4, 3), deadline: 23s }
  campaign = run_on_stand_ins(plan, bench_for(plan))
  expect campaign.ending == :deadline and campaign.elapsed == 12s
  expect campaign.has_true_offset(plan, "K2")
  expect campaign.offset(plan, "K3") is :unavailable(:not_reached)
}

test "a silent counter can't hold the campaign past its deadline, or lose the other readings" {
  sim.set_max_delay(0ms)
  plan = Plan { ..plan_for(1, 2), deadline: 20s, timeout: 1h }
  campaign = run_on_stand_ins(plan, bench_for(plan, [("c2", CounterModel { fault: :silent })]))
  expect campaign.ending == :deadline and campaign.elapsed == 20s
  expect campaign.trials[0].measurements[1].outcome is :lost(:interrupted)
  expect campaign.offset(plan, "K1") is :unchecked(_)
}

test "a sound counter isn't given up on before its gate has closed, however short the timeout" {
  sim.set_max_delay(0ms)
  plan = Plan { ..plan_for(4, 3), settle: 200.1ms, timeout: 500us }
  campaign = run_on_stand_ins(plan, bench_for(plan))
  expect campaign.trials.map(trial => trial.readings().size) == [3, 3]
}

type Micros = Int where 1 <= it <= 200_000
type Millis = Int where 1 <= it <= 200

test "a late counter's answer is kept exactly when it comes within the timeout" (
  settle_us: Micros,
  lateness_ms: Millis,
  spare_us: Micros,
) {
  sim.set_max_delay(0ms)

  // In a test, a stand-in can only answer at a whole millisecond.
  lateness = lateness_ms * 1ms
  timeout = each(lateness + spare_us * 1us, lateness - 1us)
  plan = Plan { ..plan_for(1, 1), settle: settle_us * 1us, gate: lateness * 2, timeout }
  campaign = run_on_stand_ins(plan, bench_for(plan, [("c1", CounterModel { fault: :late })]))
  expect (campaign.trials[0].measurements[0].outcome is :usable(_)) == (lateness < timeout)
}

test "whichever calls are lost or late, every reading that's used is true, and it ends on time" {
  plan = Plan { ..plan_for(4, 5), deadline: 1m }
  campaign = simulate(() => run_on_stand_ins(plan, bench_for(plan)))
  for trial in campaign.trials {
    for reading in trial.readings() {
      (pair, interval) = (reading.leg.pair, reading.interval)
      expect reading.difference_ps
        == true_offset(pair.to, interval) - true_offset(pair.from, interval)
    }
  }

  expect campaign.elapsed <= plan.deadline
}

test "whichever calls are lost or late, no counter is asked for two gates that overlap" {
  plan = Plan { ..plan_for(4, 5), deadline: 1m }
  _ = simulate(() => run_on_stand_ins(plan, bench_for(plan, [
    ("c2", CounterModel { bias_ps: 11 }),
  ])))
  var free_at = Map<Text, Duration>()
  for call in Counters.measure.calls {
    expect call.args.gate.start >= (free_at.get(call.args.counter) else 0s)
    free_at[call.args.counter] = call.args.gate.end
  }
}

type UpTo9Clocks = Int where 1 <= it <= 9
type Health = sound | biased | broken(Fault)
type Rack = List<Health> where 1 <= it.size <= 7

test "with any mix of faults, two sound counters and enough repeats check every clock" (
  clock_count: UpTo9Clocks,
  rack: Rack,
) {
  // Seven counters make 21 teams of two.
  plan = Plan { ..plan_for(clock_count, rack.size), max_repeats: 22 }
  models = List.filled_by(
    rack.size,
    i => (
      plan.counters[i],
      match rack[i] {
        :sound => CounterModel {}
        :biased => CounterModel { bias_ps: 11 }
        :broken(fault) => CounterModel { fault }
      },
    ),
  )
  campaign = run_on_stand_ins(plan, bench_for(plan, models))
  expect campaign.ending == :finished

  for clock in plan.clocks {
    is_checked = campaign.offset(plan, clock) is :cross_checked(_, _)
    if rack.count(health => health is :sound) >= 2 { expect is_checked }
    if is_checked { expect campaign.has_true_offset(plan, clock) }
  }

  var jobs = Set<(Int, Text)>()
  for trial in campaign.trials {
    for measurement in trial.measurements {
      expect jobs.add((trial.round, measurement.leg.counter))
    }
  }
}

test "switches that fail at once don't use up the repeats in an instant" {
  sim.set_max_delay(0ms)
  plan = plan_for(1, 2)
  jammed = CounterModel { fault: :jammed_switch }
  campaign = run_on_stand_ins(plan, bench_for(plan, [("c1", jammed), ("c2", jammed)]))
  expect campaign.trials.map(trial => trial.gate.start) == [2s, 14s, 26s, 38s, 50s, 62s]
}

// The teams that one clock is tried on, if c1 is biased and c3 is jammed.
fn teams_tried(c4: CounterModel) -> List<Text> {
  plan = Plan { ..plan_for(1, 4), max_repeats: 6 }
  (c1, c3) = (CounterModel { bias_ps: 11 }, CounterModel { fault: :jammed_switch })
  campaign = run_on_stand_ins(plan, bench_for(plan, [("c1", c1), ("c3", c3), ("c4", c4)]))
  campaign.trials.map(trial => trial.measurements.map(each => each.leg.counter).join(" "))
}

test "three repeats may take a jammed counter, but later ones use the other pairs again" {
  expect teams_tried(c4: CounterModel { fault: :jammed_switch })
    == ["c1 c2", "c3 c4", "c1 c3", "c2 c4", "c1 c2", "c1 c2", "c1 c2"]
  expect teams_tried(c4: CounterModel { bias_ps: 11 })
    == ["c1 c2", "c3 c4", "c4 c1", "c2 c4", "c1 c2", "c4 c1", "c2 c4"]
}

// Zeroing takes two rounds of 12 s, unless a counter misses.
fn zeroed_plan(clock_count: Size, counter_count: Size) -> Plan {
  zeroing = Rules { readings: 2, max_spread_ps: 5, max_delay_ps: 1000 }
  Plan { ..plan_for(clock_count, counter_count), zeroing }
}

// Each counter's zero if it passed, and otherwise why it didn't, and then its number of attempts.
fn Campaign.zeroing_summary(self) -> List<Text> {
  @calibrations.map(calibration => {
    status: Text = match calibration.status {
      :passed(zero) => "{zero.zero_ps}"
      :failed(:missed(problem)) => problem.name
      :failed(:unsteady(_)) => "unsteady"
      :failed(:delay_too_large(_)) => "delay_too_large"
      :unfinished => "unfinished"
    }

    "{status} after {calibration.attempts.size}"
  })
}

test "all the counters are zeroed at once, and the loops then begin at round 1" {
  sim.set_max_delay(0ms)
  plan = zeroed_plan(2, 3)
  (c1, c3) = (CounterModel { bias_ps: 350 }, CounterModel { bias_ps: -460 })
  campaign = run_on_stand_ins(plan, bench_for(plan, [("c1", c1), ("c3", c3)]))
  expect campaign.zeroing_summary() == ["350 after 2", "0 after 2", "-460 after 2"]
  expect Counters.measure.calls.map(call => call.args.gate.start)
    == [2s, 2s, 2s, 14s, 14s, 14s, 26s, 26s, 26s]
  expect Switches.connect.calls[..6].all(call => call.args.pair == Pair { from: "REF", to: "REF" })
  expect campaign.trials.map(trial => trial.round) == [1] and campaign.ending == :finished
  expect plan.clocks.all(clock => campaign.has_true_offset(plan, clock))
}

test "only the counter that missed is in the extra round" {
  sim.set_max_delay(0ms)
  plan = zeroed_plan(1, 2)
  Counters.measure.answer_next(:out_of_range)
  campaign = run_on_stand_ins(plan, bench_for(plan))
  expect campaign.zeroing_summary() == ["0 after 3", "0 after 2"]
  expect campaign.trials[0].gate.start == 38s and campaign.has_true_offset(plan, "K1")
}

test "the deadline leaves counters unfinished, and an attempt that it cuts off isn't a miss" {
  sim.set_max_delay(0ms)
  plan = Plan { ..zeroed_plan(1, 2), timeout: 10s, deadline: 40s }
  campaign = run_on_stand_ins(plan, bench_for(plan, [("c1", CounterModel { fault: :silent })]))
  expect campaign.zeroing_summary() == ["unfinished after 2", "0 after 2"]
  expect campaign.calibrations[0].attempts[1].outcome is :lost(:interrupted)
  expect campaign.ending == :deadline and campaign.elapsed == 40s and campaign.trials.is_empty()
}

test "a round of zeroing isn't begun unless it can end before the deadline" {
  sim.set_max_delay(0ms)
  (deadline, summary) =
    each((12s, "unfinished after 0"), (24s, "unfinished after 1"), (36s, "0 after 2"))
  plan = Plan { ..zeroed_plan(1, 1), deadline }
  campaign = run_on_stand_ins(plan, bench_for(plan))
  expect campaign.zeroing_summary() == [summary] and campaign.trials.is_empty()
  expect campaign.ending == :deadline and campaign.elapsed == deadline - 12s
}

// Faults that zeroing catches, and then steps that it's too early or too tolerant for.
const zeroing_faults: List<CounterModel> = [
  CounterModel { fault: :silent },
  CounterModel { fault: :late },
  CounterModel { fault: :jammed_switch },
  CounterModel { fault: :bouncing_switch },
  CounterModel { bias_ps: 1001 },
  CounterModel { step_ps: 6, step_after: 1 },
  CounterModel { bias_ps: 500, step_ps: 11, step_after: 2 },
  CounterModel { bias_ps: 500, step_ps: -400, step_after: 4 },
]

test "one faulty counter costs no clock, whether or not zeroing catches it" {
  set_time_limit(120s)
  counter_count = each(3..=5)
  model = zeroing_faults[each(0..zeroing_faults.size)]
  plan = Plan {
    ..zeroed_plan(each(1, 2, 19), counter_count),
    max_repeats: if model.step_after > 2 { 3 } else { repeats_needed(counter_count) },
    timeout: 6s,
  }

  var bench = bench_for(plan)
  for i, counter in plan.counters { bench.counters[counter] = CounterModel { bias_ps: 100 * i } }
  faulty = each(0..counter_count)
  bench.counters[plan.counters[faulty]] = model
  campaign = run_on_stand_ins(plan, bench)
  expect (campaign.calibrations[faulty].status is :passed(_)) == (model.step_after >= 2)
  expect plan.clocks.all(clock => campaign.has_true_offset(plan, clock))
}

// Each loop's round, legs and what came of them, if the clocks don't drift.
fn Campaign.loop_summary(self) -> List<Text> {
  @trials.map(trial => {
    legs = trial.measurements.map(each => "{each.leg.counter} to {each.leg.pair.to}")
    "{trial.round}: {legs} read {trial.readings().map(reading => reading.difference_ps)}"
  })
}

type FaultNumber = Int where 0 <= it < 8
type FaultyRack = List<FaultNumber?> where 1 <= it.size <= 7

test "the campaign runs as if the plan listed only the counters that passed, with no delays" (
  clock_count: UpTo9Clocks,
  rack: FaultyRack,
) {
  plan = zeroed_plan(clock_count, rack.size)
  var bench = Bench {}, passed = Bench {}
  for i, counter in plan.counters {
    model = if rack[i] is some(number) {
      zeroing_faults[number]
    } else {
      CounterModel { bias_ps: i }
    }

    bench.counters[counter] = model
    if rack[i] is none or model.step_after >= 2 {
      passed.counters[counter] = CounterModel {
        step_ps: model.step_ps,
        step_after: max(model.step_after - 2, 0),
      }
    }
  }

  campaign = run_on_stand_ins(plan, bench)
  expect campaign.ending == :finished
  expect campaign.loop_summary()
    == if passed.counters.is_empty() {
      []
    } else {
      run_on_stand_ins(Plan { ..plan, counters: passed.counters.keys(), zeroing: none }, passed)
        .loop_summary()
    }
}

test "whichever calls are lost or late, readings are corrected, and failed counters left alone" {
  plan = Plan { ..zeroed_plan(3, 4), deadline: 2m }
  var bench = bench_for(plan)
  for i, counter in plan.counters { bench.counters[counter] = CounterModel { bias_ps: 400 * i } }
  campaign = simulate(() => run_on_stand_ins(plan, bench))
  for trial in campaign.trials {
    for reading in trial.readings() {
      (pair, interval) = (reading.leg.pair, reading.interval)
      expect reading.difference_ps
        == true_offset(pair.to, interval) - true_offset(pair.from, interval)
    }
  }

  expect campaign.calibrations[3].status is not :passed(_)
  for calibration in campaign.calibrations {
    Calibration { counter, attempts, status } = calibration
    if status is :passed(_) { continue }
    expect attempts.size <= 3
    expect Switches.connect.calls.count(call => call.args.counter == counter) == attempts.size
    expect Switches.position.calls.count(call => call.args.counter == counter) <= attempts.size
    expect Counters.measure.calls.count(call => call.args.counter == counter) <= attempts.size
  }

  expect campaign.elapsed <= plan.deadline
}

test "a cancel in the last round of zeroing begins no loop, but can't unfinish a campaign" {
  sim.set_max_delay(0ms)
  (c2, ending): (CounterModel, Ending) =
    each((CounterModel {}, :interrupted), (CounterModel { fault: :jammed_switch }, :finished))
  plan = Plan {
    ..zeroed_plan(1, 2),
    zeroing: Rules { readings: 1, max_spread_ps: 0, max_delay_ps: 0 },
  }

  bench = bench_for(plan, [("c1", CounterModel { fault: :jammed_switch }), ("c2", c2)])

  // The second round lasts from 12 s to 24 s, but its switches have failed at once.
  campaign = tasks.limit_waits(15s, () => run_on_stand_ins(plan, bench))
  expect campaign.calibrations.all(calibration => calibration.status is not :unfinished)
  expect campaign.trials.is_empty() and campaign.ending == ending and campaign.elapsed == 15s
}

// Each counter's step, in units of 20 ps. It comes after the first round, unless it's at once.
type Steps = List<(Step, Bool)> where 2 <= it.size <= 5
type Step = Int where -2 <= it <= 2

test "last_resort changes nothing that's measured, and no clock whose routes don't disagree" (
  clock_count: UpTo9Clocks,
  steps: Steps,
  has_dead_clock: Bool,
) {
  sim.set_max_delay(0ms)
  plain = Plan { ..plan_for(clock_count, steps.size), max_repeats: each(0, 2) }
  asking = Plan { ..plain, last_resort: true }
  var bench = bench_for(plain)
  for i, (step, is_at_once) in steps {
    bench.counters[plain.counters[i]] = CounterModel {
      step_ps: 20 * step,
      step_after: if is_at_once { 0 } else { 1 },
    }
  }

  if has_dead_clock {
    bench.clocks["K{clock_count}"] = ClockModel { is_dead: true }
  }

  (before, after) = (run_on_stand_ins(plain, bench), run_on_stand_ins(asking, bench))
  expect Campaign { ..after, started_at: before.started_at } == before

  usual = findings.of_clocks(plain, before.trials)
  for i, finding in findings.of_clocks(asking, after.trials) {
    if finding.offset is :last_resort(route) {
      expect usual[i].offset is :unavailable(:routes_disagree)
      counter = route.readings[0].leg.counter
      expect not counters_in_doubt(after.trials, plain).has(counter)
      error_ps = route.offset_ps() - true_offset(finding.clock, route.interval())
      expect error_ps == 0 or error_ps.abs() == bench.counters[counter].step_ps.abs()
    } else {
      expect finding == usual[i]
    }
  }
}
