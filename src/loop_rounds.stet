// Runs the rounds that measure loops, as src/schedule.stet chooses them.
import tasks
import ./instruments { Counters, Switches, Timebase }
import ./loops { Trial }
import ./measurement { Leg }
import ./plan { Plan }
import ./rounds { Round, has_time_for_a_round, is_genuine, measure_at_once }
import ./schedule { Assignment, Schedule, share_no_counter, was_tried_enough }

// Adds each loop to `trials`, and returns whether it got to the end of the schedule.
pub fn compare_clocks(
  plan: Plan,
  zeros: Map<Text, Int>,
  timebase: Timebase,
  edit trials: List<Trial>,
) -> Bool {
  proved require trials.is_empty()
  claim are_the_measured_trials(trials, plan.settle)
  claim every trial in trials { trial.is_corrected_by(zeros) }
  claim every trial in trials { trial.uses_only(plan.counters) }
  claim before Switches.connect(counter, _) { plan.counters.has(counter) }
  claim before Switches.position(counter) { plan.counters.has(counter) }
  claim before Counters.measure(counter, _) { plan.counters.has(counter) }
  claim if result {
    every clock in plan.clocks { was_tried_enough(clock, trials, plan.counters, plan) }
  }

  var schedule = Schedule(plan), round = 1
  loop {
    invariant round == measure_loops.calls.size + 1
    invariant every trial in trials { trial.is_corrected_by(zeros) }
    invariant every trial in trials { trial.uses_only(plan.counters) }
    invariant are_the_measured_trials(trials, plan.settle)
    invariant schedule.plan == plan and schedule.recorded == trials
    invariant every clock in plan.clocks { schedule.accounts_for(clock) }

    assignments = schedule.next_round()
    if assignments.is_empty() { return true }
    if not has_time_for_a_round(plan, timebase) { return false }

    loops = legs_of(assignments, plan.reference)
    results = measure_loops(plan, zeros, timebase, round, loops)
    schedule.record_round(assignments, results)
    trials.append(results)
    if tasks.is_canceled() { return false }
    round += 1
  }
}

fn legs_of(round: [Assignment], reference: Str) -> List<List<Leg>> {
  proved require share_no_counter(round)
  claim has_one_job_each(result)
  claim result.size == round.size and every i, legs in result { round[i].is_met_by(legs) }

  round.map(each => each.legs(reference))
}

// Runs one round of loops, and takes each counter's zero off its reading.
pub fn measure_loops(
  plan: Plan,
  zeros: Map<Text, Int>,
  timebase: Timebase,
  round: Size,
  loops: [List<Leg>],
) -> List<Trial> {
  proved require has_one_job_each(loops)
  claim result.size == loops.size
  claim every i, trial in result { trial.round == round and trial.has_legs(loops[i]) }
  claim every trial in result { trial.is_corrected_by(zeros) }
  claim every trial in result {
    every each in trial.measurements { is_genuine(each, trial.gate, plan.settle) }
  }

  measured = measure_at_once(plan, timebase, all_legs(loops))
  as_trials(measured, round, loops).map(trial => trial.corrected(zeros))
}

fn all_legs(loops: [List<Leg>]) -> List<Leg> {
  proved require has_one_job_each(loops)
  claim result == loops.flat_map(legs => legs) and result.all_distinct(leg => leg.counter)

  loops.flat_map(legs => legs)
}

// Deals the round's measurements back out to the loops that its legs came from.
fn as_trials(measured: Round, round: Size, loops: [List<Leg>]) -> List<Trial> {
  proved require measured.measurements.map(each => each.leg) == loops.flat_map(legs => legs)
  claim result.size == loops.size
  claim every i, trial in result {
    trial.round == round and trial.gate == measured.gate and trial.has_legs(loops[i])
  }

  claim every trial in result {
    every each in trial.measurements { measured.measurements.has(each) }
  }

  var trials = List<Trial>(), dealt = 0
  for done, legs in loops {
    invariant measured.measurements[dealt..].map(each => each.leg)
      == loops[done..].flat_map(rest => rest)

    measurements = measured.measurements[dealt..dealt + legs.size]
    trials.push(Trial { round, gate: measured.gate, measurements })
    dealt += legs.size
  }

  trials
}

// Whether no counter is on two legs, of one loop or of different loops.
spec fn has_one_job_each(loops: [List<Leg>]) -> Bool {
  every j in 0..loops.size {
    loops[j].all_distinct(leg => leg.counter) and every i in 0..j {
      every a in loops[i] {
        every b in loops[j] { a.counter != b.counter }
      }
    }
  }
}

// Whether these are the trials of every round that was run and no others, with genuine readings.
pub spec fn are_the_measured_trials(trials: [Trial], settle: Duration) -> Bool {
  every measure_loops(_, _, _, _, _) returned results {
    every trial in results { trials.has(trial) }
  }
    and every trial in trials {
      any measure_loops(_, _, _, round, _) returned results {
        results.has(trial) and trial.round == round
      }
    }
    and every trial in trials {
      every each in trial.measurements { is_genuine(each, trial.gate, settle) }
    }
}
