// Zeroes the counters if the plan asks for that, and then runs the schedule.
import tasks
import ./instruments { Counters, Switches, Timebase }
import ./loops { Trial }
import ./measurement { Leg, Pair }
import ./plan { Plan }
import ./rounds { Round, has_time_for_a_round, is_genuine, measure_at_once }
import ./schedule { Assignment, Schedule, got_past, share_no_counter, was_tried_enough }
import ./zeroing { Calibration, Rules }

pub data Campaign {
  started_at: Moment,
  elapsed: Duration,
  ending: Ending,
  calibrations: List<Calibration> = [],  // one for each counter, if the plan has zeroing
  trials: List<Trial>,
}

pub table Ending | message: Str {
  finished       | "Finished"
  deadline       | "Stopped for the deadline"
  interrupted    | "Interrupted"
}

// Whether these are the trials of every round that was run and no others, with genuine readings.
spec fn are_the_measured_trials(trials: [Trial], settle: Duration) -> Bool {
  every run_loops(_, _, _, _, _) returned results {
    every trial in results { trials.has(trial) }
  }
    and every trial in trials {
      any run_loops(_, _, _, round, _) returned results {
        results.has(trial) and trial.round == round
      }
    }
    and every trial in trials {
      every each in trial.measurements { is_genuine(each, trial.gate, settle) }
    }
}

// Whether the counter has failed its zeroing so far.
spec fn has_failed(counter: Str) -> Bool {
  any Calibration.record(calibration, _, _, _) returned _ {
    calibration.counter == counter and calibration.status is :failed(_)
  }
}

// Whether the counter is judged by its own attempts, whose readings are genuine, are of the
// reference against itself and cover exactly the gate that it was asked for.
spec fn is_well_founded(calibration: Calibration, plan: Plan, rules: Rules) -> Bool {
  calibration.status == zeroing.judge_attempts(calibration.attempts, rules)
    and (calibration.status is :failed(_)) == has_failed(calibration.counter)
    and every attempt in calibration.attempts {
      attempt.leg.counter == calibration.counter
        and attempt.leg.pair.from == plan.reference
        and attempt.leg.pair.to == plan.reference
        and if attempt.outcome is :usable(reading) {
          is_genuine(attempt, reading.interval, plan.settle)
        }
    }
}

spec fn are_of_each_counter(calibrations: [Calibration], plan: Plan) -> Bool {
  calibrations.size == plan.counters.size
    and every i, calibration in calibrations { calibration.counter == plan.counters[i] }
}

// Whether every leg is on a counter that passed, whose own zero was taken off its reading.
spec fn are_zeroed(trials: [Trial], calibrations: [Calibration]) -> Bool {
  every trial in trials {
    every measurement in trial.measurements {
      any calibration in calibrations {
        calibration.counter == measurement.leg.counter
          and calibration.status is :passed(zero)
          and measurement.is_corrected_by(zero.zero_ps)
      }
    }
  }
}

spec fn gets_past_each(trials: [Trial], calibrations: [Calibration], plan: Plan) -> Bool {
  plan.max_repeats < 3 or every counter: Text {
    if two_others_passed(counter, calibrations) {
      every clock in plan.clocks { got_past(clock, counter, trials, plan) }
    }
  }
}

spec fn two_others_passed(counter: Str, calibrations: [Calibration]) -> Bool {
  any a in calibrations {
    any b in calibrations {
      a.status is :passed(_)
        and b.status is :passed(_)
        and a.counter != b.counter
        and a.counter != counter
        and b.counter != counter
    }
  }
}

// If it's canceled, this returns what has been measured so far.
pub fn run(plan: Plan, timebase: Timebase) -> Campaign {
  claim are_the_measured_trials(result.trials, plan.settle)

  // The instruments are only used in rounds, which are numbered in the order that they're run.
  claim never uses Switches except [measure_at_once]
  claim never uses Counters except [measure_at_once]
  claim never uses measure_at_once except [run_zeroing, run_loops]
  claim before run_loops(_, _, _, round, _) { round == run_loops.calls.size + 1 }

  claim if plan.zeroing is some(rules) {
    are_of_each_counter(result.calibrations, plan)
      and every calibration in result.calibrations { is_well_founded(calibration, plan, rules) }
      and are_zeroed(result.trials, result.calibrations)
  } else {
    result.calibrations.is_empty() and every trial in result.trials {
      every measurement in trial.measurements { measurement.is_corrected_by(0) }
    }
  }

  // Once a counter has failed its zeroing, neither it nor its switch is asked anything more.
  claim before Switches.connect(counter, _) { not has_failed(counter) }
  claim before Switches.position(counter) { not has_failed(counter) }
  claim before Counters.measure(counter, _) { not has_failed(counter) }

  // It doesn't finish while any one counter could be the reason that a clock has no good loop.
  claim if result.ending is :finished and plan.zeroing is none {
    every clock in plan.clocks { was_tried_enough(clock, result.trials, plan) }
  }

  // With zeroing that goes for any counter, whether or not it passed, so long as two others did.
  claim if result.ending is :finished { gets_past_each(result.trials, result.calibrations, plan) }

  started_at = Clock.now() - timebase.now()
  var calibrations = List<Calibration>(), trials = List<Trial>()
  is_finished = tasks.limit_waits(plan.deadline - timebase.now(), () => {
    rules = plan.zeroing else return run_rounds(plan, Map(), timebase, edit trials)
    calibrations = run_zeroing(plan, rules, timebase)
    run_on_zeroed(plan, calibrations, timebase, edit trials)
  })

  ending: Ending = if is_finished {
    :finished
  } else if tasks.is_canceled() {
    :interrupted
  } else {
    :deadline
  }

  Campaign { started_at, elapsed: timebase.now(), ending, calibrations, trials }
}

// A counter is only left unfinished if the campaign has to end.
fn run_zeroing(plan: Plan, rules: Rules, timebase: Timebase) -> List<Calibration> {
  claim are_of_each_counter(result, plan)
  claim every calibration in result { is_well_founded(calibration, plan, rules) }
  claim before Switches.connect(counter, _) { not has_failed(counter) }
  claim before Switches.position(counter) { not has_failed(counter) }
  claim before Counters.measure(counter, _) { not has_failed(counter) }

  pair = Pair { from: plan.reference, to: plan.reference }
  var calibrations = plan.counters.map(counter => Calibration { counter })
  loop {
    invariant are_of_each_counter(calibrations, plan)
    invariant every calibration in calibrations { is_well_founded(calibration, plan, rules) }

    waiting = List
      .filled_by(calibrations.size, at => at)
      .filter(at => calibrations[at].status is :unfinished)
    if waiting.is_empty() or not has_time_for_a_round(plan, timebase) { return calibrations }

    legs = waiting.map(at => Leg { counter: calibrations[at].counter, pair })
    round = measure_at_once(plan, timebase, legs)
    for i, measurement in round.measurements {
      invariant are_of_each_counter(calibrations, plan)
      invariant every calibration in calibrations { is_well_founded(calibration, plan, rules) }
      invariant every at in waiting[i..] { calibrations[at].status is :unfinished }

      calibrations[waiting[i]].record(measurement, round.gate, rules)
    }

    if tasks.is_canceled() { return calibrations }
  }
}

// Runs the schedule as if the plan listed only the counters that passed. Returns whether the
// campaign is finished.
fn run_on_zeroed(
  plan: Plan,
  calibrations: [Calibration],
  timebase: Timebase,
  edit trials: List<Trial>,
) -> Bool {
  proved require trials.is_empty() and are_of_each_counter(calibrations, plan)
  claim are_the_measured_trials(trials, plan.settle) and are_zeroed(trials, calibrations)
  claim if result { gets_past_each(trials, calibrations, plan) }

  if calibrations.any(each => each.status is :unfinished) { return false }
  zeros = zeroing.zeros(calibrations)
  counters = plan.counters.filter(counter => zeros.has(counter))
  if counters.is_empty() { return true }
  not tasks.is_canceled() and run_rounds(Plan { ..plan, counters }, zeros, timebase, edit trials)
}

// Returns whether it got to the end of the schedule.
fn run_rounds(
  plan: Plan,
  zeros: Map<Text, Int>,
  timebase: Timebase,
  edit trials: List<Trial>,
) -> Bool {
  proved require trials.is_empty()
  claim are_the_measured_trials(trials, plan.settle)
  claim every trial in trials { trial.is_corrected_by(zeros) }
  claim every trial in trials { trial.uses_only(plan.counters) }
  claim before Switches.connect(counter, _) { plan.counters.has(counter) }
  claim before Switches.position(counter) { plan.counters.has(counter) }
  claim before Counters.measure(counter, _) { plan.counters.has(counter) }
  claim if result {
    every clock in plan.clocks { was_tried_enough(clock, trials, plan) }
  }

  var schedule = Schedule(plan), round = 1
  loop {
    invariant round == run_loops.calls.size + 1
    invariant every trial in trials { trial.is_corrected_by(zeros) }
    invariant every trial in trials { trial.uses_only(plan.counters) }
    invariant are_the_measured_trials(trials, plan.settle)
    invariant schedule.plan == plan and schedule.recorded == trials
    invariant every clock in plan.clocks { schedule.accounts_for(clock) }

    assignments = schedule.next_round()
    if assignments.is_empty() { return true }
    if not has_time_for_a_round(plan, timebase) { return false }

    loops = legs_of(assignments, plan.reference)
    results = run_loops(plan, zeros, timebase, round, loops)
    schedule.record_round(assignments, results)
    trials.append(results)
    if tasks.is_canceled() { return false }
    round += 1
  }
}

fn legs_of(round: [Assignment], reference: Str) -> List<List<Leg>> {
  proved require share_no_counter(round)
  claim has_one_job_each(result)
  claim result.size == round.size and every i, legs in result { round[i].is_met_by(legs) }

  round.map(each => each.legs(reference))
}

// A round of the schedule, as opposed to one of zeroing.
fn run_loops(
  plan: Plan,
  zeros: Map<Text, Int>,
  timebase: Timebase,
  round: Size,
  loops: [List<Leg>],
) -> List<Trial> {
  proved require has_one_job_each(loops)
  claim result.size == loops.size
  claim every i, trial in result { trial.round == round and trial.has_legs(loops[i]) }
  claim every trial in result { trial.is_corrected_by(zeros) }
  claim every trial in result {
    every each in trial.measurements { is_genuine(each, trial.gate, plan.settle) }
  }

  measured = measure_at_once(plan, timebase, all_legs(loops))
  as_trials(measured, round, loops).map(trial => trial.corrected(zeros))
}

fn all_legs(loops: [List<Leg>]) -> List<Leg> {
  proved require has_one_job_each(loops)
  claim result == loops.flat_map(legs => legs) and result.all_distinct(leg => leg.counter)

  loops.flat_map(legs => legs)
}

// Deals the round's measurements back out to the loops that its legs came from.
fn as_trials(measured: Round, round: Size, loops: [List<Leg>]) -> List<Trial> {
  proved require measured.measurements.map(each => each.leg) == loops.flat_map(legs => legs)
  claim result.size == loops.size
  claim every i, trial in result {
    trial.round == round and trial.gate == measured.gate and trial.has_legs(loops[i])
  }

  claim every trial in result {
    every each in trial.measurements { measured.measurements.has(each) }
  }

  var trials = List<Trial>(), dealt = 0
  for done, legs in loops {
    invariant 0 <= dealt <= measured.measurements.size
    invariant measured.measurements[dealt..].map(each => each.leg)
      == loops[done..].flat_map(rest => rest)

    measurements = measured.measurements[dealt..dealt + legs.size]
    trials.push(Trial { round, gate: measured.gate, measurements })
    dealt += legs.size
  }

  trials
}

// Whether no counter is on two legs, of one loop or of different loops.
spec fn has_one_job_each(loops: [List<Leg>]) -> Bool {
  every j in 0..loops.size {
    loops[j].all_distinct(leg => leg.counter) and every i in 0..j {
      every a in loops[i] {
        every b in loops[j] { a.counter != b.counter }
      }
    }
  }
}
