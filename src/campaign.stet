// Zeroes the counters if the plan asks for that, and then compares the clocks, until the deadline.
import tasks
import ./instruments { Counters, Switches, Timebase }
import ./loop_rounds { are_the_measured_trials, compare_clocks, measure_loops }
import ./loops { Trial }
import ./plan { Plan }
import ./rounds { measure_at_once }
import ./schedule { was_tried_enough }
import ./zeroing { Calibration }
import ./zeroing_rounds { are_of_each_counter, has_failed, is_well_founded, zero_counters }

pub data Campaign {
  started_at: Moment,
  elapsed: Duration,
  ending: Ending,
  calibrations: List<Calibration> = [],  // one for each counter, if the plan has zeroing
  trials: List<Trial>,
}

pub table Ending | message: Str {
  finished       | "Finished"
  deadline       | "Stopped for the deadline"
  interrupted    | "Interrupted"
}

// Whether every leg is on a counter that passed, whose own zero was taken off its reading.
spec fn are_zeroed(trials: [Trial], calibrations: [Calibration]) -> Bool {
  every trial in trials {
    every measurement in trial.measurements {
      any calibration in calibrations {
        calibration.counter == measurement.leg.counter
          and calibration.status is :passed(zero)
          and measurement.is_corrected_by(zero.zero_ps)
      }
    }
  }
}

// The counters that loops may use. With zeroing, those are the ones that passed.
spec fn usable_counters(plan: Plan, calibrations: [Calibration]) -> [Text] {
  if plan.zeroing is none { return plan.counters }
  calibrations.filter(each => each.status is :passed(_)).map(each => each.counter)
}

// If it's canceled, this returns what has been measured so far.
pub fn run(plan: Plan, timebase: Timebase) -> Campaign {
  claim are_the_measured_trials(result.trials, plan.settle)

  // The instruments are only used in rounds, which are numbered in the order that they're run.
  claim never uses Switches except [measure_at_once]
  claim never uses Counters except [measure_at_once]
  claim never uses measure_at_once except [zero_counters, measure_loops]
  claim before measure_loops(_, _, _, round, _) { round == measure_loops.calls.size + 1 }

  claim if plan.zeroing is some(rules) {
    are_of_each_counter(result.calibrations, plan)
      and every calibration in result.calibrations { is_well_founded(calibration, plan, rules) }
      and are_zeroed(result.trials, result.calibrations)
  } else {
    result.calibrations.is_empty() and every trial in result.trials {
      every measurement in trial.measurements { measurement.is_corrected_by(0) }
    }
  }

  // Once a counter has failed its zeroing, neither it nor its switch is asked anything more.
  claim before Switches.connect(counter, _) { not has_failed(counter) }
  claim before Switches.position(counter) { not has_failed(counter) }
  claim before Counters.measure(counter, _) { not has_failed(counter) }

  // It doesn't finish while any one counter could be the reason that a clock has no good loop.
  claim if result.ending is :finished {
    usable = usable_counters(plan, result.calibrations)
    every clock in plan.clocks { was_tried_enough(clock, result.trials, usable, plan) }
  }

  started_at = Clock.now() - timebase.now()
  var calibrations = List<Calibration>(), trials = List<Trial>()
  is_finished = tasks.limit_waits(plan.deadline - timebase.now(), () => {
    rules = plan.zeroing else return compare_clocks(plan, Map(), timebase, edit trials)
    calibrations = zero_counters(plan, rules, timebase)
    compare_on_passed_counters(plan, calibrations, timebase, edit trials)
  })

  ending: Ending = if is_finished {
    :finished
  } else if tasks.is_canceled() {
    :interrupted
  } else {
    :deadline
  }

  Campaign { started_at, elapsed: timebase.now(), ending, calibrations, trials }
}

// Runs the schedule as if the plan listed only the counters that passed. Returns whether the
// campaign is finished.
fn compare_on_passed_counters(
  plan: Plan,
  calibrations: [Calibration],
  timebase: Timebase,
  edit trials: List<Trial>,
) -> Bool {
  proved require plan.zeroing is not none
    and trials.is_empty()
    and are_of_each_counter(calibrations, plan)
  claim are_the_measured_trials(trials, plan.settle) and are_zeroed(trials, calibrations)
  claim if result {
    usable = usable_counters(plan, calibrations)
    every clock in plan.clocks { was_tried_enough(clock, trials, usable, plan) }
  }

  if calibrations.any(each => each.status is :unfinished) { return false }
  zeros = zeroing.zeros(calibrations)
  counters = plan.counters.filter(counter => zeros.has(counter))
  prove every counter in usable_counters(plan, calibrations) { counters.has(counter) }
  if counters.is_empty() { return true }
  not tasks.is_canceled()
    and compare_clocks(Plan { ..plan, counters }, zeros, timebase, edit trials)
}
