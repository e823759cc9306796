// Runs the rounds in which the counters measure the reference against itself. src/zeroing.stet
// judges what they read.
import tasks
import ./instruments { Counters, Switches, Timebase }
import ./measurement { Leg, Pair }
import ./plan { Plan }
import ./rounds { has_time_for_a_round, is_genuine, measure_at_once }
import ./zeroing { Calibration, Rules }

// A counter is only left unfinished if the campaign has to end.
pub fn zero_counters(plan: Plan, rules: Rules, timebase: Timebase) -> List<Calibration> {
  claim are_of_each_counter(result, plan)
  claim every calibration in result { is_well_founded(calibration, plan, rules) }
  claim before Switches.connect(counter, _) { not has_failed(counter) }
  claim before Switches.position(counter) { not has_failed(counter) }
  claim before Counters.measure(counter, _) { not has_failed(counter) }

  pair = Pair { from: plan.reference, to: plan.reference }
  var calibrations = plan.counters.map(counter => Calibration { counter })
  loop {
    invariant are_of_each_counter(calibrations, plan)
    invariant every calibration in calibrations { is_well_founded(calibration, plan, rules) }

    waiting = List
      .filled_by(calibrations.size, at => at)
      .filter(at => calibrations[at].status is :unfinished)
    if waiting.is_empty() or not has_time_for_a_round(plan, timebase) { return calibrations }

    legs = waiting.map(at => Leg { counter: calibrations[at].counter, pair })
    round = measure_at_once(plan, timebase, legs)
    for i, measurement in round.measurements {
      invariant are_of_each_counter(calibrations, plan)
      invariant every calibration in calibrations { is_well_founded(calibration, plan, rules) }
      invariant every at in waiting[i..] { calibrations[at].status is :unfinished }

      calibrations[waiting[i]].record(measurement, round.gate, rules)
    }

    if tasks.is_canceled() { return calibrations }
  }
}

// Whether the counter has failed its zeroing so far.
pub spec fn has_failed(counter: Str) -> Bool {
  any Calibration.record(calibration, _, _, _) returned _ {
    calibration.counter == counter and calibration.status is :failed(_)
  }
}

// Whether the counter is judged by its own attempts, whose readings are genuine, are of the
// reference against itself and cover exactly the gate that it was asked for.
pub spec fn is_well_founded(calibration: Calibration, plan: Plan, rules: Rules) -> Bool {
  calibration.status == zeroing.judge_attempts(calibration.attempts, rules)
    and (calibration.status is :failed(_)) == has_failed(calibration.counter)
    and every attempt in calibration.attempts {
      attempt.leg.counter == calibration.counter
        and attempt.leg.pair.from == plan.reference
        and attempt.leg.pair.to == plan.reference
        and if attempt.outcome is :usable(reading) {
          is_genuine(attempt, reading.interval, plan.settle)
        }
    }
}

pub spec fn are_of_each_counter(calibrations: [Calibration], plan: Plan) -> Bool {
  calibrations.size == plan.counters.size
    and every i, calibration in calibrations { calibration.counter == plan.counters[i] }
}
