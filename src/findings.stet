// Works out what a campaign found about each clock and counter. Both reports are made from this.
import ./campaign { Campaign }
import ./doubt { counters_in_doubt, is_in_doubt }
import ./last_resort
import ./loops { Trial, Verdict }
import ./offsets { Offset, Reason, assess, is_justified }
import ./plan { Plan }
import ./zeroing { Calibration, Status }

// `bad_loops` is how many the clock was in. The reports only show it if the clock is cross-checked.
pub data Finding { clock: Text, offset: Offset, bad_loops: Int = 0 }

pub spec fn trials_of(clock: Str, trials: [Trial]) -> [Trial] {
  trials.filter(trial => trial.visits(clock))
}

pub fn of_clocks(plan: Plan, trials: [Trial], calibrations: [Calibration] = []) -> List<Finding> {
  claim result.size == plan.clocks.size
  claim every i, finding in result { finding.clock == plan.clocks[i] }

  // No unchecked offset comes from a counter that was in any clock's bad loop and in no good one.
  claim every finding in result {
    if finding.offset is :unchecked(route) | :last_resort(route) {
      every reading in route.readings { not is_in_doubt(reading.leg.counter, trials, plan) }
    }
  }

  // Every status and offset follows from all of that clock's trials and the counters in doubt.
  claim every finding in result {
    own = trials_of(finding.clock, trials)
    doubted = counters_in_doubt(trials, plan)
    is_justified(finding.offset, own, doubted, plan, finding.clock)
  }

  // If the plan asks, a clock whose routes disagree gets its last resort whenever it has one.
  claim every finding in result {
    own = trials_of(finding.clock, trials)
    doubted = counters_in_doubt(trials, plan)
    found = last_resort.median_route(own, doubted, plan.reference, finding.clock)
    match finding.offset {
      :last_resort(route) => found == route
      :unavailable(:routes_disagree) => not plan.last_resort or found is none
      else => true
    }
  }

  claim every finding in result {
    if trials.is_empty() { finding.offset == :unavailable(why_unreached(calibrations)) }
  }

  claim every finding in result {
    finding.bad_loops
      == trials_of(finding.clock, trials).count(trial => plan.verdict(trial) is :bad(_))
  }

  if trials.is_empty() {
    reason = why_unreached(calibrations)
    return plan.clocks.map(clock => Finding { clock, offset: :unavailable(reason) })
  }

  by_clock = group_by_clock(trials, plan.reference)
  in_doubt = counters_in_doubt(trials, plan)
  plan.clocks.map(clock => {
    own = by_clock.get(clock) else []
    bad_loops = own.count(trial => plan.verdict(trial) is :bad(_))
    Finding { clock, offset: assess(own, in_doubt, plan, clock), bad_loops }
  })
}

// Asking for a last resort changes no clock but those whose routes disagree, and marks each of
// those that it changes.
pub proof fn last_resort_changes_no_other_clock(
  plan: Plan,
  trials: [Trial],
  calibrations: [Calibration],
) {
  claim {
    usual = of_clocks(Plan { ..plan, last_resort: false }, trials, calibrations)
    every i, finding in of_clocks(Plan { ..plan, last_resort: true }, trials, calibrations) {
      finding == usual[i]
        or (usual[i].offset is :unavailable(:routes_disagree) and finding.offset is :last_resort(_))
    }
  }
}

// Why a campaign measured no loop at all.
fn why_unreached(calibrations: [Calibration]) -> Reason {
  claim (result is not :not_reached)
    == (calibrations.size > 0 and every each in calibrations { each.status is :failed(_) })
  claim result is :not_reached | :no_counter_passed | :no_reference_signal
  claim if result is not :not_reached {
    (result is :no_reference_signal)
      == (every each in calibrations {
        every attempt in each.attempts { attempt.outcome is :lost(_) }
      }
        and any each in calibrations {
          any attempt in each.attempts { attempt.outcome is :lost(:no_signal) }
        })
  }

  if calibrations.is_empty() or calibrations.any(each => each.status is not :failed(_)) {
    return :not_reached
  }

  outcomes = calibrations.flat_map(each => each.attempts.map(attempt => attempt.outcome))
  if outcomes.has(:lost(:no_signal)) and outcomes.all(outcome => outcome is :lost(_)) {
    :no_reference_signal
  } else {
    :no_counter_passed
  }
}

fn group_by_clock(trials: [Trial], reference: Str) -> Map<Text, List<Trial>> {
  claim every clock: Text {
    if clock != reference { (result.get(clock) else []) == trials_of(clock, trials) }
  }

  var by_clock = Map<Text, List<Trial>>()
  for done, trial in trials {
    invariant every clock: Text {
      if clock != reference {
        (by_clock.get(clock) else []) == trials_of(clock, trials[..done])
      }
    }

    clocks = Set.of(trial.measurements.map(measurement => measurement.leg.pair.to))

    // These steps, and the invariant below, spare the prover a long search.
    prove every clock: Text { clocks.has(clock) == trial.visits(clock) }
    prove every clock: Text {
      trials_of(clock, trials[..done + 1])
        == trials_of(clock, trials[..done]) + if clocks.has(clock) { [trial] } else { [] }
    }

    spec before = by_clock
    for clock in clocks {
      invariant every other: Text {
        is_added = other != reference and clocks.has(other) and not _rest.has(other)
        (by_clock.get(other) else [])
          == (before.get(other) else []) + if is_added { [trial] } else { [] }
      }

      if clock != reference { by_clock.get_or_insert(clock, []).push(trial) }
    }
  }

  by_clock
}

// A counter's zeroing, and how many good and bad loops it was in.
pub data CounterFinding { calibration: read Calibration, good_loops: Int, bad_loops: Int }

pub fn of_counters(plan: Plan, campaign: Campaign) -> List<CounterFinding> {
  var by_counter = Map<Text, List<Verdict>>()
  for trial in campaign.trials {
    verdict = plan.verdict(trial)
    for each in trial.measurements { by_counter.get_or_insert(each.leg.counter, []).push(verdict) }
  }

  var found = List<CounterFinding>()
  for calibration in campaign.calibrations {
    verdicts = by_counter.get(calibration.counter) else []
    found.push(CounterFinding {
      calibration,
      good_loops: verdicts.count(verdict => verdict is :good(_)),
      bad_loops: verdicts.count(verdict => verdict is :bad(_)),
    })
  }

  found
}

pub table counter_status(of: Status) -> Str {
  :passed(_)  => "passed"
  :failed(_)  => "failed"
  :unfinished => "unfinished"
}

pub table clock_status(offset: Offset) -> Str {
  :cross_checked(_, _) => "cross-checked"
  :unchecked(_)        => "unchecked"
  :last_resort(_)      => "unchecked"
  :unavailable(_)      => "unavailable"
}
