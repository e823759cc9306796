// Works out which counters can't be believed without a check, from the loops that were judged. This
// decides clocks' statuses, and has no say in the schedule, which goes by src/suspects.stet.
import ./loops { Trial, Verdict }
import ./plan { Plan }

pub spec fn was_in_bad_loop(counter: Str, trials: [Trial], plan: Plan) -> Bool {
  any trial in trials {
    plan.verdict(trial) is :bad(_)
      and any reading in trial.readings() { reading.leg.counter == counter }
  }
}

spec fn was_in_good_loop(counter: Str, trials: [Trial], plan: Plan) -> Bool {
  any trial in trials {
    plan.verdict(trial) is :good(_)
      and any reading in trial.readings() { reading.leg.counter == counter }
  }
}

spec fn was_in_loop(kind: LoopKind, counter: Str, trials: [Trial], plan: Plan) -> Bool {
  match kind {
    :good => was_in_good_loop(counter, trials, plan)
    :bad => was_in_bad_loop(counter, trials, plan)
  }
}

// `trials` are those of the whole campaign.
pub spec fn is_in_doubt(counter: Str, trials: [Trial], plan: Plan) -> Bool {
  was_in_bad_loop(counter, trials, plan) and not was_in_good_loop(counter, trials, plan)
}

pub fn counters_in_doubt(trials: [Trial], plan: Plan) -> Set<Text> {
  claim every counter: Text { result.has(counter) == is_in_doubt(counter, trials, plan) }

  counters_of_loops(:bad, trials, plan).difference(counters_of_loops(:good, trials, plan))
}

pub type LoopKind = good | bad

table is_of_kind(verdict: Verdict, kind: LoopKind) -> Bool {
  :good(_) | :good => true
  :bad(_)  | :bad  => true
  _        | _     => false
}

pub fn counters_of_loops(kind: LoopKind, trials: [Trial], plan: Plan) -> Set<Text> {
  claim every counter: Text {
    result.has(counter) == was_in_loop(kind, counter, trials, plan)
  }

  claim if kind is :bad {
    result.is_empty() == every trial in trials { plan.verdict(trial) is not :bad(_) }
  }

  var counters = Set<Text>()
  for done, trial in trials {
    // Both claims hold of the trials so far.
    invariant every counter: Text {
      counters.has(counter) == was_in_loop(kind, counter, trials[..done], plan)
    }

    invariant if kind is :bad {
      counters.is_empty()
        == every earlier in trials[..done] { plan.verdict(earlier) is not :bad(_) }
    }

    if is_of_kind(plan.verdict(trial), kind) { counters.extend(counters_read(trial)) }
  }

  counters
}

fn counters_read(trial: Trial) -> List<Text> {
  claim every counter: Text {
    result.has(counter) == any reading in trial.readings() { reading.leg.counter == counter }
  }

  trial.measurements.filter_map(each => {
    if each.outcome is :usable(reading) { reading.leg.counter } else { none }
  })
}
