// Narrows down which counters are faulty, so that the schedule doesn't keep spoiling loops with
// them. This only guides the schedule, and has no say in any clock's status.
import ./loops { Trial, Verdict }
import ./measurement { Measurement }

// A suspicion lapses after this many rounds, so a passing fault doesn't cost a counter for good.
const rounds_remembered = 10

// At least one of these counters was at fault in that round.
type Suspicion { counters: List<Text>, round: Size }

pub type Suspects { suspicions: List<Suspicion> }

pub fn Suspects.new() -> Suspects { Suspects { suspicions: [] } }

spec fn Suspects.is_suspected(self, counter: Str) -> Bool {
  any suspicion in @suspicions { suspicion.counters.has(counter) }
}

pub fn Suspects.record(edit self, trial: Trial, verdict: Verdict) {
  // Only a good loop on that counter clears it, and time doesn't.
  claim every counter: Text {
    if verdict is not :good(_) or every each in trial.measurements { each.leg.counter != counter } {
      (@is_suspected(counter) or not (old self).is_suspected(counter))
        and (@has_culprit([counter]) or not (old self).has_culprit([counter]))
    }
  }

  team = trial.measurements.map(measurement => measurement.leg.counter)
  match verdict {
    :good(_) => for edit suspicion in @suspicions {
      suspicion.counters.retain(counter => not team.has(counter))
    }
    :bad(_) => @suspicions.push(Suspicion { counters: team, round: trial.round })
    :incomplete | :different_intervals => for measurement in trial.measurements {
      if is_to_blame(measurement, trial) {
        @suspicions.push(Suspicion { counters: [measurement.leg.counter], round: trial.round })
      }
    }
  }

  @suspicions.retain(suspicion => {
    not suspicion.counters.is_empty() and trial.round - suspicion.round < rounds_remembered
  })
}

fn is_to_blame(measurement: Measurement, trial: Trial) -> Bool {
  match measurement.outcome {
    :usable(reading) => reading.interval != trial.gate
    :lost(:switch_failed | :wrong_pair | :settling | :counter_failed | :late) => true
    // If a clock were the cause, both of the counters that it feeds would have lost their readings.
    :lost(:no_signal | :out_of_range) => trial.readings().size == trial.measurements.size - 1
    :lost(:interrupted) => false
  }
}

// Whether one of these counters is known to be at fault, even if it isn't known which.
pub fn Suspects.has_culprit(self, team: [Text]) -> Bool {
  @suspicions.any(suspicion => suspicion.counters.all(counter => team.has(counter)))
}

pub data Standing { counter: Text, is_faulty: Bool, suspicion_count: Int }

// Puts the least suspected counters first.
pub fn Suspects.rank(self, counters: [Text]) -> List<Standing> {
  claim is_permutation(result.map(standing => standing.counter), counters)
  claim every standing in result { standing.is_faulty == @has_culprit([standing.counter]) }
  claim result.count(standing => not standing.is_faulty)
    == counters.count(counter => not @has_culprit([counter]))

  standings = counters.map(counter => Standing {
    counter,
    is_faulty: @has_culprit([counter]),
    suspicion_count: @suspicions.count(suspicion => suspicion.counters.has(counter)),
  })

  standings.sorted_by(standing => (standing.is_faulty, standing.suspicion_count))
}
