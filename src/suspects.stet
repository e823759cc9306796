// Narrows down which counters are faulty, so that the schedule doesn't keep spoiling loops with
// them. This only guides the schedule, and has no say in any clock's status.
import ./loops { Trial, Verdict }
import ./measurement { Measurement }

// First tries overlook a suspicion after this many rounds, so a counter that recovers gets work
// again. For repeats it never lapses, since a clock only has a few of those.
const recent_rounds = 10

// At least one of these counters was at fault in that round.
type Suspicion { counters: List<Text>, round: Size }

// A suspicion is listed under each of its counters, so a loop only has to look at its own counters'
// lists, however many have piled up in a long campaign.
pub type Suspects { by_counter: Map<Text, List<Suspicion>>, latest_round: Size = 0 }

pub fn Suspects.new() -> Suspects { Suspects { by_counter: Map() } }

fn Suspects.of(self, counter: Str) -> [Suspicion] { @by_counter.get(counter) else [] }

spec fn Suspects.is_suspected(self, counter: Str) -> Bool { not @of(counter).is_empty() }

pub fn Suspects.record(edit self, trial: Trial, verdict: Verdict) {
  // Only a good loop on that counter clears it, and time doesn't.
  claim every counter: Text {
    if verdict is not :good(_) or every each in trial.measurements { each.leg.counter != counter } {
      (@is_suspected(counter) or not (old self).is_suspected(counter))
        and (@has_culprit([counter]) or not (old self).has_culprit([counter]))
    }
  }

  @latest_round = trial.round
  team = trial.measurements.map(measurement => measurement.leg.counter)
  match verdict {
    :good(_) => for counter in team { @clear(counter) }
    :bad(_) => @suspect(team)
    :incomplete | :different_intervals => for measurement in trial.measurements {
      if is_to_blame(measurement, trial) { @suspect([measurement.leg.counter]) }
    }
  }
}

fn Suspects.suspect(edit self, counters: [Text]) {
  suspicion = Suspicion { counters, round: @latest_round }
  for counter in counters { @by_counter.get_or_insert(counter, []).push(suspicion) }
}

fn Suspects.clear(edit self, counter: Str) {
  cleared = @by_counter.swap_remove(counter) else return
  for partner in Set.of(cleared.flat_map(suspicion => suspicion.counters)) {
    edit suspicions = @by_counter.get(partner) else continue
    for edit suspicion in suspicions { suspicion.counters.retain(each => each != counter) }
  }
}

// Leaves out the suspicions that have lapsed.
pub fn Suspects.for_first_tries(self) -> Suspects {
  var by_counter = Map<Text, List<Suspicion>>()
  for counter, suspicions in @by_counter {
    by_counter[counter] = suspicions.filter(each => @latest_round - each.round < recent_rounds)
  }

  Suspects { by_counter, latest_round: @latest_round }
}

fn is_to_blame(measurement: Measurement, trial: Trial) -> Bool {
  match measurement.outcome {
    :usable(reading) => reading.interval != trial.gate
    :lost(:switch_failed | :wrong_pair | :settling | :counter_failed | :late) => true
    // If a clock were the cause, both of the counters that it feeds would have lost their readings.
    :lost(:no_signal | :out_of_range) => trial.readings().size == trial.measurements.size - 1
    :lost(:interrupted) => false
  }
}

// Whether one of these counters is known to be at fault, even if it isn't known which.
pub fn Suspects.has_culprit(self, team: [Text]) -> Bool {
  team.any(member => {
    @of(member).any(suspicion => suspicion.counters.all(counter => team.has(counter)))
  })
}

pub data Standing { counter: Text, is_faulty: Bool, suspicion_count: Int }

// Puts the least suspected counters first.
pub fn Suspects.standings(self, counters: [Text]) -> List<Standing> {
  claim is_permutation(result.map(standing => standing.counter), counters)
  claim every standing in result { standing.is_faulty == @has_culprit([standing.counter]) }
  claim result.count(standing => not standing.is_faulty)
    == counters.count(counter => not @has_culprit([counter]))

  standings = counters.map(counter => Standing {
    counter,
    is_faulty: @has_culprit([counter]),
    suspicion_count: @of(counter).size,
  })

  standings.sorted_by(standing => (standing.is_faulty, standing.suspicion_count))
}
