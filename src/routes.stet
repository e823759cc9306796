// The ways that a campaign's readings lead between the reference and a clock, and which is best.
import ./loops { Trial, are_simultaneous, exact_sum, leads, sum_ps }
import ./measurement { Interval, Reading }

// A chain of readings from the reference to a clock (outward), or from the clock back (homeward).
pub data Route { round: Int, direction: Direction, readings: List<Reading> } where readings.size > 0
pub type Direction = outward | homeward

// How far the clock is ahead of the reference.
pub fn Route.offset_ps(self) -> i128 {
  claim result == exact_offset(self)

  match @direction {
    :outward => sum_ps(@readings)
    :homeward => -sum_ps(@readings)
  }
}

pub fn Route.interval(self) -> Interval { @readings[0].interval }

pub fn Route.uses_any(self, counters: Set<Text>) -> Bool {
  claim result == any reading in @readings { counters.has(reading.leg.counter) }

  @readings.any(reading => counters.has(reading.leg.counter))
}

pub spec fn exact_offset(route: Route) -> Int {
  if route.direction is :outward { exact_sum(route.readings) } else { -exact_sum(route.readings) }
}

pub spec fn joins(route: Route, reference: Str, clock: Str) -> Bool {
  match route.direction {
    :outward => leads(route.readings, reference, clock)
    :homeward => leads(route.readings, clock, reference)
  }
}

// Whether the route is the start or the end of this trial's loop, and has its round.
pub spec fn is_from(route: Route, trial: Trial) -> Bool {
  route.round == trial.round and is_end_of(route, trial.readings())
}

pub spec fn is_end_of(route: Route, readings: [Reading]) -> Bool {
  size = route.readings.size
  size <= readings.size and match route.direction {
    :outward => route.readings == readings[..size]
    :homeward => route.readings == readings[readings.size - size..]
  }
}

// Whether one of the trials measured this route to or from the clock, over a single interval.
pub spec fn was_measured(route: Route, trials: [Trial], reference: Str, clock: Str) -> Bool {
  joins(route, reference, clock)
    and are_simultaneous(route.readings)
    and any trial in trials { is_from(route, trial) }
}

// Whether the route's readings cover exactly their round's gate.
pub spec fn was_on_time(route: Route, trials: [Trial]) -> Bool {
  any trial in trials {
    trial.round == route.round
      and every reading in route.readings { reading.interval == trial.gate }
  }
}

// A route that was on time beats a late one, however long it is. Within either kind, the shorter
// wins.
pub spec fn beats(one: Route, other: Route, trials: [Trial]) -> Bool {
  if was_on_time(one, trials) == was_on_time(other, trials) {
    one.readings.size < other.readings.size
  } else {
    was_on_time(one, trials)
  }
}

// Returns the routes among a trial's readings, which needn't make a whole loop.
fn routes_among(round: Int, readings: [Reading], reference: Str, clock: Str) -> List<Route> {
  claim every route in result {
    joins(route, reference, clock) and are_simultaneous(route.readings)
  }

  claim every route in result { route.round == round and is_end_of(route, readings) }
  claim every route: Route {
    if route.round == round
        and is_end_of(route, readings)
        and joins(route, reference, clock)
        and are_simultaneous(route.readings) {
      result.has(route)
    }
  }

  var found = List<Route>()
  for cut in 0..readings.size {
    invariant every route: Route {
      if route.round == round
          and is_end_of(route, readings)
          and joins(route, reference, clock)
          and are_simultaneous(route.readings) {
        found.has(route)
          or if route.direction is :outward {
            route.readings.size > cut
          } else {
            route.readings.size <= readings.size - cut
          }
      }
    }

    head = readings[..cut + 1]
    if leads(head, reference, clock) and are_simultaneous(head) {
      found.push(Route { round, direction: :outward, readings: head })
    }

    tail = readings[cut..]
    if leads(tail, clock, reference) and are_simultaneous(tail) {
      found.push(Route { round, direction: :homeward, readings: tail })
    }
  }

  found
}

// Of routes that are equally good, this takes the first.
pub fn best_route(candidates: [Route], trials: [Trial]) -> Route? {
  proved require every route in candidates { are_simultaneous(route.readings) }
  claim if result is some(best) {
    candidates.has(best) and every other in candidates { not beats(other, best, trials) }
  } else {
    candidates.is_empty()
  }

  gates = Set.of(trials.map(trial => (Int(trial.round), trial.gate)))
  candidates.min_by(route => {
    is_late = not gates.has((route.round, route.interval()))
    (is_late, route.readings.size)
  })
}

pub fn measured_routes(trials: [Trial], reference: Str, clock: Str) -> List<Route> {
  claim every route in result { was_measured(route, trials, reference, clock) }
  claim every route: Route {
    if was_measured(route, trials, reference, clock) { result.has(route) }
  }

  trials.flat_map(trial => routes_among(trial.round, trial.readings(), reference, clock))
}
