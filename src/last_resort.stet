// The offset that a clock gets anyway if its routes disagree, and the plan asks for that.
import ./loops { Trial }
import ./measurement { Pair, Reading }
import ./plan { Plan }
import ./routes { Route, joins }

// Returns the last resort of a clock whose routes disagree, or none if it doesn't get one.
pub fn route_for(trials: [Trial], in_doubt: Set<Text>, plan: Plan, clock: Str) -> Route? {
  claim if result is some(route) { is_permitted(route, trials, in_doubt, plan, clock) }

  if not plan.last_resort { return none }
  median_route(trials, in_doubt, plan.reference, clock)
}

// What any last resort promises.
pub spec fn is_permitted(
  route: Route,
  trials: [Trial],
  in_doubt: Set<Text>,
  plan: Plan,
  clock: Str,
) -> Bool {
  plan.last_resort
    and is_direct(route, trials, plan.reference, clock)
    and not route.uses_any(in_doubt)
}

// Whether the route is one usable reading between the clock and the reference, with its round.
spec fn is_direct(route: Route, trials: [Trial], reference: Str, clock: Str) -> Bool {
  route.readings.size == 1 and joins(route, reference, clock) and any trial in trials {
    trial.round == route.round and trial.readings().has(route.readings[0])
  }
}

// Whether fewer than half of the values are below this one, and at least half are at or below it.
spec fn is_lower_median(median: Int, values: [i128]) -> Bool {
  2 * values.count(value => value < median) < values.size
    and 2 * values.count(value => value <= median) >= values.size
}

spec fn can_be_last_resort(route: Route, direct: [Route], in_doubt: Set<Text>) -> Bool {
  is_lower_median(route.offset_ps(), direct.map(each => each.offset_ps()))
    and not route.uses_any(in_doubt)
}

// Returns the first of the clock's direct readings that has their median value. A counter in doubt
// counts toward the median, but its reading is never returned, since no offset may come from it.
pub fn median_route(trials: [Trial], in_doubt: Set<Text>, reference: Str, clock: Str) -> Route? {
  claim if result is some(route) {
    is_direct(route, trials, reference, clock) and not route.uses_any(in_doubt)
  }

  // If any qualifies, it's the first that does.
  spec all = direct_routes(trials, reference, clock)
  claim every i, route in all {
    if can_be_last_resort(route, all, in_doubt) {
      result == route or any j in 0..i { can_be_last_resort(all[j], all, in_doubt) }
    }
  }

  claim if result is some(route) { can_be_last_resort(route, all, in_doubt) }

  direct = direct_routes(trials, reference, clock)
  offsets_ps = direct.map(route => route.offset_ps())
  median_ps = try lower_median(offsets_ps)
  prove every route in direct {
    can_be_last_resort(route, direct, in_doubt)
      == (route.offset_ps() == median_ps and not route.uses_any(in_doubt))
  } by {
    counts_rise(offsets_ps, route.offset_ps(), median_ps)
    counts_rise(offsets_ps, median_ps, route.offset_ps())
  }

  direct.first_where(route => route.offset_ps() == median_ps and not route.uses_any(in_doubt))
}

// Each usable reading between the clock and the reference, as a route, in the report's order.
fn direct_routes(trials: [Trial], reference: Str, clock: Str) -> List<Route> {
  claim every route in result { is_direct(route, trials, reference, clock) }
  claim every route: Route {
    if is_direct(route, trials, reference, clock) and clock != reference { result.has(route) }
  }

  trials.flat_map(trial => {
    trial.readings().filter_map(reading => direct_route(trial.round, reading, reference, clock))
  })
}

fn direct_route(round: Int, reading: Reading, reference: Str, clock: Str) -> Route? {
  Pair { from, to } = reading.leg.pair
  if from == reference and to == clock {
    Route { round, direction: :outward, readings: [reading] }
  } else if from == clock and to == reference {
    Route { round, direction: :homeward, readings: [reading] }
  } else {
    none
  }
}

fn lower_median(values: [i128]) -> i128? {
  claim if result is some(median) {
    is_lower_median(median, values) and values.has(median)
  } else {
    values.is_empty()
  }

  if values.is_empty() { return none }
  values.sorted()[(values.size - 1) / 2]
}

proof fn counts_rise(values: [i128], low: Int, high: Int) {
  claim if low < high {
    values.count(value => value <= low) <= values.count(value => value < high)
  }

  if values.size > 0 { counts_rise(values[..values.size - 1], low, high) }
}
