// Works out a clock's offset from the reference, and how far it can be trusted.
import ./loops { Tolerance, Trial, are_simultaneous, exact_sum, judge, leads, sum_ps }
import ./measurement { Interval, Reading }

// A chain of readings from the reference to a clock (outward), or from the clock back (homeward).
pub data Route { round: Int, direction: Direction, readings: List<Reading> }
pub type Direction = outward | homeward

pub type Offset =
  | cross_checked(route: Route, second_route: Route)
  | unchecked(route: Route)
  | unavailable(reason: Reason)

pub table Reason  | message: Str {
  not_reached     | "the campaign ended first"
  no_usable_route | "no usable route"
  routes_disagree | "the routes disagree"
}

// How far the clock is ahead of the reference.
pub fn Route.offset_ps(self) -> i128 {
  claim result == exact_offset(self)

  match @direction {
    :outward => sum_ps(@readings)
    :homeward => -sum_ps(@readings)
  }
}

pub fn Route.interval(self) -> Interval { @readings[0].interval }

pub spec fn exact_offset(route: Route) -> Int {
  if route.direction is :outward { exact_sum(route.readings) } else { -exact_sum(route.readings) }
}

pub spec fn joins(route: Route, reference: Str, clock: Str) -> Bool {
  match route.direction {
    :outward => leads(route.readings, reference, clock)
    :homeward => leads(route.readings, clock, reference)
  }
}

// The spec's rule for calling an offset cross-checked.
pub spec fn confirm(
  one: Route,
  other: Route,
  reference: Str,
  clock: Str,
  tolerance_ps: Int,
) -> Bool {
  joins(one, reference, clock)
    and joins(other, reference, clock)
    and -tolerance_ps <= exact_offset(one) - exact_offset(other) <= tolerance_ps
    and every a in one.readings {
      every b in other.readings { a.leg.counter != b.leg.counter and a.interval == b.interval }
    }
}

// Cuts a good loop at the clock, which leaves two routes. The shorter has less noise, so it comes
// first, and gives the offset.
fn cross_check(
  round: Int,
  readings: [Reading],
  reference: Str,
  clock: Str,
  tolerance_ps: Tolerance,
) -> (Route, Route)? {
  claim if result is some((one, other)) { confirm(one, other, reference, clock, tolerance_ps) }
  claim (result is not none)
    == (judge(readings, reference, tolerance_ps) is :good(_)
      and any i in 1..readings.size { readings[i].leg.pair.from == clock })

  if judge(readings, reference, tolerance_ps) is not :good(_) { return none }
  cut = 1 + try readings[1..].find_where(reading => reading.leg.pair.from == clock)
  outward = Route { round, direction: :outward, readings: readings[..cut] }
  homeward = Route { round, direction: :homeward, readings: readings[cut..] }
  if cut <= readings.size - cut { (outward, homeward) } else { (homeward, outward) }
}

// Returns the routes among a trial's readings, which needn't make a whole loop.
fn routes(round: Int, readings: [Reading], reference: Str, clock: Str) -> List<Route> {
  claim every route in result {
    joins(route, reference, clock) and are_simultaneous(route.readings)
  }

  var found = List<Route>()
  for cut in 0..readings.size {
    head = readings[..cut + 1]
    if leads(head, reference, clock) and are_simultaneous(head) {
      found.push(Route { round, direction: :outward, readings: head })
    }

    tail = readings[cut..]
    if leads(tail, clock, reference) and are_simultaneous(tail) {
      found.push(Route { round, direction: :homeward, readings: tail })
    }
  }

  found
}

// `trials` are the ones that the clock took part in.
pub fn assess(trials: [Trial], reference: Str, clock: Str, tolerance_ps: Tolerance) -> Offset {
  claim if result is :cross_checked(one, other) {
    confirm(one, other, reference, clock, tolerance_ps)
  }

  claim if result is :unchecked(route) {
    joins(route, reference, clock) and are_simultaneous(route.readings)
  }

  // A clock that was in a good loop is never denied its status.
  claim every trial in trials {
    if cross_check(trial.round, trial.readings(), reference, clock, tolerance_ps) is not none {
      result is :cross_checked(_, _)
    }
  }

  var candidates = List<Route>(), disputed_counters = Set<Text>()
  for trial in trials {
    readings = trial.readings()
    if cross_check(trial.round, readings, reference, clock, tolerance_ps) is some((one, other)) {
      return :cross_checked(one, other)
    }

    if judge(readings, reference, tolerance_ps) is :bad(_) {
      for reading in readings { disputed_counters.add(reading.leg.counter) }
    }

    candidates.append(routes(trial.round, readings, reference, clock))
  }

  // Any counter of a bad loop may be the faulty one, so none of them is believed without a check.
  candidates.retain(
    route => not route.readings.any(reading => disputed_counters.has(reading.leg.counter))
  )
  if candidates.min_by(route => route.readings.size) is some(shortest) {
    return :unchecked(shortest)
  }

  if trials.all(trial => trial.was_interrupted()) { return :unavailable(:not_reached) }
  :unavailable(if disputed_counters.is_empty() { :no_usable_route } else { :routes_disagree })
}

// Whether each reading is the true difference, where `phase` gives each clock's true time.
pub spec fn are_true(readings: [Reading], phase: fn(Str) -> Int) -> Bool {
  every reading in readings {
    reading.difference_ps == phase(reading.leg.pair.to) - phase(reading.leg.pair.from)
  }
}

proof fn true_readings_telescope(readings: [Reading], from: Str, to: Str, phase: fn(Str) -> Int) {
  require leads(readings, from, to) and are_true(readings, phase)
  claim exact_sum(readings) == phase(to) - phase(from)

  last = readings.size - 1
  if last > 0 {
    true_readings_telescope(readings[..last], from, readings[last].leg.pair.from, phase)
  }
}

proof fn true_route_gives_true_offset(
  route: Route,
  reference: Str,
  clock: Str,
  phase: fn(Str) -> Int,
) {
  require joins(route, reference, clock) and are_true(route.readings, phase)
  claim exact_offset(route) == phase(clock) - phase(reference)

  match route.direction {
    :outward => true_readings_telescope(route.readings, reference, clock, phase)
    :homeward => true_readings_telescope(route.readings, clock, reference, phase)
  }
}

// The harm that cross-checking is there to prevent. Whatever one faulty counter says, if the others
// are right then a cross-checked offset is within the tolerance of the truth.
pub proof fn one_faulty_counter_cannot_mislead(
  one: Route,
  other: Route,
  reference: Str,
  clock: Str,
  tolerance_ps: Int,
  faulty: Str,
  phase: fn(Str) -> Int,
) {
  require confirm(one, other, reference, clock, tolerance_ps)
  require every route in [one, other] {
    route.readings.any(reading => reading.leg.counter == faulty) or are_true(route.readings, phase)
  }

  claim -tolerance_ps <= exact_offset(one) - (phase(clock) - phase(reference)) <= tolerance_ps

  sound = if are_true(one.readings, phase) { one } else { other }
  true_route_gives_true_offset(sound, reference, clock, phase)
}
