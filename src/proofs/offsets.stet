// Why one faulty counter can't make a cross-checked offset wrong by more than the tolerance.
part of offsets

// Whether each reading is the true difference, where `phase` gives each clock's true time.
pub spec fn are_true(readings: [Reading], phase: fn(Str) -> Int) -> Bool {
  every reading in readings {
    reading.difference_ps == phase(reading.leg.pair.to) - phase(reading.leg.pair.from)
  }
}

proof fn true_readings_telescope(readings: [Reading], from: Str, to: Str, phase: fn(Str) -> Int) {
  require leads(readings, from, to) and are_true(readings, phase)
  claim exact_sum(readings) == phase(to) - phase(from)

  last = readings.size - 1
  if last > 0 {
    true_readings_telescope(readings[..last], from, readings[last].leg.pair.from, phase)
  }
}

proof fn true_route_gives_true_offset(
  route: Route,
  reference: Str,
  clock: Str,
  phase: fn(Str) -> Int,
) {
  require joins(route, reference, clock) and are_true(route.readings, phase)
  claim exact_offset(route) == phase(clock) - phase(reference)

  match route.direction {
    :outward => true_readings_telescope(route.readings, reference, clock, phase)
    :homeward => true_readings_telescope(route.readings, clock, reference, phase)
  }
}

// The harm that cross-checking is there to prevent. Whatever one faulty counter says, if the others
// are right then a cross-checked offset is within the tolerance of the truth.
pub proof fn one_faulty_counter_cannot_mislead(
  one: Route,
  other: Route,
  reference: Str,
  clock: Str,
  tolerance_ps: Int,
  faulty: Str,
  phase: fn(Str) -> Int,
) {
  require confirm(one, other, reference, clock, tolerance_ps)
  require every route in [one, other] {
    route.readings.any(reading => reading.leg.counter == faulty) or are_true(route.readings, phase)
  }

  claim -tolerance_ps <= exact_offset(one) - (phase(clock) - phase(reference)) <= tolerance_ps

  sound = if are_true(one.readings, phase) { one } else { other }
  true_route_gives_true_offset(sound, reference, clock, phase)
}
