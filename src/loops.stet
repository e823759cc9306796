// Judges whether the differences around a loop of clocks cancel.
import ./measurement { Interval, Leg, Measurement, Outcome, Reading }

pub type Tolerance = Int where it >= 0

pub type Verdict =
  | good(sum_ps: i128)
  | bad(sum_ps: i128)
  | incomplete           // The readings don't make a loop, so it isn't judged.
  | different_intervals  // Clocks drift, so the sum would mean nothing, and it isn't judged.

// Whether the readings form an unbroken chain from one clock to another.
pub fn leads(readings: [Reading], from: Str, to: Str) -> Bool {
  readings.size > 0
    and readings[0].leg.pair.from == from
    and readings[readings.size - 1].leg.pair.to == to
    and every i in 1..readings.size { readings[i - 1].leg.pair.to == readings[i].leg.pair.from }
}

pub fn are_simultaneous(readings: [Reading]) -> Bool {
  claim result == every a in readings {
    every b in readings { a.interval == b.interval }
  }

  readings.all(reading => reading.interval == readings[0].interval)
}

fn use_each_counter_once(readings: [Reading]) -> Bool {
  every i in 0..readings.size {
    every j in 0..i { readings[j].leg.counter != readings[i].leg.counter }
  }
}

// The sum in unbounded integers.
pub spec fn exact_sum(readings: [Reading]) -> Int { readings.sum(reading => reading.difference_ps) }

pub fn sum_ps(readings: [Reading]) -> i128 {
  claim result == exact_sum(readings)
  claim result.abs() <= readings.size * 0xffff_ffff_ffff_ffff
  claim never panics

  var sum: i128 = 0
  for reading in readings { sum += reading.difference_ps }
  sum
}

// Judges readings that should lead from the reference clock back to it.
pub fn judge(readings: [Reading], reference: Str, tolerance_ps: Tolerance) -> Verdict {
  claim (result is :good(_) | :bad(_))
    == (leads(readings, reference, reference)
      and use_each_counter_once(readings)
      and every a in readings {
        every b in readings { a.interval == b.interval }
      })

  claim if result is :good(sum) { sum == exact_sum(readings) and sum.abs() <= tolerance_ps }
  claim if result is :bad(sum) {
    sum == exact_sum(readings) and (sum > tolerance_ps or sum < -tolerance_ps)
  }

  if not (leads(readings, reference, reference) and use_each_counter_once(readings)) {
    return :incomplete
  }

  if not are_simultaneous(readings) { return :different_intervals }
  sum = sum_ps(readings)
  if -tolerance_ps <= sum <= tolerance_ps { :good(sum) } else { :bad(sum) }
}

// One try at a loop: its measurements in order, starting from the reference clock. The gate is the
// interval that the counters were asked to cover.
pub data Trial { round: Size, gate: Interval, measurements: List<Measurement> }

// Whether the trial has a leg to the clock, even if its reading was lost.
pub spec fn Trial.visits(self, clock: Str) -> Bool {
  any measurement in @measurements { measurement.leg.pair.to == clock }
}

pub spec fn Trial.has_legs(self, legs: [Leg]) -> Bool {
  @measurements.size == legs.size and every i, leg in legs { @measurements[i].leg == leg }
}

pub spec fn Trial.uses_only(self, counters: [Text]) -> Bool {
  every measurement in @measurements { counters.has(measurement.leg.counter) }
}

pub spec fn Trial.is_corrected_by(self, zeros: Map<Text, Int>) -> Bool {
  every each in @measurements { each.is_corrected_by(zeros.get(each.leg.counter) else 0) }
}

pub fn Trial.readings(self) -> List<Reading> {
  claim every reading in result {
    any measurement in @measurements { measurement.outcome == :usable(reading) }
  }

  // No usable reading is dropped, repeated or moved.
  claim every measurement in @measurements {
    if measurement.outcome is :usable(reading) { result.has(reading) }
  }

  claim result.map(reading => Outcome.usable(reading))
    == @measurements.map(each => each.outcome).filter(outcome => outcome is :usable(_))

  @measurements.filter_map(measurement => match measurement.outcome {
    :usable(reading) => reading
    :lost(_) => none
  })
}

// Takes each counter's zero off its reading. Without zeroing, no counter has one.
pub fn Trial.corrected(self, zeros: Map<Text, Int>) -> Trial {
  Trial { ..self, measurements: @measurements.map(measurement => measurement.corrected(zeros)) }
}

pub fn Trial.was_interrupted(self) -> Bool {
  @measurements.any(measurement => measurement.outcome is :lost(:interrupted))
}
