// Judges a counter by what it reads for the reference against itself, which should be nothing.
import ./loops { Tolerance }
import ./measurement { Interval, Measurement, Problem }

pub data Rules { readings: ReadingsWanted, max_spread_ps: Tolerance, max_delay_ps: Tolerance }

pub type ReadingsWanted = Int where it >= 1

// The mean of a counter's readings, and the largest minus the smallest.
pub data Zero { zero_ps: Int, spread_ps: i128 }

pub type Status = passed(Zero) | failed(Failure) | unfinished
pub type Failure = missed(Problem) | unsteady(Zero) | delay_too_large(Zero)

// How one counter's zeroing went. Its first attempt was in the first round, and so on.
pub data Calibration {
  counter: Text,
  attempts: List<Measurement> = [],
  status: Status = :unfinished,
}

pub fn Calibration.record(edit self, measurement: Measurement, gate: Interval, rules: Rules) {
  @attempts.push(as_attempt(measurement, gate))
  @status = judge_attempts(@attempts, rules)
}

// A loop may have a use for a late reading, but a zero doesn't.
fn as_attempt(measurement: Measurement, gate: Interval) -> Measurement {
  claim result.leg == measurement.leg
  claim if measurement.outcome is :usable(reading) and reading.interval != gate {
    result.outcome is :lost(:late)
  } else {
    result == measurement
  }

  if measurement.outcome is :usable(reading) and reading.interval != gate {
    return Measurement { leg: measurement.leg, outcome: :lost(:late) }
  }

  measurement
}

// An attempt that the end of the campaign cut off is neither a miss nor a reading.
pub fn misses(attempts: [Measurement]) -> List<Problem> {
  attempts.filter_map(attempt => match attempt.outcome {
    :usable(_) | :lost(:interrupted) => none
    :lost(problem) => problem
  })
}

pub fn readings_ps(attempts: [Measurement]) -> List<Int> {
  attempts.filter_map(attempt => match attempt.outcome {
    :usable(reading) => reading.raw_ps
    :lost(_) => none
  })
}

// Whether the zero is the whole number nearest the mean, or the even one of two that are as near,
// and the spread is the furthest that any two readings are apart.
pub spec fn is_zero_of(zero: Zero, readings: [Int]) -> Bool {
  twice_the_error = 2 * (zero.zero_ps * readings.size - readings.sum()).abs()
  (twice_the_error < readings.size or (twice_the_error == readings.size and zero.zero_ps % 2 == 0))
    and every a in readings {
      every b in readings { a - b <= zero.spread_ps }
    }
    and any a in readings {
      any b in readings { a - b == zero.spread_ps }
    }
}

fn zero_of(readings: [Int]) -> Zero {
  proved require not readings.is_empty()
  claim is_zero_of(result, readings)

  var sum: i128 = 0
  for reading in readings { sum += reading }
  mean = sum.div_round(readings.size, :half_even) else never
  (least, most) = (readings.min() else never, readings.max() else never)
  Zero { zero_ps: Int(mean), spread_ps: i128(most) - least }
}

pub fn judge_attempts(attempts: [Measurement], rules: Rules) -> Status {
  claim match result {
    :failed(:missed(problem)) => misses(attempts).get(1) == problem
    :unfinished => misses(attempts).size < 2 and readings_ps(attempts).size < rules.readings
    else => misses(attempts).size < 2 and readings_ps(attempts).size >= rules.readings
  }

  claim if result.zero() is some(zero) { is_zero_of(zero, readings_ps(attempts)) }
  claim match result {
    :failed(:unsteady(zero)) => zero.spread_ps > rules.max_spread_ps
    :failed(:delay_too_large(zero)) =>
      zero.spread_ps <= rules.max_spread_ps and zero.zero_ps.abs() > rules.max_delay_ps
    :passed(zero) =>
      zero.spread_ps <= rules.max_spread_ps and zero.zero_ps.abs() <= rules.max_delay_ps
    else => true
  }

  // No reading of a counter that passed was further from nothing than the two limits together.
  claim if result is :passed(_) {
    every reading in readings_ps(attempts) {
      reading.abs() <= rules.max_delay_ps + rules.max_spread_ps
    }
  }

  if misses(attempts).get(1) is some(problem) { return :failed(:missed(problem)) }
  readings = readings_ps(attempts)
  if readings.size < rules.readings { return :unfinished }

  zero = zero_of(readings)
  if zero.spread_ps > rules.max_spread_ps { return :failed(:unsteady(zero)) }
  if i128(zero.zero_ps).abs() > rules.max_delay_ps { return :failed(:delay_too_large(zero)) }
  :passed(zero)
}

// A counter has a zero if it got all its readings, even if it failed.
pub fn Status.zero(self) -> Zero? {
  match self {
    :passed(zero) | :failed(:unsteady(zero) | :delay_too_large(zero)) => zero
    :failed(:missed(_)) | :unfinished => none
  }
}

// The zeros of the counters that passed.
pub fn zeros(calibrations: [Calibration]) -> Map<Text, Int> {
  claim every counter, zero_ps in result {
    any each in calibrations {
      each.counter == counter and each.status is :passed(zero) and zero.zero_ps == zero_ps
    }
  }

  claim every each in calibrations {
    if each.status is :passed(_) { result.has(each.counter) }
  }

  var by_counter = Map<Text, Int>()
  for calibration in calibrations {
    if calibration.status is :passed(zero) { by_counter[calibration.counter] = zero.zero_ps }
  }

  by_counter
}
