// Values that several modules' tests build.
import ./loops { Trial }
import ./measurement { Interval, Leg, Measurement, Pair, Position, Reading, Sample, admit }

// A reading that covers one second.
pub fn reading(
  counter: Str,
  from: Str,
  to: Str,
  difference_ps: Int,
  start: Duration = 1s,
) -> Reading {
  pair = Pair { from, to }
  sample = Sample { interval: Interval { start, end: start + 1s }, difference_ps }
  match admit(Leg { counter, pair }, sample, Position { pair, moved_at: 0s }, 0s) {
    :usable(admitted) => admitted
    :lost(_) => panic("the switch had settled")
  }
}

// A trial whose gate is the interval that `reading` covers by default.
pub fn trial(readings: [Reading], round: Int = 1) -> Trial {
  measurements = readings.map(each => Measurement { leg: each.leg, outcome: :usable(each) })
  Trial { round, gate: Interval { start: 1s, end: 2s }, measurements }
}
