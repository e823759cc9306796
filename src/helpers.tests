// Values that several modules' tests build.
import ./measurement { Interval, Leg, Pair, Position, Reading, Sample, admit }

// A reading that covers one second.
pub fn reading(
  counter: Str,
  from: Str,
  to: Str,
  difference_ps: Int,
  start: Duration = 1s,
) -> Reading {
  pair = Pair { from, to }
  sample = Sample { interval: Interval { start, end: start + 1s }, difference_ps }
  match admit(Leg { counter, pair }, sample, Position { pair, moved_at: 0s }, 0s) {
    :usable(admitted) => admitted
    :lost(_) => panic("the switch had settled")
  }
}
