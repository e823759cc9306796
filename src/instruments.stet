// The lab's equipment, as the campaign sees it. Each counter has a switch in front of it, which
// goes by the counter's name. The calls' time limits come from the plan.
import tasks
import ./measurement { Interval, Pair, Position, Sample }

pub port Switches {
  connect(counter: Str, pair: Pair) within forever -> connected | jammed
  position(counter: Str) readonly within forever -> at(Position) | disconnected
}

pub port Counters {
  // Arms a counter for a gate that's still to come, and answers once the gate has closed.
  measure(counter: Str, gate: Interval) within forever -> sampled(Sample) | no_signal | out_of_range
}

// The time since the campaign began, which the instruments share. Setting the date doesn't move it.
pub type Timebase { origin: MonotonicTime }

pub fn Timebase.start() -> Timebase { Timebase { origin: Clock.monotonic() } }

pub fn Timebase.now(self) -> Duration { Clock.monotonic() - @origin }

// Returns false if the wait was cut short.
pub fn Timebase.sleep_until(self, time: Duration) -> Bool {
  tasks.sleep(max(time - @now(), 0s)) is :woke
}
