// What the lab asks for, as it's read from the plan file.
import json { Json }
import time
import ./loops { Tolerance, Trial, Verdict, exact_sum, judge, leads }
import ./zeroing { Rules }

pub data Plan {
  reference: Name,
  clocks: Names,
  counters: Names,
  tolerance_ps: Tolerance,
  settle: Pause,
  gate: Period,
  deadline: Period,
  timeout: Period = 1s,
  max_repeats: Repeats = 5,
  zeroing: Rules? = none,
  last_resort: Bool = false,
} where not clocks.has(reference), "the reference can't be one of the clocks"

pub Plan is Json {
  null_is_none = false
  settle as "settle_ms"
  gate as "gate_ms"
  deadline as "deadline_ms"
  timeout as "timeout_ms"
}

pub fn Plan.verdict(self, trial: Trial) -> Verdict {
  // Other claims call this too, so these hold it to the plan's reference and tolerance.
  spec readings = trial.readings()
  claim if result is :good(_) | :bad(_) {
    leads(readings, @reference, @reference)
      and (result is :good(_)) == (exact_sum(readings).abs() <= @tolerance_ps)
  }

  judge(trial.readings(), @reference, @tolerance_ps)
}

pub type Name = Text where is_name(it), "must be printable and not blank"

pub type Names = List<Text>
  where not it.is_empty(), "can't be empty",
    it.all(name => is_name(name)), "has a name that's blank or not printable",
    Set.of(it).size == it.size, "has a name twice"

pub type Pause = time.Milliseconds where it >= 0ms, "can't be negative"
pub type Period = time.Milliseconds where it > 0ms, "must be above 0"
pub type Repeats = Int where it >= 0

fn is_name(text: Str) -> Bool {
  not text.is_blank() and not text.chars.any(char => char.is_unsafe_to_print())
}
