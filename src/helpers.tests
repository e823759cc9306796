// Values that several modules' tests build.
import ./campaign { Campaign }
import ./loops { Trial }
import ./measurement {
  Interval, Leg, Measurement, Outcome, Pair, Position, Problem, Reading, Sample, admit,
}
import ./plan { Plan }
import ./zeroing { Calibration, Rules, zeros }

// A reading that covers one second.
pub fn reading(
  counter: Str,
  from: Str,
  to: Str,
  difference_ps: Int,
  start: Duration = 1s,
) -> Reading {
  pair = Pair { from, to }
  sample = Sample { interval: Interval { start, end: start + 1s }, difference_ps }
  match admit(Leg { counter, pair }, sample, Position { pair, moved_at: 0s }, 0s) {
    :usable(admitted) => admitted
    :lost(_) => panic("the switch had settled")
  }
}

// A trial whose gate is the interval that `reading` covers by default.
pub fn trial(readings: [Reading], round: Size = 1) -> Trial {
  measurements = readings.map(each => Measurement { leg: each.leg, outcome: :usable(each) })
  Trial { round, gate: Interval { start: 1s, end: 2s }, measurements }
}

// A loop of clock Z, which `plan_for` judges bad if its sum is over 10.
pub fn loop_of_z(first: Str, second: Str, sum_ps: Int, second_start: Duration = 1s) -> Trial {
  trial([reading(first, "REF", "Z", sum_ps), reading(second, "Z", "REF", 0, start: second_start)])
}

pub type UpTo40Clocks = Int where 1 <= it <= 40

pub fn numbered_clocks(count: Size) -> List<Text> { List.filled_by(count, i => "K{i + 1}") }

pub fn numbered_counters(count: Size) -> List<Text> { List.filled_by(count, i => "c{i + 1}") }

// A plan for clocks K1, K2, … on counters c1, c2, …, with time to spare.
pub fn plan_for(clock_count: Size, counter_count: Size) -> Plan {
  Plan {
    reference: "REF",
    clocks: numbered_clocks(clock_count),
    counters: numbered_counters(counter_count),
    tolerance_ps: 10,
    settle: 2s,
    gate: 10s,
    deadline: 24h,
  }
}

// The repeats that rule 5 needs, if the faulty counter spoils every loop that it's in, and every
// other loop is good.
pub table repeats_needed(counter_count: Int) -> Int {
  3    => 3
  4    => 2
  else => 1
}

// A campaign for `plan_for(4, 2)` that has each status in it.
pub fn mixed_campaign() -> Campaign {
  var broken = trial([reading("c1", "REF", "K2", -20)], round: 2)
  leg = Leg { counter: "c2", pair: Pair { from: "K2", to: "REF" } }
  broken.measurements.push(Measurement { leg, outcome: :lost(:settling) })
  good = trial([reading("c1", "REF", "K1", 100), reading("c2", "K1", "REF", -97)])
  bad = trial([reading("c1", "REF", "K3", 0), reading("c2", "K3", "REF", -11)], round: 3)
  Campaign {
    started_at: Moment.epoch(),
    elapsed: 9s,
    ending: :deadline,
    trials: [good, broken, bad],
  }
}

pub const two_readings = Rules { readings: 2, max_spread_ps: 5, max_delay_ps: 12 }

// What comes of one attempt at zeroing. A late one misses its gate by just a microsecond.
pub type Attempt = reads(Int) | late | lost(Problem)

pub fn calibration(counter: Str, attempts: [Attempt], rules: Rules = two_readings) -> Calibration {
  leg = Leg { counter, pair: Pair { from: "REF", to: "REF" } }
  var made = Calibration { counter }
  for attempt in attempts {
    outcome: Outcome = match attempt {
      :reads(ps) => :usable(reading(counter, "REF", "REF", ps))
      :late => :usable(reading(counter, "REF", "REF", 0, start: 1s + 1us))
      :lost(problem) => :lost(problem)
    }

    made.record(Measurement { leg, outcome }, Interval { start: 1s, end: 2s }, rules)
  }

  made
}

// A campaign whose counters have each status and each kind of failure, and its plan.
pub fn zeroed_campaign() -> (Plan, Campaign) {
  calibrations: List<Calibration> = [
    calibration("c1", [:reads(10), :reads(15)]),
    calibration("c2", [:lost(:no_signal), :reads(-3), :reads(-3)]),
    calibration("c3", [:lost(:settling), :late]),
    calibration("c4", [:reads(20), :reads(26)]),
    calibration("c5", [:reads(-13), :reads(-13)]),
    calibration("c6", [:lost(:interrupted)]),
  ]

  trials = List.filled_by(3, i => {
    home = reading("c2", "K1", "REF", if i < 2 { -203 } else { -103 })
    trial([reading("c1", "REF", "K1", 112), home], round: i + 1).corrected(zeros(calibrations))
  })

  (
    Plan { ..plan_for(1, 6), zeroing: two_readings },
    Campaign { started_at: Moment.epoch(), elapsed: 9s, ending: :deadline, calibrations, trials },
  )
}
