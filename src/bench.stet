// Stand-ins for the clocks, switches and counters. They take real time, and have the faults that
// the bench file gives them.
import json { Json }
import tasks
import ./campaign { Campaign }
import ./instruments { Counters, Switches, Timebase }
import ./measurement { Interval, Pair, Position, Sample }
import ./plan { Plan }

// How wrong a reading is if its switch hadn't settled.
const transient_ps = 50_000

// A clock or a counter that isn't listed is perfect.
pub data Bench { clocks: Map<Text, ClockModel> = Map(), counters: Map<Text, CounterModel> = Map() }

pub data ClockModel { offset_ps: Int = 0, drift_ps_per_s: Int = 0, is_dead: Bool = false }

pub data CounterModel {
  bias_ps: Int = 0,
  noise_ps: Size = 0,
  fault: Fault? = none,
  step_ps: Int = 0,  // This is added to the bias once it has given `step_after` readings.
  step_after: ReadingsBeforeStep = 0,
}

pub type ReadingsBeforeStep = Int where it >= 0, "can't be negative"

pub type Fault =
  | silent           // The counter never answers.
  | late             // It opens half a gate after it was told to.
  | jammed_switch    // Its switch refuses to move.
  | bouncing_switch  // Its switch's contacts move again in the middle of each gate.

pub Bench is Json

pub fn run_on_stand_ins(plan: Plan, bench: Bench) -> Campaign {
  timebase = Timebase.start()
  with Contacts = Relays {}, Tallies = Tally {} {
    with Switches, Counters = StandIns { bench, timebase, settle: plan.settle } {
      campaign.run(plan, timebase)
    }
  }
}

// Returns a name that the plan doesn't have, which is likely to be misspelled.
pub fn Bench.unknown_name(self, plan: Plan) -> Text? {
  known_clocks = Set.of(plan.clocks + [plan.reference])
  for name, _ in @clocks {
    if not known_clocks.has(name) { return name }
  }

  for name, _ in @counters {
    if not plan.counters.has(name) { return name }
  }

  none
}

fn ClockModel.phase_ps(self, time: Duration) -> i128 {
  @offset_ps + (i128(@drift_ps_per_s) * time.micros()).floor_div(1_000_000)
}

// Where each switch stands. The stand-ins wait, so they can't hold this shared state themselves.
shared port Contacts = Relays { set, get }

data Relays { positions: Map<Text, Position> = Map() }

fn Relays.set(edit self, counter: Str, take position: Position) { @positions[counter] = position }

fn Relays.get(self, counter: Str) -> Position? { @positions.get(counter) }

// How many readings each counter has given. The count stops at the counter's step.
shared port Tallies = Tally { given, set_given }

data Tally { by_counter: Map<Text, Int> = Map() }

fn Tally.given(self, counter: Str) -> Int { @by_counter.get(counter) else 0 }

fn Tally.set_given(edit self, counter: Str, count: Int) { @by_counter[counter] = count }

data StandIns { bench: read Bench, timebase: Timebase, settle: Duration }

fn StandIns.clock(self, name: Str) -> ClockModel { @bench.clocks.get(name) else ClockModel {} }

fn StandIns.counter(self, name: Str) -> CounterModel {
  @bench.counters.get(name) else CounterModel {}
}

StandIns is Switches {
  fn connect(self, counter: Str, pair: Pair) -> Switches.connect {
    if @counter(counter).fault is some(:jammed_switch) { return :jammed }
    Contacts.set(counter, Position { pair, moved_at: @timebase.now() })
    :connected
  }

  fn position(self, counter: Str) -> Switches.position {
    :at(Contacts.get(counter) else return :disconnected)
  }
}

StandIns is Counters {
  fn measure(self, counter: Str, gate: Interval) -> Counters.measure {
    model = @counter(counter)
    if model.fault is some(:silent) {
      _ = tasks.sleep(forever)
      return :canceled
    }

    // A counter that's armed too late opens at once.
    length = gate.end - gate.start
    lateness = if model.fault is some(:late) { length / 2 } else { 0s }
    start = max(gate.start + lateness, @timebase.now())
    interval = Interval { start, end: start + length }
    middle = start + length / 2
    if not @timebase.sleep_until(interval.end) { return :canceled }

    var position = Contacts.get(counter) else return :no_signal
    if model.fault is some(:bouncing_switch) {
      position.moved_at = max(position.moved_at, middle)
      Contacts.set(counter, position)
    }

    (from, to) = (@clock(position.pair.from), @clock(position.pair.to))
    if from.is_dead or to.is_dead { return :no_signal }

    noise = Random.below(2 * model.noise_ps + 1) - model.noise_ps
    transient = if start < position.moved_at + @settle { transient_ps } else { 0 }
    given = Tallies.given(counter)
    bias = i128(model.bias_ps) + if given < model.step_after { 0 } else { model.step_ps }
    difference = to.phase_ps(middle) - from.phase_ps(middle) + bias + noise + transient
    difference_ps = Int.of(difference) else return :out_of_range
    if given < model.step_after { Tallies.set_given(counter, given + 1) }
    :sampled(Sample { interval, difference_ps })
  }
}
