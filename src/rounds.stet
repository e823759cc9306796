// Makes the calls to the instruments. In each round, all the switches move at once, and then all
// the counters measure over one gate.
import tasks
import ./instruments { Counters, Switches, Timebase }
import ./measurement { Interval, Leg, Measurement, Outcome, Problem, admit }
import ./plan { Plan }

// A gate is set at least this far ahead, so that every counter is armed before it opens.
const arming_time = 50ms

// The gate is the interval that the counters were asked to cover.
pub data Round { gate: Interval, measurements: List<Measurement> }

// Whether the leg's counter gave this reading when it was asked for this gate, and its switch said
// that it had settled on the leg's pair.
pub spec fn is_genuine(measurement: Measurement, gate: Interval, settle: Duration) -> Bool {
  if measurement.outcome is :usable(reading) {
    reading.leg == measurement.leg
      and any Counters.measure(counter, asked) returned :sampled(sample) {
        counter == reading.leg.counter
          and asked == gate
          and sample.interval == reading.interval
          and sample.difference_ps == reading.raw_ps
      }
      and any Switches.position(counter) returned :at(position) {
        counter == reading.leg.counter
          and position.pair == reading.leg.pair
          and position.moved_at + settle <= reading.interval.start
      }
  } else {
    true
  }
}

pub fn has_time_for_a_round(plan: Plan, timebase: Timebase) -> Bool {
  next_gate(plan, timebase.now()).end < plan.deadline
}

// The first gate that suits switches that have moved by `now`.
fn next_gate(plan: Plan, now: Duration) -> Interval {
  start = (now + max(plan.settle, arming_time)).round_up(1ms)
  Interval { start, end: start + plan.gate }
}

// Runs one round. It has a measurement for each leg, in the same order.
pub fn measure_at_once(plan: Plan, timebase: Timebase, legs: [Leg]) -> Round {
  // No counter is given two pairs in a round.
  proved require legs.all_distinct(leg => leg.counter)
  claim before Switches.connect(counter, pair) {
    any leg in legs { leg.counter == counter and leg.pair == pair }
  }

  claim before Switches.position(counter) { has_job(counter, legs) }
  claim before Counters.measure(counter, _) { has_job(counter, legs) }

  claim result.measurements.size == legs.size
  claim every i, each in result.measurements { each.leg == legs[i] }
  claim every each in result.measurements { is_genuine(each, result.gate, plan.settle) }
  claim every each in result.measurements { each.is_corrected_by(0) }

  connections = connect_all(plan, legs)
  gate = next_gate(plan, timebase.now())
  measurements = measure_all(plan, timebase, connections, gate)

  // A round takes its time even if every call failed at once. Otherwise a brief outage could use up
  // every clock's repeats. The caller looks for a cancel.
  _ = timebase.sleep_until(gate.end)
  Round { gate, measurements }
}

spec fn has_job(counter: Str, legs: [Leg]) -> Bool {
  any leg in legs { leg.counter == counter }
}

// Returns each leg, and whether its switch connected.
fn connect_all(plan: Plan, legs: [Leg]) -> List<(Leg, Bool)> {
  claim result.size == legs.size and every i, connection in result { connection.0 == legs[i] }

  tasks.map(legs, leg => connect(plan, leg))
}

fn connect(plan: Plan, leg: Leg) -> (Leg, Bool) {
  answer = tasks.limit_waits(plan.timeout, () => Switches.connect(leg.counter, leg.pair))
  (leg, answer is :connected)
}

fn measure_all(
  plan: Plan,
  timebase: Timebase,
  legs: [(Leg, Bool)],
  gate: Interval,
) -> List<Measurement> {
  claim result.size == legs.size and every i, measurement in result { measurement.leg == legs[i].0 }
  claim every measurement in result { is_genuine(measurement, gate, plan.settle) }
  claim every measurement in result { measurement.is_corrected_by(0) }

  tasks.map(legs, ((leg, is_connected)) => measure_leg(plan, timebase, leg, is_connected, gate))
}

fn measure_leg(
  plan: Plan,
  timebase: Timebase,
  leg: Leg,
  is_connected: Bool,
  gate: Interval,
) -> Measurement {
  claim result.leg == leg and is_genuine(result, gate, plan.settle)
  claim result.is_corrected_by(0)
  claim if is_connected { last measure returned outcome and result.outcome == outcome }

  outcome = if is_connected {
    measure(plan, timebase, leg, gate)
  } else {
    unanswered(:switch_failed)
  }

  Measurement { leg, outcome }
}

fn measure(plan: Plan, timebase: Timebase, leg: Leg, gate: Interval) -> Outcome {
  // A reading is this counter's own answer, and its switch had settled by then.
  claim if result is :usable(reading) {
    last Counters.measure(leg.counter, gate) returned :sampled(sample)
      and last Switches.position(leg.counter) returned :at(position)
      and reading.leg == leg
      and reading.interval == sample.interval
      and reading.raw_ps == sample.difference_ps
      and position.pair == leg.pair
      and position.moved_at + plan.settle <= reading.interval.start
  }

  claim if result is :usable(reading) { reading.difference_ps == reading.raw_ps }

  // A sample is only discarded if its switch doesn't vouch for it.
  claim after Counters.measure(_, _) returned :sampled(_) { Switches.position(leg.counter) called }
  claim every Counters.measure(_, _) returned answer {
    every Switches.position(_) returned state {
      if answer is :sampled(sample) and state is :at(position) {
        result == admit(leg, sample, position, plan.settle)
      }
    }
  }

  // The switch is asked afterward, so that no move is missed.
  claim before Counters.measure(_, _) { Switches.position never called }

  time_limit = gate.end + plan.timeout - timebase.now()
  sample = match tasks.limit_waits(time_limit, () => Counters.measure(leg.counter, gate)) {
    :sampled(answer) => answer
    :no_signal => return :lost(:no_signal)
    :out_of_range => return :lost(:out_of_range)
    :timed_out | :canceled | :malformed => return unanswered(:counter_failed)
  }

  match tasks.limit_waits(plan.timeout, () => Switches.position(leg.counter)) {
    :at(position) => admit(leg, sample, position, plan.settle)
    :disconnected => :lost(:wrong_pair)
    :timed_out | :canceled | :malformed => unanswered(:switch_failed)
  }
}

// An instrument isn't blamed for a call that the deadline or a signal cut off.
fn unanswered(problem: Problem) -> Outcome {
  :lost(if tasks.is_canceled() { :interrupted } else { problem })
}
