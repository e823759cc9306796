// What a campaign found, as JSON for another program. Picoseconds are i128s, which are written in
// quotes, so a reader that parses numbers as floats can't round them.
import json { Json }
import ./campaign { Campaign, Ending }
import ./findings { CounterFinding, Finding, clock_status, counter_status }
import ./loops { Trial }
import ./measurement { Interval, Measurement, Problem }
import ./offsets { Reason }
import ./plan { Plan }
import ./routes { Route }
import ./zeroing { Calibration, Failure }

data Document is Json {
  reference: Text,
  tolerance_ps: i128,
  started_at: Moment,
  ending: Ending,
  clocks: List<ClockEntry>,
  counters: List<CounterEntry>?,
  loops: List<LoopEntry>,
}

data ClockEntry {
  clock: Text,
  status: Text,
  offset_ps: i128? = none,
  bad_loops: Int? = none,
  is_last_resort: Bool? = none,
  reason: Reason? = none,
  routes: List<RouteEntry> = [],
}

data RouteEntry { round: Int, counters: List<Text>, offset_ps: i128, interval: IntervalEntry }

data CounterEntry {
  counter: Text,
  status: Text,
  reason: Text?,
  zero_ps: i128?,
  spread_ps: i128?,
  good_loops: Int,
  bad_loops: Int,
  attempts: List<MeasurementEntry>,
}

data LoopEntry {
  round: Int,
  verdict: Text,
  sum_ps: i128? = none,
  measurements: List<MeasurementEntry>,
}

data MeasurementEntry {
  counter: Text,
  from: Text,
  to: Text,
  difference_ps: i128? = none,
  raw_ps: i128? = none,
  interval: IntervalEntry? = none,
  problem: Problem? = none,
}

data IntervalEntry { start_us: Int, end_us: Int }

pub fn text(plan: Plan, campaign: Campaign, found: [Finding]) -> Text {
  document = Document {
    reference: plan.reference,
    tolerance_ps: plan.tolerance_ps,
    started_at: campaign.started_at,
    ending: campaign.ending,
    clocks: found.map(clock_entry),
    counters: plan.zeroing.map(_ => findings.of_counters(plan, campaign).map(counter_entry)),
    loops: campaign.trials.map(trial => loop_entry(plan, trial)),
  }

  json.encode(document) + "\n"
}

fn clock_entry(finding: Finding) -> ClockEntry {
  claim if finding.offset is :last_resort(route) {
    result.status == "unchecked"
      and result.is_last_resort == true
      and result.offset_ps == route.offset_ps()
  } else {
    result.is_last_resort is none
  }

  claim if finding.offset is :cross_checked(_, _) and finding.bad_loops > 0 {
    result.bad_loops == finding.bad_loops
  } else {
    result.bad_loops is none
  }

  entry = ClockEntry { clock: finding.clock, status: clock_status(finding.offset) }
  match finding.offset {
    :cross_checked(route, second) => ClockEntry {
      ..entry,
      offset_ps: route.offset_ps(),
      bad_loops: if finding.bad_loops > 0 { finding.bad_loops } else { none },
      routes: [route_entry(route), route_entry(second)],
    }
    :unchecked(route) => ClockEntry {
      ..entry,
      offset_ps: route.offset_ps(),
      routes: [route_entry(route)],
    }
    :last_resort(route) => ClockEntry {
      ..entry,
      offset_ps: route.offset_ps(),
      is_last_resort: true,
      routes: [route_entry(route)],
    }
    :unavailable(reason) => ClockEntry { ..entry, reason }
  }
}

fn route_entry(route: Route) -> RouteEntry {
  RouteEntry {
    round: route.round,
    counters: route.readings.map(reading => reading.leg.counter),
    offset_ps: route.offset_ps(),
    interval: interval_entry(route.interval()),
  }
}

fn counter_entry(finding: CounterFinding) -> CounterEntry {
  Calibration { counter, attempts, status } = finding.calibration
  CounterEntry {
    counter,
    status: counter_status(status),
    reason: if status is :failed(failure) { reason_name(failure) } else { none },
    zero_ps: status.zero().map(zero => i128(zero.zero_ps)),
    spread_ps: status.zero()?.spread_ps,
    good_loops: finding.good_loops,
    bad_loops: finding.bad_loops,
    attempts: attempts.map(attempt => measurement_entry(attempt, shows_raw: false)),
  }
}

fn reason_name(failure: Failure) -> Text {
  match failure {
    :missed(problem) => problem.name
    :unsteady(_) => "unsteady"
    :delay_too_large(_) => "delay_too_large"
  }
}

fn loop_entry(plan: Plan, trial: Trial) -> LoopEntry {
  round = trial.round
  measurements =
    trial.measurements.map(each => measurement_entry(each, shows_raw: plan.zeroing is not none))
  match plan.verdict(trial) {
    :good(sum_ps) => LoopEntry { round, verdict: "good", sum_ps, measurements }
    :bad(sum_ps) => LoopEntry { round, verdict: "bad", sum_ps, measurements }
    :incomplete => LoopEntry { round, verdict: "incomplete", measurements }
    :different_intervals => LoopEntry { round, verdict: "different_intervals", measurements }
  }
}

fn measurement_entry(measurement: Measurement, shows_raw: Bool) -> MeasurementEntry {
  Measurement { leg, outcome } = measurement
  entry = MeasurementEntry { counter: leg.counter, from: leg.pair.from, to: leg.pair.to }
  match outcome {
    :usable(reading) => MeasurementEntry {
      ..entry,
      difference_ps: reading.difference_ps,
      raw_ps: if shows_raw { reading.raw_ps } else { none },
      interval: interval_entry(reading.interval),
    }
    :lost(problem) => MeasurementEntry { ..entry, problem }
  }
}

fn interval_entry(interval: Interval) -> IntervalEntry {
  IntervalEntry { start_us: interval.start.micros(), end_us: interval.end.micros() }
}
