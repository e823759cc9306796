// What a campaign found, as text for a person to read.
import unicode
import ./campaign { Campaign }
import ./loops { Trial, Verdict, judge }
import ./measurement { Interval, Measurement }
import ./offsets { Offset, Reason, Route, assess, counters_in_doubt, last_resort }
import ./plan { Plan }
import ./zeroing { Calibration, Failure, Status }

// `bad_loops` is how many the clock was in. The reports only show it if the clock is cross-checked.
pub data Finding { clock: Text, offset: Offset, bad_loops: Int = 0 }

pub spec fn trials_of(clock: Str, trials: [Trial]) -> [Trial] {
  trials.filter(trial => trial.visits(clock))
}

pub fn findings(plan: Plan, trials: [Trial], calibrations: [Calibration] = []) -> List<Finding> {
  claim result.size == plan.clocks.size
  claim every i, finding in result { finding.clock == plan.clocks[i] }
  claim every finding in result {
    if finding.offset is :cross_checked(one, other) {
      offsets.confirm(one, other, plan.reference, finding.clock, plan.tolerance_ps)
    }
  }

  // No unchecked offset comes from a counter that was in any clock's bad loop and in no good one.
  claim every finding in result {
    if finding.offset is :unchecked(route) | :last_resort(route) {
      every reading in route.readings {
        not offsets.is_in_doubt(reading.leg.counter, trials, plan.reference, plan.tolerance_ps)
      }
    }
  }

  // Every status and offset follows from all of that clock's trials and the counters in doubt.
  claim every finding in result {
    own = trials_of(finding.clock, trials)
    doubted = counters_in_doubt(trials, plan.reference, plan.tolerance_ps)
    if finding.offset is :last_resort(route) {
      plan.last_resort
        and assess(own, doubted, plan.reference, finding.clock, plan.tolerance_ps)
          is :unavailable(:routes_disagree)
        and offsets.is_direct(route, own, plan.reference, finding.clock)
    } else {
      offsets.is_justified(
        finding.offset, own, doubted, plan.reference, finding.clock, plan.tolerance_ps,
      )
    }
  }

  // If the plan asks, a clock whose routes disagree gets its last resort whenever it has one.
  claim every finding in result {
    own = trials_of(finding.clock, trials)
    doubted = counters_in_doubt(trials, plan.reference, plan.tolerance_ps)
    found = last_resort(own, doubted, plan.reference, finding.clock)
    match finding.offset {
      :last_resort(route) => found == route
      :unavailable(:routes_disagree) => not plan.last_resort or found is none
      else => true
    }
  }

  claim every finding in result {
    if trials.is_empty() { finding.offset == :unavailable(why_unreached(calibrations)) }
  }

  claim every finding in result {
    finding.bad_loops == trials_of(finding.clock, trials).count(trial => {
      judge(trial.readings(), plan.reference, plan.tolerance_ps) is :bad(_)
    })
  }

  if trials.is_empty() {
    reason = why_unreached(calibrations)
    return plan.clocks.map(clock => Finding { clock, offset: :unavailable(reason) })
  }

  by_clock = group_by_clock(trials, plan.reference)
  in_doubt = counters_in_doubt(trials, plan.reference, plan.tolerance_ps)
  plan.clocks.map(clock => {
    own = by_clock.get(clock) else []
    bad_loops = own.count(trial => {
      judge(trial.readings(), plan.reference, plan.tolerance_ps) is :bad(_)
    })

    Finding { clock, offset: offset_of(clock, own, in_doubt, plan), bad_loops }
  })
}

fn offset_of(clock: Str, own: [Trial], in_doubt: Set<Text>, plan: Plan) -> Offset {
  assessed = assess(own, in_doubt, plan.reference, clock, plan.tolerance_ps)
  if plan.last_resort
      and assessed is :unavailable(:routes_disagree)
      and last_resort(own, in_doubt, plan.reference, clock) is some(route) {
    return :last_resort(route)
  }

  assessed
}

// Asking for a last resort changes no clock but those whose routes disagree, and marks each of
// those that it changes.
pub proof fn last_resort_changes_no_other_clock(
  plan: Plan,
  trials: [Trial],
  calibrations: [Calibration],
) {
  claim {
    usual = findings(Plan { ..plan, last_resort: false }, trials, calibrations)
    every i, finding in findings(Plan { ..plan, last_resort: true }, trials, calibrations) {
      finding == usual[i]
        or (usual[i].offset is :unavailable(:routes_disagree) and finding.offset is :last_resort(_))
    }
  }
}

// Why a campaign measured no loop at all.
fn why_unreached(calibrations: [Calibration]) -> Reason {
  claim (result is not :not_reached)
    == (calibrations.size > 0 and every each in calibrations { each.status is :failed(_) })
  claim result is :not_reached | :no_counter_passed | :no_reference_signal
  claim if result is not :not_reached {
    (result is :no_reference_signal)
      == (every each in calibrations {
        every attempt in each.attempts { attempt.outcome is :lost(_) }
      }
        and any each in calibrations {
          any attempt in each.attempts { attempt.outcome is :lost(:no_signal) }
        })
  }

  if calibrations.is_empty() or calibrations.any(each => each.status is not :failed(_)) {
    return :not_reached
  }

  outcomes = calibrations.flat_map(each => each.attempts.map(attempt => attempt.outcome))
  if outcomes.has(:lost(:no_signal)) and outcomes.all(outcome => outcome is :lost(_)) {
    :no_reference_signal
  } else {
    :no_counter_passed
  }
}

fn group_by_clock(trials: [Trial], reference: Str) -> Map<Text, List<Trial>> {
  claim every clock: Text {
    if clock != reference { (result.get(clock) else []) == trials_of(clock, trials) }
  }

  var by_clock = Map<Text, List<Trial>>()
  for done, trial in trials {
    invariant every clock: Text {
      if clock != reference {
        (by_clock.get(clock) else []) == trials_of(clock, trials[..done])
      }
    }

    clocks = Set.of(trial.measurements.map(measurement => measurement.leg.pair.to))

    // These steps, and the invariant below, spare the prover a long search.
    prove every clock: Text { clocks.has(clock) == trial.visits(clock) }
    prove every clock: Text {
      trials_of(clock, trials[..done + 1])
        == trials_of(clock, trials[..done]) + if clocks.has(clock) { [trial] } else { [] }
    }

    spec before = by_clock
    for clock in clocks {
      invariant every other: Text {
        is_added = other != reference and clocks.has(other) and not _rest.has(other)
        (by_clock.get(other) else [])
          == (before.get(other) else []) + if is_added { [trial] } else { [] }
      }

      if clock != reference { by_clock.get_or_insert(clock, []).push(trial) }
    }
  }

  by_clock
}

// A counter's zeroing, and how many good and bad loops it was in.
pub data CounterFinding { calibration: read Calibration, good_loops: Int, bad_loops: Int }

pub fn counter_findings(plan: Plan, campaign: Campaign) -> List<CounterFinding> {
  var by_counter = Map<Text, List<Verdict>>()
  for trial in campaign.trials {
    verdict = judge(trial.readings(), plan.reference, plan.tolerance_ps)
    for each in trial.measurements { by_counter.get_or_insert(each.leg.counter, []).push(verdict) }
  }

  var found = List<CounterFinding>()
  for calibration in campaign.calibrations {
    verdicts = by_counter.get(calibration.counter) else []
    found.push(CounterFinding {
      calibration,
      good_loops: verdicts.count(verdict => verdict is :good(_)),
      bad_loops: verdicts.count(verdict => verdict is :bad(_)),
    })
  }

  found
}

pub table counter_status(of: Status) -> Str {
  :passed(_)  => "passed"
  :failed(_)  => "failed"
  :unfinished => "unfinished"
}

pub table status(offset: Offset) -> Str {
  :cross_checked(_, _) => "cross-checked"
  :unchecked(_)        => "unchecked"
  :last_resort(_)      => "unchecked"
  :unavailable(_)      => "unavailable"
}

pub fn text(plan: Plan, campaign: Campaign, found: [Finding]) -> Text {
  var output = "Offsets from {plan.reference}, with a tolerance of {plan.tolerance_ps} ps.\n"
  output += "Began at {campaign.started_at}. {campaign.ending.message} after {campaign.elapsed.round_down(1ms)}.\n\n"

  var rows: List<List<Text>> = [["Clock", "Status", "Offset", "Interval", "Evidence"]]
  for finding in found { rows.push(finding_row(finding)) }
  output += unicode.format_table(rows, [:left, :left, :right])

  is_zeroed = plan.zeroing is not none
  if is_zeroed { output += zeroing_section(plan, campaign) }

  for trial in campaign.trials {
    verdict = judge(trial.readings(), plan.reference, plan.tolerance_ps)
    output += "\nRound {trial.round}: {describe_verdict(verdict)}\n"
    output += measurement_lines(trial.measurements, shows_raw: is_zeroed)
  }

  output
}

fn zeroing_section(plan: Plan, campaign: Campaign) -> Text {
  var rows: List<List<Text>> = [
    ["Counter", "Status", "Zero", "Spread", "Good loops", "Bad loops", "Reason"],
  ]
  for finding in counter_findings(plan, campaign) { rows.push(counter_row(finding)) }
  var output = "\n" + unicode.format_table(rows, [:left, :left, :right, :right, :right, :right])

  for calibration in campaign.calibrations {
    output += "\nZeroing of {calibration.counter}: {counter_status(calibration.status)}\n"
    output += measurement_lines(calibration.attempts, shows_raw: false)
  }

  output
}

fn counter_row(finding: CounterFinding) -> List<Text> {
  Calibration { counter, status: zeroed, .. } = finding.calibration
  zero_cells: List<Text> = if zeroed.zero() is some(zero) {
    [picoseconds(zero.zero_ps), "{zero.spread_ps} ps"]
  } else {
    ["", ""]
  }

  var row: List<Text> = [counter, counter_status(zeroed)] + zero_cells
  row += ["{finding.good_loops}", "{finding.bad_loops}"]
  if zeroed is :failed(failure) { row.push(describe_failure(failure)) }
  row
}

fn describe_failure(failure: Failure) -> Text {
  match failure {
    :missed(problem) => "missed twice ({problem.message})"
    :unsteady(_) => "its readings are unsteady"
    :delay_too_large(_) => "its delay is too large"
  }
}

fn measurement_lines(measurements: [Measurement], shows_raw: Bool) -> Text {
  rows = measurements.map(measurement => measurement_row(measurement, shows_raw))
  var output = ""
  for line in unicode.format_table(rows, [:left, :left, :right]).lines() { output += "  {line}\n" }
  output
}

fn finding_row(finding: Finding) -> List<Text> {
  claim if finding.offset is :last_resort(_) {
    result.size == 5 and result[1] == "unchecked" and result[4].ends_with(", as a last resort")
  }

  details: List<Text> = match finding.offset {
    :cross_checked(route, second) => {
      check = ", against {picoseconds(second.offset_ps())} by {counters(second)}"
      route_cells(route, check + after_bad_loops(finding.bad_loops))
    }
    :unchecked(route) => route_cells(route, " alone")
    :last_resort(route) => route_cells(route, " alone, as a last resort")
    :unavailable(reason) => ["", "", reason.message]
  }

  [finding.clock, status(finding.offset)] + details
}

fn after_bad_loops(count: Int) -> Text {
  match count {
    0 => ""
    1 => ", after 1 bad loop"
    else => ", after {count} bad loops"
  }
}

fn route_cells(route: Route, remark: Str) -> List<Text> {
  [
    picoseconds(route.offset_ps()),
    describe_interval(route.interval()),
    "round {route.round} by {counters(route)}{remark}",
  ]
}

fn measurement_row(measurement: Measurement, shows_raw: Bool) -> List<Text> {
  Measurement { leg, outcome } = measurement
  pair = "{leg.pair.from} -> {leg.pair.to}"
  match outcome {
    :usable(reading) => {
      raw: Text = if shows_raw { ", from a raw {picoseconds(reading.raw_ps)}" } else { "" }
      [
        leg.counter,
        pair,
        picoseconds(reading.difference_ps),
        describe_interval(reading.interval) + raw,
      ]
    }
    :lost(problem) => [leg.counter, pair, "", problem.message]
  }
}

fn describe_verdict(verdict: Verdict) -> Text {
  match verdict {
    :good(sum) => "good loop, which sums to {picoseconds(sum)}"
    :bad(sum) => "BAD loop, which sums to {picoseconds(sum)}"
    :incomplete => "not judged, since the loop is incomplete"
    :different_intervals => "not judged, since the readings cover different intervals"
  }
}

fn describe_interval(interval: Interval) -> Text { "{interval.start} to {interval.end}" }

fn counters(route: Route) -> Text {
  route.readings.map(reading => reading.leg.counter).join(" + ")
}

fn picoseconds(count: i128) -> Text {
  if count > 0 { "+{count} ps" } else { "{count} ps" }
}
