// What a campaign found, as text for a person to read.
import unicode
import ./campaign { Campaign }
import ./findings { CounterFinding, Finding, clock_status, counter_status }
import ./loops { Verdict }
import ./measurement { Interval, Measurement }
import ./plan { Plan }
import ./routes { Route }
import ./zeroing { Calibration, Failure }

pub fn text(plan: Plan, campaign: Campaign, found: [Finding]) -> Text {
  var output = "Offsets from {plan.reference}, with a tolerance of {plan.tolerance_ps} ps.\n"
  output += "Began at {campaign.started_at}. {campaign.ending.message} after {campaign.elapsed.round_down(1ms)}.\n\n"

  var rows: List<List<Text>> = [["Clock", "Status", "Offset", "Interval", "Evidence"]]
  for finding in found { rows.push(finding_row(finding)) }
  output += unicode.format_table(rows, [:left, :left, :right])

  is_zeroed = plan.zeroing is not none
  if is_zeroed { output += zeroing_section(plan, campaign) }

  for trial in campaign.trials {
    verdict = plan.verdict(trial)
    output += "\nRound {trial.round}: {describe_verdict(verdict)}\n"
    output += measurement_lines(trial.measurements, shows_raw: is_zeroed)
  }

  output
}

fn zeroing_section(plan: Plan, campaign: Campaign) -> Text {
  var rows: List<List<Text>> = [
    ["Counter", "Status", "Zero", "Spread", "Good loops", "Bad loops", "Reason"],
  ]
  for finding in findings.of_counters(plan, campaign) { rows.push(counter_row(finding)) }
  var output = "\n" + unicode.format_table(rows, [:left, :left, :right, :right, :right, :right])

  for calibration in campaign.calibrations {
    output += "\nZeroing of {calibration.counter}: {counter_status(calibration.status)}\n"
    output += measurement_lines(calibration.attempts, shows_raw: false)
  }

  output
}

fn counter_row(finding: CounterFinding) -> List<Text> {
  Calibration { counter, status: zeroed, .. } = finding.calibration
  zero_cells: List<Text> = if zeroed.zero() is some(zero) {
    [picoseconds(zero.zero_ps), "{zero.spread_ps} ps"]
  } else {
    ["", ""]
  }

  var row: List<Text> = [counter, counter_status(zeroed)] + zero_cells
  row += ["{finding.good_loops}", "{finding.bad_loops}"]
  if zeroed is :failed(failure) { row.push(describe_failure(failure)) }
  row
}

fn describe_failure(failure: Failure) -> Text {
  match failure {
    :missed(problem) => "missed twice ({problem.message})"
    :unsteady(_) => "its readings are unsteady"
    :delay_too_large(_) => "its delay is too large"
  }
}

fn measurement_lines(measurements: [Measurement], shows_raw: Bool) -> Text {
  rows = measurements.map(measurement => measurement_row(measurement, shows_raw))
  var output = ""
  for line in unicode.format_table(rows, [:left, :left, :right]).lines() { output += "  {line}\n" }
  output
}

fn finding_row(finding: Finding) -> List<Text> {
  claim if finding.offset is :last_resort(_) {
    result.size == 5 and result[1] == "unchecked" and result[4].ends_with(", as a last resort")
  }

  details: List<Text> = match finding.offset {
    :cross_checked(route, second) => {
      check = ", against {picoseconds(second.offset_ps())} by {counters(second)}"
      route_cells(route, check + after_bad_loops(finding.bad_loops))
    }
    :unchecked(route) => route_cells(route, " alone")
    :last_resort(route) => route_cells(route, " alone, as a last resort")
    :unavailable(reason) => ["", "", reason.message]
  }

  [finding.clock, clock_status(finding.offset)] + details
}

fn after_bad_loops(count: Int) -> Text {
  match count {
    0 => ""
    1 => ", after 1 bad loop"
    else => ", after {count} bad loops"
  }
}

fn route_cells(route: Route, remark: Str) -> List<Text> {
  [
    picoseconds(route.offset_ps()),
    describe_interval(route.interval()),
    "round {route.round} by {counters(route)}{remark}",
  ]
}

fn measurement_row(measurement: Measurement, shows_raw: Bool) -> List<Text> {
  Measurement { leg, outcome } = measurement
  pair = "{leg.pair.from} -> {leg.pair.to}"
  match outcome {
    :usable(reading) => {
      raw: Text = if shows_raw { ", from a raw {picoseconds(reading.raw_ps)}" } else { "" }
      [
        leg.counter,
        pair,
        picoseconds(reading.difference_ps),
        describe_interval(reading.interval) + raw,
      ]
    }
    :lost(problem) => [leg.counter, pair, "", problem.message]
  }
}

fn describe_verdict(verdict: Verdict) -> Text {
  match verdict {
    :good(sum) => "good loop, which sums to {picoseconds(sum)}"
    :bad(sum) => "BAD loop, which sums to {picoseconds(sum)}"
    :incomplete => "not judged, since the loop is incomplete"
    :different_intervals => "not judged, since the readings cover different intervals"
  }
}

fn describe_interval(interval: Interval) -> Text { "{interval.start} to {interval.end}" }

fn counters(route: Route) -> Text {
  route.readings.map(reading => reading.leg.counter).join(" + ")
}

fn picoseconds(count: i128) -> Text {
  if count > 0 { "+{count} ps" } else { "{count} ps" }
}
