// clockcomp [--json] PLAN BENCH
//
// Compares the clocks that PLAN lists with its reference, on the stand-in instruments that BENCH
// describes, and prints a report.

// A panic would lose the report, and with it all that the campaign had measured.
must not panic

import cli
import io
import json { Json }
import sockets
import system
import tasks
import ./bench { Bench, run_on_stand_ins }
import ./campaign
import ./findings
import ./json_report
import ./plan { Plan }
import ./text_report

// Signals are caught from before the campaign begins until its report has been written.
claim before io.write_stdout(_) inside sockets.until_signal { campaign.run returned _ }

// The exit code if the report can't be written.
const report_lost: u8 = 3

// Compares clocks with a reference on several counters at once, and checks the results around
// loops.
data Options {
  plan: cli.File,   // the clocks, counters, tolerance and times, as JSON
  bench: cli.File,  // how the stand-in clocks and instruments behave, as JSON
  is_json: Bool,    // print the report as JSON
}

Options is cli.Cli { plan as "PLAN", bench as "BENCH", is_json as "--json" }

type BadInput { message: Text }

fn read_json<T: Json + Owned>(file: cli.File) -> T {
  contents = io.read(file.path()) catch e { fail BadInput { message: "{e.unquoted()}" } }
  json.decode_strict<T>(contents) catch e { fail BadInput { message: "{file.text()}: {e}" } }
}

fn read_inputs(options: Options) -> (Plan, Bench) {
  plan = read_json<Plan>(options.plan)
  bench = read_json<Bench>(options.bench)
  if bench.unknown_name(plan) is some(name) {
    fail BadInput { message: "{options.bench.text()}: {json.quote(name)} isn't in the plan" }
  }

  (plan, bench)
}

fn report_error(exit_code: u8, message: Str) -> u8 {
  io.report(exit_code, "clockcomp: {system.unquoted_line(message)}")
}

// Returns the exit code.
fn measure_and_report(plan: Plan, bench: Bench, is_json: Bool) -> u8 {
  measured = run_on_stand_ins(plan, bench)
  found = findings.of_clocks(plan, measured.trials, measured.calibrations)
  output = if is_json {
    json_report.text(plan, measured, found)
  } else {
    text_report.text(plan, measured, found)
  }

  tasks.uncanceled(forever, () => io.write_stdout(output)) catch e {
    return report_error(report_lost, "the report was lost: {e}")
  }

  if found.all(finding => finding.offset is :cross_checked(_, _)) { 0 } else { 1 }
}

fn main() -> u8 {
  // A campaign is always followed by its report, which is made from the trials that it measured.
  claim after campaign.run(_, _) returned _ { io.write_stdout called }
  claim before io.write_stdout(output) {
    any campaign.run(plan, _) returned measured {
      found = findings.of_clocks(plan, measured.trials, measured.calibrations)
      output == text_report.text(plan, measured, found).bytes
        or output == json_report.text(plan, measured, found).bytes
    }
  }

  options = cli.read<Options>("clockcomp") catch e { return cli.report(e) }
  (plan, bench) = read_inputs(options) catch e { return report_error(2, e.message) }

  // A signal stops the measuring, but sets no limit on how long the report's reader may take.
  (exit_code, received) = sockets.until_signal([:int, :term, :hup], forever, () => {
    measure_and_report(plan, bench, options.is_json)
  })

  if exit_code != report_lost and received is some(signal) { Signals.exit_with_signal(signal) }
  exit_code
}
