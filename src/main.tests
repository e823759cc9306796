// These tests run the real main on a simulated machine. Each describes a `PlanFile` and a
// `BenchFile`, and most then call `text_report_on` or `json_report_on`. The helpers come first, and
// then the tests by subject, so put a new test under the heading that it belongs to.
import server/scenarios { CommandResult, run_command, start_command, wait, write_file }
import ./helpers { numbered_clocks, numbered_counters }

// ---- Writing a plan and a bench

// These records aren't the program's own, so they hold it to the names that README.md gives the
// fields. A field that's none is left out of the file, and gets the program's default.
data PlanFile is Json {
  reference: Text = "R",
  clocks: List<Text>,
  counters: List<Text>,
  tolerance_ps: Int = 30,
  settle_ms: Int = 5,
  gate_ms: Int = 10,
  deadline_ms: Int = 8000,
  timeout_ms: Int? = none,
  max_repeats: Int? = none,
  zeroing: ZeroingFields? = none,
  last_resort: Bool? = none,
}

data ZeroingFields { readings: Int, max_spread_ps: Int = 20, max_delay_ps: Int = 1000 }

data BenchFile is Json { clocks: Map<Text, ClockFields>?, counters: Map<Text, CounterFields>? }

data ClockFields { offset_ps: Int? = none, drift_ps_per_s: Int? = none, is_dead: Bool? = none }

data CounterFields {
  bias_ps: Int? = none,
  noise_ps: Int? = none,
  fault: Text? = none,
  step_ps: Int? = none,
  step_after: Int? = none,
}

fn BenchFile.new(
  clocks: [(Text, ClockFields)] = [],
  counters: [(Text, CounterFields)] = [],
) -> BenchFile {
  BenchFile {
    clocks: if clocks.is_empty() { none } else { Map.of_pairs(clocks) },
    counters: if counters.is_empty() { none } else { Map.of_pairs(counters) },
  }
}

fn offset(offset_ps: Int) -> ClockFields { ClockFields { offset_ps } }

fn biased(bias_ps: Int) -> CounterFields { CounterFields { bias_ps } }

const dead = ClockFields { is_dead: true }
const silent = CounterFields { fault: "silent" }
const late = CounterFields { fault: "late" }
const jammed = CounterFields { fault: "jammed_switch" }
const bouncing = CounterFields { fault: "bouncing_switch" }

// Each round takes 12 s, which leaves time to send a signal in the middle of one.
const slow_plan = PlanFile {
  clocks: ["A", "B", "C"],
  counters: numbered_counters(3),
  tolerance_ps: 10,
  settle_ms: 2000,
  gate_ms: 10_000,
  deadline_ms: 600_000,
}

// ---- Running the program

// Runs a test's own commands on a machine that has the files `plan` and `bench`.
fn with_files(plan: PlanFile, bench: BenchFile, scene: fn()) {
  (plan_text, bench_text) = (json.encode(plan), json.encode(bench))
  scenarios.run(main, autostart: false, files: [("plan", plan_text), ("bench", bench_text)], scene)
}

fn run_on(plan: PlanFile, bench: BenchFile, arguments: Str = "plan bench") -> CommandResult {
  var run = CommandResult {}
  with_files(plan, bench, () => run = run_command(arguments))
  run
}

fn text_report_on(plan: PlanFile, bench: BenchFile, exit_code: Int) -> Text {
  run = run_on(plan, bench)
  expect run.exit_code == exit_code and run.stderr == ""
  run.stdout
}

fn json_report_on(plan: PlanFile, bench: BenchFile, exit_code: Int) -> json.Tree {
  run = run_on(plan, bench, "--json plan bench")
  expect run.exit_code == exit_code and run.stderr == ""
  json.parse(run.stdout).tree()
}

// ---- Reading a report

// The text report's tables, in their order. It only has one of counters if the plan has zeroing.
type Table = clocks | counters

// The rows of one of the text report's tables, without their padding or intervals.
fn rows(output: Str, of: Table) -> List<Text> {
  lines = output.split_text("\n\n").get(1 + Int(of)) else panic("the report has no such table")
  lines.lines()[1..].map(line => {
    var words = line.words().list()
    if words.find("to") is some(at) { words.remove_range(at - 1, at + 2) }
    words.join(" ")
  })
}

// For each item of a list in the JSON report, the values of those of these fields that it has. A
// value that isn't a string comes with its name, as in `bad_loops=2`.
fn fields(list: json.Node, names: [Str]) -> List<Text> {
  list.items().map(item => {
    values = names.filter_map(name => {
      value = try item.get(name)
      if value.as_text() is some(text) { "{text}" } else { "{name}={value.json()}" }
    })

    values.join(" ")
  })
}

const clock_fields = ["clock", "status", "offset_ps", "bad_loops", "is_last_resort", "reason"]
const counter_fields = ["counter", "status", "reason", "zero_ps", "spread_ps"]

// Each clock's routes in the JSON report, beginning with the one that gives its offset.
fn routes(document: json.Tree) -> List<Text> {
  document.at("clocks").items().map(entry => {
    described = entry.at("routes").items().map(route => {
      counters = route.at("counters").items().map(counter => counter.text()).join(" + ")
      "{route.at("offset_ps").text()} in round {route.at("round").int()} by {counters}"
    })

    described.join(", ")
  })
}

// ---- Input, output and exit codes

const slow_offsets: List<(Text, ClockFields)> = [
  ("R", offset(5)),
  ("A", offset(105)),
  ("B", offset(-45)),
]

test "sound instruments cross-check every clock" with scenarios {
  output = text_report_on(slow_plan, BenchFile(slow_offsets), exit_code: 0)
  expect rows(output, :clocks) == [
    "A cross-checked +100 ps round 1 by c1, against +100 ps by c2 + c3",
    "B cross-checked -50 ps round 1 by c3, against -50 ps by c1 + c2",
    "C cross-checked -5 ps round 2 by c1, against -5 ps by c2",
  ]

  expect not output.contains("BAD")
}

test "--json prints the report as JSON" with scenarios {
  document = json_report_on(slow_plan, BenchFile(slow_offsets), exit_code: 0)
  expect fields(document.at("clocks"), clock_fields)
    == ["A cross-checked 100", "B cross-checked -50", "C cross-checked -5"]
}

test "it exits with 1 if any clock isn't cross-checked" with scenarios {
  output = text_report_on(slow_plan, BenchFile(clocks: [("B", dead)]), exit_code: 1)
  expect rows(output, :clocks) == [
    "A cross-checked 0 ps round 3 by c1, against 0 ps by c2",
    "B unavailable no usable route",
    "C cross-checked 0 ps round 2 by c1, against 0 ps by c2",
  ]
}

test "the most extreme bench still gets a report on every clock" with scenarios {
  (least, most) = (Int.min_value(), Int.max_value())
  fastest = ClockFields { offset_ps: most, drift_ps_per_s: most }
  bench = BenchFile(clocks: [("A", fastest), ("B", offset(least))])
  expect rows(text_report_on(slow_plan, bench, exit_code: 1), :clocks) == [
    "A unavailable no usable route",
    "B unchecked {least} ps round 4 by c1 alone",
    "C cross-checked 0 ps round 2 by c1, against 0 ps by c2",
  ]
}

test "it exits with 3 if the report can't be written" with scenarios {
  with_files(slow_plan, BenchFile(slow_offsets), () => {
    process = start_command("plan bench")
    process.close_output()
    expect process.wait_for_exit(1m) == 3
  })
}

fn refusal(message: Str) -> CommandResult {
  CommandResult { exit_code: 2, stderr: "clockcomp: {message}\n" }
}

test "bad input is refused before anything is measured" with scenarios {
  expect run_on(slow_plan, BenchFile(), "x bench") == refusal("x: no such file or folder")
  expect run_on(slow_plan, BenchFile(counters: [("c9", CounterFields {})]))
    == refusal(`bench: "c9" isn't in the plan`)

  misspelled = BenchFile(clocks: [("a", ClockFields {})])
  expect run_on(slow_plan, misspelled) == refusal(`bench: "a" isn't in the plan`)
  expect run_on(PlanFile { ..slow_plan, counters: ["c1", "c1", "c3"] }, misspelled)
    == refusal(`plan: "counters": has a name twice`)
}

test "a bench that gives a bias to a counter that the plan doesn't have is refused" with scenarios {
  plan = PlanFile { clocks: ["A"], counters: ["c1", "c2"] }
  expect run_on(plan, BenchFile(counters: [("c9", biased(400))]))
    == refusal(`bench: "c9" isn't in the plan`)
}

test "a plan that asks for no zeroing readings is refused" with scenarios {
  zeroing = ZeroingFields { readings: 0 }
  expect run_on(PlanFile { clocks: ["A"], counters: ["c1", "c2"], zeroing }, BenchFile())
    == refusal(`plan: "zeroing.readings": must be at least 1`)
}

test "a last_resort that isn't true or false is refused" with scenarios {
  plan = PlanFile { clocks: ["A"], counters: numbered_counters(3), last_resort: true }
  with_files(plan, BenchFile(), () => {
    write_file("plan", json.encode(plan).replace("true", `"yes"`))
    expect run_command("plan bench") == refusal(`plan: "last_resort": must be true or false`)
  })
}

// ---- Signals and the deadline

test "after Ctrl-C, it reports what it has" with scenarios {
  with_files(slow_plan, BenchFile(slow_offsets), () => {
    process = start_command("plan bench")
    wait(15s)
    process.signal(:int)
    expect process.wait_for_exit(1s) == 130
    output = process.stdout()
    expect rows(output, :clocks) == [
      "A cross-checked +100 ps round 1 by c1, against +100 ps by c2 + c3",
      "B cross-checked -50 ps round 1 by c3, against -50 ps by c1 + c2",
      "C unavailable the campaign ended first",
    ]

    expect output.contains("Interrupted after")
  })
}

// A jammed switch fails in an instant, so c1 is judged before the signal.
test "after Ctrl-C during zeroing, it reports the counters and begins no loop" with scenarios {
  zeroing = ZeroingFields { readings: 2, max_spread_ps: 0, max_delay_ps: 0 }
  with_files(PlanFile { ..slow_plan, zeroing }, BenchFile(counters: [("c1", jammed)]), () => {
    process = start_command("plan bench")
    wait(15s)
    process.signal(:int)
    expect process.wait_for_exit(1s) == 130
    output = process.stdout()
    expect rows(output, :counters) == [
      "c1 failed 0 0 missed twice (the switch failed)",
      "c2 unfinished 0 0",
      "c3 unfinished 0 0",
    ]

    expect rows(output, :clocks).all(row => row.ends_with("unavailable the campaign ended first"))
    expect output.contains("Interrupted after") and not output.contains("Round")
  })
}

test "the deadline cuts off a silent counter, and the other's reading is kept" with scenarios {
  plan = PlanFile { clocks: ["A", "B"], counters: ["c1", "c2"], deadline_ms: 800, timeout_ms: 5000 }
  bench = BenchFile([("A", offset(700)), ("B", offset(-300))], [("c2", silent)])
  document = json_report_on(plan, bench, exit_code: 1)
  expect document.at("ending").text() == "deadline"
  expect fields(document.at("loops").item(0).at("measurements"), ["counter", "problem"])
    == ["c1", "c2 interrupted"]
  expect fields(document.at("clocks"), clock_fields)
    == ["A unchecked 700", "B unavailable not_reached"]
  expect routes(document)[0] == "700 in round 1 by c1"
}

test "if no gate can close before the deadline, nothing is measured" with scenarios {
  plan = PlanFile {
    clocks: ["A"],
    counters: ["c1", "c2"],
    settle_ms: 200,
    gate_ms: 300,
    deadline_ms: 500,
  }

  document = json_report_on(plan, BenchFile(), exit_code: 1)
  expect document.at("loops").json() == "[]" and document.at("ending").text() == "deadline"
  expect fields(document.at("clocks"), clock_fields) == ["A unavailable not_reached"]
}

// ---- Repeats, and which counters get work

test "a biased counter shows in the evidence, but not in the offsets" with scenarios {
  output = text_report_on(slow_plan, BenchFile(slow_offsets, [("c1", biased(400))]), exit_code: 0)
  expect rows(output, :clocks) == [
    "A cross-checked +100 ps round 6 by c2, against +100 ps by c3, after 2 bad loops",
    "B cross-checked -50 ps round 4 by c2, against -50 ps by c3, after 1 bad loop",
    "C cross-checked -5 ps round 5 by c3, against -5 ps by c2, after 1 bad loop",
  ]

  expect output.contains("Round 1: BAD loop, which sums to +400 ps")
}

test "neither report judges a loop that has a late reading" with scenarios {
  plan = PlanFile { ..slow_plan, timeout_ms: 6000 }
  bench = BenchFile(slow_offsets, [("c2", late)])
  output = text_report_on(plan, bench, exit_code: 0)
  expect rows(output, :clocks) == [
    "A cross-checked +100 ps round 3 by c1, against +100 ps by c3",
    "B cross-checked -50 ps round 4 by c1, against -50 ps by c3",
    "C cross-checked -5 ps round 2 by c1, against -5 ps by c3",
  ]

  expect output.contains("Round 1: not judged, since the readings cover different intervals")
  expect json_report_on(plan, bench, exit_code: 0)
    .at("loops")
    .item(0)
    .json()
    .starts_with(`{"round":1,"verdict":"different_intervals","measurements":`)
}

test "a reading that a bouncing switch spoiled is discarded, and isn't a bad loop" with scenarios {
  plan = PlanFile { clocks: ["A"], counters: numbered_counters(3) }
  document = json_report_on(plan, BenchFile([("A", offset(700))], [("c1", bouncing)]), exit_code: 0)
  expect fields(document.at("loops").item(0).at("measurements"), ["counter", "problem"])
    == ["c1 settling", "c2"]
  expect fields(document.at("clocks"), clock_fields) == ["A cross-checked 700"]
  expect routes(document) == ["700 in round 2 by c3, 700 in round 2 by c2"]
}

test "two clocks on three counters, of which one is biased, need a second repeat" with scenarios {
  (max_repeats, status, exit_code) = each((1, "unavailable", 1), (2, "cross-checked", 0))
  plan = PlanFile { ..slow_plan, clocks: ["A", "B"], tolerance_ps: 30, max_repeats }
  document = json_report_on(plan, BenchFile(counters: [("c1", biased(400))]), exit_code)
  expect fields(document.at("clocks"), ["status"]) == [status, status]
}

test "one repeat is enough if any three of the other counters make a good loop" with scenarios {
  plan = PlanFile { clocks: ["A", "B"], counters: numbered_counters(6), max_repeats: 1 }
  models = plan.counters.map(name => (name, biased(if name == "c1" { 400 } else { 10 })))
  document = json_report_on(plan, BenchFile(counters: models), exit_code: 0)
  expect fields(document.at("clocks"), clock_fields)
    == ["A cross-checked 10 bad_loops=1", "B cross-checked -10 bad_loops=1"]
}

test "it takes three repeats if only two of the other counters make a good loop" with scenarios {
  (max_repeats, second_clock, exit_code) =
    each((2, "B unavailable routes_disagree", 1), (3, "B cross-checked 12 bad_loops=3", 0))
  plan = PlanFile { clocks: ["A", "B"], counters: numbered_counters(4), max_repeats }
  models = plan.counters.map(name => (name, biased(if name == "c4" { 400 } else { 12 })))
  document = json_report_on(plan, BenchFile(counters: models), exit_code)
  expect fields(document.at("clocks"), clock_fields)
    == ["A cross-checked 12 bad_loops=2", second_clock]
}

test "counters with jammed switches don't cost two noisy ones any of their clocks" with scenarios {
  plan = PlanFile {
    clocks: numbered_clocks(60),
    counters: numbered_counters(5),
    deadline_ms: 9000,
    timeout_ms: 100,
    max_repeats: 9,
  }

  noisy = CounterFields { noise_ps: 20 }
  bench = BenchFile(counters: [
    ("c1", noisy),
    ("c2", noisy),
    ("c3", jammed),
    ("c4", jammed),
    ("c5", jammed),
  ])
  output = text_report_on(plan, bench, exit_code: 0)
  expect rows(output, :clocks).count(row => row.contains(" cross-checked ")) == 60
}

test "three faulty counters of six cost a long campaign no clock" with scenarios {
  plan = PlanFile { clocks: numbered_clocks(50), counters: numbered_counters(6), max_repeats: 5 }
  bench = BenchFile(counters: [("c1", biased(400)), ("c3", biased(1200)), ("c5", biased(2000))])
  document = json_report_on(plan, bench, exit_code: 0)
  expect fields(document.at("clocks"), ["status", "offset_ps", "reason"])
    == List.filled(50, "cross-checked 0")
}

test "a counter that recovers gets work again" with scenarios {
  plan = PlanFile { clocks: numbered_clocks(40), counters: numbered_counters(4), max_repeats: 5 }
  recovering = CounterFields { bias_ps: 400, step_ps: -400, step_after: 3 }
  document = json_report_on(plan, BenchFile(counters: [("c1", recovering)]), exit_code: 0)
  expect fields(document.at("clocks"), ["status", "offset_ps", "reason"])
    == List.filled(40, "cross-checked 0")

  on_c1 = document.at("loops")
    .items()
    .filter(entry => fields(entry.at("measurements"), ["counter"]).has("c1"))
    .map(entry => (entry.at("round").int(), entry.at("verdict").text() == "good"))
  expect on_c1[..3] == [(1, false), (2, false), (3, false)]
  expect on_c1.size > 3 and on_c1[3..].all(((_, is_good)) => is_good)
}

test "the last round before the deadline goes to untried clocks, and not to a repeat"
    with scenarios {
  plan = PlanFile {
    clocks: ["A", "B", "C", "D", "E"],
    counters: numbered_counters(4),
    settle_ms: 100,
    gate_ms: 100,
    deadline_ms: 850,
    max_repeats: 5,
  }

  bench = BenchFile(counters: [("c1", jammed), ("c2", late), ("c3", jammed), ("c4", late)])
  document = json_report_on(plan, bench, exit_code: 1)
  expect not document.json().contains("not_reached") and document.at("ending").text() == "deadline"
  expect fields(document.at("clocks"), clock_fields)[2..]
    == ["C unchecked 0", "D unchecked 0", "E unchecked 0"]
  expect routes(document)[2..] == ["0 in round 2 by c4", "0 in round 3 by c2", "0 in round 3 by c4"]
}

// ---- Cross-checked offsets

test "a drifting clock is cross-checked at its offset in the middle of the gate" with scenarios {
  plan = PlanFile { clocks: ["A"], counters: ["c1", "c2"], tolerance_ps: 0 }
  drifting = ClockFields { offset_ps: 500, drift_ps_per_s: 1_000_000 }
  document = json_report_on(plan, BenchFile(clocks: [("A", drifting)]), exit_code: 0)
  interval = document.at("clocks").item(0).at("routes").item(0).at("interval")
  offset_ps = 500 + (interval.at("start_us").int() + interval.at("end_us").int()) / 2
  expect fields(document.at("clocks"), clock_fields) == ["A cross-checked {offset_ps}"]
  expect routes(document) == ["{offset_ps} in round 1 by c1, {offset_ps} in round 1 by c2"]
}

test "two counters that are equally late cross-check a clock" with scenarios {
  plan = PlanFile { clocks: ["A"], counters: ["c1", "c2"], gate_ms: 100 }
  bench = BenchFile([("A", offset(700))], [("c1", late), ("c2", late)])
  document = json_report_on(plan, bench, exit_code: 0)
  expect fields(document.at("clocks"), clock_fields) == ["A cross-checked 700"]
  expect routes(document) == ["700 in round 1 by c1, 700 in round 1 by c2"]
}

test "a cross-checked clock says how many bad loops came before its good one" with scenarios {
  plan = PlanFile { clocks: ["A"], counters: ["c1", "c2"], max_repeats: 5 }
  (bad_loops, remark) = each((0, ""), (1, ", after 1 bad loop"), (2, ", after 2 bad loops"))
  recovering = CounterFields { bias_ps: 400, step_ps: -400, step_after: bad_loops }
  output = text_report_on(plan, BenchFile(counters: [("c1", recovering)]), exit_code: 0)
  expect rows(output, :clocks)
    == ["A cross-checked 0 ps round {bad_loops + 1} by c1, against 0 ps by c2{remark}"]
}

type Few = Int where 0 <= it <= 4

// For each counter, how many readings it takes to recover from a bias, and whether it's late.
type Recoveries = List<(Few, Bool)> where 2 <= it.size <= 6

test "both reports count a clock's bad loops, if it has any and is cross-checked" (
  more_clocks: Few,
  max_repeats: Few,
  recoveries: Recoveries,
) with scenarios {
  plan = PlanFile {
    clocks: numbered_clocks(1 + more_clocks),
    counters: numbered_counters(recoveries.size),
    timeout_ms: 100,
    max_repeats,
  }

  bench = BenchFile(counters: List.filled_by(recoveries.size, i => {
    (step_after, is_late) = recoveries[i]
    fault: Text? = if is_late { "late" } else { none }
    (plan.counters[i], CounterFields { bias_ps: 400, step_ps: -400, step_after, fault })
  }))

  in_text = rows(run_on(plan, bench).stdout, :clocks)
  document = json.parse(run_on(plan, bench, "--json plan bench").stdout).tree()
  bad = document.at("loops").items().filter(entry => entry.at("verdict").text() == "bad")
  for i, name in plan.clocks {
    count = bad.count(entry => fields(entry.at("measurements"), ["to"]).has(name))
    entry = document.at("clocks").item(i)
    if count > 0 and entry.at("status").text() == "cross-checked" {
      expect entry.at("bad_loops").json() == "{count}"
      expect in_text[i].ends_with(", after {count.with_noun("bad loop")}")
    } else {
      expect entry.get("bad_loops") is none and not in_text[i].contains("bad loop")
    }
  }
}

// ---- Unchecked offsets, and counters in doubt

test "a lab's only counter measures each clock once, and leaves it unchecked" with scenarios {
  plan = PlanFile { clocks: ["A", "B"], counters: ["c1"] }
  bench = BenchFile(clocks: [("A", offset(700)), ("B", offset(-300))])
  document = json_report_on(plan, bench, exit_code: 1)
  expect fields(document.at("clocks"), clock_fields) == ["A unchecked 700", "B unchecked -300"]
  expect routes(document) == ["700 in round 1 by c1", "-300 in round 2 by c1"]
  expect document.at("loops").items().count() == 2 and document.at("ending").text() == "finished"
}

test "no offset comes from a counter that spoiled every judged loop it was in" with scenarios {
  plan = PlanFile {
    clocks: ["A", "B", "C", "D", "E", "F", "G", "H", "I"],
    counters: numbered_counters(4),
    max_repeats: 0,
  }

  bench = BenchFile(counters: [("c1", biased(400)), ("c4", jammed)])
  expect rows(text_report_on(plan, bench, exit_code: 1), :clocks) == [
    "A unavailable the routes disagree",
    "B unavailable the routes disagree",
    "C unavailable its routes use a counter in doubt",
    "D unchecked 0 ps round 2 by c2 alone",
    "E unavailable the routes disagree",
    "F unavailable the routes disagree",
    "G cross-checked 0 ps round 5 by c2, against 0 ps by c3",
    "H cross-checked 0 ps round 6 by c2, against 0 ps by c3",
    "I cross-checked 0 ps round 7 by c2, against 0 ps by c3",
  ]

  expect json_report_on(plan, bench, exit_code: 1).at("clocks").item(2).json()
    == `{"clock":"C","status":"unavailable","reason":"counter_in_doubt","routes":[]}`
}

test "a sound counter is in doubt too, if its only judged loop is a later bad one" with scenarios {
  plan = PlanFile { clocks: ["A", "B", "C", "D"], counters: numbered_counters(3), max_repeats: 0 }
  bench = BenchFile([("B", dead)], [("c2", biased(400))])
  expect rows(text_report_on(plan, bench, exit_code: 1), :clocks) == [
    "A unavailable its routes use a counter in doubt",
    "B unavailable no usable route",
    "C unavailable the routes disagree",
    "D unavailable the routes disagree",
  ]
}

test "a good loop takes a counter out of doubt" with scenarios {
  clocks: List<Text> = ["A", "B", "C", "D", "E", "F"]
  plan = PlanFile { clocks, counters: numbered_counters(3), max_repeats: 0 }
  output = text_report_on(plan, BenchFile([("B", dead)], [("c3", biased(400))]), exit_code: 1)
  expect rows(output, :clocks)[0] == "A unchecked 0 ps round 1 by c1 alone"
  expect output.contains("Round 2: BAD loop")
}

test "a faulty counter that was in no bad loop still gives an unchecked offset" with scenarios {
  plan = PlanFile { clocks: ["A", "B"], counters: numbered_counters(3), max_repeats: 0 }
  output = text_report_on(plan, BenchFile([("B", dead)], [("c1", biased(400))]), exit_code: 1)
  expect rows(output, :clocks)[0] == "A unchecked +400 ps round 1 by c1 alone"
}

const late_and_biased = CounterFields { fault: "late", bias_ps: 400 }

test "a reading that was on time gives the unchecked offset, and not a late one" with scenarios {
  plan = PlanFile { clocks: ["A"], counters: numbered_counters(3), timeout_ms: 100, max_repeats: 5 }
  bench = BenchFile(counters: [("c1", late_and_biased), ("c3", jammed)])
  document = json_report_on(plan, bench, exit_code: 1)
  expect fields(document.at("clocks"), clock_fields) == ["A unchecked 0"]
  expect routes(document) == ["0 in round 1 by c2"]
  expect not document.json().contains("bad_loops")
}

test "a longer route that was on time beats a late direct one" with scenarios {
  plan = PlanFile {
    clocks: ["A", "B"],
    counters: numbered_counters(3),
    timeout_ms: 100,
    max_repeats: 0,
  }

  bench = BenchFile([("A", offset(700)), ("B", offset(-300))], [("c1", late_and_biased)])
  document = json_report_on(plan, bench, exit_code: 1)
  expect fields(document.at("clocks"), clock_fields) == ["A unchecked 700", "B unchecked -300"]
  expect routes(document) == ["700 in round 1 by c2 + c3", "-300 in round 1 by c3"]
}

// ---- Last resorts

fn last_resort_plan(clocks: [Text], max_repeats: Int) -> PlanFile {
  PlanFile { clocks, counters: numbered_counters(3), max_repeats, last_resort: true }
}

const three_offsets: List<(Text, ClockFields)> = [
  ("A", offset(100)),
  ("B", offset(200)),
  ("C", offset(700)),
]

const four_offsets: List<(Text, ClockFields)> = three_offsets + [("D", offset(-300))]

// This fault begins after the first round, whose good loop checks A and B.
fn stepping(step_ps: Int) -> CounterFields { CounterFields { step_ps, step_after: 1 } }

const all_step: List<(Text, CounterFields)> = [
  ("c1", stepping(50)),
  ("c2", stepping(400)),
  ("c3", stepping(-900)),
]

const a_and_b_checked: List<Text> = ["A cross-checked 100", "B cross-checked 200"]

test "a clock whose routes disagree gets a last resort, which is marked as one" with scenarios {
  plan = last_resort_plan(["A", "B", "C", "D"], max_repeats: 0)
  bench = BenchFile(four_offsets, [("c2", stepping(400))])
  expect rows(text_report_on(plan, bench, exit_code: 1), :clocks) == [
    "A cross-checked +100 ps round 1 by c1, against +100 ps by c2 + c3",
    "B cross-checked +200 ps round 1 by c3, against +200 ps by c1 + c2",
    "C unchecked +700 ps round 2 by c1 alone, as a last resort",
    "D unchecked -300 ps round 2 by c3 alone, as a last resort",
  ]

  expect json_report_on(plan, bench, exit_code: 1)
    .at("clocks")
    .item(2)
    .json()
    .starts_with(
      `{"clock":"C","status":"unchecked","offset_ps":"700","is_last_resort":true,`
        + `"routes":[{"round":2,"counters":["c1"],"offset_ps":"700","interval"`
    )
}

test "with last_resort false, a clock whose routes disagree is unavailable" with scenarios {
  plan = PlanFile { ..last_resort_plan(["A", "B", "C", "D"], max_repeats: 0), last_resort: false }
  document = json_report_on(plan, BenchFile(four_offsets, [("c2", stepping(400))]), exit_code: 1)
  expect fields(document.at("clocks"), clock_fields)
    == a_and_b_checked + ["C unavailable routes_disagree", "D unavailable routes_disagree"]
  expect routes(document)[2..] == ["", ""]
}

// C's readings count as 750, 300, -200, 650, 1100 and 1600.
test "of six readings, the last resort is the third lowest" with scenarios {
  plan = last_resort_plan(["A", "B", "C"], max_repeats: 2)
  document = json_report_on(plan, BenchFile(three_offsets, all_step), exit_code: 1)
  expect fields(document.at("clocks"), clock_fields)
    == a_and_b_checked + ["C unchecked 650 is_last_resort=true"]
  expect routes(document)[2] == "650 in round 3 by c1"
}

// C's count as 750, 750, 300, -200 and 300, and D's as 600, -1200, -350, 100 and -350.
test "of equal readings, the last resort is the one that the report lists first" with scenarios {
  plan = last_resort_plan(["A", "B", "C", "D"], max_repeats: 2)
  document = json_report_on(plan, BenchFile(four_offsets, all_step), exit_code: 1)
  expect fields(document.at("clocks"), clock_fields)
    == a_and_b_checked
      + ["C unchecked 300 is_last_resort=true", "D unchecked -350 is_last_resort=true"]
  expect routes(document)[2..] == ["300 in round 3 by c2", "-350 in round 4 by c1"]
}

test "a last resort has its counter's zero taken off" with scenarios {
  plan = PlanFile {
    ..last_resort_plan(["A", "B", "C", "D", "E"], max_repeats: 0),
    zeroing: ZeroingFields { readings: 1 },
  }

  c2 = CounterFields { bias_ps: 120, step_ps: 400, step_after: 2 }
  bench =
    BenchFile(four_offsets + [("E", dead)], [("c1", biased(350)), ("c2", c2), ("c3", biased(-460))])
  document = json_report_on(plan, bench, exit_code: 1)
  expect fields(document.at("clocks"), clock_fields)
    == a_and_b_checked + [
      "C unchecked 700 is_last_resort=true",
      "D unchecked -300 is_last_resort=true",
      "E unavailable no_usable_route",
    ]

  expect routes(document)[2..] == ["700 in round 2 by c1", "-300 in round 2 by c3", ""]
  expect fields(document.at("loops").item(1).at("measurements"), ["counter", "raw_ps"])
    == ["c1 1050", "c2 -480", "c3 -160"]
}

// C's readings count as 700, in the loop that D spoiled, and then 700 and 300.
test "a reading in a loop that wasn't judged counts toward a last resort" with scenarios {
  plan = last_resort_plan(["A", "B", "C", "D"], max_repeats: 1)
  bench = BenchFile(three_offsets + [("D", dead)], [("c2", stepping(400))])
  document = json_report_on(plan, bench, exit_code: 1)
  expect fields(document.at("clocks"), clock_fields)
    == a_and_b_checked + ["C unchecked 700 is_last_resort=true", "D unavailable no_usable_route"]
  expect routes(document)[2..] == ["700 in round 2 by c1", ""]
}

test "a counter that was in a bad loop and in no good one gives no last resort" with scenarios {
  plan = last_resort_plan(["A", "B", "C", "D"], max_repeats: 0)
  output = text_report_on(plan, BenchFile(four_offsets, [("c1", biased(-400))]), exit_code: 1)
  expect not output.contains("good loop")
  expect rows(output, :clocks)
    == plan.clocks.map(clock => "{clock} unavailable the routes disagree")
}

test "a clock gets no last resort if both counters are in doubt after its repeats" with scenarios {
  plan = PlanFile { clocks: ["A"], counters: ["c1", "c2"], last_resort: true }
  bench = BenchFile([("A", offset(700))], [("c2", biased(400))])
  document = json_report_on(plan, bench, exit_code: 1)
  expect fields(document.at("loops"), ["verdict", "sum_ps"]) == List.filled(6, "bad 400")
  expect fields(document.at("clocks"), clock_fields) == ["A unavailable routes_disagree"]
}

// ---- Zeroing

test "zeroing takes out delays that the loops couldn't see" with scenarios {
  plan = PlanFile {
    clocks: numbered_clocks(12),
    counters: numbered_counters(6),
    zeroing: ZeroingFields { readings: 4 },
  }

  biases_ps = [350, 120, -460, 800, 90, 240]
  bench = BenchFile(
    clocks: List.filled_by(12, i => (plan.clocks[i], offset(100 * (i + 1)))),
    counters: List.filled_by(6, i => (plan.counters[i], biased(biases_ps[i]))),
  )
  output = text_report_on(plan, bench, exit_code: 0)
  expect rows(output, :counters) == [
    "c1 passed +350 ps 0 ps 3 0",
    "c2 passed +120 ps 0 ps 3 0",
    "c3 passed -460 ps 0 ps 3 0",
    "c4 passed +800 ps 0 ps 3 0",
    "c5 passed +90 ps 0 ps 3 0",
    "c6 passed +240 ps 0 ps 3 0",
  ]

  clock_rows = rows(output, :clocks)
  for i, name in plan.clocks {
    expect clock_rows[i].starts_with("{name} cross-checked +{100 * (i + 1)} ps")
  }

  verdicts = output.lines().filter(line => line.starts_with("Round"))
  expect verdicts.size == 6 and verdicts.all(line => line.ends_with("which sums to 0 ps"))
}

test "the loops catch a counter that steps after its zeroing" with scenarios {
  zeroing = ZeroingFields { readings: 2 }
  plan = PlanFile { clocks: ["A", "B"], counters: numbered_counters(3), zeroing }
  c1 = CounterFields { bias_ps: 100, step_ps: 400, step_after: 2 }
  bench = BenchFile(clocks: [("A", offset(700)), ("B", offset(-300))], counters: [
    ("c1", c1),
    ("c2", biased(250)),
    ("c3", biased(-80)),
  ])
  output = text_report_on(plan, bench, exit_code: 0)
  expect rows(output, :counters)[0] == "c1 passed +100 ps 0 ps 0 3"
  expect output.contains("Round 1: BAD loop, which sums to +400 ps")
  expect rows(output, :clocks) == [
    "A cross-checked +700 ps round 4 by c3, against +700 ps by c2, after 2 bad loops",
    "B cross-checked -300 ps round 5 by c2, against -300 ps by c3, after 2 bad loops",
  ]
}

test "counters that fail their zeroing are in no loop, and aren't waited for again" with scenarios {
  plan = PlanFile {
    clocks: numbered_clocks(20),
    counters: numbered_counters(7),
    deadline_ms: 7000,
    timeout_ms: 1500,
    zeroing: ZeroingFields { readings: 3, max_spread_ps: 0, max_delay_ps: 400 },
  }

  models = [silent, jammed, late, bouncing, biased(-401), biased(400), biased(-400)]
  bench = BenchFile(counters: List.filled_by(7, i => (plan.counters[i], models[i])))
  document = json_report_on(plan, bench, exit_code: 0)
  expect fields(document.at("counters"), counter_fields) == [
    "c1 failed counter_failed",
    "c2 failed switch_failed",
    "c3 failed late",
    "c4 failed settling",
    "c5 failed delay_too_large -401 0",
    "c6 passed 400 0",
    "c7 passed -400 0",
  ]

  attempts = document.at("counters").items().map(entry => entry.at("attempts").items().count())
  expect attempts == [2, 2, 2, 2, 3, 3, 3]
  expect fields(document.at("clocks"), clock_fields)
    == plan.clocks.map(clock => "{clock} cross-checked 0")
  for entry in document.at("loops").items() {
    expect fields(entry.at("measurements"), ["counter"]) == ["c6", "c7"]
  }

  last_gate = document.at("loops").item(19).at("measurements").item(0).at("interval")
  expect 2 * 1_500_000 < last_gate.at("end_us").int() < 3 * 1_500_000
}

test "zeros are rounded to the even picosecond, and then held to their limits" with scenarios {
  zeroing = ZeroingFields { readings: 2, max_spread_ps: 5, max_delay_ps: 12 }
  plan = PlanFile { clocks: ["A"], counters: numbered_counters(4), tolerance_ps: 0, zeroing }
  bench = BenchFile(
    [("A", offset(100))],
    [
      ("c1", CounterFields { bias_ps: 10, step_ps: 5, step_after: 1 }),
      ("c2", CounterFields { bias_ps: -10, step_ps: -5, step_after: 1 }),
      ("c3", CounterFields { bias_ps: 11, step_ps: 5, step_after: 1 }),
      ("c4", CounterFields { bias_ps: 20, step_ps: 6, step_after: 1 }),
    ],
  )
  document = json_report_on(plan, bench, exit_code: 0)
  expect fields(document.at("counters"), counter_fields) == [
    "c1 passed 12 5",
    "c2 passed -12 5",
    "c3 failed delay_too_large 14 5",
    "c4 failed unsteady 23 6",
  ]

  expect fields(document.at("counters").item(0).at("attempts"), ["difference_ps"]) == ["10", "15"]
  first = document.at("loops").item(0)
  expect first.at("round").int() == 1
  expect fields(first.at("measurements"), ["counter", "raw_ps", "difference_ps"])
    == ["c1 115 103", "c2 -115 -103"]
  expect fields(document.at("clocks"), clock_fields) == ["A cross-checked 103"]
}

test "a corrected reading may be too large for any counter to give" with scenarios {
  zeroing = ZeroingFields { readings: 1, max_spread_ps: 0, max_delay_ps: 100 }
  plan = PlanFile { clocks: ["A"], counters: ["c1", "c2"], tolerance_ps: 0, zeroing }
  bench = BenchFile(clocks: [("R", offset(-50)), ("A", offset(Int.max_value()))], counters: [
    ("c1", biased(-100)),
    ("c2", biased(100)),
  ])
  document = json_report_on(plan, bench, exit_code: 0)
  expect fields(document.at("counters"), counter_fields) == ["c1 passed -100 0", "c2 passed 100 0"]
  expect fields(document.at("clocks"), clock_fields) == ["A cross-checked 9223372036854775857"]
  expect fields(document.at("loops").item(0).at("measurements"), ["counter", "raw_ps"])[0]
    == "c1 9223372036854775757"
}

test "if every counter fails its zeroing, the campaign is finished and says why" with scenarios {
  zeroing = ZeroingFields { readings: 1, max_delay_ps: 0 }
  plan = PlanFile { clocks: ["A", "B"], counters: ["c1"], zeroing }
  (bench, reason) = each(
    (BenchFile(counters: [("c1", biased(1))]), "no counter passed its zeroing"),
    (BenchFile(clocks: [("R", dead)]), "the reference gave no signal"),
  )
  output = text_report_on(plan, bench, exit_code: 1)
  expect rows(output, :clocks) == ["A unavailable {reason}", "B unavailable {reason}"]
  expect output.contains("Finished after")
}

test "a dead reference is named, even if one counter failed for another reason" with scenarios {
  zeroing = ZeroingFields { readings: 4 }
  plan = PlanFile { clocks: ["A", "B"], counters: numbered_counters(3), zeroing }
  document = json_report_on(plan, BenchFile([("R", dead)], [("c1", jammed)]), exit_code: 1)
  expect fields(document.at("counters"), counter_fields)
    == ["c1 failed switch_failed", "c2 failed no_signal", "c3 failed no_signal"]
  expect document.at("loops").json() == "[]" and document.at("ending").text() == "finished"
  expect fields(document.at("clocks"), clock_fields)
    == ["A unavailable no_reference_signal", "B unavailable no_reference_signal"]
}

test "the deadline can come during zeroing" with scenarios {
  zeroing = ZeroingFields { readings: 1000 }
  plan = PlanFile { clocks: ["A", "B"], counters: numbered_counters(3), deadline_ms: 800, zeroing }
  document = json_report_on(plan, BenchFile(counters: [("c1", jammed)]), exit_code: 1)
  expect fields(document.at("counters"), counter_fields)
    == ["c1 failed switch_failed", "c2 unfinished", "c3 unfinished"]
  expect document.at("loops").json() == "[]" and document.at("ending").text() == "deadline"
  expect fields(document.at("clocks"), clock_fields)
    == ["A unavailable not_reached", "B unavailable not_reached"]
}
