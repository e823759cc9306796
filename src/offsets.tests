import ./doubt { counters_in_doubt }
import ./helpers { loop_of_z, plan_for, reading, trial }
import ./measurement { Interval }

// Only its reference and its tolerance of 10 ps matter here.
const lab = plan_for(1, 1)

// `others` are the campaign's trials that the clock had no part in.
fn describe(clock: Str, trials: [Trial], others: [Trial] = []) -> Text {
  match assess(trials, counters_in_doubt(trials + others, lab), lab, clock) {
    :cross_checked(one, other) => "{one.offset_ps()}, checked by {other.offset_ps()}"
    :unchecked(route) => "{route.offset_ps()}, unchecked"
    :last_resort(route) => "{route.offset_ps()}, as a last resort"
    :unavailable(reason) => reason.name
  }
}

fn bad_loop() -> Trial {
  trial([reading("c1", "REF", "A", 100), reading("c2", "A", "REF", -111)])
}

test "a good triangle checks both clocks, each of which takes its direct reading" {
  good = trial([
    reading("c1", "REF", "A", 100),
    reading("c2", "A", "B", 50),
    reading("c3", "B", "REF", -147),
  ])
  expect describe("A", [good]) == "100, checked by 97"
  expect describe("B", [good]) == "147, checked by 150"
}

test "routes that disagree give no offset until a repeat is good" {
  repeat = trial([reading("c3", "REF", "A", 110), reading("c2", "A", "REF", -111)], round: 2)
  expect describe("A", [bad_loop()]) == "routes_disagree"
  expect describe("A", [bad_loop(), repeat]) == "110, checked by 111"
}

test "equal readings of different intervals don't check each other" {
  first = reading("c1", "REF", "A", 100)
  later = reading("c2", "A", "REF", -100, start: 5s)
  expect describe("A", [trial([first, later])]) == "100, unchecked"
  expect describe("A", [trial([first]), trial([later], round: 2)]) == "100, unchecked"
}

test "a broken loop leaves a route through another clock, if its readings are simultaneous" {
  home = reading("c3", "B", "REF", -147)
  expect describe("A", [trial([reading("c2", "A", "B", 50), home])]) == "97, unchecked"
  expect describe("A", [trial([reading("c2", "A", "B", 50, start: 5s), home])]) == "no_usable_route"
}

test "after a bad loop, only another counter can give an unchecked offset" {
  expect describe("A", [bad_loop(), trial([reading("c1", "REF", "A", 100)])]) == "routes_disagree"
  expect describe("A", [bad_loop(), trial([reading("c3", "REF", "A", 110)])]) == "110, unchecked"
}

test "a clock with no readings is unavailable" {
  expect describe("A", []) == "not_reached"
  expect describe("A", [trial([])]) == "no_usable_route"
}

test "a later bad loop withdraws an unchecked offset, if it shares any counter with its route" {
  by_way_of_b = trial([reading("c3", "REF", "B", 40), reading(each("c1", "c2"), "B", "A", 60)])
  expect describe("A", [by_way_of_b]) == "100, unchecked"
  expect describe("A", [by_way_of_b, bad_loop()]) == "routes_disagree"
}

test "an unchecked offset takes the shortest route, whichever was measured first" {
  by_way_of_b = trial([reading("c1", "REF", "B", 40), reading("c2", "B", "A", 60)])
  direct = trial([reading("c3", "A", "REF", -103)], round: 2)
  expect describe("A", [by_way_of_b, direct]) == "103, unchecked"
  expect describe("A", [direct, by_way_of_b]) == "103, unchecked"
}

test "of routes that are all late or all on time, the shortest wins, and then the first" {
  start = each(1s, 5s)
  by_way_of_b = trial([reading("c1", "REF", "B", 40, start), reading("c2", "B", "A", 60, start)])
  first = trial([reading("c3", "A", "REF", -103, start)], round: 2)
  second = trial([reading("c4", "REF", "A", 104, start)], round: 3)
  expect describe("A", [by_way_of_b, first, second]) == "103, unchecked"
}

test "a reading is late unless it covers the gate of its own round" {
  later_gate = Interval { start: 5s, end: 6s }
  late = trial([reading("c1", "REF", "A", 100, start: 5s)])
  on_time = trial([reading("c2", "REF", "A", 104, start: 5s)], round: 2)
  expect describe("A", [late, Trial { ..on_time, gate: later_gate }]) == "104, unchecked"
}

test "a late route gives the offset if the one that was on time isn't allowed" {
  on_time = trial([reading("c3", "REF", "A", 104)])
  late = trial([reading("c1", "REF", "A", 100, start: 5s)], round: 2)
  expect describe("A", [on_time, late], [loop_of_z("c3", "c4", 11)]) == "100, unchecked"
}

test "a longer route gives the offset if the shortest has a counter in doubt" {
  by_way_of_b = trial([reading("c1", "REF", "B", 40), reading("c2", "B", "A", 60)])
  direct = trial([reading("c3", "A", "REF", -103)], round: 2)
  expect describe("A", [by_way_of_b, direct], [loop_of_z("c3", "c4", 11)]) == "100, unchecked"
  expect describe("A", [by_way_of_b, direct], [loop_of_z("c3", each("c1", "c2"), 11)])
    == "counter_in_doubt"
}

test "doubt is only the reason if the clock would otherwise have had an offset" {
  others = [loop_of_z("c3", "c4", 11)]
  expect describe("A", [bad_loop()], others) == "routes_disagree"
  expect describe("A", [bad_loop(), trial([reading("c3", "REF", "A", 110)])], others)
    == "counter_in_doubt"

  var cut_off = trial([reading("c3", "REF", "A", 110), reading("c5", "A", "REF", 0)])
  cut_off.measurements[1].outcome = :lost(:interrupted)
  expect describe("A", [cut_off], others) == "counter_in_doubt"
}

test "another clock's good loop doesn't excuse a counter of this clock's bad loop" {
  direct = trial([reading("c1", "REF", "A", 100)])
  expect describe("A", [bad_loop(), direct], [loop_of_z("c1", "c3", 0)]) == "routes_disagree"
}
