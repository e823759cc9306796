import ./helpers { reading, trial }

fn describe(clock: Str, trials: [Trial]) -> Text {
  match assess(trials, "REF", clock, 10) {
    :cross_checked(one, other) => "{one.offset_ps()}, checked by {other.offset_ps()}"
    :unchecked(route) => "{route.offset_ps()}, unchecked"
    :unavailable(reason) => reason.name
  }
}

fn bad_loop() -> Trial {
  trial([reading("c1", "REF", "A", 100), reading("c2", "A", "REF", -111)])
}

test "a good triangle checks both clocks, each of which takes its direct reading" {
  good = trial([
    reading("c1", "REF", "A", 100),
    reading("c2", "A", "B", 50),
    reading("c3", "B", "REF", -147),
  ])
  expect describe("A", [good]) == "100, checked by 97"
  expect describe("B", [good]) == "147, checked by 150"
}

test "routes that disagree give no offset until a repeat is good" {
  repeat = trial([reading("c3", "REF", "A", 110), reading("c2", "A", "REF", -111)], round: 2)
  expect describe("A", [bad_loop()]) == "routes_disagree"
  expect describe("A", [bad_loop(), repeat]) == "110, checked by 111"
}

test "equal readings of different intervals don't check each other" {
  first = reading("c1", "REF", "A", 100)
  later = reading("c2", "A", "REF", -100, start: 5s)
  expect describe("A", [trial([first, later])]) == "100, unchecked"
  expect describe("A", [trial([first]), trial([later], round: 2)]) == "100, unchecked"
}

test "a broken loop leaves a route through another clock, if its readings are simultaneous" {
  home = reading("c3", "B", "REF", -147)
  expect describe("A", [trial([reading("c2", "A", "B", 50), home])]) == "97, unchecked"
  expect describe("A", [trial([reading("c2", "A", "B", 50, start: 5s), home])]) == "no_usable_route"
}

test "after a bad loop, only another counter can give an unchecked offset" {
  expect describe("A", [bad_loop(), trial([reading("c1", "REF", "A", 100)])]) == "routes_disagree"
  expect describe("A", [bad_loop(), trial([reading("c3", "REF", "A", 110)])]) == "110, unchecked"
}

test "a clock with no readings is unavailable" {
  expect describe("A", []) == "not_reached"
  expect describe("A", [trial([])]) == "no_usable_route"
}

test "a later bad loop withdraws an unchecked offset, if it shares any counter with its route" {
  by_way_of_b = trial([reading("c3", "REF", "B", 40), reading(each("c1", "c2"), "B", "A", 60)])
  expect describe("A", [by_way_of_b]) == "100, unchecked"
  expect describe("A", [by_way_of_b, bad_loop()]) == "routes_disagree"
}

test "an unchecked offset takes the shortest route, whichever was measured first" {
  by_way_of_b = trial([reading("c1", "REF", "B", 40), reading("c2", "B", "A", 60)])
  direct = trial([reading("c3", "A", "REF", -103)], round: 2)
  expect describe("A", [by_way_of_b, direct]) == "103, unchecked"
  expect describe("A", [direct, by_way_of_b]) == "103, unchecked"
}
