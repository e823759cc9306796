import ./helpers { reading, trial }

fn describe(trials: [Trial], in_doubt: [Text] = []) -> Text {
  route = median_route(trials, Set.of(in_doubt), "REF", "A") else return "none"
  "{route.offset_ps()} in round {route.round} by {route.readings[0].leg.counter}"
}

// A loop for each pair of offsets, of which c1 reads the first and c2 reads the second backward.
fn loops_giving(offsets_ps: [(Int, Int)]) -> List<Trial> {
  List.filled_by(offsets_ps.size, i => {
    (out, home) = offsets_ps[i]
    trial([reading("c1", "REF", "A", out), reading("c2", "A", "REF", -home)], round: i + 1)
  })
}

test "a last resort is the middle direct reading, or the lower of the middle two" {
  expect describe(loops_giving([(100, -300)])) == "-300 in round 1 by c2"

  four = loops_giving([(900, 20), (-50, 70)])
  expect describe(four) == "20 in round 1 by c2"
  expect describe(four + [trial([reading("c3", "REF", "A", 80)], round: 3)])
    == "70 in round 2 by c2"
}

test "of the readings that have the median's value, the first is the last resort" {
  expect describe(loops_giving([(900, 20), (20, 70), (20, 0)])) == "20 in round 1 by c2"
}

test "only readings between the clock and the reference count toward a last resort" {
  via_b = [reading("c1", "REF", "B", 1), reading("c2", "B", "A", 2)]
  expect describe([trial(via_b)]) == "none"
  expect describe([trial(via_b + [reading("c3", "A", "REF", -500)])]) == "500 in round 1 by c3"
}

test "a late reading counts toward a last resort, and keeps its own interval" {
  late = reading("c2", "A", "REF", -40, start: 5s)
  route = median_route([trial([reading("c1", "REF", "A", 100), late])], Set(), "REF", "A")
  expect route?.interval() == late.interval
}

test "a last resort may be too large for any counter to give" {
  home = reading("c2", "A", "REF", Int.min_value())
  expect describe([trial([home])]) == "9223372036854775808 in round 1 by c2"
}

test "a counter in doubt counts toward the median, but never gives the last resort" {
  trials = loops_giving([(900, 20), (800, -50), (700, 70)])
  expect describe(trials, in_doubt: ["c1"]) == "70 in round 3 by c2"
  expect describe(trials, in_doubt: ["c2"]) == "none"
  expect describe(loops_giving([(20, 900), (-50, 20)]), in_doubt: ["c1"]) == "20 in round 2 by c2"
}
