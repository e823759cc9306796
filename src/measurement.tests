// Admits a sample that covers 10 s to 11 s, from a switch that takes 2 s to settle.
fn after_move(moved_at: Duration, connected_to: Str = "A") -> Outcome {
  admit(
    Leg { counter: "c1", pair: Pair { from: "REF", to: "A" } },
    Sample { interval: Interval { start: 10s, end: 11s }, difference_ps: 42 },
    Position { pair: Pair { from: "REF", to: connected_to }, moved_at },
    2s,
  )
}

test "a sample may begin at the instant that the switch has settled" {
  expect after_move(8s) is :usable(reading) and reading.difference_ps == 42
}

test "a sample is discarded if the switch moved too shortly before it, or at any time since" {
  expect after_move(each(8s + 1us, 10s, 10.5s, 12s)) is :lost(:settling)
}

test "a sample of another pair is discarded" {
  expect after_move(0s, connected_to: "B") is :lost(:wrong_pair)
}
