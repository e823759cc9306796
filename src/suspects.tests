import ./helpers { reading, trial }

fn loop_on(team: [Str], round: Int = 1) -> Trial {
  trial(team.map(counter => reading(counter, "A", "B", 0)), round)
}

test "good loops clear their counters, until the faulty one is left" {
  var suspects = Suspects()
  suspects.record(loop_on(["c1", "c2", "c3"]), :bad(99))
  expect suspects.has_culprit(["c3", "c2", "c1"]) and not suspects.has_culprit(["c2", "c3"])

  suspects.record(loop_on(["c1", "c3"]), :good(0))
  expect suspects.has_culprit(["c2"]) and not suspects.has_culprit(["c1", "c3"])

  suspects.record(loop_on(["c1", "c2"]), :good(0))
  expect not suspects.has_culprit(["c1", "c2", "c3"])
}

test "a suspicion is recent for ten rounds, and stands until a good loop clears it" {
  var suspects = Suspects()
  suspects.record(loop_on(["c1", "c2"]), :bad(99))
  suspects.record(loop_on(["c1", "c3"], 10), :good(0))
  expect suspects.for_first_tries().has_culprit(["c2"])
  suspects.record(loop_on(["c1", "c3"], 11), :good(0))
  expect not suspects.for_first_tries().has_culprit(["c2"]) and suspects.has_culprit(["c2"])
  suspects.record(loop_on(["c1", "c2"], 99), :good(0))
  expect not suspects.has_culprit(["c2"])
}

test "a counter is blamed for a missing signal only if the others had theirs" {
  lost_count = each(1, 2)
  var suspects = Suspects(), broken = loop_on(["c1", "c2", "c3"])
  for i in 0..lost_count { broken.measurements[i].outcome = :lost(:no_signal) }
  suspects.record(broken, :incomplete)
  expect suspects.has_culprit(["c1"]) == (lost_count == 1)
}
