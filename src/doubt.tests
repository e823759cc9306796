import ./helpers { loop_of_z, plan_for, reading, trial }

// Only its reference and its tolerance of 10 ps matter here.
const lab = plan_for(1, 1)

test "a counter is in doubt if it was in a bad loop and no good one, in whichever order" {
  (bad, good) = (loop_of_z("c1", "c2", 11), loop_of_z("c2", "c3", 10))
  expect counters_in_doubt([bad, good], lab) == Set.of(["c1"])
  expect counters_in_doubt([good, bad], lab) == Set.of(["c1"])
  expect counters_in_doubt([bad, good, bad], lab) == Set.of(["c1"])
}

test "a loop that wasn't judged neither puts a counter in doubt nor clears it" {
  sum_ps = each(0, 99)
  unjudged = each(loop_of_z("c1", "c3", sum_ps, 5s), trial([reading("c1", "REF", "Z", sum_ps)]))
  expect counters_in_doubt([unjudged], lab).is_empty()
  expect counters_in_doubt([loop_of_z("c1", "c2", 11), unjudged], lab) == Set.of(["c1", "c2"])
}
