import ./helpers { plan_for }
import ./measurement { Pair, Sample }

test "a sample is lost unless the counter and its switch both vouch for it" {
  plan = plan_for(1, 1)
  leg = Leg { counter: "c1", pair: Pair { from: "REF", to: "K1" } }
  gate = Interval { start: 2s, end: 12s }
  Counters.measure.answer_next(:out_of_range)
  expect measure(plan, Timebase.start(), leg, gate) is :lost(:out_of_range)

  Counters.measure.answer_next(:sampled(Sample { interval: gate, difference_ps: 1 }))
  Switches.position.answer_next(:disconnected)
  expect measure(plan, Timebase.start(), leg, gate) is :lost(:wrong_pair)
}
