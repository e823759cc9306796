import ./helpers { calibration, mixed_campaign, plan_for, reading }
import ./measurement { Outcome }

test "the report has each clock's status and evidence, and then every measurement" {
  (plan, campaign) = (plan_for(4, 2), mixed_campaign())
  expect text(plan, campaign, findings(plan, campaign.trials)) == """
    Offsets from REF, with a tolerance of 10 ps.
    Began at 1970-01-01T00:00:00.000Z. Stopped for the deadline after 9s.

    Clock  Status          Offset  Interval  Evidence
    K1     cross-checked  +100 ps  1s to 2s  round 1 by c1, against +97 ps by c2
    K2     unchecked       -20 ps  1s to 2s  round 2 by c1 alone
    K3     unavailable                       the routes disagree
    K4     unavailable                       the campaign ended first

    Round 1: good loop, which sums to +3 ps
      c1  REF -> K1  +100 ps  1s to 2s
      c2  K1 -> REF   -97 ps  1s to 2s

    Round 2: not judged, since the loop is incomplete
      c1  REF -> K2  -20 ps  1s to 2s
      c2  K2 -> REF          discarded: the switch was settling

    Round 3: BAD loop, which sums to -11 ps
      c1  REF -> K3    0 ps  1s to 2s
      c2  K3 -> REF  -11 ps  1s to 2s

    """
}

test "the reference is only blamed if no attempt gave a reading, and one found no signal" {
  (no_signal, jammed) = (Outcome.lost(:no_signal), Outcome.lost(:switch_failed))
  read = Outcome.usable(reading("c1", "REF", "REF", 0))
  others = calibration("c2", [jammed, jammed])
  expect why_unreached([calibration("c1", [no_signal, jammed]), others]) == :no_reference_signal
  expect why_unreached([calibration("c1", [jammed, jammed]), others]) == :no_counter_passed
  expect why_unreached([calibration("c1", [read, no_signal, no_signal]), others])
    == :no_counter_passed
  expect why_unreached([calibration("c1", [no_signal]), others]) == :not_reached
  expect why_unreached([calibration("c1", [read, read]), others]) == :not_reached
  expect why_unreached([]) == :not_reached
}
