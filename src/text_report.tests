import ./findings
import ./helpers { mixed_campaign, plan_for, zeroed_campaign }

test "the report has each clock's status and evidence, and then every measurement" {
  (plan, campaign) = (plan_for(4, 2), mixed_campaign())
  expect text(plan, campaign, findings.of_clocks(plan, campaign.trials)) == """
    Offsets from REF, with a tolerance of 10 ps.
    Began at 1970-01-01T00:00:00.000Z. Stopped for the deadline after 9s.

    Clock  Status          Offset  Interval  Evidence
    K1     cross-checked  +100 ps  1s to 2s  round 1 by c1, against +97 ps by c2
    K2     unchecked       -20 ps  1s to 2s  round 2 by c1 alone
    K3     unavailable                       the routes disagree
    K4     unavailable                       the campaign ended first

    Round 1: good loop, which sums to +3 ps
      c1  REF -> K1  +100 ps  1s to 2s
      c2  K1 -> REF   -97 ps  1s to 2s

    Round 2: not judged, since the loop is incomplete
      c1  REF -> K2  -20 ps  1s to 2s
      c2  K2 -> REF          discarded: the switch was settling

    Round 3: BAD loop, which sums to -11 ps
      c1  REF -> K3    0 ps  1s to 2s
      c2  K3 -> REF  -11 ps  1s to 2s

    """
}

test "with zeroing, the report has a table of counters, their attempts and the raw readings" {
  (plan, campaign) = zeroed_campaign()
  expect text(plan, campaign, findings.of_clocks(plan, campaign.trials, campaign.calibrations))
    == """
      Offsets from REF, with a tolerance of 10 ps.
      Began at 1970-01-01T00:00:00.000Z. Stopped for the deadline after 9s.

      Clock  Status          Offset  Interval  Evidence
      K1     cross-checked  +100 ps  1s to 2s  round 3 by c1, against +100 ps by c2, after 2 bad loops

      Counter  Status        Zero  Spread  Good loops  Bad loops  Reason
      c1       passed      +12 ps    5 ps           1          2
      c2       passed       -3 ps    0 ps           1          2
      c3       failed                               0          0  missed twice (discarded: the reading was late)
      c4       failed      +23 ps    6 ps           0          0  its readings are unsteady
      c5       failed      -13 ps    0 ps           0          0  its delay is too large
      c6       unfinished                           0          0

      Zeroing of c1: passed
        c1  REF -> REF  +10 ps  1s to 2s
        c1  REF -> REF  +15 ps  1s to 2s

      Zeroing of c2: passed
        c2  REF -> REF         no signal
        c2  REF -> REF  -3 ps  1s to 2s
        c2  REF -> REF  -3 ps  1s to 2s

      Zeroing of c3: failed
        c3  REF -> REF    discarded: the switch was settling
        c3  REF -> REF    discarded: the reading was late

      Zeroing of c4: failed
        c4  REF -> REF  +20 ps  1s to 2s
        c4  REF -> REF  +26 ps  1s to 2s

      Zeroing of c5: failed
        c5  REF -> REF  -13 ps  1s to 2s
        c5  REF -> REF  -13 ps  1s to 2s

      Zeroing of c6: unfinished
        c6  REF -> REF    cut off by the end of the campaign

      Round 1: BAD loop, which sums to -100 ps
        c1  REF -> K1  +100 ps  1s to 2s, from a raw +112 ps
        c2  K1 -> REF  -200 ps  1s to 2s, from a raw -203 ps

      Round 2: BAD loop, which sums to -100 ps
        c1  REF -> K1  +100 ps  1s to 2s, from a raw +112 ps
        c2  K1 -> REF  -200 ps  1s to 2s, from a raw -203 ps

      Round 3: good loop, which sums to 0 ps
        c1  REF -> K1  +100 ps  1s to 2s, from a raw +112 ps
        c2  K1 -> REF  -100 ps  1s to 2s, from a raw -103 ps

      """
}
