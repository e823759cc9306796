import ./helpers { Attempt, calibration }

test "the reference is only blamed if no attempt gave a reading, and one found no signal" {
  (no_signal, jammed) = (Attempt.lost(:no_signal), Attempt.lost(:switch_failed))
  read = Attempt.reads(0)
  others = calibration("c2", [jammed, jammed])
  expect why_unreached([calibration("c1", [no_signal, jammed]), others]) == :no_reference_signal
  expect why_unreached([calibration("c1", [jammed, jammed]), others]) == :no_counter_passed
  expect why_unreached([calibration("c1", [read, no_signal, no_signal]), others])
    == :no_counter_passed
  expect why_unreached([calibration("c1", [no_signal]), others]) == :not_reached
  expect why_unreached([calibration("c1", [read, read]), others]) == :not_reached
  expect why_unreached([]) == :not_reached
}
