import ./helpers { Attempt, calibration }

fn status_after(attempts: [Attempt]) -> Status { calibration("c1", attempts).status }

test "a zero is the nearest picosecond to the mean, and a half goes to the even one" {
  sign = each(1, -1)
  expect zero_of([sign * 10, sign * 15]) == Zero { zero_ps: sign * 12, spread_ps: 5 }
  expect zero_of([sign * 16, sign * 11]) == Zero { zero_ps: sign * 14, spread_ps: 5 }
  expect zero_of([0, sign, sign]) == Zero { zero_ps: sign, spread_ps: 1 }
  expect zero_of([0, sign, 0]) == Zero { zero_ps: 0, spread_ps: 1 }
}

test "the largest readings are averaged and compared exactly" {
  (least, most) = (Int.min_value(), Int.max_value())
  expect zero_of([most, most, most - 1]).zero_ps == most
  expect zero_of([least, most]) == Zero { zero_ps: 0, spread_ps: 18_446_744_073_709_551_615 }

  widest = Rules { readings: 1, max_spread_ps: most, max_delay_ps: most }
  expect calibration("c1", [:reads(most)], widest).status is :passed(_)
  expect calibration("c1", [:reads(least)], widest).status is :failed(:delay_too_large(_))
}

test "both limits are inclusive, and the spread is judged first" {
  sign = each(1, -1)
  expect status_after([:reads(sign * 10), :reads(sign * 15)]) is :passed(_)
  expect status_after([:reads(sign * 13), :reads(sign * 13)]) is :failed(:delay_too_large(_))
  expect status_after([:reads(0), :reads(sign * 6)]) is :failed(:unsteady(_))
  expect status_after([:reads(sign * 20), :reads(sign * 26)]) is :failed(:unsteady(_))
}

test "a first miss is forgiven, but has to be made up" {
  miss: Attempt = each(:late, :lost(:no_signal))
  expect status_after([:reads(4), miss]) is :unfinished
  expect status_after([:reads(4), miss, :reads(6)]) == :passed(Zero { zero_ps: 5, spread_ps: 2 })
}

test "a second miss fails the counter, and gives the reason" {
  expect status_after([:late, :reads(4), :lost(:settling)]) == :failed(:missed(:settling))
  expect status_after([:lost(:settling), :late]) == :failed(:missed(:late))
}

test "an attempt that's cut off is neither a miss nor a reading" {
  expect status_after([:late, :reads(4), :lost(:interrupted)]) is :unfinished
}

test "a late attempt keeps no reading" {
  expect calibration("c1", [:late]).attempts[0].outcome is :lost(:late)
}
