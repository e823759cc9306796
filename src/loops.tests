import ./helpers { reading, trial }

fn triangle(first: Int, second: Int, third: Int) -> List<Reading> {
  [
    reading("c1", "REF", "A", first),
    reading("c2", "A", "B", second),
    reading("c3", "B", "REF", third),
  ]
}

test "a loop is good up to the tolerance, on either side of zero" {
  expect judge(triangle(100, 50, -140), "REF", 10) == :good(10)
  expect judge(triangle(100, 50, -160), "REF", 10) == :good(-10)
  expect judge(triangle(100, 50, -139), "REF", 10) == :bad(11)
  expect judge(triangle(100, 50, -161), "REF", 10) == :bad(-11)
}

test "one picosecond shows among the largest readings" {
  expect judge(triangle(Int.max_value(), 2, Int.min_value()), "REF", 0) == :bad(1)
}

test "a sum that would wrap to zero in 64 bits is bad" {
  expect judge(triangle(Int.max_value(), Int.max_value(), 2), "REF", 0)
    == :bad(18_446_744_073_709_551_616)
}

test "a loop isn't judged if one reading is a microsecond late" {
  readings = [reading("c1", "REF", "A", 5), reading("c2", "A", "REF", -5, start: 1s + 1us)]
  expect judge(readings, "REF", 10) == :different_intervals
}

test "a loop isn't judged if a reading is missing" {
  var readings = triangle(0, 0, 0)
  _ = readings.remove(each(0..3))
  expect judge(readings, "REF", 10) == :incomplete
  expect judge([], "REF", 10) == :incomplete
}

test "a counter can't confirm itself" {
  readings = [reading("c1", "REF", "A", 5), reading("c1", "A", "REF", -5)]
  expect judge(readings, "REF", 10) == :incomplete
}

test "a lost measurement leaves the trial's other readings, in order" {
  lost = each(0..3)
  var readings = triangle(1, 2, 3), broken = trial(readings)
  broken.measurements[lost].outcome = :lost(:settling)
  _ = readings.remove(lost)
  expect broken.readings() == readings
}

test "each reading has its own counter's zero taken off, and keeps its raw value" {
  zeros: Map<Text, Int> = Map.of_pairs([("c3", -460), ("c1", 350), ("c2", 120)])
  readings = trial(triangle(450, 170, -610)).corrected(zeros).readings()
  expect readings.map(each => "{each.raw_ps} {each.difference_ps}")
    == ["450 100", "170 50", "-610 -150"]
  expect judge(readings, "REF", 0) == :good(0)
}

test "corrected readings and their sum are exact beyond 64 bits" {
  (least, most) = (Int.min_value(), Int.max_value())
  zeros: Map<Text, Int> = Map.of_pairs([("c1", least), ("c2", least), ("c3", most)])
  readings = trial(triangle(most, most, least)).corrected(zeros).readings()
  expect readings[2].difference_ps == -18_446_744_073_709_551_615
  expect judge(readings, "REF", 0) == :bad(18_446_744_073_709_551_615)
}
