const valid = `{"reference": "REF", "clocks": ["A", "B"], "counters": ["c1", "c2"],`
  + `"tolerance_ps": 10, "settle_ms": 200, "gate_ms": 1000, "deadline_ms": 60000}`

// The complaint about the valid plan, once part of it has been replaced.
fn complaint(part: Str, replacement: Str) -> Text {
  _ = json.decode_strict<Plan>(valid.replace(part, replacement)) catch e { return "{e}" }
  "accepted"
}

test "a plan is read, with its defaults" {
  plan = json.decode_strict<Plan>(valid)
  expect plan.clocks == ["A", "B"] and plan.settle == 200ms and plan.deadline == 1m
  expect plan.timeout == 1s and plan.max_repeats == 5
}

test "a plan that makes no sense is refused" {
  expect complaint(`"B"`, `"REF"`).contains("the reference can't be one of the clocks")
  expect complaint(`"c2"`, `"c1"`) == `"counters": has a name twice`
  expect complaint(`"c1", "c2"`, "") == `"counters": can't be empty`
  expect complaint(`"B"`, each(`" "`, `"B\n"`))
    == `"clocks": has a name that's blank or not printable`
  expect complaint("200", "-1") == `"settle_ms": can't be negative`
  expect complaint("1000", "0") == `"gate_ms": must be above 0`
  expect complaint("10,", each("-1,", "0.5,")).starts_with(`"tolerance_ps"`)
}

const rules = `{"readings": 4, "max_spread_ps": 20, "max_delay_ps": 1000}`

fn zeroing_complaint(zeroing: Str) -> Text { complaint("60000", `60000, "zeroing": ` + zeroing) }

test "zeroing needs all three of its numbers, whole and in range" {
  expect json.decode_strict<Plan>(valid).zeroing is none
  expect zeroing_complaint(`{"readings": 1, "max_spread_ps": 0, "max_delay_ps": 0}`) == "accepted"

  (part, replacement, mentioned) = each(
    ("4", each("0", "1.5", `"4"`, "null"), "readings"),
    ("20", each("-1", "0.5"), "max_spread_ps"),
    ("1000", each("-1", "0.5"), "max_delay_ps"),
    (`"readings": 4,`, "", "readings"),
    (`"max_spread_ps": 20,`, "", "max_spread_ps"),
    (`, "max_delay_ps": 1000`, "", "max_delay_ps"),
    ("1000", `1000, "extra": 1`, "isn't allowed here"),
  )
  expect zeroing_complaint(rules.replace(part, replacement)).contains(mentioned)
}

test "zeroing has to be an object" {
  expect zeroing_complaint(each("null", "true", "4", "[]")).starts_with(`"zeroing"`)
}

test "last_resort is false by default, and has to be true or false" {
  expect not json.decode_strict<Plan>(valid).last_resort
  field = `60000, "last_resort": `
  expect complaint("60000", field + each("true", "false")) == "accepted"
  expect complaint("60000", field + each("null", "1", `"true"`, "[]")).starts_with(`"last_resort"`)
}
