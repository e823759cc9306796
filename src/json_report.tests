import ./findings
import ./helpers { mixed_campaign, plan_for, zeroed_campaign }

// The items of one of the report's lists, with "…" for the interval that every reading covers.
fn items(list: Str, is_zeroed: Bool = false) -> List<Text> {
  (plan, campaign) = if is_zeroed { zeroed_campaign() } else { (plan_for(4, 2), mixed_campaign()) }
  written = text(plan, campaign, findings.of_clocks(plan, campaign.trials, campaign.calibrations))
  document = json.parse(written)
  document.at(list)
    .items()
    .map(item => item.json().replace(`"interval":{"start_us":1000000,"end_us":2000000}`, "…"))
}

test "each clock has its status, offset and routes" {
  expect items("clocks") == [
    `{"clock":"K1","status":"cross-checked","offset_ps":"100","routes":[`
      + `{"round":1,"counters":["c1"],"offset_ps":"100",…},`
      + `{"round":1,"counters":["c2"],"offset_ps":"97",…}]}`,
    `{"clock":"K2","status":"unchecked","offset_ps":"-20","routes":[`
      + `{"round":2,"counters":["c1"],"offset_ps":"-20",…}]}`,
    `{"clock":"K3","status":"unavailable","reason":"routes_disagree","routes":[]}`,
    `{"clock":"K4","status":"unavailable","reason":"not_reached","routes":[]}`,
  ]
}

test "each loop has its verdict and measurements" {
  loops = items("loops")
  expect loops[0].starts_with(`{"round":1,"verdict":"good","sum_ps":"3",`)
  expect loops[1]
    == `{"round":2,"verdict":"incomplete","measurements":[`
      + `{"counter":"c1","from":"REF","to":"K2","difference_ps":"-20",…},`
      + `{"counter":"c2","from":"K2","to":"REF","problem":"settling"}]}`
  expect loops[2].starts_with(`{"round":3,"verdict":"bad","sum_ps":"-11",`)
}

test "without zeroing, there's no list of counters" {
  expect not text(plan_for(4, 2), mixed_campaign(), []).contains(`"counters"`)
}

test "each counter has its status, zero, loops and uncorrected attempts" {
  counters = items("counters", is_zeroed: true)
  expect counters.map(entry => entry.cut_text(`,"attempts"`).0) == [
    `{"counter":"c1","status":"passed","zero_ps":"12","spread_ps":"5","good_loops":1,"bad_loops":2`,
    `{"counter":"c2","status":"passed","zero_ps":"-3","spread_ps":"0","good_loops":1,"bad_loops":2`,
    `{"counter":"c3","status":"failed","reason":"late","good_loops":0,"bad_loops":0`,
    `{"counter":"c4","status":"failed","reason":"unsteady","zero_ps":"23","spread_ps":"6",`
      + `"good_loops":0,"bad_loops":0`,
    `{"counter":"c5","status":"failed","reason":"delay_too_large","zero_ps":"-13","spread_ps":"0",`
      + `"good_loops":0,"bad_loops":0`,
    `{"counter":"c6","status":"unfinished","good_loops":0,"bad_loops":0`,
  ]

  expect counters[0].ends_with(
    `"attempts":[{"counter":"c1","from":"REF","to":"REF","difference_ps":"10",…},`
      + `{"counter":"c1","from":"REF","to":"REF","difference_ps":"15",…}]}`
  )
  expect counters[2].ends_with(`{"counter":"c3","from":"REF","to":"REF","problem":"late"}]}`)
}

test "with zeroing, a loop has each raw reading beside the corrected one" {
  expect items("loops", is_zeroed: true)[2]
    == `{"round":3,"verdict":"good","sum_ps":"0","measurements":[`
      + `{"counter":"c1","from":"REF","to":"K1","difference_ps":"100","raw_ps":"112",…},`
      + `{"counter":"c2","from":"K1","to":"REF","difference_ps":"-100","raw_ps":"-103",…}]}`
}
