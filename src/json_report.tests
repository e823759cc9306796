import ./helpers { mixed_campaign, plan_for }

// The items of one of the report's lists, with "…" for the interval that every reading covers.
fn items(list: Str) -> List<Text> {
  (plan, campaign) = (plan_for(4, 2), mixed_campaign())
  written = text(plan, campaign, report.findings(plan, campaign.trials))
  document = json.parse(written)
  document.at(list)
    .items()
    .map(item => item.json().replace(`"interval":{"start_us":1000000,"end_us":2000000}`, "…"))
}

test "each clock has its status, offset and routes" {
  expect items("clocks") == [
    `{"clock":"K1","status":"cross-checked","offset_ps":"100","routes":[`
      + `{"round":1,"counters":["c1"],"offset_ps":"100",…},`
      + `{"round":1,"counters":["c2"],"offset_ps":"97",…}]}`,
    `{"clock":"K2","status":"unchecked","offset_ps":"-20","routes":[`
      + `{"round":2,"counters":["c1"],"offset_ps":"-20",…}]}`,
    `{"clock":"K3","status":"unavailable","reason":"routes_disagree","routes":[]}`,
    `{"clock":"K4","status":"unavailable","reason":"not_reached","routes":[]}`,
  ]
}

test "each loop has its verdict and measurements" {
  loops = items("loops")
  expect loops[0].starts_with(`{"round":1,"verdict":"good","sum_ps":"3",`)
  expect loops[1]
    == `{"round":2,"verdict":"incomplete","measurements":[`
      + `{"counter":"c1","from":"REF","to":"K2","difference_ps":"-20",…},`
      + `{"counter":"c2","from":"K2","to":"REF","problem":"settling"}]}`
  expect loops[2].starts_with(`{"round":3,"verdict":"bad","sum_ps":"-11",`)
}
