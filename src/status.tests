// Scenes of asking whether an area is open. Dates are in 2026.
import server/scenarios { TestClient, kill, start, wait }
import ./bays {
  Bay, adopted_with_gap, only_the_ninth, passes_outright, passes_under_rule, set_up, unsampled,
}
import ./helpers {
  AdoptionBody, Mm, approved, bay_adoptions, column, expect_conflict, expect_gaps, hire, may,
  not_approved, retire, rule_body, send_adoption, send_rain, send_sample, status_on_may, two_days,
  usual_limits, verdict, verdicts, void_sample, with_server,
}
import ./model {
  Model, ModelAdoption, area_codes, expect_stations, model_count, number_on, random_adoptions,
  random_model, spans_json, upload,
}

with scenarios

const soak = `{"rain_mm":25,"over_days":2,"close_days":2}`

// May 9th has its reading, and there is a second storm on the 10th.
const adopted_with_second_storm = Bay {
  ..passes_under_rule,
  rain: passes_under_rule.rain + [(may(9), [0, 25, 0, 0])],
  adoption: two_days,
}

test "an area is closed until an adoption starts" {
  with_server(() => {
    (olga, tom) = (set_up(passes_under_rule), hire("tom", :technician))
    expect status_on_may(tom, 8).body
      == `{"on":"2026-05-08","open":false,"reason":"not_adopted","adoption":null,"stations":[],`
        + `"retired_stations":[],"missing_rainfall":[],"earliest_reopening":null}`

    adopted = send_adoption(olga, two_days)
    status = status_on_may(tom, 8)
    expect verdict(status) == "open" and status.json_at("adoption") == adopted.body
    expect status.int_at("stations.0.counted") == 3
    expect column(status, "stations.0.excluded", "collected_on") == ["2026-05-04"]
    expect column(status, "stations.0.excluded", "reason") == ["closed_after_rain"]
    expect verdict(status_on_may(tom, 7)) == "not_adopted"

    expect tom.get("/areas/ba/status?on=2026-05-08").status() == 404
    expect olga.put("/areas/ba", `{"name":"Empty Bay"}`).status() == 201
    expect verdict(tom.get("/areas/ba/status?on=2026-05-08")) == "not_adopted"
  })
}

test "a conditional area is closed until the day's rain is recorded, and after a storm" {
  with_server(() => {
    (olga, tom) = (set_up(passes_under_rule), hire("tom", :technician))
    expect send_adoption(olga, two_days).status() == 201
    waiting = status_on_may(tom, 9)
    expect verdict(waiting) == "rainfall_missing" and waiting.json_at("stations") == "[]"
    expect waiting.json_at("missing_rainfall") == `[{"from":"2026-05-09","to":"2026-05-09"}]`

    expect send_rain(tom, may(9), [0, 25, 0, 0]).status() == 204
    expect verdicts(tom, [9, 10, 11, 12, 31])
      == ["open", "closed_after_rain", "closed_after_rain", "open", "rainfall_missing"]
    for day in [10, 11] {
      expect status_on_may(tom, day).text_at("earliest_reopening") == "2026-05-12"
    }

    expect status_on_may(tom, 31).json_at("missing_rainfall")
      == `[{"from":"2026-05-13","to":"2026-05-31"}]`
    expect verdict(tom.get("/areas/bay/status?on=2026-06-01")) == "lapsed"
    expect tom.get("/areas/bay/status?on=2099-01-01").status() == 400
  })
}

// Each scene starts just after 09:00 UTC on March 1st, 2027.
test "a status is for a day that has begun anywhere, from 1900 on" {
  with_server(() => {
    olga = set_up(unsampled)
    for query in ["", "on=", "on=2026-02-30", "on=1899-12-31", "on=2027-03-02", "on=9999-12-31"] {
      expect olga.get("/areas/bay/status?{query}").status() == 400
    }

    wait(1h)
    for day in ["1900-01-01", "2027-03-02"] {
      expect verdict(olga.get("/areas/bay/status?on={day}")) == "not_adopted"
    }
  })
}

test "the adopted terms still close an area once their rule is changed or deleted" {
  with_server(() => {
    (olga, tom) = (set_up(adopted_with_second_storm), hire("tom", :technician))
    expect olga.put("/areas/bay/rules/two-days", rule_body(100, 2)).status() == 200
    expect verdict(status_on_may(tom, 10)) == "closed_after_rain"
    expect olga.delete("/areas/bay/rules/two-days").status() == 204

    kill()
    start([])
    status = status_on_may(tom, 10)
    expect verdict(status) == "closed_after_rain"
    expect status.json_at("adoption.terms.rain_mm") == "25.00"
  })
}

test "a dirty sample closes an area from its day on, until it's voided" {
  with_server(() => {
    (olga, tom) = (set_up(adopted_with_second_storm), hire("tom", :technician))
    expect send_sample(tom, "s9", may(9), [5, 5, 5]).status() == 201
    for day in [9, 10, 12] {
      status = status_on_may(tom, day)
      expect verdict(status) == "fails_limits"
      expect status.json_at("stations.0.failures") == `["too_many_high"]`
      expect status.json_at("earliest_reopening") == "null"
    }

    earlier = status_on_may(tom, 8)
    expect verdict(earlier) == "open"
    expect earlier.text_at("stations.0.excluded.1.sample") == "s9"
    expect earlier.text_at("stations.0.excluded.1.reason") == "outside_period"

    expect void_sample(olga, "s9", "thawed").status() == 200
    expect verdict(status_on_may(tom, 12)) == "open"
  })
}

test "a new station closes an area until it's retired, and so can a corrected reading" {
  with_server(() => {
    (olga, tom) = (set_up(adopted_with_second_storm), hire("tom", :technician))
    expect olga.put("/areas/bay/stations/reef", usual_limits).status() == 201
    blocked = status_on_may(tom, 12)
    expect verdict(blocked) == "fails_limits" and blocked.text_at("stations.1.station") == "reef"
    expect blocked.json_at("stations.1.failures") == `["too_few_samples"]`

    expect retire(olga, "reef", "never visited").status() == 200
    reopened = status_on_may(tom, 12)
    expect verdict(reopened) == "open"
      and column(reopened, "retired_stations", "station") == ["reef"]

    expect send_rain(olga, may(3), [0], correct: true).status() == 204
    expect verdict(status_on_may(tom, 12)) == "fails_limits"
  })
}

test "new limits apply under an old adoption" {
  with_server(() => {
    olga = set_up(adopted_with_gap)
    expect send_sample(olga, "s13", may(13), [5, 5, 5]).status() == 201
    expect verdict(status_on_may(olga, 13)) == "fails_limits"
    for (percent, expected) in [("24.99", "fails_limits"), ("25", "open")] {
      limits = usual_limits.replace(":10", ":{percent}")
      expect olga.put("/areas/bay/stations/pier", limits).status() == 200
      status = status_on_may(olga, 13)
      expect verdict(status) == expected and status.int_at("adoption.number") == 1
    }
  })
}

test "the earliest reopening ignores later rain, and may be after the adoption ends" {
  until = each("2026-05-31", "2026-05-11")
  with_server(() => {
    olga = set_up(passes_under_rule)
    expect olga.put("/areas/bay/rules/soak", soak).status() == 201
    report = olga.get("/areas/bay/classification?from=2026-05-01&to=2026-05-08")
    expect report.text_at("closure.rule") == "two-days"
    expect send_adoption(olga, AdoptionBody { ..two_days, rule: "soak", until }).status() == 201

    expect send_rain(olga, may(9), [0, 25, 40]).status() == 204
    expect verdicts(olga, [10, 11]) == ["closed_after_rain", "closed_after_rain"]
    expect status_on_may(olga, 10).text_at("earliest_reopening") == "2026-05-13"
    expect status_on_may(olga, 11).text_at("earliest_reopening") == "2026-05-14"
  })
}

test "the latest adoption to have started decides, and an older one doesn't come back" {
  with_server(() => {
    (olga, tom) = (set_up(adopted_with_second_storm), hire("tom", :technician))
    first = tom.get(bay_adoptions).json_at("adoptions.0")
    spill = send_adoption(olga, AdoptionBody {
      ..not_approved,
      starts: "2026-05-12",
      until: "2026-05-13",
    })

    expect spill.int_at("number") == 2
    expect verdicts(tom, [9, 12, 13, 14]) == ["open", "not_approved", "not_approved", "lapsed"]
    expect [9, 12, 14].map(day => status_on_may(tom, day).int_at("adoption.number")) == [1, 2, 2]

    again = send_adoption(olga, AdoptionBody { ..two_days, starts: "2026-05-12" })
    expect again.int_at("number") == 3 and verdict(status_on_may(tom, 12)) == "open"
    expect tom.get(bay_adoptions).json_at("adoptions") == "[{first},{spill.body},{again.body}]"

    // This starts before the others do, and takes over their days too.
    expect send_adoption(olga, AdoptionBody { ..not_approved, starts: "2026-05-02" })
        .int_at("number")
      == 4
    expect verdicts(tom, [1, 2, 12]) == ["not_adopted", "not_approved", "not_approved"]
  })
}

test "recording a past spill leaves the days after it lapsed, until an officer adopts again" {
  with_server(() => {
    olga = set_up(adopted_with_gap)
    spill = AdoptionBody {
      ..not_approved,
      from: "2025-03-01",
      starts: "2025-03-01",
      until: "2025-03-05",
    }

    expect send_adoption(olga, spill).int_at("number") == 2
    lapsed = status_on_may(olga, 13)
    expect verdict(lapsed) == "lapsed" and lapsed.int_at("adoption.number") == 2
    expect lapsed.json_at("stations") == "[]" and lapsed.json_at("missing_rainfall") == "[]"
    expect lapsed.json_at("earliest_reopening") == "null"

    again = send_adoption(olga, two_days)
    expect again.status() == 201 and again.int_at("number") == 3
    expect verdict(status_on_may(olga, 13)) == "open"
  })
}

test "an approved area needs no readings, and a late result closes it" {
  with_server(() => {
    olga = set_up(Bay { ..passes_outright, rain: [] })
    expect send_adoption(olga, two_days).status() == 409
    adopted = send_adoption(olga, approved)
    expect adopted.status() == 201 and adopted.int_at("number") == 1
    expect verdicts(olga, [20, 31]) == ["open", "open"]
    expect send_sample(olga, "s4", may(4), [5, 5, 5]).status() == 201
    expect verdict(status_on_may(olga, 20)) == "fails_limits"
  })
}

test "an area reopens once a lost reading is behind it, and still shows the gap" {
  with_server(() => {
    _ = set_up(adopted_with_gap)
    tom = hire("tom", :technician)
    expect verdicts(tom, [8, 9, 10, 11, 14])
      == ["open", "rainfall_missing", "rainfall_missing", "open", "open"]
    expect_gaps(tom, [8], "[]")
    expect_gaps(tom, [9, 10, 11, 14], only_the_ninth)
    for day in [9, 10] { expect status_on_may(tom, day).json_at("stations") == "[]" }
    for day in [11, 14] {
      status = status_on_may(tom, day)
      expect status.int_at("stations.0.counted") == 3
      expect column(status, "stations.0.excluded", "collected_on") == ["2026-05-04"]
      expect column(status, "stations.0.excluded", "reason") == ["closed_after_rain"]
    }
  })
}

test "a lost reading closes an area for longer under a rule that adds up several days" {
  with_server(() => {
    (olga, tom) = (set_up(Bay { ..adopted_with_gap, adoption: none }), hire("tom", :technician))
    expect olga.put("/areas/bay/rules/soak", soak).status() == 201
    expect send_adoption(olga, AdoptionBody { ..two_days, rule: "soak" }).status() == 201
    expect verdicts(tom, [11, 12]) == ["rainfall_missing", "open"]
  })
}

test "past a gap, a storm closes an area as usual" {
  with_server(() => {
    _ = set_up(adopted_with_gap)
    tom = hire("tom", :technician)
    expect send_rain(tom, may(15), [25, 0, 0]).status() == 204
    expect verdicts(tom, [15, 16, 17]) == ["closed_after_rain", "closed_after_rain", "open"]
    for day in [15, 16] {
      expect status_on_may(tom, day).text_at("earliest_reopening") == "2026-05-17"
    }

    expect_gaps(tom, [15, 16, 17], only_the_ninth)
  })
}

test "an area reopens after a second, longer gap, and shows both while it's conditional" {
  with_server(() => {
    (olga, tom) = (set_up(adopted_with_gap), hire("tom", :technician))
    expect send_rain(tom, may(18), [0, 0]).status() == 204
    expect verdicts(tom, [18, 19]) == ["rainfall_missing", "open"]
    expect_gaps(
      tom,
      [18, 19],
      `[{"from":"2026-05-09","to":"2026-05-09"},{"from":"2026-05-15","to":"2026-05-17"}]`,
    )

    lapsed = tom.get("/areas/bay/status?on=2026-06-01")
    expect verdict(lapsed) == "lapsed" and lapsed.json_at("missing_rainfall") == "[]"
    expect send_adoption(olga, not_approved).status() == 201
    expect_gaps(tom, [19], "[]")
  })
}

test "past a gap, a dirty sample closes an area as usual" {
  with_server(() => {
    _ = set_up(adopted_with_gap)
    tom = hire("tom", :technician)
    expect send_sample(tom, "s13", may(13), [5, 5, 5]).status() == 201
    expect verdicts(tom, [12, 13, 14]) == ["open", "fails_limits", "fails_limits"]
    for day in [13, 14] {
      expect status_on_may(tom, day).json_at("stations.0.failures") == `["too_many_high"]`
    }

    expect_gaps(tom, [13, 14], only_the_ninth)
  })
}

test "a reading that turns up late is used like any other" {
  with_server(() => {
    _ = set_up(adopted_with_gap)
    tom = hire("tom", :technician)
    expect send_rain(tom, may(9), [30]).status() == 204
    expect verdicts(tom, [10, 11]) == ["closed_after_rain", "open"]
    expect status_on_may(tom, 10).text_at("earliest_reopening") == "2026-05-11"
    expect_gaps(tom, [10, 11], "[]")
  })
}

test "a gap doesn't excuse a dirty sample, unless its reading turns out to be a storm" {
  (mm, expected) = each((Mm(0), "fails_limits"), (Mm(30), "open"))
  with_server(() => {
    (olga, tom) = (set_up(adopted_with_gap), hire("tom", :technician))
    expect send_sample(tom, "s10", may(10), [5, 5, 5]).status() == 201
    status = status_on_may(tom, 11)
    expect verdict(status) == "fails_limits" and status.int_at("stations.0.counted") == 4
    expect status.json_at("stations.0.failures") == `["too_many_high"]`
    expect_conflict(
      send_adoption(olga, AdoptionBody { ..two_days, starts: "2026-05-11" }),
      "fails_limits",
    )

    expect send_rain(tom, may(9), [mm]).status() == 204
    expect verdict(status_on_may(tom, 11)) == expected
  })
}

test "a recorded storm excuses a dirty sample, even beside a gap" {
  with_server(() => {
    (olga, tom) = (set_up(adopted_with_gap), hire("tom", :technician))
    expect send_rain(olga, may(10), [25], correct: true).status() == 204
    expect send_sample(tom, "s10", may(10), [5, 5, 5]).status() == 201
    expect verdicts(tom, [10, 11, 12]) == ["rainfall_missing", "closed_after_rain", "open"]
    expect column(status_on_may(tom, 12), "stations.0.excluded", "reason")
      == ["closed_after_rain", "closed_after_rain"]
  })
}

test "a gap isn't taken for a dry day, to give a station its last sample" {
  with_server(() => {
    (olga, tom) = (set_up(adopted_with_gap), hire("tom", :technician))
    expect send_sample(tom, "s9", may(9), [0, 0, 0]).status() == 201
    spare = status_on_may(tom, 11)
    expect verdict(spare) == "open" and spare.int_at("stations.0.counted") == 4

    expect void_sample(olga, "s8", "thawed").status() == 200
    needed = status_on_may(tom, 11)
    expect verdict(needed) == "fails_limits" and needed.int_at("stations.0.counted") == 2
    expect needed.json_at("stations.0.failures") == `["too_few_samples"]`
    expect column(needed, "stations.0.excluded", "reason")
      == ["closed_after_rain", "voided", "rainfall_missing"]
    expect_conflict(
      send_adoption(olga, AdoptionBody { ..two_days, starts: "2026-05-11" }),
      "fails_limits",
    )

    expect send_sample(tom, "s11", may(11), [0, 0, 0]).status() == 201
    expect verdict(status_on_may(tom, 11)) == "open"
  })
}

test "each sample in doubt is doubted separately, so a station near a limit needs one more" {
  with_server(() => {
    olga = set_up(adopted_with_gap)
    for day in [1, 2, 5, 6, 7, 9] {
      expect send_sample(olga, "extra{day}", may(day), [0, 0, 0]).status() == 201
    }

    expect send_sample(olga, "s10", may(10), [5, 2, 0]).status() == 201
    held = status_on_may(olga, 11)
    expect verdict(held) == "fails_limits"
    expect held.json_at("stations.0.failures") == `["too_many_high"]`
    expect held.int_at("stations.0.counted") == 9 and held.int_at("stations.0.high") == 1
    expect column(held, "stations.0.excluded", "collected_on") == [may(4), may(9)]
    expect column(held, "stations.0.excluded", "reason")
      == ["closed_after_rain", "rainfall_missing"]

    expect send_sample(olga, "s11", may(11), [0, 0, 0]).status() == 201
    reopened = status_on_may(olga, 11)
    expect verdict(reopened) == "open" and reopened.int_at("stations.0.counted") == 11
  })
}

test "late results from a retired station close an area while one of them is in doubt" {
  with_server(() => {
    (olga, tom) = (set_up(adopted_with_gap), hire("tom", :technician))
    expect olga.put("/areas/bay/stations/old", usual_limits).status() == 201
    expect retire(olga, "old", "never visited").status() == 200
    left_out = status_on_may(tom, 14)
    expect verdict(left_out) == "open"
    expect column(left_out, "retired_stations", "station") == ["old"]

    for day in [7, 8, 10] {
      expect send_sample(tom, "s{day}", may(day), [0, 0, 0], station: "old").status() == 201
    }

    judged = status_on_may(tom, 14)
    expect verdict(judged) == "fails_limits" and judged.json_at("retired_stations") == "[]"
    expect judged.text_at("stations.0.station") == "old"
    expect judged.json_at("stations.0.failures") == `["too_few_samples"]`
    expect judged.int_at("stations.0.counted") == 2
    expect column(judged, "stations.0.excluded", "collected_on") == [may(10)]
    expect column(judged, "stations.0.excluded", "reason") == ["rainfall_missing"]

    expect send_rain(tom, may(9), [0]).status() == 204
    expect verdict(status_on_may(tom, 14)) == "open"
  })
}

// Sends each of these, and returns those that were adopted.
fn try_adoptions(
  olga: TestClient,
  area: Str,
  model: Model,
  tried: [ModelAdoption],
) -> List<ModelAdoption> {
  for done, adoption in tried {
    form = AdoptionBody {
      classification: adoption.classification,
      rule: adoption.rule.map(at => model.rules[at].0),
      from: may(adoption.from),
      starts: may(adoption.starts),
      until: may(adoption.until),
    }

    is_adopted = model.adopted(tried[..done + 1]).size > model.adopted(tried[..done]).size
    expect send_adoption(olga, form, area).status() == if is_adopted { 201 } else { 409 }
  }

  model.adopted(tried)
}

fn expect_status(olga: TestClient, area: Str, model: Model, adopted: [ModelAdoption], day: Int) {
  status = status_on_may(olga, day, area)
  expected = model.verdict(adopted, day)
  expect status.text_at("on") == may(day) and verdict(status) == expected
  if ["not_adopted", "lapsed", "not_approved"].has(expected) {
    expect status.json_at("missing_rainfall") == "[]"
  }

  if ["not_adopted", "lapsed", "not_approved", "rainfall_missing"].has(expected) {
    expect status.json_at("stations") == "[]" and status.json_at("retired_stations") == "[]"
  }

  number = number_on(adopted, day) else {
    expect status.json_at("adoption") == "null"
    return
  }

  expect status.json_at("adoption")
    == olga.get("/areas/{area}/adoptions").json_at("adoptions.{number - 1}")
  if expected == "lapsed" or expected == "not_approved" { return }

  judged = model.under(adopted[number - 1], day)
  expect status.json_at("missing_rainfall") == spans_json(judged.missing_rain())
  if judged.closed_by_its_rule() is some(closed) { expect_stations(status, area, judged, closed) }
  if expected == "closed_after_rain" {
    expect status.text_at("earliest_reopening") == may(judged.earliest_reopening())
  }
}

test "adoptions and each day's status agree with the plain model" {
  set_time_limit(5m)
  first = each(0..model_count / 2) * 2
  with_server(() => {
    olga = hire("olga", :officer)
    for at, area in area_codes { upload(olga, area, random_model(first + at)) }
    for at, area in area_codes {
      model = random_model(first + at)
      adopted = try_adoptions(olga, area, model, random_adoptions(first + at))
      for day in 10..=20 { expect_status(olga, area, model, adopted, day) }
    }
  })
}
