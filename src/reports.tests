// Scenes of classifying an area and trying a rule. Dates are in 2026.
import server/scenarios { TestClient }
import ./bays { Bay, add_mistyped_station, passes_outright, set_up, unsampled }
import ./helpers {
  Mm, column, hire, may, pier_samples, retire, rule_body, send_rain, send_sample, usual_limits,
  void_sample, with_server,
}
import ./model {
  Model, area_codes, expect_stations, model_count, random_model, spans_json, station_codes, upload,
}

with scenarios

const first_of_may = "from=2026-05-01&to=2026-05-08"
const bay_report = "/areas/bay/classification?{first_of_may}"
const two_days_trial = "/areas/bay/rules/two-days/trial?{first_of_may}"

// The samples are <1.8, >1600 on the day after the storm, 2 and 4.5.
const dirty_with_no_rule = Bay {
  samples: [(1, [0, 0, 0]), (4, [5, 5, 5]), (7, [1, 0, 0]), (8, [2, 0, 0])],
  rain: passes_outright.rain,
}

test "an area that's dirty after rain qualifies under the shortest closure that covers it" {
  with_server(() => {
    olga = set_up(dirty_with_no_rule)
    expect olga.get(bay_report).text_at("classification") == "not_approved"
    for days in 1..=4 {
      expect olga.put("/areas/bay/rules/for-{days}", rule_body(25, days)).status() == 201
    }

    report = olga.get(bay_report)
    expect report.text_at("classification") == "conditional"
    expect report.json_at("stations.0.failures") == `["too_many_high"]`
    expect report.json_at("stations.0.geometric_mean") == "12.882228"  // of 1.8, 1700, 2 and 4.5
    expect report.int_at("stations.0.below_range") == 1
      and report.int_at("stations.0.above_range") == 1
    expect report.text_at("closure.rule") == "for-2" and report.int_at("closure.closed_days") == 2
    expect report.json_at("closure.closed") == `[{"from":"2026-05-03","to":"2026-05-04"}]`
    expect report.json_at("closure.stations.0.geometric_mean") == "2.530298"
    expect report.text_at("closure.stations.0.excluded.0.reason") == "closed_after_rain"
    expect report.text_at("closure.stations.0.excluded.0.result.reported") == ">1600"
    expect [0, 1, 2, 3].map(at => report.text_at("rules.{at}.outcome"))
      == ["fails_limits", "passes", "passes", "rainfall_missing"]
    expect report.json_at("missing_rainfall") == `[{"from":"2026-04-28","to":"2026-04-28"}]`

    expect olga.get("/areas/bay/rules/for-2/trial?{first_of_may}").body == report.json_at("closure")
    expect olga.get("/areas/bay/rules/for-1/trial?{first_of_may}").json_at("passes") == "false"
    expect olga.get("/areas/bay/rules/for-4/trial?{first_of_may}").status() == 409
  })
}

test "the longest rule needs the rain from 393 days before the period, which can close it" {
  with_server(() => {
    olga = set_up(unsampled)
    longest = `{"rain_mm":25,"over_days":30,"close_days":365}`
    expect olga.put("/areas/bay/rules/year", longest.replace("30", "31")).status() == 400
    expect olga.put("/areas/bay/rules/year", longest.replace("365", "366")).status() == 400
    expect olga.put("/areas/bay/rules/year", longest).status() == 201

    trial = "/areas/bay/rules/year/trial?{first_of_may}"
    expect send_rain(olga, "2025-04-04", List.filled(400, some(Mm(0)))).status() == 204
    expect olga.get(trial).status() == 409
    expect olga.get(bay_report).json_at("missing_rainfall")
      == `[{"from":"2025-04-03","to":"2025-04-03"}]`
    expect send_rain(olga, "2025-04-03", [25]).status() == 204
    expect olga.get(trial).json_at("closed") == `[{"from":"2026-05-01","to":"2026-05-01"}]`
  })
}

test "a voided sample is listed with the officer's words, and a new station withdraws approval" {
  with_server(() => {
    olga = set_up(dirty_with_no_rule)
    expect void_sample(olga, "s4", "thawed").status() == 200
    report = olga.get(bay_report)
    expect report.text_at("classification") == "approved" and report.json_at("closure") == "null"
    expect report.text_at("stations.0.excluded.0.reason") == "voided"
    expect report.text_at("stations.0.excluded.0.note") == "thawed"

    expect olga.put("/areas/bay/stations/pier-2", usual_limits).status() == 201
    later = olga.get(bay_report)
    expect later.text_at("classification") == "not_approved"
    expect later.json_at("stations.1.failures") == `["too_few_samples"]`
    expect later.json_at("stations.1.geometric_mean") == "null"
  })
}

test "a sample whose tubes all turned positive doesn't get a failing area approved" {
  with_server(() => {
    olga = set_up(unsampled)
    for i in 0..9 {
      reply = send_sample(olga, "s{i}", may(1), [4, 1, 0])
      expect reply.text_at("result.reported") == "17"
    }

    expect olga.get(bay_report).text_at("classification") == "not_approved"

    dilutions = `[{"ml":100,"tubes":5,"positive":5}]`
    body = `{"sample":"all","collected_on":"2026-05-02","dilutions":` + dilutions + "}"
    expect olga.post(pier_samples, body).text_at("result.reported") == ">1.6"
    report = olga.get(bay_report)
    expect report.text_at("classification") == "not_approved"
    expect report.json_at("stations.0.failures") == `["mean_too_high"]`
    expect report.json_at("stations.0.geometric_mean") == "16.788549"  // of nine 17s and a 15
  })
}

test "samples from one day each count, and nine of 7.8 outweigh one of >1600" {
  with_server(() => {
    olga = set_up(unsampled)
    for i in 0..10 {
      positive = if i == 0 { [5, 5, 5] } else { [3, 0, 0] }
      reply = send_sample(olga, "s{i}", may(1), positive)
      expect reply.text_at("result.reported") == if i == 0 { ">1600" } else { "7.8" }
    }

    report = olga.get(bay_report)
    expect report.text_at("classification") == "approved"
      and report.int_at("stations.0.counted") == 10
  })
}

test "an unlikely pattern of tubes gets its estimate, and a closure's first day excludes it" {
  with_server(() => {
    olga = set_up(passes_outright)
    reply = send_sample(olga, "a", may(3), [0, 5, 5])
    expect reply.text_at("result.reported") == "19"
    expect column(olga.get(two_days_trial), "stations.0.excluded", "reason")
      == ["closed_after_rain"]
  })
}

test "an area isn't approved on another area's stations, or on another period's samples" {
  with_server(() => {
    olga = set_up(dirty_with_no_rule)
    expect void_sample(olga, "s4", "thawed").status() == 200
    expect olga.get("/areas/ba/classification?{first_of_may}").status() == 404
    expect olga.put("/areas/ba", `{"name":"Empty Bay"}`).status() == 201
    expect olga.get("/areas/ba/classification?{first_of_may}").text_at("classification")
      == "not_approved"
    for period in ["from=1900-01-01&to=1900-01-01", "from=9999-12-01&to=9999-12-31"] {
      report = olga.get("/areas/bay/classification?{period}")
      expect report.text_at("classification") == "not_approved"
      expect report.int_at("stations.0.excluded.size") == 4
    }
  })
}

// Adds a retired station whose one sample is above the range.
fn add_dirty_retired_station(olga: TestClient, station: Str, day: Str) {
  expect olga.put("/areas/bay/stations/{station}", usual_limits).status() == 201
  expect send_sample(olga, "a", day, [5, 5, 5], station).status() == 201
  expect retire(olga, station, "no longer visited").status() == 200
}

test "retiring a station that was entered by mistake lets its area qualify, until a result comes" {
  with_server(() => {
    (olga, tom) = (set_up(passes_outright), hire("tom", :technician))
    add_mistyped_station(olga)
    blocked = olga.get(bay_report)
    expect blocked.text_at("classification") == "not_approved"
    expect blocked.json_at("retired_stations") == "[]"
    expect olga.get(two_days_trial).json_at("retired_stations") == "[]"

    expect retire(olga, "peir", "typing mistake").status() == 200
    report = olga.get(bay_report)
    expect report.text_at("classification") == "approved"
    expect column(report, "stations", "station") == ["pier"]
    expect column(report, "retired_stations", "station") == ["peir"]
    expect report.text_at("retired_stations.0.retired.reason") == "typing mistake"
    expect report.text_at("retired_stations.0.retired.by") == "olga"
    expect column(report, "retired_stations.0.excluded", "sample") == ["x"]
    expect report.text_at("retired_stations.0.excluded.0.reason") == "voided"
    expect report.text_at("retired_stations.0.excluded.0.note") == "wrong station"
    expect report.json_at("retired_stations.0.excluded") == blocked.json_at("stations.0.excluded")

    expect send_sample(tom, "y", may(6), [5, 5, 5], station: "peir").status() == 201
    later = olga.get(bay_report)
    expect later.text_at("classification") == "not_approved"
    expect later.json_at("retired_stations") == "[]"
    expect column(later, "stations", "station") == ["peir", "pier"]
    expect later.json_at("stations.0.failures")
      == `["too_few_samples","mean_too_high","too_many_high"]`
  })
}

test "a closure doesn't excuse a retired station by excluding its only sample" {
  with_server(() => {
    olga = set_up(passes_outright)
    add_dirty_retired_station(olga, "reef", "2026-05-04")
    report = olga.get(bay_report)
    expect report.text_at("classification") == "not_approved"
    expect report.text_at("rules.0.outcome") == "fails_limits"

    trial = olga.get(two_days_trial)
    expect column(trial, "stations", "station") == ["pier", "reef"]
    expect trial.json_at("retired_stations") == "[]"
    expect trial.json_at("stations.1.failures") == `["too_few_samples"]`
    expect column(trial, "stations.1.excluded", "reason") == ["closed_after_rain"]
  })
}

test "a retired station is judged in just the periods that have one of its samples" {
  with_server(() => {
    olga = set_up(passes_outright)
    add_dirty_retired_station(olga, "creek", "2026-04-30")
    report = olga.get(bay_report)
    expect report.text_at("classification") == "approved"
    expect column(report, "retired_stations", "station") == ["creek"]
    expect column(report, "retired_stations.0.excluded", "reason") == ["outside_period"]
    expect report.text_at("retired_stations.0.excluded.0.result.reported") == ">1600"

    for period in ["from=2026-04-30&to=2026-05-08", "from=2026-04-29&to=2026-04-30"] {
      judged = olga.get("/areas/bay/classification?{period}")
      expect judged.text_at("classification") == "not_approved"
      expect column(judged, "stations", "station") == ["creek", "pier"]
    }

    earlier = olga.get("/areas/bay/classification?from=2026-04-29&to=2026-04-29")
    expect column(earlier, "retired_stations", "station") == ["creek"]
  })
}

test "a station that's left out is listed in the classification, its closure and a trial" {
  with_server(() => {
    olga = set_up(passes_outright)
    add_mistyped_station(olga)
    expect retire(olga, "peir", "typing mistake").status() == 200
    expect send_sample(olga, "s4", may(4), [5, 5, 5]).status() == 201
    report = olga.get(bay_report)
    expect report.text_at("classification") == "conditional"
    expect report.text_at("closure.rule") == "two-days"
      and report.int_at("closure.closed_days") == 2
    expect column(report, "retired_stations", "station") == ["peir"]
    expect column(report, "retired_stations.0.excluded", "reason") == ["voided"]

    listed = report.json_at("retired_stations")
    expect report.json_at("closure.retired_stations") == listed
    expect olga.get(two_days_trial).json_at("retired_stations") == listed
  })
}

test "an area whose stations are all left out isn't approved, and no rule passes" {
  with_server(() => {
    olga = set_up(Bay { ..passes_outright, stations: [], samples: [] })
    add_mistyped_station(olga)
    expect retire(olga, "peir", "typing mistake").status() == 200
    report = olga.get(bay_report)
    expect report.text_at("classification") == "not_approved" and report.json_at("stations") == "[]"
    expect report.text_at("rules.0.outcome") == "fails_limits"
    expect olga.get(two_days_trial).json_at("passes") == "false"
  })
}

const model_period = "from=2026-05-06&to=2026-05-17"

fn expect_reports(olga: TestClient, area: Str, model: Model) {
  report = olga.get("/areas/{area}/classification?{model_period}")
  expect report.text_at("area") == area
  expect report.json_at("period") == `{"from":"2026-05-06","to":"2026-05-17"}`
  expect report.text_at("classification") == model.classification()
  expect report.json_at("missing_rainfall") == spans_json(model.missing_rain())
  expect_stations(report, area, model, Set())

  chosen = if model.passes(Set()) { none } else { model.best_rule() }
  expect (report.json_at("closure") == "null") == (chosen is none)
  expect report.int_at("rules.size") == model.rules.size
  for at, (code, rule) in model.rules {
    expect report.text_at("rules.{at}.rule") == code
    expect report.json_at("rules.{at}.terms").replace(".00", "") == json.encode(rule)
    trial = olga.get("/areas/{area}/rules/{code}/trial?{model_period}")
    outcome = report.text_at("rules.{at}.outcome")
    closed = model.closed(rule) else {
      expect outcome == "rainfall_missing" and trial.status() == 409
      expect report.json_at("rules.{at}.closed_days") == "null"
      continue
    }

    expect outcome == if model.passes(closed) { "passes" } else { "fails_limits" }
    expect report.int_at("rules.{at}.closed_days") == closed.size
    expect trial.text_at("rule") == code
    expect trial.json_at("terms") == report.json_at("rules.{at}.terms")
    expect trial.json_at("passes") == "{model.passes(closed)}"
    expect trial.int_at("closed_days") == closed.size
    expect trial.json_at("closed") == spans_json(closed)
    expect_stations(trial, area, model, closed)
    if chosen == code { expect report.json_at("closure") == trial.body }
  }
}

fn expect_lists(olga: TestClient, area: Str, model: Model) {
  codes = List.filled_by(model.limits.size, station => Text(station_codes[station]))
  expect column(olga.get("/areas/{area}/stations"), "stations", "station") == codes
  expect column(olga.get("/areas/{area}/rules"), "rules", "rule")
    == model.rules.map(((code, _)) => code)
  for station, code in codes {
    own = model.samples.filter(sample => sample.station == station).map(sample => sample.code)
    expect column(olga.get("/areas/{area}/stations/{code}/samples"), "samples", "sample")
      == own.sorted()
  }
}

test "the server agrees with a plain model" {
  set_time_limit(5m)
  first = each(0..model_count / 2) * 2
  with_server(() => {
    olga = hire("olga", :officer)
    for at, area in area_codes { upload(olga, area, random_model(first + at)) }
    for at, area in area_codes {
      expect_lists(olga, area, random_model(first + at))
      expect_reports(olga, area, random_model(first + at))
    }
  })
}
