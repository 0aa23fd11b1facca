// Scenes of classifying an area and trying a rule. Dates are in 2026.
import server/scenarios { TestClient }
import ./helpers { column, hire, with_server }
import ./model {
  Model, area_codes, expect_stations, model_count, random_model, spans_json, station_codes, upload,
}

with scenarios

const model_period = "from=2026-05-06&to=2026-05-17"

fn expect_reports(olga: TestClient, area: Str, model: Model) {
  report = olga.get("/areas/{area}/classification?{model_period}")
  expect report.text_at("area") == area
  expect report.json_at("period") == `{"from":"2026-05-06","to":"2026-05-17"}`
  expect report.text_at("classification") == model.classification()
  expect report.json_at("missing_rainfall") == spans_json(model.missing_rain())
  expect_stations(report, area, model, Set())

  chosen = if model.passes(Set()) { none } else { model.best_rule() }
  expect (report.json_at("closure") == "null") == (chosen is none)
  expect report.int_at("rules.size") == model.rules.size
  for at, (code, rule) in model.rules {
    expect report.text_at("rules.{at}.rule") == code
    expect report.json_at("rules.{at}.terms").replace(".00", "") == json.encode(rule)
    trial = olga.get("/areas/{area}/rules/{code}/trial?{model_period}")
    outcome = report.text_at("rules.{at}.outcome")
    closed = model.closed(rule) else {
      expect outcome == "rainfall_missing" and trial.status() == 409
      expect report.json_at("rules.{at}.closed_days") == "null"
      continue
    }

    expect outcome == if model.passes(closed) { "passes" } else { "fails_limits" }
    expect report.int_at("rules.{at}.closed_days") == closed.size
    expect trial.text_at("rule") == code
    expect trial.json_at("terms") == report.json_at("rules.{at}.terms")
    expect trial.json_at("passes") == "{model.passes(closed)}"
    expect trial.int_at("closed_days") == closed.size
    expect trial.json_at("closed") == spans_json(closed)
    expect_stations(trial, area, model, closed)
    if chosen == code { expect report.json_at("closure") == trial.body }
  }
}

fn expect_lists(olga: TestClient, area: Str, model: Model) {
  codes = List.filled_by(model.limits.size, station => Text(station_codes[station]))
  expect column(olga.get("/areas/{area}/stations"), "stations", "station") == codes
  expect column(olga.get("/areas/{area}/rules"), "rules", "rule")
    == model.rules.map(((code, _)) => code)
  for station, code in codes {
    own = model.samples.filter(sample => sample.station == station).map(sample => sample.code)
    expect column(olga.get("/areas/{area}/stations/{code}/samples"), "samples", "sample")
      == own.sorted()
  }
}

test "the server agrees with a plain model" {
  set_time_limit(5m)
  first = each(0..model_count / 2) * 2
  with_server(() => {
    olga = hire("olga", :officer)
    for at, area in area_codes { upload(olga, area, random_model(first + at)) }
    for at, area in area_codes {
      expect_lists(olga, area, random_model(first + at))
      expect_reports(olga, area, random_model(first + at))
    }
  })
}
