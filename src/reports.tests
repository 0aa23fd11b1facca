// Compares the whole server with a plain model, on random small areas. The model is written from
// the README, and calls none of the server's code. Its days are those of May 2026.
import random
import server/scenarios { Reply, TestClient }
import ./main { limits, sample_body, set_up_bay, with_server }

const model_count = 30
const first_day = 6
const last_day = 17
const station_codes = ["pier", "pier-2"]

// `tenths` is what the result counts as, from the published table.
data Tubes { positive: [Int; 3], tenths: Int }

const clean = [
  Tubes { positive: [0, 0, 0], tenths: 18 },
  Tubes { positive: [2, 0, 0], tenths: 45 },
  Tubes { positive: [3, 2, 0], tenths: 140 },
  Tubes { positive: [5, 1, 0], tenths: 330 },
]

const dirty = [
  Tubes { positive: [5, 2, 0], tenths: 490 },
  Tubes { positive: [5, 5, 5], tenths: 17_000 },
]

data ModelSample { code: Text, station: Int, day: Int, tubes: Tubes, is_void: Bool }
data ModelRule is Json { rain_mm: Int, over_days: Int, close_days: Int }
data Model { rain: Map<Int, Int>, samples: List<ModelSample>, rules: List<ModelRule> }

// Samples tend to be dirty just after rain, so that every classification comes up.
fn random_model(seed: u64) -> Model {
  var rng = random.new(seed), model = Model { rain: Map(), samples: [], rules: [] }
  for day in 1..=18 {
    if rng.below(day * 10) > 0 { model.rain[day] = [0, 0, 0, 0, 10, 20][rng.below(6)] }
  }

  for number in 0..24 {
    day = 5 + rng.below(14)
    is_wet = [day - 1, day].any(each => model.rain.get(each) == 20)
    tubes = if is_wet and rng.below(3) == 0 { dirty[rng.below(2)] } else { clean[rng.below(4)] }
    model.samples.push(ModelSample {
      code: "s{number}",
      station: number % 2,
      day,
      tubes,
      is_void: rng.below(10) == 0,
    })
  }

  for _ in 0..5 {
    model.rules.push(ModelRule {
      rain_mm: 10 + 10 * rng.below(2),
      over_days: 1 + rng.below(2),
      close_days: 1 + rng.below(3),
    })
  }

  model
}

fn upload(olga: TestClient, model: Model) {
  expect olga.put("/areas/bay/stations/pier-2", limits).status() == 201
  for day, mm in model.rain {
    body = json.object().put("from", "2026-05-{day.zero_pad(2)}").put("mm", [mm][..]).finish()
    expect olga.post("/areas/bay/rainfall", body).status() == 204
  }

  for sample in model.samples {
    path = "/areas/bay/stations/{station_codes[sample.station]}/samples"
    body = sample_body(sample.code, "2026-05-{sample.day.zero_pad(2)}", sample.tubes.positive)
    expect olga.post(path, body).status() == 201
    if sample.is_void {
      expect olga.post("{path}/{sample.code}/void", `{"reason":"thawed"}`).status() == 200
    }
  }

  for at, rule in model.rules {
    expect olga.put("/areas/bay/rules/r{at}", json.encode(rule)).status() == 201
  }
}

// Returns none if it takes a reading that's missing.
fn Model.closed(self, rule: ModelRule) -> Set<Int>? {
  var closed = Set<Int>()
  for day in first_day..=last_day {
    for ago in 0..rule.close_days {
      var total = 0
      for back in 0..rule.over_days { total += try @rain.get(day - ago - back) }
      if total >= rule.rain_mm { closed.add(day) }
    }
  }

  closed
}

fn ModelSample.reason(self, closed: Set<Int>) -> Text? {
  if @is_void { return "voided" }
  if not (first_day <= @day <= last_day) { return "outside_period" }
  if closed.has(@day) { "closed_after_rain" } else { none }
}

// The limits are 3 samples, a mean of 14, and 10% above 43.
fn Model.station_passes(self, station: Int, closed: Set<Int>) -> Bool {
  kept = @samples.filter(sample => sample.station == station and sample.reason(closed) is none)
  var product = i128(1), allowed = i128(1)
  for sample in kept {
    product *= sample.tubes.tenths
    allowed *= 140
  }

  high = kept.count(sample => sample.tubes.tenths > 430)
  kept.size >= 3 and product <= allowed and high * 10 <= kept.size
}

fn Model.passes(self, closed: Set<Int>) -> Bool {
  @station_passes(0, closed) and @station_passes(1, closed)
}

fn expect_stations(report: Reply, model: Model, closed: Set<Int>) {
  for station in 0..2 {
    path = "stations.{station}"
    expect report.json_at("{path}.passes") == "{model.station_passes(station, closed)}"
    listed = Map.of_pairs(List.filled_by(report.int_at("{path}.excluded.size"), at => {
      (report.text_at("{path}.excluded.{at}.sample"), report.text_at("{path}.excluded.{at}.reason"))
    }))

    own = model.samples.filter(sample => sample.station == station)
    expect listed
      == Map.of_pairs(own.filter_map(sample => (sample.code, try sample.reason(closed))))
    expect report.int_at("{path}.counted") == own.size - listed.size
  }
}

test "the server agrees with a plain model" with scenarios {
  set_time_limit(5m)
  model = random_model(u64(each(0..model_count)))
  period = "from=2026-05-06&to=2026-05-17"
  with_server(() => {
    olga = set_up_bay()
    upload(olga, model)
    report = olga.get("/areas/bay/classification?{period}")
    expect_stations(report, model, Set())

    var passing = List<(Int, Int)>()  // Each has its closed days, and then its position.
    for at, rule in model.rules {
      outcome = report.text_at("rules.{at}.outcome")
      closed = model.closed(rule) else {
        expect outcome == "rainfall_missing"
        continue
      }

      expect outcome == if model.passes(closed) { "passes" } else { "fails_limits" }
      expect report.int_at("rules.{at}.closed_days") == closed.size
      expect_stations(olga.get("/areas/bay/rules/r{at}/trial?{period}"), model, closed)
      if model.passes(closed) { passing.push((closed.size, at)) }
    }

    if model.passes(Set()) {
      expect report.text_at("classification") == "approved"
    } else if passing.min() is some((_, best)) {
      expect report.text_at("classification") == "conditional"
      expect report.text_at("closure.rule") == "r{best}"
    } else {
      expect report.text_at("classification") == "not_approved"
    }
  })
}

test "the model's areas have every classification" {
  var seen = Set<Text>()
  for seed in 0..model_count {
    model = random_model(u64(seed))
    has_rule = model.rules.any(rule => model.closed(rule) is some(closed) and model.passes(closed))
    seen.add(
      if model.passes(Set()) { "approved" } else if has_rule { "conditional" } else { "neither" }
    )
  }

  expect seen.size == 3
}
