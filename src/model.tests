// A plain model of the service, and random small areas. reports.tests and status.tests compare the
// server with it, and the tests here check that those areas have the hard cases. The model is
// written from the README, and calls none of the server's code. Its days are those of May 2026.
import json { Json }
import random
import server/scenarios { Reply, TestClient }
import ./helpers { Mm, may, retire, send_rain, send_sample, void_sample }

pub const model_count = 120
const first_with_retirements = 40
const first_with_lost_readings = 80
const first_adoption_seed = 80

// The two areas share a server and their stations' codes, and one code begins with the other. So a
// report that took a row from the wrong place would differ from the model's.
pub const area_codes = ["bay", "bay-2"]
pub const station_codes = ["pier", "pier-2", "pier-3", "reef"]

// `reported` is from the published table, and `tenths` is what that counts as.
pub data Tubes { positive: [Int; 3], reported: Text, tenths: Int }

const clean = [
  Tubes { positive: [0, 0, 0], reported: "<1.8", tenths: 18 },
  Tubes { positive: [2, 0, 0], reported: "4.5", tenths: 45 },
  Tubes { positive: [3, 2, 0], reported: "14", tenths: 140 },
  Tubes { positive: [5, 1, 0], reported: "33", tenths: 330 },
]

const dirty = [
  Tubes { positive: [5, 2, 0], reported: "49", tenths: 490 },
  Tubes { positive: [5, 5, 5], reported: ">1600", tenths: 17_000 },
]

pub data ModelLimits is Json {
  min_samples: Int,
  max_geometric_mean: Int,
  high_above: Int,
  max_high_percent: Int,
}

pub data ModelSample { code: Text, station: Int, day: Int, tubes: Tubes, is_void: Bool }
pub data ModelRule is Json { rain_mm: Int, over_days: Int, close_days: Int }

// One area, and the days that it's judged for. `limits` has an item for each station, and `rules`
// is in the order of their codes. `set_aside` has the samples that are excluded for being in doubt.
pub data Model {
  first_day: Int = 6,
  last_day: Int = 17,
  limits: List<ModelLimits> = [],
  retired: Set<Int> = Set(),
  rain: Map<Int, Int> = Map(),
  samples: List<ModelSample> = [],
  rules: List<(Text, ModelRule)> = [],
  set_aside: List<ModelSample> = [],
}

// Samples tend to be dirty just after rain, so that every classification comes up.
pub fn random_model(seed: Int) -> Model {
  var rng = random.new(u64(seed)), model = Model {}
  for day in 1..=18 {
    if rng.below(day * 10) > 0 { model.rain[day] = [0, 0, 0, 0, 10, 20][rng.below(6)] }
  }

  for number in 0..24 {
    day = 5 + rng.below(14)
    is_wet = [day - 1, day].any(each => model.rain.get(each) == 20)
    tubes = if is_wet and rng.below(3) == 0 { dirty[rng.below(2)] } else { clean[rng.below(4)] }
    model.samples.push(ModelSample {
      code: "s{number}",
      station: number % 2,
      day,
      tubes,
      is_void: rng.below(10) == 0,
    })
  }

  for number in 0..5 {
    rule = ModelRule {
      rain_mm: 10 + 10 * rng.below(2),
      over_days: 1 + rng.below(2),
      close_days: 1 + rng.below(3),
    }

    model.rules.push(("r{2 * number + rng.below(2)}", rule))
  }

  for _ in 0..2 {
    model.limits.push(ModelLimits {
      min_samples: [3, 3, 7][rng.below(3)],
      max_geometric_mean: [14, 14, 20][rng.below(3)],
      high_above: [43, 43, 43, 49, 14][rng.below(5)],
      max_high_percent: [10, 10, 0, 25][rng.below(4)],
    })
  }

  if seed >= first_with_lost_readings {
    model.lose_readings(edit rng)
  } else if seed >= first_with_retirements {
    model.add_retirements(edit rng)
  }

  model
}

// Loses a reading from before the area's adoptions start, and one from after. Fewer samples are
// needed, so that more of those are supported.
fn Model.lose_readings(edit self, edit rng: random.Rng) {
  for day in 19..=20 { @rain[day] = 0 }
  for first in [3, 12] { _ = @rain.swap_remove(first + rng.below(4)) }
  for edit limits in @limits { limits.min_samples = 1 + rng.below(2) }
}

// Adds two stations that were seldom visited, and retires most of the four. The new samples fall on
// either side of the period's ends, and on days that a rule may close.
fn Model.add_retirements(edit self, edit rng: random.Rng) {
  for station in 2..4 {
    @limits.push(ModelLimits { ..@limits[0], min_samples: 1 + rng.below(2) })
    for number in 0..rng.below(4) {
      @samples.push(ModelSample {
        code: "s{9 - number}",
        station,
        day: [5, 5, 6, 7 + rng.below(10), 17, 18, 18][rng.below(7)],
        tubes: if rng.below(3) == 0 { dirty[rng.below(2)] } else { clean[rng.below(4)] },
        is_void: rng.below(3) == 0,
      })
    }
  }

  for station in 0..4 {
    if rng.below(5) > 0 { @retired.add(station) }
  }
}

pub fn upload(olga: TestClient, area: Str, model: Model) {
  expect olga.put("/areas/{area}", `{"name":"Oyster Bay"}`).status() == 201
  for station, limits in model.limits {
    code = station_codes[station]
    expect olga.put("/areas/{area}/stations/{code}", json.encode(limits)).status() == 201
    if model.retired.has(station) {
      expect retire(olga, code, "gave up {area} {station}", area).status() == 200
    }
  }

  for day, mm in model.rain {
    expect send_rain(olga, may(day), [Mm(mm)], area: area).status() == 204
  }

  for sample in model.samples {
    (station, day) = (station_codes[sample.station], may(sample.day))
    expect send_sample(olga, sample.code, day, sample.tubes.positive, station, area).status() == 201
    if sample.is_void {
      expect void_sample(olga, sample.code, "thawed", station, area).status() == 200
    }
  }

  for (code, rule) in model.rules.reversed() {
    expect olga.put("/areas/{area}/rules/{code}", json.encode(rule)).status() == 201
  }
}

// Returns none if it takes a reading that's missing.
pub fn Model.closed(self, rule: ModelRule) -> Set<Int>? {
  var closed = Set<Int>()
  for day in @first_day..=@last_day {
    for ago in 0..rule.close_days {
      var total = 0
      for back in 0..rule.over_days { total += try @rain.get(day - ago - back) }
      if total >= rule.rain_mm { closed.add(day) }
    }
  }

  closed
}

fn Model.reason(self, sample: ModelSample, closed: Set<Int>) -> Text? {
  if sample.is_void { return "voided" }
  if not (@first_day <= sample.day <= @last_day) { return "outside_period" }
  if closed.has(sample.day) { return "closed_after_rain" }
  if @set_aside.has(sample) { "rainfall_missing" } else { none }
}

// The days that some rule needs, and that have no reading.
pub fn Model.missing_rain(self) -> Set<Int> {
  var missing = Set<Int>()
  for (_, rule) in @rules {
    for day in @first_day - (rule.close_days - 1) - (rule.over_days - 1)..=@last_day {
      if not @rain.has(day) { missing.add(day) }
    }
  }

  missing
}

// The results that count at a station.
fn Model.kept(self, station: Int, closed: Set<Int>) -> List<Tubes> {
  @samples
    .filter(sample => sample.station == station and @reason(sample, closed) is none)
    .map(sample => sample.tubes)
}

fn ModelLimits.high(self, kept: [Tubes]) -> Int {
  kept.count(tubes => tubes.tenths > 10 * @high_above)
}

fn ModelLimits.failures(self, kept: [Tubes]) -> List<Text> {
  var product = i128(1), allowed = i128(1), missed = List<Text>()
  for tubes in kept {
    product *= tubes.tenths
    allowed *= 10 * @max_geometric_mean
  }

  if kept.size < @min_samples { missed.push("too_few_samples") }
  if product > allowed { missed.push("mean_too_high") }
  if 100 * @high(kept) > @max_high_percent * kept.size { missed.push("too_many_high") }
  missed
}

// A retired station is left out if none of its samples would count with no closure.
fn Model.left_out(self) -> List<Int> {
  @retired.keys().sorted().filter(station => @kept(station, Set()).is_empty())
}

fn Model.judged(self) -> List<Int> {
  List.filled_by(@limits.size, station => station).filter(station => not @left_out().has(station))
}

pub fn Model.passes(self, closed: Set<Int>) -> Bool {
  not @judged().is_empty()
    and @judged().all(station => @limits[station].failures(@kept(station, closed)).is_empty())
}

// Returns the code of the passing rule with the fewest closed days.
pub fn Model.best_rule(self) -> Text? {
  passing = @rules.filter_map(((code, rule)) => {
    closed = try @closed(rule)
    if @passes(closed) { some((closed.size, code)) } else { none }
  })

  passing.min()?.1
}

pub fn Model.classification(self) -> Text {
  if @passes(Set()) { return "approved" }
  if @best_rule() is none { "not_approved" } else { "conditional" }
}

// The JSON for these days, as runs that are as long as they can be.
pub fn spans_json(marked: Set<Int>) -> Text {
  starts = marked.keys().sorted().filter(day => not marked.has(day - 1))
  ends = marked.keys().sorted().filter(day => not marked.has(day + 1))
  spans = List.filled_by(
    starts.size,
    at => json.object().put("from", may(starts[at])).put("to", may(ends[at])).finish(),
  )
  "[{spans.join(",")}]"
}

fn expect_results(report: Reply, path: Str, limits: ModelLimits, kept: [Tubes]) {
  expect report.json_at("{path}.limits").replace(".000000", "").replace(".00", "")
    == json.encode(limits)
  expect report.json_at("{path}.failures") == json.encode(limits.failures(kept))
  expect report.json_at("{path}.passes") == "{limits.failures(kept).is_empty()}"
  expect report.int_at("{path}.counted") == kept.size
  expect report.int_at("{path}.high") == limits.high(kept)
  expect report.int_at("{path}.below_range") == kept.count(tubes => tubes.positive == [0, 0, 0])
  expect report.int_at("{path}.above_range") == kept.count(tubes => tubes.positive == [5, 5, 5])

  mean = report.json_at("{path}.geometric_mean").to_float()
  expect (mean is none) == kept.is_empty()
  if mean is some(shown) {
    var product = 1.0
    for tubes in kept { product *= F64(tubes.tenths) / 10.0 }
    expect (shown - product.pow(1.0 / F64(kept.size))).abs() <= 0.000001
  }
}

fn expect_excluded(report: Reply, path: Str, model: Model, station: Int, closed: Set<Int>) {
  excluded = model.samples
    .filter(sample => sample.station == station and model.reason(sample, closed) is not none)
    .sorted_by(sample => (sample.day, sample.code[..]))
  expect report.int_at("{path}.excluded.size") == excluded.size
  for at, sample in excluded {
    listed = "{path}.excluded.{at}"
    expect report.text_at("{listed}.sample") == sample.code
    expect report.text_at("{listed}.collected_on") == may(sample.day)
    expect report.text_at("{listed}.result.reported") == sample.tubes.reported
    expect report.text_at("{listed}.reason") == model.reason(sample, closed)
    expect report.json_at(listed).contains(`"note":"thawed"`) == sample.is_void
  }
}

pub fn expect_stations(report: Reply, area: Str, model: Model, closed: Set<Int>) {
  expect report.int_at("stations.size") == model.judged().size
  for at, station in model.judged() {
    path = "stations.{at}"
    expect report.text_at("{path}.station") == station_codes[station]
    expect_results(report, path, model.limits[station], model.kept(station, closed))
    expect_excluded(report, path, model, station, closed)
  }

  expect report.int_at("retired_stations.size") == model.left_out().size
  for at, station in model.left_out() {
    path = "retired_stations.{at}"
    expect report.text_at("{path}.station") == station_codes[station]
    expect report.text_at("{path}.retired.reason") == "gave up {area} {station}"
    expect_excluded(report, path, model, station, closed)
  }
}

test "the model's areas have every classification, and the cases that tell mistakes apart" {
  models = List.filled_by(model_count, seed => random_model(seed))
  expect Set.of(models.map(model => model.classification())).size == 3
  expect models.any(model => not model.missing_rain().is_empty())
  for station in 0..2 {
    expect models.any(model => {
      one_standard = Model {
        ..model,
        limits: List.filled(model.limits.size, model.limits[station]),
      }

      one_standard.classification() == "approved" and model.classification() != "approved"
    })
  }
}

test "the model's areas have retired stations that are left out, and some that decide the outcome" {
  models = List.filled_by(model_count, seed => random_model(seed))
  with_two_left_out = models.filter(model => model.left_out().size == 2)
  expect Set.of(with_two_left_out.map(model => model.classification())).size == 3
  expect models.any(model => model.passes(Set()) and model.judged().any(station => station >= 2))

  // A rule excludes all that a retired station had to judge.
  expect models.any(model => model.rules.any(((_, rule)) => {
    closed = model.closed(rule) else return false
    model.judged()
      .any(station => model.retired.has(station) and model.kept(station, closed).is_empty())
  }))
}

// `rule` is a position in the model's rules.
pub data ModelAdoption { classification: Text, rule: Int?, from: Int, starts: Int, until: Int }

// The records seldom support one, so there are many tries, and few of those are `not_approved`.
pub fn random_adoptions(seed: Int) -> List<ModelAdoption> {
  var rng = random.new(u64(first_adoption_seed + seed)), tried = List<ModelAdoption>()
  for _ in 0..20 {
    classification = if rng.below(50) == 0 {
      "not_approved"
    } else {
      ["approved", "conditional", "conditional"][rng.below(3)]
    }

    starts = 10 + rng.below(if seed >= first_with_lost_readings { 2 } else { 8 })
    tried.push(ModelAdoption {
      classification,
      rule: if classification == "conditional" { some(rng.below(5)) } else { none },
      from: 4 + rng.below(4),
      starts,
      until: starts + rng.below(15),
    })
  }

  tried
}

// The area as an adoption sees it, from its first day to this one, and with just its rule.
pub fn Model.under(self, adoption: ModelAdoption, last_day: Int) -> Model {
  rules: List<(Text, ModelRule)> = if adoption.rule is some(at) { [@rules[at]] } else { [] }
  seen = Model { ..self, first_day: adoption.from, last_day, rules }
  closed = seen.closed_by_its_rule() else return seen
  Model { ..seen, set_aside: seen.judged().flat_map(station => seen.too_doubtful(station, closed)) }
}

// Whether a day with no reading could close this one, under the model's only rule.
fn Model.is_near_gap(self, day: Int) -> Bool {
  (_, rule) = @rules.first() else return false
  @missing_rain().any(gap => gap <= day <= gap + rule.over_days + rule.close_days - 2)
}

// The days that the recorded rain is enough to close under that rule, if there is one. It's none
// until each gap is behind the last day.
pub fn Model.closed_by_its_rule(self) -> Set<Int>? {
  (_, rule) = @rules.first() else return Set<Int>()
  if @is_near_gap(@last_day) { return none }
  var driest = copy self
  for gap in @missing_rain() { driest.rain[gap] = 0 }
  driest.closed(rule)
}

// Returns the samples in doubt that a passing station needs in order to meet a limit, with any
// others that help it to.
fn Model.too_doubtful(self, station: Int, closed: Set<Int>) -> List<ModelSample> {
  limits = @limits[station]
  if not limits.failures(@kept(station, closed)).is_empty() { return [] }
  in_doubt = @samples.filter(
    sample => sample.station == station
      and @reason(sample, closed) is none
      and @is_near_gap(sample.day)
  )
  for (failure, set_aside) in [
    ("too_few_samples", in_doubt),
    (
      "mean_too_high",
      in_doubt.filter(sample => sample.tubes.tenths <= 10 * limits.max_geometric_mean),
    ),
    ("too_many_high", in_doubt.filter(sample => limits.high([sample.tubes]) == 0)),
  ] {
    if limits.failures(Model { ..self, set_aside }.kept(station, closed)).has(failure) {
      return set_aside
    }
  }

  []
}

fn Model.supports(self, adoption: ModelAdoption) -> Bool {
  judged = @under(adoption, adoption.starts)
  adoption.classification == "not_approved"
    or (judged.closed_by_its_rule() is some(closed) and judged.passes(closed))
}

// Returns those that are adopted, if they're tried in this order.
pub fn Model.adopted(self, tried: [ModelAdoption]) -> List<ModelAdoption> {
  var adopted = List<ModelAdoption>(), latest_not_approved = 0
  for adoption in tried {
    if adoption.classification == "not_approved" {
      latest_not_approved = max(latest_not_approved, adoption.starts)
    } else if adoption.starts < latest_not_approved {
      continue
    }

    if @supports(adoption) { adopted.push(adoption) }
  }

  adopted
}

pub fn number_on(adopted: [ModelAdoption], day: Int) -> Int? {
  var number: Int? = none
  for at, adoption in adopted {
    if adoption.starts <= day { number = at + 1 }
  }

  number
}

pub fn Model.verdict(self, adopted: [ModelAdoption], day: Int) -> Text {
  number = number_on(adopted, day) else return "not_adopted"
  adoption = adopted[number - 1]
  if day > adoption.until { return "lapsed" }
  if adoption.classification == "not_approved" { return "not_approved" }
  judged = @under(adoption, day)
  closed = judged.closed_by_its_rule() else return "rainfall_missing"
  if not judged.passes(closed) { return "fails_limits" }
  if closed.has(day) { "closed_after_rain" } else { "open" }
}

// Adds a dry day at a time, until one is open.
pub fn Model.earliest_reopening(self) -> Int {
  var ahead = copy self
  loop {
    ahead.last_day += 1
    ahead.rain[ahead.last_day] = 0
    closed = ahead.closed_by_its_rule() else panic("each gap is behind it")
    if not closed.has(ahead.last_day) { return ahead.last_day }
  }
}

test "the model's days have every verdict, each of them often" {
  var counts = Map<Text, Int>()
  for seed in 0..model_count {
    model = random_model(seed)
    adopted = model.adopted(random_adoptions(seed))
    for day in 10..=20 { counts.increment(model.verdict(adopted, day)) }
  }

  expect counts.size == 7 and counts.all((_, count) => count >= 15)
}

test "the model's areas are only open past a gap if they would be whatever fell in it" {
  var reopened = 0, held_back = 0
  for seed in 0..model_count {
    model = random_model(seed)
    adopted = model.adopted(random_adoptions(seed))
    for day in 10..=20 {
      number = number_on(adopted, day) else continue
      judged = model.under(adopted[number - 1], day)
      (expected, gaps) = (model.verdict(adopted, day), judged.missing_rain().keys())
      if expected == "fails_limits" and not judged.set_aside.is_empty() { held_back += 1 }
      if expected != "open" or gaps.is_empty() { continue }

      // To the model's rules, any reading is as good as one of 0, 10 and 20 mm.
      reopened += 1
      for choice in 0..3.pow(gaps.size) {
        var filled = copy model
        for at, gap in gaps { filled.rain[gap] = 10 * (choice / 3.pow(at) % 3) }
        expect filled.verdict(adopted, day) == "open"
      }
    }
  }

  expect reopened >= 50 and held_back >= 5
}
