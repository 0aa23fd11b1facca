// What the scenes share. A scene runs the real server on a simulated network, disk and clock.
import json { Json }
import tasks
import time
import server/scenarios { Reply, TestClient, anonymous, as_user, move_clock }
import ./access { Role }
import ./main
import ./mpn { Dilution }

pub fn with_server(scene: fn()) {
  scenarios.run(main.main, settings: ["ADMIN_NAME=ada", "ADMIN_PASSWORD=ada password"], scene)
}

// Runs a scene that starts at this time.
pub fn with_server_at(moment: Str, scene: fn()) {
  with_server(() => {
    move_clock((time.parse(moment) else panic("that's a time")) - Clock.now())
    scene()
  })
}

pub fn try_login(name: Str, password: Str) -> Reply {
  anonymous().post("/login", json.object().put("name", name).put("password", password).finish())
}

pub fn logged_in(name: Str) -> TestClient {
  as_user(name).with_login(try_login(name, "{name} password"))
}

// Has the admin add a member, and logs them in.
pub fn hire(name: Str, role: Role) -> TestClient {
  member = json.object().put("name", name).put("password", "{name} password").put("role", role.name)
  expect logged_in("ada").post("/members", member.finish()).status() == 201
  logged_in(name)
}

// Makes two requests at once, in an order that differs from run to run, and returns their statuses.
pub fn race(request: fn(Int) -> Reply) -> List<Int> {
  simulate(only: [], () => tasks.map_index(2, i => request(i).status()))
}

// Returns one field of each item in the reply's list.
pub fn column(reply: Reply, list: Str, field: Str) -> List<Text> {
  List.filled_by(reply.int_at("{list}.size"), at => reply.text_at("{list}.{at}.{field}"))
}

pub fn expect_conflict(reply: Reply, code: Str) {
  expect reply.status() == 409 and reply.text_at("error") == code
}

// That day of May 2026, as it's written in a request or a reply.
pub fn may(day: Int) -> Text { "2026-05-{day.zero_pad(2)}" }

pub const usual_limits =
  `{"min_samples":3,"max_geometric_mean":14,"high_above":43,"max_high_percent":10}`

fn reason_body(reason: Str) -> Text { json.object().put("reason", reason).finish() }

pub fn retire(client: TestClient, station: Str, reason: Str, area: Str = "bay") -> Reply {
  client.post("/areas/{area}/stations/{station}/retire", reason_body(reason))
}

pub const pier_samples = "/areas/bay/stations/pier/samples"

// A five-tube test at 10, 1 and 0.1 mL. 0-0-0 is <1.8, and 5-5-5 is >1600.
pub fn sample_body(code: Str, day: Str, positive: [Int; 3]) -> Text {
  dilutions = [
    Dilution { ml: 10, tubes: 5, positive: positive[0] },
    Dilution { ml: 1, tubes: 5, positive: positive[1] },
    Dilution { ml: 0.1, tubes: 5, positive: positive[2] },
  ]

  json.object()
    .put("sample", code)
    .put("collected_on", day)
    .put("dilutions", dilutions[..])
    .finish()
}

pub fn send_sample(
  client: TestClient,
  code: Str,
  day: Str,
  positive: [Int; 3],
  station: Str = "pier",
  area: Str = "bay",
) -> Reply {
  client.post("/areas/{area}/stations/{station}/samples", sample_body(code, day, positive))
}

pub fn void_sample(
  client: TestClient,
  code: Str,
  reason: Str,
  station: Str = "pier",
  area: Str = "bay",
) -> Reply {
  client.post("/areas/{area}/stations/{station}/samples/{code}/void", reason_body(reason))
}

// This isn't the server's Depth, so that a test can send a depth that's impossible.
pub type Mm = Decimal(2)

data RainBody is Json { from: Text, mm: List<Mm?>, correct: Bool? }

pub fn send_rain(
  client: TestClient,
  from: Str,
  mm: List<Mm?>,
  correct: Bool? = none,
  area: Str = "bay",
) -> Reply {
  client.post("/areas/{area}/rainfall", json.encode(RainBody { from, mm, correct }))
}

pub fn rule_body(rain_mm: Int, close_days: Int) -> Text {
  json.object().put("rain_mm", rain_mm).put("over_days", 1).put("close_days", close_days).finish()
}

pub const bay_adoptions = "/areas/bay/adoptions"

pub data AdoptionBody is Json {
  classification: Text,
  rule: Text? = none,
  reason: Text = "annual review",
  from: Text = "2026-05-01",
  starts: Text = "2026-05-08",
  until: Text = "2026-05-31",
}

pub const approved = AdoptionBody { classification: "approved" }
pub const two_days = AdoptionBody { classification: "conditional", rule: "two-days" }
pub const not_approved = AdoptionBody { classification: "not_approved", reason: "sewage spill" }

pub fn send_adoption(client: TestClient, form: AdoptionBody, area: Str = "bay") -> Reply {
  client.post("/areas/{area}/adoptions", json.encode(form))
}

pub fn status_on_may(client: TestClient, day: Int, area: Str = "bay") -> Reply {
  client.get("/areas/{area}/status?on={may(day)}")
}

// Returns "open", or why the area is closed.
pub fn verdict(status: Reply) -> Text {
  is_open = status.json_at("open") == "true"
  expect is_open == (status.json_at("reason") == "null")
  expect (status.json_at("earliest_reopening") != "null")
    == (status.json_at("reason") == `"closed_after_rain"`)
  if is_open { "open" } else { status.text_at("reason") }
}

pub fn verdicts(client: TestClient, days: [Int]) -> List<Text> {
  days.map(day => verdict(status_on_may(client, day)))
}

pub fn expect_gaps(client: TestClient, days: [Int], gaps: Str) {
  for day in days {
    expect status_on_may(client, day).json_at("missing_rainfall") == gaps
  }
}
