// What the scripts share: the built server, with one area that fills its quotas. A script runs in
// an empty folder, with the program's path in PROGRAM and its address in URL.
import exec
import json { Json }
import settings
import tasks
import time { Date }
import web

const station_count = 500
const rule_count = 50
const days_per_upload = 3_660
const storm_day = 3_000

// With the one dirty sample, these add up to the area's 100,000.
table sample_count(station: Int) -> Int {
  0..=8 => 10_000
  9     => 9_509
  else  => 1
}

pub fn start() -> exec.Child {
  program = settings.program("PROGRAM") else panic("PROGRAM isn't set")
  options = exec.Start {
    output: :pipe,
    env: [
      exec.Variable { name: "ADMIN_NAME", value: "ada" },
      exec.Variable { name: "ADMIN_PASSWORD", value: "a long password" },
    ],
    overrides: exec.any_environment(),
  }

  :started(server) = exec.start(program, options) else panic("the server didn't start")
  if Exec.stream(server, :output)?.next() is none { panic("the server didn't start") }
  server
}

data Session is Json { token: Text }

pub fn log_in() -> web.Client {
  url = settings.url("URL") else panic("URL isn't set")
  var api = web.Client { site: web.site(url) }
  session = api.post_json<Session>("/login", `{"name":"ada","password":"a long password"}`)
  api.auth = web.bearer_from_secret(copy session.token, url)
  api
}

fn send(api: web.Client, method: Str, path: Url, body: Str) {
  _ = api.request(path, web.Request { method, body: :bytes("application/json", body) })
}

fn date(year: Int, days_later: Int) -> Date {
  Date.of(year, 1, 1)?.plus_days(days_later) else panic("that's a date")
}

data Dilution is Json { ml: F64, tubes: Int, positive: Int }
data NewSample is Json { sample: Text, collected_on: Date, dilutions: List<Dilution> }

// So little water gives the largest results, and so the longest products.
fn submit(api: web.Client, station: Int, number: Int, collected_on: Date, positive: Int) {
  dilutions = List.filled(10, Dilution { ml: 0.000001, tubes: 100, positive })
  sample = NewSample { sample: number.zero_pad(64), collected_on, dilutions }
  send(api, "POST", "/areas/bay/stations/{station.zero_pad(3)}/samples", json.encode(sample))
}

fn record_rain(api: web.Client, run_length: Int) {
  mm = List.filled_by(run_length, day => if day == storm_day { 200 } else { 0 })
  for upload in 0..11 {
    readings = json.object().put("from", "{date(1900, upload * days_per_upload)}").put("mm", mm[..])
    send(api, "POST", "/areas/bay/rainfall", readings.finish())
  }
}

pub fn record_lost_readings(api: web.Client) { record_rain(api, days_per_upload) }

// This leaves out a reading every ten years.
pub fn fill(api: web.Client) {
  send(api, "PUT", "/areas/bay", `{"name":"Oyster Bay"}`)
  limits =
    `{"min_samples":1,"max_geometric_mean":999999999,"high_above":999999999,"max_high_percent":0}`
  for station in 0..station_count {
    send(api, "PUT", "/areas/bay/stations/{station.zero_pad(3)}", limits)
  }

  for rule in 0..rule_count {
    terms = json.object().put("rain_mm", 100).put("over_days", 30).put("close_days", 365 - rule)
    send(api, "PUT", "/areas/bay/rules/r{rule}", terms.finish())
  }

  record_rain(api, days_per_upload - 1)

  _ = tasks.map_index(
    64,
    worker => for station in 0..station_count {
      for number in worker..sample_count(station) by 64 {
        submit(api, station, number, date(1902, number * 3), 99)
      }
    },
  )

  // Only the last station fails, so that each rule has to judge them all.
  submit(api, station_count - 1, 1, date(1900, storm_day), 100)
}

pub fn check_area_is_full(api: web.Client) {
  dilutions: List<Dilution> = [Dilution { ml: 1.0, tubes: 5, positive: 1 }]
  body = json.encode(NewSample { sample: "one-more", collected_on: date(2000, 0), dilutions })
  request = web.Request { method: "POST", body: :bytes("application/json", body) }
  :response(reply) = api.send("/areas/bay/stations/100/samples", request) else panic("no reply")
  if reply.status != 409 { panic("a sample over the quota got {reply.status}") }
}

// JSON doubles each quote, so no reason is longer in a report.
fn longest_reason() -> Text { json.object().put("reason", "a" + `"`.repeat(499)).finish() }

fn void(api: web.Client, station: Int, number: Int) {
  path: Url = "/areas/bay/stations/{station.zero_pad(3)}/samples/{number.zero_pad(64)}/void"
  send(api, "POST", path, longest_reason())
}

// Leaves each station its first sample, and the last its dirty one too.
pub fn void_the_rest(api: web.Client) {
  _ = tasks.map_index(
    64,
    worker => for station in 0..station_count {
      for number in 1 + worker..sample_count(station) by 64 { void(api, station, number) }
    },
  )
}

// After `void_the_rest`, this leaves only the last station anything to judge.
pub fn void_first_samples(api: web.Client) {
  for station in 0..station_count - 1 { void(api, station, 0) }
}

pub fn retire_every_station(api: web.Client) {
  for station in 0..station_count {
    send(api, "POST", "/areas/bay/stations/{station.zero_pad(3)}/retire", longest_reason())
  }
}

pub data Excluded is Json { reason: Text }
pub data StationReport is Json { counted: Int, excluded: List<Excluded> }
pub data RetiredReport is Json { excluded: List<Excluded> }

pub data Closure is Json {
  rule: Text,
  stations: List<StationReport>,
  retired_stations: List<RetiredReport>,
}

pub data Report is Json {
  classification: Text,
  stations: List<StationReport>,
  retired_stations: List<RetiredReport>,
  closure: Closure?,
}

pub fn classify(api: web.Client, from: Str, to: Str) -> Report {
  began = Clock.monotonic()
  options = web.Request { timeout: 120s, max_body: 300 << 20 }
  reply = api.request("/areas/bay/classification?from={from}&to={to}", options)
  Console.print("{from} to {to}: {reply.body.size} bytes in {Clock.monotonic() - began}")
  json.decode<Report>(reply.body)
}

data AdoptionForm is Json {
  classification: Text,
  rule: Text?,
  reason: Text,
  from: Text = "1902-01-01",
  starts: Text = "2001-12-31",
  until: Text = "2001-12-31",
}

fn adopt(api: web.Client, classification: Str, rule: Text?) {
  form = AdoptionForm { classification, rule, reason: "a" + `"`.repeat(499) }
  send(api, "POST", "/areas/bay/adoptions", json.encode(form))
}

pub fn use_all_but_two_adoptions(api: web.Client) {
  for _ in 0..998 { adopt(api, "not_approved", none) }
}

// This is judged over the longest period.
pub fn adopt_a_century(api: web.Client) {
  began = Clock.monotonic()
  adopt(api, "conditional", "r49")
  Console.print("adopted in {Clock.monotonic() - began}")
}

pub data Adoption is Json { number: Int }
data Adoptions is Json { adoptions: List<Adoption> }

pub fn list_adoptions(api: web.Client) -> List<Adoption> {
  reply = api.request("/areas/bay/adoptions", web.Request { max_body: 2 << 20 })
  json.decode<Adoptions>(reply.body).adoptions
}

pub fn record_storm(api: web.Client, day: Str) {
  readings = json.object().put("from", day).put("mm", [200][..]).put("correct", true)
  send(api, "POST", "/areas/bay/rainfall", readings.finish())
}

pub fn withdraw_a_decade(api: web.Client, from: Str) {
  mm: List<Int?> = List.filled(days_per_upload, none)
  readings = json.object().put("from", from).put("mm", mm[..]).put("correct", true)
  send(api, "POST", "/areas/bay/rainfall", readings.finish())
}

pub data Gap is Json { from: Text, to: Text }

pub data Status is Json {
  open: Bool,
  stations: List<StationReport>,
  retired_stations: List<RetiredReport>,
  missing_rainfall: List<Gap>,
  earliest_reopening: Text?,
}

pub fn status(api: web.Client, on: Str) -> Status {
  began = Clock.monotonic()
  options = web.Request { timeout: 120s, max_body: 300 << 20 }
  reply = api.request("/areas/bay/status?on={on}", options)
  Console.print("status on {on}: {reply.body.size} bytes in {Clock.monotonic() - began}")
  json.decode<Status>(reply.body)
}

pub fn check_every_sample_is_there(stations: [StationReport], retired: [RetiredReport]) {
  at_judged = stations.sum(station => station.counted + station.excluded.size)
  if at_judged + retired.sum(station => station.excluded.size) != 100_000 {
    panic("a sample is lost")
  }
}
