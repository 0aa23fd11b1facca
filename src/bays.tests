// The areas that scenes start from. Dates are in 2026.
import server/scenarios { TestClient }
import ./helpers {
  hire, may, rule_body, send_adoption, send_rain, send_sample, two_days, usual_limits, void_sample,
}

// Sets up the area "bay" with the station "pier", and returns the officer who did.
pub fn set_up_bay() -> TestClient {
  olga = hire("olga", :officer)
  expect olga.put("/areas/bay", `{"name":"Oyster Bay"}`).status() == 201
  expect olga.put("/areas/bay/stations/pier", usual_limits).status() == 201
  olga
}

// Adds a storm on May 3rd, a dirty sample the day after, and three clean ones.
pub fn set_up_stormy_bay() -> TestClient {
  olga = set_up_bay()
  expect send_rain(olga, "2026-04-29", [0, 0, 0, 0, 30, 0, 0, 0, 0, 0]).status() == 204
  for (day, positive) in [(1, [0, 0, 0]), (4, [5, 5, 5]), (7, [1, 0, 0]), (8, [2, 0, 0])] {
    expect send_sample(olga, "s{day}", may(day), positive).status() == 201
  }

  olga
}

// The bay has no stations yet, a storm on May 3rd, and a rule that closes it then and the day
// after.
pub fn set_up_empty_bay() -> TestClient {
  olga = hire("olga", :officer)
  expect olga.put("/areas/bay", `{"name":"Oyster Bay"}`).status() == 201
  expect send_rain(olga, "2026-04-29", [0, 0, 0, 0, 30, 0, 0, 0, 0, 0]).status() == 204
  expect olga.put("/areas/bay/rules/two-days", rule_body(25, 2)).status() == 201
  olga
}

// Adds the station "pier", which passes.
pub fn set_up_clean_bay() -> TestClient {
  olga = set_up_empty_bay()
  expect olga.put("/areas/bay/stations/pier", usual_limits).status() == 201
  for day in [1, 7, 8] {
    expect send_sample(olga, "s{day}", may(day), [0, 0, 0]).status() == 201
  }

  olga
}

// The bay passes only under "two-days", which excludes its dirty sample of May 4th.
pub fn set_up_fresh_bay() -> TestClient {
  olga = set_up_clean_bay()
  expect send_sample(olga, "s4", may(4), [5, 5, 5]).status() == 201
  olga
}

// Adopts "two-days", and has a technician record a storm on May 10th.
pub fn set_up_adopted_bay() -> (TestClient, TestClient) {
  (olga, tom) = (set_up_fresh_bay(), hire("tom", :technician))
  expect send_adoption(olga, two_days).status() == 201
  expect send_rain(tom, may(9), [0, 25, 0, 0]).status() == 204
  (olga, tom)
}

// Rain is recorded up to May 14th, apart from the 9th.
pub fn set_up_bay_with_gap() -> (TestClient, TestClient) {
  (olga, tom) = (set_up_fresh_bay(), hire("tom", :technician))
  expect send_rain(tom, may(10), [0, 0, 0, 0, 0]).status() == 204
  (olga, tom)
}

pub fn set_up_adopted_bay_with_gap() -> (TestClient, TestClient) {
  (olga, tom) = set_up_bay_with_gap()
  expect send_adoption(olga, two_days).status() == 201
  (olga, tom)
}

pub const only_the_ninth = `[{"from":"2026-05-09","to":"2026-05-09"}]`

// Enters the station "peir" by mistake, with one sample that's then voided.
pub fn add_mistyped_station(olga: TestClient) {
  expect olga.put("/areas/bay/stations/peir", usual_limits).status() == 201
  expect send_sample(olga, "x", may(2), [1, 0, 0], station: "peir").status() == 201
  expect void_sample(olga, "x", "wrong station", station: "peir").status() == 200
}
