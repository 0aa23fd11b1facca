// The area that a scene starts from. Dates are in 2026.
import server/scenarios { TestClient }
import ./helpers {
  AdoptionBody, Mm, hire, may, rule_body, send_adoption, send_rain, send_sample, two_days,
  usual_limits, void_sample,
}

// What the area "bay" has when a scene starts. Each station has the usual limits.
pub data Bay {
  stations: List<Text> = ["pier"],
  // The samples at "pier", each as its day of May and its positive tubes. The 7th's code is "s7".
  samples: List<(Int, [Int; 3])> = [],
  // Runs of readings, each with its first day.
  rain: List<(Text, List<Mm?>)> = [],
  // The rule "two-days" closes the area on a day with 25 mm, and on the day after.
  has_two_days_rule: Bool = false,
  adoption: AdoptionBody? = none,
}

// It has the station "pier", and nothing else.
pub const unsampled = Bay {}

// It has three clean samples. Rain is recorded up to May 8th, and a storm on the 3rd closes that
// day and the 4th under "two-days".
pub const passes_outright = Bay {
  samples: [(1, [0, 0, 0]), (7, [0, 0, 0]), (8, [0, 0, 0])],
  rain: [("2026-04-29", [0, 0, 0, 0, 30, 0, 0, 0, 0, 0])],
  has_two_days_rule: true,
}

// It also has a dirty sample on May 4th, which "two-days" excludes.
pub const passes_under_rule = Bay {
  ..passes_outright,
  samples: passes_outright.samples + [(4, [5, 5, 5])],
}

// It has also adopted "two-days", from May 8th to the 31st. The 9th has no reading, and the 10th to
// the 14th are dry.
pub const adopted_with_gap = Bay {
  ..passes_under_rule,
  rain: passes_under_rule.rain + [(may(10), [0, 0, 0, 0, 0])],
  adoption: two_days,
}

// That gap, as a status lists it.
pub const only_the_ninth = `[{"from":"2026-05-09","to":"2026-05-09"}]`

// Returns the officer who set it up.
pub fn set_up(bay: Bay) -> TestClient {
  olga = hire("olga", :officer)
  expect olga.put("/areas/bay", `{"name":"Oyster Bay"}`).status() == 201
  for station in bay.stations {
    expect olga.put("/areas/bay/stations/{station}", usual_limits).status() == 201
  }

  for (day, positive) in bay.samples {
    expect send_sample(olga, "s{day}", may(day), positive).status() == 201
  }

  for (from, mm) in bay.rain { expect send_rain(olga, from, mm).status() == 204 }
  if bay.has_two_days_rule {
    expect olga.put("/areas/bay/rules/two-days", rule_body(25, 2)).status() == 201
  }

  if bay.adoption is some(form) { expect send_adoption(olga, form).status() == 201 }
  olga
}

// Enters the station "peir" by mistake, with one sample that's then voided.
pub fn add_mistyped_station(olga: TestClient) {
  expect olga.put("/areas/bay/stations/peir", usual_limits).status() == 201
  expect send_sample(olga, "x", may(2), [1, 0, 0], station: "peir").status() == 201
  expect void_sample(olga, "x", "wrong station", station: "peir").status() == 200
}
