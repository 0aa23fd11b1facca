// The tests of all the routes at once. Each subject's own tests are beside its module.
import json
import server/access_test { Customer }
import server/request_search
import server/scenarios
import ./helpers {
  AdoptionBody, hire, may, not_approved, retire, rule_body, send_adoption, send_rain, send_sample,
  usual_limits, void_sample, with_server,
}

with scenarios

// Both tests find each route by themselves. If one of them can't make a request work, send that
// route one here.
fn set_up_people(name: Str) -> Customer {
  (admin, officer) = (hire("{name}-admin", :admin), hire("{name}-officer", :officer))
  technician = hire("{name}-technician", :technician)
  passwords = json.object()
    .put("old_password", "{name}-spare password")
    .put("new_password", "{name}-spare password")

  expect hire("{name}-spare", :technician).post("/password", passwords.finish()).status() == 200
  expect admin.patch("/members/{name}-spare", `{"role":"officer"}`).status() == 200
  expect officer.put("/areas/{name}", `{"name":"Oyster Bay"}`).status() == 201
  expect officer.put("/areas/{name}/stations/pier", usual_limits).status() == 201
  expect officer.put("/areas/{name}/stations/reef", usual_limits).status() == 201
  expect officer.delete("/areas/{name}/stations/reef").status() == 204
  expect officer.put("/areas/{name}/stations/creek", usual_limits).status() == 201
  expect retire(officer, "creek", "silted up", area: name).status() == 200
  for code in ["a", "b"] {
    expect send_sample(technician, code, may(1), [1, 0, 0], area: name).status() == 201
  }

  expect void_sample(officer, "a", "thawed", area: name).status() == 200
  expect send_rain(technician, "2026-04-30", [30, 0, 0], area: name).status() == 204
  expect technician.get("/areas/{name}/rainfall?from=2026-05-01&to=2026-05-02").status() == 200
  expect officer.put("/areas/{name}/rules/storm", rule_body(25, 2)).status() == 201
  period = "from=2026-05-01&to=2026-05-02"
  expect technician.get("/areas/{name}/classification?{period}").status() == 200
  expect technician.get("/areas/{name}/rules/storm/trial?{period}").status() == 200
  for code in ["c", "d", "e"] {
    expect send_sample(technician, code, may(2), [1, 0, 0], area: name).status() == 201
  }

  conditional = AdoptionBody { classification: "conditional", rule: "storm", starts: "2026-05-02" }
  for form in [AdoptionBody { ..not_approved, starts: "2026-05-02" }, conditional] {
    expect send_adoption(officer, form, area: name).status() == 201
  }

  expect technician.get("/areas/{name}/status?on=2026-05-02").status() == 200
  Customer {
    people: [admin, officer, technician],
    refused: [
      (officer, "/members/*"),
      (technician, "/members/*"),
      (technician, "PUT DELETE /areas/*"),
      (technician, "POST /areas/:area/adoptions"),
      (technician, "/areas/:area/stations/:station/retire"),
      (technician, "/areas/:area/stations/:station/samples/:sample/void"),
    ],
  }
}

// There is one laboratory, whose members share all of its records.
test "each route refuses strangers, and the roles that may not use it" {
  set_time_limit(5m)
  access_test.run(with_server, set_up_people, [:shared("/*")])
}

// This sends thousands of generated requests, and fails if one breaks one of `State.rules`, causes
// a panic or gets a 500.
test "no sequence of requests breaks a rule" (seed: request_search.Seed) {
  set_time_limit(5m)
  request_search.run(with_server, seed, set_up_people)
}
