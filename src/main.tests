// These tests run the real server on a simulated network, disk and clock.
import json
import server/access_test { Customer }
import server/request_search
import server/scenarios { Reply }
import ./bays { adopted_with_gap, set_up, unsampled }
import ./helpers {
  AdoptionBody, column, hire, may, not_approved, retire, rule_body, send_adoption, send_rain,
  send_sample, usual_limits, void_sample, with_server,
}

with scenarios

fn expect_bad_code(reply: Reply, field: Str) {
  expect reply.status() == 400 and reply.text_at("field") == field
  expect reply.text_at("error") == "bad_request"
  expect reply.text_at("message")
    == "{field}: must be 1 to 64 of a-z, 0-9, '-', '_' and '.', and not begin with '.'"
}

test "a new code that isn't allowed gets 400, and is told what a code may be" {
  with_server(() => {
    olga = set_up(unsampled)
    expect_bad_code(olga.put("/areas/Bay", `{"name":"Oyster Bay"}`), "area")
    expect_bad_code(olga.put("/areas/bay/stations/Pier", usual_limits), "station")
    expect_bad_code(olga.put("/areas/bay/stations/.pier", usual_limits), "station")
    expect_bad_code(olga.put("/areas/bay/rules/R1", rule_body(25, 2)), "rule")
    expect_bad_code(send_sample(olga, "A", may(1), [0, 0, 0]), "sample")
    expect column(olga.get("/areas"), "areas", "area") == ["bay"]
    expect column(olga.get("/areas/bay/stations"), "stations", "station") == ["pier"]
    expect olga.get("/areas/bay/rules").int_at("rules.size") == 0

    // These codes aren't new ones, but are being looked up.
    for area in ["nowhere", "Bay"] {
      expect olga.put("/areas/{area}/stations/pier", usual_limits).status() == 404
    }

    expect olga.delete("/areas/bay/stations/Pier").status() == 404
  })
}

test "a bad new code gets 400 even in an unknown area, and a path with no route gets 404 or 405" {
  with_server(() => {
    olga = set_up(adopted_with_gap)
    expect_bad_code(olga.put("/areas/nowhere/stations/Pier", usual_limits), "station")
    expect_bad_code(olga.put("/areas/nowhere/rules/R1", rule_body(25, 2)), "rule")
    expect olga.put("/areas/bay/stations/a/b", usual_limits).status() == 404
    expect olga.get("/areas/bay/statuss").status() == 404
    expect olga.put("/areas/bay/rainfall", `{"from":"2026-05-15","mm":[0]}`).status() == 405
  })
}

// A PUT's path ends with the code that it enters. This finds those routes by itself.
test "every route that enters a code takes just the allowed ones, and explains the rest" {
  var codes: List<(Text, Bool)> = [("a".repeat(64), true), ("a".repeat(65), false), ("baía", false)]
  for byte in 32..127 {
    c = "{Char(u8(byte))}"
    is_allowed = "abcdefghijklmnopqrstuvwxyz0123456789-_.".contains(c)
    codes.append([("n{c}a", is_allowed), ("{c}z", is_allowed and c != ".")])
  }

  with_server(() => {
    olga = set_up(unsampled)
    routes = scenarios.served_routes().filter(((method, _)) => method == "PUT")
    expect not routes.is_empty()
    for (_, pattern) in routes {
      (parent, last) = pattern.cut_last(':')
      field = (last else panic("{pattern} has no code")).trim_suffix("*")
      body = match field {
        "area" => Text(`{"name":"Oyster Bay"}`)
        "station" => Text(usual_limits)
        "rule" => rule_body(25, 2)
        else => panic("add a good body for {pattern}")
      }

      for (code, is_allowed) in codes {
        path = parent.replace(":area", "bay") + code.percent_encode()
        reply = olga.put(path, body)
        if is_allowed { expect reply.status() == 201 } else { expect_bad_code(reply, field) }

        // There are more of these than the quota of rules allows.
        if is_allowed and field == "rule" { expect olga.delete(path).status() == 204 }
      }
    }
  })
}

// The last two tests find each route by themselves. If one of them can't make a request work, send
// that route one here.
fn set_up_people(name: Str) -> Customer {
  (admin, officer) = (hire("{name}-admin", :admin), hire("{name}-officer", :officer))
  technician = hire("{name}-technician", :technician)
  passwords = json.object()
    .put("old_password", "{name}-spare password")
    .put("new_password", "{name}-spare password")

  expect hire("{name}-spare", :technician).post("/password", passwords.finish()).status() == 200
  expect admin.patch("/members/{name}-spare", `{"role":"officer"}`).status() == 200
  expect officer.put("/areas/{name}", `{"name":"Oyster Bay"}`).status() == 201
  expect officer.put("/areas/{name}/stations/pier", usual_limits).status() == 201
  expect officer.put("/areas/{name}/stations/reef", usual_limits).status() == 201
  expect officer.delete("/areas/{name}/stations/reef").status() == 204
  expect officer.put("/areas/{name}/stations/creek", usual_limits).status() == 201
  expect retire(officer, "creek", "silted up", area: name).status() == 200
  for code in ["a", "b"] {
    expect send_sample(technician, code, may(1), [1, 0, 0], area: name).status() == 201
  }

  expect void_sample(officer, "a", "thawed", area: name).status() == 200
  expect send_rain(technician, "2026-04-30", [30, 0, 0], area: name).status() == 204
  expect technician.get("/areas/{name}/rainfall?from=2026-05-01&to=2026-05-02").status() == 200
  expect officer.put("/areas/{name}/rules/storm", rule_body(25, 2)).status() == 201
  period = "from=2026-05-01&to=2026-05-02"
  expect technician.get("/areas/{name}/classification?{period}").status() == 200
  expect technician.get("/areas/{name}/rules/storm/trial?{period}").status() == 200
  for code in ["c", "d", "e"] {
    expect send_sample(technician, code, may(2), [1, 0, 0], area: name).status() == 201
  }

  conditional = AdoptionBody { classification: "conditional", rule: "storm", starts: "2026-05-02" }
  for form in [AdoptionBody { ..not_approved, starts: "2026-05-02" }, conditional] {
    expect send_adoption(officer, form, area: name).status() == 201
  }

  expect technician.get("/areas/{name}/status?on=2026-05-02").status() == 200
  Customer {
    people: [admin, officer, technician],
    refused: [
      (officer, "/members/*"),
      (technician, "/members/*"),
      (technician, "PUT DELETE /areas/*"),
      (technician, "POST /areas/:area/adoptions"),
      (technician, "/areas/:area/stations/:station/retire"),
      (technician, "/areas/:area/stations/:station/samples/:sample/void"),
    ],
  }
}

// There is one laboratory, whose members share all of its records.
test "each route refuses strangers, and the roles that may not use it" {
  set_time_limit(5m)
  access_test.run(with_server, set_up_people, [:shared("/*")])
}

// This sends thousands of generated requests, and fails if one breaks a rule in state.stet, causes
// a panic or gets a 500.
test "no sequence of requests breaks a rule" (seed: request_search.Seed) {
  set_time_limit(5m)
  request_search.run(with_server, seed, set_up_people)
}
