import server/scenarios { Reply }
import ./bays { adopted_with_gap, set_up, unsampled }
import ./helpers { column, may, rule_body, send_sample, usual_limits, with_server }

test is_code {
  "bay-2.north_a" => true
  ""              => false
  "Bay"           => false
  "a b"           => false
  "a/b"           => false
  ".."            => false
}

fn expect_bad_code(reply: Reply, field: Str) {
  expect reply.status() == 400 and reply.text_at("field") == field
  expect reply.text_at("error") == "bad_request"
  expect reply.text_at("message")
    == "{field}: must be 1 to 64 of a-z, 0-9, '-', '_' and '.', and not begin with '.'"
}

test "a new code that isn't allowed gets 400, and is told what a code may be" with scenarios {
  with_server(() => {
    olga = set_up(unsampled)
    expect_bad_code(olga.put("/areas/Bay", `{"name":"Oyster Bay"}`), "area")
    expect_bad_code(olga.put("/areas/bay/stations/Pier", usual_limits), "station")
    expect_bad_code(olga.put("/areas/bay/stations/.pier", usual_limits), "station")
    expect_bad_code(olga.put("/areas/bay/rules/R1", rule_body(25, 2)), "rule")
    expect_bad_code(send_sample(olga, "A", may(1), [0, 0, 0]), "sample")
    expect column(olga.get("/areas"), "areas", "area") == ["bay"]
    expect column(olga.get("/areas/bay/stations"), "stations", "station") == ["pier"]
    expect olga.get("/areas/bay/rules").int_at("rules.size") == 0

    // These codes aren't new ones, but are being looked up.
    for area in ["nowhere", "Bay"] {
      expect olga.put("/areas/{area}/stations/pier", usual_limits).status() == 404
    }

    expect olga.delete("/areas/bay/stations/Pier").status() == 404
  })
}

test "a bad new code gets 400 even in an unknown area, and a path with no route gets 404 or 405"
    with scenarios {
  with_server(() => {
    olga = set_up(adopted_with_gap)
    expect_bad_code(olga.put("/areas/nowhere/stations/Pier", usual_limits), "station")
    expect_bad_code(olga.put("/areas/nowhere/rules/R1", rule_body(25, 2)), "rule")
    expect olga.put("/areas/bay/stations/a/b", usual_limits).status() == 404
    expect olga.get("/areas/bay/statuss").status() == 404
    expect olga.put("/areas/bay/rainfall", `{"from":"2026-05-15","mm":[0]}`).status() == 405
  })
}

// A PUT's path ends with the code that it enters. This finds those routes by itself.
test "every route that enters a code takes just the allowed ones, and explains the rest"
    with scenarios {
  var codes: List<(Text, Bool)> = [("a".repeat(64), true), ("a".repeat(65), false), ("baía", false)]
  for byte in 32..127 {
    c = "{Char(u8(byte))}"
    is_allowed = "abcdefghijklmnopqrstuvwxyz0123456789-_.".contains(c)
    codes.append([("n{c}a", is_allowed), ("{c}z", is_allowed and c != ".")])
  }

  with_server(() => {
    olga = set_up(unsampled)
    routes = scenarios.served_routes().filter(((method, _)) => method == "PUT")
    expect not routes.is_empty()
    for (_, pattern) in routes {
      (parent, last) = pattern.cut_last(':')
      field = (last else panic("{pattern} has no code")).trim_suffix("*")
      body = match field {
        "area" => Text(`{"name":"Oyster Bay"}`)
        "station" => Text(usual_limits)
        "rule" => rule_body(25, 2)
        else => panic("add a good body for {pattern}")
      }

      for (code, is_allowed) in codes {
        path = parent.replace(":area", "bay") + code.percent_encode()
        reply = olga.put(path, body)
        if is_allowed { expect reply.status() == 201 } else { expect_bad_code(reply, field) }

        // There are more of these than the quota of rules allows.
        if is_allowed and field == "rule" { expect olga.delete(path).status() == 204 }
      }
    }
  })
}
