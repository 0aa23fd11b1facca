// Scenes of adopting a classification. Dates are in 2026.
import tasks
import server/scenarios { Reply, TestClient, kill, start, wait }
import ./bays { Bay, adopted_with_gap, passes_outright, passes_under_rule, set_up, unsampled }
import ./helpers {
  AdoptionBody, approved, bay_adoptions, column, expect_conflict, hire, not_approved, race,
  rule_body, send_adoption, status_on_may, two_days, verdict, verdicts, with_server,
}

with scenarios

test "an officer adopts what the records support, and nothing else is saved" {
  with_server(() => {
    (olga, tom) = (set_up(passes_under_rule), hire("tom", :technician))
    expect_conflict(send_adoption(olga, approved), "fails_limits")
    expect send_adoption(olga, AdoptionBody { ..two_days, rule: none }).status() == 400
    expect send_adoption(olga, AdoptionBody { ..two_days, rule: "unknown" }).status() == 404
    expect send_adoption(tom, two_days).status() == 403
    expect send_adoption(olga, AdoptionBody { ..two_days, until: "2026-05-07" }).status() == 400
    expect_conflict(
      send_adoption(olga, AdoptionBody { ..two_days, starts: "2026-05-07" }),
      "fails_limits",
    )
    expect_conflict(
      send_adoption(olga, AdoptionBody { ..two_days, from: "2026-05-02" }),
      "fails_limits",
    )
    expect_conflict(
      send_adoption(olga, AdoptionBody { ..two_days, starts: "2026-05-09" }),
      "rainfall_missing",
    )
    expect tom.get(bay_adoptions).body == `{"adoptions":[]}`

    reply = send_adoption(olga, two_days)
    expect reply.status() == 201 and reply.is_time_near("at", 0s)
    expect reply.body
      == `{"number":1,"classification":"conditional","rule":"two-days",`
        + `"terms":{"rain_mm":25.00,"over_days":1,"close_days":2},"reason":"annual review",`
        + `"from":"2026-05-01","starts":"2026-05-08","until":"2026-05-31","by":"olga",`
        + "\"at\":{reply.json_at("at")}}"
    expect tom.get(bay_adoptions).json_at("adoptions") == "[{reply.body}]"
  })
}

test "a reading that's missing just before `from` stops only an adoption that starts near it" {
  with_server(() => {
    olga = set_up(passes_under_rule)
    form = AdoptionBody { ..two_days, from: "2026-04-29" }
    expect_conflict(
      send_adoption(olga, AdoptionBody { ..form, starts: "2026-04-29" }),
      "rainfall_missing",
    )
    expect send_adoption(olga, form).status() == 201
  })
}

test "an adoption can start once a gap is behind it, though a report still needs every reading" {
  with_server(() => {
    (olga, tom) = (set_up(Bay { ..adopted_with_gap, adoption: none }), hire("tom", :technician))
    expect_conflict(
      send_adoption(olga, AdoptionBody { ..two_days, starts: "2026-05-10" }),
      "rainfall_missing",
    )
    adopted = send_adoption(olga, AdoptionBody { ..two_days, starts: "2026-05-11" })
    expect adopted.status() == 201 and adopted.int_at("number") == 1
    expect verdict(status_on_may(tom, 11)) == "open"

    period = "from=2026-05-01&to=2026-05-14"
    report = tom.get("/areas/bay/classification?{period}")
    expect report.text_at("classification") == "not_approved"
    expect column(report, "rules", "rule") == ["two-days"]
    expect column(report, "rules", "outcome") == ["rainfall_missing"]
    expect_conflict(tom.get("/areas/bay/rules/two-days/trial?{period}"), "rainfall_missing")
  })
}

test "a bad form is refused" {
  with_server(() => {
    olga = set_up(passes_outright)
    for form in [
      AdoptionBody { ..approved, classification: "open" },
      AdoptionBody { ..approved, rule: "two-days" },
      AdoptionBody { ..not_approved, rule: "unknown" },
      AdoptionBody { ..approved, reason: " " },
      AdoptionBody { ..approved, reason: "\u{200e}" },
      AdoptionBody { ..approved, reason: "a".repeat(501) },
      AdoptionBody { ..not_approved, from: "2026-05-09" },
      AdoptionBody {
        ..not_approved,
        from: "1899-12-31",
        starts: "1900-01-01",
        until: "1900-01-01",
      },
      AdoptionBody { ..not_approved, until: "2126-05-02" },
      AdoptionBody { ..two_days, rule: "unknown", starts: "2099-01-01", until: "2099-01-01" },
    ] {
      expect send_adoption(olga, form).status() == 400
    }

    expect send_adoption(olga, not_approved, area: "cove").status() == 404
    expect olga.get("/areas/cove/adoptions").status() == 404
    expect olga.get(bay_adoptions).int_at("adoptions.size") == 0

    // This is 36,525 days.
    expect send_adoption(olga, AdoptionBody { ..approved, until: "2126-05-01" }).status() == 201
  })
}

// Each scene starts just after 09:00 UTC on March 1st, 2027.
test "an adoption can be for a single day, once that has begun anywhere" {
  with_server(() => {
    olga = set_up(unsampled)
    form = AdoptionBody {
      ..not_approved,
      from: "2027-03-02",
      starts: "2027-03-02",
      until: "2027-03-02",
    }

    expect send_adoption(olga, form).status() == 400
    wait(1h)
    expect send_adoption(olga, form).status() == 201
  })
}

test "a clean area can adopt any classification, and each area numbers its own" {
  with_server(() => {
    olga = set_up(passes_outright)
    expect olga.put("/areas/bay-2", `{"name":"Empty Bay"}`).status() == 201
    expect send_adoption(olga, approved, area: "bay-2").status() == 409
    expect send_adoption(olga, two_days, area: "bay-2").status() == 404
    expect send_adoption(olga, not_approved, area: "bay-2").int_at("number") == 1

    for at, form in [two_days, approved, not_approved] {
      reply = send_adoption(olga, form)
      expect reply.int_at("number") == at + 1
      expect reply.text_at("classification") == form.classification
      expect reply.contains(`"rule":null,"terms":null`) == (form.rule is none)
    }

    with_null = json.encode(approved).replace(`"reason"`, `"rule":null,"reason"`)
    expect olga.post(bay_adoptions, with_null).int_at("number") == 4
    expect olga.get("/areas/bay-2/adoptions").int_at("adoptions.size") == 1
  })
}

test "an adoption keeps its terms when its rule is changed or deleted, and outlasts a crash" {
  with_server(() => {
    olga = set_up(passes_under_rule)
    adopted = send_adoption(olga, two_days)
    expect olga.put("/areas/bay/rules/two-days", rule_body(100, 2)).status() == 200
    expect olga.get(bay_adoptions).json_at("adoptions.0") == adopted.body
    expect olga.delete("/areas/bay/rules/two-days").status() == 204

    kill()
    start([])
    expect olga.get(bay_adoptions).json_at("adoptions.0") == adopted.body
  })
}

test "an area lists its 1,000 adoptions in order, and one more gets 409" {
  set_time_limit(120s)
  with_server(() => {
    olga = set_up(unsampled)
    for number in 1..=1_000 {
      expect send_adoption(olga, not_approved).int_at("number") == number
    }

    refused = send_adoption(olga, not_approved)
    expect refused.status() == 409 and refused.contains("at most 1,000 adoptions")

    listed = json.decode<List<AdoptionView>>(olga.get(bay_adoptions).json_at("adoptions"))
    expect listed.map(each => each.number) == List.filled_by(1_000, at => at + 1)
  })
}

fn spill_from(day: Str) -> AdoptionBody { AdoptionBody { ..not_approved, from: day, starts: day } }

test "an old adoption doesn't undo a spill's not_approved, though one that starts with it does" {
  with_server(() => {
    (olga, tom) = (set_up(adopted_with_gap), hire("tom", :technician))
    expect send_adoption(olga, spill_from("2026-05-12")).int_at("number") == 2
    for form in [two_days, AdoptionBody { ..two_days, starts: "2026-05-11" }, approved] {
      expect_conflict(send_adoption(olga, form), "backdated")
    }

    expect send_adoption(olga, AdoptionBody { ..two_days, rule: none }).status() == 400
    expect send_adoption(olga, AdoptionBody { ..two_days, rule: "unknown" }).status() == 404
    expect verdicts(tom, [11, 13]) == ["open", "not_approved"]
    expect tom.get(bay_adoptions).int_at("adoptions.size") == 2

    lifted = send_adoption(olga, AdoptionBody { ..two_days, starts: "2026-05-12" })
    expect lifted.status() == 201 and lifted.int_at("number") == 3
    expect verdict(status_on_may(tom, 13)) == "open"
  })
}

test "a spill's not_approved can be backdated, even to before another" {
  with_server(() => {
    (olga, tom) = (set_up(adopted_with_gap), hire("tom", :technician))
    for day in ["2026-05-07", "2026-05-06"] {
      expect send_adoption(olga, spill_from(day)).status() == 201
    }

    expect verdicts(tom, [8, 13]) == ["not_approved", "not_approved"]
    expect [8, 13].map(day => status_on_may(tom, day).int_at("adoption.number")) == [3, 3]
  })
}

test "an old adoption doesn't undo a spill's not_approved that has lapsed, or been lifted" {
  with_server(() => {
    (olga, tom) = (set_up(adopted_with_gap), hire("tom", :technician))
    expect send_adoption(olga, AdoptionBody { ..spill_from("2026-05-12"), until: "2026-05-13" })
        .status()
      == 201
    expect verdict(status_on_may(tom, 14)) == "lapsed"
    expect_conflict(send_adoption(olga, two_days), "backdated")

    expect send_adoption(olga, AdoptionBody { ..two_days, starts: "2026-05-14" }).status() == 201
    expect_conflict(send_adoption(olga, two_days), "backdated")
    expect verdicts(tom, [13, 14]) == ["not_approved", "open"]
  })
}

test "when two officers adopt at once, both are kept, each under its own number" {
  with_server(() => {
    officers = [set_up(passes_under_rule), hire("otto", :officer)]
    expect race(i => send_adoption(officers[i], [two_days, not_approved][i])) == [201, 201]
    listed = officers[0].get(bay_adoptions)
    expect column(listed, "adoptions", "by").sorted() == ["olga", "otto"]
    expect listed.int_at("adoptions.0.number") == 1 and listed.int_at("adoptions.1.number") == 2
  })
}

test "when an old adoption is sent again as a spill is recorded, the area ends up closed" {
  with_server(() => {
    (olga, tom) = (set_up(adopted_with_gap), hire("tom", :technician))
    otto = hire("otto", :officer)
    statuses = race(i => if i == 0 {
      send_adoption(olga, spill_from("2026-05-12"))
    } else {
      send_adoption(otto, two_days)
    })

    status = status_on_may(tom, 13)
    expect verdict(status) == "not_approved"
    expect statuses == if status.int_at("adoption.number") == 2 { [201, 409] } else { [201, 201] }
  })
}

// This has little to set up, so that it's run in many orders.
test "when an approval races a later not_approved, it's never saved after that one" {
  with_server(() => {
    olga = set_up(passes_outright)
    spill = AdoptionBody { ..not_approved, starts: "2026-05-12" }
    statuses = race(i => send_adoption(olga, [approved, spill][i]))
    saved = column(olga.get(bay_adoptions), "adoptions", "classification")
    expect (statuses == [201, 201] and saved == ["approved", "not_approved"])
      or (statuses == [409, 201] and saved == ["not_approved"])
  })
}

test "when a rule is loosened as it's adopted, the terms that fail are never saved" {
  with_server(() => {
    (olga, otto) = (set_up(passes_under_rule), hire("otto", :officer))
    statuses = race(i => if i == 0 {
      send_adoption(olga, two_days)
    } else {
      otto.put("/areas/bay/rules/two-days", rule_body(100, 2))
    })

    listed = olga.get(bay_adoptions)
    is_adopted = listed.int_at("adoptions.size") == 1
    expect statuses == if is_adopted { [201, 200] } else { [409, 200] }
    if is_adopted {
      expect listed.json_at("adoptions.0.terms.rain_mm") == "25.00"
    }
  })
}

fn send_adoption_with_key(client: TestClient, i: Int) -> Reply {
  send_adoption(client.with_header("idempotency-key", "key-{i}"), AdoptionBody {
    ..two_days,
    reason: "reason {i}",
  })
}

test "whatever fails, an acknowledged adoption is kept and a retry doesn't save it twice" {
  with_server(() => {
    olga = set_up(passes_under_rule)
    replies = simulate(() => tasks.map_index(2, i => send_adoption_with_key(olga, i)))
    for reply in replies {
      if reply.end is :status(201) {
        expect olga.get(bay_adoptions).json_at("adoptions.{reply.int_at("number") - 1}")
          == reply.body
      }
    }

    expect tasks
      .map_index(2, i => send_adoption_with_key(olga, i))
      .all(reply => reply.status() == 201)
    expect column(olga.get(bay_adoptions), "adoptions", "reason").sorted()
      == ["reason 0", "reason 1"]
  })
}
