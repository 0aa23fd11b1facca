// Scenes of submitting, listing and voiding samples.
import tasks
import server/scenarios { Reply, TestClient, kill, start }
import ./bays { set_up, unsampled }
import ./helpers {
  hire, may, pier_samples, race, sample_body, send_sample, void_sample, with_server,
}

with scenarios

test "a result keeps its mark, even after a crash" {
  with_server(() => {
    _ = set_up(unsampled)
    tom = hire("tom", :technician)
    reply = send_sample(tom, "a", may(1), [5, 2, 0])
    expect reply.status() == 201 and reply.text_at("result.reported") == "49"
    expect send_sample(tom, "b", may(2), [0, 0, 0]).status() == 201
    expect send_sample(tom, "c", may(3), [5, 5, 5]).status() == 201

    kill()
    start([])
    expect tom.get("{pier_samples}/b").json_at("result")
      == `{"reported":"<1.8","mark":"below_range","per_100_ml":1.800000}`

    cursor = tom.get("{pier_samples}?limit=2").text_at("next")
    rest = tom.get("{pier_samples}?cursor={cursor}")
    expect rest.int_at("samples.size") == 1 and rest.text_at("samples.0.submitted_by") == "tom"
    expect rest.text_at("samples.0.result.reported") == ">1600"
  })
}

test "a sample is stored as it was sent, with who sent it" {
  with_server(() => {
    (olga, tom) = (set_up(unsampled), hire("tom", :technician))
    dilutions = `[{"ml":1.000000,"tubes":3,"positive":1},{"ml":10.000000,"tubes":5,"positive":4}]`
    body = `{"sample":"a","collected_on":"2026-05-01","dilutions":` + dilutions + "}"
    sent = tom.post(pier_samples, body)
    expect sent.json_at("dilutions") == dilutions and sent.text_at("collected_on") == "2026-05-01"
    expect sent.text_at("submitted_by") == "tom" and sent.is_time_near("submitted_at", 0s)
    expect olga.get("{pier_samples}/a").body == sent.body
    expect olga.get(pier_samples).json_at("samples") == "[{sent.body}]"
  })
}

test "a test may have 10 dilutions of 100 tubes of 1,000 mL, and no more" {
  with_server(() => {
    olga = set_up(unsampled)
    for (count, tubes, ml, status) in [
      (11, 100, "1000", 400),
      (10, 101, "1000", 400),
      (10, 100, "1000.000001", 400),
      (10, 100, "1000", 201),
    ] {
      dilutions = List.filled(count, "\{\"ml\":{ml},\"tubes\":{tubes},\"positive\":1}").join(",")
      body = `{"sample":"a","collected_on":"2026-05-01","dilutions":[` + dilutions + "]}"
      expect olga.post(pier_samples, body).status() == status
    }
  })
}

test "an impossible sample is refused" {
  with_server(() => {
    olga = set_up(unsampled)
    body = sample_body("a", "2026-05-01", [5, 2, 0])
    mistakes = [
      (`"positive":2`, `"positive":6`),
      (`"positive":2`, `"positive":-1`),
      (`"tubes":5`, `"tubes":0`),
      ("0.100000", "0"),
      ("0.100000", "0.1000001"),
      ("2026-05-01", "2026-02-30"),
      ("2026-05-01", "2027-03-02"),  // It's 09:00 UTC the day before.
    ]

    for (right, wrong) in mistakes {
      expect olga.post(pier_samples, body.replace(right, wrong)).status() == 400
    }

    expect olga.post("/areas/bay/stations/reef/samples", body).status() == 404
    expect olga.get(pier_samples).int_at("samples.size") == 0
    expect olga.post(pier_samples, body.replace("2026-05-01", "2027-03-01")).status() == 201
  })
}

test "when two technicians submit the same sample at once, it's counted once" {
  with_server(() => {
    olga = set_up(unsampled)
    technicians = [hire("tom", :technician), hire("tess", :technician)]
    statuses = race(i => send_sample(technicians[i], "a", may(1), [1, 0, 0]))
    expect statuses.sorted() == [201, 409]
    expect olga.get(pier_samples).int_at("samples.size") == 1
  })
}

fn send_sample_with_key(client: TestClient, i: Int) -> Reply {
  send_sample(client.with_header("idempotency-key", "key-{i}"), "s{i}", may(1), [1, 0, 0])
}

// Each run has a different fault: a crash, a power loss, a full disk or a failed sync.
test "whatever fails, an acknowledged sample is kept and a retry doesn't save it twice" {
  with_server(() => {
    olga = set_up(unsampled)
    replies = simulate(() => tasks.map_index(3, i => send_sample_with_key(olga, i)))
    for i, reply in replies {
      if reply.end is :status(201) { expect olga.get("{pier_samples}/s{i}").status() == 200 }
    }

    expect tasks
      .map_index(3, i => send_sample_with_key(olga, i))
      .all(reply => reply.status() == 201)
    expect olga.get(pier_samples).int_at("samples.size") == 3
  })
}

test "an officer voids a sample once, and it stays on record" {
  with_server(() => {
    (olga, tom) = (set_up(unsampled), hire("tom", :technician))
    expect send_sample(tom, "a", may(1), [5, 2, 0]).status() == 201
    expect void_sample(tom, "a", "thawed").status() == 403
    expect void_sample(olga, "a", " ").status() == 400
    expect void_sample(olga, "a", "thawed").text_at("voided.by") == "olga"
    expect void_sample(olga, "a", "late").status() == 409
    expect olga.delete("/areas/bay/stations/pier").status() == 409
    expect send_sample(tom, "a", may(1), [0, 0, 0]).status() == 409
    expect tom.get("{pier_samples}/a").text_at("voided.reason") == "thawed"
  })
}

test "a sample can't be voided with a reason that nobody could read" {
  with_server(() => {
    olga = set_up(unsampled)
    expect send_sample(olga, "a", may(1), [5, 5, 5]).status() == 201
    for reason in ["\u{0}", "\u{200e}", "\u{3164} \u{ad}", "\u{1b}[8mthawed"] {
      expect void_sample(olga, "a", reason).status() == 400
    }

    // Line breaks and tabs are fine, and so is a joiner inside a word.
    reply = void_sample(olga, "a", "dégelé:\r\n\t12\u{a0}°C, یخ\u{200c}زده")
    expect reply.status() == 200
  })
}

test "when two officers void a sample at once, it keeps the reason that was accepted" {
  with_server(() => {
    officers = [set_up(unsampled), hire("otto", :officer)]
    expect send_sample(officers[0], "a", may(1), [1, 0, 0]).status() == 201
    statuses = race(i => void_sample(officers[i], "a", "reason {i}"))
    expect statuses.sorted() == [200, 409]
    kept = officers[0].get("{pier_samples}/a").text_at("voided.reason")
    expect kept == if statuses[0] == 200 { "reason 0" } else { "reason 1" }
  })
}
