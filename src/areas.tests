// Scenes of entering areas and stations, and of removing or retiring a station.
import server/scenarios { anonymous, kill, start }
import ./bays { add_mistyped_station, set_up, unsampled }
import ./helpers {
  hire, may, pier_samples, race, retire, send_sample, usual_limits, void_sample, with_server,
}

with scenarios

test "an area is created once, and outlasts a crash" {
  with_server(() => {
    olga = hire("olga", :officer)
    expect anonymous().put("/areas/bay", `{"name":"Oyster Bay"}`).status() == 401
    expect olga.put("/areas/bay", `{"name":" "}`).status() == 400
    expect olga.put("/areas/bay", `{"name":"\u200e"}`).status() == 400
    expect olga.put("/areas/bay", `{"name":"Oyster Bay"}`).status() == 201

    kill()
    start([])
    expect olga.put("/areas/bay", `{"name":"Mussel Bay"}`).status() == 200
    expect olga.get("/areas").body == `{"areas":[{"area":"bay","name":"Mussel Bay"}]}`
  })
}

test "an officer stores, replaces and removes a station's limits" {
  with_server(() => {
    olga = set_up(unsampled)
    expect olga.put("/areas/cove/stations/pier", usual_limits).status() == 404
    expect olga.get("/areas/cove/stations").status() == 404
    expect olga.put("/areas/bay/stations/pier", usual_limits.replace(":3,", ":30,")).status() == 200
    expect olga.get("/areas/bay/stations").int_at("stations.0.limits.min_samples") == 30
    expect olga.delete("/areas/bay/stations/pier").status() == 204
    expect olga.get("/areas/bay/stations").int_at("stations.size") == 0
  })
}

test "limits that are missing or out of range are refused" {
  with_server(() => {
    olga = set_up(unsampled)
    mistakes = [
      (":3,", ":0,"),
      (":14", ":0"),
      (":43", ":-1"),
      (":10", ":100.01"),
      (`"high_above":43,`, ""),
    ]
    for (right, wrong) in mistakes {
      expect olga.put("/areas/bay/stations/pier", usual_limits.replace(right, wrong)).status()
        == 400
    }
  })
}

test "when a station is removed as its first sample arrives, just one of those happens" {
  with_server(() => {
    (olga, tom) = (set_up(unsampled), hire("tom", :technician))
    statuses = race(i => if i == 0 {
      olga.delete("/areas/bay/stations/pier")
    } else {
      send_sample(tom, "a", may(1), [5, 5, 5])
    })

    is_kept = olga.get("{pier_samples}/a").status() == 200
    expect statuses == if is_kept { [409, 201] } else { [204, 404] }
    expect olga.get("/areas/bay/stations").int_at("stations.size") == if is_kept { 1 } else { 0 }
  })
}

test "an officer retires a station once, and that outlasts new limits and a crash" {
  with_server(() => {
    (olga, tom) = (set_up(unsampled), hire("tom", :technician))
    add_mistyped_station(olga)
    expect retire(tom, "peir", "typing mistake").status() == 403
    for reason in [" ", "", "\u{200e}", "\u{1b}[8mmistake", "a".repeat(501)] {
      expect retire(olga, "peir", reason).status() == 400
    }

    expect retire(olga, "reef", "typing mistake").status() == 404
    expect not tom.get("/areas/bay/stations").contains("retired")

    reply = retire(olga, "peir", "typing mistake")
    expect reply.status() == 200 and reply.text_at("retired.reason") == "typing mistake"
    expect reply.text_at("retired.by") == "olga" and reply.is_time_near("retired.at", 0s)
    expect tom.get("/areas/bay/stations").json_at("stations.0") == reply.body
    expect retire(olga, "peir", "second thoughts").status() == 409

    changed = olga.put("/areas/bay/stations/peir", usual_limits.replace(":3,", ":30,"))
    expect changed.status() == 200 and changed.json_at("retired") == reply.json_at("retired")

    kill()
    start([])
    listed = tom.get("/areas/bay/stations")
    expect listed.int_at("stations.0.limits.min_samples") == 30
    expect listed.json_at("stations.0.retired") == reply.json_at("retired")
    expect not listed.json_at("stations.1").contains("retired")
  })
}

test "a retired station takes samples, has them voided and is removed like any other" {
  with_server(() => {
    (olga, tom) = (set_up(unsampled), hire("tom", :technician))
    expect retire(olga, "pier", "unsafe").status() == 200
    expect olga.delete("/areas/bay/stations/pier").status() == 204
    expect olga.put("/areas/bay/stations/pier", usual_limits).status() == 201

    expect retire(olga, "pier", "demolished").status() == 200
    expect send_sample(tom, "a", may(1), [5, 2, 0]).status() == 201
    expect void_sample(olga, "a", "thawed").status() == 200
    expect olga.delete("/areas/bay/stations/pier").status() == 409
  })
}

test "when two officers retire a station at once, it keeps the reason that was accepted" {
  with_server(() => {
    officers = [set_up(unsampled), hire("otto", :officer)]
    statuses = race(i => retire(officers[i], "pier", "reason {i}"))
    expect statuses.sorted() == [200, 409]
    kept = officers[0].get("/areas/bay/stations").text_at("stations.0.retired.reason")
    expect kept == if statuses[0] == 200 { "reason 0" } else { "reason 1" }
  })
}

test "when a station is retired as its limits are set, both are kept" {
  with_server(() => {
    (olga, otto) = (set_up(unsampled), hire("otto", :officer))
    statuses = race(i => if i == 0 {
      retire(olga, "pier", "unsafe")
    } else {
      otto.put("/areas/bay/stations/pier", usual_limits.replace(":3,", ":30,"))
    })

    listed = olga.get("/areas/bay/stations")
    expect statuses == [200, 200] and listed.text_at("stations.0.retired.reason") == "unsafe"
    expect listed.int_at("stations.0.limits.min_samples") == 30
  })
}
