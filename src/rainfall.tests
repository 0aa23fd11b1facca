// Scenes of recording, raising, correcting and withdrawing readings. Dates are in 2026.
import random
import server/scenarios { TestClient, kill, start, wait }
import ./bays { adopted_with_gap, only_the_ninth, set_up, unsampled }
import ./helpers {
  Mm, expect_conflict, expect_gaps, hire, may, race, send_rain, status_on_may, verdict, verdicts,
  with_server, with_server_at,
}

with scenarios

const bay_rain = "/areas/bay/rainfall"

fn recorded(client: TestClient, from: Int, to: Int) -> List<Mm?> {
  json.decode<List<Mm?>>(client.get("{bay_rain}?from={may(from)}&to={may(to)}").json_at("mm"))
}

test "a day without a reading isn't a dry one, and only an officer corrects a reading" {
  with_server(() => {
    (olga, tom) = (set_up(unsampled), hire("tom", :technician))
    week = "{bay_rain}?from=2026-04-29&to=2026-05-03"
    expect send_rain(tom, "2026-04-30", [0, 12.5]).status() == 204
    expect send_rain(tom, may(1), [12.5, 3]).status() == 204
    expect send_rain(tom, "2026-04-29", [1, 40]).status() == 403
    expect tom.get(week).json_at("mm") == "[null,0.00,12.50,3.00,null]"
    expect send_rain(olga, "2026-04-29", [1, 40], correct: true).status() == 204
    expect tom.get(week).json_at("mm") == "[1.00,40.00,12.50,3.00,null]"
  })
}

// `send_rain` always writes two places, so this has JSON of its own.
test "a reading may be written with fewer than two places" {
  with_server(() => {
    olga = set_up(unsampled)
    expect olga.post(bay_rain, `{"from":"2026-05-01","mm":[0,12.5,3,null]}`).status() == 204
    expect recorded(olga, 1, 4) == [0, 12.5, 3, none]
  })
}

test "impossible rainfall and periods are refused" {
  with_server(() => {
    olga = set_up(unsampled)
    expect send_rain(olga, may(1), [-1]).status() == 400
    expect send_rain(olga, may(1), []).status() == 400
    expect send_rain(olga, "0226-05-01", [1]).status() == 400
    expect send_rain(olga, "2027-03-01", [1, 1]).status() == 400
    expect send_rain(olga, "9999-12-31", [1, 1]).status() == 400

    for query in ["", "from=2026-05-02&to=2026-05-01", "from=2026-05-01&to=9999-12-31"] {
      expect olga.get("{bay_rain}?{query}").status() == 400
    }

    expect olga.get("{bay_rain}?from=2027-03-01&to=2027-03-01").json_at("mm") == "[null]"
  })
}

test "a request may record 3,660 days from 1900 on, and a period may have 36,525" {
  with_server(() => {
    olga = set_up(unsampled)
    expect send_rain(olga, "1899-12-31", [0]).status() == 400
    expect send_rain(olga, "1900-01-01", List.filled(3_661, some(Mm(0)))).status() == 400
    expect send_rain(olga, "1900-01-01", List.filled(3_660, some(Mm(0)))).status() == 204
    expect olga.get("{bay_rain}?from=1900-01-01&to=2000-01-01").int_at("mm.size") == 36_525
    expect olga.get("{bay_rain}?from=1900-01-01&to=2000-01-02").status() == 400
  })
}

test "when two technicians record the same day at once, one of their requests is saved whole" {
  with_server(() => {
    olga = set_up(unsampled)
    technicians = [hire("tom", :technician), hire("tess", :technician)]
    depths: List<Mm?> = [1, 2]
    statuses = race(i => send_rain(technicians[i], may(1 + i), [depths[i], depths[i]]))
    expect statuses.sorted() == [204, 403]
    expect olga.get("{bay_rain}?from=2026-05-01&to=2026-05-03").json_at("mm")
      == if statuses[0] == 204 { "[1.00,1.00,null]" } else { "[null,2.00,2.00]" }
  })
}

test "an old sheet replaces a recorded storm only if an officer asks for a correction" {
  with_server(() => {
    (olga, tom) = (set_up(adopted_with_gap), hire("tom", :technician))
    expect send_rain(tom, may(15), [40]).status() == 204
    for refused in [
      send_rain(olga, may(14), [0, 0, 0]),
      send_rain(olga, may(14), [0, 0, 0], correct: false),
    ] {
      expect_conflict(refused, "recorded")
      expect refused.text_at("message").starts_with("2026-05-15 already has a reading of 40.00 mm")
    }

    expect send_rain(tom, may(14), [0, 0, 0], correct: true).status() == 403
    expect verdict(status_on_may(tom, 15)) == "closed_after_rain"
    expect recorded(tom, 14, 16) == [0, 40, none]

    expect send_rain(olga, may(14), [0, 40]).status() == 204
    expect send_rain(olga, may(14), [0, 0, 0], correct: true).status() == 204
    expect verdicts(tom, [15, 16]) == ["open", "open"]
  })
}

test "an upload is refused for its earliest bad day, and none of it is saved" {
  with_server(() => {
    (olga, tom) = (set_up(adopted_with_gap), hire("tom", :technician))
    into_the_future = List.filled(3_660, some(Mm(5)))
    expect send_rain(tom, may(14), into_the_future).status() == 403
    expect_conflict(send_rain(olga, may(14), into_the_future), "recorded")
    expect send_rain(olga, may(14), into_the_future, correct: true).status() == 400
    expect olga.post(bay_rain, `{"from":"2026-05-15","mm":[0],"correct":null}`).status() == 400
    expect recorded(tom, 14, 15) == [0, none]
  })
}

test "a refused correction says which reading is in the way" {
  with_server(() => {
    (olga, tom) = (set_up(adopted_with_gap), hire("tom", :technician))
    for (day, mm, message) in [
      ("2025-12-31", Mm(0.01), "2025-12-31 already has a reading of 0.01 mm"),
      ("2026-01-05", Mm(10_000), "2026-01-05 already has a reading of 10000.00 mm"),
    ] {
      expect send_rain(olga, day, [mm]).status() == 204
      refused = send_rain(olga, day, [1])
      expect refused.status() == 409 and refused.text_at("message").starts_with(message)
    }

    forbidden = send_rain(tom, may(2), [0, 0])
    expect forbidden.status() == 403 and forbidden.text_at("error") == "recorded"
    expect forbidden.text_at("message").starts_with("mm[1]")
  })
}

test "a technician records an afternoon storm, until its day has ended everywhere" {
  with_server_at("2026-05-15T14:00:00Z", () => {
    (olga, tom) = (set_up(adopted_with_gap), hire("tom", :technician))
    expect send_rain(tom, may(15), [0]).status() == 204
      and verdict(status_on_may(tom, 15)) == "open"

    wait(6h)
    expect send_rain(tom, may(15), [40]).status() == 204
    status = status_on_may(tom, 15)
    expect verdict(status) == "closed_after_rain"
    expect status.text_at("earliest_reopening") == "2026-05-17"
    expect send_rain(tom, may(15), [30]).status() == 403
    expect_conflict(send_rain(olga, may(15), [30]), "recorded")

    wait(15h + 59m)  // It's now 11:59 on the 16th.
    expect send_rain(tom, may(15), [45]).status() == 204

    wait(1m)
    expect send_rain(tom, may(15), [50]).status() == 403
    expect_conflict(send_rain(olga, may(15), [50]), "recorded")
    expect recorded(tom, 15, 15) == [45]
    expect send_rain(olga, may(15), [50], correct: true).status() == 204
  })
}

test "when two members raise a reading at once, the higher one is kept" {
  with_server_at("2026-05-15T14:00:00Z", () => {
    (olga, tom) = (set_up(unsampled), hire("tom", :technician))
    expect send_rain(tom, may(15), [0]).status() == 204
    statuses = race(i => if i == 0 {
      send_rain(tom, may(15), [40])
    } else {
      send_rain(olga, may(14), [1, 10])
    })

    kept = recorded(tom, 14, 15)
    expect kept[1] == 40 and statuses == if kept[0] is none { [204, 409] } else { [204, 204] }
  })
}

test "an officer withdraws a reading, and it's as if it had never been recorded" {
  with_server(() => {
    (olga, tom) = (set_up(adopted_with_gap), hire("tom", :technician))
    period = "from=2026-05-01&to=2026-05-14"
    report = tom.get("/areas/bay/classification?{period}")
    expect send_rain(tom, may(9), [0]).status() == 204 and verdict(status_on_may(tom, 9)) == "open"
    for correct in [false, true] {
      expect send_rain(tom, may(9), [none], correct).status() == 403
    }

    expect_conflict(send_rain(olga, may(9), [none]), "recorded")
    expect send_rain(olga, may(9), [none], correct: true).status() == 204

    kill()
    start([])
    expect recorded(tom, 8, 10) == [0, none, 0]
    expect verdicts(tom, [9, 10, 11]) == ["rainfall_missing", "rainfall_missing", "open"]
    expect_gaps(tom, [9, 10, 11], only_the_ninth)
    expect_conflict(tom.get("/areas/bay/rules/two-days/trial?{period}"), "rainfall_missing")
    expect tom.get("/areas/bay/classification?{period}").body == report.body

    expect send_rain(tom, may(9), [30]).status() == 204
    expect verdict(status_on_may(tom, 10)) == "closed_after_rain"
  })
}

test "a withdrawn storm no longer excuses a dirty sample" {
  with_server(() => {
    (olga, tom) = (set_up(adopted_with_gap), hire("tom", :technician))
    expect send_rain(olga, may(3), [none], correct: true).status() == 204
    status = status_on_may(tom, 8)
    expect verdict(status) == "fails_limits" and status.int_at("stations.0.counted") == 4
    expect status.json_at("stations.0.failures") == `["too_many_high"]`
    expect_gaps(tom, [8], `[{"from":"2026-05-03","to":"2026-05-03"}]`)
  })
}

test "anyone can send a null for a day that has begun and has no reading" {
  with_server(() => {
    _ = set_up(adopted_with_gap)
    tom = hire("tom", :technician)
    expect send_rain(tom, may(15), [0, none, 0]).status() == 204
    expect verdicts(tom, [15, 16, 17]) == ["open", "rainfall_missing", "rainfall_missing"]
    expect_gaps(
      tom,
      [16, 17],
      `[{"from":"2026-05-09","to":"2026-05-09"},{"from":"2026-05-16","to":"2026-05-16"}]`,
    )

    expect send_rain(tom, "2099-01-01", [none]).status() == 400
  })
}

data Upload { by_officer: Bool, from: Int, mm: List<Mm?>, correct: Bool }

// With so few days and depths, uploads often meet on a day, and often agree about it.
fn random_upload(edit rng: random.Rng, today: Int) -> Upload {
  depths: List<Mm?> = [none, 0, 0, 0.01, 40]
  Upload {
    by_officer: rng.below(2) == 0,
    from: today - rng.below(3),
    mm: List.filled_by(1 + rng.below(3), _ => depths[rng.below(depths.size)]),
    correct: rng.below(2) == 0,
  }
}

// A plain model of an area's rain, by the day of May.
data Diary { rain: Map<Int, Mm> = Map() }

// Returns the status that the upload should get. `now` is a day and an hour, in UTC.
fn Diary.enter(edit self, upload: Upload, now: (Int, Int)) -> Int {
  var rain = copy @rain
  for offset, mm in upload.mm {
    day = upload.from + offset
    if now < (day - 1, 10) { return 400 }
    if rain.get(day) is some(earlier) {
      is_correction = match mm {
        none => true
        some(depth) => depth < earlier or (depth > earlier and now >= (day + 1, 12))
      }

      if is_correction and not upload.by_officer { return 403 }
      if is_correction and not upload.correct { return 409 }
    }

    if mm is some(depth) { rain[day] = depth } else { _ = rain.swap_remove(day) }
  }

  @rain = rain
  204
}

test "whoever sends readings, and whenever, just the right ones are saved" {
  set_time_limit(120s)
  seed = each(0..4)
  with_server_at("2026-05-11T00:00:00Z", () => {
    (olga, tom) = (set_up(unsampled), hire("tom", :technician))
    var rng = random.new(u64(seed)), diary = Diary {}, statuses = Set<Int>()
    for today in 11..=16 {
      for hour in 0..24 {
        for _ in 0..3 {
          upload = random_upload(edit rng, today)
          sender = if upload.by_officer { olga } else { tom }
          expected = diary.enter(upload, (today, hour))
          expect send_rain(sender, may(upload.from), upload.mm, upload.correct).status() == expected
          expect recorded(tom, 1, 20) == List.filled_by(20, at => diary.rain.get(at + 1))
          statuses.add(expected)
        }

        wait(1h, jumps: 1)
      }
    }

    expect statuses.size == 4
  })
}
