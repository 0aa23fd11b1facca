// Scenes of changing a recorded reading. Dates are in 2026.
import server/scenarios { Reply, TestClient, move_clock, wait }
import ./adoptions { expect_conflict }
import ./main { bay_rain, hire, race, set_up_bay, with_server }
import ./status { on_may, set_up_adopted_bay_with_gap, verdict, verdicts }

with scenarios

data Sheet is Json { from: Text, mm: List<Depth?>, correct: Bool? }

fn may(day: Int) -> Text { "2026-05-{day.zero_pad(2)}" }

// Sends the readings from that day of May on.
fn send(client: TestClient, day: Int, mm: List<Depth?>, correct: Bool? = none) -> Reply {
  client.post(bay_rain, json.encode(Sheet { from: may(day), mm, correct }))
}

fn recorded(client: TestClient, from: Int, to: Int) -> List<Depth?> {
  json.decode<RainfallView>(client.get("{bay_rain}?from={may(from)}&to={may(to)}").body).mm
}

test "an old sheet replaces a recorded storm only if an officer asks for a correction" {
  with_server(() => {
    (olga, tom) = set_up_adopted_bay_with_gap()
    expect send(tom, 15, [40]).status() == 204
    for refused in [send(olga, 14, [0, 0, 0]), send(olga, 14, [0, 0, 0], correct: false)] {
      expect_conflict(refused, "recorded")
      expect refused.text_at("message").starts_with("2026-05-15 already has a reading of 40.00 mm")
    }

    expect send(tom, 14, [0, 0, 0], correct: true).status() == 403
    expect verdict(on_may(tom, 15)) == "closed_after_rain"
    expect recorded(tom, 14, 16) == [0, 40, none]

    expect send(olga, 14, [0, 40]).status() == 204
    expect send(olga, 14, [0, 0, 0], correct: true).status() == 204
    expect verdicts(tom, [15, 16]) == ["open", "open"]
  })
}

// Runs a scene that starts at this time.
fn with_server_at(start: Str, scene: fn()) {
  with_server(() => {
    move_clock((time.parse(start) else panic("that's a time")) - Clock.now())
    scene()
  })
}

test "a technician records an afternoon storm, until its day has ended everywhere" {
  with_server_at("2026-05-15T14:00:00Z", () => {
    (olga, tom) = set_up_adopted_bay_with_gap()
    expect send(tom, 15, [0]).status() == 204 and verdict(on_may(tom, 15)) == "open"

    wait(6h)
    expect send(tom, 15, [40]).status() == 204
    status = on_may(tom, 15)
    expect verdict(status) == "closed_after_rain"
    expect status.text_at("earliest_reopening") == "2026-05-17"
    expect send(tom, 15, [30]).status() == 403
    expect_conflict(send(olga, 15, [30]), "recorded")

    wait(15h + 59m)  // It's now 11:59 on the 16th.
    expect send(tom, 15, [45]).status() == 204

    wait(1m)
    expect send(tom, 15, [50]).status() == 403
    expect_conflict(send(olga, 15, [50]), "recorded")
    expect recorded(tom, 15, 15) == [45]
    expect send(olga, 15, [50], correct: true).status() == 204
  })
}

test "when two members raise a reading at once, the higher one is kept" {
  with_server_at("2026-05-15T14:00:00Z", () => {
    (olga, tom) = (set_up_bay(), hire("tom", :technician))
    expect send(tom, 15, [0]).status() == 204
    statuses = race(i => if i == 0 { send(tom, 15, [40]) } else { send(olga, 14, [1, 10]) })
    kept = recorded(tom, 14, 15)
    expect kept[1] == 40 and statuses == if kept[0] is none { [204, 409] } else { [204, 204] }
  })
}
