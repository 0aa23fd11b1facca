// Scenes of changing a recorded reading. Dates are in 2026.
import server/scenarios { Reply, TestClient }
import ./adoptions { expect_conflict }
import ./main { bay_rain, with_server }
import ./status { on_may, set_up_adopted_bay_with_gap, verdict, verdicts }

with scenarios

data Sheet is Json { from: Text, mm: List<Depth?>, correct: Bool? }

fn may(day: Int) -> Text { "2026-05-{day.zero_pad(2)}" }

// Sends the readings from that day of May on.
fn send(client: TestClient, day: Int, mm: List<Depth?>, correct: Bool? = none) -> Reply {
  client.post(bay_rain, json.encode(Sheet { from: may(day), mm, correct }))
}

fn recorded(client: TestClient, from: Int, to: Int) -> List<Depth?> {
  json.decode<RainfallView>(client.get("{bay_rain}?from={may(from)}&to={may(to)}").body).mm
}

test "an old sheet replaces a recorded storm only if an officer asks for a correction" {
  with_server(() => {
    (olga, tom) = set_up_adopted_bay_with_gap()
    expect send(tom, 15, [40]).status() == 204
    for refused in [send(olga, 14, [0, 0, 0]), send(olga, 14, [0, 0, 0], correct: false)] {
      expect_conflict(refused, "recorded")
      expect refused.text_at("message").starts_with("2026-05-15 already has a reading of 40.00 mm")
    }

    expect send(tom, 14, [0, 0, 0], correct: true).status() == 403
    expect verdict(on_may(tom, 15)) == "closed_after_rain"
    expect recorded(tom, 14, 16) == [0, 40, none]

    expect send(olga, 14, [0, 40]).status() == 204
    expect send(olga, 14, [0, 0, 0], correct: true).status() == 204
    expect verdicts(tom, [15, 16]) == ["open", "open"]
  })
}
