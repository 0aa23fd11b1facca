// Scenes of storing closure rules.
import server/scenarios
import ./bays { set_up, unsampled }
import ./helpers { rule_body, with_server }

with scenarios

test "an officer stores, replaces and removes a closure rule" {
  with_server(() => {
    olga = set_up(unsampled)
    expect olga.put("/areas/bay/rules/storm", rule_body(0, 7)).status() == 400
    expect olga.put("/areas/bay/rules/storm", rule_body(25, 0)).status() == 400
    expect olga.put("/areas/cove/rules/storm", rule_body(25, 7)).status() == 404
    expect olga.put("/areas/bay/rules/storm", rule_body(25, 7)).status() == 201
    expect olga.put("/areas/bay/rules/storm", rule_body(25, 5)).status() == 200
    expect olga.get("/areas/bay/rules").int_at("rules.0.terms.close_days") == 5
    expect olga.delete("/areas/bay/rules/storm").status() == 204
    expect olga.delete("/areas/bay/rules/storm").status() == 404
  })
}

test "a write over a quota gets 409, and a full area's rules can still be replaced" {
  with_server(() => {
    olga = set_up(unsampled)
    for i in 0..50 {
      expect olga.put("/areas/bay/rules/r{i}", rule_body(25, 7)).status() == 201
    }

    refused = olga.put("/areas/bay/rules/one-more", rule_body(25, 7))
    expect refused.status() == 409 and refused.contains("at most 50 closure rules")
    expect olga.put("/areas/bay/rules/r0", rule_body(25, 5)).status() == 200
    expect olga.get("/areas/bay/rules").int_at("rules.size") == 50
  })
}
