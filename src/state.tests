// These tests break each rule in `State.rules` on purpose. The routes never do, so nothing else
// would notice if a rule were weakened or removed.

// Returns whether the rules let this role make this edit, starting from a State that has one area.
fn is_allowed(role: Role, make_edit: fn(edit State)) -> Bool {
  var before = State {}
  before.areas.put("bay", Area { name: "Oyster Bay" })
  var after = copy before, tx = saved_state.fake_tx("ann", Moment.epoch(), role.rank)
  make_edit(edit after)
  saved_state.run_rules(before, after, edit tx)
  tx.broken_rule is none
}

test is_code {
  "bay-2.north_a" => true
  ""              => false
  "Bay"           => false
  "a b"           => false
  "a/b"           => false
  ".."            => false
}

test "only an officer can change an area" {
  role = each(Role.all)
  code = each("bay", "cove")
  is_saved = is_allowed(role, state => state.areas.put(code, Area { name: "Cove" }))
  expect is_saved == (role != :technician)
}

test "there are at most 10,000 areas" {
  area = Area { name: "Cove" }
  expect is_allowed(:officer, state => for i in 1..10_000 { state.areas.put("{i}", area) })
  expect not is_allowed(:officer, state => for i in 1..10_001 { state.areas.put("{i}", area) })
}
