// These tests break each rule in `State.rules` on purpose. The routes never do, so nothing else
// would notice if a rule were weakened or removed.
import ./grades { AdoptedRule }

const station = Station {
  limits: Limits { min_samples: 3, max_geometric_mean: 14, high_above: 43, max_high_percent: 10 },
}

const sample = Sample {
  collected_on: Date { year: 2026, month: 5, day: 1 },
  dilutions: [mpn.Dilution { ml: 10, tubes: 10, positive: 5 }],
  estimate: Estimate { mark: :in_range, density: 6.9 },
  submitted_by: "tom",
  submitted_at: Moment.epoch(),
}

fn voided(reason: Justification) -> Sample {
  Sample { ..sample, voided: Voiding { reason, by: "olga", at: Moment.epoch() } }
}

fn retired(reason: Justification) -> Station {
  Station { ..station, retired: Retirement { reason, by: "olga", at: Moment.epoch() } }
}

const rule = Rule { rain_mm: 25, over_days: 1, close_days: 7 }

const adoption = Adoption {
  standing: :conditional(AdoptedRule { code: "storm", terms: rule }),
  reason: "annual review",
  from: Date { year: 2026, month: 5, day: 1 },
  starts: Date { year: 2026, month: 5, day: 8 },
  until: Date { year: 2026, month: 5, day: 31 },
  by: "olga",
  at: Moment.epoch(),
}

// Returns the message of the rule that refuses this role's edit, or its name if it has none. The
// edit starts from a State with two areas, each of which has rows in every table.
fn refusal_at(now: Moment, role: Role, make_edit: fn(edit State)) -> Text? {
  var before = State {}
  for area in ["bay", "bay-2"] {
    before.areas.put(area, Area { name: "Oyster Bay" })
    before.stations.put((area, "pier"), station)
    before.stations.put((area, "creek"), retired("silted up"))
    before.samples.put((area, "pier", "good"), sample)
    before.samples.put((area, "pier", "void"), voided("thawed"))
    before.rainfall.put((area, sample.collected_on), 12)
    before.closure_rules.put((area, "storm"), rule)
    before.adoptions.put((area, 1), adoption)
  }

  before.adoptions.put(("bay-2", 2), Adoption { ..adoption, standing: :not_approved })

  var after = copy before, tx = saved_state.fake_tx("ann", now, role.rank)
  make_edit(edit after)
  saved_state.run_rules(before, after, edit tx)
  tx.broken_rule.map(broken => "{broken.text()}")
}

// The same, long after the days that those rows are about.
fn refusal(role: Role, make_edit: fn(edit State)) -> Text? {
  refusal_at(Date { year: 2027, month: 1, day: 1 }.start_of_day(), role, make_edit)
}

fn is_allowed(role: Role, make_edit: fn(edit State)) -> Bool { refusal(role, make_edit) is none }

test "only an officer can change an area" {
  role = each(Role.all)
  code = each("bay", "cove")
  is_saved = is_allowed(role, state => state.areas.put(code, Area { name: "Cove" }))
  expect is_saved == (role != :technician)
}

test "only an officer can change a station" {
  role = each(Role.all)
  is_officer = role != :technician
  lax = Station { limits: Limits { ..station.limits, min_samples: 1 } }
  expect is_allowed(role, state => state.stations.put(("bay", "pier"), lax)) == is_officer
  expect is_allowed(role, state => state.stations.put(("bay", "reef"), station)) == is_officer
}

test "only an officer can retire a station" {
  role = each(Role.all)
  is_saved = is_allowed(role, state => state.stations.put(("bay", "pier"), retired("unsafe")))
  expect is_saved == (role != :technician)
}

test "nobody can undo or reword a retirement, though the station can be changed or removed" {
  for changed in [station, retired("unsafe")] {
    expect refusal(:admin, state => state.stations.put(("bay", "creek"), changed))
      == "a station's retirement never changes"
  }

  lax = Station { ..retired("silted up"), limits: Limits { ..station.limits, min_samples: 1 } }
  expect is_allowed(:officer, state => state.stations.put(("bay", "creek"), lax))
  expect is_allowed(:officer, state => state.stations.remove(("bay", "creek")))
}

test "only an officer can add a closure rule, and an area has at most 50" {
  (role, count) = (each(Role.all), each(50, 51))
  is_saved =
    is_allowed(role, state => for i in 1..count { state.closure_rules.put(("bay", "{i}"), rule) })
  expect is_saved == (role != :technician and count == 50)
}

test "only an officer can replace or remove a closure rule" {
  role = each(Role.all)
  is_officer = role != :technician
  lax = Rule { ..rule, close_days: 1 }
  expect is_allowed(role, state => state.closure_rules.put(("bay", "storm"), lax)) == is_officer
  expect is_allowed(role, state => state.closure_rules.remove(("bay", "storm"))) == is_officer
}

test "only an officer can void a sample" {
  role = each(Role.all)
  is_saved = is_allowed(role, state => state.samples.put(("bay", "pier", "good"), voided("late")))
  expect is_saved == (role != :technician)
  expect is_allowed(role, state => state.samples.put(("bay", "pier", "new"), voided("late")))
    == is_saved
  expect is_allowed(role, state => state.samples.put(("bay", "pier", "new"), sample))
}

test "nobody can change a sample, remove it or undo its voiding" {
  cleaner = Sample { ..sample, estimate: Estimate { mark: :in_range, density: 1.1 } }
  expect not is_allowed(:admin, state => state.samples.put(("bay", "pier", "good"), cleaner))
  expect not is_allowed(:admin, state => state.samples.remove(("bay", "pier", "good")))
  expect not is_allowed(:admin, state => state.samples.put(("bay", "pier", "void"), sample))
  expect not is_allowed(:admin, state => state.samples.put(("bay", "pier", "void"), voided("late")))
}

test "a new sample's result is that of its tubes" {
  wrong = each(
    Sample { ..sample, estimate: Estimate { mark: :in_range, density: 6.8 } },
    Sample { ..sample, estimate: Estimate { mark: :below_range, density: 6.9 } },
    Sample { ..sample, dilutions: [mpn.Dilution { ml: 10, tubes: 10, positive: 10 }] },
  )
  expect refusal(:admin, state => state.samples.put(("bay", "pier", "new"), wrong))
    == "a new sample's result is that of its tubes"
}

test "every sample has its station" {
  expect not is_allowed(:admin, state => state.samples.put(("bay", "reef", "new"), sample))
  expect not is_allowed(:admin, state => state.stations.remove(("bay", "pier")))
}

test "only an officer can correct rainfall" {
  role = each(Role.all)
  is_saved = is_allowed(role, state => state.rainfall.put(("bay", sample.collected_on), 30))
  expect is_saved == (role != :technician)
  expect is_allowed(role, state => state.rainfall.remove(("bay", sample.collected_on))) == is_saved
  expect is_allowed(role, state => state.rainfall.put(("bay", Date.from_day_number(0)), 30))
}

test "anyone can raise a reading until its day has ended everywhere, but not lower or remove it" {
  (role, mm) = (each(Role.all), each(Depth(11.99), Depth(12.01)))
  key = (Text("bay"), sample.collected_on)
  is_officer = role != :technician
  ends = time.parse("2026-05-02T12:00:00Z") else panic("that's a time")
  expect (refusal_at(ends - 1ms, role, state => state.rainfall.put(key, mm)) is none)
    == (is_officer or mm > 12)
  expect (refusal_at(ends - 1ms, role, state => state.rainfall.remove(key)) is none) == is_officer
  expect (refusal_at(ends, role, state => state.rainfall.put(key, mm)) is none) == is_officer
}

test "only an officer can adopt" {
  role = each(Role.all)
  is_saved = is_allowed(role, state => state.adoptions.put(("bay", 2), adoption))
  expect is_saved == (role != :technician)
}

test "nobody can change or remove an adoption" {
  never_changed = "an adoption is never changed or removed"
  changed = each(
    Adoption { ..adoption, standing: :approved },
    Adoption { ..adoption, until: adoption.starts },
    Adoption { ..adoption, reason: "second thoughts" },
  )
  expect refusal(:admin, state => state.adoptions.put(("bay", 1), changed)) == never_changed
  expect refusal(:admin, state => state.adoptions.remove(("bay", 1))) == never_changed
}

test "only a not_approved adoption can start before one of its own area's not_approved ones" {
  early = Adoption { ..adoption, starts: Date { year: 2026, month: 5, day: 7 } }
  for opening in [early, Adoption { ..early, standing: :approved }] {
    expect refusal(:admin, state => state.adoptions.put(("bay-2", 3), opening))
      == "no adoption undoes a not_approved one that starts later"
    expect is_allowed(:officer, state => state.adoptions.put(("bay", 2), opening))
  }

  for allowed in [adoption, Adoption { ..early, standing: :not_approved }] {
    expect is_allowed(:officer, state => state.adoptions.put(("bay-2", 3), allowed))
  }
}

// Adds rows until there are `quota` of them, and then one more. That has to be refused with a
// message, or its caller would get 500.
fn expect_quota(quota: Int, message: Str, fill_to: fn(edit State, Int)) {
  expect is_allowed(:officer, state => fill_to(edit state, quota))
  expect refusal(:officer, state => fill_to(edit state, quota + 1)) == message
}

test "an area has at most 50,000 days of rainfall" {
  expect_quota(50_000, "An area can have at most 50,000 days of rainfall.", (state, count) => {
    for i in 1..count { state.rainfall.put(("bay", Date.from_day_number(-i)), 0) }
  })
}

const too_many_samples = "A station can have at most 10,000 samples, and an area 100,000."

test "a station has at most 10,000 samples" {
  expect_quota(10_000, too_many_samples, (state, count) => {
    state.stations.put(("bay", "reef"), station)
    state.samples.put(("bay", "reef", "good"), sample)
    for i in 2..count { state.samples.put(("bay", "pier", "{i}"), sample) }
  })
}

test "an area has at most 100,000 samples" {
  set_time_limit(120s)
  expect_quota(100_000, too_many_samples, (state, count) => {
    for i in 0..20 { state.stations.put(("bay", "{i}"), station) }
    for i in 2..count { state.samples.put(("bay", "{i % 20}", "{i}"), sample) }
  })
}

test "an area has at most 500 stations, counting those that are retired" {
  expect_quota(500, "An area can have at most 500 stations.", (state, count) => {
    for i in 2..count { state.stations.put(("bay", "{i}"), station) }
  })
}

test "an area has at most 1,000 adoptions" {
  expect_quota(1_000, "An area can have at most 1,000 adoptions.", (state, count) => {
    for number in 2..=count { state.adoptions.put(("bay", number), adoption) }
  })
}

test "there are at most 10,000 areas" {
  expect_quota(10_000, "There can be at most 10,000 areas.", (state, count) => {
    for i in 2..count { state.areas.put("{i}", Area { name: "Cove" }) }
  })
}
