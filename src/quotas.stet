// How many rows may be stored. `State.rules` applies these to every change.
part of state

// A request may go over one of these, and then gets 409 with the message.
fn guard_quotas(before: State, after: State, edit tx: Tx) {
  tx.guard_rule(
    "the quota of areas",
    after.areas.size() <= 10_000,
    message: "There can be at most 10,000 areas.",
  )

  tx.guard_rule(
    "the quota of stations",
    after.stations.all_changes(
      before.stations,
      ((area, _), _, _) => after.stations.count_under(area) <= 500,
    ),
    message: "An area can have at most 500 stations.",
  )

  tx.guard_rule(
    "the quota of samples",
    after.samples.all_changes(before.samples, ((area, station, _), _, _) => {
      after.samples.count_under((area, station)) <= 10_000
        and after.samples.count_under(area) <= 100_000
    }),
    message: "A station can have at most 10,000 samples, and an area 100,000.",
  )

  tx.guard_rule(
    "the quota of rainfall",
    after.rainfall.all_changes(
      before.rainfall,
      ((area, _), _, _) => after.rainfall.count_under(area) <= 50_000,
    ),
    message: "An area can have at most 50,000 days of rainfall.",
  )

  tx.guard_rule(
    "the quota of closure rules",
    after.closure_rules.all_changes(before.closure_rules, ((area, _), _, _) => {
      after.closure_rules.count_under(area) <= 50
    }),
    message: "An area can have at most 50 closure rules.",
  )

  tx.guard_rule(
    "the quota of adoptions",
    after.adoptions.all_changes(
      before.adoptions,
      ((area, _), _, _) => after.adoptions.count_under(area) <= 1_000,
    ),
    message: "An area can have at most 1,000 adoptions.",
  )
}
