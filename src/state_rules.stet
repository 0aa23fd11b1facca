// The rules that every change to the stored data has to follow. Each test below compares the rows
// from before a change with those from after it.
part of state

pub State is saved_state.Stored {
  keeps_members = true

  // These run after every change, whichever route made it. If one is broken, nothing is saved.
  fn rules(before: State, after: State, edit tx: Tx) {
    // A new table won't compile until it's listed here, so that its rules aren't forgotten.
    State { areas: _, stations: _, samples: _, rainfall: _, closure_rules: _, adoptions: _ } = after
    is_officer = tx.role >= Role.officer.rank

    // Areas, stations and closure rules.
    tx.guard_rule("only an officer can change the setup", keeps_setup(before, after) or is_officer)
    kept_retirements =
      tx.keeps_rule("a station's retirement never changes", keeps_retirements(before, after))
    proved require kept_retirements

    // Samples.
    kept_results =
      tx.keeps_rule("a new sample's result is that of its tubes", results_fit_tubes(before, after))
    proved require kept_results
    kept_samples = tx.keeps_rule(
      "a sample never changes, except to be voided once",
      keeps_samples(before, after),
    )
    proved require kept_samples
    tx.guard_rule("only an officer can void a sample", voids_nothing(before, after) or is_officer)
    kept_stations =
      tx.keeps_rule("every sample has its station", samples_have_stations(before, after))
    proved require kept_stations

    // Rainfall.
    kept_rain = tx.keeps_rule(
      "only an officer can correct rainfall",
      corrects_no_reading(before, after, tx.now) or is_officer,
    )
    proved require kept_rain

    // Adoptions.
    tx.guard_rule("only an officer can adopt", adopts_nothing(before, after) or is_officer)
    kept_adoptions =
      tx.keeps_rule("an adoption is never changed or removed", keeps_adoptions(before, after))
    proved require kept_adoptions
    kept_not_approved = tx.keeps_rule(
      "no adoption undoes a not_approved one that starts later",
      backdates_nothing(before, after),
    )
    proved require kept_not_approved

    guard_quotas(before, after, edit tx)
  }
}

fn keeps_setup(before: State, after: State) -> Bool {
  after.areas.all_changes(before.areas, (_, _, _) => false)
    and after.stations.all_changes(before.stations, (_, _, _) => false)
    and after.closure_rules.all_changes(before.closure_rules, (_, _, _) => false)
}

// A retired station can still be removed like any other, while it has no samples.
fn keeps_retirements(before: State, after: State) -> Bool {
  after.stations.all_changes(before.stations, (_, old_station, new_station) => {
    was = old_station else return true
    kept = new_station else return true
    was.retired is none or kept.retired == was.retired
  })
}

// This is about new samples alone, so that an old one can be voided if the method changes.
fn results_fit_tubes(before: State, after: State) -> Bool {
  after.samples.all_changes(before.samples, (_, old_sample, new_sample) => {
    added = new_sample else return true
    old_sample is not none or added.estimate == mpn.estimate(added.dilutions)
  })
}

fn keeps_samples(before: State, after: State) -> Bool {
  after.samples.all_changes(before.samples, (_, old_sample, new_sample) => {
    was = old_sample else return true
    kept = new_sample else return false
    was.voided is none and kept == Sample { ..was, voided: kept.voided }
  })
}

fn voids_nothing(before: State, after: State) -> Bool {
  after.samples.all_changes(before.samples, (_, _, sample) => sample?.voided is none)
}

// A survey finds samples through their stations, and would miss one that had none.
fn samples_have_stations(before: State, after: State) -> Bool {
  after.samples.all_changes(
    before.samples,
    ((area, station, _), _, _) => after.stations.has((area, station)),
  )
    and after.stations.all_changes(
      before.stations,
      (key, _, station) => station is not none or after.samples.count_under(key) == 0,
    )
}

// Adding a reading isn't a correction, and nor is raising one before its day has ended.
fn corrects_no_reading(before: State, after: State, now: Moment) -> Bool {
  after.rainfall.all_changes(before.rainfall, ((_, day), old_mm, new_mm) => {
    was = old_mm else return true
    kept = new_mm else return false
    kept == was or (kept > was and not has_ended(day, now))
  })
}

fn adopts_nothing(before: State, after: State) -> Bool {
  after.adoptions.all_changes(before.adoptions, (_, _, _) => false)
}

fn keeps_adoptions(before: State, after: State) -> Bool {
  after.adoptions.all_old_rows(before.adoptions, _ => false)
}

fn backdates_nothing(before: State, after: State) -> Bool {
  after.adoptions.all_changes(before.adoptions, ((area, _), _, adoption) => {
    added = adoption else return true
    not before.is_backdated(area, added)
  })
}
