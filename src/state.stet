// The stored data, and the rules that every change to it has to follow.
import error
import json { Json }
import time { Date }
import server/saved_state { Tx }
import server/store
import ./access { Role }
import ./closure { Depth, Rule }
import ./codes { Code }
import ./days { Day, Span, fit_a_period, has_ended }
import ./mpn { Estimate, Series }
import ./standard { Limits }

pub type Name = Text where not it.is_blank() and it.size <= 200, "must have 1 to 200 bytes of text"

pub data Area { name: Name }
pub data Station { limits: Limits, retired: Retirement? = none }

pub type Reason = Text
  where not it.is_blank() and it.size <= 500, "must have 1 to 500 bytes of text"

// `by` is a member's name, as `submitted_by` is below.
pub data Voiding is Json { reason: Reason, by: Text, at: Moment }
pub data Retirement is Json { reason: Reason, by: Text, at: Moment }

// The estimate is stored, so that a result which has been reported never changes.
pub data Sample {
  collected_on: Day,
  dilutions: Series,
  estimate: Estimate,
  submitted_by: Text,
  submitted_at: Moment,
  voided: Voiding? = none,
}

// The terms are a copy, so they stay in effect if the rule is changed or deleted.
pub data AdoptedRule { code: Code, terms: Rule }
pub type Standing = approved | conditional(AdoptedRule) | not_approved

pub fn Standing.terms(self) -> Rule? {
  claim if self is :conditional(rule) { result == rule.terms } else { result is none }

  if self is :conditional(rule) { rule.terms } else { none }
}

// What an officer decided for the days from `starts` to `until`. Samples count from `from` on.
pub data Adoption {
  standing: Standing,
  reason: Reason,
  from: Day,
  starts: Day,
  until: Day,
  by: Text,
  at: Moment,
} where fit_a_period(from, starts, until)

// Every key begins with an area's code.
pub type State {
  pub areas: store.Table<Text, Area> = store.Table(),
  pub stations: store.Table<(Text, Text), Station> = store.Table(),
  // by area, station and code
  pub samples: store.Table<(Text, Text, Text), Sample> = store.Table(),
  pub readonly rainfall: store.Table<(Text, Date), Depth> = store.Table(),
  pub closure_rules: store.Table<(Text, Text), Rule> = store.Table(),
  // by area and number
  pub adoptions: store.Table<(Text, Int), Adoption> = store.Table(),
}

pub State is store.Tables

pub const database = saved_state.Database<State>.new()

pub fn State.area(self, area: Str) -> Area {
  @areas.get(area) else fail error.not_found("there is no such area")
}

pub fn State.station(self, area: Str, station: Str) -> Station {
  @stations.get((area, station)) else fail error.not_found("there is no such station")
}

pub fn State.sample(self, area: Str, station: Str, sample: Str) -> Sample {
  @samples.get((area, station, sample)) else fail error.not_found("there is no such sample")
}

pub fn State.closure_rule(self, area: Str, rule: Str) -> Rule {
  @closure_rules.get((area, rule)) else fail error.not_found("there is no such rule")
}

// Returns the rain on each of these days, or none for a day that has no record.
pub fn State.rain(self, area: Str, span: Span) -> List<Depth?> {
  spec first = span.from.day_number()
  claim result.size == max(0, span.to.day_number() - first + 1)
  claim every day: Date {
    if first <= day.day_number() <= span.to.day_number() {
      result[day.day_number() - first] == @rainfall.row((area, day))
    }
  }

  span.from.through(span.to).map(day => @rainfall.get((area, day)))
}

// Other modules have no other way to change rainfall. `State.rules` says who may.
pub fn State.set_rain(edit self, area: Str, day: Date, mm: Depth?, asks_to_correct: Bool) {
  // The harm: recorded rain is lost, though nobody meant to change it.
  proved require if @rainfall.row((area, day)) is some(recorded) and not asks_to_correct {
    mm is some(depth) and depth >= recorded
  }

  match mm {
    some(depth) => @rainfall.put((area, day), depth)
    none => @rainfall.remove((area, day))
  }
}

// Whether adding this could open the days of a `not_approved` adoption that starts later.
pub fn State.is_backdated(self, area: Str, added: Adoption) -> Bool {
  claim result
    == (added.standing is not :not_approved and any number: Int {
      @adoptions.row((area, number)) is some(stored)
        and stored.standing is :not_approved
        and stored.starts > added.starts
    })

  if added.standing is :not_approved { return false }
  rows = @adoptions.all().under(area).to_list()
  prove every row in rows { row.0.0 == area }
  prove every row in rows { @adoptions.row((area, row.0.1)) == row.1 }
  rows.any(((_, stored)) => stored.standing is :not_approved and stored.starts > added.starts)
}

pub State is saved_state.Stored {
  keeps_members = true

  // These run after every change, whichever route made it. If one is broken, nothing is saved.
  fn rules(before: State, after: State, edit tx: Tx) {
    // A new table won't compile until it's listed here.
    State { areas, stations, samples, rainfall, closure_rules, adoptions } = after

    is_officer = tx.role >= Role.officer.rank
    keeps_setup = areas.all_changes(before.areas, (_, _, _) => false)
      and stations.all_changes(before.stations, (_, _, _) => false)
      and closure_rules.all_changes(before.closure_rules, (_, _, _) => false)
    tx.guard_rule("only an officer can change the setup", keeps_setup or is_officer)

    // A retired station can still be removed like any other, while it has no samples.
    retirements_are_kept = stations.all_changes(before.stations, (_, old_station, new_station) => {
      was = old_station else return true
      now = new_station else return true
      was.retired is none or now.retired == was.retired
    })

    kept_retirements = tx.keeps_rule("a station's retirement never changes", retirements_are_kept)
    proved require kept_retirements

    // This is about new samples alone, so that an old one can be voided if the method changes.
    results_fit_tubes = samples.all_changes(before.samples, (_, old_sample, new_sample) => {
      added = new_sample else return true
      old_sample is not none or added.estimate == mpn.estimate(added.dilutions)
    })

    kept_results = tx.keeps_rule("a new sample's result is that of its tubes", results_fit_tubes)
    proved require kept_results

    samples_are_kept = samples.all_changes(before.samples, (_, old_sample, new_sample) => {
      was = old_sample else return true
      now = new_sample else return false
      was.voided is none and now == Sample { ..was, voided: now.voided }
    })

    kept_samples =
      tx.keeps_rule("a sample never changes, except to be voided once", samples_are_kept)
    proved require kept_samples

    voids_nothing = samples.all_changes(before.samples, (_, _, sample) => sample?.voided is none)
    tx.guard_rule("only an officer can void a sample", voids_nothing or is_officer)

    // A classification finds samples through their stations, and would miss one that had none.
    samples_have_stations = samples.all_changes(
      before.samples,
      ((area, station, _), _, _) => stations.has((area, station)),
    )
      and stations.all_changes(
        before.stations,
        (key, _, station) => station is not none or samples.count_under(key) == 0,
      )
    kept_stations = tx.keeps_rule("every sample has its station", samples_have_stations)
    proved require kept_stations

    only_adds_rain = rainfall.all_changes(before.rainfall, ((_, day), old_mm, new_mm) => {
      was = old_mm else return true
      now = new_mm else return false
      now == was or (now > was and not has_ended(day, tx.now))
    })

    kept_rain = tx.keeps_rule("only an officer can correct rainfall", only_adds_rain or is_officer)
    proved require kept_rain

    adopts_nothing = adoptions.all_changes(before.adoptions, (_, _, _) => false)
    tx.guard_rule("only an officer can adopt", adopts_nothing or is_officer)

    adoptions_are_kept = adoptions.all_old_rows(before.adoptions, _ => false)
    kept_adoptions = tx.keeps_rule("an adoption is never changed or removed", adoptions_are_kept)
    proved require kept_adoptions

    closures_are_kept = adoptions.all_changes(before.adoptions, ((area, _), _, adoption) => {
      added = adoption else return true
      not before.is_backdated(area, added)
    })

    kept_closures =
      tx.keeps_rule("no adoption undoes a closure that starts later", closures_are_kept)
    proved require kept_closures

    guard_quotas(before, after, edit tx)
  }
}

// A request may go over one of these, and then gets 409 with the message.
fn guard_quotas(before: State, after: State, edit tx: Tx) {
  tx.guard_rule(
    "the quota of areas",
    after.areas.size() <= 10_000,
    message: "There can be at most 10,000 areas.",
  )

  tx.guard_rule(
    "the quota of stations",
    after.stations.all_changes(
      before.stations,
      ((area, _), _, _) => after.stations.count_under(area) <= 500,
    ),
    message: "An area can have at most 500 stations.",
  )

  tx.guard_rule(
    "the quota of samples",
    after.samples.all_changes(before.samples, ((area, station, _), _, _) => {
      after.samples.count_under((area, station)) <= 10_000
        and after.samples.count_under(area) <= 100_000
    }),
    message: "A station can have at most 10,000 samples, and an area 100,000.",
  )

  tx.guard_rule(
    "the quota of rainfall",
    after.rainfall.all_changes(
      before.rainfall,
      ((area, _), _, _) => after.rainfall.count_under(area) <= 50_000,
    ),
    message: "An area can have at most 50,000 days of rainfall.",
  )

  tx.guard_rule(
    "the quota of closure rules",
    after.closure_rules.all_changes(before.closure_rules, ((area, _), _, _) => {
      after.closure_rules.count_under(area) <= 50
    }),
    message: "An area can have at most 50 closure rules.",
  )

  tx.guard_rule(
    "the quota of adoptions",
    after.adoptions.all_changes(
      before.adoptions,
      ((area, _), _, _) => after.adoptions.count_under(area) <= 1_000,
    ),
    message: "An area can have at most 1,000 adoptions.",
  )
}
