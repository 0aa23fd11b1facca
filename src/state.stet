// The stored data. This module's parts have the rules that every change to it has to follow.
part quotas, state_rules

import error
import json { Json }
import time { Date }
import server/saved_state { Tx }
import server/store
import ./access { Role }
import ./closure { Depth, Rule }
import ./days { Day, Span, fit_a_period, has_ended }
import ./grades { Standing }
import ./mpn { Estimate, Series }
import ./standard { Limits }

pub type Name = Text where not it.is_blank() and it.size <= 200, "must have 1 to 200 bytes of text"

pub data Area { name: Name }
pub data Station { limits: Limits, retired: Retirement? = none }

// An officer's own words on why they voided, retired or adopted.
pub type Justification = Text
  where not it.is_blank() and it.size <= 500, "must have 1 to 500 bytes of text"

// `by` is a member's name, as `submitted_by` is below.
pub data Voiding is Json { reason: Justification, by: Text, at: Moment }
pub data Retirement is Json { reason: Justification, by: Text, at: Moment }

// The estimate is stored, so that a result which has been reported never changes.
pub data Sample {
  collected_on: Day,
  dilutions: Series,
  estimate: Estimate,
  submitted_by: Text,
  submitted_at: Moment,
  voided: Voiding? = none,
}

// What an officer decided for the days from `starts` to `until`. Samples count from `from` on.
pub data Adoption {
  standing: Standing,
  reason: Justification,
  from: Day,
  starts: Day,
  until: Day,
  by: Text,
  at: Moment,
} where fit_a_period(from, starts, until)

// Every key begins with an area's code.
pub type State {
  pub areas: store.Table<Text, Area> = store.Table(),
  pub stations: store.Table<(Text, Text), Station> = store.Table(),
  // by area, station and code
  pub samples: store.Table<(Text, Text, Text), Sample> = store.Table(),
  pub readonly rainfall: store.Table<(Text, Date), Depth> = store.Table(),
  pub closure_rules: store.Table<(Text, Text), Rule> = store.Table(),
  // by area and number
  pub adoptions: store.Table<(Text, Int), Adoption> = store.Table(),
}

pub State is store.Tables

pub const database = saved_state.Database<State>.new()

pub fn State.area(self, area: Str) -> Area {
  @areas.get(area) else fail error.not_found("there is no such area")
}

pub fn State.station(self, area: Str, station: Str) -> Station {
  @stations.get((area, station)) else fail error.not_found("there is no such station")
}

pub fn State.sample(self, area: Str, station: Str, sample: Str) -> Sample {
  @samples.get((area, station, sample)) else fail error.not_found("there is no such sample")
}

pub fn State.closure_rule(self, area: Str, rule: Str) -> Rule {
  @closure_rules.get((area, rule)) else fail error.not_found("there is no such rule")
}

// Returns the rain on each of these days, or none for a day that has no record.
pub fn State.rain(self, area: Str, span: Span) -> List<Depth?> {
  spec first = span.from.day_number()
  claim result.size == max(0, span.to.day_number() - first + 1)
  claim every day: Date {
    if first <= day.day_number() <= span.to.day_number() {
      result[day.day_number() - first] == @rainfall.row((area, day))
    }
  }

  span.from.through(span.to).map(day => @rainfall.get((area, day)))
}

// Other modules have no other way to change rainfall. `State.rules` says who may correct a reading,
// but it can't see whether the request asked to, and the claim on `rainfall.save` binds only that
// function. So every caller, including any that's added later, has to prove the `require` below.
// That's all that `asks_to_correct` is for.
pub fn State.set_rain(
  edit self,
  area: Str,
  day: Date,
  mm: Depth?,
  asks_to_correct: ProofOnly<Bool>,
) {
  // The harm: recorded rain is lost, though nobody meant to change it.
  proved require if @rainfall.row((area, day)) is some(recorded) and not asks_to_correct {
    mm is some(depth) and depth >= recorded
  }

  match mm {
    some(depth) => @rainfall.put((area, day), depth)
    none => @rainfall.remove((area, day))
  }
}

// Whether adding this could open the days of a `not_approved` adoption that starts later.
pub fn State.is_backdated(self, area: Str, added: Adoption) -> Bool {
  claim result
    == (added.standing is not :not_approved and any number: Int {
      @adoptions.row((area, number)) is some(stored)
        and stored.standing is :not_approved
        and stored.starts > added.starts
    })

  if added.standing is :not_approved { return false }
  rows = @adoptions.all().under(area).to_list()
  prove every row in rows { row.0.0 == area }
  prove every row in rows { @adoptions.row((area, row.0.1)) == row.1 }
  rows.any(((_, stored)) => stored.standing is :not_approved and stored.starts > added.starts)
}
