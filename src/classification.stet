// Classifying an area, and finding the closure rule that lets it pass with the fewest closed days.
import ./assessment { Calendar, all_meet, passes }
import ./closure { Rule }
import ./grades { Grade }
import ./surveys { Survey }

// The calendar for a trial. It's none if any reading is missing, since guessing at one could pass
// the rule or make it look cheaper than it is.
pub fn calendar_refusing_any_gap(survey: Survey, rule: Rule) -> Calendar? {
  claim (result is none) == survey.rain_for(rule).has(none)
  claim if result is some(calendar) {
    calendar.period == survey.period
      and calendar.closed == closure.closed_days(rule, survey.rain_for(rule).filter_map(mm => mm))
      and not calendar.lacks_reading.has(true)
  }

  needed = survey.rain_for(rule)
  if needed.has(none) { return none }
  Calendar {
    period: survey.period,
    closed: closure.closed_days(rule, needed.filter_map(mm => mm)),
    lacks_reading: List.filled(survey.period.days(), false),
  }
}

pub data Trial { passes: Bool, closed_days: Int }

// Returns none if the rule can't be tried, for lack of a rainfall reading.
pub fn try_rule(survey: Survey, rule: Rule) -> Trial? {
  claim (result is none) == (calendar_refusing_any_gap(survey, rule) is none)
  claim if result is some(trial) and calendar_refusing_any_gap(survey, rule) is some(calendar) {
    trial.passes == all_meet(survey.stations, calendar)
      and trial.closed_days == calendar.closed.count(closed => closed)
  }

  calendar = try calendar_refusing_any_gap(survey, rule)
  Trial { passes: passes(survey.stations, calendar), closed_days: calendar.closed_count() }
}

// `chosen_rule` is the position of the rule that a conditional area has to be closed under. There
// is a trial for each rule, in their order.
pub data Classification { grade: Grade, chosen_rule: Int?, trials: List<Trial?> }

pub spec fn passes_under(survey: Survey, rule: Rule) -> Bool {
  calendar_refusing_any_gap(survey, rule) is some(calendar) and all_meet(survey.stations, calendar)
}

pub spec fn days_closed_by(survey: Survey, rule: Rule) -> Int {
  if calendar_refusing_any_gap(survey, rule) is some(calendar) {
    calendar.closed.count(closed => closed)
  } else {
    0
  }
}

pub fn classify(survey: Survey, rules: [Rule]) -> Classification {
  claim (result.grade is :approved)
    == all_meet(survey.stations, Calendar.always_open(survey.period))
  claim (result.grade is :conditional) == (result.chosen_rule is not none)
  claim if result.grade is :not_approved {
    every rule in rules { not passes_under(survey, rule) }
  }

  claim if result.chosen_rule is some(best) {
    0 <= best < rules.size and passes_under(survey, rules[best]) and every rule in rules {
      if passes_under(survey, rule) {
        days_closed_by(survey, rules[best]) <= days_closed_by(survey, rule)
      }
    }
  }

  // Of the passing rules that tie, it's the first.
  claim if result.chosen_rule is some(best) {
    every rule in rules[..best] {
      if passes_under(survey, rule) {
        days_closed_by(survey, rules[best]) < days_closed_by(survey, rule)
      }
    }
  }

  claim result.trials == rules.map(rule => try_rule(survey, rule))

  // The harm: whatever is excluded, an area can't qualify with a station that was never sampled
  // enough, or with no station at all.
  claim if result.grade is not :not_approved {
    survey.stations.size > 0
      and every station in survey.stations { station.samples.size >= station.limits.min_samples }
  }

  trials = rules.map(rule => try_rule(survey, rule))
  if passes(survey.stations, Calendar.always_open(survey.period)) {
    return Classification { grade: :approved, chosen_rule: none, trials }
  }

  chosen_rule = cheapest_pass(trials)
  grade: Grade = if chosen_rule is none { :not_approved } else { :conditional }
  Classification { grade, chosen_rule, trials }
}

// Returns the position of the passing trial with the fewest closed days, or the first if several
// tie.
fn cheapest_pass(trials: [Trial?]) -> Int? {
  claim is_cheapest_pass(result, trials)

  var best: (Int, Int)? = none
  for at, outcome in trials {
    invariant is_cheapest_pass(best?.0, trials[..at])
    invariant if best is some((index, fewest)) { trials[index]?.closed_days == fewest }

    trial = outcome else continue
    if not trial.passes { continue }
    if best is some((_, fewest)) and fewest <= trial.closed_days { continue }
    best = (at, trial.closed_days)
  }

  best?.0
}

spec fn is_cheapest_pass(choice: Int?, trials: [Trial?]) -> Bool {
  best = choice else return every trial in trials { trial?.passes != true }
  0 <= best < trials.size
    and trials[best] is some(chosen)
    and chosen.passes
    and every trial in trials {
      if trial is some(other) and other.passes { chosen.closed_days <= other.closed_days }
    }
    and every trial in trials[..best] {
      if trial is some(other) and other.passes { chosen.closed_days < other.closed_days }
    }
}
