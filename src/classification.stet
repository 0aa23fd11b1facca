// Classifying an area, and finding the closure rule that lets it pass with the fewest closed days.
import time { Date }
import ./assessment { Calendar, SurveyedStation, all_meet, passes }
import ./closure { Depth, Rule, max_lead_days }
import ./days { Period, Span }
import ./grades { Grade }
import ./standard

// All that's known about an area. `stations` are those to be judged, and `left_out` are the retired
// ones that have nothing to judge. `rain` begins `max_lead_days` before the period, and has none
// for a day with no record.
pub data Survey {
  period: Period,
  stations: List<SurveyedStation>,
  left_out: List<SurveyedStation>,
  rain: List<Depth?>,
} where rain.size == max_lead_days + period.days()

// The days whose rain could close a day of the period under this rule.
pub fn Survey.rain_for(self, rule: Rule) -> [Depth?] {
  claim result == @rain[@rain.size - @period.days() - rule.lead_days()..]

  @rain[max_lead_days - rule.lead_days()..]
}

// Returns none if a reading is missing, since guessing at it could pass the rule or make it look
// cheaper than it is.
pub fn Survey.calendar(self, rule: Rule) -> Calendar? {
  claim (result is none) == @rain_for(rule).has(none)
  claim if result is some(calendar) {
    calendar.period == @period
      and calendar.closed == closure.closed_days(rule, @rain_for(rule).filter_map(mm => mm))
      and not calendar.lacks_reading.has(true)
  }

  needed = @rain_for(rule)
  if needed.has(none) { return none }
  Calendar {
    period: @period,
    closed: closure.closed_days(rule, needed.filter_map(mm => mm)),
    lacks_reading: List.filled(@period.days(), false),
  }
}

// The days whose rain could close the period's last day.
pub fn Survey.recent_rain(self, rule: Rule) -> [Depth?] {
  claim result == @rain[@rain.size - (rule.over_days + rule.close_days - 1)..]

  @rain[@rain.size - 1 - rule.lead_days()..]
}

// The calendar for an adoption's terms, or none if a missing reading could close the last day. With
// no rule the area is always open, which needs no readings.
pub fn Survey.calendar_under(self, rule: Rule?) -> Calendar? {
  claim if rule is some(terms) {
    (result is none) == @recent_rain(terms).has(none)
  } else {
    result == Calendar.always_open(@period)
  }

  claim if rule is some(terms) and result is some(calendar) { @has_calendar(calendar, terms) }

  // Where no reading is missing, it's the one that a trial uses.
  claim if rule is some(terms) and not @rain_for(terms).has(none) { result == @calendar(terms) }

  terms = rule else return Calendar.always_open(@period)
  if @recent_rain(terms).has(none) { return none }
  prove if not @rain_for(terms).has(none) {
    @rain_for(terms).filter_map(mm => mm) == @least_rain(terms)
  }

  @calendar(terms) else @calendar_with_gaps(terms)
}

pub spec fn Survey.least_rain(self, rule: Rule) -> [Depth] {
  @rain_for(rule).map(mm => mm else Depth(0))
}

// Whether the calendar has just the days that the recorded rain closes, and that a gap could.
spec fn Survey.has_calendar(self, calendar: Calendar, rule: Rule) -> Bool {
  lead = rule.over_days + rule.close_days - 2
  calendar.period == @period and every day in 0..@period.days() {
    calendar.closed[day] == closure.is_closed(rule, @least_rain(rule), day + lead)
      and calendar.lacks_reading[day] == @rain_for(rule)[day..day + lead + 1].has(none)
  }
}

// The recorded rain is the least that can have fallen, so a day that it closes is surely closed.
// Any other is only known to be open if it lacks no reading.
fn Survey.calendar_with_gaps(self, rule: Rule) -> Calendar {
  claim @has_calendar(result, rule)

  needed = @rain_for(rule)
  Calendar {
    period: @period,
    closed: closure.closed_days(rule, needed.map(mm => mm else Depth(0))),
    lacks_reading: List.filled_by(
      @period.days(),
      day => needed[day..day + rule.lead_days() + 1].has(none),
    ),
  }
}

// The harm: an area passes past a gap, though it would fail if the lost readings turned up.
// `actual` has any readings at all in their place.
pub proof fn passes_whatever_fell(survey: Survey, actual: Survey, rule: Rule) {
  require actual.period == survey.period and actual.stations == survey.stations
  require not actual.rain.has(none)
  require every at, mm in survey.rain { mm is none or actual.rain[at] == mm }
  claim if survey.calendar_under(rule) is some(calendar) and all_meet(survey.stations, calendar) {
    actual.passes_under(rule)
  }

  known = survey.calendar_under(rule) else return
  if not all_meet(survey.stations, known) { return }
  complete = actual.calendar_under(rule) else return
  (least, fell) = (survey.least_rain(rule), actual.least_rain(rule))
  prove every day in 0..survey.period.days() {
    if known.closed[day] or not known.lacks_reading[day] {
      complete.closed[day] == known.closed[day]
    }
  } by {
    closure.more_rain_still_closes(rule, least, fell, day + rule.lead_days())
    if not known.lacks_reading[day] {
      closure.more_rain_still_closes(rule, fell, least, day + rule.lead_days())
    }
  }

  prove every station in survey.stations {
    standard.meets(assessment.counted(station, complete), station.limits)
  } by {
    assessment.doubt_never_helps(station, known, complete)
  }
}

// Returns the first day after the period that this rule would leave open, if no more rain fell.
pub fn Survey.earliest_reopening(self, rule: Rule) -> Date {
  require not @recent_rain(rule).has(none)
  claim result.day_number() - @period.to.day_number()
    == closure.days_until_open(rule, @recent_rain(rule).filter_map(mm => mm))

  days.shifted(@period.to, closure.days_until_open(rule, @recent_rain(rule).filter_map(mm => mm)))
}

pub data Trial { passes: Bool, closed_days: Int }

// Returns none if the rule can't be tried, for lack of a rainfall reading.
pub fn Survey.try_rule(self, rule: Rule) -> Trial? {
  claim (result is none) == (@calendar(rule) is none)
  claim if result is some(trial) and @calendar(rule) is some(calendar) {
    trial.passes == all_meet(@stations, calendar)
      and trial.closed_days == calendar.closed.count(closed => closed)
  }

  calendar = try @calendar(rule)
  Trial { passes: passes(@stations, calendar), closed_days: calendar.closed_count() }
}

// `chosen_rule` is the position of the rule that a conditional area has to be closed under. There
// is a trial for each rule, in their order.
pub data Classification { grade: Grade, chosen_rule: Int?, trials: List<Trial?> }

pub spec fn Survey.passes_under(self, rule: Rule) -> Bool {
  @calendar(rule) is some(calendar) and all_meet(@stations, calendar)
}

pub spec fn Survey.leaves_last_day_open(self, rule: Rule) -> Bool {
  @calendar_under(rule) is some(calendar) and not calendar.closed[@period.days() - 1]
}

// Whether these are just the days that the rule needs, and that have no reading.
pub spec fn Survey.has_gaps(self, gaps: [Span], rule: Rule) -> Bool {
  (needed, first) = (@rain_for(rule), @period.from.day_number() - rule.lead_days())
  every day: Int {
    days.covers(gaps, day) == (0 <= day - first < needed.size and needed[day - first] is none)
  }
}

pub spec fn Survey.days_closed_by(self, rule: Rule) -> Int {
  if @calendar(rule) is some(calendar) { calendar.closed.count(closed => closed) } else { 0 }
}

pub fn classify(survey: Survey, rules: [Rule]) -> Classification {
  claim (result.grade is :approved)
    == all_meet(survey.stations, Calendar.always_open(survey.period))
  claim (result.grade is :conditional) == (result.chosen_rule is not none)
  claim if result.grade is :not_approved {
    every rule in rules { not survey.passes_under(rule) }
  }

  claim if result.chosen_rule is some(best) {
    0 <= best < rules.size and survey.passes_under(rules[best]) and every rule in rules {
      if survey.passes_under(rule) {
        survey.days_closed_by(rules[best]) <= survey.days_closed_by(rule)
      }
    }
  }

  // Of the passing rules that tie, it's the first.
  claim if result.chosen_rule is some(best) {
    every rule in rules[..best] {
      if survey.passes_under(rule) {
        survey.days_closed_by(rules[best]) < survey.days_closed_by(rule)
      }
    }
  }

  claim result.trials == rules.map(rule => survey.try_rule(rule))

  // The harm: whatever is excluded, an area can't qualify with a station that was never sampled
  // enough, or with no station at all.
  claim if result.grade is not :not_approved {
    survey.stations.size > 0
      and every station in survey.stations { station.samples.size >= station.limits.min_samples }
  }

  trials = rules.map(rule => survey.try_rule(rule))
  if passes(survey.stations, Calendar.always_open(survey.period)) {
    return Classification { grade: :approved, chosen_rule: none, trials }
  }

  chosen_rule = cheapest_pass(trials)
  grade: Grade = if chosen_rule is none { :not_approved } else { :conditional }
  Classification { grade, chosen_rule, trials }
}

// Returns the position of the passing trial with the fewest closed days, or the first if several
// tie.
fn cheapest_pass(trials: [Trial?]) -> Int? {
  claim is_cheapest_pass(result, trials)

  var best: (Int, Int)? = none
  for at, outcome in trials {
    invariant is_cheapest_pass(best?.0, trials[..at])
    invariant if best is some((index, fewest)) { trials[index]?.closed_days == fewest }

    trial = outcome else continue
    if not trial.passes { continue }
    if best is some((_, fewest)) and fewest <= trial.closed_days { continue }
    best = (at, trial.closed_days)
  }

  best?.0
}

spec fn is_cheapest_pass(choice: Int?, trials: [Trial?]) -> Bool {
  best = choice else return every trial in trials { trial?.passes != true }
  0 <= best < trials.size
    and trials[best] is some(chosen)
    and chosen.passes
    and every trial in trials {
      if trial is some(other) and other.passes { chosen.closed_days <= other.closed_days }
    }
    and every trial in trials[..best] {
      if trial is some(other) and other.passes { chosen.closed_days < other.closed_days }
    }
}
