// Judging an area under the terms that an officer has adopted, for an adoption or a status. Unlike
// a classification, this carries on past an old gap in the readings.
import time { Date }
import ./assessment { Calendar, all_meet }
import ./classification { calendar_refusing_any_gap, passes_under }
import ./closure { Depth, Rule }
import ./days
import ./standard
import ./surveys { Survey }

// The days whose rain could close the period's last day.
fn recent_rain(survey: Survey, rule: Rule) -> [Depth?] {
  claim result == survey.rain[survey.rain.size - (rule.over_days + rule.close_days - 1)..]

  survey.rain[survey.rain.size - 1 - rule.lead_days()..]
}

// The calendar for an adoption's terms, or none if a missing reading could close the last day. An
// older gap only leaves some days in doubt. With no rule the area is always open, which needs no
// readings.
pub fn calendar_allowing_old_gaps(survey: Survey, rule: Rule?) -> Calendar? {
  claim if rule is some(terms) {
    (result is none) == recent_rain(survey, terms).has(none)
  } else {
    result == Calendar.always_open(survey.period)
  }

  claim if rule is some(terms) and result is some(calendar) { marks_gaps(survey, calendar, terms) }

  // Where no reading is missing, it's the one that a trial uses.
  claim if rule is some(terms) and not survey.rain_for(terms).has(none) {
    result == calendar_refusing_any_gap(survey, terms)
  }

  terms = rule else return Calendar.always_open(survey.period)
  if recent_rain(survey, terms).has(none) { return none }
  prove if not survey.rain_for(terms).has(none) {
    survey.rain_for(terms).filter_map(mm => mm) == least_rain(survey, terms)
  }

  calendar_refusing_any_gap(survey, terms) else calendar_marking_gaps(survey, terms)
}

// The recorded rain is the least that can have fallen, so a day that it closes is surely closed.
// Any other is only known to be open if it lacks no reading.
fn calendar_marking_gaps(survey: Survey, rule: Rule) -> Calendar {
  claim marks_gaps(survey, result, rule)

  needed = survey.rain_for(rule)
  Calendar {
    period: survey.period,
    closed: closure.closed_days(rule, needed.map(mm => mm else Depth(0))),
    lacks_reading: List.filled_by(
      survey.period.days(),
      day => needed[day..day + rule.lead_days() + 1].has(none),
    ),
  }
}

pub spec fn least_rain(survey: Survey, rule: Rule) -> [Depth] {
  survey.rain_for(rule).map(mm => mm else Depth(0))
}

// Whether the calendar has just the days that the recorded rain closes, and that a gap could.
spec fn marks_gaps(survey: Survey, calendar: Calendar, rule: Rule) -> Bool {
  lead = rule.over_days + rule.close_days - 2
  calendar.period == survey.period and every day in 0..survey.period.days() {
    calendar.closed[day] == closure.is_closed(rule, least_rain(survey, rule), day + lead)
      and calendar.lacks_reading[day] == survey.rain_for(rule)[day..day + lead + 1].has(none)
  }
}

// The harm: an area passes past a gap, though it would fail if the lost readings turned up.
// `actual` has any readings at all in their place.
pub proof fn passes_whatever_fell(survey: Survey, actual: Survey, rule: Rule) {
  require actual.period == survey.period and actual.stations == survey.stations
  require not actual.rain.has(none)
  require every at, mm in survey.rain { mm is none or actual.rain[at] == mm }
  claim if calendar_allowing_old_gaps(survey, rule) is some(calendar)
      and all_meet(survey.stations, calendar) {
    passes_under(actual, rule)
  }

  known = calendar_allowing_old_gaps(survey, rule) else return
  if not all_meet(survey.stations, known) { return }
  complete = calendar_allowing_old_gaps(actual, rule) else return
  (least, fell) = (least_rain(survey, rule), least_rain(actual, rule))
  prove every day in 0..survey.period.days() {
    if known.closed[day] or not known.lacks_reading[day] {
      complete.closed[day] == known.closed[day]
    }
  } by {
    closure.more_rain_still_closes(rule, least, fell, day + rule.lead_days())
    if not known.lacks_reading[day] {
      closure.more_rain_still_closes(rule, fell, least, day + rule.lead_days())
    }
  }

  prove every station in survey.stations {
    standard.meets(assessment.counted(station, complete), station.limits)
  } by {
    assessment.doubt_never_helps(station, known, complete)
  }
}

pub spec fn leaves_last_day_open(survey: Survey, rule: Rule) -> Bool {
  calendar_allowing_old_gaps(survey, rule) is some(calendar)
    and not calendar.closed[survey.period.days() - 1]
}

// Returns the first day after the period that this rule would leave open, if no more rain fell.
pub fn earliest_reopening(survey: Survey, rule: Rule) -> Date {
  require not recent_rain(survey, rule).has(none)
  claim result.day_number() - survey.period.to.day_number()
    == closure.days_until_open(rule, recent_rain(survey, rule).filter_map(mm => mm))

  days.shifted(
    survey.period.to,
    closure.days_until_open(rule, recent_rain(survey, rule).filter_map(mm => mm)),
  )
}
