// What the stored readings say about a closure rule, worked out from the rows and not from a
// survey. The claims about a report or a status use these, and the lemmas tie a survey to them.
import time { Date }
import ./adopted_terms { least_rain, leaves_last_day_open }
import ./closure { Depth, Rule }
import ./days { Period, Span }
import ./state { State }
import ./surveys { Survey, has_rain_of }

// Whether there is a reading for each day whose rain could close a day of the period.
pub spec fn is_rain_recorded(state: State, area: Str, period: Period, rule: Rule) -> Bool {
  first = period.from.day_number() - (rule.close_days - 1) - (rule.over_days - 1)
  every day: Date {
    if first <= day.day_number() <= period.to.day_number() {
      state.rainfall.row((area, day)) is not none
    }
  }
}

// Whether these are just those of the same days that have no reading.
pub spec fn are_stored_gaps(
  gaps: [Span],
  state: State,
  area: Str,
  period: Period,
  rule: Rule,
) -> Bool {
  first = period.from.day_number() - (rule.close_days - 1) - (rule.over_days - 1)
  every day: Date {
    days.covers(gaps, day.day_number())
      == (first <= day.day_number() <= period.to.day_number()
        and state.rainfall.row((area, day)) is none)
  }
}

pub proof fn gaps_fit_stored_rain(
  gaps: [Span],
  survey: Survey,
  state: State,
  area: Str,
  terms: Rule?,
) {
  require has_rain_of(survey, state, area)
  claim if terms is some(rule) and survey.has_gaps(gaps, rule) {
    are_stored_gaps(gaps, state, area, survey.period, rule)
  }
}

// The stored rain on the days with these numbers, from `first` to `last`, in a Depth's units.
spec fn total_rain(state: State, area: Str, first: Int, last: Int) -> Int {
  decreases last - first + 1

  if last < first { return 0 }
  total_rain(state, area, first, last - 1) + reading_on(state, area, last)
}

spec fn reading_on(state: State, area: Str, day: Int) -> Int {
  number = time.DayNumber.of(day) else return 0
  state.rainfall.row((area, Date.from_day_number(number)))?.units else 0
}

pub spec fn is_closed_by_stored_rain(state: State, area: Str, day: Date, rule: Rule) -> Bool {
  any start in day.day_number() + 1 - rule.close_days..day.day_number() + 1 {
    total_rain(state, area, start + 1 - rule.over_days, start) >= rule.rain_mm.units
  }
}

pub proof fn open_day_fits_stored_rain(survey: Survey, state: State, area: Str, terms: Rule?) {
  require has_rain_of(survey, state, area)
  claim if terms is some(rule) and leaves_last_day_open(survey, rule) {
    is_rain_recorded(state, area, Period { from: survey.period.to, to: survey.period.to }, rule)
      and not is_closed_by_stored_rain(state, area, survey.period.to, rule)
  }

  rule = terms else return
  if not leaves_last_day_open(survey, rule) { return }
  spec rain = least_rain(survey, rule)
  spec first = survey.period.from.day_number() - rule.lead_days()
  spec last = survey.period.to.day_number()

  // Each position in `rain` is a stored day, so the rule's sums are sums of stored readings.
  prove every at in 0..rain.size { rain[at].units == reading_on(state, area, first + at) }
  prove not closure.is_closed(rule, rain, rain.size - 1)
  prove every start in last + 1 - rule.close_days..last + 1 {
    total_rain(state, area, start + 1 - rule.over_days, start) < rule.rain_mm.units
  } by {
    prove not closure.is_triggered(rule, rain, start - first)
    sums_agree(state, area, rain, first, start - first + 1 - rule.over_days, start - first + 1)
  }
}

// `rain` begins on the day with the number `first`.
proof fn sums_agree(state: State, area: Str, rain: [Depth], first: Int, from: Int, to: Int) {
  require 0 <= from <= to <= rain.size
  require every at in 0..rain.size { rain[at].units == reading_on(state, area, first + at) }
  claim rain[from..to].sum(mm => mm.units) == total_rain(state, area, first + from, first + to - 1)

  if from < to { sums_agree(state, area, rain, first, from, to - 1) }
}
