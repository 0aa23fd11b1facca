// Gathering an area's stored rows for its classification. The claims say of each list that its
// items are the area's own rows, that no row is left out, and by its size that none comes twice.
import time { Date }
import ./assessment { SurveyedSample, SurveyedStation, is_left_out }
import ./classification { Survey }
import ./closure { Depth, Rule, max_lead_days }
import ./days { Period, Span }
import ./state { State }

pub fn read(state: State, area: Str, period: Period) -> Survey {
  claim succeeds == (state.areas.row(area) is not none)
  claim if succeeds {
    result.period == period
      and has_stations_of(result, state, area)
      and has_rain_of(result, state, area)
  }

  _ = state.area(area)
  rain = state.rain(area, Span { from: days.shifted(period.from, -max_lead_days), to: period.to })
  all = read_stations(state, area)
  prove every station in all {
    is_left_out(station, period) == not must_be_judged(state, area, station.code, period)
  } by {
    left_out_fits_stored_rows(station, state, area, period)
  }

  (stations, left_out) = split(all, period)
  Survey { period, stations, left_out, rain }
}

// Returns the stations to be judged, and those that are left out.
fn split(
  take stations: List<SurveyedStation>,
  period: Period,
) -> (List<SurveyedStation>, List<SurveyedStation>) {
  claim result.0.size + result.1.size == (old stations).size
  claim every station in result.0 {
    (old stations).has(station) and not is_left_out(station, period)
  }

  claim every station in result.1 { (old stations).has(station) and is_left_out(station, period) }
  claim every station in old stations { result.0.has(station) or result.1.has(station) }

  var judged = List<SurveyedStation>(), left_out = List<SurveyedStation>()
  for station in take stations {
    if is_left_out(station, period) { left_out.push(station) } else { judged.push(station) }
  }

  (judged, left_out)
}

proof fn left_out_fits_stored_rows(
  station: SurveyedStation,
  state: State,
  area: Str,
  period: Period,
) {
  require is_stored_station(station, state, area)
  claim is_left_out(station, period) == not must_be_judged(state, area, station.code, period)
}

// Whether a stored station has a sample in the period that isn't void.
pub spec fn has_result(state: State, area: Str, station: Str, period: Period) -> Bool {
  any code: Text {
    state.samples.row((area, station, code)) is some(sample)
      and sample.voided is none
      and period.from.day_number() <= sample.collected_on.day_number() <= period.to.day_number()
  }
}

pub spec fn must_be_judged(state: State, area: Str, station: Str, period: Period) -> Bool {
  state.stations.row((area, station)) is some(stored)
    and (stored.retired is none or has_result(state, area, station, period))
}

// Whether there is a reading for each day whose rain could close a day of the period.
pub spec fn is_rain_recorded(state: State, area: Str, period: Period, rule: Rule) -> Bool {
  first = period.from.day_number() - (rule.close_days - 1) - (rule.over_days - 1)
  every day: Date {
    if first <= day.day_number() <= period.to.day_number() {
      state.rainfall.row((area, day)) is not none
    }
  }
}

// Whether these are just those of the same days that have no reading.
pub spec fn are_stored_gaps(
  gaps: [Span],
  state: State,
  area: Str,
  period: Period,
  rule: Rule,
) -> Bool {
  first = period.from.day_number() - (rule.close_days - 1) - (rule.over_days - 1)
  every day: Date {
    days.covers(gaps, day.day_number())
      == (first <= day.day_number() <= period.to.day_number()
        and state.rainfall.row((area, day)) is none)
  }
}

pub proof fn gaps_fit_stored_rain(
  gaps: [Span],
  survey: Survey,
  state: State,
  area: Str,
  terms: Rule?,
) {
  require has_rain_of(survey, state, area)
  claim if terms is some(rule) and survey.has_gaps(gaps, rule) {
    are_stored_gaps(gaps, state, area, survey.period, rule)
  }
}

// The stored rain on the days with these numbers, from `first` to `last`, in a Depth's units.
spec fn stored_rain(state: State, area: Str, first: Int, last: Int) -> Int {
  decreases last - first + 1

  if last < first { return 0 }
  stored_rain(state, area, first, last - 1) + reading_on(state, area, last)
}

spec fn reading_on(state: State, area: Str, day: Int) -> Int {
  number = time.DayNumber.of(day) else return 0
  state.rainfall.row((area, Date.from_day_number(number)))?.units else 0
}

pub spec fn is_closed_by_stored_rain(state: State, area: Str, day: Date, rule: Rule) -> Bool {
  any start in day.day_number() + 1 - rule.close_days..day.day_number() + 1 {
    stored_rain(state, area, start + 1 - rule.over_days, start) >= rule.rain_mm.units
  }
}

pub proof fn open_day_fits_stored_rain(survey: Survey, state: State, area: Str, terms: Rule?) {
  require has_rain_of(survey, state, area)
  claim if terms is some(rule) and survey.leaves_last_day_open(rule) {
    is_rain_recorded(state, area, Period { from: survey.period.to, to: survey.period.to }, rule)
      and not is_closed_by_stored_rain(state, area, survey.period.to, rule)
  }

  rule = terms else return
  if not survey.leaves_last_day_open(rule) { return }
  spec rain = survey.least_rain(rule)
  spec first = survey.period.from.day_number() - rule.lead_days()
  spec last = survey.period.to.day_number()

  // Each position in `rain` is a stored day, so the rule's sums are sums of stored readings.
  prove every at in 0..rain.size { rain[at].units == reading_on(state, area, first + at) }
  prove not closure.is_closed(rule, rain, rain.size - 1)
  prove every start in last + 1 - rule.close_days..last + 1 {
    stored_rain(state, area, start + 1 - rule.over_days, start) < rule.rain_mm.units
  } by {
    prove not closure.is_triggered(rule, rain, start - first)
    sums_agree(state, area, rain, first, start - first + 1 - rule.over_days, start - first + 1)
  }
}

// `rain` begins on the day with the number `first`.
proof fn sums_agree(state: State, area: Str, rain: [Depth], first: Int, from: Int, to: Int) {
  require 0 <= from <= to <= rain.size
  require every at in 0..rain.size { rain[at].units == reading_on(state, area, first + at) }
  claim rain[from..to].sum(mm => mm.units) == stored_rain(state, area, first + from, first + to - 1)

  if from < to { sums_agree(state, area, rain, first, from, to - 1) }
}

spec fn has_rain_of(survey: Survey, state: State, area: Str) -> Bool {
  first = survey.period.from.day_number() - max_lead_days
  every day: Date {
    if first <= day.day_number() <= survey.period.to.day_number() {
      survey.rain[day.day_number() - first] == state.rainfall.row((area, day))
    }
  }
}

pub spec fn has_stations_of(survey: Survey, state: State, area: Str) -> Bool {
  survey.stations.size + survey.left_out.size == state.stations.count_in(:under(area))
    and every station in survey.stations {
      is_stored_station(station, state, area)
        and must_be_judged(state, area, station.code, survey.period)
    }
    and every station in survey.left_out {
      is_stored_station(station, state, area)
        and is_left_out(station, survey.period)
        and not must_be_judged(state, area, station.code, survey.period)
    }
    and every code: Text {
      if state.stations.row((area, code)) is not none {
        (any station in survey.stations { station.code == code })
          or (any station in survey.left_out { station.code == code })
      }
    }
}

spec fn are_stations_of(stations: [SurveyedStation], state: State, area: Str) -> Bool {
  stations.size == state.stations.count_in(:under(area))
    and every station in stations { is_stored_station(station, state, area) }
    and every code: Text {
      if state.stations.row((area, code)) is not none {
        any station in stations { station.code == code }
      }
    }
}

spec fn is_stored_station(station: SurveyedStation, state: State, area: Str) -> Bool {
  state.stations.row((area, station.code)) is some(stored)
    and station.limits == stored.limits
    and station.retired == stored.retired
    and are_samples_of(station.samples, state, area, station.code)
}

fn read_stations(state: State, area: Str) -> List<SurveyedStation> {
  claim are_stations_of(result, state, area)

  var found = List<SurveyedStation>()
  for row in state.stations.all().under(area) {
    invariant found.size + _rest.rows_left().size() == state.stations.count_in(:under(area))
    invariant every station in found { is_stored_station(station, state, area) }
    invariant every code: Text {
      if state.stations.row((area, code)) is not none {
        _rest.rows_left().get((area, code)) is not none
          or any station in found { station.code == code }
      }
    }

    (_, code) = row.key()
    found.push(SurveyedStation {
      code,
      limits: row.value().limits,
      samples: read_samples(state, area, code),
      retired: row.value().retired,
    })
  }

  found
}

spec fn are_samples_of(samples: [SurveyedSample], state: State, area: Str, station: Str) -> Bool {
  samples.size == state.samples.count_in(:under((area, station)))
    and every sample in samples { is_stored_sample(sample, state, area, station) }
    and every code: Text {
      if state.samples.row((area, station, code)) is not none {
        any sample in samples { sample.code == code }
      }
    }
}

spec fn is_stored_sample(sample: SurveyedSample, state: State, area: Str, station: Str) -> Bool {
  state.samples.row((area, station, sample.code)) is some(stored)
    and sample.collected_on == stored.collected_on
    and sample.estimate == stored.estimate
    and sample.void_reason == stored.voided?.reason
}

fn read_samples(state: State, area: Str, station: Str) -> List<SurveyedSample> {
  claim are_samples_of(result, state, area, station)

  var found = List<SurveyedSample>()
  for row in state.samples.all().under((area, station)) {
    invariant found.size + _rest.rows_left().size()
      == state.samples.count_in(:under((area, station)))
    invariant every sample in found { is_stored_sample(sample, state, area, station) }
    invariant every code: Text {
      if state.samples.row((area, station, code)) is not none {
        _rest.rows_left().get((area, station, code)) is not none
          or any sample in found { sample.code == code }
      }
    }

    ((_, _, code), sample) = (row.key(), row.value())
    found.push(SurveyedSample {
      code,
      collected_on: sample.collected_on,
      estimate: sample.estimate,
      void_reason: sample.voided?.reason,
    })
  }

  found.sort_by(sample => sample.collected_on)
  found
}

// Returns each of the area's closure rules with its code, in the order of those.
pub fn read_rules(state: State, area: Str) -> List<(Text, Rule)> {
  claim result.size == state.closure_rules.count_in(:under(area))
  claim every (code, rule) in result { state.closure_rules.row((area, code)) == rule }
  claim every code: Text {
    if state.closure_rules.row((area, code)) is some(rule) { result.has((code, rule)) }
  }

  claim every j in 0..result.size {
    every i in 0..j { result[i].0 < result[j].0 }
  }

  rows = state.closure_rules.all().under(area).to_list()
  prove every row in rows { row.0.0 == area }
  prove every j in 0..rows.size {
    every i in 0..j { rows[i].0 < rows[j].0 }
  }

  rows.map((((_, code), rule)) => (code, rule))
}
