// A survey has all that's stored about an area for a period. A classification, a trial, an adoption
// and a status are each worked out from one.
import time { Date }
import ./assessment { SurveyedSample, SurveyedStation, is_left_out }
import ./closure { Depth, Rule, max_lead_days }
import ./days { Period, Span }
import ./state { State }

// All that's known about an area. `stations` are those to be judged, and `left_out` are the retired
// ones that have nothing to judge. `rain` begins `max_lead_days` before the period, and has none
// for a day with no record.
pub data Survey {
  period: Period,
  stations: List<SurveyedStation>,
  left_out: List<SurveyedStation>,
  rain: List<Depth?>,
} where rain.size == max_lead_days + period.days()

// The days whose rain could close a day of the period under this rule.
pub fn Survey.rain_for(self, rule: Rule) -> [Depth?] {
  claim result == @rain[@rain.size - @period.days() - rule.lead_days()..]

  @rain[max_lead_days - rule.lead_days()..]
}

// The days that any of these rules needs, and that have no reading.
pub fn Survey.missing_rainfall(self, rules: [Rule]) -> List<Span> {
  claim if rules is [rule] { @has_gaps(result, rule) }

  longest = rules.max_by(rule => rule.lead_days()) else return []
  first = days.shifted(@period.from, -longest.lead_days())
  days.spans(first, @rain_for(longest).map(mm => mm is none))
}

// Whether these are just the days that the rule needs, and that have no reading.
pub spec fn Survey.has_gaps(self, gaps: [Span], rule: Rule) -> Bool {
  (needed, first) = (@rain_for(rule), @period.from.day_number() - rule.lead_days())
  every day: Int {
    days.covers(gaps, day) == (0 <= day - first < needed.size and needed[day - first] is none)
  }
}

// The claims from here on say of each list that its items are the area's own rows, that no row is
// left out, and by its size that none comes twice.
pub fn read(state: State, area: Str, period: Period) -> Survey {
  claim succeeds == (state.areas.row(area) is not none)
  claim if succeeds {
    result.period == period
      and has_stations_of(result, state, area)
      and has_rain_of(result, state, area)
  }

  _ = state.area(area)
  rain = state.rain(area, Span { from: days.shifted(period.from, -max_lead_days), to: period.to })
  all = read_stations(state, area)
  prove every station in all {
    is_left_out(station, period) == not must_be_judged(state, area, station.code, period)
  } by {
    left_out_fits_stored_rows(station, state, area, period)
  }

  (stations, left_out) = split(all, period)
  Survey { period, stations, left_out, rain }
}

// Returns the stations to be judged, and those that are left out.
fn split(
  take stations: List<SurveyedStation>,
  period: Period,
) -> (List<SurveyedStation>, List<SurveyedStation>) {
  claim result.0.size + result.1.size == (old stations).size
  claim every station in result.0 {
    (old stations).has(station) and not is_left_out(station, period)
  }

  claim every station in result.1 { (old stations).has(station) and is_left_out(station, period) }
  claim every station in old stations { result.0.has(station) or result.1.has(station) }

  var judged = List<SurveyedStation>(), left_out = List<SurveyedStation>()
  for station in take stations {
    if is_left_out(station, period) { left_out.push(station) } else { judged.push(station) }
  }

  (judged, left_out)
}

proof fn left_out_fits_stored_rows(
  station: SurveyedStation,
  state: State,
  area: Str,
  period: Period,
) {
  require is_stored_station(station, state, area)
  claim is_left_out(station, period) == not must_be_judged(state, area, station.code, period)
}

// Whether a stored station has a sample in the period that isn't void.
pub spec fn has_result(state: State, area: Str, station: Str, period: Period) -> Bool {
  any code: Text {
    state.samples.row((area, station, code)) is some(sample)
      and sample.voided is none
      and period.from.day_number() <= sample.collected_on.day_number() <= period.to.day_number()
  }
}

pub spec fn must_be_judged(state: State, area: Str, station: Str, period: Period) -> Bool {
  state.stations.row((area, station)) is some(stored)
    and (stored.retired is none or has_result(state, area, station, period))
}

pub spec fn has_rain_of(survey: Survey, state: State, area: Str) -> Bool {
  first = survey.period.from.day_number() - max_lead_days
  every day: Date {
    if first <= day.day_number() <= survey.period.to.day_number() {
      survey.rain[day.day_number() - first] == state.rainfall.row((area, day))
    }
  }
}

pub spec fn has_stations_of(survey: Survey, state: State, area: Str) -> Bool {
  survey.stations.size + survey.left_out.size == state.stations.count_in(:under(area))
    and every station in survey.stations {
      is_stored_station(station, state, area)
        and must_be_judged(state, area, station.code, survey.period)
    }
    and every station in survey.left_out {
      is_stored_station(station, state, area)
        and is_left_out(station, survey.period)
        and not must_be_judged(state, area, station.code, survey.period)
    }
    and every code: Text {
      if state.stations.row((area, code)) is not none {
        (any station in survey.stations { station.code == code })
          or (any station in survey.left_out { station.code == code })
      }
    }
}

spec fn are_stations_of(stations: [SurveyedStation], state: State, area: Str) -> Bool {
  stations.size == state.stations.count_in(:under(area))
    and every station in stations { is_stored_station(station, state, area) }
    and every code: Text {
      if state.stations.row((area, code)) is not none {
        any station in stations { station.code == code }
      }
    }
}

spec fn is_stored_station(station: SurveyedStation, state: State, area: Str) -> Bool {
  state.stations.row((area, station.code)) is some(stored)
    and station.limits == stored.limits
    and station.retired == stored.retired
    and are_samples_of(station.samples, state, area, station.code)
}

fn read_stations(state: State, area: Str) -> List<SurveyedStation> {
  claim are_stations_of(result, state, area)

  var found = List<SurveyedStation>()
  for row in state.stations.all().under(area) {
    invariant found.size + _rest.rows_left().size() == state.stations.count_in(:under(area))
    invariant every station in found { is_stored_station(station, state, area) }
    invariant every code: Text {
      if state.stations.row((area, code)) is not none {
        _rest.rows_left().get((area, code)) is not none
          or any station in found { station.code == code }
      }
    }

    (_, code) = row.key()
    found.push(SurveyedStation {
      code,
      limits: row.value().limits,
      samples: read_samples(state, area, code),
      retired: row.value().retired,
    })
  }

  found
}

spec fn are_samples_of(samples: [SurveyedSample], state: State, area: Str, station: Str) -> Bool {
  samples.size == state.samples.count_in(:under((area, station)))
    and every sample in samples { is_stored_sample(sample, state, area, station) }
    and every code: Text {
      if state.samples.row((area, station, code)) is not none {
        any sample in samples { sample.code == code }
      }
    }
}

spec fn is_stored_sample(sample: SurveyedSample, state: State, area: Str, station: Str) -> Bool {
  state.samples.row((area, station, sample.code)) is some(stored)
    and sample.collected_on == stored.collected_on
    and sample.estimate == stored.estimate
    and sample.void_reason == stored.voided?.reason
}

fn read_samples(state: State, area: Str, station: Str) -> List<SurveyedSample> {
  claim are_samples_of(result, state, area, station)

  var found = List<SurveyedSample>()
  for row in state.samples.all().under((area, station)) {
    invariant found.size + _rest.rows_left().size()
      == state.samples.count_in(:under((area, station)))
    invariant every sample in found { is_stored_sample(sample, state, area, station) }
    invariant every code: Text {
      if state.samples.row((area, station, code)) is not none {
        _rest.rows_left().get((area, station, code)) is not none
          or any sample in found { sample.code == code }
      }
    }

    ((_, _, code), sample) = (row.key(), row.value())
    found.push(SurveyedSample {
      code,
      collected_on: sample.collected_on,
      estimate: sample.estimate,
      void_reason: sample.voided?.reason,
    })
  }

  found.sort_by(sample => sample.collected_on)
  found
}

// Returns each of the area's closure rules with its code, in the order of those.
pub fn read_rules(state: State, area: Str) -> List<(Text, Rule)> {
  claim result.size == state.closure_rules.count_in(:under(area))
  claim every (code, rule) in result { state.closure_rules.row((area, code)) == rule }
  claim every code: Text {
    if state.closure_rules.row((area, code)) is some(rule) { result.has((code, rule)) }
  }

  claim every j in 0..result.size {
    every i in 0..j { result[i].0 < result[j].0 }
  }

  rows = state.closure_rules.all().under(area).to_list()
  prove every row in rows { row.0.0 == area }
  prove every j in 0..rows.size {
    every i in 0..j { rows[i].0 < rows[j].0 }
  }

  rows.map((((_, code), rule)) => (code, rule))
}
