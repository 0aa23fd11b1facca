// Gathering an area's stored rows for its classification. The claims say of each list that its
// items are the area's own rows, that no row is left out, and by its size that none comes twice.
import time { Date }
import ./assessment { Sample, Station, is_left_out }
import ./classification { Survey }
import ./closure { Rule, max_lead_days }
import ./days { Period, Span }
import ./state { State }

pub fn read(state: State, area: Str, period: Period) -> Survey {
  claim succeeds == (state.areas.row(area) is not none)
  claim if succeeds {
    result.period == period
      and are_stations_of(result.stations, state, area)
      and has_rain_of(result, state, area)
  }

  _ = state.area(area)
  rain = state.rain(area, Span { from: days.shifted(period.from, -max_lead_days), to: period.to })
  var stations = read_stations(state, area)
  left_out = stations.filter(station => is_left_out(station, period))
  stations.retain(station => not is_left_out(station, period))
  Survey { period, stations, left_out, rain }
}

// Whether there is a reading for each day whose rain could close a day of the period.
pub spec fn is_rain_recorded(state: State, area: Str, period: Period, rule: Rule) -> Bool {
  first = period.from.day_number() - (rule.close_days - 1) - (rule.over_days - 1)
  every day: Date {
    if first <= day.day_number() <= period.to.day_number() {
      state.rainfall.row((area, day)) is not none
    }
  }
}

spec fn has_rain_of(survey: Survey, state: State, area: Str) -> Bool {
  first = survey.period.from.day_number() - max_lead_days
  every day: Date {
    if first <= day.day_number() <= survey.period.to.day_number() {
      survey.rain[day.day_number() - first] == state.rainfall.row((area, day))
    }
  }
}

spec fn are_stations_of(stations: [Station], state: State, area: Str) -> Bool {
  stations.size == state.stations.count_in(:under(area))
    and every station in stations { is_stored_station(station, state, area) }
    and every code: Text {
      if state.stations.row((area, code)) is not none {
        any station in stations { station.code == code }
      }
    }
}

spec fn is_stored_station(station: Station, state: State, area: Str) -> Bool {
  state.stations.row((area, station.code))?.limits == station.limits
    and are_samples_of(station.samples, state, area, station.code)
}

fn read_stations(state: State, area: Str) -> List<Station> {
  claim are_stations_of(result, state, area)

  var found = List<Station>()
  for row in state.stations.all().under(area) {
    invariant found.size + _rest.rows_left().size() == state.stations.count_in(:under(area))
    invariant every station in found { is_stored_station(station, state, area) }
    invariant every code: Text {
      if state.stations.row((area, code)) is not none {
        _rest.rows_left().get((area, code)) is not none
          or any station in found { station.code == code }
      }
    }

    (_, code) = row.key()
    found.push(Station {
      code,
      limits: row.value().limits,
      samples: read_samples(state, area, code),
      retired: row.value().retired,
    })
  }

  found
}

spec fn are_samples_of(samples: [Sample], state: State, area: Str, station: Str) -> Bool {
  samples.size == state.samples.count_in(:under((area, station)))
    and every sample in samples { is_stored_sample(sample, state, area, station) }
    and every code: Text {
      if state.samples.row((area, station, code)) is not none {
        any sample in samples { sample.code == code }
      }
    }
}

spec fn is_stored_sample(sample: Sample, state: State, area: Str, station: Str) -> Bool {
  state.samples.row((area, station, sample.code)) is some(stored)
    and sample.collected_on == stored.collected_on
    and sample.estimate == stored.estimate
    and sample.void_reason == stored.voided?.reason
}

fn read_samples(state: State, area: Str, station: Str) -> List<Sample> {
  claim are_samples_of(result, state, area, station)

  var found = List<Sample>()
  for row in state.samples.all().under((area, station)) {
    invariant found.size + _rest.rows_left().size()
      == state.samples.count_in(:under((area, station)))
    invariant every sample in found { is_stored_sample(sample, state, area, station) }
    invariant every code: Text {
      if state.samples.row((area, station, code)) is not none {
        _rest.rows_left().get((area, station, code)) is not none
          or any sample in found { sample.code == code }
      }
    }

    ((_, _, code), sample) = (row.key(), row.value())
    found.push(Sample {
      code,
      collected_on: sample.collected_on,
      estimate: sample.estimate,
      void_reason: sample.voided?.reason,
    })
  }

  found.sort_by(sample => sample.collected_on)
  found
}

// Returns each of the area's closure rules with its code, in the order of those.
pub fn read_rules(state: State, area: Str) -> List<(Text, Rule)> {
  claim result.size == state.closure_rules.count_in(:under(area))
  claim every (code, rule) in result { state.closure_rules.row((area, code)) == rule }
  claim every code: Text {
    if state.closure_rules.row((area, code)) is some(rule) { result.has((code, rule)) }
  }

  claim every j in 0..result.size {
    every i in 0..j { result[i].0 < result[j].0 }
  }

  rows = state.closure_rules.all().under(area).to_list()
  prove every row in rows { row.0.0 == area }
  prove every j in 0..rows.size {
    every i in 0..j { rows[i].0 < rows[j].0 }
  }

  rows.map((((_, code), rule)) => (code, rule))
}
