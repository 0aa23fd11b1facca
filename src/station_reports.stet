// How a station was judged, as a classification, a trial and a status all show it.
import json { Json }
import time { Date }
import server/http
import ./assessment { Calendar, Excluded, ExclusionReason, SurveyedSample, SurveyedStation }
import ./mpn { Per100Ml }
import ./samples { ResultView, result_view }
import ./standard { Failure, Limits }
import ./state { Retirement }
import ./surveys { Survey }

// The limits of a route whose reply has these reports. An area that fills its quotas takes up to
// 10 s, and its reply can be 240 MB. Other requests are served in the meantime.
pub const report_limits = http.Options { cpu: 60s, time_limit: 120s, memory: 1 << 30 }

// The counts and the mean are of the samples that aren't excluded.
pub data StationReport {
  station: Text,
  limits: Limits,
  passes: Bool,
  failures: List<Failure>,
  counted: Int,
  high: Int,
  below_range: Int,
  above_range: Int,
  geometric_mean: Per100Ml?,
  excluded: List<ExcludedView>,
}

pub StationReport is Json { writes_null = true }

// Whether this shows that station passing those limits, with each of its samples accounted for.
pub spec fn StationReport.clears(self, code: Str, limits: Limits, sample_count: Int) -> Bool {
  @station == code
    and @limits == limits
    and @passes
    and @counted >= limits.min_samples
    and @counted + @excluded.size == sample_count
}

pub fn station_reports(survey: Survey, calendar: Calendar) -> List<StationReport> {
  claim result.size == survey.stations.size
  claim every at, station in survey.stations { result[at] == station_report(station, calendar) }
  claim if assessment.all_meet(survey.stations, calendar) {
    every at, station in survey.stations {
      result[at].clears(station.code, station.limits, station.samples.size)
    }
  }

  survey.stations.map(station => station_report(station, calendar))
}

fn station_report(station: SurveyedStation, calendar: Calendar) -> StationReport {
  spec counted = assessment.counted(station, calendar)
  claim result.station == station.code and result.limits == station.limits
  claim result.passes == standard.meets(counted, station.limits)
  claim result.failures == standard.failures(counted, station.limits)
  claim result.counted == counted.size
  claim result.high
    == counted.count(each => each.mark == :above_range or each.density > station.limits.high_above)
  claim result.below_range == counted.count(each => each.mark == :below_range)
  claim result.above_range == counted.count(each => each.mark == :above_range)

  // It lists just the samples that are excluded.
  claim result.counted + result.excluded.size == station.samples.size
  claim lists_exclusions(result.excluded, station, calendar)

  found = assessment.assess(station, calendar)
  StationReport {
    station: station.code,
    limits: station.limits,
    passes: found.failures.is_empty(),
    failures: found.failures,
    counted: found.counted.size,
    high: standard.high_count(found.counted, station.limits),
    below_range: found.counted.count(each => each.mark == :below_range),
    above_range: found.counted.count(each => each.mark == :above_range),
    geometric_mean: standard.geometric_mean(found.counted, station.limits),
    excluded: found.excluded.map(excluded_view),
  }
}

// A retired station that's left out of the judgment, so all of its samples are excluded.
pub data RetiredReport is Json { station: Text, retired: Retirement, excluded: List<ExcludedView> }

// Whether this shows that station as retired, with each of its samples excluded.
pub spec fn RetiredReport.accounts_for(
  self,
  code: Str,
  retired: Retirement?,
  sample_count: Int,
) -> Bool {
  @station == code and @retired == retired and @excluded.size == sample_count
}

pub fn retired_reports(survey: Survey) -> List<RetiredReport> {
  claim result.size == survey.left_out.size
  claim every at, station in survey.left_out {
    result[at] == retired_report(station, Calendar.always_open(survey.period))
  }

  claim every at, station in survey.left_out {
    if assessment.is_left_out(station, survey.period) {
      result[at].accounts_for(station.code, station.retired, station.samples.size)
    }
  }

  open = Calendar.always_open(survey.period)
  survey.left_out.map(station => retired_report(station, open))
}

fn retired_report(station: SurveyedStation, calendar: Calendar) -> RetiredReport {
  claim result.station == station.code and result.retired == station.retired
  claim lists_exclusions(result.excluded, station, calendar)
  claim if assessment.is_left_out(station, calendar.period) {
    result.excluded.size == station.samples.size
  }

  RetiredReport {
    station: station.code,
    retired: station.retired else panic("only a retired station is left out"),
    excluded: assessment.assess(station, calendar).excluded.map(excluded_view),
  }
}

// `note` is what the officer wrote, for a sample that was voided.
pub data ExcludedView is Json {
  sample: Text,
  collected_on: Date,
  result: ResultView,
  reason: ExclusionReason,
  note: Text?,
}

spec fn ExcludedView.shows(self, sample: SurveyedSample) -> Bool {
  @sample == sample.code
    and @collected_on == sample.collected_on
    and @result.mark == sample.estimate.mark
    and @result.per_100_ml == sample.estimate.density
    and @note == sample.void_reason
}

// Whether this has just the station's excluded samples, each with its reason.
spec fn lists_exclusions(
  excluded: [ExcludedView],
  station: SurveyedStation,
  calendar: Calendar,
) -> Bool {
  policy = assessment.doubt_policy(station, calendar)
  every sample in station.samples {
    if assessment.exclusion(sample, calendar, station.limits, policy) is some(reason) {
      any listed in excluded { listed.shows(sample) and listed.reason == reason }
    }
  }
    and every listed in excluded {
      any sample in station.samples {
        listed.shows(sample)
          and assessment.exclusion(sample, calendar, station.limits, policy) == listed.reason
      }
    }
}

fn excluded_view(excluded: Excluded) -> ExcludedView {
  claim result.shows(excluded.sample) and result.reason == excluded.reason

  Excluded { sample, reason } = excluded
  ExcludedView {
    sample: sample.code,
    collected_on: sample.collected_on,
    result: result_view(sample.estimate),
    reason,
    note: sample.void_reason,
  }
}
