// Which of a station's samples count, and whether an area's stations pass with those.
import json { Json }
import time
import ./days { Day, Period }
import ./mpn { Estimate }
import ./standard { Failure, Limits }
import ./state { Retirement }

// What a survey takes from a stored Sample or Station, which is just what it needs to judge them.
pub data SurveyedSample {
  code: Text,
  collected_on: Day,
  estimate: Estimate,
  void_reason: Text? = none,
}

pub data SurveyedStation {
  code: Text,
  limits: Limits,
  samples: List<SurveyedSample>,
  retired: Retirement? = none,
}

// For each day of a period, whether the area is known to be closed, and whether a rainfall reading
// that could close it is missing.
pub data Calendar { period: Period, closed: List<Bool>, lacks_reading: List<Bool> }
  where closed.size == period.days() and lacks_reading.size == period.days()

pub fn Calendar.always_open(period: Period) -> Calendar {
  claim result.period == period and not result.closed.has(true)
  claim not result.lacks_reading.has(true)

  no_days = List.filled(period.days(), false)
  Calendar { period, closed: no_days, lacks_reading: no_days }
}

pub fn Calendar.closed_count(self) -> Int { @closed.count(closed => closed) }

fn Calendar.lacks_reading_on(self, day: Day) -> Bool {
  @lacks_reading.get(time.days_between(@period.from, day)) == true
}

// A sample is in doubt if a missing reading may have closed its day. This says which of those count
// at a station. The worst case for a limit is to lose just the ones that help to meet it, which is
// `exclude_helpful` with that limit's failure.
pub type DoubtPolicy = count_all | exclude_helpful(Failure)

pub type ExclusionReason = voided | outside_period | closed_after_rain | rainfall_missing
pub ExclusionReason is Json

// Returns why a sample doesn't count, or none if it does. Its result plays no part in that, unless
// it's in doubt.
pub fn exclusion(
  sample: SurveyedSample,
  calendar: Calendar,
  limits: Limits,
  policy: DoubtPolicy,
) -> ExclusionReason? {
  spec day = sample.collected_on.day_number()
  spec first = calendar.period.from.day_number()
  spec is_valid = sample.void_reason is none
  spec is_inside = first <= day <= calendar.period.to.day_number()
  claim (result == :voided) == not is_valid
  claim (result == :outside_period) == (is_valid and not is_inside)
  claim (result == :closed_after_rain) == (is_valid and is_inside and calendar.closed[day - first])
  claim (result == :rainfall_missing)
    == (is_valid
      and is_inside
      and not calendar.closed[day - first]
      and calendar.lacks_reading[day - first]
      and policy is :exclude_helpful(failure)
      and standard.helps_avoid(sample.estimate, limits, failure))

  if sample.void_reason is not none { return :voided }
  offset = time.days_between(calendar.period.from, sample.collected_on)
  is_closed = calendar.closed.get(offset) else return :outside_period
  if is_closed { return :closed_after_rain }
  is_in_doubt = calendar.lacks_reading[offset]
  if not is_in_doubt { return none }
  match policy {
    :count_all => none
    :exclude_helpful(failure) => if standard.helps_avoid(sample.estimate, limits, failure) {
      :rainfall_missing
    } else {
      none
    }
  }
}

// A station mustn't pass because of a sample in doubt. So they all count, unless it passes with
// them all but would miss a limit without some. The policy is then the worst case for the first
// such limit, and the station fails.
pub fn doubt_policy(station: SurveyedStation, calendar: Calendar) -> DoubtPolicy {
  spec results = results_of(station.samples, calendar, station.limits, :count_all)
  claim if not calendar.lacks_reading.has(true) { result is :count_all }
  claim if result is :exclude_helpful(failure) { not clears_worst_case(station, calendar, failure) }
  claim if standard.meets(results, station.limits) {
    if result is :count_all {
      every failure: Failure { clears_worst_case(station, calendar, failure) }
    }
  } else {
    result is :count_all
  }

  if not station.samples.any(sample => calendar.lacks_reading_on(sample.collected_on)) {
    prove every failure: Failure {
      results_of(station.samples, calendar, station.limits, :exclude_helpful(failure)) == results
    } by {
      policies_agree_without_doubt(station.samples, calendar, station.limits, failure)
    }

    return :count_all
  }

  first_missed = Failure.all.first_where(failure => fails_worst_case(station, calendar, failure))
    else return :count_all
  with_them_all = counted_with(station, calendar, :count_all)
  passes_with_them_all = standard.failures(with_them_all, station.limits).is_empty()
  if passes_with_them_all { :exclude_helpful(first_missed) } else { :count_all }
}

fn fails_worst_case(station: SurveyedStation, calendar: Calendar, failure: Failure) -> Bool {
  worst = counted_with(station, calendar, :exclude_helpful(failure))
  standard.has_failure(worst, station.limits, failure)
}

spec fn clears_worst_case(station: SurveyedStation, calendar: Calendar, failure: Failure) -> Bool {
  worst = results_of(station.samples, calendar, station.limits, :exclude_helpful(failure))
  standard.avoids(worst, station.limits, failure)
}

proof fn policies_agree_without_doubt(
  samples: [SurveyedSample],
  calendar: Calendar,
  limits: Limits,
  failure: Failure,
) {
  require every sample in samples { not calendar.lacks_reading_on(sample.collected_on) }
  claim results_of(samples, calendar, limits, :exclude_helpful(failure))
    == results_of(samples, calendar, limits, :count_all)

  if samples.size > 0 {
    policies_agree_without_doubt(samples[..samples.size - 1], calendar, limits, failure)
  }
}

// Whether a station is retired and has nothing to judge. This takes no calendar, since a closure
// mustn't excuse a station by excluding its samples.
pub fn is_left_out(station: SurveyedStation, period: Period) -> Bool {
  spec first = period.from.day_number()
  spec last = period.to.day_number()
  claim result
    == (station.retired is not none and every sample in station.samples {
      sample.void_reason is not none or not (first <= sample.collected_on.day_number() <= last)
    })

  station.retired is not none
    and station.samples.all(
      sample => sample.void_reason is not none or not period.has(sample.collected_on)
    )
}

pub data Excluded { sample: SurveyedSample, reason: ExclusionReason }

pub data Assessment { counted: List<Estimate>, excluded: List<Excluded>, failures: List<Failure> }

pub fn assess(station: SurveyedStation, calendar: Calendar) -> Assessment {
  spec its_policy = doubt_policy(station, calendar)
  claim result.counted == counted(station, calendar)
  claim result.failures == standard.failures(result.counted, station.limits)
  claim result.failures.is_empty() == standard.meets(result.counted, station.limits)

  // No sample is dropped without a word.
  claim result.counted.size + result.excluded.size == station.samples.size
  claim every sample in station.samples {
    if exclusion(sample, calendar, station.limits, its_policy) is some(reason) {
      result.excluded.has(Excluded { sample, reason })
    }
  }

  claim every each in result.excluded {
    station.samples.has(each.sample)
      and exclusion(each.sample, calendar, station.limits, its_policy) == each.reason
  }

  policy = doubt_policy(station, calendar)
  results = counted_with(station, calendar, policy)
  excluded = station.samples.filter_map(sample => Excluded {
    sample,
    reason: try exclusion(sample, calendar, station.limits, policy),
  })

  spec kept =
    station.samples.count(sample => exclusion(sample, calendar, station.limits, policy) is none)
  prove results.size == kept
  prove excluded.size == station.samples.size - kept
  Assessment { counted: results, excluded, failures: standard.failures(results, station.limits) }
}

pub fn counted(station: SurveyedStation, calendar: Calendar) -> List<Estimate> {
  claim if not calendar.lacks_reading.has(true) {
    result == results_of(station.samples, calendar, station.limits, :count_all)
  }

  counted_with(station, calendar, doubt_policy(station, calendar))
}

fn counted_with(
  station: SurveyedStation,
  calendar: Calendar,
  policy: DoubtPolicy,
) -> List<Estimate> {
  claim result == results_of(station.samples, calendar, station.limits, policy)

  station.samples.filter_map(sample => {
    reason = exclusion(sample, calendar, station.limits, policy)
    if reason is none { some(sample.estimate) } else { none }
  })
}

spec fn results_of(
  samples: [SurveyedSample],
  calendar: Calendar,
  limits: Limits,
  policy: DoubtPolicy,
) -> [Estimate] {
  samples
    .filter(sample => exclusion(sample, calendar, limits, policy) is none)
    .map(sample => sample.estimate)
}

// An area with no stations has nothing to show that it's clean.
pub spec fn all_meet(stations: [SurveyedStation], calendar: Calendar) -> Bool {
  stations.size > 0
    and every station in stations { standard.meets(counted(station, calendar), station.limits) }
}

pub fn passes(stations: [SurveyedStation], calendar: Calendar) -> Bool {
  claim result == all_meet(stations, calendar)

  not stations.is_empty()
    and stations.all(
      station => standard.failures(counted(station, calendar), station.limits).is_empty()
    )
}

// Whether `actual` lacks no reading, and differs from this only on days that are in doubt.
pub spec fn Calendar.could_be(self, actual: Calendar) -> Bool {
  actual.period == @period and not actual.lacks_reading.has(true) and every day, closed in @closed {
    if closed or not @lacks_reading[day] { actual.closed[day] == closed }
  }
}

pub proof fn doubt_never_helps(station: SurveyedStation, known: Calendar, actual: Calendar) {
  require known.could_be(actual)
  require standard.meets(counted(station, known), station.limits)
  claim standard.meets(counted(station, actual), station.limits)

  prove doubt_policy(station, known) is :count_all

  (samples, limits) = (station.samples, station.limits)
  results = results_of(samples, actual, limits, :count_all)
  prove every failure: Failure { standard.avoids(results, limits, failure) } by {
    worst_case_is_worst(samples, limits, known, actual, failure)
    standard.no_worse_passes_too(
      results,
      results_of(samples, known, limits, :exclude_helpful(failure)),
      limits,
      failure,
    )
  }
}

proof fn worst_case_is_worst(
  samples: [SurveyedSample],
  limits: Limits,
  known: Calendar,
  actual: Calendar,
  failure: Failure,
) {
  require known.could_be(actual)
  claim standard.is_no_worse(
    results_of(samples, actual, limits, :count_all),
    results_of(samples, known, limits, :exclude_helpful(failure)),
    limits,
    failure,
  )

  last = samples.last() else return
  earlier = samples[..samples.size - 1]
  worst_case_is_worst(earlier, limits, known, actual, failure)
  standard.stays_no_worse(
    results_of(earlier, actual, limits, :count_all),
    results_of(earlier, known, limits, :exclude_helpful(failure)),
    last.estimate,
    limits,
    failure,
  )
}
