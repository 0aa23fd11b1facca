// Which of a station's samples count, and whether an area's stations pass with those.
import json { Json }
import time
import ./days { Day, Period }
import ./mpn { Estimate }
import ./standard { Failure, Limits }
import ./state { Retirement }

pub data Sample { code: Text, collected_on: Day, estimate: Estimate, void_reason: Text? = none }
pub data Station { code: Text, limits: Limits, samples: List<Sample>, retired: Retirement? = none }

// Whether the area is closed on each day of a period.
pub data Calendar { period: Period, closed: List<Bool> } where closed.size == period.days()

pub fn Calendar.always_open(period: Period) -> Calendar {
  claim result.period == period and not result.closed.has(true)

  Calendar { period, closed: List.filled(period.days(), false) }
}

pub fn Calendar.closed_count(self) -> Int { @closed.count(closed => closed) }

pub type Reason = voided | outside_period | closed_after_rain
pub Reason is Json

// Returns why a sample doesn't count, or none if it does. Its result plays no part in that.
pub fn exclusion(sample: Sample, calendar: Calendar) -> Reason? {
  spec day = sample.collected_on.day_number()
  spec first = calendar.period.from.day_number()
  spec is_valid = sample.void_reason is none
  spec is_inside = first <= day <= calendar.period.to.day_number()
  claim (result == :voided) == not is_valid
  claim (result == :outside_period) == (is_valid and not is_inside)
  claim (result == :closed_after_rain) == (is_valid and is_inside and calendar.closed[day - first])

  if sample.void_reason is not none { return :voided }
  offset = time.days_between(calendar.period.from, sample.collected_on)
  is_closed = calendar.closed.get(offset) else return :outside_period
  if is_closed { :closed_after_rain } else { none }
}

// Whether a station is retired and has nothing to judge. This takes no calendar, since a closure
// mustn't excuse a station by excluding its samples.
pub fn is_left_out(station: Station, period: Period) -> Bool {
  spec first = period.from.day_number()
  spec last = period.to.day_number()
  claim result
    == (station.retired is not none and every sample in station.samples {
      sample.void_reason is not none or not (first <= sample.collected_on.day_number() <= last)
    })

  station.retired is not none
    and station.samples.all(
      sample => sample.void_reason is not none or not period.has(sample.collected_on)
    )
}

pub data Excluded { sample: Sample, reason: Reason }

pub data Assessment { counted: List<Estimate>, excluded: List<Excluded>, failures: List<Failure> }

pub fn assess(station: Station, calendar: Calendar) -> Assessment {
  claim result.counted == counted(station, calendar)
  claim result.failures == standard.failures(result.counted, station.limits)
  claim result.failures.is_empty() == standard.meets(result.counted, station.limits)

  // No sample is dropped without a word.
  claim result.counted.size + result.excluded.size == station.samples.size
  claim every sample in station.samples {
    if exclusion(sample, calendar) is some(reason) {
      result.excluded.has(Excluded { sample, reason })
    }
  }

  claim every each in result.excluded {
    station.samples.has(each.sample) and exclusion(each.sample, calendar) == each.reason
  }

  results = counted(station, calendar)
  Assessment {
    counted: results,
    excluded: station.samples.filter_map(sample => Excluded {
      sample,
      reason: try exclusion(sample, calendar),
    }),
    failures: standard.failures(results, station.limits),
  }
}

pub fn counted(station: Station, calendar: Calendar) -> List<Estimate> {
  claim result == station.samples
    .filter(sample => exclusion(sample, calendar) is none)
    .map(sample => sample.estimate)

  station.samples.filter_map(sample => if exclusion(sample, calendar) is none {
    some(sample.estimate)
  } else {
    none
  })
}

// An area with no stations has nothing to show that it's clean.
pub spec fn all_meet(stations: [Station], calendar: Calendar) -> Bool {
  stations.size > 0
    and every station in stations { standard.meets(counted(station, calendar), station.limits) }
}

pub fn passes(stations: [Station], calendar: Calendar) -> Bool {
  claim result == all_meet(stations, calendar)

  not stations.is_empty()
    and stations.all(
      station => standard.failures(counted(station, calendar), station.limits).is_empty()
    )
}
