import ./fixtures { period_in_may, sampled, station_with }

const closed_on_the_third = Calendar {
  period: period_in_may(2, 4),
  closed: [false, true, false],
  lacks_reading: [false, false, false],
}

test "a period includes both of its ends, and each other sample has its reason" {
  thawed = SurveyedSample { ..sampled(3, 2), void_reason: "thawed" }
  station = station_with([
    sampled(5, 920),
    sampled(4, 2),
    sampled(3, 920),
    sampled(2, 2),
    sampled(1, 920),
    thawed,
  ])
  found = assess(station, closed_on_the_third)
  expect found.counted.size == 2 and found.failures == []
  expect found.excluded.map(each => (each.sample.collected_on.day, each.reason))
    == [(5, :outside_period), (3, :closed_after_rain), (1, :outside_period), (3, :voided)]
}

test "a closure excludes clean samples too, which can leave too few" {
  station = station_with([sampled(2, 2), sampled(3, 2)])
  expect passes([station], Calendar.always_open(closed_on_the_third.period))
  expect assess(station, closed_on_the_third).failures == [:too_few_samples]
}

test "an area passes only if it has stations, and all of them pass" {
  clean = station_with([sampled(2, 2), sampled(4, 2)])
  dirty = station_with([sampled(2, 2), sampled(4, 49)])
  expect passes([clean, clean], closed_on_the_third)
  expect not passes([clean, dirty], closed_on_the_third)
  expect not passes([clean, station_with([])], closed_on_the_third)
  expect not passes([], closed_on_the_third)
}

// Only May 1st is known to be open, and only the 4th to be closed.
const with_gaps = Calendar {
  period: period_in_may(1, 4),
  closed: [false, false, false, true],
  lacks_reading: [false, true, true, true],
}

// Returns the station's failures, and the day and reason of each excluded sample.
fn judged_with_gaps(samples: [SurveyedSample]) -> (List<Failure>, List<(Int, ExclusionReason)>) {
  found = assess(station_with(samples), with_gaps)
  expect passes([station_with(samples)], with_gaps) == found.failures.is_empty()
  (found.failures, found.excluded.map(each => (Int(each.sample.collected_on.day), each.reason)))
}

test "a sample in doubt counts, and so a dirty one fails its station" {
  sure = List.filled(2, sampled(1, 2))
  expect judged_with_gaps(sure + [sampled(2, 2), sampled(3, 33)]) == ([], [])
  expect judged_with_gaps(sure + [sampled(2, 2), sampled(3, 49)]) == ([:too_many_high], [])
  expect judged_with_gaps(sure + [sampled(4, 49)]) == ([], [(4, :closed_after_rain)])
}

test "a sample in doubt doesn't make up the number that a station needs" {
  expect judged_with_gaps([sampled(1, 2), sampled(2, each(2, 33))])
    == ([:too_few_samples], [(2, :rainfall_missing)])
}

// Each of these would pass with both of its samples in doubt, or with neither.
test "a clean sample in doubt doesn't offset a dirty one" {
  expect judged_with_gaps(List.filled(2, sampled(1, 14)) + [sampled(2, 2), sampled(3, 33)])
    == ([:mean_too_high], [(2, :rainfall_missing)])
  expect judged_with_gaps(List.filled(8, sampled(1, 2)) + [sampled(2, 33), sampled(3, 49)])
    == ([:too_many_high], [(2, :rainfall_missing)])
}
