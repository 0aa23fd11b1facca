import ./mpn { Density }

pub fn may(day: Int) -> Day { time.Date.of(2026, 5, day) else panic("May has that day") }

pub fn sampled(day: Int, density: Density) -> Sample {
  Sample { code: "s{day}", collected_on: may(day), estimate: Estimate { mark: :in_range, density } }
}

pub fn station_with(samples: [Sample]) -> Station {
  limits = Limits { min_samples: 2, max_geometric_mean: 14, high_above: 43, max_high_percent: 10 }
  Station { code: "pier", limits, samples: copy samples }
}

const closed_on_the_third = Calendar {
  period: Period { from: may(2), to: may(4) },
  closed: [false, true, false],
}

test "a period includes both of its ends, and each other sample has its reason" {
  thawed = Sample { ..sampled(3, 2), void_reason: "thawed" }
  station = station_with([
    sampled(5, 920),
    sampled(4, 2),
    sampled(3, 920),
    sampled(2, 2),
    sampled(1, 920),
    thawed,
  ])
  found = assess(station, closed_on_the_third)
  expect found.counted.size == 2 and found.failures == []
  expect found.excluded.map(each => (each.sample.collected_on.day, each.reason))
    == [(5, :outside_period), (3, :closed_after_rain), (1, :outside_period), (3, :voided)]
}

test "a closure excludes clean samples too, which can leave too few" {
  station = station_with([sampled(2, 2), sampled(3, 2)])
  expect passes([station], Calendar.always_open(closed_on_the_third.period))
  expect assess(station, closed_on_the_third).failures == [:too_few_samples]
}

test "an area passes only if it has stations, and all of them pass" {
  clean = station_with([sampled(2, 2), sampled(4, 2)])
  dirty = station_with([sampled(2, 2), sampled(4, 49)])
  expect passes([clean, clean], closed_on_the_third)
  expect not passes([clean, dirty], closed_on_the_third)
  expect not passes([clean, station_with([])], closed_on_the_third)
  expect not passes([], closed_on_the_third)
}
