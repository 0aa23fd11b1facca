// Stations and samples for the tests that don't run the server.
import time
import ./assessment { SurveyedSample, SurveyedStation }
import ./days { Day, Period }
import ./mpn { Density, Estimate }
import ./standard { Limits }

fn day_in_may(day: Int) -> Day { time.Date.of(2026, 5, day) else panic("May has that day") }

pub fn period_in_may(from: Int, to: Int) -> Period {
  Period { from: day_in_may(from), to: day_in_may(to) }
}

pub fn sampled(day: Int, density: Density) -> SurveyedSample {
  SurveyedSample {
    code: "s{day}",
    collected_on: day_in_may(day),
    estimate: Estimate { mark: :in_range, density },
  }
}

pub fn station_with(samples: [SurveyedSample]) -> SurveyedStation {
  limits = Limits { min_samples: 2, max_geometric_mean: 14, high_above: 43, max_high_percent: 10 }
  SurveyedStation { code: "pier", limits, samples: copy samples }
}
