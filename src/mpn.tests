// The usual test, with the same number of tubes at 10, 1 and 0.1 mL.
fn decimal_series(tubes: TubeCount, first: Int, second: Int, third: Int) -> Series {
  [
    Dilution { ml: 10, tubes, positive: first },
    Dilution { ml: 1, tubes, positive: second },
    Dilution { ml: 0.1, tubes, positive: third },
  ]
}

fn table_entry(tubes: TubeCount, first: Int, second: Int, third: Int) -> Text {
  estimate(decimal_series(tubes, first, second, third)).reported()
}

// These are from the published tables for five tubes and for three.
test table_entry {
  5, 0, 0, 0 => "<1.8"
  5, 0, 0, 1 => "1.8"
  5, 1, 0, 0 => "2"
  5, 2, 0, 0 => "4.5"
  5, 3, 0, 0 => "7.8"
  5, 3, 2, 0 => "14"
  5, 4, 0, 0 => "13"
  5, 4, 2, 1 => "26"
  5, 5, 0, 0 => "23"
  5, 5, 1, 0 => "33"
  5, 5, 2, 0 => "49"
  5, 5, 3, 0 => "79"
  5, 5, 4, 0 => "130"
  5, 5, 5, 0 => "240"
  5, 5, 5, 2 => "540"
  5, 5, 5, 3 => "920"
  5, 5, 5, 4 => "1600"
  5, 5, 5, 5 => ">1600"
  3, 0, 0, 0 => "<3"
  3, 1, 0, 0 => "3.6"
  3, 2, 1, 0 => "15"
  3, 3, 1, 0 => "43"
  3, 3, 2, 0 => "93"
  3, 3, 3, 1 => "460"
  3, 3, 3, 3 => ">1100"
}

fn single_dilution(ml: Volume, tubes: TubeCount, positive: Int) -> Text {
  estimate([Dilution { ml, tubes, positive }]).reported()
}

// One dilution has a closed form: 100 * ln(tubes / negative) / ml.
test single_dilution {
  10, 10, 0          => "<1.1"
  10, 10, 5          => "6.9"
  10, 10, 10         => ">23"
  1_000, 100, 0      => "<0.001"
  0.000001, 100, 100 => ">460000000"
}

test "the widest series still have a range" {
  weakest = List.filled(10, Dilution { ml: 1_000, tubes: 100, positive: 0 })
  strongest = List.filled(10, Dilution { ml: 0.000001, tubes: 100, positive: 100 })
  expect estimate(weakest).reported() == "<0.0001"
  expect estimate(strongest).reported() == ">690000000"
}

test "a series needs two tubes" {
  expect Series.of([]) is none
  expect Series.of([Dilution { ml: 10, tubes: 1, positive: 1 }]) is none
}

// The log of the chance of these tubes, written from the definition and not from the slope.
fn log_likelihood(series: Series, per_100_ml: F64) -> F64 {
  var total = 0.0
  for dilution in series {
    expected = per_100_ml / 100.0 * F64(dilution.ml)
    total += F64(dilution.positive) * (-(-expected).expm1()).ln()
    total -= F64(dilution.tubes - dilution.positive) * expected
  }

  total
}

// Two figures are within 5% of the peak, so 11% to either side has to be less likely.
test "no other concentration explains the tubes better" (series: Series) {
  found = estimate(series)
  if found.mark != :in_range { return }
  best = log_likelihood(series, F64(found.density))
  for factor in [0.01, 0.5, 0.89, 1.11, 2.0, 100.0] {
    expect log_likelihood(series, F64(found.density) * factor) < best
  }
}

// Closes in on the peak by comparing likelihoods, a third of the interval at a time.
fn peak_of(series: Series) -> F64 {
  var low = 1e-6, high = 1e10
  for _ in 0..60 {
    third = (high / low).pow(1.0 / 3.0)
    if log_likelihood(series, low * third) < log_likelihood(series, high / third) {
      low *= third
    } else {
      high /= third
    }
  }

  low
}

// A likelihood is flat at its peak, so the search is only trusted to a hundredth of a figure.
fn expect_nearest_to_peak(series: Series) {
  found = estimate(series)
  if found.mark != :in_range { return }
  peak = peak_of(series)
  expect (F64(found.density) - peak).abs() <= 0.51 * 10.0.pow(peak.log10().floor() - 1.0)
  expect "{found.density.units}".trim_chars("0").size <= 2
}

test "an estimate is the two-figure number nearest to the likelihood's peak" (series: Series) {
  expect_nearest_to_peak(series)
}

test "so is each entry of the five-tube table" {
  expect_nearest_to_peak(decimal_series(5, each(0..=5), each(0..=5), each(0..=5)))
}

test "every estimate is within its test's range, in any order of dilutions" (series: Series) {
  clean = estimate(series.map(dilution => Dilution { ..dilution, positive: 0 }))
  dirty = estimate(series.map(dilution => Dilution { ..dilution, positive: dilution.tubes }))
  expect clean.density <= estimate(series).density <= dirty.density
  expect estimate(series.reversed()) == estimate(series)
}

// The peak is 0.125 to more places than a float has, so rounding errors decide the second figure.
test "an estimate halfway between two numbers doesn't depend on the order of dilutions" {
  series: Series = [
    Dilution { ml: 0.000001, tubes: 4, positive: 4 },
    Dilution { ml: 0.000004, tubes: 1, positive: 1 },
    Dilution { ml: 999.999999, tubes: 4, positive: 0 },
  ]

  expect estimate(series.reversed()) == estimate(series)
}

test "one more positive tube never lowers the estimate" {
  (a, b, c) = (each(0..=5), each(0..=5), each(0..=5))
  before = estimate(decimal_series(5, a, b, c)).density
  expect estimate(decimal_series(5, min(a + 1, 5), b, c)).density >= before
  expect estimate(decimal_series(5, a, min(b + 1, 5), c)).density >= before
  expect estimate(decimal_series(5, a, b, min(c + 1, 5))).density >= before
}

fn counted(mark: Mark, density: Density, limit: Density) -> Per100Ml {
  Estimate { mark, density }.counts_as(limit)
}

test counted {
  :in_range, 49, 14      => 49
  :in_range, 1.6, 14     => 1.6
  :below_range, 1.8, 14  => 1.8
  :above_range, 1600, 14 => 1700
  :above_range, 99, 14   => 100
  :above_range, 100, 14  => 110
  :above_range, 14, 14   => 15
  :above_range, 1.6, 14  => 15
  :above_range, 16, 200  => 210
}
