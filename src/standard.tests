const usual = Limits {
  min_samples: 3,
  max_geometric_mean: 14,
  high_above: 43,
  max_high_percent: 10,
}

fn measured(densities: [Density]) -> List<Estimate> {
  densities.map(density => Estimate { mark: :in_range, density })
}

fn copies(count: Size, density: Density) -> List<Estimate> { measured(List.filled(count, density)) }

test "a station needs its fewest samples, however clean they are" {
  expect failures([], usual) == [:too_few_samples]
  expect failures(copies(2, 2), usual) == [:too_few_samples]
  expect failures(copies(3, 2), usual) == []
  expect geometric_mean([], usual) is none
}

test "a mean exactly at the limit passes, and any more fails" {
  expect failures(copies(each(3, 15, 30, 1_000), 14), usual) == []
  expect failures(measured([7, 14, 28]), usual) == []
  expect geometric_mean(measured([7, 14, 28]), usual) == 14
  expect failures(copies(999, 14) + measured([14.000001]), usual) == [:mean_too_high]
}

test "a share exactly at the limit passes, and a result at the threshold isn't high" {
  expect failures(copies(9, 2) + measured([49]), usual) == []
  expect failures(copies(8, 2) + measured([49]), usual) == [:too_many_high]
  expect failures(copies(8, 2) + measured([43]), usual) == []
}

test "every limit that's missed is named" {
  expect failures(measured([920]), usual) == [:too_few_samples, :mean_too_high, :too_many_high]
}

test "a result below the range doesn't pull the mean to zero" {
  results = copies(9, 33) + [Estimate { mark: :below_range, density: 1.8 }]
  expect failures(results, usual) == [:mean_too_high]
  expect geometric_mean(results, usual) == 24.671173
}

test "a test that couldn't show the water to be clean doesn't pass it" {
  low_ceiling = Estimate { mark: :above_range, density: 14 }
  lower_ceiling = Estimate { mark: :above_range, density: 1.6 }
  high_floor = Estimate { mark: :below_range, density: 180 }
  results = List.filled(3, each(low_ceiling, lower_ceiling, high_floor))
  expect failures(results, usual) == [:mean_too_high, :too_many_high]
}

test "the mean that's shown agrees with the verdict" (results: List<Estimate>, limits: Limits) {
  shown = F64(geometric_mean(results, limits) else return)
  limit = F64(limits.max_geometric_mean)
  if failures(results, limits).has(:mean_too_high) {
    expect shown >= limit * (1.0 - 1e-12)
  } else {
    expect shown <= limit * (1.0 + 1e-12)
  }
}
