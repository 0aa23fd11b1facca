// Whether one station's results meet its limits.
import big { Nat }
import json { Json }
import ./mpn { Density, Estimate, Per100Ml }

pub type Percent = Decimal(2) where 0 <= it <= 100
pub type SampleCount = Int where 1 <= it <= 10_000

// No field has a default, so that a limit which is left out is refused.
pub data Limits {
  min_samples: SampleCount,
  max_geometric_mean: Density,
  high_above: Density,
  max_high_percent: Percent,
}

pub Limits is Json

pub type Failure = too_few_samples | mean_too_high | too_many_high
pub Failure is Json

// What it means for a station to pass, in exact arithmetic.
pub spec fn meets(results: [Estimate], limits: Limits) -> Bool {
  results.size >= limits.min_samples
    and meets_mean(results, limits)
    and meets_share(results, limits)
}

// The nth root of a product is within a limit just when the product is within its nth power.
pub spec fn meets_mean(results: [Estimate], limits: Limits) -> Bool {
  limit = limits.max_geometric_mean
  product_of(results, limit) <= big.power(limit.units, results.size)
}

pub spec fn meets_share(results: [Estimate], limits: Limits) -> Bool {
  high = results.count(each => each.mark == :above_range or each.density > limits.high_above)
  high * 10_000 <= limits.max_high_percent.units * results.size
}

pub spec fn avoids(results: [Estimate], limits: Limits, failure: Failure) -> Bool {
  match failure {
    :too_few_samples => results.size >= limits.min_samples
    :mean_too_high => meets_mean(results, limits)
    :too_many_high => meets_share(results, limits)
  }
}

spec fn product_of(results: [Estimate], limit: Density) -> Int {
  claim result > 0

  last = results.last() else return 1
  product_of(results[..results.size - 1], limit) * last.counts_as(limit).units
}

// Returns each limit that the results miss, so a station passes if there are none.
pub fn failures(results: [Estimate], limits: Limits) -> List<Failure> {
  claim result.is_empty() == meets(results, limits)
  claim result.has(:too_few_samples) == (results.size < limits.min_samples)
  claim result.has(:mean_too_high) == not meets_mean(results, limits)
  claim result.has(:too_many_high) == not meets_share(results, limits)

  // The harm: results above the range, which could be any amount, bring a mean within its limit.
  claim if not result.has(:mean_too_high) {
    meets_mean(results.filter(each => each.mark != :above_range), limits)
  }

  proof above_range_never_helps(results, limits.max_geometric_mean, 1, 0)
  Failure.all.filter(failure => has_failure(results, limits, failure))
}

pub fn has_failure(results: [Estimate], limits: Limits, failure: Failure) -> Bool {
  claim result == not avoids(results, limits, failure)

  match failure {
    :too_few_samples => results.size < limits.min_samples
    :mean_too_high => {
      // Floats would fail some stations whose mean is exactly at the limit, and pass some just over
      // it.
      limit = limits.max_geometric_mean
      allowed_product = Nat.from_u64(u64(limit.units)).pow(results.size)
      product(results, limit).compare(allowed_product) > 0
    }
    :too_many_high =>
      high_count(results, limits) * 10_000 > limits.max_high_percent.units * results.size
  }
}

// Counting a result that helps never causes that failure, and nor does leaving out any other.
pub fn helps_avoid(estimate: Estimate, limits: Limits, failure: Failure) -> Bool {
  match failure {
    :too_few_samples => true
    :mean_too_high => estimate.counts_as(limits.max_geometric_mean) <= limits.max_geometric_mean
    :too_many_high => estimate.mark != :above_range and estimate.density <= limits.high_above
  }
}

// A result above the test's range is high whatever the range was, since nothing shows that it's
// low.
pub fn high_count(results: [Estimate], limits: Limits) -> Int {
  results.count(each => each.mark == :above_range or each.density > limits.high_above)
}

// Multiplies by halves, since going one at a time takes quadratic time.
// allow(deep-input): each call halves the list.
fn product(results: [Estimate], limit: Density) -> Nat {
  claim result.value() == product_of(results, limit)
  claim terminates

  if results.is_empty() { return Nat.from_u64(1) }
  if results.size == 1 { return Nat.from_u64(u64(results[0].counts_as(limit).units)) }
  middle = results.size / 2
  proof product_splits(results, limit, middle)
  product(results[..middle], limit).mul(product(results[middle..], limit))
}

proof fn product_splits(results: [Estimate], limit: Density, at: Int) {
  require 0 <= at <= results.size
  claim product_of(results, limit)
    == product_of(results[..at], limit) * product_of(results[at..], limit)

  if at < results.size { product_splits(results[..results.size - 1], limit, at) }
}

// A result above the range counts as more than the limit, so a mean is still within it without one.
// `rest` is the product of the results that the induction has set aside, of which there are
// `count`.
proof fn above_range_never_helps(results: [Estimate], limit: Density, rest: Int, count: Int) {
  require rest > 0 and count >= 0

  spec others = results.filter(each => each.mark != :above_range)
  claim if product_of(results, limit) * rest <= big.power(limit.units, results.size + count) {
    product_of(others, limit) * rest <= big.power(limit.units, others.size + count)
  }

  last = results.last() else return
  earlier = results[..results.size - 1]
  value = last.counts_as(limit).units
  if last.mark == :above_range {
    above_range_never_helps(earlier, limit, rest, count)
  } else {
    above_range_never_helps(earlier, limit, rest * value, count + 1)
  }
}

// Whether `results` are at least as far from that failure as `worst` are.
pub spec fn is_no_worse(
  results: [Estimate],
  worst: [Estimate],
  limits: Limits,
  failure: Failure,
) -> Bool {
  limit = limits.max_geometric_mean
  match failure {
    :too_few_samples => results.size >= worst.size
    :mean_too_high => product_of(results, limit) * big.power(limit.units, worst.size)
      <= product_of(worst, limit) * big.power(limit.units, results.size)
    :too_many_high => share_excess(results, limits) <= share_excess(worst, limits)
  }
}

spec fn share_excess(results: [Estimate], limits: Limits) -> Int {
  high = results.count(each => each.mark == :above_range or each.density > limits.high_above)
  high * 10_000 - limits.max_high_percent.units * results.size
}

// That lasts if both get a result, or only `results` get one that helps, or only `worst` get one
// that doesn't.
pub proof fn stays_no_worse(
  results: [Estimate],
  worst: [Estimate],
  next: Estimate,
  limits: Limits,
  failure: Failure,
) {
  require is_no_worse(results, worst, limits, failure)
  claim is_no_worse(results + [next], worst + [next], limits, failure)
  claim if helps_avoid(next, limits, failure) {
    is_no_worse(results + [next], worst, limits, failure)
  } else {
    is_no_worse(results, worst + [next], limits, failure)
  }

  if failure != :mean_too_high { return }
  limit = limits.max_geometric_mean
  value = next.counts_as(limit).units
  prove product_of(results + [next], limit) == product_of(results, limit) * value
  prove product_of(worst + [next], limit) == product_of(worst, limit) * value
  prove big.power(limit.units, results.size + 1)
    == big.power(limit.units, results.size) * limit.units
  prove big.power(limit.units, worst.size + 1) == big.power(limit.units, worst.size) * limit.units
}

pub proof fn no_worse_passes_too(
  results: [Estimate],
  worst: [Estimate],
  limits: Limits,
  failure: Failure,
) {
  require is_no_worse(results, worst, limits, failure)
  claim if avoids(worst, limits, failure) { avoids(results, limits, failure) }
}

// This is only for people to read. `failures` doesn't use it.
pub fn geometric_mean(results: [Estimate], limits: Limits) -> Per100Ml? {
  if results.is_empty() { return none }
  var logs = 0.0
  for each in results { logs += F64(each.counts_as(limits.max_geometric_mean)).ln() }
  mean = (logs / F64(results.size)).exp()
  Per100Ml.from_float(mean, :half_even) else panic("a mean is no larger than its largest result")
}
