// The most probable number (MPN): the concentration of bacteria that best explains which tubes of a
// dilution test turned positive.
import json { Json }

pub type Per100Ml = Decimal(6)

// Bacteria in 100 mL. Zero isn't one, so nothing can be treated as zero.
pub type Density = Per100Ml where 0.000001 <= it <= 1_000_000_000

// The millilitres of the original water that went into each tube.
pub type Volume = Decimal(6) where 0.000001 <= it <= 1_000

pub type TubeCount = Int where 1 <= it <= 100

pub data Dilution { ml: Volume, tubes: TubeCount, positive: Int }
  where 0 <= positive <= tubes, "positive must be from 0 to the number of tubes"

pub Dilution is Json

// A lone tube has no range, since it's either all positive or all negative.
pub type Series = List<Dilution>
  where 1 <= it.size <= 10 and (it.size > 1 or it[0].tubes > 1),
    "must have 1 to 10 dilutions, and at least 2 tubes"

pub type Mark = in_range | below_range | above_range
pub Mark is Json

// If the mark isn't `in_range`, the density is the end of the test's range that the result is
// beyond.
pub data Estimate { mark: Mark, density: Density }

pub fn estimate(series: Series) -> Estimate {
  claim (result.mark == :below_range) == every dilution in series { dilution.positive == 0 }
  claim (result.mark == :above_range)
    == every dilution in series { dilution.positive == dilution.tubes }

  // A sum of floats depends on its order, which mustn't decide how a result is rounded.
  var nearest = series.sorted_by(dilution => (dilution.ml, dilution.tubes, dilution.positive))

  // The range ends at the lowest and the highest estimate that these tubes could have given. Those
  // have one tube that differs from the rest, among the tubes with the least water.
  mark: Mark = if series.all(dilution => dilution.positive == 0) {
    nearest[0].positive = 1
    :below_range
  } else if series.all(dilution => dilution.positive == dilution.tubes) {
    nearest[0].positive -= 1
    :above_range
  } else {
    :in_range
  }

  Estimate { mark, density: to_two_figures(100.0 * most_likely_per_ml(nearest)) }
}

// Finds where the likelihood peaks. That takes at least one positive tube and one negative.
fn most_likely_per_ml(dilutions: [Dilution]) -> F64 {
  // The limits on a Series keep the peak between 1e-6 and 1e7. Each step halves the logarithm of
  // the interval's ratio, so 64 of them use up a float's precision.
  var low = 1e-7, high = 1e8
  for _ in 0..64 {
    middle = (low * high).sqrt()
    if likelihood_slope(dilutions, middle) > 0.0 { low = middle } else { high = middle }
  }

  high
}

// The derivative of the log-likelihood, which only falls as the concentration rises. A tube stays
// negative with probability exp(-per_ml * ml).
fn likelihood_slope(dilutions: [Dilution], per_ml: F64) -> F64 {
  var slope = 0.0
  for dilution in dilutions {
    (ml, negative) = (F64(dilution.ml), dilution.tubes - dilution.positive)
    slope += F64(dilution.positive) * ml / (per_ml * ml).expm1() - F64(negative) * ml
  }

  slope
}

// Published MPN tables have two significant figures, and limits are written for those values.
fn to_two_figures(per_100_ml: F64) -> Density {
  millionths = per_100_ml * 1e6
  step = second_figure(millionths.to_int() else panic("an estimate is finite"))
  steps = (millionths / F64(step)).round().to_int() else panic("an estimate is finite")
  Per100Ml.units(steps * step)
}

// Returns what a 1 in the number's second significant figure is worth, such as 100 for 1600.
fn second_figure(number: Int) -> Int {
  claim result >= 1

  var step = 1
  while number / step >= 100 { step *= 10 }
  step
}

// What a result counts as in a mean that has this limit. <1.8 counts as 1.8, and >1600 as 1700,
// which is the next number with two figures. A range that ends below the limit can't show that the
// water is within it, so against a limit of 14, >1.6 counts as >14 does, which is 15.
pub fn Estimate.counts_as(self, limit: Density) -> Per100Ml {
  claim result > 0
  claim if @mark == :above_range { result > max(@density, limit) } else { result == @density }

  if @mark != :above_range { return @density }
  exceeded = max(@density, limit).units
  Per100Ml.units(exceeded + second_figure(exceeded))
}

// The result as a laboratory writes it, such as "49", "<1.8" or ">1600".
pub fn Estimate.reported(self) -> Text {
  number = @density.text().without_trailing_zeros()
  match @mark {
    :in_range => number
    :below_range => "<{number}"
    :above_range => ">{number}"
  }
}
