// Works out how far off an estimated probability may be.
//
// Samples that descend from the same sample of the first batch are a family. Families are close to
// independent, so the error depends on how many of them share the estimate. Unlike the usual sum of
// each level's variance, that includes the correlation between levels. See Lee and Whiteley,
// "Variance estimation in the particle filter" (2018).

import math

pub data Odds {
  probability: F64,
  // The standard error as a share of the probability. It's infinite if only one family is left.
  relative_error: F64,
  // A 95% confidence interval.
  low: F64,
  high: F64,
}

Odds is Shown {
  fn text(self) -> Text {
    "{scientific(@probability)} (95% interval {scientific(@low)} to {scientific(@high)})"
  }
}

// Takes each sample's family. Item k of the result is the kinship of the first k + 1 samples, which
// is the chance that two random picks from them are of one family.
pub fn running_kinship(families: [Size]) -> List<F64> {
  claim result.size == families.size

  var sizes = Map<Size, F64>(), related_pairs = 0.0, kinships = List<F64>()
  for at, family in families {
    edit size = sizes.get_or_insert(family, 0.0)
    related_pairs += 2.0 * size + 1.0
    size += 1.0
    kinships.push(related_pairs / F64(at + 1).powi(2))
  }

  kinships
}

// Takes each sample's family and weight. Returns the chance that two picks, made in proportion to
// the weights, are of one family.
pub fn weighted_kinship(samples: [(Size, F64)]) -> F64 {
  var families = Map<Size, F64>()
  for (family, weight) in samples { families.get_or_insert(family, 0.0) += weight }

  weights = families.values()
  math.dot(weights, weights) / math.sum(weights).powi(2)
}

// The kinship is that of the samples that the probability was counted from.
pub fn with_uncertainty(probability: F64, kinship: F64, batch_size: Size) -> Odds {
  claim identical(result.probability, probability)

  if kinship >= 1.0 {
    return Odds { probability, relative_error: F64.infinity(), low: 0.0, high: 1.0 }
  }

  // Kinship is least when no two samples are related. Only rounding could take it below that.
  least_kinship = 1.0 / F64(batch_size)
  relative_variance = max(kinship - least_kinship, 0.0) / (1.0 - kinship)

  // A product of fractions is close to lognormal, so the interval is a factor each way. The last
  // term is the exact binomial bound for a batch that all fails, whose variance is 0.
  family_count = 1.0 / kinship
  margin = student_t(family_count - 1.0) * relative_variance.log1p().sqrt()
    - F64(0.025).ln() / F64(batch_size)
  Odds {
    probability,
    relative_error: relative_variance.sqrt(),
    low: probability / margin.exp(),
    high: min(probability * margin.exp(), 1.0),
  }
}

// Takes the odds of a batch, and how many samples of each family are in some part of it. Returns
// the odds of that part, or none if it's empty.
pub fn part_of(whole: Odds, family_sizes: [F64], batch_size: Size) -> Odds? {
  size = math.sum(family_sizes)
  if size == 0.0 { return none }
  kinship = math.dot(family_sizes, family_sizes) / size.powi(2)
  with_uncertainty(whole.probability * (size / F64(batch_size)), kinship, batch_size)
}

// Adds two probabilities that were estimated independently. The result isn't capped at 1.
pub fn sum(a: Odds, b: Odds) -> Odds {
  claim identical(result.probability, a.probability + b.probability)

  probability = a.probability + b.probability
  (a_share, b_share) = (a.probability / probability, b.probability / probability)

  // Errors add in quadrature. Each interval is lopsided, so each end is worked out on the scale
  // that makes it wider: as a factor for the bottom, and as a distance for the top. That way a
  // small term with a high top still raises the sum's.
  margin = (a_share * (a.probability / a.low).ln()).hypot(b_share * (b.probability / b.low).ln())
  Odds {
    probability,
    relative_error: (a_share * a.relative_error).hypot(b_share * b.relative_error),
    low: max(probability / margin.exp(), a.low + b.low),
    high: probability + (a.high - a.probability).hypot(b.high - b.probability),
  }
}

// Whether one estimate is so far above another, and above its interval, that two of the same
// probability would be so in at most this fraction of runs. The rate has to be 0.01 or less.
pub fn surely_exceeds(higher: Odds, lower: Odds, rate: F64) -> Bool {
  // The margins are 1.96 standard errors, and a normal error passes z of them with a chance that's
  // well below exp(-z² / 2).
  surprise = -rate.ln()
  stretch = (2.0 * surprise).sqrt() / 1.96

  // An estimate from a stray case or two has no bottom. But it's right on average, so it's n times
  // too high in at most one run in n.
  margin_down = min(stretch * (higher.probability / higher.low).ln(), surprise)
  margin_up = stretch * (lower.high.ln() - lower.probability.ln())
  min(higher.probability, 1.0).ln() - lower.probability.ln() > margin_down.hypot(margin_up)
}

// The 97.5th percentile of Student's t, from Abramowitz and Stegun's series 26.7.5.
fn student_t(degrees_of_freedom: F64) -> F64 {
  x = 1.0 / degrees_of_freedom
  1.95996 + x * (2.37227 + x * (2.8225 + x * (2.55585 + x * 1.58953)))
}

// Writes a probability with three digits, as in 1.25e-6.
pub fn scientific(probability: F64) -> Text {
  (digits, exponent) = probability.decimal_digits() else return "{probability}"
  if digits == 0 { return "0" }
  places = "{digits}".size - 1
  leading = F64.from_decimal(digits, -places).to_fixed(2)
  if leading == "10.00" { "1.00e{exponent + places + 1}" } else { "{leading}e{exponent + places}" }
}
