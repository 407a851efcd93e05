// Describes the uncertain inputs.
//
// The search never sees a distribution. It moves each input's score, which is a standard normal
// number, and the input turns that score into the value of the same rank.

// One uncertain input, which is independent of the others.
pub type Input { pub readonly name: Text, distribution: Distribution }

type Distribution =
  | normal(F64, F64)
  | lognormal(F64, F64)
  | uniform(F64, F64)
  | weibull(F64, F64)
  | gumbel(F64, F64)
  | discrete(Choices)
  | custom(fn(Rank) -> F64)

type Choices = List<Choice> where not it.is_empty()

// The chances of a lower value and of a higher one. They add up to 1, but a float near 1 can't hold
// a tiny difference, so work from whichever is smaller.
pub data Rank { below: F64, above: F64 }

// One value of a discrete input. The rank is that of the boundary with the next value.
data Choice { value: F64, end: Rank }

pub data InvalidInput { name: Text, needs: Text }

InvalidInput is Shown {
  fn text(self) -> Text { "the input \"{@name}\" needs {@needs}" }
}

pub fn Input.normal(name: Str, mean: F64, deviation: F64) -> Input fails InvalidInput {
  check_finite(name, "mean", mean)
  check_positive(name, "deviation", deviation)
  Input { name, distribution: :normal(mean, deviation) }
}

// The parameters are those of the value's natural logarithm, so its median is exp(log_mean).
pub fn Input.lognormal(name: Str, log_mean: F64, log_deviation: F64) -> Input fails InvalidInput {
  check_finite(name, "log_mean", log_mean)
  check_positive(name, "log_deviation", log_deviation)
  Input { name, distribution: :lognormal(log_mean, log_deviation) }
}

pub fn Input.uniform(name: Str, low: F64, high: F64) -> Input fails InvalidInput {
  check_positive(name, "distance from low up to high", high - low)
  Input { name, distribution: :uniform(low, high) }
}

pub fn Input.exponential(name: Str, mean: F64) -> Input fails InvalidInput {
  check_positive(name, "mean", mean)
  Input { name, distribution: :weibull(1.0, mean) }
}

pub fn Input.weibull(name: Str, shape: F64, scale: F64) -> Input fails InvalidInput {
  check_positive(name, "shape", shape)
  check_positive(name, "scale", scale)
  Input { name, distribution: :weibull(shape, scale) }
}

// The usual model for the largest of many values, such as a year's highest flood.
pub fn Input.gumbel(name: Str, location: F64, scale: F64) -> Input fails InvalidInput {
  check_finite(name, "location", location)
  check_positive(name, "scale", scale)
  Input { name, distribution: :gumbel(location, scale) }
}

// Takes (value, weight) pairs in any order. A value's chance is its share of the total weight.
pub fn Input.discrete(name: Str, weighted: [(F64, F64)]) -> Input fails InvalidInput {
  for (value, weight) in weighted {
    check_finite(name, "value in each pair", value)
    if not (weight >= 0.0) { fail InvalidInput { name, needs: "weights of 0 or more" } }
  }

  possible = weighted.filter(pair => pair.1 > 0.0).sorted_by(pair => pair.0)
  var total = 0.0
  for (_, weight) in possible { total += weight }

  check_positive(name, "total weight", total)
  prove not possible.is_empty()

  // Each tail is added up from its own end, so that a tiny weight isn't lost in a large sum.
  var choices = List<Choice>(), below = 0.0, above = 0.0
  for (value, weight) in possible {
    below += weight
    choices.push(Choice { value, end: Rank { below: below / total, above: 0.0 } })
  }

  for at in reverse 0..choices.size {
    choices[at].end.above = above / total
    above += possible[at].1
  }

  Input { name, distribution: :discrete(choices) }
}

// Any other distribution, given by a named function that returns the value of each rank.
pub fn Input.custom(name: Str, take quantile: fn(Rank) -> F64) -> Input {
  Input { name, distribution: :custom(quantile) }
}

fn check_finite(name: Str, parameter: Str, number: F64) fails InvalidInput {
  if not number.is_finite() { fail InvalidInput { name, needs: "a finite {parameter}" } }
}

fn check_positive(name: Str, parameter: Str, number: F64) fails InvalidInput {
  if not (number.is_finite() and number > 0.0) {
    fail InvalidInput { name, needs: "a finite, positive {parameter}" }
  }
}

// Returns the value that's as unusual for this input as the score is for a standard normal one.
pub fn Input.value_at(self, score: F64) -> F64 {
  match @distribution {
    :normal(mean, deviation) => mean + deviation * score
    :lognormal(log_mean, log_deviation) => (log_mean + log_deviation * score).exp()
    :uniform(low, high) => {
      rank = rank_of(score)
      width = high - low
      if score < 0.0 { low + width * rank.below } else { high - width * rank.above }
    }
    :weibull(shape, scale) => scale * (-ln_chance_below(-score)).pow(1.0 / shape)
    :gumbel(location, scale) => location - scale * (-ln_chance_below(score)).ln()
    :discrete(choices) => {
      rank = rank_of(score)

      // The last choice takes whatever the others leave.
      at = choices[..choices.size - 1].partition_point(choice => rank.is_past(choice.end))
      choices[at].value
    }
    :custom(quantile) => quantile(rank_of(score))
  }
}

fn rank_of(score: F64) -> Rank {
  tail = 0.5 * (score.abs() / F64(2).sqrt()).erfc()
  if score < 0.0 {
    Rank { below: tail, above: 1.0 - tail }
  } else {
    Rank { below: 1.0 - tail, above: tail }
  }
}

// The chance that a standard normal score is between these two.
pub fn chance_between(low: F64, high: F64) -> F64 {
  if low < 0.0 {
    rank_of(high).below - rank_of(low).below
  } else {
    rank_of(low).above - rank_of(high).above
  }
}

fn Rank.is_past(self, other: Rank) -> Bool {
  if @below < 0.5 { @below > other.below } else { @above < other.above }
}

fn ln_chance_below(score: F64) -> F64 {
  rank = rank_of(score)
  if score < 0.0 { rank.below.ln() } else { (-rank.above).log1p() }
}
