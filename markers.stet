// Finds the inputs that set a batch of bad cases apart from ordinary ones.

import math
import ./batches { Sample }
import ./inputs { Input, chance_between }

// How one input looks in the bad cases. Shift and spread are measured on its standard normal score,
// so they can be compared between inputs of any units and distributions.
pub data Marker {
  name: Text,
  // The input's position in the list that was given.
  index: Size,
  // How unusual the input's range or ranges are, given as the shift that would be as unusual by
  // itself. It's near 0 if the input doesn't matter, and infinite if the spread is 0.
  strength: F64,
  // The score's mean, which is positive if the input runs high.
  shift: F64,
  // The score's standard deviation. It's large if both extremes are bad, and the shift then hides
  // that.
  spread: F64,
  // The input's median over all cases, in its own units.
  usual: F64,
  // Its 5th, 50th and 95th percentiles in the bad cases.
  low: F64,
  median: F64,
  high: F64,
}

// Bunching only counts from here. Ordinary scores get so far in about one run in forty.
const least_surprise = 5.0

// It takes more families than ranges to show that an input is held to them.
const too_few_representatives = 5

pub fn strongest_first(inputs: [Input], batch: [Sample]) -> List<Marker> {
  require not batch.is_empty()
  proved require batches.has_score_count(batch, inputs.size)

  representatives = representatives_of(batch)
  var markers = List.filled_by(inputs.size, index => {
    whole = marker(inputs[index], index, batch.map(sample => sample.scores[index]))
    bunched = strength_of_bunching(representatives.map(at => batch[at].scores[index]))
    Marker { ..whole, strength: max(whole.strength, bunched) }
  })

  markers.sort_by(each => -each.strength)
  markers
}

// Returns the positions of the samples to look for bunching in. Relatives stay close together, so
// they'd make any input look as if it's held to a few ranges, and one of each family is enough.
fn representatives_of(batch: [Sample]) -> List<Size> {
  claim every at in result { at < batch.size }

  var seen = Set<Size>(), positions = List<Size>()
  for at, sample in batch {
    if seen.add(sample.family) { positions.push(at) }
  }

  // With so few, each family could be in a range of its own. The whole batch overstates every
  // input's bunching, but one that's held to ranges still bunches more than one that's free.
  if positions.size <= too_few_representatives {
    List.filled_by(batch.size, at => at)
  } else {
    positions
  }
}

fn marker(input: Input, index: Size, take scores: List<F64>) -> Marker {
  require not scores.is_empty()

  shift = math.sum(scores) / F64(scores.size)
  spread = (math.sum_of(scores, score => (score - shift).powi(2)) / F64(scores.size)).sqrt()
  scores.sort_by(score => score)
  tail = scores.size / 20
  Marker {
    name: input.name,
    index,
    strength: strength_of(shift, spread),
    shift,
    spread,
    usual: input.value_at(0.0),
    low: input.value_at(scores[tail]),
    median: input.value_at(scores[scores.size / 2]),
    high: input.value_at(scores[scores.size - 1 - tail]),
  }
}

// Half its square is the Kullback-Leibler divergence of such normal scores from standard ones. That
// grows without limit as the spread narrows, so a narrow band counts even at the usual value.
fn strength_of(shift: F64, spread: F64) -> F64 {
  // Only rounding could take this below 0.
  from_spread = max(spread * spread - 1.0 - 2.0 * spread.ln(), 0.0)
  (shift * shift + from_spread).sqrt()
}

// A few narrow ranges can have an ordinary shift and spread, but they leave most of the gaps
// between scores very narrow. The surprise is minus the log of the chance that ordinary scores
// would bunch like that. For each score, it comes to about the same divergence as above.
fn strength_of_bunching(take scores: List<F64>) -> F64 {
  gaps = gaps_between(scores)
  count = F64(gaps.size - 1)
  var width = 0.0, ln_choices = 0.0, surprise = 0.0
  for at, gap in gaps.sorted_by(gap => gap) {
    // Some k of the gaps add up to so little with a chance of at most
    // C(count + 1, k) × C(count, k) × width^k.
    k = F64(at + 1)
    if k > count { break }
    width += gap
    ln_choices += ((count + 2.0 - k) * (count + 1.0 - k) / (k * k)).ln()
    surprise = max(surprise, -k * width.ln() - ln_choices)
  }

  if surprise < least_surprise { 0.0 } else { (2.0 * surprise / count).sqrt() }
}

// Returns the chance of each range that the scores cut the line into. Scores that floats can't tell
// apart make one cut.
fn gaps_between(take scores: List<F64>) -> List<F64> {
  scores.sort_by(score => score)
  scores.push(F64.infinity())
  var gaps = List<F64>(), previous = -F64.infinity()
  for score in scores {
    gap = chance_between(previous, score)
    if gap > 0.0 { gaps.push(gap) }
    previous = score
  }

  gaps
}
