// Finds the inputs that set a batch of bad cases apart from ordinary ones.

import math
import ./batches { Sample }
import ./inputs { Input }

// How one input looks in the bad cases. Shift and spread are measured on its standard normal score,
// so they can be compared between inputs of any units and distributions.
pub data Marker {
  name: Text,
  // The input's position in the list that was given.
  index: Size,
  // How unusual the shift and spread are, given as the shift that would be as unusual by itself.
  // It's near 0 if the input doesn't matter, and infinite if the spread is 0.
  strength: F64,
  // The score's mean, which is positive if the input runs high.
  shift: F64,
  // The score's standard deviation. It's large if both extremes are bad, and the shift then hides
  // that.
  spread: F64,
  // The input's median over all cases, in its own units.
  usual: F64,
  // Its 5th, 50th and 95th percentiles in the bad cases.
  low: F64,
  median: F64,
  high: F64,
}

pub fn strongest_first(inputs: [Input], batch: [Sample]) -> List<Marker> {
  require not batch.is_empty()
  proved require batches.has_score_count(batch, inputs.size)

  var markers = List.filled_by(inputs.size, index => {
    marker(inputs[index], index, batch.map(sample => sample.scores[index]))
  })

  markers.sort_by(each => -each.strength)
  markers
}

fn marker(input: Input, index: Size, take scores: List<F64>) -> Marker {
  require not scores.is_empty()

  shift = math.sum(scores) / F64(scores.size)
  spread = (math.sum_of(scores, score => (score - shift).powi(2)) / F64(scores.size)).sqrt()
  scores.sort_by(score => score)
  tail = scores.size / 20
  Marker {
    name: input.name,
    index,
    strength: strength_of(shift, spread),
    shift,
    spread,
    usual: input.value_at(0.0),
    low: input.value_at(scores[tail]),
    median: input.value_at(scores[scores.size / 2]),
    high: input.value_at(scores[scores.size - 1 - tail]),
  }
}

// Half its square is the Kullback-Leibler divergence of such normal scores from standard ones. That
// grows without limit as the spread narrows, so a narrow band counts even at the usual value.
fn strength_of(shift: F64, spread: F64) -> F64 {
  // Only rounding could take this below 0.
  from_spread = max(spread * spread - 1.0 - 2.0 * spread.ln(), 0.0)
  (shift * shift + from_spread).sqrt()
}
