// Decides how far each input's score moves in one step of a chain.
//
// One common stride is tuned by how many moves are accepted. Left at that, an input that's held to
// a narrow band would shrink it and freeze the others. So such an input takes just a share of it.

import ./batches { Sample }
import ./odds

// Both the common stride and each input's share of it are from 0 to 1.
pub data Strides { common: F64, shares: List<F64> }

// The first move is bold, and wandering tunes it from there.
const first_stride = 0.6

// The share of moves that should be accepted. Bolder moves mostly repeat a sample, and more timid
// ones hardly change it.
const target_acceptance = 0.44

// A range of scores that's wider than this, as a tail usually is, suits the common stride.
const narrow_width = 0.5

// This makes a step a tenth or two of a narrow range, so that few moves are lost by leaving it.
const share_per_width = 0.4

// Measuring more seeds would only stretch a range to its rarest outliers.
const most_measured = 100

// Relatives stay close together, so with so few families, any input could look narrow. The count is
// 1 over the kinship, so a small family counts for less than a large one.
const too_few_effective_families = 5.0

pub fn Strides.new(input_count: Size) -> Strides {
  claim result.shares.size == input_count

  Strides { common: first_stride, shares: List.filled(input_count, 1.0) }
}

pub fn Strides.of_input(self, at: Size) -> F64 {
  require at < @shares.size

  @common * @shares[at]
}

// Sets each input's share from the range of the seeds, which have to be in random order. If they're
// too closely related to tell, the shares stay. That's safe, since a higher level is never wider.
pub fn Strides.fit(edit self, seeds: [Sample]) {
  proved require not seeds.is_empty()
  proved require batches.has_score_count(seeds, @shares.size)

  claim @shares.size == old @shares.size

  measured = seeds.first_items(most_measured)
  kinships = odds.running_kinship(measured.map(seed => seed.family))
  if 1.0 / kinships[measured.size - 1] <= too_few_effective_families { return }
  for at in 0..@shares.size {
    width = width_of(measured.map(seed => seed.scores[at]))
    @shares[at] = if width < narrow_width { share_per_width * width } else { 1.0 }
  }
}

fn width_of(scores: [F64]) -> F64 {
  var low = F64.infinity(), high = -F64.infinity()
  for score in scores {
    low = min(low, score)
    high = max(high, score)
  }

  high - low
}

// Lengthens the strides after a move that was accepted, and shortens them after one that wasn't.
pub fn Strides.tune(edit self, is_accepted: Bool, gain: F64) {
  claim @shares.size == old @shares.size

  surplus = (if is_accepted { 1.0 } else { 0.0 }) - target_acceptance
  @common = min(@common * (gain * surplus).exp(), 1.0)
}
