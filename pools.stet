// Pools the settled ways' last batches into one weighted sample of the design's failures. The ways'
// shares and the typical cases both come from that.

import ./credits { Settled, can_be_merged, can_credit }
import ./models { DesignCase }

// The weight is in proportion to the part of the overall probability that the case stands for.
pub data WeightedCase { case: DesignCase, weight: F64 }

// Both are fractions of the cases in which some settled way fails.
pub data Shares {
  // Those in which this way fails.
  share: F64,
  // Those in which no other way fails, settled or open. Curing this way would save them.
  sole_share: F64,
}

pub spec fn is_among(case: DesignCase, settled: [Settled]) -> Bool {
  opaque
  any way in settled {
    any failure in way.failures { identical(failure.case, case) }
  }
}

// Returns the failures of all of these ways, whose batches are of one size. Cases that fail in the
// same ways are together, so that evenly spaced picks give each such group its due.
pub fn pool(take settled: List<Settled>) -> List<WeightedCase> {
  proved require can_be_merged(settled)

  claim result.is_empty() == (old settled).is_empty()
  claim every weighted in result { is_among(weighted.case, old settled) }

  weights = weights_of(settled)
  var pooled = List<WeightedCase>()
  for at, way in take settled {
    for place, failure in take way.failures {
      pooled.push(WeightedCase { case: failure.case, weight: weights[at][place] })
    }
  }

  // The chains take turns in a batch, so if ties stayed in its order, the picks could all land on
  // one chain.
  pooled.sort_by(
    weighted => (weighted.case.failed[..], weighted.case.severities[..], weighted.case.values[..])
  )
  pooled
}

// Returns a row for each way, with an item for each of its failures.
fn weights_of(settled: [Settled]) -> List<List<F64>> {
  proved require can_be_merged(settled)

  claim result.size == settled.size
  claim every at, row in result { row.size == settled[at].failures.size }

  // With `map`, an importer's `stet prove` can lose track of what weight_of requires.
  var rows = List<List<F64>>()
  for way in settled {
    var row = List<F64>()
    for failure in way.failures { row.push(weight_of(failure.case, way, settled)) }
    rows.push(row)
  }

  rows
}

// Here a climb's part is in proportion to how densely it samples the case, so a rare way's share
// comes from its own batch, and not from a stray case in a likelier way's. That's Veach and
// Guibas's balance heuristic. It runs a little low, since the densities are estimates, so it's only
// used for fractions of the total.
fn weight_of(case: DesignCase, own: Settled, settled: [Settled]) -> F64 {
  proved require can_credit(case, own, settled)

  // The densities are relative to its own, since 1 over a tiny probability could overflow.
  var density = 0.0
  for way in settled {
    density += way.stake_in(case) * own.odds.probability / way.odds.probability
  }

  own.odds.probability * own.stake_in(case) / density
}

// Returns this many cases, evenly spaced by weight. The offset is from 0 to 1, and says how far
// into its space each pick is. It has to be random, or a few picks would always land on the same
// groups.
pub fn pick(pooled: [WeightedCase], count: Size, offset: F64) -> List<DesignCase> {
  proved require count == 0 or not pooled.is_empty()

  claim result.size == count
  claim every case in result {
    any weighted in pooled { identical(weighted.case, case) }
  }

  var ends = List<F64>(), total = 0.0
  for weighted in pooled {
    total += weighted.weight
    ends.push(total)
  }

  List.filled_by(count, at => {
    target = total * ((F64(at) + offset) / F64(count))

    // The last case takes whatever the others leave.
    pooled[ends[..ends.size - 1].partition_point(end => end <= target)].case
  })
}

// Returns an item for each way. Those of the open ways mean nothing.
pub fn shares(pooled: [WeightedCase], way_count: Size) -> List<Shares> {
  proved require every weighted in pooled { weighted.case.failed.size == way_count }

  claim result.size == way_count

  var total = 0.0, failing = List.filled(way_count, 0.0), sole = List.filled(way_count, 0.0)
  for weighted in pooled {
    total += weighted.weight
    is_sole = weighted.case.failed.count(has_failed => has_failed) == 1
    for at, has_failed in weighted.case.failed {
      if has_failed { failing[at] += weighted.weight }
      if has_failed and is_sole { sole[at] += weighted.weight }
    }
  }

  List.filled_by(way_count, at => Shares {
    share: failing[at] / total,
    sole_share: sole[at] / total,
  })
}
