// Puts the failures of the settled ways together, so that each counts once.
//
// A case that fails in n settled ways can be found by n climbs, so each of them gets 1/n of the
// credit for it. Each way's estimate is scaled by its mean credit, and those are added up.

import ./models { DesignCase }
import ./odds { Odds }

// The family numbers the case's ancestor in the first batch of its climb.
pub data Failure { case: DesignCase, family: Size }

// A way whose climb reached failure, with its index, its own estimate and its last batch.
pub data Settled { index: Size, odds: Odds, failures: List<Failure> }

// The weight is in proportion to the part of the overall probability that the case stands for.
pub data WeightedCase { case: DesignCase, weight: F64 }

// Both are fractions of the cases in which some settled way fails.
pub data Shares {
  // Those in which this way fails.
  share: F64,
  // Those in which no other way fails, settled or open. Curing this way would save them.
  sole_share: F64,
}

// Returns the odds that at least one of these ways fails, or none if there aren't any. The total
// ceiling of the other ways is added to the top of the interval.
pub fn odds_of_any(settled: [Settled], total_ceiling: F64) -> Odds? {
  indexes = settled.map(way => way.index)
  var total = credited_odds(try settled.first(), indexes)
  for at in 1..settled.size { total = odds.sum(total, credited_odds(settled[at], indexes)) }

  // Chance can take the sum past 1. The bottom is scaled down with it, to keep the interval's
  // width.
  Odds {
    ..total,
    probability: min(total.probability, 1.0),
    low: total.low / max(total.probability, 1.0),
    high: min(total.high + total_ceiling, 1.0),
  }
}

fn credited_odds(way: Settled, settled_indexes: [Size]) -> Odds {
  credits = way.failures.map(failure => (failure.family, credit_for(failure.case, settled_indexes)))
  var total = 0.0
  for (_, credit) in credits { total += credit }

  probability = way.odds.probability * (total / F64(credits.size))
  credited = odds.with_uncertainty(probability, odds.weighted_kinship(credits), credits.size)

  // Uneven credit can leave too few families to go by, but a part is no likelier than the whole.
  Odds { ..credited, high: min(credited.high, way.odds.high) }
}

// Returns the failures of all of these ways, whose batches are of one size. Cases that fail in the
// same ways are together, so that evenly spaced picks give each such group its due.
pub fn pool(take settled: List<Settled>) -> List<WeightedCase> {
  indexes = settled.map(way => way.index)
  var pooled = List<WeightedCase>()
  for way in take settled {
    for failure in take way.failures {
      weight = way.odds.probability * credit_for(failure.case, indexes)
      pooled.push(WeightedCase { case: failure.case, weight })
    }
  }

  // The chains take turns in a batch, so if ties stayed in its order, the picks could all land on
  // one chain.
  pooled.sort_by(
    weighted => (weighted.case.failed[..], weighted.case.severities[..], weighted.case.values[..])
  )
  pooled
}

// Returns this many cases, evenly spaced by weight.
pub fn pick(pooled: [WeightedCase], count: Size) -> List<DesignCase> {
  proved require count == 0 or not pooled.is_empty()

  var ends = List<F64>(), total = 0.0
  for weighted in pooled {
    total += weighted.weight
    ends.push(total)
  }

  List.filled_by(count, at => {
    target = total * ((F64(at) + 0.5) / F64(count))

    // The last case takes whatever the others leave.
    pooled[ends[..ends.size - 1].partition_point(end => end <= target)].case
  })
}

// Returns an item for each way. Those of the open ways mean nothing.
pub fn shares(pooled: [WeightedCase], way_count: Size) -> List<Shares> {
  var total = 0.0, failing = List.filled(way_count, 0.0), sole = List.filled(way_count, 0.0)
  for weighted in pooled {
    total += weighted.weight
    is_sole = weighted.case.failed.count(has_failed => has_failed) == 1
    for at, has_failed in weighted.case.failed {
      if has_failed { failing[at] += weighted.weight }
      if has_failed and is_sole { sole[at] += weighted.weight }
    }
  }

  List.filled_by(way_count, at => Shares {
    share: failing[at] / total,
    sole_share: sole[at] / total,
  })
}

fn credit_for(case: DesignCase, settled_indexes: [Size]) -> F64 {
  1.0 / F64(settled_indexes.count(index => case.failed[index]))
}
