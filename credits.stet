// Shares out the credit for each failure among the climbs that could have found it, so that it
// counts once in the overall odds.
//
// Each settled way that a case fails in has a stake in it, and its climb's credit is its part of
// the total stake. A stake is 1 unless the climb found far less of an overlap than the other way's
// did, since credit for cases that it missed would be lost. Each way's estimate is scaled by the
// mean credit of its own cases, and those are added up.

part proofs/credit

import ./models { DesignCase, Failure }
import ./odds { Odds }
import ./overlaps { Overlap, Survey }

// A way that's counted in the overall odds, with its index, its own estimate and its last batch.
pub data Settled { index: Size, odds: Odds, failures: List<Failure>, concessions: List<Concession> }

// A climb gives way to that of the way at this index, which found far more of their overlap. Its
// stake in those cases is below the 1 that it has in others.
pub type Concession { pub readonly index: Size, stake: F64 }
  claim not (@stake < 0.0)

// Each way has failures, which fail in that way, and say whether they fail in each of the others.
pub spec fn can_be_merged(settled: [Settled]) -> Bool {
  opaque
  every way in settled {
    0.0 <= way.odds.probability <= 1.0
      and not way.failures.is_empty()
      and every failure in way.failures {
        (every other in settled { other.can_judge(failure.case) })
          and failure.case.failed[way.index]
      }
  }
}

pub spec fn total_estimate(settled: [Settled]) -> F64 {
  last = settled.last() else return 0.0
  total_estimate(settled[..settled.size - 1]) + last.odds.probability
}

// There are odds just if some way is settled. No failure counts twice, and failing in any way isn't
// surely rarer than failing in one.
pub spec fn are_odds_of_any(overall: Odds?, settled: [Settled]) -> Bool {
  opaque
  (overall is none) == settled.is_empty()
    and if overall is some(found) {
      0.0 <= found.probability <= 1.0
        and found.probability <= total_estimate(settled)
        and every way in settled { not (found.high < way.odds.low) }
    }
}

// Returns the overlaps in which the climb at this index gives way. A contradicted way gets no
// credit, so nothing is conceded to it.
pub fn concessions_of(
  index: Size,
  surveys: [Survey?],
  contradicted_by: [Size?],
) -> List<Concession> {
  proved require index < surveys.size and contradicted_by.size == surveys.size
  proved require overlaps.cover_each_way(surveys)

  claim every concession in result { concession.index < surveys.size }

  own = surveys[index] else return []
  var concessions = List<Concession>()
  for way, each in surveys {
    other = each else continue
    if contradicted_by[way] is not none { continue }
    stake = stake_in_overlap(own.odds, own.overlaps[way], other.overlaps[index])
    if stake < 1.0 { concessions.push(Concession { index: way, stake }) }
  }

  concessions
}

// The part of the credit for two ways' overlap that goes to the first, if no third way fails.
pub fn credit_in_overlap(whole: Odds, own: Overlap, other_whole: Odds, other: Overlap) -> F64 {
  stake = stake_in_overlap(whole, own, other)
  stake / (stake + stake_in_overlap(other_whole, other, own))
}

// Compares what two climbs found of their overlap. It's 1 unless the first found far less.
fn stake_in_overlap(whole: Odds, own: Overlap, other: Overlap) -> F64 {
  claim not (result < 0.0)

  theirs = other.inside else return 1.0
  found = own.inside?.probability else 0.0

  // The overlap's own top won't do here, since a few stray cases give it a top of 1.
  if found * (whole.high / whole.probability) >= theirs.low { return 1.0 }

  // Squaring leaves it next to no credit, but keeps some for the cases that it did find.
  fraction = found / theirs.probability
  fraction * fraction
}

// Returns the odds that at least one of these ways fails, or none if there aren't any. The total
// ceiling of the other ways is added to the top of the interval.
pub fn odds_of_any(settled: [Settled], total_ceiling: F64) -> Odds? {
  proved require can_be_merged(settled)

  claim are_odds_of_any(result, settled)

  var total = credited_odds(try settled.first(), settled)
  for at in 1..settled.size {
    // No way is credited with more than its own estimate.
    invariant 0.0 <= total.probability <= total_estimate(settled[..at])

    credited = credited_odds(settled[at], settled)
    proof sums_keep_order(
      total.probability,
      total_estimate(settled[..at]),
      credited.probability,
      settled[at].odds.probability,
    )
    total = odds.sum(total, credited)
  }

  // Chance can leave the top below the bottom of one way's interval.
  var high = min(total.high + total_ceiling, 1.0)
  for way in settled { high = max(high, way.odds.low) }

  // Chance can take the sum past 1. The bottom is scaled down with it, to keep the interval's
  // width.
  Odds {
    ..total,
    probability: min(total.probability, 1.0),
    low: total.low / max(total.probability, 1.0),
    high,
  }
}

fn credited_odds(way: Settled, settled: [Settled]) -> Odds {
  proved require 0.0 <= way.odds.probability <= 1.0 and not way.failures.is_empty()
  proved require every failure in way.failures { can_credit(failure.case, way, settled) }

  claim 0.0 <= result.probability <= way.odds.probability

  credits = way.failures.map(failure => (failure.family, credit_for(failure.case, way, settled)))
  var total = 0.0, count = 0.0
  for at, (_, credit) in credits {
    // Adding 1 to a float as large as 1e20 changes nothing, so the count stays finite.
    invariant 0.0 <= total <= count and 0.0 <= count <= 1e20 and (at == 0 or count >= 1.0)

    proof sums_keep_order(total, count, credit, 1.0)
    total += credit
    count += 1.0
  }

  proof fractions_shrink(way.odds.probability, total, count)
  probability = way.odds.probability * (total / count)
  credited = odds.with_uncertainty(probability, odds.weighted_kinship(credits), credits.size)

  // Uneven credit can leave too few families to go by, but a part is no likelier than the whole.
  Odds { ..credited, high: min(credited.high, way.odds.high) }
}

pub spec fn Settled.can_judge(self, case: DesignCase) -> Bool {
  @index < case.failed.size
    and every concession in @concessions { concession.index < case.failed.size }
}

pub spec fn can_credit(case: DesignCase, own: Settled, settled: [Settled]) -> Bool {
  own.can_judge(case) and every way in settled { way.can_judge(case) }
}

// The part of the credit for a case that goes to the climb which found it.
fn credit_for(case: DesignCase, own: Settled, settled: [Settled]) -> F64 {
  proved require can_credit(case, own, settled)

  claim 0.0 <= result <= 1.0

  stake = own.stake_in(case)
  var total = 0.0
  for way in settled { total += way.stake_in(case) }
  if stake < total { stake / total } else { 1.0 }
}

pub fn Settled.stake_in(self, case: DesignCase) -> F64 {
  proved require @can_judge(case)

  claim 0.0 <= result <= 1.0

  if not case.failed[@index] { return 0.0 }
  var stake = 1.0
  for concession in @concessions {
    if case.failed[concession.index] and concession.stake < stake { stake = concession.stake }
  }

  stake
}
