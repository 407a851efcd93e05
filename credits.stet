// Shares out the credit for each failure among the climbs that could have found it, so that it
// counts once in the overall odds.
//
// Each settled way that a case fails in has a stake in it, and its climb's credit is its part of
// the total stake. A stake is 1 unless the climb found far less of an overlap than the other way's
// did, since credit for cases that it missed would be lost. Each way's estimate is scaled by the
// mean credit of its own cases, and those are added up.

part proofs/credit

import ./models { DesignCase, Failure }
import ./odds { Odds }
import ./overlaps { Split, splits_of }

// A way whose climb reached failure, with its index, its own estimate and its last batch.
pub data Settled { index: Size, odds: Odds, failures: List<Failure> }

// A settled way's climb, as one that may have a part in the credit for a case.
pub data Finder { index: Size, probability: F64, gaps: List<Gap> }

// A climb has missed some of its overlap with the way at this index. Its stake in those cases is
// below the 1 that it has in others.
pub type Gap { index: Size, stake: F64 }
  claim not (@stake < 0.0)

// Each way has failures, which fail in that way, and say whether they fail in each of the others.
pub spec fn can_be_merged(settled: [Settled]) -> Bool {
  opaque
  every way in settled {
    0.0 <= way.odds.probability <= 1.0
      and not way.failures.is_empty()
      and every failure in way.failures {
        (every other in settled { other.index < failure.case.failed.size })
          and failure.case.failed[way.index]
      }
  }
}

pub spec fn total_estimate(settled: [Settled]) -> F64 {
  last = settled.last() else return 0.0
  total_estimate(settled[..settled.size - 1]) + last.odds.probability
}

// Returns an item for each of these ways.
pub fn finders_of(settled: [Settled]) -> List<Finder> {
  proved require can_be_merged(settled)

  claim result.size == settled.size
  claim every way in settled {
    every failure in way.failures {
      every finder in result { finder.can_judge(failure.case) }
    }
  }

  indexes = settled.map(way => way.index)
  splits = settled.map(way => splits_of(way.odds, way.failures, indexes))
  List.filled_by(settled.size, at => Finder {
    index: settled[at].index,
    probability: settled[at].odds.probability,
    gaps: gaps_of(settled, splits, at),
  })
}

// Each way's odds are split by each of the ways.
fn gaps_of(settled: [Settled], splits: [List<Split>], at: Size) -> List<Gap> {
  proved require at < settled.size and splits.size == settled.size
  proved require every row in splits { row.size == settled.size }

  claim every gap in result {
    any other in settled { gap.index == other.index }
  }

  var gaps = List<Gap>()
  for place, other in settled {
    stake = stake_in_overlap(settled[at].odds, splits[at][place], splits[place][at])
    if stake < 1.0 { gaps.push(Gap { index: other.index, stake }) }
  }

  gaps
}

// The part of the credit for two ways' overlap that goes to the first, if no third way fails.
pub fn credit_in_overlap(whole: Odds, own: Split, other_whole: Odds, other: Split) -> F64 {
  stake = stake_in_overlap(whole, own, other)
  stake / (stake + stake_in_overlap(other_whole, other, own))
}

// Compares what two climbs found of their overlap. It's 1 unless the first found far less.
fn stake_in_overlap(whole: Odds, own: Split, other: Split) -> F64 {
  claim not (result < 0.0)

  theirs = other.inside else return 1.0
  found = own.inside?.probability else 0.0

  // The overlap's own top won't do here, since a few stray cases give it a top of 1.
  if found * (whole.high / whole.probability) >= theirs.low { return 1.0 }

  // Squaring leaves it next to no credit, but keeps some for the cases that it did find.
  fraction = found / theirs.probability
  fraction * fraction
}

// Returns the odds that at least one of these ways fails, or none if there aren't any. The total
// ceiling of the other ways is added to the top of the interval.
pub fn odds_of_any(settled: [Settled], total_ceiling: F64) -> Odds? {
  proved require can_be_merged(settled)

  claim (result is none) == settled.is_empty()
  claim if result is some(overall) {
    0.0 <= overall.probability <= 1.0 and overall.probability <= total_estimate(settled)
  }

  claim if result is some(overall) {
    every way in settled { not (overall.high < way.odds.low) }
  }

  finders = finders_of(settled)
  var total = credited_odds(try settled.first(), finders[0], finders)
  for at in 1..settled.size {
    // No way is credited with more than its own estimate.
    invariant 0.0 <= total.probability <= total_estimate(settled[..at])

    credited = credited_odds(settled[at], finders[at], finders)
    proof sums_keep_order(
      total.probability,
      total_estimate(settled[..at]),
      credited.probability,
      settled[at].odds.probability,
    )
    total = odds.sum(total, credited)
  }

  // Chance can leave the top below the bottom of one way's interval.
  var high = min(total.high + total_ceiling, 1.0)
  for way in settled { high = max(high, way.odds.low) }

  // Chance can take the sum past 1. The bottom is scaled down with it, to keep the interval's
  // width.
  Odds {
    ..total,
    probability: min(total.probability, 1.0),
    low: total.low / max(total.probability, 1.0),
    high,
  }
}

fn credited_odds(way: Settled, own: Finder, finders: [Finder]) -> Odds {
  proved require 0.0 <= way.odds.probability <= 1.0 and not way.failures.is_empty()
  proved require every failure in way.failures { can_credit(failure.case, own, finders) }

  claim 0.0 <= result.probability <= way.odds.probability

  credits = way.failures.map(failure => (failure.family, credit_for(failure.case, own, finders)))
  var total = 0.0, count = 0.0
  for at, (_, credit) in credits {
    // Adding 1 to a float as large as 1e20 changes nothing, so the count stays finite.
    invariant 0.0 <= total <= count and 0.0 <= count <= 1e20 and (at == 0 or count >= 1.0)

    proof sums_keep_order(total, count, credit, 1.0)
    total += credit
    count += 1.0
  }

  proof fractions_shrink(way.odds.probability, total, count)
  probability = way.odds.probability * (total / count)
  credited = odds.with_uncertainty(probability, odds.weighted_kinship(credits), credits.size)

  // Uneven credit can leave too few families to go by, but a part is no likelier than the whole.
  Odds { ..credited, high: min(credited.high, way.odds.high) }
}

spec fn Finder.can_judge(self, case: DesignCase) -> Bool {
  @index < case.failed.size and every gap in @gaps { gap.index < case.failed.size }
}

pub spec fn can_credit(case: DesignCase, own: Finder, finders: [Finder]) -> Bool {
  own.can_judge(case) and every finder in finders { finder.can_judge(case) }
}

// The part of the credit for a case that goes to the climb which found it.
fn credit_for(case: DesignCase, own: Finder, finders: [Finder]) -> F64 {
  proved require can_credit(case, own, finders)

  claim 0.0 <= result <= 1.0

  stake = own.stake_in(case)
  var total = 0.0
  for finder in finders { total += finder.stake_in(case) }
  if stake < total { stake / total } else { 1.0 }
}

pub fn Finder.stake_in(self, case: DesignCase) -> F64 {
  proved require @can_judge(case)

  claim 0.0 <= result <= 1.0

  if not case.failed[@index] { return 0.0 }
  var stake = 1.0
  for gap in @gaps {
    if case.failed[gap.index] and gap.stake < stake { stake = gap.stake }
  }

  stake
}
