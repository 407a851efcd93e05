// Keeps the levels of a climb, and decides how high the next one has to be.

part proofs/rising, proofs/tail

import ./batches { Bar, Sample, Severity }
import ./odds { Odds }

// One batch, which stands for all the cases that meet its threshold.
pub type Level {
  // The mildest severity in the batch, or the failure threshold if the whole batch fails.
  pub readonly threshold: F64,
  // How many samples of the level below meet the threshold. In the first level, it's the whole
  // batch.
  pub readonly counted: Size,
  // The estimated chance of meeting the threshold.
  pub readonly probability: F64,
  // The worst comes first.
  pub readonly severities: List<Severity>,
  // Item k is the kinship of the samples with the first k + 1 severities.
  kinships: List<F64>,
}
  // A count of 0 would tell the user that something which was seen can't happen.
  claim @counted > 0
  claim 0.0 <= @probability <= 1.0
  claim not @severities.is_empty() and @kinships.size == @severities.size
  claim every severity in @severities { severity >= @threshold }
  claim every at, severity in @severities {
    every worse in @severities[..at] { worse >= severity }
  }

pub type Ladder { pub readonly fails_at: Severity, pub readonly levels: List<Level> }
  claim not @levels.is_empty()
  claim @levels[0].probability == 1.0
  // The first level counts its whole batch, and every later batch is as large.
  claim every level in @levels { level.severities.size == @levels[0].counted }
  claim @has_reached_failure() or @top().severities.has(@top().threshold)
  claim every level in @levels { level.threshold <= @fails_at }
  claim every at in 1..@levels.size { follows(@levels[at - 1], @levels[at]) }

// The threshold rises, ties with it are counted, and the probability is multiplied by that
// fraction.
pub spec fn follows(below: Level, above: Level) -> Bool {
  fraction = F64(above.counted) / F64(below.severities.size)
  above.threshold > below.threshold
    and above.counted == below.severities.count(severity => severity >= above.threshold)
    and identical(above.probability, below.probability * fraction)
}

// There's one severity for each sample in the batch, and no others.
spec fn are_severities_of(severities: [Severity], batch: [Sample]) -> Bool {
  opaque
  is_permutation(severities, batch.map(sample => sample.severity))
}

// The top level was made from this batch. The last two parts follow from the first, but proofs need
// them spelled out.
pub spec fn Ladder.is_topped_by(self, batch: [Sample]) -> Bool {
  opaque
  severities = @top().severities
  are_severities_of(severities, batch)
    and (every sample in batch { severities.has(sample.severity) })
    and every severity in severities {
      any sample in batch { sample.severity == severity }
    }
}

// A sample is kept if it fails, or if it's as bad as the last of the worst keep_count. The mildest
// ones never are, or a plateau would keep the whole batch.
spec fn is_kept(severity: F64, level: Level, keep_count: Int, fails_at: F64) -> Bool {
  severity >= fails_at
    or (level.severities.get(keep_count - 1) is some(last_kept)
      and severity >= last_kept
      and severity > level.threshold)
}

// The samples that count toward the level above are exactly the ones that should be kept.
pub spec fn counts_the_kept(below: Level, above: Level, keep_count: Int, fails_at: F64) -> Bool {
  opaque
  every severity in below.severities {
    (severity >= above.threshold) == is_kept(severity, below, keep_count, fails_at)
  }
}

// The bar is cleared by just the top level's samples that should be kept, and there is one.
pub spec fn Ladder.is_next_bar(self, bar: Bar, keep_count: Int) -> Bool {
  opaque
  bar.cut >= @top().threshold
    and identical(bar.fails_at, @fails_at)
    and bar.is_cleared_by(@top().severities[0])
    and every severity in @top().severities {
      bar.is_cleared_by(severity) == is_kept(severity, @top(), keep_count, @fails_at)
    }
}

pub fn Ladder.new(batch: [Sample], fails_at: Severity) -> Ladder {
  require not batch.is_empty()

  claim result.levels.size == 1 and result.levels[0].counted == batch.size
  claim result.is_topped_by(batch)

  (severities, kinships) = rank(batch)
  threshold = threshold_of(severities, fails_at)
  first = Level { threshold, counted: batch.size, probability: 1.0, severities, kinships }
  Ladder { fails_at, levels: [first] }
}

pub fn Ladder.top(self) -> read Level { @levels[@levels.size - 1] }

pub fn Ladder.has_reached_failure(self) -> Bool { @top().threshold >= @fails_at }

// Returns the bar that keeps the worst keep_count samples of the top level, along with any that tie
// with them or fail. If that would be every sample, it drops the mildest ones instead. It returns
// none if they all tie, which is a stall.
pub fn Ladder.next_bar(self, keep_count: Size) -> Bar? {
  proved require 1 <= keep_count <= @top().severities.size

  claim if not @has_reached_failure() {
    (result is none) == @top().severities.all(severity => severity == @top().threshold)
  }

  claim if not @has_reached_failure() and result is some(bar) { @is_next_bar(bar, keep_count) }

  severities = @top().severities
  last_kept = severities[keep_count - 1]
  if last_kept >= @fails_at { return Bar { cut: last_kept, fails_at: @fails_at } }

  // The cut is the worst severity that's dropped, and not the mildest that's kept. The kept
  // fraction overstates the chance of reaching the latter, and by far if few samples stand above a
  // plateau.
  cut = severities.first_where(severity => severity < last_kept) else last_kept
  if severities[0] > cut { Bar { cut, fails_at: @fails_at } } else { none }
}

pub fn Ladder.add(edit self, batch: [Sample]) {
  proved require not batch.is_empty()
  proved require not @has_reached_failure()
  proved require batch.size == @top().severities.size
  proved require every sample in batch { sample.severity > @top().threshold }
  proved require any sample in batch { @top().severities.has(sample.severity) }

  claim identical(@levels, old @levels + [@top()])
  claim @is_topped_by(batch)

  below = @top()
  (severities, kinships) = rank(batch)
  threshold = threshold_of(severities, @fails_at)
  counted = below.severities.count(severity => severity >= threshold)
  probability = below.probability * (F64(counted) / F64(below.severities.size))
  proof shares_keep_order(below.probability, counted, counted, below.severities.size)
  level = Level { threshold, counted, probability, severities, kinships }
  prove follows(below, level)
  @levels.push(level)
}

// The chance of meeting this level's threshold.
pub fn Level.odds(self) -> Odds {
  claim identical(result.probability, @probability)

  odds.with_uncertainty(@probability, @kinships[@severities.size - 1], @severities.size)
}

// The chance of this severity or a worse one, or none if no sample in this level is that bad.
fn Level.odds_of(self, severity: F64) -> Odds? {
  claim (result is not none) == (@severities[0] >= severity)
  claim if result is some(found) { identical(found.probability, @chance_of(severity)) }

  count = @severities.partition_point(each => each >= severity)
  prove @severities[..count].count(each => each >= severity) == count
  if count == 0 { return none }
  probability = @probability * (F64(count) / F64(@severities.size))
  odds.with_uncertainty(probability, @kinships[count - 1], @severities.size)
}

// The level's probability, times the share of its samples that are this bad.
spec fn Level.chance_of(self, severity: F64) -> F64 {
  opaque
  @probability * (F64(@severities.count(each => each >= severity)) / F64(@severities.size))
}

// The chance of this severity or a worse one, or none if no sample was that bad.
pub fn Ladder.odds_of(self, severity: F64) -> Odds? {
  claim (result is not none) == (@top().severities[0] >= severity)
  claim if result is some(found) {
    identical(found.probability, @levels[@level_for(severity)].chance_of(severity))
  }

  @levels[@level_for(severity)].odds_of(severity)
}

// Finds the highest level that holds all cases of this severity, since it has the most of them.
fn Ladder.level_for(self, severity: F64) -> Size {
  claim result < @levels.size
  claim every at in 1..@levels.size { (@levels[at].threshold <= severity) == (at <= result) }

  proof thresholds_rise(self)
  @levels[1..].partition_point(level => level.threshold <= severity)
}

// Returns each threshold and each severity at which odds_of steps down, in rising order.
pub fn Ladder.steps(self) -> List<F64> {
  claim every at in 1..result.size { result[at - 1] < result[at] }
  claim every step in result { @levels[0].threshold <= step <= @top().severities[0] }
  claim every level in @levels { result.has(level.threshold) }
  claim every severity in @top().severities { result.has(severity) }

  proof thresholds_rise(self)
  var steps = List<F64>()
  for at, level in @levels {
    invariant every i in 1..steps.size { steps[i - 1] <= steps[i] }
    invariant every step in steps { @levels[0].threshold <= step <= @top().severities[0] }
    invariant if at < @levels.size {
      every step in steps { step <= @levels[at].threshold }
    }

    invariant every done in @levels[..at] { steps.has(done.threshold) }
    invariant if at == @levels.size {
      every severity in @top().severities { steps.has(severity) }
    }

    steps.push(level.threshold)
    for place, severity in reverse level.severities {
      invariant every i in 1..steps.size { steps[i - 1] <= steps[i] }
      invariant every step in steps { @levels[0].threshold <= step <= @top().severities[0] }
      invariant if at + 1 < @levels.size {
        every step in steps { step <= @levels[at + 1].threshold }
      }

      invariant if place > 0 {
        every step in steps { step <= level.severities[place - 1] }
      }

      invariant every done in @levels[..at + 1] { steps.has(done.threshold) }
      invariant every done in level.severities[place..] { steps.has(done) }

      if @levels.get(at + 1) is some(above) and severity >= above.threshold { break }
      steps.push(severity)
    }
  }

  steps.dedup()
  steps
}

// Returns the severities with the worst first, and their running kinship.
fn rank(batch: [Sample]) -> (List<Severity>, List<F64>) {
  claim result.0.size == batch.size and result.1.size == batch.size
  claim are_severities_of(result.0, batch)
  claim every sample in batch { result.0.has(sample.severity) }
  claim every severity in result.0 {
    any sample in batch { sample.severity == severity }
  }

  claim every at, severity in result.0 {
    every worse in result.0[..at] { worse >= severity }
  }

  var ranked: List<(Severity, Size)> = batch.map(sample => (sample.severity, sample.family))
  ranked.sort_with((a, b) => a.0 > b.0)
  (ranked.map(pair => pair.0), odds.running_kinship(ranked.map(pair => pair.1)))
}

fn threshold_of(worst_first: [Severity], fails_at: Severity) -> F64 {
  require not worst_first.is_empty()

  mildest = worst_first[worst_first.size - 1]
  if mildest < fails_at { mildest } else { fails_at }
}
