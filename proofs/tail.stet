// Shows that the odds never rise with the severity, though they come from different levels.

part of levels

proof fn thresholds_rise(ladder: Ladder) {
  claim every high in 0..ladder.levels.size {
    every low in 0..high { ladder.levels[low].threshold < ladder.levels[high].threshold }
  }
}

proof fn shares_keep_order(probability: F64, fewer: Int, more: Int, size: Int) {
  require 0.0 <= probability <= 1.0, 0 <= fewer <= more <= size, 0 < size <= 1 << 56

  claim probability * (F64(fewer) / F64(size)) <= probability * (F64(more) / F64(size))
  claim 0.0 <= probability * (F64(more) / F64(size)) <= probability
  claim if more == size { probability * (F64(more) / F64(size)) == probability }

  prove 0.0 <= F64(fewer) / F64(size) <= F64(more) / F64(size) <= 1.0
}

proof fn falls_within_level(level: Level, mild: F64, severe: F64) {
  require mild <= severe

  claim level.chance_of(severe) <= level.chance_of(mild) <= level.probability
  claim if mild <= level.threshold { level.chance_of(mild) == level.probability }

  spec fewer = level.severities.count(each => each >= severe)
  spec more = level.severities.count(each => each >= mild)
  shares_keep_order(level.probability, fewer, more, level.severities.size)
}

// A severity that's short of the next level is at least as likely as any later level.
proof fn falls_between_levels(ladder: Ladder, low: Int, high: Int, severity: F64) {
  require 0 <= low < high < ladder.levels.size, severity <= ladder.levels[low + 1].threshold
  decreases high

  claim ladder.levels[high].probability <= ladder.levels[low].chance_of(severity)

  spec below = ladder.levels[high - 1]
  spec above = ladder.levels[high]
  prove above.probability == below.chance_of(above.threshold)

  if high == low + 1 {
    falls_within_level(below, severity, above.threshold)
  } else {
    falls_within_level(below, above.threshold, above.threshold)
    falls_between_levels(ladder, low, high - 1, severity)
  }
}

pub proof fn odds_never_rise(ladder: Ladder, mild: F64, severe: F64) {
  require mild <= severe

  claim if ladder.odds_of(severe) is some(rarer) {
    ladder.odds_of(mild) is some(likelier) and rarer.probability <= likelier.probability
  }

  spec low = ladder.level_for(mild)
  spec high = ladder.level_for(severe)
  falls_within_level(ladder.levels[high], mild, severe)
  if low < high { falls_between_levels(ladder, low, high, mild) }
}

pub proof fn odds_agree_with_level(ladder: Ladder, at: Int, severity: F64) {
  require 0 <= at < ladder.levels.size, severity == ladder.levels[at].threshold

  claim ladder.odds_of(severity) is some(found)
    and found.probability == ladder.levels[at].probability

  falls_within_level(ladder.levels[at], severity, severity)
}
