// Finds the ways whose figures are ruled out by another way's failures.
//
// A climb only finds the failures that its own severity points toward. But each last batch that's
// run again is a fair sample of one way's failures, and says which other ways fail in them.

part of rare

// Chance alone contradicts some way of a design in at most this fraction of runs.
const false_alarm_rate = 0.01

// Returns an item for each way, which is the index of the first way that contradicts it.
fn contradictions_among(climbs: [Climb], ways: [Way], options: Options) -> List<Size?> {
  proved require climbs.size == ways.size
  proved require every at, one in climbs { one.is_of_way(ways, at, options) }

  // Each comparison gets an equal part of the false alarms.
  witness_count = climbs.count(one => one.outcome is :reached(_))
  rate = false_alarm_rate / (F64(witness_count) * F64(climbs.size - 1))
  List.filled_by(climbs.size, index => first_against(climbs, index, rate))
}

fn first_against(climbs: [Climb], index: Size, rate: F64) -> Size? {
  limits = limits_of(climbs[index].outcome)
  for witness in 0..climbs.size {
    if witness == index { continue }
    shown = odds_shown(climbs, index, witness) else continue
    if limits.any(limit => odds.surely_exceeds(shown, limit, rate)) { return witness }
  }

  none
}

// The odds that a way's figure rests on. A ceiling is the lowest top of any level.
fn limits_of(outcome: Outcome) -> List<Odds> {
  match outcome {
    :reached(report) => [report.odds()]
    :out_of_calls(none) => []
    :stalled(report) | :too_rare(report) | :unsure(report) | :out_of_calls(some(report)) =>
      report.levels().map(level => level.odds())
  }
}

// How often the way at the index fails, going by the witness's climb wherever the witness fails,
// and by its own elsewhere. It's none if it fails in none of the witness's cases.
fn odds_shown(climbs: [Climb], index: Size, witness: Size) -> Odds? {
  inside = try climbs[witness].odds_where(index, has_failed: true)
  outside = climbs[index].odds_where(witness, has_failed: false) else return inside
  odds.sum(inside, outside)
}

// It's none if no such case was found, or the last batch wasn't run again.
fn Climb.odds_where(self, index: Size, has_failed: Bool) -> Odds? {
  :reached(report) = @outcome else return none
  overlaps.odds_where(report.odds(), @failures, index, has_failed)
}

// A way that's contradicted keeps its report, but not an outcome that could get it signed off.
fn outcome_if_contradicted(take outcome: Outcome) -> Outcome {
  match take outcome {
    :reached(report) | :too_rare(report) | :unsure(report) => :unsure(report)
    :stalled(report) => :stalled(report)
    :out_of_calls(report) => :out_of_calls(report)
  }
}
