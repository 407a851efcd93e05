// Finds the ways whose figures are ruled out by another way's failures.
//
// A climb only finds the failures that its own severity points toward. But each last batch that's
// run again is a fair sample of one way's failures, and says which other ways fail in them.

part of rare

// Chance alone contradicts some way of a design in at most this fraction of runs.
const false_alarm_rate = 0.01

// Returns an item for each way, which is the index of the first way that contradicts it.
fn contradictions_among(climbs: [Climb]) -> List<Size?> {
  proved require can_be_compared(climbs)

  claim result.size == climbs.size
  claim every at, found in result {
    if found is some(witness) { witness < climbs.size and witness != at }
  }

  indexes = List.filled_by(climbs.size, index => Size(index))
  splits = climbs.map(one => one.splits_by(indexes))

  // Each comparison gets an equal part of the false alarms.
  witness_count = climbs.count(one => one.outcome is :reached(_))
  rate = false_alarm_rate / (F64(witness_count) * F64(climbs.size - 1))
  List.filled_by(climbs.size, index => {
    limits = limits_of(climbs[index].outcome)
    indexes.find_where(witness => {
      witness != index
        and odds_shown(splits[witness][index], splits[index][witness]) is some(shown)
        and limits.any(limit => odds.surely_exceeds(shown, limit, rate))
    })
  })
}

// Nothing is known of a way's overlaps unless its last batch was run again.
fn Climb.splits_by(self, indexes: [Size]) -> List<Split> {
  proved require if @outcome is :reached(_) {
    every failure in @failures {
      every index in indexes { index < failure.case.failed.size }
    }
  }

  claim result.size == indexes.size

  :reached(report) =
    @outcome else return List.filled(indexes.size, Split { inside: none, outside: none })

  overlaps.splits_of(report.odds(), @failures, indexes)
}

// The odds that a way's figure rests on. A ceiling is the lowest top of any level.
fn limits_of(outcome: Outcome) -> List<Odds> {
  match outcome {
    :reached(report) => [report.odds()]
    :out_of_calls(none) => []
    :stalled(report) | :too_rare(report) | :unsure(report) | :out_of_calls(some(report)) =>
      report.levels().map(level => level.odds())
  }
}

// How often a way fails, going by the witness's climb wherever the witness fails, and by its own
// elsewhere. It's none if it fails in none of the witness's cases.
fn odds_shown(witness: Split, own: Split) -> Odds? {
  inside = try witness.inside
  if own.outside is some(outside) { odds.sum(inside, outside) } else { inside }
}

// A way that's contradicted keeps its report, but not an outcome that could get it signed off.
fn outcome_given(take outcome: Outcome, contradicted_by: Size?) -> Outcome {
  if contradicted_by is none { return outcome }
  match take outcome {
    :reached(report) | :too_rare(report) | :unsure(report) => :unsure(report)
    :stalled(report) => :stalled(report)
    :out_of_calls(report) => :out_of_calls(report)
  }
}

spec fn is_outcome_of(climb: Climb, contradicted_by: Size?, outcome: Outcome) -> Bool {
  if contradicted_by is not none and climb.outcome is :reached(own) | :too_rare(own) {
    outcome is :unsure(report) and identical(report, own)
  } else {
    identical(outcome, climb.outcome)
  }
}

// Each failure says whether it fails in each of the ways.
spec fn can_be_compared(climbs: [Climb]) -> Bool {
  opaque
  every one in climbs {
    if one.outcome is :reached(_) {
      every failure in one.failures { failure.case.failed.size == climbs.size }
    }
  }
}
