// Finds the ways whose figures are ruled out by another way's failures.
//
// A climb only finds the failures that its own severity points toward. But each last batch that's
// run again is a fair sample of one way's failures, and says which other ways fail in them. So a
// way is contradicted if it fails too often in another's cases, or if its climb missed some of them
// and the overall odds would come out too low for it.

part of rare

// Chance alone contradicts some way of a design in at most this fraction of runs.
const false_alarm_rate = 0.01

// This part of those false alarms is for comparing where two climbs' cases lie. It can be small,
// since the evidence of a miss is usually overwhelming.
const part_for_misses = 0.1

// A loss of this many standard errors leaves an interval about as honest as it was.
const negligible_loss = 0.5

// Returns an item for each way, which is the index of the first way that contradicts it.
fn contradictions_among(climbs: [Climb], surveys: [Survey?], input_count: Size) -> List<Size?> {
  proved require surveys.size == climbs.size and overlaps.are_of_design(surveys, input_count)

  claim result.size == climbs.size
  claim every at, found in result {
    if found is some(witness) { witness < climbs.size and witness != at }
  }

  // Each comparison gets an equal part of the false alarms.
  witness_count = surveys.count(each => each is not none)
  rate = false_alarm_rate / (F64(witness_count) * F64(climbs.size - 1))
  List.filled_by(climbs.size, index => {
    limits = limits_of(climbs[index].outcome)
    too_likely = List.filled_by(climbs.size, at => at).find_where(witness => {
      witness != index
        and odds_shown(index, witness, surveys) is some(shown)
        and limits.any(limit => odds.surely_exceeds(shown, limit, rate * (1.0 - part_for_misses)))
    })

    missed = first_missed(index, surveys, input_count, rate * part_for_misses)
    if too_likely is some(first) { min(first, missed else first) } else { missed }
  })
}

// Returns the first way that found failures which the climb at this index missed. It's none unless
// such misses would leave enough uncounted to matter.
fn first_missed(index: Size, surveys: [Survey?], input_count: Size, rate: F64) -> Size? {
  proved require index < surveys.size and overlaps.are_of_design(surveys, input_count)

  claim if result is some(witness) { witness < surveys.size and witness != index }

  own = try surveys[index]
  standard_error = own.odds.probability * own.odds.relative_error
  losses = List.filled_by(surveys.size, witness => {
    if witness == index { return 0.0 }
    other = surveys[witness] else return 0.0
    (own_overlap, other_overlap) = (own.overlaps[witness], other.overlaps[index])
    miss = misses.largest_miss(own_overlap, other_overlap, input_count, rate) else return 0.0

    // One climb can lose a small route to failure by chance, but two seldom lose each other's.
    if miss.missed < standard_error and miss.found_alone == 0.0 { return 0.0 }

    // Each climb's part of the credit is lost wherever only the other found the cases.
    credit = credits.credit_in_overlap(own.odds, own_overlap, other.odds, other_overlap)
    credit * miss.missed + (1.0 - credit) * miss.found_alone
  })

  // This keeps the total for all the ways within that part of the error of their summed estimates.
  allowed = negligible_loss * standard_error / F64(surveys.count(each => each is not none)).sqrt()
  if losses.sum() > allowed { losses.find_where(loss => loss > 0.0) } else { none }
}

// The odds that a way's figure rests on. A ceiling is the lowest top of any level.
fn limits_of(outcome: Outcome) -> List<Odds> {
  match outcome {
    :reached(report) => [report.odds()]
    :out_of_calls(none) => []
    :stalled(report) | :too_rare(report) | :unsure(report) | :out_of_calls(some(report)) =>
      report.levels().map(level => level.odds())
  }
}

// How often a way fails, going by the witness's climb wherever the witness fails, and by its own
// elsewhere. It's none if it fails in none of the witness's cases.
fn odds_shown(index: Size, witness: Size, surveys: [Survey?]) -> Odds? {
  inside = try (try surveys[witness]).overlaps[index].inside
  own = surveys[index] else return inside
  if own.overlaps[witness].outside is some(outside) { odds.sum(inside, outside) } else { inside }
}

// A way that's contradicted keeps its report, but not an outcome that could get it signed off.
fn outcome_given(take outcome: Outcome, contradicted_by: Size?) -> Outcome {
  if contradicted_by is none { return outcome }
  match take outcome {
    :reached(report) | :too_rare(report) | :unsure(report) => :unsure(report)
    :stalled(report) => :stalled(report)
    :out_of_calls(report) => :out_of_calls(report)
  }
}

spec fn is_outcome_of(climb: Climb, contradicted_by: Size?, outcome: Outcome) -> Bool {
  if contradicted_by is not none and climb.outcome is :reached(own) | :too_rare(own) {
    outcome is :unsure(report) and identical(report, own)
  } else {
    identical(outcome, climb.outcome)
  }
}

spec fn Climb.has_last_batch(self, input_count: Int, way_count: Int) -> Bool {
  opaque
  if @outcome is :reached(report) {
    overlaps.is_last_batch(report.last_samples(), @failures, input_count, way_count)
  }
}
