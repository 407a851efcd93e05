// Finds the ways whose figures are ruled out by another way's failures.
//
// A climb only finds the failures that its own severity points toward. But each last batch that's
// run again is a fair sample of one way's failures, and says which other ways fail in them. So a
// way is contradicted if it fails too often in another's cases, or if its climb missed some of them
// and the overall odds would come out too low for it.

part of rare

// Chance alone contradicts some way of a design in at most this fraction of runs.
const false_alarm_rate = 0.01

// This part of those false alarms is for comparing where two climbs' cases lie. It can be small,
// since the evidence of a miss is usually overwhelming.
const part_for_misses = 0.1

// A loss of this many standard errors leaves an interval about as honest as it was.
const negligible_loss = 0.5

// The odds of a way whose climb reached failure, and what it found of its overlap with each way.
data Finds { odds: Odds, overlaps: List<Overlap> }

// Returns an item for each way, which is the index of the first way that contradicts it.
fn contradictions_among(climbs: [Climb], input_count: Size) -> List<Size?> {
  proved require can_be_compared(climbs)
  proved require every one in climbs { one.has_last_batch(input_count, climbs.size) }

  claim result.size == climbs.size
  claim every at, found in result {
    if found is some(witness) { witness < climbs.size and witness != at }
  }

  indexes = List.filled_by(climbs.size, index => Size(index))
  splits = climbs.map(one => one.splits_by(indexes))
  prove every row in splits { row.size == climbs.size }

  // Each comparison gets an equal part of the false alarms.
  witness_count = climbs.count(one => one.outcome is :reached(_))
  rate = false_alarm_rate / (F64(witness_count) * F64(climbs.size - 1))
  var finds = List<Finds?>()
  for index, one in climbs {
    invariant finds.size == index and are_of_design(finds, input_count, climbs.size)

    finds.push(one.finds(index, input_count, climbs.size))
  }

  List.filled_by(climbs.size, index => {
    limits = limits_of(climbs[index].outcome)
    too_likely = indexes.find_where(witness => {
      witness != index
        and odds_shown(splits[witness][index], splits[index][witness]) is some(shown)
        and limits.any(limit => odds.surely_exceeds(shown, limit, rate * (1.0 - part_for_misses)))
    })

    missed = first_missed(index, finds, splits, input_count, rate * part_for_misses)
    if too_likely is some(first) { min(first, missed else first) } else { missed }
  })
}

// Returns the first way that found failures which the climb at this index missed. It's none unless
// such misses would leave enough uncounted to matter.
fn first_missed(
  index: Size,
  finds: [Finds?],
  splits: [List<Split>],
  input_count: Size,
  rate: F64,
) -> Size? {
  proved require index < finds.size and splits.size == finds.size
  proved require every row in splits { row.size == finds.size }
  proved require are_of_design(finds, input_count, finds.size)

  claim if result is some(witness) { witness < finds.size and witness != index }

  own = try finds[index]
  standard_error = own.odds.probability * own.odds.relative_error
  losses = List.filled_by(finds.size, witness => {
    if witness == index { return 0.0 }
    other = finds[witness] else return 0.0
    miss =
      own.overlaps[witness].largest_miss(other.overlaps[index], input_count, rate) else return 0.0

    // One climb can lose a small route to failure by chance, but two seldom lose each other's.
    if miss.missed < standard_error and miss.found_alone == 0.0 { return 0.0 }

    // Each climb's part of the credit is lost wherever only the other found the cases.
    (own_split, other_split) = (splits[index][witness], splits[witness][index])
    credit = credits.credit_in_overlap(own.odds, own_split, other.odds, other_split)
    credit * miss.missed + (1.0 - credit) * miss.found_alone
  })

  // This keeps the total for all the ways within that part of the error of their summed estimates.
  allowed = negligible_loss * standard_error / F64(finds.count(each => each is not none)).sqrt()
  if losses.sum() > allowed { losses.find_where(loss => loss > 0.0) } else { none }
}

fn Climb.finds(self, index: Size, input_count: Size, way_count: Size) -> Finds? {
  proved require index < way_count and @has_last_batch(input_count, way_count)

  claim if result is some(found) { found.is_of_design(input_count, way_count) }

  :reached(report) = @outcome else return none
  probability = report.odds().probability
  Finds {
    odds: report.odds(),
    overlaps: misses.overlaps_of(
      index,
      probability,
      report.last_samples(),
      @failures,
      input_count,
      way_count,
    ),
  }
}

// Nothing is known of a way's overlaps unless its last batch was run again.
fn Climb.splits_by(self, indexes: [Size]) -> List<Split> {
  proved require if @outcome is :reached(_) {
    every failure in @failures {
      every index in indexes { index < failure.case.failed.size }
    }
  }

  claim result.size == indexes.size

  :reached(report) =
    @outcome else return List.filled(indexes.size, Split { inside: none, outside: none })

  overlaps.splits_of(report.odds(), @failures, indexes)
}

// The odds that a way's figure rests on. A ceiling is the lowest top of any level.
fn limits_of(outcome: Outcome) -> List<Odds> {
  match outcome {
    :reached(report) => [report.odds()]
    :out_of_calls(none) => []
    :stalled(report) | :too_rare(report) | :unsure(report) | :out_of_calls(some(report)) =>
      report.levels().map(level => level.odds())
  }
}

// How often a way fails, going by the witness's climb wherever the witness fails, and by its own
// elsewhere. It's none if it fails in none of the witness's cases.
fn odds_shown(witness: Split, own: Split) -> Odds? {
  inside = try witness.inside
  if own.outside is some(outside) { odds.sum(inside, outside) } else { inside }
}

// A way that's contradicted keeps its report, but not an outcome that could get it signed off.
fn outcome_given(take outcome: Outcome, contradicted_by: Size?) -> Outcome {
  if contradicted_by is none { return outcome }
  match take outcome {
    :reached(report) | :too_rare(report) | :unsure(report) => :unsure(report)
    :stalled(report) => :stalled(report)
    :out_of_calls(report) => :out_of_calls(report)
  }
}

spec fn is_outcome_of(climb: Climb, contradicted_by: Size?, outcome: Outcome) -> Bool {
  if contradicted_by is not none and climb.outcome is :reached(own) | :too_rare(own) {
    outcome is :unsure(report) and identical(report, own)
  } else {
    identical(outcome, climb.outcome)
  }
}

// Each failure says whether it fails in each of the ways.
spec fn can_be_compared(climbs: [Climb]) -> Bool {
  opaque
  every one in climbs {
    if one.outcome is :reached(_) {
      every failure in one.failures { failure.case.failed.size == climbs.size }
    }
  }
}

spec fn Climb.has_last_batch(self, input_count: Int, way_count: Int) -> Bool {
  opaque
  if @outcome is :reached(report) {
    misses.is_last_batch(report.last_samples(), @failures, input_count, way_count)
  }
}

spec fn are_of_design(finds: [Finds?], input_count: Int, way_count: Int) -> Bool {
  every each in finds {
    if each is some(found) { found.is_of_design(input_count, way_count) }
  }
}

spec fn Finds.is_of_design(self, input_count: Int, way_count: Int) -> Bool {
  opaque
  @overlaps.size == way_count
    and every overlap in @overlaps { overlap.has_score_count(input_count) }
}
