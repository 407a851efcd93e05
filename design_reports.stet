// Puts the ways' climbs together into one report.
//
// A failing case starts in the last batch of the climb that found it, and takes these steps:
// 1. overlaps.stet surveys that batch, and counts the case toward each other way that it fails in.
// 2. contradictions.stet compares the surveys. If its way is contradicted, the case stops there.
// 3. credits.stet gives its climb a part of the credit for it, which goes into the overall odds.
// 4. pools.stet weights it among the other ways' cases, for the shares and the typical cases.

part of rare

// A way is settled if its outcome is `reached`, and otherwise it's open.
pub data WayReport {
  name: Text,
  outcome: Outcome,
  // It's none for an open way.
  shares: Shares?,
  // For an open way, the lowest top of any of its levels' intervals. It fails no more often than
  // that. It's 1 if the way has no level or is contradicted, and none for a settled way.
  ceiling: F64?,
  // The index of the first way whose failures show either that this one fails more often than its
  // own climb allows, or that its climb missed enough of their overlap to leave the overall odds
  // too low. This way is then open, and the figures in its report are too low.
  contradicted_by: Size?,
}

pub type DesignReport {
  // They're in the order that was given.
  pub readonly ways: List<WayReport>,
  // The chance that at least one settled way fails, or none if no way is settled. The top of its
  // interval includes total_ceiling.
  pub readonly odds: Odds?,
  // The open ways' ceilings, added up.
  pub readonly total_ceiling: F64,
  pooled: List<WeightedCase>,
  // It's drawn once, so that the report gives the same cases each time.
  pick_offset: F64,
  batch_size: Size,
}
  claim every way in @ways { is_settled_or_open(way) }
  claim every at, way in @ways {
    if way.contradicted_by is some(witness) { witness < @ways.size and witness != at }
  }

  claim identical(@total_ceiling, total_ceiling_of(@ways.map(way => way.ceiling)))
  claim (@odds is not none) == @ways.any(way => way.outcome is :reached(_))
  claim @pooled.is_empty() == (@odds is none)
  // No failure is counted twice.
  claim if @odds is some(overall) {
    0.0 <= overall.probability <= 1.0
      and overall.probability <= total_estimate_of(@ways.map(way => way.outcome))
  }

  // Failing in any way is never said to be surely rarer than failing in one of them.
  claim every way in @ways {
    if way.outcome is :reached(own) and @odds is some(overall) {
      not (overall.high < own.odds().low)
    }
  }

// How a climb stands once it's been compared with the others.
data Standing { contradicted_by: Size?, ceiling: F64?, concessions: List<Concession> }

// An importer proves what this and its helpers require again, with a briefer search. So each helper
// claims all that's needed of it. Run slow/importer.sh after a change.
fn DesignReport.new(
  input_count: Size,
  ways: [Way],
  take climbs: List<Climb>,
  options: Options,
  pick_offset: F64,
) -> DesignReport {
  proved require climbs.size == ways.size and 1 <= options.batch_size <= 1 << 56
  proved require every at, one in climbs { one.is_of_way(ways, at, options) }
  proved require every one in climbs { one.has_last_batch(input_count, ways.size) }

  claim result.is_about(ways, options) and result.is_made_from(old climbs)

  standings = compare(climbs, input_count)
  (outcomes, settled) = settle(climbs, standings, ways)
  spec all_outcomes = outcomes
  spec all_settled = settled
  total_ceiling = add_up(standings.map(standing => standing.ceiling))
  overall = credits.odds_of_any(settled, total_ceiling)
  pooled = pools.pool(settled)
  reports = way_reports(ways, outcomes, standings, pools.shares(pooled, ways.size))

  prove every at, way in reports { way.is_climb_to(ways[at].fails_at, options) } by {
    still_a_climb((old climbs)[at], way, ways, at, options)
  }

  // An importer's search doesn't find this by itself.
  proof odds_fit_the_reports(overall, reports, all_settled, all_outcomes, ways)
  proof pooled_cases_are_true(pooled, reports, all_settled, all_outcomes, ways)
  DesignReport {
    ways: reports,
    odds: overall,
    total_ceiling,
    pooled,
    pick_offset,
    batch_size: options.batch_size,
  }
}

// Returns this many of the settled ways' failures, up to the batch size, or none at all if no way
// is settled. Each way appears about as often as its share says, which for a few cases is over many
// seeds. A case may appear more than once.
pub fn DesignReport.typical_cases(self, count: Size) -> List<DesignCase> {
  claim result.size == if @odds is none { 0 } else { min(count, @batch_size) }
  claim every case in result {
    any weighted in @pooled { identical(weighted.case, case) }
  }

  if @pooled.is_empty() { return [] }
  pools.pick(@pooled, min(count, @batch_size), @pick_offset)
}

// Returns an item for each climb.
fn compare(climbs: [Climb], input_count: Size) -> List<Standing> {
  proved require every one in climbs { one.has_last_batch(input_count, climbs.size) }

  claim result.size == climbs.size
  claim every at, standing in result { standing.is_of_climb(climbs, at) }

  surveys = surveys_of(climbs, input_count)
  var contradicted_by = List<Size?>()
  for index, one in climbs {
    stated = stated_odds_of(one.outcome)
    contradicted_by.push(contradictions.first_witness(index, stated, surveys, input_count))
  }

  var standings = List<Standing>()
  for index, one in climbs {
    standings.push(Standing {
      contradicted_by: contradicted_by[index],
      ceiling: ceiling_of(one.outcome, contradicted_by[index]),
      concessions: credits.concessions_of(index, surveys, contradicted_by),
    })
  }

  standings
}

// Nothing is known of a way's overlaps unless its last batch was run again.
fn surveys_of(climbs: [Climb], input_count: Size) -> List<Survey?> {
  proved require every one in climbs { one.has_last_batch(input_count, climbs.size) }

  claim result.size == climbs.size and overlaps.are_of_design(result, input_count)

  var surveys = List<Survey?>()
  for index, one in climbs {
    invariant surveys.size == index and every each in surveys {
      if each is some(survey) {
        survey.overlaps.size == climbs.size and survey.has_score_count(input_count)
      }
    }

    surveys.push(
      if one.outcome is :reached(report) {
        Survey(index, report.odds(), report.last_samples(), one.failures, input_count, climbs.size)
      } else {
        none
      }
    )
  }

  surveys
}

// A contradicted way may always fail, and so may one that has no level.
fn ceiling_of(outcome: Outcome, contradicted_by: Size?) -> F64? {
  claim is_ceiling_of(outcome, contradicted_by, result)

  if contradicted_by is not none { return 1.0 }
  if outcome is :reached(_) { return none }
  stated_odds_of(outcome).map(stated => stated.high).min() else 1.0
}

// The odds that a way's figures rest on. Short of `reached`, that's every level's, since failure is
// no likelier than any level, and the last one's interval may be far the widest.
fn stated_odds_of(outcome: Outcome) -> List<Odds> {
  match outcome {
    :reached(report) => [report.odds()]
    :out_of_calls(none) => []
    :stalled(report) | :too_rare(report) | :unsure(report) | :out_of_calls(some(report)) =>
      report.levels().map(level => level.odds())
  }
}

// Takes the climbs apart, into each way's outcome and the last batches of those that are settled.
fn settle(
  take climbs: List<Climb>,
  standings: [Standing],
  ways: [Way],
) -> (List<Outcome>, List<Settled>) {
  proved require climbs.size == ways.size and standings.size == ways.size
  proved require every at, standing in standings { standing.is_of_climb(climbs, at) }
  proved require every at, one in climbs {
    if one.outcome is :reached(_) { models.are_failures_of(one.failures, ways, at) }
  }

  claim result.0.size == ways.size and are_outcomes_of(old climbs, standings, result.0)
  claim lists_the_reached(result.1, result.0, ways) and has_every_reached(result.1, result.0)
  claim have_failures_of(result.1, old climbs)

  var outcomes = List<Outcome>(), settled = List<Settled>()
  for index, one in take climbs {
    invariant outcomes.size == index and are_outcomes_of(old climbs, standings, outcomes)

    outcome = outcome_given(one.outcome, standings[index].contradicted_by)
    if outcome is :reached(report) {
      concessions = standings[index].concessions
      settled.push(Settled { index, odds: report.odds(), failures: one.failures, concessions })
    }

    outcomes.push(outcome)
  }

  (outcomes, settled)
}

// A way that's contradicted keeps its report, but not an outcome that could get it signed off.
fn outcome_given(take outcome: Outcome, contradicted_by: Size?) -> Outcome {
  if contradicted_by is none { return outcome }
  match take outcome {
    :reached(report) | :too_rare(report) | :unsure(report) => :unsure(report)
    :stalled(report) => :stalled(report)
    :out_of_calls(report) => :out_of_calls(report)
  }
}

fn add_up(ceilings: [F64?]) -> F64 {
  claim identical(result, total_ceiling_of(ceilings))

  var total = 0.0
  for each in ceilings {
    if each is some(ceiling) { total += ceiling }
  }

  total
}

// Each list has an item for each way.
fn way_reports(
  ways: [Way],
  take outcomes: List<Outcome>,
  standings: [Standing],
  shares: [Shares],
) -> List<WayReport> {
  proved require outcomes.size == ways.size
    and standings.size == ways.size
    and shares.size == ways.size

  claim result.size == ways.size
  claim every at, way in result {
    way.name == ways[at].name
      and identical(way.outcome, (old outcomes)[at])
      and (way.shares is not none) == (way.outcome is :reached(_))
      and identical(way.ceiling, standings[at].ceiling)
      and way.contradicted_by == standings[at].contradicted_by
  }

  var reports = List<WayReport>()
  for index, outcome in take outcomes {
    reports.push(WayReport {
      name: ways[index].name,
      shares: if outcome is :reached(_) { shares[index] } else { none },
      ceiling: standings[index].ceiling,
      contradicted_by: standings[index].contradicted_by,
      outcome,
    })
  }

  reports
}

spec fn is_ceiling_of(outcome: Outcome, contradicted_by: Size?, ceiling: F64?) -> Bool {
  if contradicted_by is not none {
    ceiling == 1.0
  } else {
    (ceiling is none) == (outcome is :reached(_))
      and if ceiling is some(top) { is_ceiling(top, report_of(outcome)) }
  }
}

// Nothing is known of a way that has no report, so it may always fail.
spec fn is_ceiling(ceiling: F64, report: Report?) -> Bool {
  if report is some(found) { is_lowest_top(ceiling, found) } else { ceiling == 1.0 }
}

spec fn is_lowest_top(ceiling: F64, report: Report) -> Bool {
  opaque
  (any level in report.levels() { identical(level.odds().high, ceiling) })
    and every level in report.levels() { not (level.odds().high < ceiling) }
}

spec fn is_settled_or_open(way: WayReport) -> Bool {
  if way.contradicted_by is not none {
    way.outcome is not (:reached(_) | :too_rare(_)) and way.shares is none and way.ceiling == 1.0
  } else if way.outcome is :reached(_) {
    way.shares is not none and way.ceiling is none
  } else {
    way.shares is none
      and way.ceiling is some(ceiling)
      and is_ceiling(ceiling, report_of(way.outcome))
  }
}

spec fn total_ceiling_of(ceilings: [F64?]) -> F64 {
  if ceilings.is_empty() { return 0.0 }
  before = total_ceiling_of(ceilings[..ceilings.size - 1])
  if ceilings[ceilings.size - 1] is some(ceiling) { before + ceiling } else { before }
}

spec fn total_estimate_of(outcomes: [Outcome]) -> F64 {
  last = outcomes.last() else return 0.0
  before = total_estimate_of(outcomes[..outcomes.size - 1])
  if last is :reached(report) { before + report.last_level().probability } else { before }
}

// Each way has its report, of which all is true that `estimate` claims of its levels and outcome.
spec fn DesignReport.is_about(self, ways: [Way], options: Options) -> Bool {
  @batch_size == options.batch_size
    and are_true_cases(@pooled, @ways, ways)
    and @ways.size == ways.size
    and every at, way in @ways {
      way.name == ways[at].name and way.is_climb_to(ways[at].fails_at, options)
    }
}

// A contradicted way may be unsure with a report that would be reached or too rare by itself.
spec fn WayReport.is_climb_to(self, fails_at: F64, options: Options) -> Bool {
  opaque
  is_climb_to(@outcome, fails_at, options)
    or (@contradicted_by is not none
      and @outcome is :unsure(report)
      and (is_climb_to(:reached(report), fails_at, options)
        or is_climb_to(:too_rare(report), fails_at, options)))
}

spec fn DesignReport.is_made_from(self, climbs: [Climb]) -> Bool {
  @ways.size == climbs.size
    and (every at, way in @ways { is_outcome_of(climbs[at], way.contradicted_by, way.outcome) })
    and every weighted in @pooled {
      any one in climbs {
        any failure in one.failures { identical(failure.case, weighted.case) }
      }
    }
}

// Each case fails in just the ways that it says, and one of those is settled.
spec fn are_true_cases(pooled: [WeightedCase], reports: [WayReport], ways: [Way]) -> Bool {
  opaque
  every weighted in pooled {
    weighted.case.is_judged_by(ways) and any at, way in reports {
      way.outcome is :reached(_) and weighted.case.failed.get(at) == true
    }
  }
}

spec fn is_outcome_of(climb: Climb, contradicted_by: Size?, outcome: Outcome) -> Bool {
  if contradicted_by is not none and climb.outcome is :reached(own) | :too_rare(own) {
    outcome is :unsure(report) and identical(report, own)
  } else {
    identical(outcome, climb.outcome)
  }
}
