// Shows that a design's report is put together from its ways' climbs without losing any.

part of rare

spec fn lists_the_reached(settled: [Settled], outcomes: [Outcome], ways: [Way]) -> Bool {
  opaque
  identical(credits.total_estimate(settled), total_estimate_of(outcomes))
    and settled.is_empty() != outcomes.any(outcome => outcome is :reached(_))
    and every way in settled {
      way.index < outcomes.size
        and outcomes[way.index] is :reached(_)
        and 0.0 <= way.odds.probability <= 1.0
        and models.are_failures_of(way.failures, ways, way.index)
        and every concession in way.concessions { concession.index < ways.size }
    }
}

proof fn still_a_climb(climb: Climb, way: WayReport, ways: [Way], at: Int, options: Options) {
  require climb.is_of_way(ways, at, options), is_outcome_of(climb, way.contradicted_by, way.outcome)

  claim 0 <= at < ways.size and way.is_climb_to(ways[at].fails_at, options)
}

spec fn Standing.is_of_climb(self, climbs: [Climb], index: Int) -> Bool {
  0 <= index < climbs.size
    and (if @contradicted_by is some(witness) { witness < climbs.size and witness != index })
    and is_ceiling_of(climbs[index].outcome, @contradicted_by, @ceiling)
    and every concession in @concessions { concession.index < climbs.size }
}

// These are the outcomes of the first so many climbs.
spec fn are_outcomes_of(climbs: [Climb], standings: [Standing], outcomes: [Outcome]) -> Bool {
  outcomes.size <= min(climbs.size, standings.size) and every at, outcome in outcomes {
    is_outcome_of(climbs[at], standings[at].contradicted_by, outcome)
  }
}

spec fn have_failures_of(settled: [Settled], climbs: [Climb]) -> Bool {
  every way in settled {
    way.index < climbs.size and identical(way.failures, climbs[way.index].failures)
  }
}

// No way that's reached is left out.
spec fn has_every_reached(settled: [Settled], outcomes: [Outcome]) -> Bool {
  opaque
  every outcome in outcomes {
    if outcome is :reached(report) {
      any way in settled { identical(way.odds.low, report.odds().low) }
    }
  }
}

// The overall odds stand to the ways' reports as they do to the settled ways.
proof fn odds_fit_the_reports(
  overall: Odds?,
  reports: [WayReport],
  settled: [Settled],
  outcomes: [Outcome],
  ways: [Way],
) {
  require lists_the_reached(settled, outcomes, ways), has_every_reached(settled, outcomes)
  require reports.size == outcomes.size
  require every at, way in reports { identical(way.outcome, outcomes[at]) }
  require credits.are_odds_of_any(overall, settled)

  claim (overall is not none) == reports.any(way => way.outcome is :reached(_))
  claim (overall is none) == settled.is_empty()
  claim if overall is some(found) {
    0.0 <= found.probability <= 1.0
      and found.probability <= total_estimate_of(reports.map(way => way.outcome))
  }

  claim every way in reports {
    if way.outcome is :reached(own) and overall is some(found) { not (found.high < own.odds().low) }
  }
}

proof fn pooled_cases_are_true(
  pooled: [WeightedCase],
  reports: [WayReport],
  settled: [Settled],
  outcomes: [Outcome],
  ways: [Way],
) {
  require lists_the_reached(settled, outcomes, ways), reports.size == outcomes.size
  require every at, way in reports { identical(way.outcome, outcomes[at]) }
  require every weighted in pooled { pools.is_among(weighted.case, settled) }

  claim are_true_cases(pooled, reports, ways)
}
