// Estimates the odds that a design fails in any of several ways.
//
// Each way gets a climb of its own. Severities of different ways are never compared, so their units
// don't matter.

part of rare

// It's the first of these that fits.
pub type DesignOutcome =
  // Some way is settled, the open ones hardly matter, and the overall interval is narrow enough.
  | reached(DesignReport)
  // Every way is too rare.
  | too_rare(DesignReport)
  // Some way stalled.
  | stalled(DesignReport)
  | unsure(DesignReport)

// A way is settled if its outcome is `reached`, and otherwise it's open.
pub data WayReport {
  name: Text,
  outcome: Outcome,
  // It's none for an open way.
  shares: Shares?,
  // For an open way, the lowest top of any of its levels' intervals. It fails no more often than
  // that. It's none for a settled way.
  ceiling: F64?,
}

pub type DesignReport {
  // They're in the order that was given.
  pub readonly ways: List<WayReport>,
  // The chance that at least one settled way fails, or none if no way is settled. The top of its
  // interval includes total_ceiling.
  pub readonly odds: Odds?,
  // The open ways' ceilings, added up.
  pub readonly total_ceiling: F64,
  pooled: List<WeightedCase>,
  batch_size: Size,
}

// The open ways hardly matter if the overall probability is at least this many times their
// ceilings.
const least_margin_over_ceilings = 10.0

// Estimates the chance that any way's severity meets that way's threshold.
//
// `severities` is given one value for each input, and returns one severity for each way, both in
// their order. It should always return the same numbers for the same values. If it fails, so does
// the estimate. The options apply to each way separately.
pub fn estimate_ways<E>(
  inputs: [Input],
  severities: fn([F64]) -> List<F64> fails E,
  ways: [Way],
  edit rng: Rng,
  options: Options = Options {},
) -> DesignOutcome fails NoWays | InvalidSetting | WrongSeverityCount | WayIsNan | E {
  if ways.is_empty() { fail NoWays {} }
  if ways.any(way => way.fails_at.is_nan()) { fail InvalidSetting.fails_at }
  options.check()

  var outcomes = List<Outcome>(), settled = List<Settled>()
  for index, way in ways {
    outcome = climb(inputs, way.fails_at, options, edit rng, scores => {
      models.measure(inputs, ways, index, scores, severities)
    })

    if outcome is :reached(report) {
      failures = report.last_samples().map(sample => Failure {
        case: models.case_of(inputs, ways, index, sample, severities),
        family: sample.family,
      })

      settled.push(Settled { index, odds: report.odds(), failures })
    }

    outcomes.push(outcome)
  }

  outcome_of_design(DesignReport(ways, outcomes, settled, options.batch_size))
}

fn outcome_of_design(take report: DesignReport) -> DesignOutcome {
  if report.odds is some(overall)
      and report.total_ceiling <= overall.probability / least_margin_over_ceilings
      and not is_too_wide(overall) {
    :reached(report)
  } else if report.ways.all(way => way.outcome is :too_rare(_)) {
    :too_rare(report)
  } else if report.ways.any(way => way.outcome is :stalled(_)) {
    :stalled(report)
  } else {
    :unsure(report)
  }
}

fn DesignReport.new(
  ways: [Way],
  take outcomes: List<Outcome>,
  take settled: List<Settled>,
  batch_size: Size,
) -> DesignReport {
  require outcomes.size == ways.size

  var total_ceiling = 0.0
  for outcome in outcomes {
    if ceiling_of(outcome) is some(ceiling) { total_ceiling += ceiling }
  }

  overall = overlaps.odds_of_any(settled, total_ceiling)
  pooled = overlaps.pool(settled)
  shares = overlaps.shares(pooled, ways.size)
  var reports = List<WayReport>()
  for index, outcome in take outcomes {
    reports.push(WayReport {
      name: ways[index].name,
      shares: if outcome is :reached(_) { shares[index] } else { none },
      ceiling: ceiling_of(outcome),
      outcome,
    })
  }

  DesignReport { ways: reports, odds: overall, total_ceiling, pooled, batch_size }
}

// Returns this many of the settled ways' failures, up to the batch size, or none at all if no way
// is settled. Each way appears about as often as its share says. A case may appear more than once.
pub fn DesignReport.typical_cases(self, count: Size) -> List<DesignCase> {
  if @pooled.is_empty() { return [] }
  overlaps.pick(@pooled, min(count, @batch_size))
}

// Failure is no likelier than any level, and the last level's interval may be far the widest.
fn ceiling_of(outcome: Outcome) -> F64? {
  match outcome {
    :reached(_) => none
    :stalled(report) | :too_rare(report) | :unsure(report) =>
      report.levels().map(level => level.odds().high).min()
  }
}
