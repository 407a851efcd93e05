// Proves rules about two calls, for any severity function that edits nothing and uses no port.
// Nothing imports this, so no importer has to prove them again for its own function.

import random { Rng }
import ./rare {
  Case, DesignCase, DesignReport, Input, InvalidSetting, NoWays, Options, Outcome, Report,
  SeverityIsNan, Way, WayIsNan, WrongSeverityCount,
}

// Running a case again gives the severity that's shown, and fails if the report is about failures.
pub fn cases_are_real<E>(
  inputs: [Input],
  severity: fn([F64]) -> F64 fails E,
  fails_at: F64,
  edit rng: Rng,
  options: Options,
  count: Size,
) -> (Outcome, List<Case>) fails InvalidSetting | SeverityIsNan | E {
  claim if succeeds {
    every case in result.1 {
      severity(case.values) returns actual
        and identical(actual, case.severity)
        and (not is_about_failures(result.0, fails_at) or actual >= fails_at)
    }
  }

  claim if succeeds { result.1.size == min(count, options.batch_size) }

  outcome = rare.estimate(inputs, severity, fails_at, edit rng, options)
  cases = match outcome {
    :reached(report) | :stalled(report) | :too_rare(report) | :unsure(report) =>
      report.typical_cases(count)
  }

  (outcome, cases)
}

spec fn is_about_failures(outcome: Outcome, fails_at: F64) -> Bool {
  outcome is :reached(_)
    or (outcome is :unsure(report) and report.last_level().threshold == fails_at)
}

// Running a design's case again gives the severities that are shown. It fails in just the ways that
// it says, and at least one of those is settled.
pub fn design_cases_are_real<E>(
  inputs: [Input],
  severities: fn([F64]) -> List<F64> fails E,
  ways: [Way],
  edit rng: Rng,
  options: Options,
  count: Size,
) -> (DesignReport, List<DesignCase>)
    fails NoWays | InvalidSetting | WrongSeverityCount | WayIsNan | E {
  claim if succeeds {
    every case in result.1 {
      severities(case.values) returns actual
        and identical(actual, case.severities)
        and actual.size == ways.size
        and case.failed.size == ways.size
        and every at, way in ways { case.failed[at] == (actual[at] >= way.fails_at) }
    }
  }

  claim if succeeds {
    every case in result.1 {
      any at, way in result.0.ways { way.outcome is :reached(_) and case.failed.get(at) == true }
    }
  }

  claim if succeeds {
    result.1.size == if result.0.odds is none { 0 } else { min(count, options.batch_size) }
  }

  report = match rare.estimate_ways(inputs, severities, ways, edit rng, options) {
    :reached(found) | :too_rare(found) | :stalled(found) | :unsure(found) => found
  }

  prove every at, way in report.ways {
    rare.report_of(way.outcome).is_measured_by_way(severities, at)
  } by {
    way_is_measured(rare.report_of(way.outcome), inputs, ways, at, severities)
  }

  cases = report.typical_cases(count)
  (report, cases)
}

// What cases_are_real says of an estimate is true of each way's own report.
pub fn cases_of_way_are_real<E>(
  inputs: [Input],
  severities: fn([F64]) -> List<F64> fails E,
  ways: [Way],
  index: Size,
  edit rng: Rng,
  options: Options,
  count: Size,
) -> (Outcome, List<Case>) fails NoWays | InvalidSetting | WrongSeverityCount | WayIsNan | E {
  require index < ways.size

  claim if succeeds {
    every case in result.1 {
      severities(case.values) returns actual
        and index < actual.size
        and identical(actual[index], case.severity)
        and (not is_about_failures(result.0, ways[index].fails_at)
          or actual[index] >= ways[index].fails_at)
    }
  }

  claim if succeeds { result.1.size == min(count, options.batch_size) }

  design = match rare.estimate_ways(inputs, severities, ways, edit rng, options) {
    :reached(found) | :too_rare(found) | :stalled(found) | :unsure(found) => found
  }

  outcome = design.ways[index].outcome
  report = match outcome {
    :reached(found) | :stalled(found) | :too_rare(found) | :unsure(found) => found
  }

  proof way_is_measured(report, inputs, ways, index, severities)
  cases = report.typical_cases(count)

  prove if is_about_failures(outcome, ways[index].fails_at) {
    report.last_level().threshold == ways[index].fails_at
  }

  (outcome, cases)
}

proof fn way_is_measured<E>(
  report: Report,
  inputs: [Input],
  ways: [Way],
  index: Size,
  severities: fn([F64]) -> List<F64> fails E,
) {
  require report.comes_from_way(inputs, ways, index, severities)

  claim report.is_measured_by_way(severities, index)
}
