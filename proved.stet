// Proves rules about two calls, for any severity function that edits nothing and uses no port.
// Nothing imports this, so no importer has to prove them again for its own function.

import random { Rng }
import ./budgets { Budget }
import ./models { Failure }
import ./rare {
  Case, DesignCase, DesignReport, Input, InvalidSetting, NoWays, Options, Outcome, SeverityIsNan,
  Way, WayIsNan, WrongSeverityCount,
}

// Running a case again gives the severity that's shown, and fails if the report is about failures.
pub fn cases_are_real<E>(
  inputs: [Input],
  severity: fn([F64]) -> F64 fails E,
  fails_at: F64,
  edit rng: Rng,
  options: Options,
  count: Size,
) -> (Outcome, List<Case>) fails InvalidSetting | SeverityIsNan | E {
  claim if succeeds {
    every case in result.1 {
      severity(case.values) returns actual
        and identical(actual, case.severity)
        and (not is_about_failures(result.0, fails_at) or actual >= fails_at)
    }
  }

  claim if succeeds { result.1.size == min(count, options.batch_size) }

  outcome = rare.estimate(inputs, severity, fails_at, edit rng, options)
  cases = cases_of(outcome, count)
  (outcome, cases)
}

fn cases_of(outcome: Outcome, count: Size) -> List<Case> {
  match outcome {
    :out_of_calls(none) => []
    :reached(report)
      | :stalled(report)
      | :too_rare(report)
      | :unsure(report)
      | :out_of_calls(some(report)) => report.typical_cases(count)
  }
}

spec fn is_about_failures(outcome: Outcome, fails_at: F64) -> Bool {
  outcome is :reached(_)
    or (outcome is :unsure(report) | :out_of_calls(some(report))
      and report.last_level().threshold == fails_at)
}

// A design's case fails in just the ways that it says, going by its severities, and at least one of
// those ways is settled.
pub fn design_cases_fail_as_they_say<E>(
  inputs: [Input],
  severities: fn([F64]) -> List<F64> fails E,
  ways: [Way],
  edit rng: Rng,
  options: Options,
  count: Size,
) -> (DesignReport, List<DesignCase>)
    fails NoWays | InvalidSetting | WrongSeverityCount | WayIsNan | E {
  claim if succeeds {
    every case in result.1 {
      case.severities.size == ways.size
        and case.failed.size == ways.size
        and every at, way in ways { case.failed[at] == (case.severities[at] >= way.fails_at) }
    }
  }

  claim if succeeds {
    every case in result.1 {
      any at, way in result.0.ways { way.outcome is :reached(_) and case.failed.get(at) == true }
    }
  }

  claim if succeeds {
    result.1.size == if result.0.odds is none { 0 } else { min(count, options.batch_size) }
  }

  report = match rare.estimate_ways(inputs, severities, ways, edit rng, options) {
    :reached(found) | :too_rare(found) | :stalled(found) | :unsure(found) => found
  }

  cases = report.typical_cases(count)
  (report, cases)
}

// This is the climb that estimate_ways makes for each way. What cases_are_real says of an estimate
// is true of its report, and each failure that it hands on has the severities of its values.
pub fn cases_of_way_are_real<E>(
  inputs: [Input],
  severities: fn([F64]) -> List<F64> fails E,
  ways: [Way],
  index: Size,
  edit budget: Budget,
  edit rng: Rng,
  options: Options,
  count: Size,
) -> (Outcome, List<Case>, List<Failure>) fails WrongSeverityCount | WayIsNan | E {
  require index < ways.size and not ways[index].fails_at.is_nan()
  require 1 <= options.batch_size <= 1 << 56

  claim if succeeds {
    every case in result.1 {
      severities(case.values) returns actual
        and index < actual.size
        and identical(actual[index], case.severity)
        and (not is_about_failures(result.0, ways[index].fails_at)
          or actual[index] >= ways[index].fails_at)
    }
  }

  claim if succeeds and result.0 is not :out_of_calls(none) {
    result.1.size == min(count, options.batch_size)
  }

  claim if succeeds {
    every failure in result.2 {
      severities(failure.case.values) returns actual and identical(actual, failure.case.severities)
    }
  }

  climb = rare.climb_way(inputs, ways, index, options, edit budget, edit rng, severities)
  prove models.are_real(climb.failures, severities)
  cases = cases_of(climb.outcome, count)

  (climb.outcome, cases, climb.failures)
}
