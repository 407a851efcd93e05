// Proves a rule about two calls, for any severity function that edits nothing and uses no port.
// Nothing imports this, so no importer has to prove it again for its own function.

import random { Rng }
import ./rare { Case, Input, InvalidSetting, Options, Outcome, SeverityIsNan }

// Running a case again gives the severity that's shown, and fails if the report is about failures.
pub fn cases_are_real<E>(
  inputs: [Input],
  severity: fn([F64]) -> F64 fails E,
  fails_at: F64,
  edit rng: Rng,
  options: Options,
  count: Size,
) -> (Outcome, List<Case>) fails InvalidSetting | SeverityIsNan | E {
  claim if succeeds {
    every case in result.1 {
      severity(case.values) returns actual
        and identical(actual, case.severity)
        and (not is_about_failures(result.0, fails_at) or actual >= fails_at)
    }
  }

  claim if succeeds { result.1.size == min(count, options.batch_size) }

  outcome = rare.estimate(inputs, severity, fails_at, edit rng, options)
  cases = match outcome {
    :reached(report) | :stalled(report) | :too_rare(report) | :unsure(report) =>
      report.typical_cases(count)
  }

  (outcome, cases)
}

spec fn is_about_failures(outcome: Outcome, fails_at: F64) -> Bool {
  outcome is :reached(_)
    or (outcome is :unsure(report) and report.last_level().threshold == fails_at)
}
