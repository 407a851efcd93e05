// Describes the ways in which a design can fail, and measures them all in one run of its model.

import ./batches { Sample, Severity }
import ./inputs { Input }

// A case fails in this way if its severity for this way is fails_at or more.
pub data Way { name: Text, fails_at: F64 }

// There's one value for each input. The other two lists have one item for each way.
pub data DesignCase { values: List<F64>, severities: List<F64>, failed: List<Bool> }

// The family numbers the case's ancestor in the first batch of its climb.
pub data Failure { case: DesignCase, family: Size }

pub data NoWays {}

NoWays is Shown {
  fn text(self) -> Text { "there has to be at least one way to fail" }
}

pub data WrongSeverityCount { expected: Size, actual: Size }

WrongSeverityCount is Shown {
  fn text(self) -> Text {
    "expected one severity for each way, {@expected} in all, but got {@actual}"
  }
}

// Holds the inputs' values for which a way's severity was NaN. The index is the way's position in
// the list that was given, since names may repeat.
pub data WayIsNan { name: Text, index: Size, values: List<F64> }

WayIsNan is Shown {
  fn text(self) -> Text {
    "the severity of \"{@name}\" (at index {@index}) is NaN when the inputs are {@values}"
  }
}

// The case fails in just the ways that it says.
pub spec fn DesignCase.is_judged_by(self, ways: [Way]) -> Bool {
  opaque
  @severities.size == ways.size
    and @failed.size == ways.size
    and every at, way in ways { @failed[at] == (@severities[at] >= way.fails_at) }
}

// The function returns these severities for these values.
pub spec fn gives<E>(
  severities: fn([F64]) -> List<F64> fails E,
  values: [F64],
  expected: [F64],
) -> Bool {
  opaque

  // Only in an `if` is `returns` false of a call that panics, as `x[0]` may. Without that, an
  // importer couldn't prove this again for so plain a function as `x => [x[0], x[1]]`.
  not (if severities(values) returns actual { not identical(actual, expected) })
}

// There's at least one, each fails in the way at this index, and each says truly how else it fails.
pub spec fn are_failures_of(failures: [Failure], ways: [Way], index: Int) -> Bool {
  opaque
  0 <= index < ways.size and not failures.is_empty() and every failure in failures {
    failure.case.failed.size == ways.size
      and failure.case.is_judged_by(ways)
      and failure.case.failed[index]
  }
}

pub spec fn are_real<E>(failures: [Failure], severities: fn([F64]) -> List<F64> fails E) -> Bool {
  every failure in failures {
    gives(severities, failure.case.values, failure.case.severities)
  }
}

// For these values, the function returns this severity for the way at this index.
pub spec fn gives_one<E>(
  severities: fn([F64]) -> List<F64> fails E,
  values: [F64],
  index: Int,
  expected: F64,
) -> Bool {
  opaque
  not (if severities(values) returns actual {
    not (0 <= index < actual.size and identical(actual[index], expected))
  })
}

// The same, for the values at these scores.
pub spec fn gives_at<E>(
  severities: fn([F64]) -> List<F64> fails E,
  inputs: [Input],
  scores: [F64],
  index: Int,
  expected: F64,
) -> Bool {
  scores.size == inputs.size
    and batches.values_at(inputs, scores) returns _
    and gives_one(severities, batches.values_at(inputs, scores), index, expected)
}

// Returns the severity of the way at this index, once all of them have been checked.
pub fn measure<E>(
  inputs: [Input],
  ways: [Way],
  index: Size,
  scores: [F64],
  severities: fn([F64]) -> List<F64> fails E,
) -> Severity fails WrongSeverityCount | WayIsNan | E {
  claim if succeeds { gives_at(severities, inputs, scores, index, result) }

  if scores.size != inputs.size or index >= ways.size {
    panic("there's one score for each input, and the way is in the list")
  }

  values = batches.values_at(inputs, scores)
  actual = run_model(ways, values, severities)

  // This spares the prover from reading a caller's function.
  prove gives_one(severities, values, index, actual[index]) by {
    unfold gives(severities, values, actual)
    unfold gives_one(severities, values, index, actual[index])
  }

  actual[index]
}

// Runs a sample of the way at this index again, since a climb only keeps that way's severity.
pub fn case_of<E>(
  inputs: [Input],
  ways: [Way],
  index: Size,
  sample: Sample,
  severities: fn([F64]) -> List<F64> fails E,
) -> DesignCase fails WrongSeverityCount | WayIsNan | E {
  require index < ways.size
  proved require sample.scores.size == inputs.size

  claim if succeeds { result.is_judged_by(ways) }
  claim if succeeds {
    result.failed.size == ways.size
      and result.failed[index] == (sample.severity >= ways[index].fails_at)
  }

  claim if succeeds and gives_at(severities, inputs, sample.scores, index, sample.severity) {
    gives(severities, result.values, result.severities)
  }

  values = values_of(inputs, sample)
  var actual = run_model(ways, values, severities)

  // A model with some noise in it could otherwise turn a failure into a case that fails in no way.
  actual[index] = sample.severity
  failed = List.filled_by(ways.size, at => actual[at] >= ways[at].fails_at)
  DesignCase { values, severities: actual, failed }
}

// This isn't part of case_of, since `stet add` can't use claims for a generic function's guards.
fn values_of(inputs: [Input], sample: Sample) -> List<F64> {
  proved require sample.scores.size == inputs.size

  batches.values_at(inputs, sample.scores)
}

fn run_model<E>(ways: [Way], values: [F64], severities: fn([F64]) -> List<F64> fails E) -> List<F64>
    fails WrongSeverityCount | WayIsNan | E {
  claim if succeeds {
    result.size == ways.size and result.all(severity => not severity.is_nan())
  }

  claim if succeeds { gives(severities, values, result) }

  actual = severities(values)

  // This spares the prover from reading a caller's function.
  prove gives(severities, values, actual) by { unfold gives(severities, values, actual) }
  if actual.size != ways.size {
    fail WrongSeverityCount { expected: ways.size, actual: actual.size }
  }

  if actual.find_where(severity => severity.is_nan()) is some(index) {
    fail WayIsNan { name: ways[index].name, index, values }
  }

  actual
}
