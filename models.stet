// Describes the ways in which a design can fail, and measures them all in one run of its model.

import ./batches { Sample, Severity }
import ./inputs { Input }

// A case fails in this way if its severity for this way is fails_at or more.
pub data Way { name: Text, fails_at: F64 }

// There's one value for each input. The other two lists have one item for each way.
pub data DesignCase { values: List<F64>, severities: List<F64>, failed: List<Bool> }

pub data NoWays {}

NoWays is Shown {
  fn text(self) -> Text { "there has to be at least one way to fail" }
}

pub data WrongSeverityCount { expected: Size, actual: Size }

WrongSeverityCount is Shown {
  fn text(self) -> Text {
    "expected one severity for each way, {@expected} in all, but got {@actual}"
  }
}

// Holds the inputs' values for which a way's severity was NaN. The index is the way's position in
// the list that was given, since names may repeat.
pub data WayIsNan { name: Text, index: Size, values: List<F64> }

WayIsNan is Shown {
  fn text(self) -> Text {
    "the severity of \"{@name}\" (at index {@index}) is NaN when the inputs are {@values}"
  }
}

// Returns the severity of the way at this index, once all of them have been checked.
pub fn measure<E>(
  inputs: [Input],
  ways: [Way],
  index: Size,
  scores: [F64],
  severities: fn([F64]) -> List<F64> fails E,
) -> Severity fails WrongSeverityCount | WayIsNan | E {
  require index < ways.size

  if scores.size != inputs.size { panic("there's one score for each input") }
  run_model(ways, batches.values_at(inputs, scores), severities)[index]
}

// Runs a sample of the way at this index again, since a climb only keeps that way's severity.
pub fn case_of<E>(
  inputs: [Input],
  ways: [Way],
  index: Size,
  sample: Sample,
  severities: fn([F64]) -> List<F64> fails E,
) -> DesignCase fails WrongSeverityCount | WayIsNan | E {
  proved require index < ways.size and sample.scores.size == inputs.size

  values = batches.values_at(inputs, sample.scores)
  var actual = run_model(ways, values, severities)

  // A model with some noise in it could otherwise turn a failure into a case that fails in no way.
  actual[index] = sample.severity
  failed = List.filled_by(ways.size, at => actual[at] >= ways[at].fails_at)
  DesignCase { values, severities: actual, failed }
}

fn run_model<E>(ways: [Way], values: [F64], severities: fn([F64]) -> List<F64> fails E) -> List<F64>
    fails WrongSeverityCount | WayIsNan | E {
  claim if succeeds {
    result.size == ways.size and result.all(severity => not severity.is_nan())
  }

  actual = severities(values)
  if actual.size != ways.size {
    fail WrongSeverityCount { expected: ways.size, actual: actual.size }
  }

  if actual.find_where(severity => severity.is_nan()) is some(index) {
    fail WayIsNan { name: ways[index].name, index, values }
  }

  actual
}
