// Draws batches of samples: the first one at random, and each later one by wandering from the worst
// samples of the one before.

import random { Rng }
import ./inputs { Input }
import ./strides { Strides }

// An infinite severity is fine, but a NaN can't be ranked.
pub type Severity = F64 where not it.is_nan()

// There's one score for each input. The family numbers the sample's ancestor in the first batch.
pub data Sample { scores: List<F64>, severity: Severity, family: Size }

// A sample clears the bar if it's worse than the cut, or if it fails.
pub data Bar { cut: Severity, fails_at: Severity }

// Holds the inputs' values for which the severity function returned NaN. Guessing that those are
// safe, or that they fail, would silently change the answer.
pub data SeverityIsNan { values: List<F64> }

SeverityIsNan is Shown {
  fn text(self) -> Text { "the severity is NaN when the inputs are {@values}" }
}

pub fn Bar.is_cleared_by(self, severity: F64) -> Bool { severity > @cut or severity >= @fails_at }

pub fn values_at(inputs: [Input], scores: [F64]) -> List<F64> {
  require scores.size == inputs.size

  List.filled_by(inputs.size, at => inputs[at].value_at(scores[at]))
}

// The function returns this severity for these values.
pub spec fn gives<E>(severity: fn([F64]) -> F64 fails E, values: [F64], expected: F64) -> Bool {
  opaque
  severity(values) returns actual and identical(actual, expected)
}

// The function returns this severity for the values at these scores.
pub spec fn gives_at<E>(
  severity: fn([F64]) -> F64 fails E,
  inputs: [Input],
  scores: [F64],
  expected: F64,
) -> Bool {
  scores.size == inputs.size
    and values_at(inputs, scores) returns _
    and gives(severity, values_at(inputs, scores), expected)
}

pub fn measure<E>(inputs: [Input], scores: [F64], severity: fn([F64]) -> F64 fails E) -> Severity
    fails SeverityIsNan | E {
  claim if succeeds { gives_at(severity, inputs, scores, result) }

  if scores.size != inputs.size { panic("there's one score for each input") }
  values = values_at(inputs, scores)
  actual = severity(values)

  // This spares the prover from reading a caller's function.
  prove gives(severity, values, actual) by { unfold gives(severity, values, actual) }
  Severity.of(actual) else fail SeverityIsNan { values }
}

// Each sample's severity is what the function gives for its scores.
pub spec fn is_measured<E>(batch: [Sample], severity_at: fn([F64]) -> Severity fails E) -> Bool {
  every sample in batch {
    severity_at(sample.scores) returns severity and identical(severity, sample.severity)
  }
}

pub spec fn has_score_count(batch: [Sample], count: Int) -> Bool {
  opaque
  every sample in batch { sample.scores.size == count }
}

// A climb makes all its calls through this, since a claim can't count those of a parameter.
fn call<E>(severity_at: fn([F64]) -> Severity fails E, scores: [F64]) -> Severity fails E {
  severity_at(scores)
}

// Returns independent samples.
pub fn draw<E>(
  input_count: Size,
  size: Size,
  edit rng: Rng,
  severity_at: fn([F64]) -> Severity fails E,
) -> List<Sample> fails E {
  claim if succeeds { result.size == size }
  claim if succeeds { has_score_count(result, input_count) }
  claim call.calls.size <= size and (fails or call.calls.size == size) except [severity_at]

  // This has to stand alone, since a claim that calls severity_at is dropped if that has effects.
  claim if succeeds { is_measured(result, severity_at) }

  var batch = List<Sample>()
  for family in 0..size {
    scores = List.filled_by(input_count, _ => rng.normal())
    batch.push(Sample { scores, severity: call(severity_at, scores), family })
  }

  batch
}

// Every sample clears the bar, and none that cleared it before has been lost.
pub spec fn keeps_the_seeds(before: [Sample], after: [Sample], bar: Bar) -> Bool {
  opaque
  (every sample in after { bar.is_cleared_by(sample.severity) }) and every seed in before {
    if bar.is_cleared_by(seed.severity) {
      any sample in after { identical(sample, seed) }
    }
  }
}

// Wandering makes one call for each sample that it replaces.
pub fn calls_to_wander(batch: [Sample], bar: Bar) -> Size {
  batch.size - batch.count(sample => bar.is_cleared_by(sample.severity))
}

// Replaces the samples that don't clear the bar, by starting a Markov chain at each one that does.
// The strides are tuned along the way, and are a good start for the next batch.
pub fn wander<E>(
  edit batch: List<Sample>,
  bar: Bar,
  edit strides: Strides,
  edit rng: Rng,
  severity_at: fn([F64]) -> Severity fails E,
) fails E {
  proved require batch.any(sample => bar.is_cleared_by(sample.severity))
  proved require has_score_count(batch, strides.shares.size)

  claim if succeeds { batch.size == old batch.size }
  claim keeps_the_seeds(old batch, batch, bar)
  claim strides.shares.size == old strides.shares.size
  claim has_score_count(batch, strides.shares.size)
  claim if is_measured(old batch, severity_at) { is_measured(batch, severity_at) }
  claim call.calls.size <= calls_to_wander(old batch, bar) except [severity_at]
  claim if succeeds { call.calls.size == calls_to_wander(old batch, bar) } except [severity_at]

  size = batch.size
  keep_seeds(edit batch, bar, edit rng)
  chain_count = batch.size
  strides.fit(batch)

  // Tuning a chain by its own history skews it a little, so a larger batch is tuned more gently.
  gain = 1.0 / F64(size).sqrt()

  for filled in chain_count..size {
    invariant batch.size == filled and call.calls.size == filled - chain_count
    invariant has_score_count(batch, strides.shares.size) and keeps_the_seeds(old batch, batch, bar)

    current = next_in_turn(batch, chain_count)
    scores = propose(current.scores, strides, edit rng)
    severity = call(severity_at, scores)
    is_accepted = bar.is_cleared_by(severity)

    // A rejected move has to repeat the sample. Trying again would thin out the cases near the bar.
    batch.push(if is_accepted { Sample { ..current, scores, severity } } else { current })
    strides.tune(is_accepted, gain)
  }
}

// This is apart from wander, so that an importer doesn't have to prove it again.
fn keep_seeds(edit batch: List<Sample>, bar: Bar, edit rng: Rng) {
  proved require batch.any(sample => bar.is_cleared_by(sample.severity))

  claim 1 <= batch.size == old batch.size - calls_to_wander(old batch, bar)
  claim keeps_the_seeds(old batch, batch, bar)
  claim every sample in batch {
    any seed in old batch { identical(sample, seed) }
  }

  batch.retain(sample => bar.is_cleared_by(sample.severity))

  // The first chains may get one more step than the rest, so chance has to pick which they are.
  rng.shuffle(edit batch)
}

// The chains take turns, so each one's latest sample is chain_count places back.
fn next_in_turn(batch: [Sample], chain_count: Size) -> read Sample {
  proved require 1 <= chain_count <= batch.size

  batch[batch.size - chain_count]
}

// A preconditioned Crank-Nicolson move. It leaves standard normal scores standard normal, so the
// bar is the only reason to reject it, however many inputs there are.
fn propose(scores: [F64], strides: Strides, edit rng: Rng) -> List<F64> {
  proved require scores.size == strides.shares.size

  List.filled_by(scores.size, at => {
    stride = strides.of_input(at)
    pull = (1.0 - stride * stride).sqrt()
    pull * scores[at] + stride * rng.normal()
  })
}
