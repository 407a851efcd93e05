// Runs `estimate` and counts its calls, for one seed or for many.
//
// This is apart from several_ways.stet, since `stet prove` refuses a script that imports a counting
// closure for an estimate that it never makes.
import random { Rng }
import rare { Input, Options }
import ./runs { Run, seeds }
import ./tallies { Tally }

// These settings are for tests that don't need the accuracy of a full batch.
pub const small = Options { batch_size: 1000 }

pub fn run(
  inputs: [Input],
  severity: fn([F64]) -> F64,
  fails_at: F64,
  options: Options = Options {},
  rng: Rng = random.new(1),
) -> Run {
  var stream = copy rng, calls = 0
  outcome = rare.estimate(inputs, x => {
    calls += 1
    severity(x)
  }, fails_at, edit stream, options)

  Run { outcome, calls }
}

// Counts the runs with seeds 1 to 100.
pub fn tally_runs(
  problem: Str,
  inputs: [Input],
  severity: fn([F64]) -> F64,
  fails_at: F64,
  truth: F64,
  options: Options = Options {},
) -> Tally {
  var tally = Tally { problem }
  for rng in seeds(100) {
    tally.add(run(inputs, severity, fails_at, options, rng), truth)
  }

  tally
}
