// Runs `estimate_ways` and counts its calls, for one seed or for many.
import random { Rng }
import rare { Input, Options, Way }
import ./runs { DesignRun, seeds }
import ./tallies { Tally }

// These settings are for tests that don't need the accuracy of a full batch, or a long climb.
pub const quick = Options { batch_size: 1000, give_up_below: 1e-12 }

pub fn run_design(
  inputs: [Input],
  severities: fn([F64]) -> List<F64>,
  thresholds: [F64],
  options: Options = Options {},
  rng: Rng = random.new(1),
) -> DesignRun {
  var stream = copy rng, calls = 0
  outcome = rare.estimate_ways(
    inputs,
    x => {
      calls += 1
      severities(x)
    },
    ways_at(thresholds),
    edit stream,
    options,
  )

  DesignRun { outcome, calls }
}

// Counts a design's runs, from seed 1 up.
pub fn tally_design(
  problem: Str,
  inputs: [Input],
  severities: fn([F64]) -> List<F64>,
  thresholds: [F64],
  truth: F64,
  options: Options = Options {},
  run_count: Size = 100,
) -> Tally {
  var tally = Tally { problem }
  for rng in seeds(run_count) {
    tally.add_design(run_design(inputs, severities, thresholds, options, rng), truth)
  }

  tally
}

// The ways are named after their positions.
pub fn ways_at(thresholds: [F64]) -> List<Way> {
  List.filled_by(thresholds.size, at => Way { name: "way {at}", fails_at: thresholds[at] })
}
