// Tries a limit on calls at sizes that are too slow for an unoptimized test.
import random
import rare { DesignOutcome, Input, Options, Way }
import ./helpers/checks { check }
import ./helpers/problems { beam, beam_severities, normals }

data Run { outcome: DesignOutcome, calls: Int }

fn run(
  inputs: [Input],
  severities: fn([F64]) -> List<F64>,
  thresholds: [F64],
  seed: Int,
  max_calls: Int?,
) -> Run {
  var rng = random.new(seed), calls = 0
  ways = thresholds.map(fails_at => Way { name: "way", fails_at })
  outcome = rare.estimate_ways(
    inputs,
    x => {
      calls += 1
      severities(x)
    },
    ways,
    edit rng,
    Options { max_calls },
  )

  Run { outcome, calls }
}

fn check_beam() {
  for seed in 1..=20 {
    unlimited = run(beam(), beam_severities, [0.0, 0.02], seed, none)
    limited = run(beam(), beam_severities, [0.0, 0.02], seed, unlimited.calls)
    check("the beam's results changed with seed {seed}", limited == unlimited)
  }
}

fn check_very_safe_way() {
  unlimited = run(normals(2), x => [x[0], x[1]], [4.75, 50.0], 1, none)
  limited = run(normals(2), x => [x[0], x[1]], [4.75, 50.0], 1, 200_000)
  is_right = unlimited.calls == 2_856_503
    and limited.calls <= 200_000
    and unlimited.outcome is :reached(full)
    and limited.outcome is :reached(short)
    and short.ways[0] == full.ways[0]
  check("a very safe way", is_right)
}

// The rule of thumb is to allow 10,000 calls for each factor of ten, and 10,000 more.
fn check_allowance(factors_of_ten: Int, fails_at: F64) {
  options = Options { max_calls: 10_000 * (factors_of_ten + 1) }
  for seed in 1..=100 {
    var rng = random.new(seed)
    outcome = rare.estimate(normals(1), x => x[0], fails_at, edit rng, options)
    check("seed {seed} needs more calls for 1e-{factors_of_ten}", outcome is :reached(_))
  }
}

fn check_largest() {
  var rng = random.new(1), calls = 0
  outcome = rare.estimate(
    normals(1),
    x => {
      calls += 1
      x[0]
    },
    50.0,
    edit rng,
    Options { batch_size: 1_000_000, max_calls: 5_000_000 },
  )

  check("a million samples", outcome is :out_of_calls(_) and 4_100_000 < calls <= 5_000_000)

  highest = run(normals(1), x => [x[0]], [4.75], 1, Int.max_value())
  check("the highest limit", highest == run(normals(1), x => [x[0]], [4.75], 1, none))
}

fn main() {
  check_largest()
  check_beam()
  check_very_safe_way()
  check_allowance(1, 1.2816)
  check_allowance(3, 3.0902)
  check_allowance(6, 4.7534)
  check_allowance(9, 5.9978)
  check_allowance(12, 7.0345)
}
