// Tries a limit on calls at sizes that are too slow for an unoptimized test.
import rare { Options }
import ./helpers/checks { check, check_count }
import ./helpers/one_way { run }
import ./helpers/problems { beam, beam_severities, normals }
import ./helpers/runs { seeds }
import ./helpers/several_ways { run_design }

fn check_beam() {
  for at, rng in seeds(20) {
    unlimited = run_design(beam(), beam_severities, [0.0, 0.02], Options {}, rng)
    options = Options { max_calls: unlimited.calls }
    limited = run_design(beam(), beam_severities, [0.0, 0.02], options, rng)
    check("the beam's results changed with seed {at + 1}", limited == unlimited)
  }
}

fn check_very_safe_way() {
  unlimited = run_design(normals(2), x => [x[0], x[1]], [4.75, 50.0])
  limited = run_design(normals(2), x => [x[0], x[1]], [4.75, 50.0], Options { max_calls: 200_000 })
  is_right = unlimited.calls == 2_856_503
    and limited.calls <= 200_000
    and unlimited.outcome is :reached(full)
    and limited.outcome is :reached(short)
    and short.ways[0] == full.ways[0]
  check("a very safe way", is_right)
}

// The rule of thumb is to allow 10,000 calls for each factor of ten, and 10,000 more.
fn check_allowance(factors_of_ten: Int, fails_at: F64) {
  options = Options { max_calls: 10_000 * (factors_of_ten + 1) }
  reached = seeds(100)
    .count(rng => run(normals(1), x => x[0], fails_at, options, rng).outcome is :reached(_))
  check_count("1e-{factors_of_ten}, reached within its allowance", reached, 100, 100)
}

fn check_largest() {
  large = run(normals(1), x => x[0], 50.0, Options { batch_size: 1_000_000, max_calls: 5_000_000 })
  check(
    "a million samples",
    large.outcome is :out_of_calls(_) and 4_100_000 < large.calls <= 5_000_000,
  )

  highest = run_design(normals(1), x => [x[0]], [4.75], Options { max_calls: Int.max_value() })
  check("the highest limit", highest == run_design(normals(1), x => [x[0]], [4.75]))
}

fn main() {
  check_largest()
  check_beam()
  check_very_safe_way()
  check_allowance(1, 1.2816)
  check_allowance(3, 3.0902)
  check_allowance(6, 4.7534)
  check_allowance(9, 5.9978)
  check_allowance(12, 7.0345)
}
