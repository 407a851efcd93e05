// Checks that the overall odds are centered on the truth, and that their uncertainty is honest,
// however many ways there are and however they overlap.
import math
import rare { Options }
import ./helpers/calibration { check_calibration }
import ./helpers/problems { around_circle, chance_above, normals }
import ./helpers/several_ways { run_design }

fn check(
  problem: Str,
  input_count: Size,
  severities: fn([F64]) -> List<F64>,
  thresholds: [F64],
  truth: F64,
) {
  check_calibration(problem, truth, rng => {
    run_design(normals(input_count), severities, thresholds, Options { batch_size: 1000 }, rng)
      .odds()
  })
}

// The chance of falling outside a regular polygon, by the midpoint rule over half of one side.
fn chance_outside(side_count: Size, distance: F64) -> F64 {
  angles = List.filled_by(1000, at => math.pi / F64(side_count) * (F64(at) + 0.5) / 1000.0)
  math.sum_of(angles, angle => (-0.5 * (distance / angle.cos()).powi(2)).exp()) / 1000.0
}

fn main() {
  check(
    "twelve apart",
    12,
    x => copy x,
    List.filled(12, 4.0),
    1.0 - (1.0 - chance_above(4.0)).powi(12),
  )
  check(
    "twelve that overlap",
    2,
    x => around_circle(x, 12),
    List.filled(12, 4.0),
    chance_outside(12, 4.0),
  )
  check(
    "four within each other",
    1,
    x => List.filled(4, x[0]),
    [4.2, 4.0, 6.0, 4.5],
    chance_above(4.0),
  )
  check("three common ones", 3, x => copy x, [0.0, 0.0, 0.0], 0.875)
}
