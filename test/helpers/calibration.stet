// Checks that repeated estimates are centered on the truth, and that their uncertainty is honest.
import math
import random { Rng }
import rare { Odds }
import ./checks { check }

// The limits below leave room for the noise of this many runs.
const run_count = 200

// `estimate` makes one run with the random numbers that it's given.
pub fn check_calibration<E>(problem: Str, truth: F64, estimate: fn(Rng) -> Odds fails E) {
  estimates = List.filled_by(run_count, at => estimate(random.stream(2027, at)))
  bias = math.sum_of(estimates, odds => odds.probability / truth - 1.0) / F64(run_count)
  error = root_mean_square(estimates.map(odds => odds.probability / truth - 1.0))

  // An infinite error says that the run can't tell, so it has no size to compare.
  stated_errors =
    estimates.map(odds => odds.relative_error).filter(stated => stated != F64.infinity())
  stated_error = root_mean_square(stated_errors)
  covered = estimates.count(odds => odds.low <= truth <= odds.high)
  Console.print("{problem}: bias {bias.to_fixed(3)}, error {error.to_fixed(3)}")
  Console.print(
    "  stated error {stated_error.to_fixed(3)}, {covered} of {run_count} intervals are right"
  )

  check("{problem}: the estimates are off center", bias.abs() <= 0.3 * error)
  check("{problem}: the stated error is wrong", 0.7 <= stated_error / error <= 1.3)
  check("{problem}: too few intervals hold the truth", covered >= 180)
}

fn root_mean_square(numbers: [F64]) -> F64 {
  (math.dot(numbers, numbers) / F64(numbers.size)).sqrt()
}
