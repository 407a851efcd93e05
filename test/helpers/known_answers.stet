// Repeats estimates whose true answers are known, and checks that they're centered on the truth and
// that their uncertainty is honest.
import math
import random
import rare { Input, Odds, Options }
import ./problems { chance_above, normals }

pub const runs = 200

type Miscalibrated = stopped_short | off_center | wrong_error | interval_misses

fn check(
  problem: Str,
  inputs: [Input],
  severity: fn([F64]) -> F64,
  fails_at: F64,
  truth: F64,
  options: Options,
) {
  var estimates = List<Odds>()
  for run in 0..runs {
    var rng = random.stream(2027, run)
    outcome = rare.estimate(inputs, severity, fails_at, edit rng, options)

    // Leaving out the unsure runs would flatter the rest.
    match outcome {
      :reached(report) | :unsure(report) if report.last_level().threshold == fails_at =>
        estimates.push(report.odds())
      else => fail Miscalibrated.stopped_short
    }
  }

  judge("{problem}, keeping {options.keep_fraction} of {options.batch_size}", estimates, truth)
}

fn root_mean_square(numbers: [F64]) -> F64 {
  (math.dot(numbers, numbers) / F64(numbers.size)).sqrt()
}

// The limits leave room for the noise of 200 runs.
pub fn judge(title: Str, estimates: [Odds], truth: F64) {
  bias = math.sum_of(estimates, odds => odds.probability / truth - 1.0) / F64(runs)
  error = root_mean_square(estimates.map(odds => odds.probability / truth - 1.0))

  // An infinite error says that the run can't tell, so it has no size to compare.
  stated_errors =
    estimates.map(odds => odds.relative_error).filter(stated => stated != F64.infinity())
  stated_error = root_mean_square(stated_errors)
  covered = estimates.count(odds => odds.low <= truth <= odds.high)
  Console.print("{title}: bias {bias.to_fixed(3)}, error {error.to_fixed(3)}")
  Console.print(
    "  stated error {stated_error.to_fixed(3)}, {covered} of {runs} intervals are right"
  )

  if not (bias.abs() <= 0.3 * error) { fail Miscalibrated.off_center }
  if not (0.7 <= stated_error / error <= 1.3) { fail Miscalibrated.wrong_error }
  if covered < 180 { fail Miscalibrated.interval_misses }
}

pub fn check_all(options: Options) {
  check("a common failure", normals(1), x => x[0], 1.0, chance_above(1.0), options)
  check("a sum of 2", normals(2), x => 0.6 * x[0] + 0.8 * x[1], 4.75, chance_above(4.75), options)
  check("a sum of 25", normals(25), x => math.sum(x) / 5.0, 4.75, chance_above(4.75), options)
  check("either of two", normals(2), x => max(x[0], -x[1]), 5.0, 2.0 * chance_above(5.0), options)
  check("both at once", normals(2), x => min(x[0], x[1]), 3.0, chance_above(3.0).powi(2), options)
  check("a ring", normals(2), x => x[0].hypot(x[1]), 5.0, F64(-12.5).exp(), options)
  check("a plateau", normals(1), x => max(x[0] - 2.0, 0.0), 2.0, chance_above(4.0), options)
  check("one in a trillion", normals(2), x => x[0], 7.0, chance_above(7.0), options)

  waits = List.filled(3, Input.exponential("wait", 1.0))
  erlang_tail = F64(-19).exp() * (1.0 + 19.0 + 19.0 * 19.0 / 2.0)
  check("three waits", waits, x => math.sum(x), 19.0, erlang_tail, options)

  die = Input.discrete("die", List.filled_by(6, face => (F64(face + 1), 1.0)))
  check("eight dice", List.filled(8, die), x => math.sum(x), 48.0, F64(6).powi(-8), options)
}
