// Ten problems whose true answers are known, which scripts try under different settings.
import math
import rare { Input, Options }
import ./calibration { check_calibration }
import ./checks
import ./one_way { run }
import ./problems { chance_above, normals }

fn check(
  problem: Str,
  inputs: [Input],
  severity: fn([F64]) -> F64,
  fails_at: F64,
  truth: F64,
  options: Options,
) {
  title = "{problem}, keeping {options.keep_fraction} of {options.batch_size}"
  check_calibration(title, truth, rng => {
    found = run(inputs, severity, fails_at, options, rng)

    // Leaving out the unsure runs would flatter the rest.
    checks.check("{title}: a run stopped short", found.is_about_failures(fails_at))
    found.report().odds()
  })
}

pub fn check_all(options: Options) {
  check("a common failure", normals(1), x => x[0], 1.0, chance_above(1.0), options)
  check("a sum of 2", normals(2), x => 0.6 * x[0] + 0.8 * x[1], 4.75, chance_above(4.75), options)
  check("a sum of 25", normals(25), x => math.sum(x) / 5.0, 4.75, chance_above(4.75), options)
  check("either of two", normals(2), x => max(x[0], -x[1]), 5.0, 2.0 * chance_above(5.0), options)
  check("both at once", normals(2), x => min(x[0], x[1]), 3.0, chance_above(3.0).powi(2), options)
  check("a ring", normals(2), x => x[0].hypot(x[1]), 5.0, F64(-12.5).exp(), options)
  check("a plateau", normals(1), x => max(x[0] - 2.0, 0.0), 2.0, chance_above(4.0), options)
  check("one in a trillion", normals(2), x => x[0], 7.0, chance_above(7.0), options)

  waits = List.filled(3, Input.exponential("wait", 1.0))
  erlang_tail = F64(-19).exp() * (1.0 + 19.0 + 19.0 * 19.0 / 2.0)
  check("three waits", waits, x => math.sum(x), 19.0, erlang_tail, options)

  die = Input.discrete("die", List.filled_by(6, face => (F64(face + 1), 1.0)))
  check("eight dice", List.filled(8, die), x => math.sum(x), 48.0, F64(6).powi(-8), options)
}
