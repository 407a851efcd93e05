// Checks that an estimate is unsure when it can't tell, and only then.
import random
import rare { Options }
import ./helpers/checks { Wrong, check }
import ./helpers/one_way { run, tally_runs }
import ./helpers/problems { normals }

// The method can't follow these bands, so it has to be right or else say that it's unsure.
fn check_owns_up(problem: Str, input_count: Size, severity: fn([F64]) -> F64, truth: F64) {
  options = Options { give_up_below: 1e-12 }
  tally = tally_runs(problem, normals(input_count), severity, 0.0, truth, options)
  tally.check_at_least("unsure or right", tally.unsure + tally.right, 90)
  tally.check_at_most("too rare", tally.too_rare, 2)
}

fn check_pass_or_fail() {
  var seen = Set<Int>()
  for seed in 1..=100 {
    var calls = 0, first_failures = 0
    outcome = run(normals(1), x => {
      calls += 1
      if x[0] >= 3.7 and calls <= 10_000 { first_failures += 1 }
      if x[0] >= 3.7 { 1.0 } else { 0.0 }
    }, 1.0, rng: random.new(seed)).outcome

    is_right = match first_failures {
      0 => outcome is :stalled(report) and report.last_level().threshold == 0.0
      1..=2 => outcome is :unsure(report)
        and report.last_level().threshold == 1.0
        and report.odds().probability == F64(first_failures) / 10_000.0
      else => outcome is :reached(_)
    }

    check("pass or fail, with seed {seed}", is_right)
    seen.add(min(first_failures, 3))
  }

  check("pass or fail: some count of failures wasn't tried", seen.size == 4)
}

fn check_lone_sample() {
  var tried = 0
  for seed in 1..=100 {
    var calls = 0, first_above = 0
    outcome = run(normals(1), x => {
      calls += 1
      if x[0] > 3.7 and calls <= 10_000 { first_above += 1 }
      max(x[0] - 3.7, 0.0)
    }, 1.0, rng: random.new(seed)).outcome

    if first_above != 1 { continue }
    tried += 1
    :unsure(report) = outcome
      else fail Wrong { problem: "a lone sample: not unsure, with seed {seed}" }
    cases = report.typical_cases(100)
    is_right = report.last_level().threshold == 1.0
      and report.odds().low == 0.0
      and report.odds().high == 1.0
      and cases.all(case => case.values[0] >= 4.7)
      and cases.any(case => case != cases[0])
    check("a lone sample, with seed {seed}", is_right)
  }

  check("a lone sample: no run had one", tried > 0)
}

fn check_very_safe() {
  var wide = 0
  for seed in 1..=5 {
    :too_rare(report) = run(normals(1), x => x[0], 50.0, rng: random.new(seed)).outcome
      else fail Wrong { problem: "very safe, with seed {seed}" }
    if report.odds().low == 0.0 and report.odds().high == 1.0 { wide += 1 }
  }

  check("very safe: no last interval was 0 to 1", wide > 0)
}

fn main() {
  check_owns_up(
    "a band between two inputs",
    3,
    x => min(1.0 - 1000.0 * (x[0] - x[1]).abs(), x[2] - 3.0),
    7.616e-7,
  )

  check_owns_up(
    "two bands in one input",
    2,
    x => min(1.0 - 1000.0 * (x[0].abs() - 1.0).abs(), x[1] - 3.0),
    1.3066e-6,
  )

  check_pass_or_fail()
  check_lone_sample()
  check_very_safe()
}
