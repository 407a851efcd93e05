import random
import ./drawn { DrawnClimb }
import ./rare { Options }
import ./test/helpers/one_way { run, small }
import ./test/helpers/problems { normals }

test "a report shows its odds, and answers for no cases and for infinite severities" {
  found = run(List.filled(3, Input.normal("x", 0.0, 1.0)), x => x[2], 4.75)
  report = found.report()
  expect found.outcome is :reached(_)
  expect "{report.odds()}" == "9.85e-7 (95% interval 7.72e-7 to 1.26e-6)"
  expect report.typical_cases(0).is_empty()
  expect report.odds_of(-F64.infinity())?.probability == 1.0
  expect report.odds_of(F64.infinity()) is none
}

test "the tail curve falls from 1, and passes through each level's estimate" (drawn: DrawnClimb) {
  report = drawn.run().report()
  curve = report.tail_curve()
  expect curve[0].odds.probability == 1.0
  expect curve[curve.size - 1].severity == report.last_level().severities[0]
  expect curve.all(
    point => 0.0 <= point.odds.low <= point.odds.probability <= point.odds.high <= 1.0
  )
  for at in 1..curve.size {
    expect curve[at].severity > curve[at - 1].severity
    expect 0.0 < curve[at].odds.probability <= curve[at - 1].odds.probability
  }

  for level in report.levels() {
    expect curve.has(TailPoint { severity: level.threshold, odds: level.odds() })
  }
}

test "one run traces the normal distribution's tail, even past the failure threshold" {
  report = run(normals(1), x => x[0], 4.5).report()
  for tenths in -20..=48 {
    severity = F64(tenths) / 10.0
    truth = 0.5 * (severity / F64(2).sqrt()).erfc()
    expect report.odds_of(severity) is some(found)
      and (found.probability / truth).is_near(1.0, 4.0 * found.relative_error)
      and found.relative_error < 0.15
  }

  expect report.odds_of(9.0) is none
}

test "each typical case has the severity that's shown, and fails if failure was reached" (
  drawn: DrawnClimb,
  count: u8,
) {
  inputs = [Input.gumbel("a", 0.0, 1.0), Input.uniform("b", -1.0, 3.0)]
  found = drawn.run_with(inputs, drawn.options())
  cases = found.report().typical_cases(count)
  expect cases.size == min(Int(count), drawn.batch_size)
  for case in cases {
    expect drawn.severity(case.values) == case.severity
    if found.is_about_failures(drawn.fails_at()) { expect case.severity >= drawn.fails_at() }
  }
}

test "typical cases are spread evenly from mild to severe" {
  report = run(normals(1), x => x[0], 3.0, small).report()
  mildest_first = report.last_level().severities.reversed()
  expect report.typical_cases(1)[0].severity == mildest_first[500]
  expect report.typical_cases(2).map(case => case.severity)
    == [mildest_first[250], mildest_first[750]]
}

test "typical cases show each way to fail" {
  cases = run(normals(2), x => max(x[0], x[1]), 4.0).report().typical_cases(100)
  expect 30 <= cases.count(case => case.values[0] >= 4.0) <= 70
}

test "typical cases show each way to fail, even if every failure is as severe" {
  pump = Input.discrete("is broken", [(0.0, 0.99), (1.0, 0.01)])

  // The plant stops if both pumps of either pair are broken.
  found = run(List.filled(4, pump), x => max(x[0] + x[1], x[2] + x[3]), 2.0, rng: random.new(15))
  cases = found.report().typical_cases(100)
  expect 30 <= cases.count(case => case.values[0] + case.values[1] == 2.0) <= 70
}

// Ways to score a distance that fails at 2.6. With all but the last, many failures tie.
type Verdict = pass_or_fail | collapse | whole_number | capped | exact

fn Verdict.severity(self, distance: F64) -> F64 {
  match self {
    :pass_or_fail => if distance >= 2.6 { 2.6 } else { 0.0 }
    :collapse => if distance >= 2.6 { F64.infinity() } else { 0.0 }
    :whole_number => (distance + 0.4).floor()
    :capped => min(distance, 2.6)
    :exact => distance
  }
}

type InputIndex = Int where 0 <= it <= 1
type Spacing = Int where 2 <= it <= 6

test "each way to fail has about the same share of the typical cases as of all that were found" (
  verdict: Verdict,
  culprit: InputIndex,
  spacing: Spacing,
  seed: u32,
) {
  options = Options { batch_size: 200 * spacing }
  found = run(normals(2), x => verdict.severity(x[culprit].abs()), 2.6, options, random.new(seed))
  report = found.report()
  for input in 0..2 {
    all = report.typical_cases(200 * spacing).count(case => case.values[input] > 0.0)
    shown = report.typical_cases(200).count(case => case.values[input] > 0.0)

    // By Hoeffding's bound, a fair pick is this far out less than once in ten million times.
    expect F64(shown).is_near(F64(all) / F64(spacing), 42.0)
  }
}
