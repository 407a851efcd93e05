import math
import random
import ./drawn { DrawnClimb }
import ./test/helpers/problems { normals }
import ./test/helpers/runs { Run, run, small }

test "it finds a one-in-a-million chance in under 70,000 calls" {
  found = run(normals(2), x => 0.6 * x[0] + 0.8 * x[1], 4.753424)
  expect found.outcome is :reached(_)
  expect found.report().last_level().probability.is_near(1e-6, 0.3e-6)
  expect found.calls < 70_000
}

test "ties are counted, so eight dice all show six as often as they should" {
  die = Input.discrete("die", List.filled_by(6, face => (F64(face + 1), 1.0)))
  found = run(List.filled(8, die), dice => math.sum(dice), 48.0)
  expect found.outcome is :reached(_)
  expect (found.report().last_level().probability * F64(6).powi(8)).is_near(1.0, 0.35)
  expect found.report().levels().all(level => level.threshold == level.threshold.round())
}

test "a narrow band together with a tail gets the right answer" {
  found = run(normals(2), x => min(1.0 - 1000.0 * x[0].abs(), x[1] - 3.0), 0.0)
  expect 0.5 <= found.report().odds().probability / 1.077e-6 <= 2.0
  expect found.outcome is :reached(_)
}

// The first batch has no ties, and none of it fails, so only the settings decide this.
fn kept_from_first_batch(batch_size: Int, keep_fraction: F64) -> Size {
  options = Options { batch_size, keep_fraction, give_up_below: 1.0 }
  run(normals(1), x => x[0], 100.0, options).report().levels()[1].counted
}

test kept_from_first_batch {
  1000, 0.5 => 500
  10, 0.34  => 3
  10, 0.36  => 4
  10, 0.25  => 3
  100, 0.29 => 29  // As floats, the product is just under 29.
  100, 0.07 => 7   // This one is just over 7.
  10, 1e-9  => 1
  10, 0.99  => 9  // Keeping all ten would get nowhere.
}

test "by default, a thousand of ten thousand samples are kept" {
  climbed = run(normals(1), x => x[0], 2.0).report().levels()
  expect climbed[0].severities.size == 10_000 and climbed[1].counted == 1000
}

test "a common failure takes a single step, and a certain one takes none" {
  common = run(normals(1), x => x[0], 0.0, small).report()
  expect common.levels().size == 2 and common.last_level().probability.is_near(0.5, 0.05)
  certain = run(normals(1), x => x[0], each(-100.0, -F64.infinity()), each(small, Options {}))
  expect certain.outcome is :reached(_) and certain.report().levels().size == 1
  expect certain.report().last_level().probability == 1.0
}

test "a severity that's capped stalls at the cap, with the chance of reaching it" {
  found = run(normals(1), x => min(x[0], 3.0), 4.0, small)
  expect found.outcome is :stalled(_)
  expect found.report().last_level().threshold == 3.0
  expect found.report().last_level().probability.is_near(0.00135, 0.0006)
}

test "a stall is a stall, even at a level that's rare enough to give up at" {
  found =
    run(normals(1), x => min(x[0].floor(), 3.0), 4.0, Options { ..small, give_up_below: 0.005 })
  last = found.report().last_level()
  expect last.probability < 0.005 and last.severities.all(severity => severity == 3.0)
  expect found.outcome is :stalled(_)
}

test "a severity that never changes stalls at the first level" {
  found = run(normals(each(0, 2)), _ => 1.0, 2.0, small)
  expect found.outcome is :stalled(_) and found.report().levels().size == 1
}

test "a severity that creeps up to a ceiling stalls there" {
  found = run(normals(1), x => 1.0 - x[0] * x[0], 2.0, small)
  expect found.outcome is :stalled(_) and found.report().last_level().threshold == 1.0
}

test "a plateau isn't a stall if some sample stands above it" {
  found = run(normals(1), x => max(x[0] - 2.0, 0.0), 1.0, small)
  expect found.outcome is :reached(_)
  expect found.report().last_level().probability.is_near(0.00135, 0.0007)
}

test "an infinite severity is a failure like any other" {
  found = run(
    normals(1),
    x => if x[0] > 3.0 { F64.infinity() } else { x[0] },
    each(50.0, F64.infinity()),
    small,
  )
  expect found.outcome is :reached(_)
  expect found.report().last_level().probability.is_near(0.00135, 0.0006)
}

test "it gives up at the first level that's less likely than the limit" {
  found = run(normals(1), x => x[0], 100.0, Options { ..small, give_up_below: 5e-4 })
  expect found.outcome is :too_rare(_)
  expect found.report().levels().count(level => level.probability < 5e-4) == 1
}

// The band is between two inputs, and the tail runs along it, so the chains can hardly move.
// The true chance is 7.6e-7.
fn slanted_band(x: [F64]) -> F64 {
  min(1.0 - 1000.0 * (x[0] - x[1]).abs(), (x[0] + x[1]) / F64(2).sqrt() - 3.0)
}

test "an estimate that says nothing isn't passed off as an answer" {
  options = Options { give_up_below: each(1e-12, 1e-300) }
  found = run(normals(2), slanted_band, 0.0, options, random.new(3))
  odds = found.report().odds()
  expect odds.low == 0.0 and odds.high == 1.0
  expect found.outcome is :unsure(_)
}

fn is_too_wide_between(low: F64, high: F64) -> Bool {
  is_too_wide(Odds { probability: high, relative_error: 1.0, low, high })
}

test is_too_wide_between {
  0.0009765625, 0.9765625 => false  // That's exactly 1,000 times.
  0.0009765625, 0.9765626 => true
  1.0, 1.0                => false
  0.0, 1e-300             => true
  0.0, 0.0                => true
}

test "the same random numbers give the same levels" {
  expect run(normals(2), x => x[0] * x[1], 5.0, small).report().levels()
    == run(normals(2), x => x[0] * x[1], 5.0, small).report().levels()
}

data Canceled {}

test "the severity function's own failure ends the estimate" {
  var rng = random.new(1), calls = 0
  expect estimate(normals(1), x => {
    calls += 1
    if calls == 1500 { fail Canceled {} }
    x[0]
  }, 9.0, edit rng, small) fails Canceled {}

  expect calls == 1500
}

test "a NaN that's only met far out in the tail is reported" {
  expect run(normals(1), x => -(4.0 - x[0]).sqrt(), 1.0, small) fails SeverityIsNan { .. }
}

test "settings that make no sense are refused" {
  expect run(normals(1), x => x[0], F64.nan(), small) fails InvalidSetting.fails_at
  for batch_size in [-1, 0, 1, Int.max_value()] {
    expect run(normals(1), x => x[0], 1.0, Options { batch_size }) fails InvalidSetting.batch_size
  }

  for keep_fraction in [0.0, 1.0, F64.nan()] {
    expect run(normals(1), x => x[0], 1.0, Options {
      keep_fraction,
    }) fails InvalidSetting.keep_fraction
  }

  for give_up_below in [0.0, 1e-310, 1.5, F64.nan()] {
    expect run(normals(1), x => x[0], 1.0, Options {
      give_up_below,
    }) fails InvalidSetting.give_up_below
  }
}

test "settings at their limits are accepted" {
  options = Options {
    batch_size: 2,
    keep_fraction: each(5e-324, 1.0 - F64.epsilon()),
    give_up_below: each(F64.smallest_normal(), 1.0),
  }

  expect run(normals(1), x => x[0], each(-F64.infinity(), 3.0, F64.infinity()), options) succeeds
}

test "the levels follow the spec, whatever the severity and the settings" (drawn: DrawnClimb) {
  batch_size = drawn.batch_size
  found = drawn.run()
  climbed = found.report().levels()
  var product = 1.0
  for at, level in climbed {
    expect level.severities.size == batch_size
    expect level.severities.all(severity => severity >= level.threshold)
    if at > 0 {
      below = climbed[at - 1]
      counted = below.severities.count(severity => severity >= level.threshold)
      expect level.threshold > below.threshold and 0 < counted < batch_size
      product *= F64(counted) / F64(batch_size)
    }

    expect level.probability == product
  }

  last = climbed[climbed.size - 1]
  expect found.is_about_failures(drawn.fails_at())
    == last.severities.all(severity => severity >= drawn.fails_at())
}

type Rarity = Int where 0 <= it <= 16

test "the outcome is the one that the levels call for" (drawn: DrawnClimb, rarity: Rarity) {
  found =
    drawn.run_with(normals(2), Options { ..drawn.options(), give_up_below: F64(10).powi(-rarity) })
  report = found.report()
  last = report.last_level().severities
  is_wide = report.odds().low == 0.0 or report.odds().high / report.odds().low > 1000.0
  if last.all(severity => severity >= drawn.fails_at()) {
    expect if is_wide { found.outcome is :unsure(_) } else { found.outcome is :reached(_) }
  } else if last.all(severity => severity == last[0]) {
    expect found.outcome is :stalled(_)
  } else if is_wide and report.levels().all(level => level.odds().high >= 1e-12) {
    expect found.outcome is :unsure(_)
  } else {
    expect found.outcome is :too_rare(_)
  }
}

// A fraction in 64ths is exact as a float, so whole numbers can say how it's rounded.
type SixtyFourths = Int where 1 <= it <= 63

test "each level counts the worst fraction of the one below, with its ties and its failures" (
  drawn: DrawnClimb,
  share: SixtyFourths,
) {
  batch_size = drawn.batch_size
  options = Options { ..drawn.options(), keep_fraction: F64(share) / 64.0 }
  report = drawn.run_with(normals(2), options).report()
  wanted = max((share * batch_size + 32) / 64, 1)
  climbed = report.levels()
  for at in 1..climbed.size {
    below = climbed[at - 1].severities
    kept = below.count(one => one >= drawn.fails_at() or below.count(other => other > one) < wanted)
    above_mildest = below.count(one => below.any(other => other < one))
    expect climbed[at].counted == if kept < batch_size { kept } else { above_mildest }
  }
}

test "the tail curve falls from 1, and passes through each level's estimate" (drawn: DrawnClimb) {
  report = drawn.run().report()
  curve = report.tail_curve()
  expect curve[0].odds.probability == 1.0
  expect curve[curve.size - 1].severity == report.last_level().severities[0]
  expect curve.all(
    point => 0.0 <= point.odds.low <= point.odds.probability <= point.odds.high <= 1.0
  )
  for at in 1..curve.size {
    expect curve[at].severity > curve[at - 1].severity
    expect 0.0 < curve[at].odds.probability <= curve[at - 1].odds.probability
  }

  for level in report.levels() {
    expect curve.has(TailPoint { severity: level.threshold, odds: level.odds() })
  }
}

test "one run traces the normal distribution's tail, even past the failure threshold" {
  report = run(normals(1), x => x[0], 4.5).report()
  for tenths in -20..=48 {
    severity = F64(tenths) / 10.0
    truth = 0.5 * (severity / F64(2).sqrt()).erfc()
    expect report.odds_of(severity) is some(found)
      and (found.probability / truth).is_near(1.0, 4.0 * found.relative_error)
      and found.relative_error < 0.15
  }

  expect report.odds_of(9.0) is none
}

test "each typical case has the severity that's shown, and fails if failure was reached" (
  drawn: DrawnClimb,
  count: u8,
) {
  inputs = [Input.gumbel("a", 0.0, 1.0), Input.uniform("b", -1.0, 3.0)]
  found = drawn.run_with(inputs, drawn.options())
  cases = found.report().typical_cases(count)
  expect cases.size == min(Int(count), drawn.batch_size)
  for case in cases {
    expect drawn.severity(case.values) == case.severity
    if found.is_about_failures(drawn.fails_at()) { expect case.severity >= drawn.fails_at() }
  }
}

test "typical cases are spread evenly from mild to severe" {
  report = run(normals(1), x => x[0], 3.0, small).report()
  mildest_first = report.last_level().severities.reversed()
  expect report.typical_cases(1)[0].severity == mildest_first[500]
  expect report.typical_cases(2).map(case => case.severity)
    == [mildest_first[250], mildest_first[750]]
}

test "typical cases show each way to fail" {
  cases = run(normals(2), x => max(x[0], x[1]), 4.0).report().typical_cases(100)
  expect 30 <= cases.count(case => case.values[0] >= 4.0) <= 70
}

test "typical cases show each way to fail, even if every failure is as severe" {
  pump = Input.discrete("is broken", [(0.0, 0.99), (1.0, 0.01)])

  // The plant stops if both pumps of either pair are broken.
  found = run(List.filled(4, pump), x => max(x[0] + x[1], x[2] + x[3]), 2.0, rng: random.new(15))
  cases = found.report().typical_cases(100)
  expect 30 <= cases.count(case => case.values[0] + case.values[1] == 2.0) <= 70
}

// Ways to score a distance that fails at 2.6. With all but the last, many failures tie.
type Verdict = pass_or_fail | collapse | whole_number | capped | exact

fn Verdict.severity(self, distance: F64) -> F64 {
  match self {
    :pass_or_fail => if distance >= 2.6 { 2.6 } else { 0.0 }
    :collapse => if distance >= 2.6 { F64.infinity() } else { 0.0 }
    :whole_number => (distance + 0.4).floor()
    :capped => min(distance, 2.6)
    :exact => distance
  }
}

type InputIndex = Int where 0 <= it <= 1
type Spacing = Int where 2 <= it <= 6

test "each way to fail has about the same share of the typical cases as of all that were found" (
  verdict: Verdict,
  culprit: InputIndex,
  spacing: Spacing,
  seed: u32,
) {
  options = Options { batch_size: 200 * spacing }
  found = run(normals(2), x => verdict.severity(x[culprit].abs()), 2.6, options, random.new(seed))
  report = found.report()
  for input in 0..2 {
    all = report.typical_cases(200 * spacing).count(case => case.values[input] > 0.0)
    shown = report.typical_cases(200).count(case => case.values[input] > 0.0)

    // By Hoeffding's bound, a fair pick is this far out less than once in ten million times.
    expect F64(shown).is_near(F64(all) / F64(spacing), 42.0)
  }
}

test "the markers rank the inputs by how much they matter, and say which way they run" {
  marks = run(normals(3), x => 0.6 * x[1] - 0.8 * x[2], 4.0).report().markers()
  expect marks.map(mark => (mark.name, mark.index)) == [("x2", 2), ("x1", 1), ("x0", 0)]

  // A standard normal number averages 4.2256, given that it's above 4.
  expect marks[0].shift.is_near(-0.8 * 4.2256, 0.15) and marks[1].shift.is_near(0.6 * 4.2256, 0.15)
  expect marks[2].strength < 0.2
}

test "an input that's bad at both extremes is a marker, though its mean is ordinary" {
  marks = run(normals(2), x => x[1].abs() + 0.2 * x[0], 4.0).report().markers()
  expect marks[0].name == "x1" and marks[0].spread > 3.0
  expect marks[0].low < -3.0 and marks[0].high > 3.0
}

test "an input that fails in a narrow band at its usual value outranks those that are ignored" {
  marks = run(normals(20), x => -x[0].abs(), -1e-6, small).report().markers()
  expect marks[0].name == "x0"
}

test "a narrow band and a tail are the first two markers of ten" {
  found = run(normals(10), x => min(1.0 - 1000.0 * (x[7] - 1.0).abs(), x[2] - 3.0), 0.0)
  expect found.report().markers()[..2].map(mark => mark.index).sorted() == [2, 7]
}

// Failure needs an input to be in one of a few ranges, which are 10^-narrowness wide. Each center
// is in halves of a deviation, and may repeat.
data Ranges { centers: [HalfScore; 4], narrowness: Narrowness }
type HalfScore = Int where -4 <= it <= 4
type Narrowness = Int where 2 <= it <= 4

fn Ranges.severity(self, score: F64) -> F64 {
  -(@centers.map(center => (score - F64(center) / 2.0).abs()).min() else never)
}

test "an input that's held to a few unlikely ranges is a strong marker, wherever they lie" (
  ranges: Ranges,
  seed: u32,
) {
  half_width = 0.5 * F64(10).powi(-ranges.narrowness)
  found = run(normals(6), x => ranges.severity(x[3]), -half_width, small, random.new(seed))
  :reached(report) = found.outcome else return
  first = report.markers()[0]
  expect first.index == 3 and first.strength >= 2.0
}

test "a marker gives the failing range in the input's own units" {
  mark = run([Input.uniform("x", 0.0, 1000.0)], x => x[0], 999.0).report().markers()[0]
  expect mark.usual == 500.0 and mark.median.is_near(999.5, 0.04)
  expect mark.low.is_near(999.05, 0.02) and mark.high.is_near(999.95, 0.02)
}

test "each failure of an estimate says what's wrong" {
  var rng = random.new(1), messages = List<Text>()
  seven = [Input.discrete("only", [(7.0, 1.0)])]
  _ = estimate(seven, _ => F64.nan(), 1.0, edit rng) catch e { messages.push("{e}") }
  _ = estimate(seven, x => x[0], 1.0, edit rng, Options { max_calls: 9999 }) catch e {
    messages.push("{e}")
  }

  expect messages
    == ["the severity is NaN when the inputs are [7]", "max_calls can't be below batch_size"]
}

// The three inputs share a name, and only the last one matters.
fn last_of_three() -> Run {
  run(List.filled(3, Input.normal("x", 0.0, 1.0)), x => x[2], 4.75)
}

test "a report shows its odds, and answers for no cases and for infinite severities" {
  :reached(report) = last_of_three().outcome else panic("it isn't reached")
  expect "{report.odds()}" == "9.85e-7 (95% interval 7.72e-7 to 1.26e-6)"
  expect report.typical_cases(0).is_empty()
  expect report.odds_of(-F64.infinity())?.probability == 1.0
  expect report.odds_of(F64.infinity()) is none
}

test "a marker's index tells apart inputs that share a name" {
  marks = last_of_three().report().markers()
  expect marks.map(mark => mark.name) == ["x", "x", "x"]
  expect marks[0].index == 2 and marks[0].strength.is_near(5.25, 0.005)
  expect marks[1..].all(mark => mark.strength < 0.2)
}

// How a way's own climb ended. It's here for budgets.tests, since it needs rare's private rules.
// A limit can keep another way from contradicting it.
pub fn own_outcome(way: WayReport, fails_at: F64) -> Outcome {
  :unsure(report) = way.outcome else return way.outcome
  if way.contradicted_by is none { return way.outcome }
  if report.last_level().threshold < fails_at { return outcome_of_giving_up(report) }
  if is_too_wide(report.odds()) { way.outcome } else { :reached(report) }
}
