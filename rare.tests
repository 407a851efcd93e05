// Tests `estimate`: its accuracy, then its levels, its outcomes and its failures.
import math
import random
import ./drawn { DrawnClimb }
import ./test/helpers/one_way { run, small }
import ./test/helpers/problems { normals }

test "it finds a one-in-a-million chance in under 70,000 calls" {
  found = run(normals(2), x => 0.6 * x[0] + 0.8 * x[1], 4.753424)
  expect found.outcome is :reached(_)
  expect found.report().last_level().probability.is_near(1e-6, 0.3e-6)
  expect found.calls < 70_000
}

test "ties are counted, so eight dice all show six as often as they should" {
  die = Input.discrete("die", List.filled_by(6, face => (F64(face + 1), 1.0)))
  found = run(List.filled(8, die), dice => math.sum(dice), 48.0)
  expect found.outcome is :reached(_)
  expect (found.report().last_level().probability * F64(6).powi(8)).is_near(1.0, 0.35)
  expect found.report().levels().all(level => level.threshold == level.threshold.round())
}

test "a narrow band together with a tail gets the right answer" {
  found = run(normals(2), x => min(1.0 - 1000.0 * x[0].abs(), x[1] - 3.0), 0.0)
  expect 0.5 <= found.report().odds().probability / 1.077e-6 <= 2.0
  expect found.outcome is :reached(_)
}

test "the same random numbers give the same levels" {
  expect run(normals(2), x => x[0] * x[1], 5.0, small).report().levels()
    == run(normals(2), x => x[0] * x[1], 5.0, small).report().levels()
}

// The first batch has no ties, and none of it fails, so only the settings decide this.
fn kept_from_first_batch(batch_size: Int, keep_fraction: F64) -> Size {
  options = Options { batch_size, keep_fraction, give_up_below: 1.0 }
  run(normals(1), x => x[0], 100.0, options).report().levels()[1].counted
}

test kept_from_first_batch {
  1000, 0.5 => 500
  10, 0.34  => 3
  10, 0.36  => 4
  10, 0.25  => 3
  100, 0.29 => 29  // As floats, the product is just under 29.
  100, 0.07 => 7   // This one is just over 7.
  10, 1e-9  => 1
  10, 0.99  => 9  // Keeping all ten would get nowhere.
}

test "by default, a thousand of ten thousand samples are kept" {
  climbed = run(normals(1), x => x[0], 2.0).report().levels()
  expect climbed[0].severities.size == 10_000 and climbed[1].counted == 1000
}

test "the levels follow the spec, whatever the severity and the settings" (drawn: DrawnClimb) {
  batch_size = drawn.batch_size
  found = drawn.run()
  climbed = found.report().levels()
  var product = 1.0
  for at, level in climbed {
    expect level.severities.size == batch_size
    expect level.severities.all(severity => severity >= level.threshold)
    if at > 0 {
      below = climbed[at - 1]
      counted = below.severities.count(severity => severity >= level.threshold)
      expect level.threshold > below.threshold and 0 < counted < batch_size
      product *= F64(counted) / F64(batch_size)
    }

    expect level.probability == product
  }

  last = climbed[climbed.size - 1]
  expect found.is_about_failures(drawn.fails_at())
    == last.severities.all(severity => severity >= drawn.fails_at())
}

// A fraction in 64ths is exact as a float, so whole numbers can say how it's rounded.
type SixtyFourths = Int where 1 <= it <= 63

test "each level counts the worst fraction of the one below, with its ties and its failures" (
  drawn: DrawnClimb,
  share: SixtyFourths,
) {
  batch_size = drawn.batch_size
  options = Options { ..drawn.options(), keep_fraction: F64(share) / 64.0 }
  report = drawn.run_with(normals(2), options).report()
  wanted = max((share * batch_size + 32) / 64, 1)
  climbed = report.levels()
  for at in 1..climbed.size {
    below = climbed[at - 1].severities
    kept = below.count(one => one >= drawn.fails_at() or below.count(other => other > one) < wanted)
    above_mildest = below.count(one => below.any(other => other < one))
    expect climbed[at].counted == if kept < batch_size { kept } else { above_mildest }
  }
}

test "a common failure takes a single step, and a certain one takes none" {
  common = run(normals(1), x => x[0], 0.0, small).report()
  expect common.levels().size == 2 and common.last_level().probability.is_near(0.5, 0.05)
  certain = run(normals(1), x => x[0], each(-100.0, -F64.infinity()), each(small, Options {}))
  expect certain.outcome is :reached(_) and certain.report().levels().size == 1
  expect certain.report().last_level().probability == 1.0
}

test "an infinite severity is a failure like any other" {
  found = run(
    normals(1),
    x => if x[0] > 3.0 { F64.infinity() } else { x[0] },
    each(50.0, F64.infinity()),
    small,
  )
  expect found.outcome is :reached(_)
  expect found.report().last_level().probability.is_near(0.00135, 0.0006)
}

test "a plateau isn't a stall if some sample stands above it" {
  found = run(normals(1), x => max(x[0] - 2.0, 0.0), 1.0, small)
  expect found.outcome is :reached(_)
  expect found.report().last_level().probability.is_near(0.00135, 0.0007)
}

test "a severity that's capped stalls at the cap, with the chance of reaching it" {
  found = run(normals(1), x => min(x[0], 3.0), 4.0, small)
  expect found.outcome is :stalled(_)
  expect found.report().last_level().threshold == 3.0
  expect found.report().last_level().probability.is_near(0.00135, 0.0006)
}

test "a stall is a stall, even at a level that's rare enough to give up at" {
  found =
    run(normals(1), x => min(x[0].floor(), 3.0), 4.0, Options { ..small, give_up_below: 0.005 })
  last = found.report().last_level()
  expect last.probability < 0.005 and last.severities.all(severity => severity == 3.0)
  expect found.outcome is :stalled(_)
}

test "a severity that never changes stalls at the first level" {
  found = run(normals(each(0, 2)), _ => 1.0, 2.0, small)
  expect found.outcome is :stalled(_) and found.report().levels().size == 1
}

test "a severity that creeps up to a ceiling stalls there" {
  found = run(normals(1), x => 1.0 - x[0] * x[0], 2.0, small)
  expect found.outcome is :stalled(_) and found.report().last_level().threshold == 1.0
}

test "it gives up at the first level that's less likely than the limit" {
  found = run(normals(1), x => x[0], 100.0, Options { ..small, give_up_below: 5e-4 })
  expect found.outcome is :too_rare(_)
  expect found.report().levels().count(level => level.probability < 5e-4) == 1
}

// The band is between two inputs, and the tail runs along it, so the chains can hardly move.
// The true chance is 7.6e-7.
fn slanted_band(x: [F64]) -> F64 {
  min(1.0 - 1000.0 * (x[0] - x[1]).abs(), (x[0] + x[1]) / F64(2).sqrt() - 3.0)
}

test "an estimate that says nothing isn't passed off as an answer" {
  options = Options { give_up_below: each(1e-12, 1e-300) }
  found = run(normals(2), slanted_band, 0.0, options, random.new(3))
  odds = found.report().odds()
  expect odds.low == 0.0 and odds.high == 1.0
  expect found.outcome is :unsure(_)
}

fn is_too_wide_between(low: F64, high: F64) -> Bool {
  is_too_wide(Odds { probability: high, relative_error: 1.0, low, high })
}

test is_too_wide_between {
  0.0009765625, 0.9765625 => false  // That's exactly 1,000 times.
  0.0009765625, 0.9765626 => true
  1.0, 1.0                => false
  0.0, 1e-300             => true
  0.0, 0.0                => true
}

type Rarity = Int where 0 <= it <= 16

test "the outcome is the one that the levels call for" (drawn: DrawnClimb, rarity: Rarity) {
  found =
    drawn.run_with(normals(2), Options { ..drawn.options(), give_up_below: F64(10).powi(-rarity) })
  report = found.report()
  last = report.last_level().severities
  is_wide = report.odds().low == 0.0 or report.odds().high / report.odds().low > 1000.0
  if last.all(severity => severity >= drawn.fails_at()) {
    expect if is_wide { found.outcome is :unsure(_) } else { found.outcome is :reached(_) }
  } else if last.all(severity => severity == last[0]) {
    expect found.outcome is :stalled(_)
  } else if is_wide and report.levels().all(level => level.odds().high >= 1e-12) {
    expect found.outcome is :unsure(_)
  } else {
    expect found.outcome is :too_rare(_)
  }
}

test "settings at their limits are accepted" {
  options = Options {
    batch_size: 2,
    keep_fraction: each(5e-324, 1.0 - F64.epsilon()),
    give_up_below: each(F64.smallest_normal(), 1.0),
  }

  expect run(normals(1), x => x[0], each(-F64.infinity(), 3.0, F64.infinity()), options) succeeds
}

test "settings that make no sense are refused" {
  expect run(normals(1), x => x[0], F64.nan(), small) fails InvalidSetting.fails_at
  for batch_size in [-1, 0, 1, Int.max_value()] {
    expect run(normals(1), x => x[0], 1.0, Options { batch_size }) fails InvalidSetting.batch_size
  }

  for keep_fraction in [0.0, 1.0, F64.nan()] {
    expect run(normals(1), x => x[0], 1.0, Options {
      keep_fraction,
    }) fails InvalidSetting.keep_fraction
  }

  for give_up_below in [0.0, 1e-310, 1.5, F64.nan()] {
    expect run(normals(1), x => x[0], 1.0, Options {
      give_up_below,
    }) fails InvalidSetting.give_up_below
  }
}

test "a NaN that's only met far out in the tail is reported" {
  expect run(normals(1), x => -(4.0 - x[0]).sqrt(), 1.0, small) fails SeverityIsNan { .. }
}

test "each failure of an estimate says what's wrong" {
  var rng = random.new(1), messages = List<Text>()
  seven = [Input.discrete("only", [(7.0, 1.0)])]
  _ = estimate(seven, _ => F64.nan(), 1.0, edit rng) catch e { messages.push("{e}") }
  _ = estimate(seven, x => x[0], 1.0, edit rng, Options { max_calls: 9999 }) catch e {
    messages.push("{e}")
  }

  expect messages
    == ["the severity is NaN when the inputs are [7]", "max_calls can't be below batch_size"]
}

data Canceled {}

test "the severity function's own failure ends the estimate" {
  var rng = random.new(1), calls = 0
  expect estimate(normals(1), x => {
    calls += 1
    if calls == 1500 { fail Canceled {} }
    x[0]
  }, 9.0, edit rng, small) fails Canceled {}

  expect calls == 1500
}

// How a way's own climb ended. It's here for budgets.tests, since it needs rare's private rules.
// A limit can keep another way from contradicting it.
pub fn own_outcome(way: WayReport, fails_at: F64) -> Outcome {
  :unsure(report) = way.outcome else return way.outcome
  if way.contradicted_by is none { return way.outcome }
  if report.last_level().threshold < fails_at { return outcome_of_giving_up(report) }
  if is_too_wide(report.odds()) { way.outcome } else { :reached(report) }
}
