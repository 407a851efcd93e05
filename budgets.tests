// Tests the limit on calls, first for one severity and then for several ways.
import ./drawn { DrawnClimb, DrawnDesign, Mode, Threshold }
import ./rare { InvalidSetting, Level, Options, Outcome, own_outcome }
import ./test/helpers/one_way { run }
import ./test/helpers/problems { normals }
import ./test/helpers/several_ways { quick, run_design }

test "a climb that runs out of calls keeps the levels that it found" {
  found = run(normals(1), x => x[0], 50.0, Options { max_calls: 50_000 })
  expect found.outcome is :out_of_calls(_) and found.calls == 45_998
  report = found.report()
  unlimited = run(normals(1), x => x[0], 50.0, Options { give_up_below: 1e-7 }).report()
  expect report.levels() == unlimited.levels()[..5]
  last = report.last_level()
  expect last.threshold.is_near(3.70, 0.005) and last.probability.is_near(1.002e-4, 0.0005e-4)
  expect report.typical_cases(10_000).count(case => case.values[0] >= last.threshold) == 10_000
}

test "a limit that's just enough changes nothing, and one call fewer loses the last level" {
  enough = run(normals(1), x => x[0], 4.75, Options { max_calls: 64_943 })
  expect enough.outcome is :reached(_) and enough.calls == 64_943
  expect enough.report().levels().size == 8
  expect enough.report().odds().probability.is_near(9.081e-7, 0.0005e-7)
  expect enough == run(normals(1), x => x[0], 4.75)

  short = run(normals(1), x => x[0], 4.75, Options { max_calls: 64_942 })
  expect short.outcome is :out_of_calls(_) and short.calls == 63_997
  expect short.report().levels().size == 7
  expect short.report().last_level().threshold.is_near(4.732, 0.0005)
}

test "a limit of one batch gives the first level, which is enough for a certain failure" {
  unlikely = run(normals(1), x => x[0], 4.75, Options { max_calls: 10_000 })
  expect unlikely.outcome is :out_of_calls(_) and unlikely.calls == 10_000
  expect unlikely.report().levels().map(level => level.probability) == [1.0]

  certain = run(normals(1), x => x[0], -10.0, Options { max_calls: 10_000 })
  expect certain.outcome is :reached(_) and certain.calls == 10_000
}

test "a limit below the batch size is refused before the function is called" {
  options = Options { max_calls: each(9999, 0, -1, Int.min_value()) }
  expect run(normals(1), _ => panic("it was called"), 4.75, options) fails InvalidSetting.max_calls
}

test "a climb stalls or gives up as usual, with calls to spare or with none left" {
  capped = run(normals(1), x => min(x[0], 3.0), 4.0, Options { max_calls: each(1_000_000, 36_696) })
  expect capped.outcome is :stalled(_) and capped.calls == 36_696
  expect capped.report().last_level().threshold == 3.0

  options = Options { give_up_below: 1e-7, max_calls: each(1_000_000, 81_994) }
  impatient = run(normals(1), x => x[0], 50.0, options)
  expect impatient.outcome is :too_rare(_) and impatient.calls == 81_994
}

test "a climb that's out of calls says so, even if its interval is too wide to go by" {
  found = run(normals(1), x => x[0], 50.0, Options { batch_size: 20, max_calls: 200 })
  expect found.outcome is :out_of_calls(_) and found.report().odds().low == 0.0
}

// The first level takes a whole batch, and each later one replaces the samples that weren't
// counted.
fn calls_for(climbed: [Level]) -> Int {
  batch_size = climbed[0].counted
  batch_size + climbed[1..].sum(level => batch_size - level.counted)
}

type Slack = Int where -1 <= it <= 1

test "a limit keeps just the levels that fit, and changes nothing if they all do" (
  drawn: DrawnClimb,
  level_count: u8,
  slack: Slack,
) {
  unlimited = drawn.run()
  all = unlimited.report().levels()
  expect unlimited.calls == calls_for(all)

  // The limit is at the end of some level, or one call to either side.
  limit = max(calls_for(all[..1 + level_count % all.size]) + slack, drawn.batch_size)
  limited = drawn.run_with(normals(2), Options { ..drawn.options(), max_calls: limit })
  expect limited.calls <= limit
  if unlimited.calls <= limit {
    expect limited == unlimited
  } else {
    climbed = limited.report().levels()
    expect limited.outcome is :out_of_calls(_) and climbed == all[..climbed.size]
    expect limited.calls == calls_for(climbed) and calls_for(all[..climbed.size + 1]) > limit
  }
}

test "a very safe way that runs out of calls can still be ruled out" {
  found = run_design(normals(2), x => [x[0], x[1]], [4.75, 50.0], Options { max_calls: 200_000 })
  ways = found.report().ways
  expect found.calls <= 200_000
  expect ways[0].outcome is :reached(_)
    and ways[0].outcome == run(normals(2), x => x[0], 4.75).outcome
  expect ways[1].outcome is :out_of_calls(_)
    and ways[1].ceiling is some(ceiling)
    and ceiling < 1e-10
  expect found.outcome is :reached(_) and found.odds().probability.is_near(9.430e-7, 0.0005e-7)
}

test "a way that runs out of calls too soon to rule it out makes the design unsure" {
  found = run_design(normals(2), x => [x[0], x[1]], [4.75, 50.0], Options { max_calls: 115_000 })
  ways = found.report().ways
  expect found.calls <= 115_000
  expect ways[0].outcome == run(normals(2), x => x[0], 4.75).outcome
    and ways[1].outcome is :out_of_calls(some(_))
  expect found.outcome is :unsure(_)
}

test "a very safe way that's listed first leaves no calls for a likely one" {
  options = Options { max_calls: 1_000_000 }
  safe_first = run_design(normals(2), x => [x[1], x[0]], [50.0, 3.0], options)
  expect safe_first.calls == 999_966 and safe_first.outcome is :unsure(_)
  expect safe_first.report().ways[1].outcome is :out_of_calls(none)

  safe_last = run_design(normals(2), x => [x[0], x[1]], [3.0, 50.0], options)
  expect safe_last.calls == 992_595 and safe_last.outcome is :reached(_)
  expect safe_last.odds().probability.is_near(1.377e-3, 0.0005e-3)
}

// A way that always fails takes one batch to climb, and another to be run again.
test "a way that the calls don't stretch to has no report, and may always fail" {
  options = Options { ..quick, max_calls: each(2000, 2999) }
  found = run_design(normals(2), x => [x[0], x[1], x[1]], [-10.0, 3.0, 3.0], options)
  report = found.report()
  expect found.calls == 2000 and report.ways[0].outcome is :reached(_)
  expect report.ways[1..].all(way => way.outcome is :out_of_calls(none) and way.ceiling == 1.0)
  expect found.outcome is :unsure(_) and report.total_ceiling == 2.0
}

test "a way that reaches failure stays open if its last batch can't be run again" {
  unlimited = run_design(normals(2), x => [x[0]], [3.0], quick)
  options = Options { ..quick, max_calls: unlimited.calls - each(1, 1000) }
  found = run_design(normals(2), x => [x[0]], [3.0], options)
  way = found.report().ways[0]
  expect found.calls == unlimited.calls - 1000
    and found.outcome is :unsure(_)
    and found.report().odds is none
  expect unlimited.report().ways[0].outcome is :reached(report)
    and way.outcome == :out_of_calls(report)
    and way.ceiling == report.odds().high
}

fn levels_of(outcome: Outcome) -> List<Level> {
  match outcome {
    :out_of_calls(none) => []
    :reached(report)
      | :stalled(report)
      | :too_rare(report)
      | :unsure(report)
      | :out_of_calls(some(report)) => copy report.levels()
  }
}

// The calls for each level of a way, and then for running its last batch again if it's settled.
fn steps_of(outcome: Outcome, batch_size: Int) -> List<Int> {
  var steps: List<Int> = [batch_size]
  for level in levels_of(outcome)[1..] { steps.push(batch_size - level.counted) }
  if outcome is :reached(_) { steps.push(batch_size) }
  steps
}

test "the ways use up one limit in order, and it changes nothing if they don't need it" (
  drawn: DrawnDesign,
  step_count: u8,
  slack: Slack,
) {
  check_limit(drawn, step_count, slack)
}

// Here chance contradicts the third way, as it does for about one seed in a thousand.
test "a contradicted way uses up the limit just as it would if it were settled" {
  modes = [(Mode.first, Threshold(2)), (:second, 0), (:capped, 0), (:cliff, 0)]
  drawn = DrawnDesign { modes, way_count: 4, batch_size: 100, seed: 1 }
  expect drawn.run(none).witnesses()[2] == 3
  check_limit(drawn, u8(each(0..16)), each(-1, 0))
}

fn check_limit(drawn: DrawnDesign, step_count: u8, slack: Slack) {
  unlimited = drawn.run(none)
  thresholds = drawn.thresholds()
  climbs =
    List.filled_by(drawn.way_count, at => own_outcome(unlimited.report().ways[at], thresholds[at]))
  steps = climbs.flat_map(full => steps_of(full, drawn.batch_size))
  expect unlimited.calls == steps.sum()

  // The limit is at the end of some step, or one call to either side.
  limit = max(steps[..1 + step_count % steps.size].sum() + slack, drawn.batch_size)
  found = drawn.run(limit)
  expect found.calls <= limit
  expect (found.outcome == unlimited.outcome) == (unlimited.calls <= limit)

  var steps_left =
    List.filled_by(steps.size, at => steps[..at + 1].sum()).count(total => total <= limit)
  expect found.calls == steps[..steps_left].sum()
  for at, way in found.report().ways {
    full = climbs[at]
    own_steps = steps_of(full, drawn.batch_size).size
    if own_steps <= steps_left {
      expect own_outcome(way, thresholds[at]) == full
    } else {
      expect way.outcome is :out_of_calls(_)
      expect levels_of(way.outcome) == levels_of(full)[..steps_left]
    }

    steps_left -= min(own_steps, steps_left)
  }
}
