// Tests `estimate_ways`: how it climbs each way, then its outcome and its failures.
import random
import ./test/helpers/problems { normals }
import ./test/helpers/several_ways { quick, run_design, ways_at }

test "each way gets what estimating them one after another gives, even if names repeat" {
  ways = [3.0, 400.0, 50.0].map(fails_at => Way { name: "same", fails_at })
  var rng = random.new(7), alone = random.new(7)
  outcome = estimate_ways(normals(2), x => [x[0], 100.0 * x[1], x[0]], ways, edit rng, quick)
  :reached(report) = outcome else panic("it isn't reached")
  expect report.ways.map(way => way.name) == ["same", "same", "same"]
  expect report.ways[0].outcome == estimate(normals(2), x => x[0], 3.0, edit alone, quick)
  expect report.ways[1].outcome == estimate(normals(2), x => 100.0 * x[1], 400.0, edit alone, quick)
  expect report.ways[2].outcome == estimate(normals(2), x => x[0], 50.0, edit alone, quick)
  expect rng.next() == alone.next()
}

test "a way that always fails and one that never does make a certain failure" {
  thresholds = [-F64.infinity(), F64.infinity()]
  found = run_design(normals(2), x => [x[0], x[1]], thresholds, Options { give_up_below: 1e-12 })
  [certain, safe] = found.report().ways else panic("there are two ways")
  expect certain.outcome is :reached(own) and own.levels().size == 1
  expect safe.outcome is :too_rare(_)
  expect found.calls == 146_996 and found.outcome is :reached(_) and found.odds().probability == 1.0
}

test "a way that stalls where it matters stalls the design, and raises the top of its interval" {
  found = run_design(normals(2), x => [x[0], min(x[1], 3.0)], [4.75, 4.0])
  ways = found.report().ways
  expect found.outcome is :stalled(_)
  expect ways[1].outcome is :stalled(second) and second.last_level().threshold == 3.0
  expect ways[0].outcome is :reached(first) and found.odds().probability == first.odds().probability
  expect 0.001 < found.odds().high < 0.003
}

test "a way that stalls far beyond the others doesn't stall the design" {
  found = run_design(normals(2), x => [x[0], min(x[1], 7.0)], [4.75, 8.0])
  way = found.report().ways[1]
  expect found.outcome is :reached(_)
  expect way.outcome is :stalled(second) and second.last_level().threshold == 7.0
  expect way.ceiling is some(ceiling) and ceiling < 1e-10
}

test "a way that's given up on too soon to rule it out makes the design unsure" {
  options = Options { ..quick, give_up_below: 0.005 }
  found = run_design(normals(2), x => [x[0], x[1]], [3.0, 50.0], options)
  ways = found.report().ways
  expect ways[0].outcome is :reached(_) and ways[1].outcome is :too_rare(_)
  expect found.outcome is :unsure(_)
}

test "bad ways and settings are refused before the function is called" {
  var rng = random.new(1), calls = 0
  expect estimate_ways(normals(2), _ => {
    calls += 1
    []
  }, [], edit rng) fails NoWays {}

  (threshold, options, refusal) = each(
    (F64.nan(), quick, InvalidSetting.fails_at),
    (1.0, Options { batch_size: 1 }, InvalidSetting.batch_size),
    (1.0, Options { keep_fraction: 1.0 }, InvalidSetting.keep_fraction),
    (1.0, Options { give_up_below: 0.0 }, InvalidSetting.give_up_below),
    (1.0, Options { max_calls: 9999 }, InvalidSetting.max_calls),
    (1.0, Options { max_calls: 0 }, InvalidSetting.max_calls),
    (1.0, Options { max_calls: -1 }, InvalidSetting.max_calls),
  )

  _ = run_design(normals(2), x => {
    calls += 1
    [x[0], x[1]]
  }, [1.0, threshold], options) catch InvalidSetting(setting) {
    expect setting == refusal and calls == 0
    return
  }

  expect false
}

test "the function's own failure ends the estimate of several ways" {
  last_call = each(1, 1500, 2500, 3500)
  var rng = random.new(1), calls = 0
  expect estimate_ways(normals(2), x => {
    calls += 1
    if calls == last_call { fail Canceled {} }
    [x[0], x[1]]
  }, ways_at([1.0, 1.0]), edit rng, quick) fails Canceled {}

  expect calls == last_call
}
