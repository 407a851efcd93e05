import random
import ./drawn { DrawnDesign, Mode, SpareCalls, Threshold, WayCount }
import ./test/helpers/problems {
  beam, bolted_beam, snaps_and_sags, beam_severities, bolt_severities, joint, normals,
}
import ./test/helpers/runs { DesignRun, quick, run, run_design, ways_at }

test "each way gets what estimating them one after another gives, even if names repeat" {
  ways = [3.0, 400.0, 50.0].map(fails_at => Way { name: "same", fails_at })
  var rng = random.new(7), alone = random.new(7)
  outcome = estimate_ways(normals(2), x => [x[0], 100.0 * x[1], x[0]], ways, edit rng, quick)
  :reached(report) = outcome else panic("it isn't reached")
  expect report.ways.map(way => way.name) == ["same", "same", "same"]
  expect report.ways[0].outcome == estimate(normals(2), x => x[0], 3.0, edit alone, quick)
  expect report.ways[1].outcome == estimate(normals(2), x => 100.0 * x[1], 400.0, edit alone, quick)
  expect report.ways[2].outcome == estimate(normals(2), x => x[0], 50.0, edit alone, quick)
  expect rng.next() == alone.next()
}

test "a way that's too rare is open, and has a ceiling" {
  options = Options { give_up_below: 1e-12 }
  report = run_design(normals(2), x => [x[0], x[1]], [4.75, 50.0], options).report()
  expect report.ways[0].outcome is :reached(_) and report.ways[0].ceiling is none
  expect report.ways[1].outcome is :too_rare(_) and report.ways[1].shares is none
  expect report.ways[1].ceiling == report.total_ceiling and 0.0 < report.total_ceiling < 1e-11
}

test "a ceiling comes from an earlier level if the last one's interval says nothing" {
  report = run_design(normals(2), x => [x[0]], [50.0], Options { batch_size: 1000 }).report()
  expect report.ways[0].outcome is :too_rare(alone) and alone.odds().high == 1.0
  expect 0.0 < report.total_ceiling < 1e-12
}

test "with one way, the overall odds are those of estimating it alone" {
  alone = run(normals(2), x => x[0], 4.75)
  found = run_design(normals(2), x => [x[0]], [4.75])
  expect found.outcome is :reached(_) and found.report().ways[0].outcome == alone.outcome
  expect alone.outcome is :reached(report) and found.odds() == report.odds()
}

test "ways that are apart add up, and a case that fails in several ways counts once" {
  apart = run_design(normals(2), x => [x[0], -x[0]], [3.0, 3.0]).odds()
  same = run_design(normals(2), x => [x[0], x[0], x[0]], [3.0, 3.0, 3.0]).odds()
  crossing = run_design(normals(2), x => [x[0], x[1]], [0.0, 0.0]).odds()
  expect apart.probability.is_near(0.0027, 0.0004) and same.probability.is_near(0.00135, 0.0002)
  expect crossing.probability.is_near(0.75, 0.02)
}

test "ways that cover every case don't take the probability or its interval past 1" {
  rng = random.new(each(1..=8))
  odds = run_design(normals(2), x => [x[0], -x[0]], [0.0, 0.0], quick, rng).odds()
  expect 0.9 < odds.probability <= 1.0 and odds.high <= 1.0
  expect 0.03 < odds.probability - odds.low < 0.06
}

test "if every way is too rare, there's only the sum of the ceilings" {
  found = run_design(normals(2), x => [x[0], x[1]], [50.0, 50.0], Options { give_up_below: 1e-12 })
  report = found.report()
  expect found.outcome is :too_rare(_)
    and report.odds is none
    and report.typical_cases(10).is_empty()
  expect report.total_ceiling
    == (report.ways[0].ceiling else 1.0) + (report.ways[1].ceiling else 1.0)
  expect report.total_ceiling < 1e-11
}

test "a way that stalls where it matters stalls the design, and raises the top of its interval" {
  found = run_design(normals(2), x => [x[0], min(x[1], 3.0)], [4.75, 4.0])
  ways = found.report().ways
  expect found.outcome is :stalled(_)
  expect ways[1].outcome is :stalled(second) and second.last_level().threshold == 3.0
  expect ways[0].outcome is :reached(first) and found.odds().probability == first.odds().probability
  expect 0.001 < found.odds().high < 0.003
}

test "a way that stalls far beyond the others doesn't stall the design" {
  found = run_design(normals(2), x => [x[0], min(x[1], 7.0)], [4.75, 8.0])
  way = found.report().ways[1]
  expect found.outcome is :reached(_)
  expect way.outcome is :stalled(second) and second.last_level().threshold == 7.0
  expect way.ceiling is some(ceiling) and ceiling < 1e-10
}

test "a way that's given up on too soon to rule it out makes the design unsure" {
  options = Options { ..quick, give_up_below: 0.005 }
  found = run_design(normals(2), x => [x[0], x[1]], [3.0, 50.0], options)
  ways = found.report().ways
  expect ways[0].outcome is :reached(_) and ways[1].outcome is :too_rare(_)
  expect found.outcome is :unsure(_)
}

test "a model that gives another answer when a case is run again still counts that case once" {
  var noise = random.new(2)
  found = run_design(normals(2), x => [x[0] + 0.01 * noise.normal()], [3.0], quick)
  expect found.report().ways[0].outcome is :reached(report) and found.odds() == report.odds()
}

test "a way's units change no probability, interval or share" {
  before = run_design(normals(2), x => [x[0], 100.0 * x[1]], [5.0, 450.0])
  after = run_design(normals(2), x => [x[0], 100.0 * x[1] / 1024.0], [5.0, 450.0 / 1024.0])
  expect before.outcome is :reached(_)
    and after.outcome is :reached(_)
    and before.odds() == after.odds()
  for index in 0..2 {
    expect before.shares(index) == after.shares(index)
    expect before.report().ways[index].outcome is :reached(first)
      and after.report().ways[index].outcome is :reached(second)
      and first.levels().map(level => level.odds()) == second.levels().map(level => level.odds())
  }
}

test "the overall figures and outcome are the ones that the ways call for" (
  drawn: DrawnDesign,
  spare_calls: SpareCalls,
) {
  found = drawn.each_run(spare_calls)
  report = found.report()
  expect report.ways.size == drawn.way_count
  var estimates = 0.0, ceilings = 0.0
  for way in report.ways {
    match way.outcome {
      :reached(alone) => {
        expect way.shares is not none and way.ceiling is none
        estimates += alone.odds().probability
      }
      :stalled(alone) | :too_rare(alone) | :unsure(alone) | :out_of_calls(some(alone)) => {
        lowest = alone.levels().map(level => level.odds().high).sorted()[0]
        ceiling = if way.contradicted_by is none { lowest } else { 1.0 }
        expect way.shares is none and way.ceiling == ceiling
        ceilings += ceiling
      }
      :out_of_calls(none) => {
        expect way.shares is none and way.ceiling == 1.0
        ceilings += 1.0
      }
    }
  }

  expect report.total_ceiling == ceilings and (report.odds is none) == (estimates == 0.0)
  if report.odds is some(odds) {
    expect 0.0 <= odds.low <= odds.probability <= min(estimates, 1.0)
    expect min(odds.probability + ceilings, 1.0) <= odds.high <= 1.0
    if 10.0 * ceilings <= odds.probability and odds.low > 0.0 and odds.high / odds.low <= 1000.0 {
      expect found.outcome is :reached(_)
      return
    }
  }

  if report.ways.all(way => way.outcome is :too_rare(_)) {
    expect found.outcome is :too_rare(_)
  } else if report.ways.any(way => way.outcome is :stalled(_)) {
    expect found.outcome is :stalled(_)
  } else {
    expect found.outcome is :unsure(_)
  }
}

test "bad ways and settings are refused before the function is called" {
  var rng = random.new(1), calls = 0
  expect estimate_ways(normals(2), _ => {
    calls += 1
    []
  }, [], edit rng) fails NoWays {}

  (threshold, options, refusal) = each(
    (F64.nan(), quick, InvalidSetting.fails_at),
    (1.0, Options { batch_size: 1 }, InvalidSetting.batch_size),
    (1.0, Options { keep_fraction: 1.0 }, InvalidSetting.keep_fraction),
    (1.0, Options { give_up_below: 0.0 }, InvalidSetting.give_up_below),
    (1.0, Options { max_calls: 9999 }, InvalidSetting.max_calls),
    (1.0, Options { max_calls: 0 }, InvalidSetting.max_calls),
    (1.0, Options { max_calls: -1 }, InvalidSetting.max_calls),
  )

  _ = run_design(normals(2), x => {
    calls += 1
    [x[0], x[1]]
  }, [1.0, threshold], options) catch InvalidSetting(setting) {
    expect setting == refusal and calls == 0
    return
  }

  expect false
}

test "the function's own failure ends the estimate of several ways" {
  last_call = each(1, 1500, 2500, 3500)
  var rng = random.new(1), calls = 0
  expect estimate_ways(normals(2), x => {
    calls += 1
    if calls == last_call { fail Canceled {} }
    [x[0], x[1]]
  }, ways_at([1.0, 1.0]), edit rng, quick) fails Canceled {}

  expect calls == last_call
}

test "a failure that sets off another still counts in full" {
  found = run_design(normals(2), x => bolted_beam(x, 500.0), snaps_and_sags)
  expect found.odds().probability.is_near(1.146e-6, 0.002e-6)
}

test "ways that don't set each other off just add up" {
  found = run_design(normals(2), x => bolted_beam(x, 5000.0), snaps_and_sags)
  expect found.outcome is :reached(_) and found.odds().probability.is_near(1.147e-6, 0.0005e-6)
  expect found.report().ways.all(way => way.contradicted_by is none)
}

test "a way that always fails and one that never does make a certain failure" {
  thresholds = [-F64.infinity(), F64.infinity()]
  found = run_design(normals(2), x => [x[0], x[1]], thresholds, Options { give_up_below: 1e-12 })
  [certain, safe] = found.report().ways else panic("there are two ways")
  expect certain.outcome is :reached(own) and own.levels().size == 1
  expect safe.outcome is :too_rare(_)
  expect found.calls == 146_996 and found.outcome is :reached(_) and found.odds().probability == 1.0
}
