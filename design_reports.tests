// Tests the ceilings, and the figures that a design's report holds.
import ./drawn { DrawnDesign, SpareCalls }
import ./test/helpers/problems { normals }
import ./test/helpers/several_ways { run_design }

test "a way that's too rare is open, and has a ceiling" {
  options = Options { give_up_below: 1e-12 }
  report = run_design(normals(2), x => [x[0], x[1]], [4.75, 50.0], options).report()
  expect report.ways[0].outcome is :reached(_) and report.ways[0].ceiling is none
  expect report.ways[1].outcome is :too_rare(_) and report.ways[1].shares is none
  expect report.ways[1].ceiling == report.total_ceiling and 0.0 < report.total_ceiling < 1e-11
}

test "a ceiling comes from an earlier level if the last one's interval says nothing" {
  report = run_design(normals(2), x => [x[0]], [50.0], Options { batch_size: 1000 }).report()
  expect report.ways[0].outcome is :too_rare(alone) and alone.odds().high == 1.0
  expect 0.0 < report.total_ceiling < 1e-12
}

test "if every way is too rare, there's only the sum of the ceilings" {
  found = run_design(normals(2), x => [x[0], x[1]], [50.0, 50.0], Options { give_up_below: 1e-12 })
  report = found.report()
  expect found.outcome is :too_rare(_)
    and report.odds is none
    and report.typical_cases(10).is_empty()
  expect report.total_ceiling
    == (report.ways[0].ceiling else 1.0) + (report.ways[1].ceiling else 1.0)
  expect report.total_ceiling < 1e-11
}

test "a way's units change no probability, interval or share" {
  before = run_design(normals(2), x => [x[0], 100.0 * x[1]], [5.0, 450.0])
  after = run_design(normals(2), x => [x[0], 100.0 * x[1] / 1024.0], [5.0, 450.0 / 1024.0])
  expect before.outcome is :reached(_)
    and after.outcome is :reached(_)
    and before.odds() == after.odds()
  for index in 0..2 {
    expect before.shares(index) == after.shares(index)
    expect before.report().ways[index].outcome is :reached(first)
      and after.report().ways[index].outcome is :reached(second)
      and first.levels().map(level => level.odds()) == second.levels().map(level => level.odds())
  }
}

test "the overall figures and outcome are the ones that the ways call for" (
  drawn: DrawnDesign,
  spare_calls: SpareCalls,
) {
  found = drawn.each_run(spare_calls)
  report = found.report()
  expect report.ways.size == drawn.way_count
  var estimates = 0.0, ceilings = 0.0
  for way in report.ways {
    match way.outcome {
      :reached(alone) => {
        expect way.shares is not none and way.ceiling is none
        estimates += alone.odds().probability
      }
      :stalled(alone) | :too_rare(alone) | :unsure(alone) | :out_of_calls(some(alone)) => {
        lowest = alone.levels().map(level => level.odds().high).sorted()[0]
        ceiling = if way.contradicted_by is none { lowest } else { 1.0 }
        expect way.shares is none and way.ceiling == ceiling
        ceilings += ceiling
      }
      :out_of_calls(none) => {
        expect way.shares is none and way.ceiling == 1.0
        ceilings += 1.0
      }
    }
  }

  expect report.total_ceiling == ceilings and (report.odds is none) == (estimates == 0.0)
  if report.odds is some(odds) {
    expect 0.0 <= odds.low <= odds.probability <= min(estimates, 1.0)
    expect min(odds.probability + ceilings, 1.0) <= odds.high <= 1.0
    if 10.0 * ceilings <= odds.probability and odds.low > 0.0 and odds.high / odds.low <= 1000.0 {
      expect found.outcome is :reached(_)
      return
    }
  }

  if report.ways.all(way => way.outcome is :too_rare(_)) {
    expect found.outcome is :too_rare(_)
  } else if report.ways.any(way => way.outcome is :stalled(_)) {
    expect found.outcome is :stalled(_)
  } else {
    expect found.outcome is :unsure(_)
  }
}
