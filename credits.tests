// Tests that the overall odds count each failure once.
import random
import ./test/helpers/one_way { run }
import ./test/helpers/problems { bolted_beam, normals, snaps_and_sags }
import ./test/helpers/several_ways { quick, run_design }

test "with one way, the overall odds are those of estimating it alone" {
  alone = run(normals(2), x => x[0], 4.75)
  found = run_design(normals(2), x => [x[0]], [4.75])
  expect found.outcome is :reached(_) and found.report().ways[0].outcome == alone.outcome
  expect alone.outcome is :reached(report) and found.odds() == report.odds()
}

test "ways that are apart add up, and a case that fails in several ways counts once" {
  apart = run_design(normals(2), x => [x[0], -x[0]], [3.0, 3.0]).odds()
  same = run_design(normals(2), x => [x[0], x[0], x[0]], [3.0, 3.0, 3.0]).odds()
  crossing = run_design(normals(2), x => [x[0], x[1]], [0.0, 0.0]).odds()
  expect apart.probability.is_near(0.0027, 0.0004) and same.probability.is_near(0.00135, 0.0002)
  expect crossing.probability.is_near(0.75, 0.02)
}

test "ways that cover every case don't take the probability or its interval past 1" {
  rng = random.new(each(1..=8))
  odds = run_design(normals(2), x => [x[0], -x[0]], [0.0, 0.0], quick, rng).odds()
  expect 0.9 < odds.probability <= 1.0 and odds.high <= 1.0
  expect 0.03 < odds.probability - odds.low < 0.06
}

test "a model that gives another answer when a case is run again still counts that case once" {
  var noise = random.new(2)
  found = run_design(normals(2), x => [x[0] + 0.01 * noise.normal()], [3.0], quick)
  expect found.report().ways[0].outcome is :reached(report) and found.odds() == report.odds()
}

test "ways that don't set each other off just add up" {
  found = run_design(normals(2), x => bolted_beam(x, 5000.0), snaps_and_sags)
  expect found.outcome is :reached(_) and found.odds().probability.is_near(1.147e-6, 0.0005e-6)
  expect found.report().ways.all(way => way.contradicted_by is none)
}

test "a failure that sets off another still counts in full" {
  found = run_design(normals(2), x => bolted_beam(x, 500.0), snaps_and_sags)
  expect found.odds().probability.is_near(1.146e-6, 0.002e-6)
}
