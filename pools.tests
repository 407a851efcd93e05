// Tests a design's shares, and then its typical cases.
import random
import ./drawn { DrawnDesign, SpareCalls, WayCount }
import ./rare { Options }
import ./test/helpers/problems { beam, beam_severities, normals }
import ./test/helpers/several_ways { quick, run_design }

test "ways that are the same have the whole share, and curing one saves nothing" {
  found = run_design(normals(2), x => List.filled(5, x[0]), List.filled(5, 4.75), quick)
  expect found.report().ways.all(way => way.shares == Shares { share: 1.0, sole_share: 0.0 })
}

// They fail in a half and a quarter of all cases, both in an eighth, and either in five eighths.
test "a share counts the overlaps, and a sole share doesn't" {
  found = run_design(normals(2), x => [x[0], x[1]], [0.0, 0.67449])
  expect found.shares(0).share.is_near(0.8, 0.02) and found.shares(0).sole_share.is_near(0.6, 0.02)
  expect found.shares(1).share.is_near(0.4, 0.02) and found.shares(1).sole_share.is_near(0.2, 0.02)
}

// The second way gives no warning, so it stalls, though it fails in half of the first way's cases.
fn hidden_overlap(x: [F64]) -> List<F64> {
  [x[0], if x[0] >= 4.75 and x[1] > 0.0 { 1.0 } else { 0.0 }]
}

test "an open way takes nothing from the probability, but does count against a sole share" {
  found = run_design(normals(2), hidden_overlap, [4.75, 1.0])
  ways = found.report().ways
  expect ways[1].outcome is :stalled(_) and ways[1].ceiling == 1.0
  expect ways[0].outcome is :reached(first) and found.odds().probability == first.odds().probability
  expect found.shares(0).share == 1.0 and found.shares(0).sole_share.is_near(0.5, 0.06)
}

// Thresholds in tenths of a deviation.
type Likely = Int where 0 <= it <= 20
type Rare = Int where 30 <= it <= 55

test "a share times the overall probability is near that way's own chance, however small it is" (
  likelier: [Likely; 3],
  rare: Rare,
  place: WayCount,
  seed: u32,
) {
  var thresholds = likelier.map(tenths => F64(tenths) / 10.0)
  thresholds.insert(place - 1, F64(rare) / 10.0)
  found = run_design(normals(2), x => List.filled(4, x[0]), thresholds, quick, random.new(seed))
  :reached(own) = found.report().ways[place - 1].outcome else return
  chance = found.shares(place - 1).share * found.odds().probability

  // Where its own estimate is off by chance, the other ways' cases may pull it toward the truth.
  truth = 0.5 * (F64(rare) / 10.0 / F64(2).sqrt()).erfc()
  estimated = own.odds().probability
  expect 0.75 * min(estimated, truth) <= chance <= 1.25 * max(estimated, truth)
}

test "each way has its own markers, and its part of the typical cases" {
  report = run_design(normals(2), x => [x[0], 100.0 * x[1]], [5.0, 450.0]).report()
  expect report.ways[0].outcome is :reached(first) and first.markers()[0].name == "x0"
  expect report.ways[1].outcome is :reached(second) and second.markers()[0].name == "x1"
  expect 3 <= report.typical_cases(100).count(case => case.failed[0]) <= 15
}

test "some typical beams only break, some only sag, and some do both" {
  cases = run_design(beam(), beam_severities, [0.0, 0.02]).report().typical_cases(100)
  for (breaks, sags) in [(true, false), (false, true), (true, true)] {
    expect cases.any(case => case.failed == [breaks, sags])
  }
}

test "typical cases are spread over the failures, even if all of those are as severe" {
  found =
    run_design(normals(2), x => [min(x[0].abs(), 2.0), min(x[1].abs(), 2.0)], [2.0, 2.0], quick)
  cases = found.report().typical_cases(100)
  for input in 0..2 {
    expect 15 <= cases.count(case => case.values[input] >= 2.0) <= 35
  }
}

test "each typical case is real, and each way appears as often as its shares say" (
  drawn: DrawnDesign,
  count: u8,
  spare_calls: SpareCalls,
) {
  report = drawn.each_run(spare_calls).report()
  cases = report.typical_cases(count)
  expect cases.size == if report.odds is none { 0 } else { min(Int(count), drawn.batch_size) }
  for case in cases {
    expect case.severities == drawn.severities(case.values)
    expect case.failed
      == List.filled_by(drawn.way_count, at => case.severities[at] >= F64(drawn.modes[at].1))
    expect any at in 0..drawn.way_count {
      case.failed[at] and report.ways[at].outcome is :reached(_)
    }
  }

  for at, way in report.ways {
    shares = way.shares else continue
    expect 0.0 <= shares.sole_share <= shares.share <= 1.0 and shares.share > 0.0

    // A way's cases are in at most 2^at runs, and each run's count is off by at most 1.
    failing = cases.filter(case => case.failed[at])
    sole = failing.count(case => case.failed.count(has_failed => has_failed) == 1)
    expect F64(failing.size).is_near(shares.share * F64(cases.size), F64(1 << at))
    expect F64(sole).is_near(shares.sole_share * F64(cases.size), 1.0)
  }
}

type FewCases = Int where 1 <= it <= 3

test "over many seeds, each way appears as its share says, however few cases are asked for" (
  tenths: [Likely; 3],
  count: FewCases,
) {
  thresholds = tenths.map(each => F64(each) / 20.0)
  options = Options { batch_size: 30 }
  var surplus = List.filled(3, 0.0)
  for seed in 1..=200 {
    found = run_design(normals(2), x => [x[0], x[1], -x[0]], thresholds, options, random.new(seed))
    report = found.report()
    cases = report.typical_cases(count)
    expect cases == report.typical_cases(count)
    for at, way in report.ways {
      shares = way.shares else continue
      surplus[at] += F64(cases.count(case => case.failed[at])) - shares.share * F64(count)
    }
  }

  // That's five standard errors, if each case were the toss of a coin.
  expect surplus.all(total => total.abs() <= 2.5 * F64(200 * count).sqrt())
}
