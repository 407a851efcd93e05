import random

const quick = Options { batch_size: 1000, give_up_below: 1e-12 }

// The ways are named after their positions.
fn ways_at(thresholds: [F64]) -> List<Way> {
  List.filled_by(thresholds.size, at => Way { name: "way {at}", fails_at: thresholds[at] })
}

fn two_normals() -> List<Input> { [Input.normal("a", 0.0, 1.0), Input.normal("b", 0.0, 1.0)] }

fn assess(
  severities: fn([F64]) -> List<F64>,
  thresholds: [F64],
  options: Options = Options {},
) -> DesignReport {
  var rng = random.new(1)
  estimate_ways(two_normals(), severities, ways_at(thresholds), edit rng, options)
}

test "each way gets what estimating them one after another gives, even if names repeat" {
  ways = [3.0, 400.0, 50.0].map(fails_at => Way { name: "same", fails_at })
  var rng = random.new(7), alone = random.new(7)
  report = estimate_ways(two_normals(), x => [x[0], 100.0 * x[1], x[0]], ways, edit rng, quick)
  expect report.ways.map(way => way.name) == ["same", "same", "same"]
  expect report.ways[0].outcome == estimate(two_normals(), x => x[0], 3.0, edit alone, quick)
  expect report.ways[1].outcome
    == estimate(two_normals(), x => 100.0 * x[1], 400.0, edit alone, quick)
  expect report.ways[2].outcome == estimate(two_normals(), x => x[0], 50.0, edit alone, quick)
}

test "a way that's too rare is open, and has a ceiling" {
  report = assess(x => [x[0], x[1]], [4.75, 50.0], Options { give_up_below: 1e-12 })
  expect report.ways[0].outcome is :reached(_) and report.ways[0].ceiling is none
  expect report.ways[1].outcome is :too_rare(_)
  expect report.ways[1].ceiling == report.total_ceiling and 0.0 < report.total_ceiling < 1e-11
}

test "a ceiling comes from an earlier level if the last one's interval says nothing" {
  report = assess(x => [x[0]], [50.0], Options { batch_size: 1000 })
  expect report.ways[0].outcome is :too_rare(alone) and alone.odds().high == 1.0
  expect 0.0 < report.total_ceiling < 1e-12
}

test "bad ways and settings are refused before the function is called" {
  var rng = random.new(1), calls = 0
  expect estimate_ways(two_normals(), _ => {
    calls += 1
    []
  }, [], edit rng) fails NoWays {}

  (threshold, options, refusal) = each(
    (F64.nan(), quick, InvalidSetting.fails_at),
    (1.0, Options { batch_size: 1 }, InvalidSetting.batch_size),
    (1.0, Options { keep_fraction: 1.0 }, InvalidSetting.keep_fraction),
    (1.0, Options { give_up_below: 0.0 }, InvalidSetting.give_up_below),
  )

  _ = assess(x => {
    calls += 1
    [x[0], x[1]]
  }, [1.0, threshold], options) catch InvalidSetting(setting) {
    expect setting == refusal and calls == 0
    return
  }

  expect false
}

test "the wrong number of severities fails the estimate" {
  expect assess(x => [x[0]], [1.0, 1.0]) fails WrongSeverityCount { expected: 2, actual: 1 }
  expect assess(x => [x[0], x[1], x[1]], [1.0, 1.0]) fails WrongSeverityCount {
    expected: 2,
    actual: 3,
  }
}

test "a NaN fails the estimate, and is reported with its way and the inputs' values" {
  _ = assess(x => [x[0], if x[1] > 2.0 { F64.nan() } else { x[1] }], [
    4.75, 4.75,
  ]) catch WayIsNan(e) {
    expect e.name == "way 1" and e.index == 1 and e.values[1] > 2.0
    return
  }

  expect false
}

test "a NaN that's only met while another way is climbed is reported too" {
  expect assess(
    x => [x[0], if x[0] > 5.0 { F64.nan() } else { 0.0 }],
    [6.0, 1.0],
    quick,
  ) fails WayIsNan { index: 1, .. }
}

data Canceled {}

test "the function's own failure ends the estimate of several ways" {
  last_call = each(1, 1500, 3000)
  var rng = random.new(1), calls = 0
  expect estimate_ways(two_normals(), x => {
    calls += 1
    if calls == last_call { fail Canceled {} }
    [x[0], x[1]]
  }, ways_at([1.0, 1.0]), edit rng, quick) fails Canceled {}

  expect calls == last_call
}
