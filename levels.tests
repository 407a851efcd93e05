fn batch_of(severities: [F64]) -> List<Sample> {
  severities.map(severity => Sample { scores: [], severity, family: 0 })
}

// Returns the severities that go on to the next level when failure is at 10, or none for a stall.
fn kept(severities: [F64], keep_count: Size) -> List<F64>? {
  bar = try Ladder(batch_of(severities), 10.0).next_bar(keep_count)
  severities.filter(severity => bar.is_cleared_by(severity))
}

test "the worst samples are kept" { expect kept([3.0, 1.0, 5.0, 2.0, 4.0], 2) == [5.0, 4.0] }

test "samples that tie with the last one kept are kept too" {
  expect kept([4.0, 1.0, 5.0, 4.0, 4.0], 2) == [4.0, 5.0, 4.0, 4.0]
  expect kept([0.0, -1.0, -0.0], 1) == [0.0, -0.0]
}

test "every sample that fails is kept" {
  expect kept([12.0, 9.0, 10.0, 11.0, 13.0], 2) == [12.0, 10.0, 11.0, 13.0]
}

test "on a plateau, only the samples above it are kept" {
  expect kept([0.0, 0.0, 0.5, 0.0, 0.0], 3) == [0.5]
  expect kept([-F64.infinity(), 1.0, -F64.infinity()], 2) == [1.0]
}

test "a batch that ties throughout is a stall" {
  expect kept([2.0, 2.0, 2.0], each(1, 2, 3)) is none
}

test "the bar is just above the worst sample that's dropped" {
  expect Ladder(batch_of([1.0, 7.0, 2.0, 8.0]), 10.0).next_bar(2)?.cut == 2.0
}

test "each level multiplies the probability by the fraction that meets its threshold" {
  var ladder = Ladder(batch_of([1.0, 3.0, 3.0, 3.0]), 10.0)
  ladder.add(batch_of([3.0, 11.0, 3.0, 10.0]))
  expect not ladder.has_reached_failure()
  ladder.add(batch_of([11.0, 10.0, 12.0, 11.0]))
  expect ladder.has_reached_failure()
  expect ladder.levels.map(level => level.threshold) == [1.0, 3.0, 10.0]
  expect ladder.levels.map(level => level.counted) == [4, 3, 2]
  expect ladder.levels.map(level => level.probability) == [1.0, 0.75, 0.375]
}

test "a first batch that all fails has reached failure" {
  ladder = Ladder(batch_of([11.0, F64.infinity()]), 10.0)
  expect ladder.has_reached_failure() and ladder.top().threshold == 10.0
}

test "the odds of a severity come from the highest level that holds it" {
  var ladder = Ladder(batch_of([1.0, 2.0, 3.0, 7.0]), 10.0)
  ladder.add(batch_of([3.0, 7.0, 4.0, 4.0]))
  expect ladder.steps() == [1.0, 2.0, 3.0, 4.0, 7.0]
  chances =
    [-5.0, 1.0, 1.5, 2.0, 3.0, 4.0, 5.0, 7.0].filter_map(x => ladder.odds_of(x)?.probability)
  expect chances == [1.0, 1.0, 0.75, 0.75, 0.5, 0.375, 0.125, 0.125]
  expect ladder.odds_of(each(7.5, F64.nan())) is none
}

test "the uncertainty of a severity comes from the families of just the samples that meet it" {
  batch = [(1.0, 0), (6.0, 1), (2.0, 2), (4.0, 0), (5.0, 1), (3.0, 3)].map(
    ((severity, family)) => Sample { scores: [], severity, family }
  )
  ladder = Ladder(batch, 10.0)
  expect ladder.odds_of(5.0) == odds.with_uncertainty(2.0 / 6.0, 1.0, 6)
  expect ladder.odds_of(4.0) == odds.with_uncertainty(3.0 / 6.0, 5.0 / 9.0, 6)
  expect ladder.odds_of(3.0) == odds.with_uncertainty(4.0 / 6.0, 6.0 / 16.0, 6)
  expect ladder.top().odds() == odds.with_uncertainty(1.0, 10.0 / 36.0, 6)
}
