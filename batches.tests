import random

fn first_score(scores: [F64]) -> Severity { scores[0] }

fn mean(batch: [Sample], f: fn([F64]) -> F64) -> F64 {
  var total = 0.0
  for sample in batch { total += f(sample.scores) }
  total / F64(batch.size)
}

test "a first batch has independent standard normal scores" {
  var rng = random.new(1)
  batch = draw(2, 10_000, edit rng, first_score)
  expect mean(batch, scores => scores[0]).is_near(0.0, 0.04)
  expect mean(batch, scores => scores[1] * scores[1]).is_near(1.0, 0.06)
  expect mean(batch, scores => scores[0] * scores[1]).is_near(0.0, 0.04)
}

test "wandering gives the normal distribution's tail, and leaves other inputs as they were" {
  var rng = random.new(2), strides = Strides(2)
  var batch = draw(2, 40_000, edit rng, first_score)
  wander(edit batch, Bar { cut: 1.0, fails_at: 9.0 }, edit strides, edit rng, first_score)

  // These are the mean and the mean square of a standard normal number, given that it's above 1.
  expect mean(batch, scores => scores[0]).is_near(1.5251, 0.02)
  expect mean(batch, scores => scores[0] * scores[0]).is_near(2.5251, 0.07)
  expect mean(batch, scores => scores[1]).is_near(0.0, 0.05)
  expect mean(batch, scores => scores[1] * scores[1]).is_near(1.0, 0.06)
}

test "wandering keeps the worst samples, and refills the batch with ones that clear the bar" (
  seed: u32,
) {
  var rng = random.new(seed), strides = Strides(2)
  before = draw(2, 30, edit rng, first_score)
  cut = before.sorted_by(sample => sample.severity)[22].severity
  var batch = copy before
  wander(edit batch, Bar { cut, fails_at: 99.0 }, edit strides, edit rng, first_score)
  expect batch.size == 30
  expect batch.all(sample => sample.severity > cut and sample.severity == sample.scores[0])
  expect before.all(sample => batch.has(sample) == (sample.severity > cut))
  expect batch.all(sample => before[sample.family].severity > cut)
}

// Only the samples with a positive score clear this.
const above_zero = Bar { cut: 0.0, fails_at: 99.0 }

// Each sample is a family of its own, and its severity is its score.
fn batch_at(scores: [F64]) -> List<Sample> {
  List.filled_by(scores.size, at => Sample {
    scores: [scores[at]],
    severity: scores[at],
    family: at,
  })
}

test "when the chains can't all be as long, each is as likely to get the extra step" {
  var rng = random.new(4), extra_steps = [0, 0, 0]
  for _ in 0..3000 {
    var batch = batch_at([1.0, 2.0, 3.0, -1.0, -1.0, -1.0, -1.0]), strides = Strides(1)
    wander(edit batch, above_zero, edit strides, edit rng, first_score)
    for family in 0..3 {
      length = batch.count(sample => sample.family == family)
      expect length is 2..=3
      extra_steps[family] += length - 2
    }
  }

  // That's four standard deviations each way.
  expect extra_steps.all(count => 897 <= count <= 1103)
}

test "a rejected move repeats its sample, and isn't tried again" (seed: u32) {
  before = batch_at([1.0, -1.0, 2.0, -1.0, -1.0, -1.0])
  var rng = random.new(seed), batch = copy before, strides = Strides(1), calls = 0
  wander(edit batch, above_zero, edit strides, edit rng, _ => {
    calls += 1
    -1.0
  })

  expect calls == 4
  expect before.map(start => batch.count(sample => sample == start)) == [3, 0, 3, 0, 0, 0]
}

// The squares of the pull and the stride have to add up to 1, or the scores drift from normal.
test "a move pulls each score toward 0 by just enough to make up for its noise" {
  (stride, pull) = each((0.6, 0.8), (0.28, 0.96), (1.0, 0.0))
  var rng = random.new(5)
  (common, share) = each((stride, 1.0), (1.0, stride))
  strides = Strides { common, shares: List.filled(40_000, share) }
  moves = batch_at(propose(List.filled(40_000, 100.0), strides, edit rng))
  expect mean(moves, scores => scores[0]).is_near(100.0 * pull, 0.02 * stride)
  expect mean(moves, scores => ((scores[0] - 100.0 * pull) / stride).powi(2)).is_near(1.0, 0.03)
}

// How much one rejected move shrinks the stride, as a logarithm.
fn shrinkage(batch_size: Size) -> F64 {
  var rng = random.new(6), strides = Strides { common: 1.0, shares: [1.0] }
  var batch = batch_at(List.filled_by(batch_size, at => F64(at)))
  wander(edit batch, above_zero, edit strides, edit rng, _ => -1.0)
  -strides.of_input(0).ln()
}

test "a batch that's a hundred times as large is tuned ten times as gently" {
  expect (shrinkage(10) / shrinkage(1000)).is_near(10.0, 1e-6)
}

test "the stride shrinks until a chain can move in a narrow region" {
  var rng = random.new(3), strides = Strides { common: 1.0, shares: [1.0] }
  var batch = List.filled(2000, Sample { scores: [1.0], severity: -1.0, family: 1 })
  batch[0] = Sample { scores: [0.0], severity: 0.0, family: 0 }
  bar = Bar { cut: -0.001, fails_at: 1.0 }
  wander(edit batch, bar, edit strides, edit rng, scores => -scores[0].abs())
  expect 0.0005 < strides.of_input(0) < 0.005
  expect Set.of(batch.map(sample => sample.severity.bits())).size > 500
}

test "a severity that's NaN is refused, with the values that caused it" {
  inputs = [Input.normal("x", 1.0, 2.0)]
  expect measure(inputs, [1.5], values => values[0].sqrt()) == 2.0
  _ = measure(inputs, [-1.0], values => values[0].sqrt()) catch e {
    expect e.values == [-1.0]
    return
  }

  expect false
}
