type Family = Size where it <= 3

test "kinship is the share of pairs that are related" (families: List<Family>) {
  kinships = running_kinship(families.map(family => Size(family)))
  expect kinships.size == families.size
  for at, kinship in kinships {
    first = families[..=at]
    related = first.sum(a => first.count(b => a == b))
    expect kinship.is_near(F64(related) / F64(first.size * first.size), 1e-12)
  }
}

test "unrelated samples have the binomial error" {
  odds = with_uncertainty(0.1, 1.0 / 1000.0, 10_000)
  expect odds.relative_error.is_near(F64(0.9 / 1000.0).sqrt(), 1e-4)
  expect odds.low.is_near(0.0942, 3e-4) and odds.high.is_near(0.1060, 3e-4)
}

test "a batch that all fails doesn't make failure certain" {
  odds = with_uncertainty(1.0, 1.0 / 100.0, 100)
  expect odds.low.is_near(0.9638, 1e-4) and odds.high == 1.0
}

test "one family says nothing about the error" {
  odds = with_uncertainty(1e-6, 1.0, 1000)
  expect odds == Odds { probability: 1e-6, relative_error: F64.infinity(), low: 0.0, high: 1.0 }
}

test "the interval holds the estimate, and widens as families die out" {
  probability = each(1.0, 1e-6, 1e-310)
  var last = with_uncertainty(probability, 0.001, 1000)
  for thousandths in 2..=1000 {
    odds = with_uncertainty(probability, F64(thousandths) / 1000.0, 1000)
    expect 0.0 <= odds.low <= last.low <= probability <= last.high <= odds.high <= 1.0
    last = odds
  }
}

// The figures were worked out separately, from a table of Student's t and a lognormal's variance.
test "few families give the wider interval of Student's t" {
  (families, relative_error, factor) =
    each((4.0, 0.5762, 5.516), (6.0, 0.4459, 2.999), (11.0, 0.3145, 1.990), (101.0, 0.0948, 1.211))
  odds = with_uncertainty(1e-6, 1.0 / families, 1000)
  expect odds.relative_error.is_near(relative_error, 1e-4)
  expect (odds.high / 1e-6).is_near(factor, 0.003 * factor)
  expect (1e-6 / odds.low).is_near(factor, 0.003 * factor)
}

// In a plain random batch the count is binomial, so this adds up exact chances and draws nothing.
test "an interval from a handful of samples misses the truth at most one time in twenty" {
  truth = F64(each(1..=30)) / 10_000.0
  var chance_of_count = (1.0 - truth).powi(1000), chance_of_miss = 0.0
  for count in 1..=1000 {
    chance_of_count *= F64(1001 - count) / F64(count) * truth / (1.0 - truth)
    odds = with_uncertainty(F64(count) / 1000.0, 1.0 / F64(count), 1000)
    if not (odds.low <= truth <= odds.high) { chance_of_miss += chance_of_count }
  }

  expect chance_of_miss <= 0.05
}

test "odds are shown with their interval" {
  odds = Odds { probability: 1.25e-6, relative_error: 0.1, low: 9.5e-7, high: 1.6e-6 }
  expect "{odds}" == "1.25e-6 (95% interval 9.50e-7 to 1.60e-6)"
}

test "the series for Student's t agrees with a table" {
  expect student_t(3.0).is_near(3.182, 0.005) and student_t(30.0).is_near(2.042, 0.001)
}

test scientific {
  1.254e-6 => "1.25e-6"
  9.996e-7 => "1.00e-6"
  0.1      => "1.00e-1"
  1.0      => "1.00e0"
  0.0      => "0"
  5e-324   => "5.00e-324"
}

type Weight = Int where 1 <= it <= 5

test "weighted kinship is that of a batch with each sample repeated by its weight" (
  first: (Family, Weight),
  rest: List<(Family, Weight)>,
) {
  samples = [first] + rest
  repeated = samples.flat_map(((family, weight)) => List.filled(weight, Size(family)))
  kinship = weighted_kinship(samples.map(((family, weight)) => (Size(family), F64(weight) / 7.0)))
  expect kinship.is_near(running_kinship(repeated)[repeated.size - 1], 1e-12)
}

test "four equal estimates add up to one with half the relative error, however small they are" {
  size = each(1e-3, 1e-300)
  one = Odds { probability: size, relative_error: 0.8, low: size / 4.0, high: size * 4.0 }
  four = sum(sum(sum(one, one), one), one)
  expect (four.probability / size).is_near(4.0, 1e-12) and four.relative_error.is_near(0.4, 1e-12)
  expect (four.low / size).is_near(2.0, 1e-12) and (four.high / size).is_near(10.0, 1e-12)
}

test "a small, rough estimate can raise a sum's top, but can't take away the rest" {
  firm = Odds { probability: 1e-6, relative_error: 0.1, low: 0.8e-6, high: 1.25e-6 }
  rough = Odds { probability: 1e-7, relative_error: 2.0, low: each(0.0, 1e-12), high: 3e-6 }
  for total in [sum(firm, rough), sum(rough, firm)] {
    expect total.low == firm.low + rough.low
    expect 4e-6 < total.high < 4.25e-6
  }
}

test "estimates whose intervals only just part may differ by chance" {
  lower = with_uncertainty(1e-6, 1.0 / 60.0, 10_000)
  higher = with_uncertainty(1.75e-6, 1.0 / 60.0, 10_000)
  expect higher.low > lower.high and not surely_exceeds(higher, lower, 0.005)
  expect surely_exceeds(with_uncertainty(2e-6, 1.0 / 60.0, 10_000), lower, 0.005)
}

test "one stray case only counts if it's too much of a fluke" {
  stray = with_uncertainty(1e-6, 1.0, 10_000)
  expect not surely_exceeds(stray, with_uncertainty(1e-8, 1.0 / 60.0, 10_000), 0.005)
  expect surely_exceeds(stray, with_uncertainty(each(1e-9, 1e-310), 1.0 / 60.0, 10_000), 0.005)
}

test "nothing exceeds an interval that reaches 1" {
  past_one = Odds { probability: 1.2, relative_error: 0.01, low: 1.18, high: 1.22 }
  (probability, kinship) = each((1.0, 0.001), (0.99, 0.01), (1e-9, 1.0))
  expect not surely_exceeds(past_one, with_uncertainty(probability, kinship, 1000), 0.01)
}

test "a part of a batch has the odds of its own samples" {
  whole = with_uncertainty(1e-3, 0.01, 1000)
  expect part_of(whole, [10.0, 0.0, 30.0], 1000) == with_uncertainty(4e-5, 0.625, 1000)
  expect part_of(whole, [0.0, 0.0], 1000) is none
}
