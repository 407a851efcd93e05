// From tables of the normal distribution: the chances of a score above 1, and above 10.
const beyond_1 = 0.15865525393145707
const beyond_10 = 7.619853024160527e-24

fn is_close(actual: F64, expected: F64) -> Bool { actual.is_near(expected, 1e-9 * expected.abs()) }

test "each distribution gives the value of the score's rank" {
  expect Input.normal("x", 10.0, 2.0).value_at(-1.5) == 7.0
  expect is_close(Input.lognormal("x", 1.0, 0.5).value_at(2.0), 7.38905609893065)
  expect is_close(Input.uniform("x", 2.0, 6.0).value_at(-1.0), 2.0 + 4.0 * beyond_1)
  expect is_close(Input.uniform("x", 2.0, 6.0).value_at(1.0), 6.0 - 4.0 * beyond_1)
  expect is_close(Input.exponential("x", 3.0).value_at(1.0), -3.0 * beyond_1.ln())
  expect is_close(Input.weibull("x", 2.0, 3.0).value_at(1.0), 3.0 * (-beyond_1.ln()).sqrt())
  expect is_close(Input.gumbel("x", 5.0, 2.0).value_at(-1.0), 5.0 - 2.0 * (-beyond_1.ln()).ln())
}

test "both tails stay accurate where 1 minus the chance rounds to 1" {
  expect is_close(Input.exponential("x", 1.0).value_at(10.0), -beyond_10.ln())
  expect is_close(Input.exponential("x", 1.0).value_at(-10.0), beyond_10)
  expect is_close(Input.gumbel("x", 0.0, 1.0).value_at(10.0), -beyond_10.ln())
  expect is_close(Input.uniform("x", -1.0, 0.0).value_at(10.0), -beyond_10)
  expect is_close(Input.uniform("x", 0.0, 1.0).value_at(-10.0), beyond_10)
}

test "a discrete input gives each value its share, however small" {
  die = Input.discrete("x", [(3.0, 1.0), (1.0, 1.0), (9.0, 0.0), (2.0, 2.0)])

  // The quartiles are at scores of -0.6745 and 0.6745.
  scores = [-50.0, -0.68, -0.67, 0.67, 0.68, 50.0]
  expect scores.map(score => die.value_at(score)) == [1.0, 1.0, 2.0, 2.0, 3.0, 3.0]

  freak = Input.discrete("x", [(-1.0, beyond_10), (0.0, 1.0), (1.0, beyond_10)])
  expect [-10.1, -9.9, 9.9, 10.1].map(score => freak.value_at(score)) == [-1.0, 0.0, 0.0, 1.0]
  expect Input.discrete("x", [(7.0, 0.1)]).value_at(each(-50.0, 0.0, 50.0)) == 7.0
}

test "a value with no weight is never given, even where a tail's chance rounds to 0" {
  input = Input.discrete("x", [(-1.0, 0.0), (0.0, 1.0), (1.0, 0.0), (2.0, 1.0), (3.0, 0.0)])
  expect [-50.0, -1e-9, 1e-9, 50.0].map(score => input.value_at(score)) == [0.0, 0.0, 2.0, 2.0]
}

fn pareto(rank: Rank, shape: F64) -> F64 { rank.above.pow(-1.0 / shape) }

test "a custom input is given the score's rank" {
  expect is_close(Input.custom("x", pareto(_, 2.0)).value_at(10.0), 1.0 / beyond_10.sqrt())
}

test "a higher score never gives a lower value" {
  input = each(
    Input.lognormal("x", 0.0, 1.0),
    Input.uniform("x", -0.1, 0.3),
    Input.weibull("x", 0.5, 2.0),
    Input.gumbel("x", 0.0, 1.0),
  )

  values = List.filled_by(801, at => input.value_at(F64(at - 400) / 10.0))
  for at in 1..values.size { expect values[at - 1] <= values[at] }
}

test "a parameter that describes no distribution is refused" {
  bad = each(0.0, -1.0, F64.nan(), F64.infinity())
  expect Input.normal("x", 0.0, bad) fails InvalidInput { .. }
  expect Input.lognormal("x", 0.0, bad) fails InvalidInput { .. }
  expect Input.uniform("x", 0.0, bad) fails InvalidInput { .. }
  expect Input.exponential("x", bad) fails InvalidInput { .. }
  expect Input.weibull("x", bad, 1.0) fails InvalidInput { .. }
  expect Input.weibull("x", 1.0, bad) fails InvalidInput { .. }
  expect Input.gumbel("x", 0.0, bad) fails InvalidInput { .. }
  expect Input.discrete("x", [(1.0, bad)]) fails InvalidInput { .. }
}

test "a position that isn't finite is refused" {
  bad = each(F64.nan(), F64.infinity(), -F64.infinity())
  expect Input.normal("x", bad, 1.0) fails InvalidInput { name: "x", needs: "a finite mean" }
  expect Input.lognormal("x", bad, 1.0) fails InvalidInput { .. }
  expect Input.uniform("x", bad, 1.0) fails InvalidInput { .. }
  expect Input.gumbel("x", bad, 1.0) fails InvalidInput { .. }
  expect Input.discrete("x", [(bad, 1.0)]) fails InvalidInput { .. }
}

test "a discrete input needs some weight, and none that's negative" {
  expect Input.discrete("x", []) fails InvalidInput { .. }
  expect Input.discrete("x", [(0.0, 2.0), (1.0, -1.0)]) fails InvalidInput { .. }
}

test "a refusal says which input needs what" {
  var message = ""
  _ = Input.normal("load", 40.0, 0.0) catch e { message = "{e}" }
  expect message == `the input "load" needs a finite, positive deviation`
}
