// Runs the largest and the longest climbs, which are too slow for an unoptimized test.
import math
import random
import rare { Input, Options, Outcome, Way }
import ./helpers/checks { Wrong, check }

// A standard normal number is above this once in a million.
const one_in_a_million = 4.753424

fn run(input: Input, count: Size, fails_at: F64, options: Options = Options {}) -> Outcome {
  var rng = random.new(1)
  severity_scale = F64(count).sqrt()
  rare.estimate(
    List.filled(count, input),
    x => math.sum(x) / severity_scale,
    fails_at,
    edit rng,
    options,
  )
}

// Each way has its own input, and fails once in a million.
fn is_near_for_ways(count: Size, options: Options, tolerance: F64) -> Bool {
  var rng = random.new(1)
  inputs = List.filled(count, Input.normal("x", 0.0, 1.0))
  ways = List.filled(count, Way { name: "way", fails_at: one_in_a_million })
  rare.estimate_ways(inputs, x => copy x, ways, edit rng, options) is :reached(report)
    and report.odds is some(odds)
    and (odds.probability / F64(count) / 1e-6).is_near(1.0, tolerance)
    and report.typical_cases(2_000_000).size == options.batch_size
}

fn main() {
  normal = Input.normal("x", 0.0, 1.0)
  check(
    "a thousand inputs",
    run(normal, 1000, one_in_a_million) is :reached(report)
      and report.odds().probability.is_near(1e-6, 0.5e-6)
      and report.markers().size == 1000,
  )

  check(
    "a million samples",
    run(normal, 2, one_in_a_million, Options { batch_size: 1_000_000 }) is :reached(report)
      and report.odds().probability.is_near(1e-6, 0.05e-6)
      and report.typical_cases(2_000_000).size == 1_000_000,
  )

  // An importer proves some of the claims again for its own function, so this one has effects.
  var rng = random.new(1), calls = 0
  counted = rare.estimate([normal], x => {
    calls += 1
    if calls == 1 { Console.print("The first value is {x[0]}.") }
    if calls > 70_000 { fail Wrong { problem: "too many calls" } }
    x[0]
  }, one_in_a_million, edit rng)

  check("a function that counts, prints and may fail", counted is :reached(_))

  check("fifty ways", is_near_for_ways(50, Options {}, 0.1))
  check(
    "a million samples of each way",
    is_near_for_ways(2, Options { batch_size: 1_000_000 }, 0.05),
  )

  hopeless = run(Input.exponential("x", 1.0), 1, 1e9)
  check(
    "a hopeless climb",
    hopeless is :too_rare(report)
      and report.tail_curve()
        .all(point => point.severity.is_finite() and point.odds.probability > 0.0),
  )

  bounded = run(Input.uniform("x", 0.0, 1.0), 4, 3.0)
  check(
    "bounded inputs",
    bounded is :stalled(report) and report.last_level().threshold.is_near(2.0, 1e-12),
  )
}
