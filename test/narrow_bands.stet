// Checks problems in which failure holds an input to a narrow band.
import random
import rare { Input, Options }
import ./helpers/one_way { run, tally_runs }
import ./helpers/problems { chance_above, normals }
import ./helpers/runs { seeds }
import ./helpers/tallies { Tally }

fn check_accuracy(tally: Tally) {
  tally.check_at_least("close", tally.close, (95 * tally.runs).ceil_div(100))
  tally.check_at_least("right", tally.right, (85 * tally.runs).ceil_div(100))
}

fn check_hundred(
  problem: Str,
  inputs: [Input],
  severity: fn([F64]) -> F64,
  fails_at: F64,
  truth: F64,
) {
  tally = tally_runs(problem, inputs, severity, fails_at, truth)
  check_accuracy(tally)
  tally.check_mean_calls(below: 80_000)
}

// This is 0 or more just when the value is in the band.
fn nearness(value: F64, center: F64, half_width: F64) -> F64 {
  1.0 - (value - center).abs() / half_width
}

// Each run has its own number of inputs, and its own choice of which are in a band or a tail. A
// band is anywhere within four deviations, and from a fifth to a five-millionth of one wide.
fn check_drawn(problem: Str, band_count: Size) {
  var rng = random.new(2027), tally = Tally { problem }
  for run_rng in seeds(200) {
    var order = List.filled_by(rng.between(band_count + 1, 12), at => at)
    rng.shuffle(edit order)
    tail = 1.0 + 3.0 * rng.float()
    var truth = chance_above(tail), bands = List<(Int, F64, F64)>()
    for at in order[1..=band_count] {
      center = 8.0 * rng.float() - 4.0
      half_width = F64(10).pow(-1.0 - 6.0 * rng.float())
      truth *= chance_above(center - half_width) - chance_above(center + half_width)
      bands.push((at, center, half_width))
    }

    found = run(normals(order.size), x => {
      var severity = x[order[0]] - tail
      for (at, center, half_width) in bands {
        severity = min(severity, nearness(x[at], center, half_width))
      }

      severity
    }, 0.0, rng: run_rng)

    tally.add(found, truth)
  }

  check_accuracy(tally)
}

fn band_and_tail(x: [F64]) -> F64 { min(1.0 - 1000.0 * x[0].abs(), x[1] - 3.0) }

fn resonance(values: [F64]) -> F64 {
  [ratio, load] = values else panic("there are two inputs")
  load / (1.0 - ratio * ratio).hypot(0.01 * ratio)
}

fn main() {
  check_drawn("any band and a tail", 1)
  check_drawn("any two bands and a tail", 2)
  check_hundred("a band and a tail", normals(2), band_and_tail, 0.0, 1.077e-6)

  options = Options { give_up_below: 1e-12 }
  impatient = tally_runs("a band and a tail", normals(2), band_and_tail, 0.0, 1.077e-6, options)
  impatient.check_at_most("too rare", impatient.too_rare, 0)

  check_hundred(
    "a band and a tail among ten inputs",
    normals(10),
    x => min(1.0 - 1000.0 * (x[7] - 1.0).abs(), x[2] - 3.0),
    0.0,
    6.533e-7,
  )

  shaken = [Input.normal("ratio", 0.8, 0.1), Input.lognormal("load", 0.0, 0.3)]
  check_hundred("resonance", shaken, resonance, 280.0, 5.996e-7)

  // Neither input is narrow here. Treating one as narrow would freeze the other way to fail.
  check_hundred(
    "either of two bands",
    normals(2),
    x => max(nearness(x[0], 0.0, 1e-6), nearness(x[1], 1.0, 1e-6)),
    0.0,
    1.2818e-6,
  )
}
