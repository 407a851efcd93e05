// Checks problems in which failure holds an input to a narrow band.
import random
import rare { Input, Options }
import ./helpers/checks { check }
import ./helpers/problems { chance_above, normals }

// Counts how well some runs with the default settings did.
type Tally { runs: Int = 0, close: Int = 0, covered: Int = 0, calls: Int = 0 }

fn Tally.run(
  edit self,
  inputs: [Input],
  severity: fn([F64]) -> F64,
  fails_at: F64,
  truth: F64,
  seed: Int,
) {
  var rng = random.new(seed), calls = 0
  outcome = rare.estimate(inputs, x => {
    calls += 1
    severity(x)
  }, fails_at, edit rng)

  @runs += 1
  @calls += calls

  // Every run is counted, so one that's unsure counts against both shares.
  if outcome is :reached(report) {
    odds = report.odds()
    if 0.5 <= odds.probability / truth <= 2.0 { @close += 1 }
    if odds.low <= truth <= odds.high { @covered += 1 }
  }
}

fn Tally.judge(self, problem: Str) {
  Console.print("{problem}: of {@runs} runs, {@close} are close and {@covered} intervals are right")
  check(problem, 100 * @close >= 95 * @runs and 100 * @covered >= 85 * @runs)
}

fn check_hundred(
  problem: Str,
  inputs: [Input],
  severity: fn([F64]) -> F64,
  fails_at: F64,
  truth: F64,
) {
  var tally = Tally {}
  for seed in 1..=100 { tally.run(inputs, severity, fails_at, truth, seed) }
  tally.judge(problem)
  check("{problem}: too many calls", tally.calls < 80_000 * tally.runs)
}

// This is 0 or more just when the value is in the band.
fn nearness(value: F64, center: F64, half_width: F64) -> F64 {
  1.0 - (value - center).abs() / half_width
}

// Each run has its own number of inputs, and its own choice of which are in a band or a tail. A
// band is anywhere within four deviations, and from a fifth to a five-millionth of one wide.
fn check_drawn(problem: Str, band_count: Size) {
  var rng = random.new(2027), tally = Tally {}
  for seed in 1..=200 {
    var order = List.filled_by(rng.between(band_count + 1, 12), at => at)
    rng.shuffle(edit order)
    tail = 1.0 + 3.0 * rng.float()
    var truth = chance_above(tail), bands = List<(Int, F64, F64)>()
    for at in order[1..=band_count] {
      center = 8.0 * rng.float() - 4.0
      half_width = F64(10).pow(-1.0 - 6.0 * rng.float())
      truth *= chance_above(center - half_width) - chance_above(center + half_width)
      bands.push((at, center, half_width))
    }

    tally.run(normals(order.size), x => {
      var severity = x[order[0]] - tail
      for (at, center, half_width) in bands {
        severity = min(severity, nearness(x[at], center, half_width))
      }

      severity
    }, 0.0, truth, seed)
  }

  tally.judge(problem)
}

fn band_and_tail(x: [F64]) -> F64 { min(1.0 - 1000.0 * x[0].abs(), x[1] - 3.0) }

fn resonance(values: [F64]) -> F64 {
  [ratio, load] = values else panic("there are two inputs")
  load / (1.0 - ratio * ratio).hypot(0.01 * ratio)
}

fn main() {
  check_drawn("any band and a tail", 1)
  check_drawn("any two bands and a tail", 2)
  check_hundred("a band and a tail", normals(2), band_and_tail, 0.0, 1.077e-6)
  for seed in 1..=100 {
    var rng = random.new(seed)
    options = Options { give_up_below: 1e-12 }
    outcome = rare.estimate(normals(2), band_and_tail, 0.0, edit rng, options)
    check("a band and a tail: seed {seed} gave up", outcome is not :too_rare(_))
  }

  check_hundred(
    "a band and a tail among ten inputs",
    normals(10),
    x => min(1.0 - 1000.0 * (x[7] - 1.0).abs(), x[2] - 3.0),
    0.0,
    6.533e-7,
  )

  shaken = [Input.normal("ratio", 0.8, 0.1), Input.lognormal("load", 0.0, 0.3)]
  check_hundred("resonance", shaken, resonance, 280.0, 5.996e-7)

  // Neither input is narrow here. Treating one as narrow would freeze the other way to fail.
  check_hundred(
    "either of two bands",
    normals(2),
    x => max(nearness(x[0], 0.0, 1e-6), nearness(x[1], 1.0, 1e-6)),
    0.0,
    1.2818e-6,
  )
}
