// Repeats estimates of designs that can fail in several ways, whose true answers are known.
import random
import rare { DesignOutcome, DesignReport, Input, Options, Shares, Way }
import ./helpers/checks { check }
import ./helpers/problems { beam, beam_severities, normals }

// What the runs with seeds 1 to 100 gave.
type Tally {
  problem: Text,
  reached: Int = 0,
  unsure: Int = 0,
  // These were reached, and within a factor of 2 of the truth.
  close: Int = 0,
  covered: Int = 0,
  calls: Int = 0,
  probabilities: List<F64> = [],
  tops: List<F64> = [],
  // Each way has a list, with an item for each run that settled it.
  shares: List<List<Shares>>,
}

fn report_of(take outcome: DesignOutcome) -> DesignReport {
  match take outcome {
    :reached(report) | :too_rare(report) | :stalled(report) | :unsure(report) => report
  }
}

fn run_hundred(
  problem: Str,
  inputs: [Input],
  severities: fn([F64]) -> List<F64>,
  thresholds: [F64],
  truth: F64,
  options: Options = Options {},
) -> Tally {
  ways = thresholds.map(fails_at => Way { name: "way", fails_at })
  var tally = Tally { problem, shares: List.filled(ways.size, []) }
  for seed in 1..=100 {
    var rng = random.new(seed)
    outcome = rare.estimate_ways(inputs, x => {
      tally.calls += 1
      severities(x)
    }, ways, edit rng, options)

    tally.add(outcome, truth)
  }

  Console.print(
    "{problem}: {tally.close} runs are close, {tally.unsure} are unsure, {tally.covered} intervals are right, and a run takes {tally.calls / 100} calls"
  )
  tally.check("too few intervals hold the truth", tally.covered >= 85)
  tally
}

fn Tally.add(edit self, take outcome: DesignOutcome, truth: F64) {
  is_reached = outcome is :reached(_)
  if is_reached { @reached += 1 }
  if outcome is :unsure(_) { @unsure += 1 }
  report = report_of(outcome)
  odds = report.odds else return
  if is_reached and 0.5 <= odds.probability / truth <= 2.0 { @close += 1 }
  if odds.low <= truth <= odds.high { @covered += 1 }
  @probabilities.push(odds.probability)
  @tops.push(odds.high)
  for at, way in report.ways {
    if way.shares is some(shares) { @shares[at].push(shares) }
  }
}

fn Tally.check(self, complaint: Str, is_right: Bool) { check("{@problem}: {complaint}", is_right) }

fn median(numbers: [F64]) -> F64 { numbers.sorted_by(number => number)[numbers.size / 2] }

// Takes each way's true share and sole share.
fn Tally.check_good(self, expected: [(F64, F64)]) {
  @check("too few runs are close", @close >= 95)
  for at, (share, sole_share) in expected {
    @check("a share is off", median(@shares[at].map(found => found.share)).is_near(share, 0.02))
    @check(
      "a sole share is off",
      median(@shares[at].map(found => found.sole_share)).is_near(sole_share, 0.02),
    )
  }
}

fn main() {
  units = run_hundred("unlike units", normals(2), x => [x[0], 100.0 * x[1]], [5.0, 450.0], 3.684e-6)
  units.check_good([(0.078, 0.078), (0.922, 0.922)])
  units.check("too many calls", units.calls < 100 * 170_000)

  run_hundred("a beam", beam(), beam_severities, [0.0, 0.02], 1.351e-6)
    .check_good([(0.494, 0.303), (0.697, 0.506)])
  run_hundred(
    "five the same",
    normals(1),
    x => List.filled(5, x[0]),
    List.filled(5, 4.75),
    1.017e-6,
  ).check_good(List.filled(5, (1.0, 0.0)))
  run_hundred("one within another", normals(1), x => [x[0], x[0]], [5.0, 4.5], 3.398e-6)
    .check_good([(0.084, 0.0), (1.0, 0.916)])

  impatient = Options { give_up_below: 1e-12 }
  run_hundred("one too rare", normals(2), x => [x[0], x[1]], [4.75, 50.0], 1.017e-6, impatient)
    .check_good([(1.0, 1.0)])

  band = run_hundred(
    "a band between two inputs",
    normals(4),
    x => [x[0], min(1.0 - 1000.0 * (x[1] - x[2]).abs(), x[3] - 3.0)],
    [4.75, 0.0],
    1.779e-6,
    impatient,
  )

  band.check("too few runs are unsure", band.unsure >= 90)

  certain = run_hundred("either sign", normals(1), x => [x[0], -x[0]], [0.0, 0.0], 1.0)
  certain.check("a run isn't reached", certain.reached == 100)
  certain.check("a probability is off", certain.probabilities.all(found => 0.96 <= found <= 1.0))
  certain.check("an interval passes 1", certain.tops.all(top => top <= 1.0))
}
