// Repeats estimates of designs that can fail in several ways, whose true answers are known.
import rare { Input, Options }
import ./helpers/checks { check }
import ./helpers/problems { beam, beam_severities, normals }
import ./helpers/several_ways { tally_design }
import ./helpers/tallies { Tally }

// Whatever their outcomes, most of a hundred runs' intervals have to hold the truth.
fn tally_covered(
  problem: Str,
  inputs: [Input],
  severities: fn([F64]) -> List<F64>,
  thresholds: [F64],
  truth: F64,
  options: Options = Options {},
) -> Tally {
  tally = tally_design(problem, inputs, severities, thresholds, truth, options)
  tally.check_at_least("covered", tally.covered, 85)
  tally
}

fn median(numbers: [F64]) -> F64 { numbers.sorted_by(number => number)[numbers.size / 2] }

// Takes each way's true share and sole share.
fn check_close(tally: Tally, expected: [(F64, F64)]) {
  tally.check_at_least("close", tally.close, 95)
  for at, (share, sole_share) in expected {
    found = tally.shares.filter_map(row => row[at])
    check(
      "{tally.problem}: a share is off",
      median(found.map(each => each.share)).is_near(share, 0.02),
    )
    check(
      "{tally.problem}: a sole share is off",
      median(found.map(each => each.sole_share)).is_near(sole_share, 0.02),
    )
  }
}

fn main() {
  units =
    tally_covered("unlike units", normals(2), x => [x[0], 100.0 * x[1]], [5.0, 450.0], 3.684e-6)
  check_close(units, [(0.078, 0.078), (0.922, 0.922)])
  units.check_mean_calls(below: 170_000)

  loaded = tally_covered("a beam", beam(), beam_severities, [0.0, 0.02], 1.351e-6)
  check_close(loaded, [(0.494, 0.303), (0.697, 0.506)])

  same = tally_covered(
    "five the same",
    normals(1),
    x => List.filled(5, x[0]),
    List.filled(5, 4.75),
    1.017e-6,
  )
  check_close(same, List.filled(5, (1.0, 0.0)))

  nested = tally_covered("one within another", normals(1), x => [x[0], x[0]], [5.0, 4.5], 3.398e-6)
  check_close(nested, [(0.084, 0.0), (1.0, 0.916)])

  impatient = Options { give_up_below: 1e-12 }
  lone =
    tally_covered("one too rare", normals(2), x => [x[0], x[1]], [4.75, 50.0], 1.017e-6, impatient)
  check_close(lone, [(1.0, 1.0)])

  band = tally_covered(
    "a band between two inputs",
    normals(4),
    x => [x[0], min(1.0 - 1000.0 * (x[1] - x[2]).abs(), x[3] - 3.0)],
    [4.75, 0.0],
    1.779e-6,
    impatient,
  )

  band.check_at_least("unsure", band.unsure, 90)

  certain = tally_covered("either sign", normals(1), x => [x[0], -x[0]], [0.0, 0.0], 1.0)
  certain.check_at_least("reached", certain.reached, 100)
  check(
    "either sign: a probability is off",
    certain.estimates.all(odds => 0.96 <= odds.probability <= 1.0),
  )
  check("either sign: an interval passes 1", certain.estimates.all(odds => odds.high <= 1.0))
}
