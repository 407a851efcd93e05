// Repeats estimates in which failure holds an input to a few unlikely ranges.
import rare { Input, Marker }
import ./helpers/checks { check_count }
import ./helpers/one_way { run }
import ./helpers/problems { normals }
import ./helpers/runs { seeds }

// Returns the markers of each run that's reached or unsure, of those with seeds 1 to 100.
fn markers_of_runs(
  inputs: [Input],
  severity: fn([F64]) -> F64,
  fails_at: F64,
) -> List<List<Marker>> {
  seeds(100).filter_map(rng => {
    outcome = run(inputs, severity, fails_at, rng: rng).outcome
    if outcome is :reached(report) | :unsure(report) { report.markers() } else { none }
  })
}

fn gain(ratio: F64) -> F64 { 1.0 / (1.0 - ratio * ratio).hypot(0.002 * ratio) }

fn check_two_resonances() {
  inputs = [Input.normal("speed", 50.0, 5.0), Input.normal("paint", 0.0, 1.0)]
  runs = markers_of_runs(inputs, x => max(gain(x[0] / 45.0), gain(x[0] / 55.0)), 499.9)
  right = runs.count(marks => {
    marks[0].name == "speed" and marks[0].strength >= 2.0 and marks[1].strength < 1.0
  })

  check_count("two resonances, right", right, 100, 100)
}

fn check_two_rare_modes() {
  inputs = [
    Input.discrete("mode", [(1.0, 0.16), (2.0, 0.001), (3.0, 0.678), (4.0, 0.001), (5.0, 0.16)]),
    Input.normal("a", 0.0, 1.0),
    Input.normal("b", 0.0, 1.0),
  ]

  runs =
    markers_of_runs(inputs, x => x[1] + if x[0] == 2.0 or x[0] == 4.0 { 10.0 } else { 0.0 }, 10.0)
  right = runs.count(marks => marks.map(mark => mark.index) == [0, 1, 2])
  check_count("two rare modes, right", right, 95, 100)
}

// Two bands slow the climb so much that only a few families are left, and most runs are unsure.
fn check_two_bands_and_a_tail() {
  runs =
    markers_of_runs(normals(6), x => min(1.0 - 100.0 * (x[4].abs() - 1.0).abs(), x[5] - 3.0), 0.0)
  right = runs.count(marks => marks[..2].all(mark => mark.index >= 4))
  check_count("two bands and a tail, right", right, 98, 100)
}

// A seventh of the failures are outside the bands. Only the first input is ignored.
fn check_mostly_in_bands() {
  runs = markers_of_runs(
    normals(3),
    x => if (x[2].abs() - 1.0).abs() < 0.01 { x[1] + 4.0 } else { x[1] },
    3.0,
  )

  right = runs.count(marks => marks[2].index == 0 and marks[1].strength >= 1.0)
  check_count("mostly in two bands, right", right, 100, 100)
}

fn main() {
  check_two_bands_and_a_tail()
  check_mostly_in_bands()
  check_two_resonances()
  check_two_rare_modes()
}
