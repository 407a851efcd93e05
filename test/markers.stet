// Repeats estimates in which failure holds an input to a few unlikely ranges.
import random
import rare { Input, Marker, Options }
import ./seeds { check_count }

// Returns the markers of each run that's reached, of those with seeds 1 to 100.
fn markers_of_runs(
  inputs: [Input],
  severity: fn([F64]) -> F64,
  fails_at: F64,
  options: Options = Options {},
) -> List<List<Marker>> {
  var runs = List<List<Marker>>()
  for seed in 1..=100 {
    var rng = random.new(seed)
    if rare.estimate(inputs, severity, fails_at, edit rng, options) is :reached(report) {
      runs.push(report.markers())
    }
  }

  runs
}

fn gain(ratio: F64) -> F64 { 1.0 / (1.0 - ratio * ratio).hypot(0.002 * ratio) }

fn check_two_resonances() {
  inputs = [Input.normal("speed", 50.0, 5.0), Input.normal("paint", 0.0, 1.0)]
  runs = markers_of_runs(inputs, x => max(gain(x[0] / 45.0), gain(x[0] / 55.0)), 499.9)
  right = runs.count(marks => {
    marks[0].name == "speed" and marks[0].strength >= 2.0 and marks[1].strength < 1.0
  })

  check_count("two resonances, right", right, 100, 100)
}

fn check_two_rare_modes() {
  inputs = [
    Input.discrete("mode", [(1.0, 0.16), (2.0, 0.001), (3.0, 0.678), (4.0, 0.001), (5.0, 0.16)]),
    Input.normal("a", 0.0, 1.0),
    Input.normal("b", 0.0, 1.0),
  ]

  runs =
    markers_of_runs(inputs, x => x[1] + if x[0] == 2.0 or x[0] == 4.0 { 10.0 } else { 0.0 }, 10.0)
  right = runs.count(marks => marks.map(mark => mark.index) == [0, 1, 2])
  check_count("two rare modes, right", right, 95, 100)
}

fn main() {
  check_two_resonances()
  check_two_rare_modes()
}
