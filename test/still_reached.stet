// Repeats estimates of designs whose failures can be counted in full, so they have to be reached.
import ./helpers/checks { check_count }
import ./helpers/problems { joint, normals }
import ./helpers/seeds { Verdict, check_reached, observe_runs }

// The first way sets off the second, and its own climb finds all of those failures.
fn check_one_sets_off(problem: Str, severities: fn([F64]) -> List<F64>, fails_at: F64, truth: F64) {
  verdicts = observe_runs(normals(2), severities, [4.75, fails_at], run => Verdict(run, truth))
  right = verdicts.count(run => run.is_reached and run.holds_truth)
  check_count("{problem}, reached and right", right, 88, 100)
}

fn main() {
  check_reached(
    "four bolts that shed no load",
    joint(4),
    x => x[1..].map(strength => x[0] / strength),
    List.filled(4, 1.0),
    5.07e-8,
    most_misleading: 10,
  )
  check_reached(
    "one way measured twice",
    normals(2),
    x => [x[0], (x[0] - 4.75) * (0.1 * x[1]).exp()],
    [4.75, 0.0],
    1.017e-6,
  )
  check_reached(
    "eight that share a load",
    normals(9),
    x => x[1..].map(own => x[0] + 0.4 * own),
    List.filled(8, 5.2),
    3.746e-6,
  )
  check_one_sets_off(
    "a likelier way is set off",
    x => [x[0], x[1] + if x[0] >= 4.75 { 20.0 } else { 0.0 }],
    4.5,
    4.415e-6,
  )
  check_one_sets_off(
    "a likelier way is set off, and overlaps by itself too",
    x => [x[0].abs(), 0.8 * x[0] + 0.6 * x[1] + if x[0] <= -4.75 { 20.0 } else { 0.0 }],
    4.3,
    1.03e-5,
  )
}
