// Repeats estimates of designs whose failures can be counted in full, so they have to be reached.
import ./helpers/problems { joint, normals }
import ./helpers/several_ways { tally_design }

// The first way sets off the second, and its own climb finds all of those failures.
fn check_one_sets_off(problem: Str, severities: fn([F64]) -> List<F64>, fails_at: F64, truth: F64) {
  tally = tally_design(problem, normals(2), severities, [4.75, fails_at], truth)
  tally.check_at_least("reached and right", tally.right, 88)
}

fn main() {
  tally_design(
    "four bolts that shed no load",
    joint(4),
    x => x[1..].map(strength => x[0] / strength),
    List.filled(4, 1.0),
    5.07e-8,
  ).check_counted_in_full(most_misleading: 10)
  tally_design(
    "one way measured twice",
    normals(2),
    x => [x[0], (x[0] - 4.75) * (0.1 * x[1]).exp()],
    [4.75, 0.0],
    1.017e-6,
  ).check_counted_in_full()
  tally_design(
    "eight that share a load",
    normals(9),
    x => x[1..].map(own => x[0] + 0.4 * own),
    List.filled(8, 5.2),
    3.746e-6,
  ).check_counted_in_full()
  check_one_sets_off(
    "a likelier way is set off",
    x => [x[0], x[1] + if x[0] >= 4.75 { 20.0 } else { 0.0 }],
    4.5,
    4.415e-6,
  )
  check_one_sets_off(
    "a likelier way is set off, and overlaps by itself too",
    x => [x[0].abs(), 0.8 * x[0] + 0.6 * x[1] + if x[0] <= -4.75 { 20.0 } else { 0.0 }],
    4.3,
    1.03e-5,
  )
}
