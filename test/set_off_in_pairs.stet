// Repeats estimates of pairs of ways that set each other off, with no warning.
import ./helpers/problems { normals }
import ./helpers/several_ways { tally_design }

fn check_pair(second_fails_at: F64, truth: F64) {
  tally_design(
    "a pair at 4.75 and {second_fails_at}",
    normals(2),
    x => [
      x[0] + if x[1] >= second_fails_at { 20.0 } else { 0.0 },
      x[1] + if x[0] >= 4.75 { 20.0 } else { 0.0 },
    ],
    [4.75, second_fails_at],
    truth,
  ).check_misleading(most: 10)
}

fn main() {
  check_pair(4.75, 2.034e-6)
  check_pair(4.85, 1.634e-6)
}
