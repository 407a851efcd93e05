// Repeats estimates of pairs of ways that set each other off, with no warning.
import ./helpers/checks { check_count }
import ./helpers/problems { normals }
import ./helpers/seeds { Verdict, observe_runs }

fn check_pair(second_fails_at: F64, truth: F64) {
  verdicts = observe_runs(
    normals(2),
    x => [
      x[0] + if x[1] >= second_fails_at { 20.0 } else { 0.0 },
      x[1] + if x[0] >= 4.75 { 20.0 } else { 0.0 },
    ],
    [4.75, second_fails_at],
    run => Verdict(run, truth),
  )

  misleading = verdicts.count(run => run.misleads())
  check_count("a pair at 4.75 and {second_fails_at}, misleading", misleading, 0, 10)
}

fn main() {
  check_pair(4.75, 2.034e-6)
  check_pair(4.85, 1.634e-6)
}
