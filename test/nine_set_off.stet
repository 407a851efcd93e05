// Repeats estimates of a design in which one failure sets off nine others, with no warning.
import ./helpers/checks { check_count }
import ./helpers/problems { chance_above, normals }
import ./helpers/seeds { Verdict, observe_runs }

// The first way is a, and nine more are each b, but fail whenever the first does.
fn check_nine_set_off(fails_at: F64) {
  truth = chance_above(4.75) + chance_above(fails_at)
  verdicts = observe_runs(
    normals(2),
    x => [x[0]] + List.filled(9, x[1] + if x[0] >= 4.75 { 20.0 } else { 0.0 }),
    [4.75] + List.filled(9, fails_at),
    run => Verdict(run, truth),
  )

  check_count("nine at {fails_at}, misleading", verdicts.count(run => run.misleads()), 0, 10)
  check_count("nine at {fails_at}, below a way", verdicts.count(run => run.is_below_a_way), 0, 0)
}

fn main() {
  check_nine_set_off(5.0)
  check_nine_set_off(4.9)
}
