// Repeats estimates of designs in which one failure sets off others, with no warning.
import rare { Input, Options }
import ./helpers/checks { check_count }
import ./helpers/problems { chance_above, normals }
import ./helpers/seeds { Verdict, observe_runs }

// Tries ways that fail by themselves far more often than they're set off, about as often, and far
// less. The way that sets them off is at this index.
fn check_any_set_off(way_count: Size, cause: Size) {
  for fails_at in [4.2, 4.5, 4.75, 5.5] {
    truth = chance_above(4.75) + chance_above(fails_at)
    verdicts = observe_runs(
      normals(2),
      x => List.filled_by(way_count, at => {
        if at == cause { x[0] } else if x[0] >= 4.75 { 20.0 } else { x[1] }
      }),
      List.filled_by(way_count, at => if at == cause { 4.75 } else { fails_at }),
      run => Verdict(run, truth),
      Options { batch_size: 4000 },
      run_count: 50,
    )

    problem = "way {cause} of {way_count} sets off those at {fails_at}"
    check_count("{problem}, misleading", verdicts.count(run => run.misleads()), 0, 7)
    check_count("{problem}, below a way", verdicts.count(run => run.is_below_a_way), 0, 0)
  }
}

// The beam softens as the bolt nears its limit, so its climb finds that in only some runs.
fn check_softening_beam() {
  verdicts = observe_runs(
    [Input.normal("strength", 100.0, 10.0), Input.normal("load", 40.0, 4.0)],
    x => [-x[0], x[1] / (5000.0 / (1.0 + ((55.0 - x[0]) / 2.0).exp()))],
    [-52.5, 0.0128],
    run => Verdict(run, 5.69e-6),
  )

  check_count("a softening beam, misleading", verdicts.count(run => run.misleads()), 0, 5)
}

fn main() {
  check_softening_beam()
  check_any_set_off(6, cause: 0)
  check_any_set_off(6, cause: 5)
  check_any_set_off(2, cause: 1)
}
