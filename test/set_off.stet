// Repeats estimates of designs in which one failure sets off others, with no warning.
import rare { Options }
import ./known_answers { chance_above, normals }
import ./seeds { Verdict, check_count, observe_runs }

// The first way is a, and nine more are each b, but fail whenever the first does.
fn check_nine_set_off(fails_at: F64) {
  truth = chance_above(4.75) + chance_above(fails_at)
  verdicts = observe_runs(
    normals(2),
    x => [x[0]] + List.filled(9, x[1] + if x[0] >= 4.75 { 20.0 } else { 0.0 }),
    [4.75] + List.filled(9, fails_at),
    run => Verdict(run, truth),
  )

  check_count("nine at {fails_at}, misleading", verdicts.count(run => run.misleads()), 0, 10)
  check_count("nine at {fails_at}, below a way", verdicts.count(run => run.is_below_a_way), 0, 0)
}

// Tries ways that fail by themselves far more often than they're set off, about as often, and far
// less. The way that sets them off is at this index.
fn check_any_set_off(way_count: Size, cause: Size) {
  for fails_at in [4.2, 4.5, 4.75, 5.5] {
    truth = chance_above(4.75) + chance_above(fails_at)
    verdicts = observe_runs(
      normals(2),
      x => List.filled_by(way_count, at => {
        if at == cause { x[0] } else if x[0] >= 4.75 { 20.0 } else { x[1] }
      }),
      List.filled_by(way_count, at => if at == cause { 4.75 } else { fails_at }),
      run => Verdict(run, truth),
      Options { batch_size: 4000 },
      run_count: 50,
    )

    problem = "way {cause} of {way_count} sets off those at {fails_at}"
    check_count("{problem}, misleading", verdicts.count(run => run.misleads()), 0, 7)
    check_count("{problem}, below a way", verdicts.count(run => run.is_below_a_way), 0, 0)
  }
}

// Their estimates differ only by chance, so going by the highest would overstate the odds.
fn check_twelve_the_same() {
  runs = observe_runs(normals(1), x => List.filled(12, x[0]), List.filled(12, 4.75), run => {
    shares = run.design.ways.filter_map(way => way.shares)
    (Verdict(run, 1.017e-6), shares.all(each => each.share == 1.0 and each.sole_share == 0.0))
  })

  check_count("twelve the same, reached", runs.count(run => run.0.is_reached), 98, 100)
  check_count("twelve the same, right", runs.count(run => run.0.holds_truth), 88, 100)
  check_count("twelve the same, below a way", runs.count(run => run.0.is_below_a_way), 0, 0)
  check_count("twelve the same, whole shares", runs.count(run => run.1), 100, 100)
}

fn main() {
  check_any_set_off(6, cause: 0)
  check_any_set_off(6, cause: 5)
  check_any_set_off(2, cause: 1)
  check_twelve_the_same()
  check_nine_set_off(5.0)
  check_nine_set_off(4.9)
}
