// Repeats estimates of designs in which one failure sets off others, with no warning.
import rare { Input, Options }
import ./helpers/problems { chance_above, normals }
import ./helpers/several_ways { tally_design }

// Tries ways that fail by themselves far more often than they're set off, about as often, and far
// less. The way that sets them off is at this index.
fn check_any_set_off(way_count: Size, cause: Size) {
  for fails_at in [4.2, 4.5, 4.75, 5.5] {
    tally = tally_design(
      "way {cause} of {way_count} sets off those at {fails_at}",
      normals(2),
      x => List.filled_by(way_count, at => {
        if at == cause { x[0] } else if x[0] >= 4.75 { 20.0 } else { x[1] }
      }),
      List.filled_by(way_count, at => if at == cause { 4.75 } else { fails_at }),
      chance_above(4.75) + chance_above(fails_at),
      Options { batch_size: 4000 },
      run_count: 50,
    )

    tally.check_misleading(most: 7)
    tally.check_none_below_a_way()
  }
}

// The beam softens as the bolt nears its limit, so its climb finds that in only some runs.
fn check_softening_beam() {
  tally_design(
    "a softening beam",
    [Input.normal("strength", 100.0, 10.0), Input.normal("load", 40.0, 4.0)],
    x => [-x[0], x[1] / (5000.0 / (1.0 + ((55.0 - x[0]) / 2.0).exp()))],
    [-52.5, 0.0128],
    5.69e-6,
  ).check_misleading(most: 5)
}

fn main() {
  check_softening_beam()
  check_any_set_off(6, cause: 0)
  check_any_set_off(6, cause: 5)
  check_any_set_off(2, cause: 1)
}
