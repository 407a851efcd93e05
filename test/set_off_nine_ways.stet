// Repeats estimates of a design in which one failure sets off nine others, with no warning.
import ./helpers/problems { chance_above, normals }
import ./helpers/several_ways { tally_design }

// The first way is a, and nine more are each b, but fail whenever the first does.
fn check_nine_set_off(fails_at: F64) {
  tally = tally_design(
    "nine at {fails_at}",
    normals(2),
    x => [x[0]] + List.filled(9, x[1] + if x[0] >= 4.75 { 20.0 } else { 0.0 }),
    [4.75] + List.filled(9, fails_at),
    chance_above(4.75) + chance_above(fails_at),
  )

  tally.check_misleading(most: 10)
  tally.check_none_below_a_way()
}

fn main() {
  check_nine_set_off(5.0)
  check_nine_set_off(4.9)
}
