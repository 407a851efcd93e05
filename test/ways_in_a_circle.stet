// Repeats estimates of a design whose twelve ways each overlap their neighbors, and set off none.
import ./helpers/problems { around_circle, normals }
import ./helpers/several_ways { tally_design }

fn main() {
  tally_design(
    "twelve around a circle",
    normals(2),
    x => around_circle(x, 12),
    List.filled(12, 4.0),
    2.819e-4,
  ).check_counted_in_full()
}
