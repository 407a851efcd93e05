// Repeats estimates of a design whose twelve ways each overlap their neighbors, and set off none.
import ./helpers/problems { around_circle, normals }
import ./helpers/seeds { check_reached }

fn main() {
  check_reached(
    "twelve around a circle",
    normals(2),
    x => around_circle(x, 12),
    List.filled(12, 4.0),
    2.819e-4,
  )
}
