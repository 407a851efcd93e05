// Repeats estimates of a design whose twelve ways each overlap their neighbors, and set off none.
import ./known_answers { around_circle, normals }
import ./seeds { check_reached }

fn main() {
  check_reached(
    "twelve around a circle",
    normals(2),
    x => around_circle(x, 12),
    List.filled(12, 4.0),
    2.819e-4,
  )
}
