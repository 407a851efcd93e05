// Inputs, severities and true chances that several tests and scripts use.
import math
import rare { Input }

pub fn normals(count: Size) -> List<Input> {
  List.filled_by(count, at => Input.normal("x{at}", 0.0, 1.0))
}

pub fn chance_above(score: F64) -> F64 { 0.5 * (score / F64(2).sqrt()).erfc() }

// Each way is the distance in one direction, and the directions are spread evenly around a circle.
pub fn around_circle(x: [F64], count: Size) -> List<F64> {
  List.filled_by(count, at => {
    angle = math.tau * F64(at) / F64(count)
    x[0] * angle.cos() + x[1] * angle.sin()
  })
}

// A load, and then the strength of each bolt.
pub fn joint(bolt_count: Size) -> List<Input> {
  [Input.normal("load", 40.0, 4.0)] + List.filled(bolt_count, Input.normal("strength", 100.0, 10.0))
}

// A bolt's severity is multiplied by this factor if another has snapped.
pub fn bolt_severities(x: [F64], factor: F64) -> List<F64> {
  snapped = x[1..].count(strength => x[0] >= strength)
  x[1..].map(strength => {
    has_another_snapped = snapped > if x[0] >= strength { 1 } else { 0 }
    x[0] / strength * if has_another_snapped { factor } else { 1.0 }
  })
}

// This is README.md's beam.
pub fn beam() -> List<Input> {
  [
    Input.gumbel("load", 40.0, 4.0),
    Input.normal("strength", 100.0, 5.0),
    Input.normal("stiffness", 5000.0, 300.0),
  ]
}

// The beam breaks if the first reaches 0, and sags if the second reaches 0.02.
pub fn beam_severities(x: [F64]) -> List<F64> { [x[0] - x[1], x[0] / x[2]] }

// The bolt snaps with a chance of 1.017e-6, and leaves the beam this stiff. A sound beam has a
// stiffness of 5,000, and sags with a chance of 1e-9.
pub fn bolted_beam(x: [F64], stiffness_if_snapped: F64) -> List<F64> {
  strength = 100.0 + 10.0 * x[0]
  load = 40.0 + 4.0 * x[1]
  [-strength, load / if strength <= 52.5 { stiffness_if_snapped } else { 5000.0 }]
}

// These are the thresholds of the bolted beam.
pub const snaps_and_sags: List<F64> = [-52.5, 0.0128]
