// Checks joints of four bolts that set each other off, always or only sometimes.
import ./helpers/bolts { check_joint }

fn main() {
  no_cap = F64.infinity()
  check_joint(4, factor: 3.0, cap: no_cap, truth: 5.07e-8)
  check_joint(4, factor: 2.0, cap: no_cap, truth: 5.07e-8)
  check_joint(4, factor: 3.0, cap: 1.0, truth: 5.07e-8)

  // Here one bolt sets off a given other only about one time in ten.
  check_joint(4, factor: 1.8, cap: 1.0, truth: 5.07e-8)
}
