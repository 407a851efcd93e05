// Checks joints of fewer and of more bolts that set each other off.
import ./helpers/bolts { check_joint }

fn main() {
  check_joint(2, factor: 3.0, cap: F64.infinity(), truth: 2.535e-8)
  check_joint(8, factor: 3.0, cap: F64.infinity(), truth: 1.014e-7)
}
