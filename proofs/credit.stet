// Shows that rounding can't make a way's credit more than its own estimate.

part of credits

proof fn sums_keep_order(a: F64, a_limit: F64, b: F64, b_limit: F64) {
  require 0.0 <= a <= a_limit, 0.0 <= b <= b_limit

  claim 0.0 <= a + b <= a_limit + b_limit

  prove a + b <= a_limit + b
}

proof fn fractions_shrink(probability: F64, total: F64, count: F64) {
  require 0.0 <= probability <= 1.0, 0.0 <= total <= count, 1.0 <= count <= 1e20

  claim 0.0 <= probability * (total / count) <= probability
}
