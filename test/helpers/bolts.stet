// Repeats the estimate of a joint whose bolts take each other's load, and so set each other off.
import ./problems { bolt_severities, joint }
import ./several_ways { tally_design }

// A bolt's severity is multiplied by this factor if another has snapped, and stops at the cap.
pub fn check_joint(bolt_count: Size, factor: F64, cap: F64, truth: F64) {
  tally_design(
    "{bolt_count} bolts, times {factor}, up to {cap}",
    joint(bolt_count),
    x => bolt_severities(x, factor).map(severity => min(severity, cap)),
    List.filled(bolt_count, 1.0),
    truth,
  ).check_misleading(most: 10)
}
