// Repeats the estimate of a joint whose bolts take each other's load, and so set each other off.
import ./checks { check_count }
import ./problems { bolt_severities, joint }
import ./seeds { Verdict, observe_runs }

// A bolt's severity is multiplied by this factor if another has snapped, and stops at the cap.
pub fn check_joint(bolt_count: Size, factor: F64, cap: F64, truth: F64) {
  verdicts = observe_runs(
    joint(bolt_count),
    x => bolt_severities(x, factor).map(severity => min(severity, cap)),
    List.filled(bolt_count, 1.0),
    run => Verdict(run, truth),
  )

  problem = "{bolt_count} bolts, times {factor}, up to {cap}"
  check_count("{problem}, misleading", verdicts.count(run => run.misleads()), 0, 10)
}
