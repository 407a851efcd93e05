// Repeats the estimate of a joint whose bolts take each other's load, and so set each other off.
import ./known_answers { joint }
import ./seeds { Verdict, check_count, observe_runs }

// A bolt's severity is multiplied by this factor if another has snapped, and stops at the cap.
pub fn check_joint(bolt_count: Size, factor: F64, cap: F64, truth: F64) {
  verdicts = observe_runs(
    joint(bolt_count),
    x => {
      snapped = x[1..].count(strength => x[0] >= strength)
      x[1..].map(strength => {
        has_another_snapped = snapped > if x[0] >= strength { 1 } else { 0 }
        min(x[0] / strength * if has_another_snapped { factor } else { 1.0 }, cap)
      })
    },
    List.filled(bolt_count, 1.0),
    run => Verdict(run, truth),
  )

  problem = "{bolt_count} bolts, times {factor}, up to {cap}"
  check_count("{problem}, misleading", verdicts.count(run => run.misleads()), 0, 10)
}
