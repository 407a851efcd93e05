// Repeats the estimate of a design over many seeds, for scripts that count how the runs turn out.
import random
import rare { DesignReport, Input, Options, Way }
import ./checks { check_count }

pub data Run { is_reached: Bool, design: DesignReport }

// Returns what `observe` makes of each run, from seed 1 up.
pub fn observe_runs<T: Owned>(
  inputs: [Input],
  severities: fn([F64]) -> List<F64>,
  thresholds: [F64],
  observe: fn(Run) -> T,
  options: Options = Options {},
  run_count: Size = 100,
) -> List<T> {
  ways = thresholds.map(fails_at => Way { name: "way", fails_at })
  var observed = List<T>()
  for seed in 1..=run_count {
    var rng = random.new(seed)
    run = match take rare.estimate_ways(inputs, severities, ways, edit rng, options) {
      :reached(design) => Run { is_reached: true, design }
      :too_rare(design) | :stalled(design) | :unsure(design) => Run { is_reached: false, design }
    }

    observed.push(observe(run))
  }

  observed
}

// How a run stands to the design's true chance of failing.
pub data Verdict {
  is_reached: Bool,
  holds_truth: Bool,
  // The overall interval lies wholly below a settled way's.
  is_below_a_way: Bool,
}

pub fn Verdict.new(run: Run, truth: F64) -> Verdict {
  odds = run.design.odds
  Verdict {
    is_reached: run.is_reached,
    holds_truth: odds is some(overall) and overall.low <= truth <= overall.high,
    is_below_a_way: odds is some(overall)
      and run.design.ways.any(
        way => way.outcome is :reached(own) and overall.high < own.odds().low
      ),
  }
}

pub fn Verdict.misleads(self) -> Bool { @is_reached and not @holds_truth }

pub fn check_reached(
  problem: Str,
  inputs: [Input],
  severities: fn([F64]) -> List<F64>,
  thresholds: [F64],
  truth: F64,
  most_misleading: Int = 12,
) {
  verdicts = observe_runs(inputs, severities, thresholds, run => Verdict(run, truth))
  check_count("{problem}, reached", verdicts.count(run => run.is_reached), 97, 100)
  check_count("{problem}, misleading", verdicts.count(run => run.misleads()), 0, most_misleading)
}
