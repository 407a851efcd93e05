// Runs an estimate and counts its calls, for one seed or for many.
import random { Rng }
import rare { DesignOutcome, DesignReport, Input, Odds, Options, Outcome, Report, Shares, Way }

// These settings are for tests that don't need the accuracy of a full batch.
pub const small = Options { batch_size: 1000 }
pub const quick = Options { batch_size: 1000, give_up_below: 1e-12 }

pub data Run { outcome: Outcome, calls: Int }

pub data DesignRun { outcome: DesignOutcome, calls: Int }

pub fn run(
  inputs: [Input],
  severity: fn([F64]) -> F64,
  fails_at: F64,
  options: Options = Options {},
  rng: Rng = random.new(1),
) -> Run {
  var stream = copy rng, calls = 0
  outcome = rare.estimate(inputs, x => {
    calls += 1
    severity(x)
  }, fails_at, edit stream, options)

  Run { outcome, calls }
}

pub fn run_design(
  inputs: [Input],
  severities: fn([F64]) -> List<F64>,
  thresholds: [F64],
  options: Options = Options {},
  rng: Rng = random.new(1),
) -> DesignRun {
  var stream = copy rng, calls = 0
  outcome = rare.estimate_ways(
    inputs,
    x => {
      calls += 1
      severities(x)
    },
    ways_at(thresholds),
    edit stream,
    options,
  )

  DesignRun { outcome, calls }
}

// The ways are named after their positions.
pub fn ways_at(thresholds: [F64]) -> List<Way> {
  List.filled_by(thresholds.size, at => Way { name: "way {at}", fails_at: thresholds[at] })
}

// Returns the random numbers for this many runs, from seed 1 up.
pub fn seeds(count: Size) -> List<Rng> { List.filled_by(count, at => random.new(at + 1)) }

pub fn Run.report(self) -> read Report {
  match @outcome {
    :reached(report)
      | :stalled(report)
      | :too_rare(report)
      | :unsure(report)
      | :out_of_calls(some(report)) => report
    :out_of_calls(none) => panic("there's no level")
  }
}

pub fn Run.is_about_failures(self, fails_at: F64) -> Bool {
  @outcome is :reached(_)
    or (@outcome is :unsure(report) and report.last_level().threshold == fails_at)
}

pub fn DesignRun.report(self) -> read DesignReport {
  match @outcome {
    :reached(report) | :too_rare(report) | :stalled(report) | :unsure(report) => report
  }
}

pub fn DesignRun.odds(self) -> Odds { @report().odds else panic("no way is settled") }

pub fn DesignRun.shares(self, index: Size) -> Shares {
  @report().ways[index].shares else panic("the way is open")
}

// Returns an item for each way, which is the way that contradicts it.
pub fn DesignRun.witnesses(self) -> List<Size?> { @report().ways.map(way => way.contradicted_by) }
