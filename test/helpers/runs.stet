// What one run of an estimate gave, with how often it called the severity function.
import random { Rng }
import rare { DesignOutcome, DesignReport, Odds, Outcome, Report, Shares }

pub data Run { outcome: Outcome, calls: Int }

pub data DesignRun { outcome: DesignOutcome, calls: Int }

// Returns the random numbers for this many runs, from seed 1 up.
pub fn seeds(count: Size) -> List<Rng> { List.filled_by(count, at => random.new(at + 1)) }

pub fn Run.report(self) -> read Report {
  match @outcome {
    :reached(report)
      | :stalled(report)
      | :too_rare(report)
      | :unsure(report)
      | :out_of_calls(some(report)) => report
    :out_of_calls(none) => panic("there's no level")
  }
}

pub fn Run.is_about_failures(self, fails_at: F64) -> Bool {
  @outcome is :reached(_)
    or (@outcome is :unsure(report) and report.last_level().threshold == fails_at)
}

pub fn DesignRun.report(self) -> read DesignReport {
  match @outcome {
    :reached(report) | :too_rare(report) | :stalled(report) | :unsure(report) => report
  }
}

pub fn DesignRun.odds(self) -> Odds { @report().odds else panic("no way is settled") }

pub fn DesignRun.shares(self, index: Size) -> Shares {
  @report().ways[index].shares else panic("the way is open")
}

// Returns an item for each way, which is the way that contradicts it.
pub fn DesignRun.witnesses(self) -> List<Size?> { @report().ways.map(way => way.contradicted_by) }
