// Answers questions about a finished climb.

import ./batches { Sample }
import ./inputs { Input }
import ./levels { Ladder, Level }
import ./odds { Odds }

// Describes the last level that a climb reached. That level is failure itself only if the outcome
// is `:reached`.
pub type Report { inputs: List<Input>, ladder: Ladder, last_batch: List<Sample> }
  claim every sample in @last_batch { sample.severity >= @ladder.top().threshold }

internal fn Report.new(
  take inputs: List<Input>,
  take ladder: Ladder,
  take last_batch: List<Sample>,
) -> Report {
  proved require every sample in last_batch { sample.severity >= ladder.top().threshold }

  Report { inputs, ladder, last_batch }
}

// The chance of meeting the last level's threshold.
pub fn Report.odds(self) -> Odds {
  claim identical(result.probability, @last_level().probability)

  @last_level().odds()
}

// The first level is the plain random batch, and each later one is worse.
pub fn Report.levels(self) -> [Level] { @ladder.levels }

pub fn Report.last_level(self) -> read Level { @ladder.top() }
