// Answers questions about a finished climb.

import ./batches { Sample, Severity }
import ./inputs { Input }
import ./levels { Ladder, Level }
import ./markers { Marker }
import ./models { Failure, Way, WayIsNan, WrongSeverityCount }
import ./odds { Odds }
import ./spacing { evenly_spaced }

// Describes the last level that a climb reached. That level is failure itself only if its threshold
// is the failure threshold, as it always is after `:reached`.
pub type Report { inputs: List<Input>, ladder: Ladder, last_batch: List<Sample> }
  claim batches.has_score_count(@last_batch, @inputs.size)
  claim @ladder.is_topped_by(@last_batch)
  claim every sample in @last_batch { sample.severity >= @ladder.top().threshold }

// The odds are those of this severity or a worse one.
pub data TailPoint { severity: F64, odds: Odds }

// There's one value for each input, as the severity function was given them.
pub data Case { values: List<F64>, severity: F64 }

internal fn Report.new(
  take inputs: List<Input>,
  take ladder: Ladder,
  take last_batch: List<Sample>,
) -> Report {
  proved require batches.has_score_count(last_batch, inputs.size)
  proved require ladder.is_topped_by(last_batch)

  Report { inputs, ladder, last_batch }
}

// The cases that it shows come from these inputs, and their severities from this function.
internal spec fn Report.comes_from<E>(
  self,
  inputs: [Input],
  severity_at: fn([F64]) -> Severity fails E,
) -> Bool {
  identical(@inputs, inputs) and batches.is_measured(@last_batch, severity_at)
}

// Each sample behind its cases has the severity that this function gives for its values.
internal spec fn Report.is_measured_by<E>(self, severity: fn([F64]) -> F64 fails E) -> Bool {
  every sample in @last_batch {
    batches.gives_at(severity, @inputs, sample.scores, sample.severity)
  }
}

// The same, for one of the severities that a function gives.
internal spec fn Report.is_measured_by_way<E>(
  self,
  severities: fn([F64]) -> List<F64> fails E,
  index: Int,
) -> Bool {
  opaque
  every sample in @last_batch {
    models.gives_at(severities, @inputs, sample.scores, index, sample.severity)
  }
}

// The chance of meeting the last level's threshold.
pub fn Report.odds(self) -> Odds {
  claim identical(result.probability, @last_level().probability)

  @last_level().odds()
}

// The chance of this severity or a worse one. It's none if no sample was that bad, which doesn't
// mean that the chance is 0.
pub fn Report.odds_of(self, severity: F64) -> Odds? {
  claim (result is not none) == @last_level().severities.any(seen => seen >= severity)

  @ladder.odds_of(severity)
}

pub proof fn worse_is_never_likelier(report: Report, mild: F64, severe: F64) {
  require mild <= severe

  claim if report.odds_of(severe) is some(rarer) {
    report.odds_of(mild) is some(likelier) and rarer.probability <= likelier.probability
  }

  levels.odds_never_rise(report.ladder, mild, severe)
}

// The last level's probability is the estimate.
pub proof fn odds_agree_with_each_level(report: Report, at: Int, severity: F64) {
  require 0 <= at < report.levels().size, severity == report.levels()[at].threshold

  claim report.odds_of(severity) is some(found)
    and found.probability == report.levels()[at].probability

  levels.odds_agree_with_level(report.ladder, at, severity)
}

// The whole tail, from the mildest severity that was seen to the worst.
pub fn Report.tail_curve(self) -> List<TailPoint> {
  claim not result.is_empty() and result[0].odds.probability == 1.0
  claim every point in result {
    @odds_of(point.severity) is some(odds) and identical(point.odds, odds)
  }

  claim every at in 1..result.size {
    result[at - 1].severity < result[at].severity
      and result[at - 1].odds.probability >= result[at].odds.probability
  }

  claim every level in @levels() {
    any point in result {
      point.severity == level.threshold and point.odds.probability == level.probability
    }
  }

  claim every severity in @last_level().severities {
    any point in result { point.severity == severity }
  }

  steps = @ladder.steps()
  curve = steps.map(severity => TailPoint { severity, odds: @odds_of(severity) else never })
  prove every at in 1..curve.size {
    curve[at - 1].odds.probability >= curve[at].odds.probability
  } by {
    worse_is_never_likelier(self, steps[at - 1], steps[at])
  }

  prove every at, level in @levels() {
    any point in curve {
      point.severity == level.threshold and point.odds.probability == level.probability
    }
  } by {
    spec place = steps.find_where(step => step == level.threshold) else 0
    odds_agree_with_each_level(self, at, steps[place])
  }

  proof odds_agree_with_each_level(self, 0, steps[0])
  curve
}

// Returns this many cases from the last level, or all of them if it has fewer. They're evenly
// spaced by rank, from mild to severe, so a single one is the median case. A case may appear more
// than once.
pub fn Report.typical_cases(self, count: Size) -> List<Case> {
  claim result.size == min(count, @last_level().severities.size)
  claim every case in result { case.severity >= @last_level().threshold }
  claim every case in result {
    any sample in @last_batch {
      identical(case.severity, sample.severity)
        and batches.values_at(@inputs, sample.scores) returns _
        and identical(case.values, batches.values_at(@inputs, sample.scores))
    }
  }

  // The chains take turns in the batch, so if ties stayed in its order, evenly spaced picks could
  // all land on one chain.
  ranked = @last_batch.sorted_by(sample => (sample.severity, sample.scores[..]))
  evenly_spaced(ranked.size, count).map(at => {
    sample = ranked[at]
    Case { values: batches.values_at(@inputs, sample.scores), severity: sample.severity }
  })
}

// Says how each input looks in the last level, starting with the one that's most unusual there.
pub fn Report.markers(self) -> List<Marker> { markers.strongest_first(@inputs, @last_batch) }

// The first level is the plain random batch, and each later one is worse.
pub fn Report.levels(self) -> [Level] {
  claim not result.is_empty() and result[0].probability == 1.0
  claim every at in 1..result.size { levels.follows(result[at - 1], result[at]) }
  claim identical(result[result.size - 1], @last_level())

  @ladder.levels
}

pub fn Report.last_level(self) -> read Level { @ladder.top() }

internal fn Report.last_samples(self) -> [Sample] { @last_batch }

// Runs the last batch again, to see which ways each case fails in. The report has to be about
// failures of the way at this index.
internal fn Report.failures<E>(
  self,
  ways: [Way],
  index: Size,
  severities: fn([F64]) -> List<F64> fails E,
) -> List<Failure> fails WrongSeverityCount | WayIsNan | E {
  require index < ways.size
  proved require @last_level().threshold == ways[index].fails_at

  claim if succeeds { models.are_failures_of(result, ways, index) }
  claim if succeeds { result.size == @last_samples().size }
  claim if succeeds and @is_measured_by_way(severities, index) {
    models.are_real(result, severities)
  }

  claim models.case_of.calls.size <= @last_level().severities.size except [severities]
  claim if succeeds { models.case_of.calls.size == @last_level().severities.size } except [
    severities,
  ]

  var failures = List<Failure>()
  for sample in @last_batch {
    case = models.case_of(@inputs, ways, index, sample, severities)
    failures.push(Failure { case, family: sample.family })
  }

  failures
}
