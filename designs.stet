// Estimates the odds that a design fails in any of several ways.
//
// Each way gets a climb of its own. Severities of different ways are never compared, so their units
// don't matter. design_reports.stet then puts the climbs together.

part of rare

// It's the first of these that fits.
pub type DesignOutcome =
  // Some way is settled, none is contradicted, the open ones hardly matter, and the overall
  // interval is narrow enough.
  | reached(DesignReport)
  // Every way is too rare.
  | too_rare(DesignReport)
  // Some way stalled.
  | stalled(DesignReport)
  | unsure(DesignReport)

// One way's own outcome, and its last batch if that's `reached`.
internal data Climb { outcome: Outcome, failures: List<Failure> }

// The open ways hardly matter if the overall probability is at least this many times their
// ceilings.
const least_margin_over_ceilings = 10.0

// Estimates the chance that any way's severity meets that way's threshold.
//
// `severities` is given one value for each input, and returns one severity for each way, both in
// their order. It should always return the same numbers for the same values. If it fails, so does
// the estimate. The options apply to each way separately, apart from `max_calls`, which the ways
// use up in their order.
pub fn estimate_ways<E>(
  inputs: [Input],
  severities: fn([F64]) -> List<F64> fails E,
  ways: [Way],
  edit rng: Rng,
  options: Options = Options {},
) -> DesignOutcome fails NoWays | InvalidSetting | WrongSeverityCount | WayIsNan | E {
  claim if succeeds { is_first_that_fits(result) }
  claim if succeeds { design_report_of(result).is_about(ways, options) }
  claim if succeeds and result is :reached(report) {
    every way in report.ways { way.contradicted_by is none }
  }

  claim options.allows(calls_made()) except [severities]
  claim if succeeds and design_report_of(result).ways.any(way => way.outcome is :out_of_calls(_)) {
    not options.allows(calls_made() + options.batch_size)
  } except [severities]

  if ways.is_empty() { fail NoWays {} }
  if ways.any(way => way.fails_at.is_nan()) { fail InvalidSetting.fails_at }
  options.check()

  var budget = Budget { calls_left: options.max_calls }
  climbs = climb_each(inputs, ways, options, edit budget, edit rng, severities)

  // Drawing from a copy leaves the caller's stream just where the climbs did.
  var spare = copy rng
  outcome_of_design(DesignReport(inputs.size, ways, climbs, options, pick_offset: spare.float()))
}

// An importer proves these two functions' claims again, and may not manage one about its own
// function, so those are in proved.stet. Run slow/importer.sh after a change.
fn climb_each<E>(
  inputs: [Input],
  ways: [Way],
  options: Options,
  edit budget: Budget,
  edit rng: Rng,
  severities: fn([F64]) -> List<F64> fails E,
) -> List<Climb> fails WrongSeverityCount | WayIsNan | E {
  require ways.all(way => not way.fails_at.is_nan()), 1 <= options.batch_size <= 1 << 56

  claim if succeeds { result.size == ways.size }
  claim if succeeds {
    every at, one in result { one.is_of_way(ways, at, options) }
  }

  claim if succeeds {
    every one in result { one.has_last_batch(inputs.size, ways.size) }
  }

  claim (old budget).allows(calls_made()) except [severities]
  claim if succeeds { budget.is_left_of(old budget, calls_made()) } except [severities]
  claim if succeeds and result.any(one => one.outcome is :out_of_calls(_)) {
    not budget.allows(options.batch_size)
  }

  var climbs = List<Climb>()
  for index in 0..ways.size {
    invariant climbs.size == index and every at, one in climbs { one.is_of_way(ways, at, options) }
    invariant every one in climbs { one.has_last_batch(inputs.size, ways.size) }
    invariant budget.is_left_of(old budget, calls_made())
    invariant if climbs.any(one => one.outcome is :out_of_calls(_)) {
      not budget.allows(options.batch_size)
    }

    climbs.push(climb_way(inputs, ways, index, options, edit budget, edit rng, severities))
  }

  climbs
}

internal fn climb_way<E>(
  inputs: [Input],
  ways: [Way],
  index: Size,
  options: Options,
  edit budget: Budget,
  edit rng: Rng,
  severities: fn([F64]) -> List<F64> fails E,
) -> Climb fails WrongSeverityCount | WayIsNan | E {
  require index < ways.size and not ways[index].fails_at.is_nan()
  require 1 <= options.batch_size <= 1 << 56

  claim if succeeds { result.is_of_way(ways, index, options) }
  claim if succeeds { result.has_last_batch(inputs.size, ways.size) }
  claim if succeeds {
    (result.outcome is :out_of_calls(none)) == not (old budget).allows(options.batch_size)
  }

  claim if succeeds and result.outcome is :out_of_calls(_) { not budget.allows(options.batch_size) }
  claim (old budget).allows(calls_made()) except [severities]
  claim if succeeds { budget.is_left_of(old budget, calls_made()) } except [severities]

  outcome = climb(inputs, ways[index].fails_at, options, edit budget, edit rng, scores => {
    models.measure(inputs, ways, index, scores, severities)
  })

  :reached(report) = outcome else return Climb { outcome, failures: [] }

  // Its overlaps can't be counted unless its last batch is run again, so until then it's open.
  if not budget.spend(options.batch_size) {
    return Climb { outcome: :out_of_calls(report), failures: [] }
  }

  failures = report.failures(ways, index, severities)
  Climb { outcome, failures }
}

fn outcome_of_design(take report: DesignReport) -> DesignOutcome {
  claim is_first_that_fits(result) and identical(design_report_of(result), old report)

  if report.odds is some(overall)
      and report.ways.all(way => way.contradicted_by is none)
      and report.total_ceiling <= overall.probability / least_margin_over_ceilings
      and not is_too_wide(overall) {
    :reached(report)
  } else if report.ways.all(way => way.outcome is :too_rare(_)) {
    :too_rare(report)
  } else if report.ways.any(way => way.outcome is :stalled(_)) {
    :stalled(report)
  } else {
    :unsure(report)
  }
}

// The caller's function is run for each sample of a climb, and for each case that's run again.
spec fn calls_made() -> Int { batches.call.calls.size + models.case_of.calls.size }

spec fn is_first_that_fits(outcome: DesignOutcome) -> Bool {
  opaque
  report = design_report_of(outcome)
  is_reached = report.odds is some(overall)
    and (every way in report.ways { way.contradicted_by is none })
    and report.total_ceiling <= overall.probability / 10.0
    and overall.low > 0.0
    and overall.high <= 1000.0 * overall.low
  is_too_rare = every way in report.ways { way.outcome is :too_rare(_) }
  has_stalled = any way in report.ways { way.outcome is :stalled(_) }
  match outcome {
    :reached(_) => is_reached
    :too_rare(_) => not is_reached and is_too_rare
    :stalled(_) => not is_reached and not is_too_rare and has_stalled
    :unsure(_) => not is_reached and not is_too_rare and not has_stalled
  }
}

spec fn design_report_of(outcome: DesignOutcome) -> DesignReport {
  match outcome {
    :reached(report) | :too_rare(report) | :stalled(report) | :unsure(report) => report
  }
}

internal spec fn Climb.is_of_way(self, ways: [Way], index: Int, options: Options) -> Bool {
  opaque
  0 <= index < ways.size
    and is_climb_to(@outcome, ways[index].fails_at, options)
    and (@outcome is not :reached(_) or models.are_failures_of(@failures, ways, index))
}

spec fn is_climb_to(outcome: Outcome, fails_at: F64, options: Options) -> Bool {
  opaque
  is_truthful(outcome, fails_at, options)
    and can_be_relied_on(outcome)
    and if report_of(outcome) is some(report) {
      has_full_levels(report, options) and keeps_the_worst(report.levels(), fails_at, options)
    }
}

spec fn Climb.has_last_batch(self, input_count: Int, way_count: Int) -> Bool {
  opaque
  if @outcome is :reached(report) {
    overlaps.is_last_batch(report.last_samples(), @failures, input_count, way_count)
  }
}
