// Estimates the odds of rare failures by subset simulation.
//
// A rare event is a chain of likelier ones. Each level keeps the worst fraction of a batch and
// wanders from those cases to fill a worse batch, until a whole batch fails. The probability is the
// product of the fractions.

pub module

// A guard that isn't proved could crash a program that imports this.
must only panic explicitly

part designs, design_reports, proofs/ways

import random { Rng }
import ./batches
import ./budgets { Budget }
import ./contradictions
import ./credits { Concession, Settled }
import ./inputs as distributions
import ./levels { Ladder }
import ./markers
import ./models { Failure }
import ./odds
import ./overlaps { Survey }
import ./pools { WeightedCase }
import ./reports
import ./strides { Strides }

pub type Input = distributions.Input
pub type InvalidInput = distributions.InvalidInput
pub type Rank = distributions.Rank
pub type Severity = batches.Severity
pub type SeverityIsNan = batches.SeverityIsNan
pub type Level = levels.Level
pub type Odds = odds.Odds
pub type Report = reports.Report
pub type Case = reports.Case
pub type Marker = markers.Marker
pub type TailPoint = reports.TailPoint
pub type Way = models.Way
pub type NoWays = models.NoWays
pub type WrongSeverityCount = models.WrongSeverityCount
pub type WayIsNan = models.WayIsNan
pub type DesignCase = models.DesignCase
pub type Shares = pools.Shares

pub data Options {
  // The number of samples in each level. Four times as many halve the error.
  batch_size: Int = 10_000,
  // The share of each batch that's kept. It's rounded to a count of samples, which is at least 1.
  keep_fraction: F64 = 0.1,
  // The climb ends at a level that's less likely than this. The default is the limit of an F64.
  give_up_below: F64 = F64.smallest_normal(),
  // The most calls of your function that the whole estimate may make, or none for no limit.
  max_calls: Int? = none,
}

pub type Outcome =
  // The last level is failure, so the report gives the odds of failure.
  | reached(Report)
  // Severity stopped rising short of failure. There may be no worse case, or none was found.
  | stalled(Report)
  // The last level is short of failure, and is already less likely than `give_up_below`.
  | too_rare(Report)
  // It would be `reached` or `too_rare`, but the interval is too wide to go by, or another way of
  // the design contradicts it. The report is about failures just if its last level's threshold is
  // the failure threshold.
  | unsure(Report)
  // Going on would have passed `max_calls`, so a higher limit would take it further. The interval
  // may be of any width. There's a report unless earlier ways left too few calls for a first batch,
  // so `estimate` always gives one.
  | out_of_calls(Report?)

pub table InvalidSetting | rule: Str {
  fails_at               | "can't be NaN"
  batch_size             | "has to be from 2 to 2^56"
  keep_fraction          | "has to be above 0 and below 1"
  give_up_below          | "has to be from F64.smallest_normal() to 1"
  max_calls              | "can't be below batch_size"
}

InvalidSetting is Shown {
  fn text(self) -> Text { "{@name} {@rule}" }
}

// An estimate is unsure if the top of its interval is more than this many times the bottom.
const widest_ratio = 1000.0

// A design that surely fails less often than this is safe, however rough the estimate.
const negligible_chance = 1e-12

// Estimates the chance that the severity is fails_at or more.
//
// `severity` is given one value for each input, in their order, and should always return the same
// number for the same values. If it fails, so does the estimate, which is a way to cancel it.
pub fn estimate<E>(
  inputs: [Input],
  severity: fn([F64]) -> F64 fails E,
  fails_at: F64,
  edit rng: Rng,
  options: Options = Options {},
) -> Outcome fails InvalidSetting | SeverityIsNan | E {
  claim if succeeds { is_truthful(result, fails_at, options) }
  claim if succeeds { can_be_relied_on(result) }
  claim if succeeds {
    report_of(result) is some(report) and has_full_levels(report, options)
  }

  claim if succeeds {
    report_of(result) is some(report) and keeps_the_worst(report.levels(), fails_at, options)
  }

  claim if succeeds {
    report_of(result) is some(report) and report.is_measured_by(severity)
  }

  claim options.allows(batches.call.calls.size) except [severity]
  claim if succeeds and result is :out_of_calls(_) {
    not options.allows(batches.call.calls.size + options.batch_size)
  } except [severity]

  claim if succeeds and result is :out_of_calls(some(report)) {
    could_climb_on(report, fails_at, options)
  }

  goal = Severity.of(fails_at) else fail InvalidSetting.fails_at
  options.check()

  var budget = Budget { calls_left: options.max_calls }
  climb(inputs, goal, options, edit budget, edit rng, scores => {
    batches.measure(inputs, scores, severity)
  })
}

fn Options.check(self) fails InvalidSetting {
  claim if succeeds { 2 <= @batch_size <= 1 << 56 }
  claim if succeeds and @max_calls is some(limit) { limit >= @batch_size }

  if @batch_size < 2 or Size.of(@batch_size) is none { fail :batch_size }
  if not (0.0 < @keep_fraction < 1.0) { fail :keep_fraction }
  if not (F64.smallest_normal() <= @give_up_below <= 1.0) { fail :give_up_below }
  if @max_calls is some(limit) and limit < @batch_size { fail :max_calls }
}

fn Options.keep_count(self) -> Size {
  require 1 <= @batch_size <= 1 << 56

  claim 1 <= result <= @batch_size

  // It's the nearest whole number. The prover needs the extra 0.01, and the limit, for rounding.
  claim if 0.0 < @keep_fraction < 1.0 and @batch_size <= 1 << 40 {
    (F64(result) - max(@keep_fraction * F64(@batch_size), 1.0)).abs() <= 0.51
  }

  (@keep_fraction * F64(@batch_size)).round().to_int_clamped(1, @batch_size)
}

fn climb<E>(
  inputs: [Input],
  fails_at: Severity,
  options: Options,
  edit budget: Budget,
  edit rng: Rng,
  severity_at: fn([F64]) -> Severity fails E,
) -> Outcome fails E {
  require 1 <= options.batch_size <= 1 << 56

  claim if succeeds { is_truthful(result, fails_at, options) }
  claim if succeeds { can_be_relied_on(result) }
  claim if succeeds and report_of(result) is some(report) { has_full_levels(report, options) }
  claim if succeeds and report_of(result) is some(report) {
    keeps_the_worst(report.levels(), fails_at, options)
  }

  claim if succeeds and report_of(result) is some(report) { report.comes_from(inputs, severity_at) }
  claim if succeeds and result is :reached(report) {
    batches.has_score_count(report.last_samples(), inputs.size)
  }

  claim if succeeds {
    (result is :out_of_calls(none)) == not (old budget).allows(options.batch_size)
  }

  claim if succeeds and result is :out_of_calls(some(report)) {
    could_climb_on(report, fails_at, options)
  }

  claim if succeeds and result is :out_of_calls(_) { not budget.allows(options.batch_size) }
  claim (old budget).allows(batches.call.calls.size) except [severity_at]
  claim if succeeds { budget.is_left_of(old budget, batches.call.calls.size) } except [severity_at]

  if not budget.spend(options.batch_size) { return :out_of_calls(none) }
  var batch = batches.draw(inputs.size, options.batch_size, edit rng, severity_at)
  var ladder = Ladder(batch, fails_at), strides = Strides(inputs.size)
  while not ladder.has_reached_failure() {
    invariant batches.has_score_count(batch, inputs.size) and strides.shares.size == inputs.size
    invariant batches.is_measured(batch, severity_at)
    invariant identical(ladder.fails_at, fails_at)
    invariant batch.size == options.batch_size and ladder.levels[0].counted == batch.size
    invariant ladder.is_topped_by(batch)
    invariant keeps_the_worst(ladder.levels, fails_at, options)
    invariant budget.is_left_of(old budget, batches.call.calls.size)

    bar = ladder.next_bar(options.keep_count()) else return :stalled(Report(inputs, ladder, batch))
    if ladder.top().probability < options.give_up_below {
      return outcome_of_giving_up(Report(inputs, ladder, batch))
    }

    // This comes last, since a climb that stalls or gives up needs no more calls.
    if not budget.spend(batches.calls_to_wander(batch, bar)) {
      return :out_of_calls(Report(inputs, ladder, batch))
    }

    spec lower = ladder
    spec before = batch

    // The worst sample clears the bar, so there's one to wander from.
    proof levels.some_sample_clears(ladder, batch, bar, options.keep_count())
    batches.wander(edit batch, bar, edit strides, edit rng, severity_at)

    // The new batch is all above the top threshold, and has some of the old samples.
    proof levels.refill_is_higher(ladder, before, batch, bar, options.keep_count())
    ladder.add(batch)
    proof levels.seeds_are_counted(lower, ladder, before, batch, bar, options.keep_count())
  }

  report = Report(inputs, ladder, batch)
  if is_too_wide(report.odds()) { :unsure(report) } else { :reached(report) }
}

fn outcome_of_giving_up(take report: Report) -> Outcome {
  // Failure is rarer than every level, and the earlier ones have tighter intervals than the last.
  is_safe = report.levels().any(level => level.odds().high < negligible_chance)
  if is_too_wide(report.odds()) and not is_safe { :unsure(report) } else { :too_rare(report) }
}

fn is_too_wide(estimate: Odds) -> Bool {
  not (estimate.low > 0.0 and estimate.high <= widest_ratio * estimate.low)
}

// Says what each outcome promises about the last level.
spec fn is_truthful(outcome: Outcome, fails_at: F64, options: Options) -> Bool {
  match outcome {
    :reached(report) => report.last_level().threshold == fails_at
    :stalled(report) => report.last_level().threshold < fails_at
      and every severity in report.last_level().severities {
        severity == report.last_level().threshold
      }
    :too_rare(report) => has_given_up(report, fails_at, options)
    :unsure(report) => not has_tight_interval(report)
      and (report.last_level().threshold == fails_at
        or (has_given_up(report, fails_at, options) and not has_very_safe_level(report)))
    :out_of_calls(none) => true
    // A way that reaches failure can still lack the calls to run its last batch again.
    :out_of_calls(some(report)) => could_climb_on(report, fails_at, options)
      or (report.last_level().threshold == fails_at and has_tight_interval(report))
  }
}

// The climb hasn't reached failure or stalled, and isn't due to give up.
spec fn could_climb_on(report: Report, fails_at: F64, options: Options) -> Bool {
  report.last_level().threshold < fails_at
    and not (report.last_level().probability < options.give_up_below)
    and report.last_level().severities.any(severity => severity != report.last_level().threshold)
}

// A limit that's below 0 is refused with no call.
spec fn Options.allows(self, calls: Int) -> Bool {
  if @max_calls is some(limit) { calls <= max(limit, 0) }
}

spec fn has_given_up(report: Report, fails_at: F64, options: Options) -> Bool {
  report.last_level().threshold < fails_at
    and report.last_level().probability < options.give_up_below
    and report.last_level().severities.any(severity => severity != report.last_level().threshold)
}

// An outcome that could get a design signed off is backed by an interval that says something.
spec fn can_be_relied_on(outcome: Outcome) -> Bool {
  match outcome {
    :reached(report) => has_tight_interval(report)
    :too_rare(report) => has_tight_interval(report) or has_very_safe_level(report)
    :stalled(_) | :unsure(_) | :out_of_calls(_) => true
  }
}

spec fn has_tight_interval(report: Report) -> Bool {
  report.odds().low > 0.0 and report.odds().high <= 1000.0 * report.odds().low
}

spec fn has_very_safe_level(report: Report) -> Bool {
  any level in report.levels() { level.odds().high < 1e-12 }
}

spec fn report_of(outcome: Outcome) -> Report? {
  match outcome {
    :reached(report) | :stalled(report) | :too_rare(report) | :unsure(report) => report
    :out_of_calls(report) => report
  }
}

spec fn has_full_levels(report: Report, options: Options) -> Bool {
  every level in report.levels() { level.severities.size == options.batch_size }
}

spec fn keeps_the_worst(climbed: [Level], fails_at: F64, options: Options) -> Bool {
  1 <= options.batch_size <= 1 << 56 and every at in 1..climbed.size {
    levels.counts_the_kept(climbed[at - 1], climbed[at], options.keep_count(), fails_at)
  }
}
