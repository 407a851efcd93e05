// Counts how repeated runs stand to the true chance of failing, and checks those counts.
import rare { Odds, Shares }
import ./checks { check, check_count }
import ./runs { DesignRun, Run }

// Every run is counted, so one that isn't reached is neither close nor right.
pub data Tally {
  problem: Text,
  runs: Int = 0,
  calls: Int = 0,
  reached: Int = 0,
  unsure: Int = 0,
  too_rare: Int = 0,
  // These were reached, and within a factor of 2 of the truth.
  close: Int = 0,
  // These were reached, and their intervals hold the truth. The other reached runs mislead.
  right: Int = 0,
  // These have odds whose interval holds the truth, as a design may have without being reached.
  covered: Int = 0,
  // These have an overall interval that lies wholly below a settled way's.
  below_a_way: Int = 0,
  // There's an item for each run that gave odds of failure.
  estimates: List<Odds> = [],
  // There's a row for each run of a design, with an item for each way.
  shares: List<List<Shares?>> = [],
}

pub fn Tally.add(edit self, found: Run, truth: F64) {
  @runs += 1
  @calls += found.calls
  match found.outcome {
    :reached(report) => @add_estimate(report.odds(), truth, is_reached: true)
    :unsure(_) => @unsure += 1
    :too_rare(_) => @too_rare += 1
    :stalled(_) | :out_of_calls(_) => {}
  }
}

pub fn Tally.add_design(edit self, found: DesignRun, truth: F64) {
  design = found.report()
  @runs += 1
  @calls += found.calls
  @shares.push(design.ways.map(way => way.shares))
  if found.outcome is :unsure(_) { @unsure += 1 }
  if found.outcome is :too_rare(_) { @too_rare += 1 }

  overall = design.odds else return
  @add_estimate(overall, truth, is_reached: found.outcome is :reached(_))
  if design.ways.any(way => way.outcome is :reached(own) and overall.high < own.odds().low) {
    @below_a_way += 1
  }
}

fn Tally.add_estimate(edit self, odds: Odds, truth: F64, is_reached: Bool) {
  holds_truth = odds.low <= truth <= odds.high
  @estimates.push(odds)
  if holds_truth { @covered += 1 }
  if not is_reached { return }

  @reached += 1
  if holds_truth { @right += 1 }
  if 0.5 <= odds.probability / truth <= 2.0 { @close += 1 }
}

pub fn Tally.check_at_least(self, what: Str, count: Int, least: Int) {
  check_count("{@problem}, {what}", count, least, @runs)
}

pub fn Tally.check_at_most(self, what: Str, count: Int, most: Int) {
  check_count("{@problem}, {what}", count, 0, most)
}

pub fn Tally.check_misleading(self, most: Int) {
  @check_at_most("misleading", @reached - @right, most)
}

pub fn Tally.check_none_below_a_way(self) { @check_at_most("below a way", @below_a_way, 0) }

// A design whose failures can be counted in full has to be reached, and seldom mislead.
pub fn Tally.check_counted_in_full(self, most_misleading: Int = 12) {
  @check_at_least("reached", @reached, 97)
  @check_misleading(most_misleading)
}

pub fn Tally.check_mean_calls(self, below: Int) {
  check("{@problem}: too many calls", @calls < below * @runs)
}
