// Repeats estimates of designs whose ways have known shares, and checks their typical cases too.
import rare { DesignCase }
import ./helpers/checks { check_count }
import ./helpers/problems { chance_above, normals }
import ./helpers/runs { seeds }
import ./helpers/several_ways { run_design }

// Each way is a damage state of one input, and the last is far the rarest.
fn check_damage_states(thresholds: [F64], last_share: F64) {
  runs = seeds(100).map(rng => {
    found = run_design(normals(1), x => List.filled(thresholds.size, x[0]), thresholds, rng: rng)
    shares = found.report().ways[thresholds.size - 1].shares
    is_close = shares is some(last) and 1.0 / 1.5 <= last.share / last_share <= 1.5
    (found.outcome is :reached(_), is_close)
  })

  check_count("states at {thresholds}, reached", runs.count(run => run.0), 98, 100)
  check_count("states at {thresholds}, close", runs.count(run => run.1), 90, 100)
}

// Each way is an input of its own. Returns this many typical cases from each of 100 runs.
fn cases_of_runs(thresholds: [F64], count: Size) -> List<DesignCase> {
  seeds(100).flat_map(rng => {
    run_design(normals(thresholds.size), x => copy x, thresholds, rng: rng)
      .report()
      .typical_cases(count)
  })
}

fn check_few_cases() {
  middle = cases_of_runs([4.75, 5.05, 4.75], 1)
  check_count("a tenth in the middle", middle.count(case => case.failed[1]), 2, 20)
  first = cases_of_runs([5.05, 4.75, 4.75], 1)
  check_count("a tenth listed first", first.count(case => case.failed[0]), 2, 20)
  five = cases_of_runs([3.0, 3.2, 2.78, 3.2, 3.0], 2)
  check_count("the likeliest of five", five.count(case => case.failed[2]), 60, 100)
  check_count("the rarest of five", five.count(case => case.failed[1]), 8, 35)
}

fn main() {
  check_few_cases()
  check_damage_states([2.0, 5.5], 8.35e-7)
  check_damage_states([1.0, 1.5, 2.0, 5.5], 1.197e-7)

  // A likelier way's last batch has a stray case of this one in some runs.
  check_damage_states([2.0, 4.75], chance_above(4.75) / chance_above(2.0))
}
