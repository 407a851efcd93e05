// Repeats estimates of designs whose ways have known shares.
import ./known_answers { chance_above, normals }
import ./seeds { check_count, observe_runs }

// Each way is a damage state of one input, and the last is far the rarest.
fn check_damage_states(thresholds: [F64], last_share: F64) {
  runs = observe_runs(normals(1), x => List.filled(thresholds.size, x[0]), thresholds, run => {
    shares = run.design.ways[thresholds.size - 1].shares
    (run.is_reached, shares is some(found) and 1.0 / 1.5 <= found.share / last_share <= 1.5)
  })

  check_count("states at {thresholds}, reached", runs.count(run => run.0), 98, 100)
  check_count("states at {thresholds}, close", runs.count(run => run.1), 90, 100)
}

fn main() {
  check_damage_states([2.0, 5.5], 8.35e-7)
  check_damage_states([1.0, 1.5, 2.0, 5.5], 1.197e-7)

  // A likelier way's last batch has a stray case of this one in some runs.
  check_damage_states([2.0, 4.75], chance_above(4.75) / chance_above(2.0))
}
