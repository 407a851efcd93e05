// Repeats estimates of designs whose climbs miss nothing, and so disagree only by chance.
import rare { Options }
import ./helpers/checks { check_count }
import ./helpers/problems { normals }
import ./helpers/runs { seeds }
import ./helpers/several_ways { run_design }

fn count_false_alarms(
  problem: Str,
  input_count: Size,
  severities: fn([F64]) -> List<F64>,
  thresholds: [F64],
  batch_size: Int,
) {
  alarms = seeds(1000).count(rng => {
    found = run_design(normals(input_count), severities, thresholds, Options { batch_size }, rng)
    found.witnesses().any(witness => witness is not none)
  })

  check_count("{problem}, in batches of {batch_size}", alarms, 0, 10)
}

fn check_false_alarms(batch_size: Int) {
  count_false_alarms("two the same", 1, x => [x[0], x[0]], [4.0, 4.0], batch_size)
  count_false_alarms(
    "eight the same",
    1,
    x => List.filled(8, x[0]),
    List.filled(8, 3.0),
    batch_size,
  )
  count_false_alarms("common ones", 2, x => [x[0], x[1], x[0]], [0.0, -1.0, -9.0], batch_size)

  // The likeliest way's last batch has a stray case of the others in some runs.
  count_false_alarms("stray cases", 1, x => List.filled(4, x[0]), [1.0, 4.0, 4.5, 4.9], batch_size)

  // These climbs come at their overlaps from different sides.
  count_false_alarms("neighbors", 2, x => [x[0], 0.866 * x[0] + 0.5 * x[1]], [4.0, 4.0], batch_size)
  count_false_alarms(
    "measured twice",
    2,
    x => [x[0], (x[0] - 4.75) * (0.1 * x[1]).exp()],
    [4.75, 0.0],
    batch_size,
  )

  // Each way has a small second route to failure, which its climb sometimes loses.
  count_false_alarms(
    "small routes",
    2,
    x => [max(x[0], x[1] - 0.6), max(x[0] - 0.6, x[1])],
    [4.0, 4.0],
    batch_size,
  )
}

fn main() {
  check_false_alarms(100)
  check_false_alarms(1000)
}
