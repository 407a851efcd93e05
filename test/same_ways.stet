// Repeats estimates of a design whose twelve ways are all the same.
import ./helpers/checks { check_count }
import ./helpers/problems { normals }
import ./helpers/seeds { Verdict, observe_runs }

// Their estimates differ only by chance, so going by the highest would overstate the odds.
fn main() {
  runs = observe_runs(normals(1), x => List.filled(12, x[0]), List.filled(12, 4.75), run => {
    shares = run.design.ways.filter_map(way => way.shares)
    (Verdict(run, 1.017e-6), shares.all(each => each.share == 1.0 and each.sole_share == 0.0))
  })

  check_count("twelve the same, reached", runs.count(run => run.0.is_reached), 98, 100)
  check_count("twelve the same, right", runs.count(run => run.0.holds_truth), 88, 100)
  check_count("twelve the same, below a way", runs.count(run => run.0.is_below_a_way), 0, 0)
  check_count("twelve the same, whole shares", runs.count(run => run.1), 100, 100)
}
