// Repeats estimates of a design whose twelve ways are all the same.
import rare { Shares }
import ./helpers/problems { normals }
import ./helpers/several_ways { tally_design }

// Their estimates differ only by chance, so going by the highest would overstate the odds.
fn main() {
  tally = tally_design(
    "twelve the same",
    normals(1),
    x => List.filled(12, x[0]),
    List.filled(12, 4.75),
    1.017e-6,
  )
  tally.check_at_least("reached", tally.reached, 98)
  tally.check_at_least("covered", tally.covered, 88)
  tally.check_none_below_a_way()

  whole = Shares { share: 1.0, sole_share: 0.0 }
  all_whole = tally.shares.count(row => row.all(shares => shares is none or shares == whole))
  tally.check_at_least("whole shares", all_whole, 100)
}
