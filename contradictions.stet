// Finds whether another way's failures rule out a way's figures. That other way is the witness.
//
// A climb only finds the failures that its own severity points toward, so there are two tests. A
// way is contradicted if it fails too often in a witness's cases, or if its climb missed some of
// them and the overall odds would come out too low for it.

import ./credits
import ./misses
import ./odds { Odds }
import ./overlaps { Survey, are_of_design }

// Chance alone contradicts some way of a design in at most this fraction of runs.
const false_alarm_rate = 0.01

// This part of those false alarms is for comparing where two climbs' cases lie. It can be small,
// since the evidence of a miss is usually overwhelming.
const part_for_misses = 0.1

// A loss of this many standard errors leaves an interval about as honest as it was.
const negligible_loss = 0.5

// Returns the first way that contradicts the one at this index, whose figures rest on these odds.
pub fn first_witness(index: Size, stated: [Odds], surveys: [Survey?], input_count: Size) -> Size? {
  proved require index < surveys.size and are_of_design(surveys, input_count)

  claim if result is some(witness) { witness < surveys.size and witness != index }

  // Each comparison in the design gets an equal part of the false alarms.
  rate = false_alarm_rate / (F64(count_of(surveys)) * F64(surveys.size - 1))
  by_odds = first_to_show_higher_odds(index, stated, surveys, rate * (1.0 - part_for_misses))
  by_miss = first_to_show_a_miss(index, surveys, input_count, rate * part_for_misses)
  if by_odds is some(first) { min(first, by_miss else first) } else { by_miss }
}

// Returns the first way that shows that the one at this index fails more often than any of its
// stated odds allow.
fn first_to_show_higher_odds(index: Size, stated: [Odds], surveys: [Survey?], rate: F64) -> Size? {
  proved require index < surveys.size and overlaps.cover_each_way(surveys)

  claim if result is some(witness) { witness < surveys.size and witness != index }

  for witness, each in surveys {
    if witness == index { continue }
    other = each else continue
    inside = other.overlaps[index].inside else continue

    // This goes by the witness's climb wherever the witness fails, and by the way's own elsewhere.
    shown = if surveys[index] is some(own) and own.overlaps[witness].outside is some(outside) {
      odds.sum(inside, outside)
    } else {
      inside
    }

    if stated.any(allowed => odds.surely_exceeds(shown, allowed, rate)) { return witness }
  }

  none
}

// Returns the first way that found failures which the climb at this index missed. It's none unless
// such misses would leave enough uncounted to matter.
fn first_to_show_a_miss(index: Size, surveys: [Survey?], input_count: Size, rate: F64) -> Size? {
  proved require index < surveys.size and are_of_design(surveys, input_count)

  claim if result is some(witness) { witness < surveys.size and witness != index }

  own = try surveys[index]
  standard_error = own.odds.probability * own.odds.relative_error
  losses = List.filled_by(surveys.size, witness => {
    if witness == index { return 0.0 }
    other = surveys[witness] else return 0.0
    (own_overlap, other_overlap) = (own.overlaps[witness], other.overlaps[index])
    miss = misses.largest_miss(own_overlap, other_overlap, input_count, rate) else return 0.0

    // One climb can lose a small route to failure by chance, but two seldom lose each other's.
    if miss.missed < standard_error and miss.found_alone == 0.0 { return 0.0 }

    // Each climb's part of the credit is lost wherever only the other found the cases.
    credit = credits.credit_in_overlap(own.odds, own_overlap, other.odds, other_overlap)
    credit * miss.missed + (1.0 - credit) * miss.found_alone
  })

  // This keeps the total for all the ways within that part of the error of their summed estimates.
  allowed = negligible_loss * standard_error / F64(count_of(surveys)).sqrt()
  if losses.sum() > allowed { losses.find_where(loss => loss > 0.0) } else { none }
}

fn count_of(surveys: [Survey?]) -> Size { surveys.count(each => each is not none) }
