// Surveys a climb's last batch for its overlap with each way, which is the cases that fail in both.
//
// A last batch that's been run again is a fair sample of one way's failures, and says which other
// ways fail in them. So two such climbs give two accounts of one overlap. Comparing those is how a
// way is contradicted, and how the credit for a case is shared out.

import ./batches { Sample }
import ./models { Failure }
import ./odds { Odds }
import ./spacing { evenly_spaced }

// The odds of a way whose climb reached failure, and its overlap with each of the design's ways.
pub data Survey { odds: Odds, overlaps: List<Overlap> }

// What one way's climb found of its overlap with another way.
pub data Overlap {
  // The odds that this way fails while the other does, and while it doesn't. Each is none if the
  // last batch has no such case.
  inside: Odds?,
  outside: Odds?,
  // A fair pick of the cases inside, with each family's together.
  points: List<Point>,
  // The chance that each point stands for.
  chance_each: F64,
}

// Where a case lies. The severities are those of the two ways, in the design's order.
pub data Point { family: Size, scores: [F64], severities: (F64, F64) }

// Each sample of a last batch has been run again, and has a severity for each way.
pub spec fn is_last_batch(
  samples: [Sample],
  failures: [Failure],
  input_count: Int,
  way_count: Int,
) -> Bool {
  samples.size == failures.size
    and batches.has_score_count(samples, input_count)
    and every failure in failures {
      failure.case.failed.size == way_count and failure.case.severities.size == way_count
    }
}

// There's an item for each way, which is none unless its last batch was run again.
pub spec fn cover_each_way(surveys: [Survey?]) -> Bool {
  every each in surveys {
    if each is some(survey) { survey.overlaps.size == surveys.size }
  }
}

pub spec fn are_of_design(surveys: [Survey?], input_count: Int) -> Bool {
  cover_each_way(surveys) and every each in surveys {
    if each is some(survey) { survey.has_score_count(input_count) }
  }
}

pub spec fn Survey.has_score_count(self, count: Int) -> Bool {
  opaque
  every overlap in @overlaps { have_score_count(overlap.points, count) }
}

pub spec fn have_score_count(points: [Point], count: Int) -> Bool {
  every point in points { point.scores.size == count }
}

// Takes the odds and the last batch of the way at this index.
pub fn Survey.new(
  index: Size,
  whole: Odds,
  samples: [Sample],
  failures: [Failure],
  input_count: Size,
  way_count: Size,
) -> Survey {
  proved require index < way_count and is_last_batch(samples, failures, input_count, way_count)

  claim result.overlaps.size == way_count and result.has_score_count(input_count)

  families = count_by_family(failures, way_count)
  failing = positions_by_way(failures, way_count)
  overlaps = List.filled_by(way_count, way => {
    // Every pair of ways is compared, so using all the cases would be slow. The miss that this many
    // can show shrinks with the size of the batch just as the climb's error does.
    points = evenly_spaced(failing[way].size, 2 * failures.size.isqrt()).map(pick => {
      at = failing[way][pick]
      severities = failures[at].case.severities
      Point {
        family: failures[at].family,
        scores: samples[at].scores,
        severities: (severities[min(index, way)], severities[max(index, way)]),
      }
    })

    fraction = F64(failing[way].size) / F64(failures.size)
    Overlap {
      inside: odds.part_of(whole, families.map(counts => counts[way].inside), failures.size),
      outside: odds.part_of(whole, families.map(counts => counts[way].outside), failures.size),
      chance_each: whole.probability * fraction / F64(points.size),
      points,
    }
  })

  Survey { odds: whole, overlaps }
}

// How many of a family's cases do and don't fail in some way.
data Counts { inside: F64 = 0.0, outside: F64 = 0.0 }

// Returns a row for each family, with an item for each way.
fn count_by_family(failures: [Failure], way_count: Size) -> List<List<Counts>> {
  proved require every failure in failures { failure.case.failed.size == way_count }

  claim every row in result { row.size == way_count }

  var families = Map<Size, List<Counts>>()
  for failure in failures {
    invariant every _, row in families { row.size == way_count }

    edit row = families.get_or_insert_by(failure.family, () => List.filled(way_count, Counts {}))
    for way, has_failed in failure.case.failed {
      if has_failed { row[way].inside += 1.0 } else { row[way].outside += 1.0 }
    }
  }

  families.values()
}

// For each way, returns the positions of the cases that fail in it, with each family's together.
fn positions_by_way(failures: [Failure], way_count: Size) -> List<List<Size>> {
  proved require every failure in failures { failure.case.failed.size == way_count }

  claim result.size == way_count
  claim every positions in result {
    every position in positions { position < failures.size }
  }

  var failing = List.filled(way_count, List<Size>())
  for at in List.filled_by(failures.size, at => Size(at)).sorted_by(at => failures[at].family) {
    for way, has_failed in failures[at].case.failed {
      if has_failed { failing[way].push(at) }
    }
  }

  failing
}
