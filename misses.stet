// Finds the failures that one climb missed and another found, by where their cases lie.
//
// If two climbs missed nothing, their cases that fail in both ways are samples of one overlap. But
// if the ways set each other off, each climb finds only the failures that start with its own way.
// They may find equally many, so counting can't show that. This lines the cases up by one measure
// after another, and looks for an end of the line that one climb has nearly to itself.

import math
import ./overlaps { Overlap, Point, have_score_count }
import ./spacing { evenly_spaced }

// The chance of a part of an overlap that one climb missed, and of the rest of it if only that
// climb found the rest. Both may be understated.
pub data Miss { missed: F64, found_alone: F64 }

// Where a family's cases lie by some measure, and the chance that they stand for.
data Span { low: F64, high: F64, chance: F64 }

// A number of families, and the chance that they stand for.
data Tally { count: F64 = 0.0, chance: F64 = 0.0 }

// A climb hasn't missed a range unless the other found this many times as much there. A family's
// size depends a little on where it lies, so counting families can't judge a small difference.
const least_ratio = 4.0

// How many of each climb's cases are used to tell which climb a point is nearer to.
const landmark_count = 16

// Takes what two climbs found of one overlap, and returns the first one's largest miss. If both are
// fair samples of it, that's none in all but this fraction of runs.
pub fn largest_miss(own: Overlap, other: Overlap, input_count: Size, rate: F64) -> Miss? {
  proved require have_score_count(own.points, input_count)
  proved require have_score_count(other.points, input_count)

  if own.points.is_empty() or other.points.is_empty() { return none }

  (own_landmarks, other_landmarks) = (landmarks_of(own), landmarks_of(other))
  own_rows = measures_of(own.points, own_landmarks, other_landmarks, input_count)
  other_rows = measures_of(other.points, own_landmarks, other_landmarks, input_count)

  // Each end of each line gets an equal part of the false alarms.
  measure_count = 3 + input_count
  rate_each = rate / (2.0 * F64(measure_count))
  var misses = List<Miss>()
  for measure in 0..measure_count {
    own_spans = spans_of(own, own_rows.map(row => row[measure]))
    other_spans = spans_of(other, other_rows.map(row => row[measure]))
    misses += misses_at_low_end(mirrored(own_spans), mirrored(other_spans), rate_each)
    misses += misses_at_low_end(own_spans, other_spans, rate_each)
  }

  misses.max_by(miss => miss.missed + miss.found_alone)
}

fn landmarks_of(overlap: Overlap) -> List<Point> {
  evenly_spaced(overlap.points.size, landmark_count).map(at => overlap.points[at])
}

// Returns a row for each point: which climb's landmarks it's nearer to, each severity and each
// input. A capped severity says nothing, and nor does any one input if many share the blame.
fn measures_of(
  points: [Point],
  first: [Point],
  second: [Point],
  input_count: Size,
) -> List<List<F64>> {
  proved require have_score_count(points, input_count)
  proved require have_score_count(first, input_count) and have_score_count(second, input_count)

  claim result.size == points.size and every row in result { row.size == 3 + input_count }

  var rows = List<List<F64>>()
  for point in points {
    nearness = distance_to(first, point) - distance_to(second, point)
    var row: List<F64> = [nearness, point.severities.0, point.severities.1]
    row.extend(point.scores)
    rows.push(row)
  }

  rows
}

// The squared distance to the nearest landmark. Relatives are left out, since they're close
// together whatever their climb missed.
fn distance_to(landmarks: [Point], point: Point) -> F64 {
  proved require have_score_count(landmarks, point.scores.size)

  var nearest = F64.infinity()
  for landmark in landmarks {
    if landmark.family == point.family { continue }
    nearest =
      min(nearest, math.sum_of_pairs(point.scores, landmark.scores, (a, b) => (a - b) * (a - b)))
  }

  nearest
}

// Takes each point's position, and returns a span for each family.
fn spans_of(overlap: Overlap, positions: [F64]) -> List<Span> {
  proved require positions.size == overlap.points.size

  var spans = List<Span>()
  for at, position in positions {
    is_relative = at > 0 and overlap.points[at].family == overlap.points[at - 1].family
    if is_relative and edit spans.last() is some(span) {
      span.low = min(span.low, position)
      span.high = max(span.high, position)
      span.chance += overlap.chance_each
    } else {
      spans.push(Span { low: position, high: position, chance: overlap.chance_each })
    }
  }

  spans
}

fn mirrored(spans: [Span]) -> List<Span> {
  spans.map(span => Span { ..span, low: -span.high, high: -span.low })
}

// Tries each range from the low end up to some cut, and returns the first climb's misses. It has
// the benefit of the doubt: its families count as in a range if they reach into it, but the other's
// only if they're wholly inside.
fn misses_at_low_end(take own: List<Span>, take other: List<Span>, rate: F64) -> List<Miss> {
  own.sort_by(span => span.low)
  other.sort_by(span => span.high)
  (own_total, other_total) = (Tally.of(own), Tally.of(other))

  // Neighboring cuts give much the same answer, so n of them count as about √n tries.
  least_surprise = ((own_total.count + other_total.count).sqrt() / rate).ln()
  var own_inside = Tally {}, other_inside = Tally {}, next = 0, misses = List<Miss>()
  for span in other {
    other_inside.add(span)
    while next < own.size and own[next].low <= span.high {
      own_inside.add(own[next])
      next += 1
    }

    missed = shortfall(own_inside.chance, other_inside.chance)
    if missed > 0.0
        and is_beyond_chance(own_inside, own_total, other_inside, other_total, least_surprise) {
      own_outside = own_total.chance - own_inside.chance
      other_outside = other_total.chance - other_inside.chance
      misses.push(Miss { missed, found_alone: shortfall(other_outside, own_outside) })
    }
  }

  misses
}

// Takes what two climbs found of a range. It's 0 unless the first found far less.
fn shortfall(found: F64, found_by_other: F64) -> F64 {
  if found_by_other >= least_ratio * found { found_by_other - found } else { 0.0 }
}

// Whether the first climb surely has too few families in a range. Each climb has a tally for the
// range, and one for the whole overlap.
fn is_beyond_chance(
  own: Tally,
  own_total: Tally,
  other: Tally,
  other_total: Tally,
  least_surprise: F64,
) -> Bool {
  // This is the likelihood ratio test for two proportions.
  fraction = own.count / own_total.count
  pooled = (own.count + other.count) / (own_total.count + other_total.count)
  are_different = fraction < pooled
    and surprise(own, own_total, pooled) + surprise(other, other_total, pooled) > least_surprise

  // They'd also differ if the other had missed the rest of the overlap. So this one has to fall
  // short of its due, which goes by the other's climb inside the range, and by its own elsewhere.
  due = other.chance / (other.chance + own_total.chance - own.chance)
  are_different and fraction < due and surprise(own, own_total, due) > least_surprise / 2.0
}

// About minus the log of the chance that a count of families is so far from the expected fraction.
fn surprise(inside: Tally, total: Tally, expected: F64) -> F64 {
  math.sum_of(
    [(inside.count, expected), (total.count - inside.count, 1.0 - expected)],
    ((count, fraction)) => {
      if count == 0.0 { 0.0 } else { count * (count / (total.count * fraction)).ln() }
    },
  )
}

fn Tally.of(spans: [Span]) -> Tally {
  Tally { count: F64(spans.size), chance: math.sum_of(spans, span => span.chance) }
}

fn Tally.add(edit self, span: Span) {
  @count += 1.0
  @chance += span.chance
}
