// Says what one way's climb found of its overlap with each of the others.

import ./models { Failure }
import ./odds { Odds }

// The odds that one way fails while another does, and while it doesn't. Each is none if the first
// way's last batch has no such case.
pub data Split { inside: Odds?, outside: Odds? }

// Takes a way's odds and its last batch, and splits those odds by each of the ways at these
// indexes.
pub fn splits_of(whole: Odds, failures: [Failure], indexes: [Size]) -> List<Split> {
  proved require every failure in failures {
    every index in indexes { index < failure.case.failed.size }
  }

  claim result.size == indexes.size

  // For each family and each way, how many of the cases do and don't fail in that way.
  var families = Map<Size, List<(F64, F64)>>()
  for failure in failures {
    invariant every _, counts in families { counts.size == indexes.size }

    edit counts =
      families.get_or_insert_by(failure.family, () => List.filled(indexes.size, (0.0, 0.0)))
    for at, index in indexes {
      if failure.case.failed[index] { counts[at].0 += 1.0 } else { counts[at].1 += 1.0 }
    }
  }

  List.filled_by(indexes.size, at => Split {
    inside: odds.part_of(whole, families.map((_, counts) => counts[at].0), failures.size),
    outside: odds.part_of(whole, families.map((_, counts) => counts[at].1), failures.size),
  })
}
