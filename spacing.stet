// Picks a few items that stand for a whole list.

// Returns this many positions in a list of this size, or all of them if it has fewer. The list is
// cut into equal stretches, and each position is in the middle of one.
pub fn evenly_spaced(size: Size, most: Size) -> List<Size> {
  claim result.size == min(most, size)
  claim every at in result { at < size }

  count = min(most, size)
  List.filled_by(count, at => size.mul_div(2 * at + 1, 2 * count, :floor) else never)
}

test evenly_spaced {
  10, 1 => [5]
  10, 2 => [2, 7]
  3, 5  => [0, 1, 2]
  10, 0 => []
  0, 4  => []
}
