// Counts down the calls that an estimate may still make of the caller's function.

pub type CallCount = Int where it >= 0

// It's none if there's no limit.
pub data Budget { calls_left: CallCount? }

pub spec fn Budget.allows(self, calls: Int) -> Bool {
  if @calls_left is some(left) { calls <= left }
}

// This budget is what's left of the earlier one after that many calls.
pub spec fn Budget.is_left_of(self, earlier: Budget, calls: Int) -> Bool {
  if earlier.calls_left is some(before) {
    @calls_left is some(left) and left == before - calls
  } else {
    @calls_left is none
  }
}

// Takes this many calls out of the budget. If they don't all fit, it takes none and returns false.
pub fn Budget.spend(edit self, calls: Size) -> Bool {
  claim result == (old self).allows(calls)
  claim @is_left_of(old self, if result { calls } else { 0 })

  left = @calls_left else return true
  if calls > left { return false }
  @calls_left = left - calls
  true
}
