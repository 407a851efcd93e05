// Counts down the calls that an estimate may still make of the caller's function.

// It's none if there's no limit.
pub data Budget { calls_left: Int? }

// Takes this many calls out of the budget. If they don't all fit, it takes none and returns false.
pub fn Budget.spend(edit self, calls: Size) -> Bool {
  left = @calls_left else return true
  if calls > left { return false }
  @calls_left = left - calls
  true
}
