// Tests ways that fail more often than their own climbs allow. misses.tests has the other kind.
import random
import ./rare { Options }
import ./test/helpers/problems { bolted_beam, normals, snaps_and_sags }
import ./test/helpers/runs { DesignRun }
import ./test/helpers/several_ways { run_design }

test "a way that fails in far more of another's cases than it allows isn't settled or too rare" {
  options = each(Options {}, Options { give_up_below: 2e-8 })
  found = run_design(normals(2), x => bolted_beam(x, 500.0), snaps_and_sags, options)
  [snaps, sags] = found.report().ways else panic("there are two ways")
  expect snaps.outcome is :reached(own) and own.odds().probability.is_near(1.146e-6, 0.0005e-6)
  expect sags.outcome is :unsure(_) and sags.ceiling == 1.0 and sags.shares is none
  expect sags.contradicted_by == 0 and snaps.contradicted_by is none
  expect found.outcome is :unsure(_) and found.odds().high == 1.0
  expect found.odds().probability.is_near(1.146e-6, 0.0005e-6)
}

test "a contradicted way keeps its report, and finding that out takes no calls" {
  found = run_design(normals(2), x => bolted_beam(x, 500.0), snaps_and_sags)
  expect found.calls == 174_783
  expect found.report().ways[1].outcome is :unsure(own)
    and own.odds().probability.is_near(1.071e-9, 0.0005e-9)
}

test "a way can be contradicted by a later one" {
  found = run_design(normals(2), x => bolted_beam(x, 500.0).reversed(), snaps_and_sags.reversed())
  expect found.witnesses() == [some(1), none]
}

test "a way that several contradict names the first, though a later one is likelier" {
  found = run_design(
    normals(2),
    x => [-x[0], if x[0] >= 4.75 { 20.0 } else { x[1] }, x[0], x[0]],
    [3.0, 7.0, 5.0, 4.75],
    Options { batch_size: 2000 },
  )

  expect found.witnesses() == [none, some(2), none, none]
}

// Its interval holds either half of its chance, but its own climb found none of the other half.
test "a way is contradicted if it's set off as often as it fails by itself" {
  found = run_design(normals(2), x => [x[0], if x[0] >= 4.75 { 20.0 } else { x[1] }], [4.75, 4.75])
  expect found.report().ways[1].contradicted_by == 0
}

// How the climb of a way ends, if it never sees what sets that way off.
type Ending = reached | too_rare | stalled | out_of_calls

// A cause fails once in a million, and most or all of its failures set off another way. By itself
// that way fails at most once in a trillion.
data SetOff { ending: Ending, is_cause_first: Bool, is_always: Bool, seed: u32 }

fn SetOff.cause(self) -> Size {
  if @is_cause_first or @ending is :out_of_calls { 0 } else { 1 }
}

fn SetOff.run(self) -> DesignRun {
  trigger = if @is_always { 4.75 } else { 4.85 }
  cap = if @ending is :stalled { 7.0 } else { F64.infinity() }
  fails_at = if @ending is :reached { 7.0 } else { 50.0 }
  options = Options {
    batch_size: 2000,
    give_up_below: if @ending is :too_rare { 1e-13 } else { 1e-300 },
    max_calls: if @ending is :out_of_calls { 42_000 } else { none },
  }

  thresholds = if @cause() == 0 { [4.75, fails_at] } else { [fails_at, 4.75] }
  run_design(
    normals(2),
    x => {
      effect = if x[0] >= trigger { 99.0 } else { min(x[1], cap) }
      if @cause() == 0 { [x[0], effect] } else { [effect, x[0]] }
    },
    thresholds,
    options,
    random.new(@seed),
  )
}

test "however its climb ends, a way isn't said to be far rarer than what sets it off" (
  drawn: SetOff,
) {
  ways = drawn.run().report().ways
  if ways[drawn.cause()].outcome is not :reached(_) { return }
  effect = ways[1 - drawn.cause()]
  allowed = if effect.outcome is :reached(own) { some(own.odds().high) } else { effect.ceiling }
  expect allowed is some(top) and top > 1e-8
  if effect.contradicted_by is some(witness) {
    expect witness == drawn.cause() and effect.ceiling == 1.0
    expect (effect.outcome is :stalled(_)) == (drawn.ending is :stalled)
    expect (effect.outcome is :out_of_calls(_)) == (drawn.ending is :out_of_calls)
  }
}
