import random
import ./drawn { DrawnDesign, Mode, SpareCalls, Threshold, WayCount }
import ./test/helpers/problems { beam, beam_severities, bolt_severities, joint, normals }
import ./test/helpers/runs { DesignRun, quick, run, run_design, ways_at }

test "each way gets what estimating them one after another gives, even if names repeat" {
  ways = [3.0, 400.0, 50.0].map(fails_at => Way { name: "same", fails_at })
  var rng = random.new(7), alone = random.new(7)
  outcome = estimate_ways(normals(2), x => [x[0], 100.0 * x[1], x[0]], ways, edit rng, quick)
  :reached(report) = outcome else panic("it isn't reached")
  expect report.ways.map(way => way.name) == ["same", "same", "same"]
  expect report.ways[0].outcome == estimate(normals(2), x => x[0], 3.0, edit alone, quick)
  expect report.ways[1].outcome == estimate(normals(2), x => 100.0 * x[1], 400.0, edit alone, quick)
  expect report.ways[2].outcome == estimate(normals(2), x => x[0], 50.0, edit alone, quick)
  expect rng.next() == alone.next()
}

test "a way that's too rare is open, and has a ceiling" {
  options = Options { give_up_below: 1e-12 }
  report = run_design(normals(2), x => [x[0], x[1]], [4.75, 50.0], options).report()
  expect report.ways[0].outcome is :reached(_) and report.ways[0].ceiling is none
  expect report.ways[1].outcome is :too_rare(_) and report.ways[1].shares is none
  expect report.ways[1].ceiling == report.total_ceiling and 0.0 < report.total_ceiling < 1e-11
}

test "a ceiling comes from an earlier level if the last one's interval says nothing" {
  report = run_design(normals(2), x => [x[0]], [50.0], Options { batch_size: 1000 }).report()
  expect report.ways[0].outcome is :too_rare(alone) and alone.odds().high == 1.0
  expect 0.0 < report.total_ceiling < 1e-12
}

test "with one way, the overall odds are those of estimating it alone" {
  alone = run(normals(2), x => x[0], 4.75)
  found = run_design(normals(2), x => [x[0]], [4.75])
  expect found.outcome is :reached(_) and found.report().ways[0].outcome == alone.outcome
  expect alone.outcome is :reached(report) and found.odds() == report.odds()
}

test "ways that are apart add up, and a case that fails in several ways counts once" {
  apart = run_design(normals(2), x => [x[0], -x[0]], [3.0, 3.0]).odds()
  same = run_design(normals(2), x => [x[0], x[0], x[0]], [3.0, 3.0, 3.0]).odds()
  crossing = run_design(normals(2), x => [x[0], x[1]], [0.0, 0.0]).odds()
  expect apart.probability.is_near(0.0027, 0.0004) and same.probability.is_near(0.00135, 0.0002)
  expect crossing.probability.is_near(0.75, 0.02)
}

test "ways that cover every case don't take the probability or its interval past 1" {
  rng = random.new(each(1..=8))
  odds = run_design(normals(2), x => [x[0], -x[0]], [0.0, 0.0], quick, rng).odds()
  expect 0.9 < odds.probability <= 1.0 and odds.high <= 1.0
  expect 0.03 < odds.probability - odds.low < 0.06
}

test "if every way is too rare, there's only the sum of the ceilings" {
  found = run_design(normals(2), x => [x[0], x[1]], [50.0, 50.0], Options { give_up_below: 1e-12 })
  report = found.report()
  expect found.outcome is :too_rare(_)
    and report.odds is none
    and report.typical_cases(10).is_empty()
  expect report.total_ceiling
    == (report.ways[0].ceiling else 1.0) + (report.ways[1].ceiling else 1.0)
  expect report.total_ceiling < 1e-11
}

test "a way that stalls where it matters stalls the design, and raises the top of its interval" {
  found = run_design(normals(2), x => [x[0], min(x[1], 3.0)], [4.75, 4.0])
  ways = found.report().ways
  expect found.outcome is :stalled(_)
  expect ways[1].outcome is :stalled(second) and second.last_level().threshold == 3.0
  expect ways[0].outcome is :reached(first) and found.odds().probability == first.odds().probability
  expect 0.001 < found.odds().high < 0.003
}

test "a way that stalls far beyond the others doesn't stall the design" {
  found = run_design(normals(2), x => [x[0], min(x[1], 7.0)], [4.75, 8.0])
  way = found.report().ways[1]
  expect found.outcome is :reached(_)
  expect way.outcome is :stalled(second) and second.last_level().threshold == 7.0
  expect way.ceiling is some(ceiling) and ceiling < 1e-10
}

test "a way that's given up on too soon to rule it out makes the design unsure" {
  options = Options { ..quick, give_up_below: 0.005 }
  found = run_design(normals(2), x => [x[0], x[1]], [3.0, 50.0], options)
  ways = found.report().ways
  expect ways[0].outcome is :reached(_) and ways[1].outcome is :too_rare(_)
  expect found.outcome is :unsure(_)
}

test "a model that gives another answer when a case is run again still counts that case once" {
  var noise = random.new(2)
  found = run_design(normals(2), x => [x[0] + 0.01 * noise.normal()], [3.0], quick)
  expect found.report().ways[0].outcome is :reached(report) and found.odds() == report.odds()
}

test "a way's units change no probability, interval or share" {
  before = run_design(normals(2), x => [x[0], 100.0 * x[1]], [5.0, 450.0])
  after = run_design(normals(2), x => [x[0], 100.0 * x[1] / 1024.0], [5.0, 450.0 / 1024.0])
  expect before.outcome is :reached(_)
    and after.outcome is :reached(_)
    and before.odds() == after.odds()
  for index in 0..2 {
    expect before.shares(index) == after.shares(index)
    expect before.report().ways[index].outcome is :reached(first)
      and after.report().ways[index].outcome is :reached(second)
      and first.levels().map(level => level.odds()) == second.levels().map(level => level.odds())
  }
}

test "the overall figures and outcome are the ones that the ways call for" (
  drawn: DrawnDesign,
  spare_calls: SpareCalls,
) {
  found = drawn.each_run(spare_calls)
  report = found.report()
  expect report.ways.size == drawn.way_count
  var estimates = 0.0, ceilings = 0.0
  for way in report.ways {
    match way.outcome {
      :reached(alone) => {
        expect way.shares is not none and way.ceiling is none
        estimates += alone.odds().probability
      }
      :stalled(alone) | :too_rare(alone) | :unsure(alone) | :out_of_calls(some(alone)) => {
        lowest = alone.levels().map(level => level.odds().high).sorted()[0]
        ceiling = if way.contradicted_by is none { lowest } else { 1.0 }
        expect way.shares is none and way.ceiling == ceiling
        ceilings += ceiling
      }
      :out_of_calls(none) => {
        expect way.shares is none and way.ceiling == 1.0
        ceilings += 1.0
      }
    }
  }

  expect report.total_ceiling == ceilings and (report.odds is none) == (estimates == 0.0)
  if report.odds is some(odds) {
    expect 0.0 <= odds.low <= odds.probability <= min(estimates, 1.0)
    expect min(odds.probability + ceilings, 1.0) <= odds.high <= 1.0
    if 10.0 * ceilings <= odds.probability and odds.low > 0.0 and odds.high / odds.low <= 1000.0 {
      expect found.outcome is :reached(_)
      return
    }
  }

  if report.ways.all(way => way.outcome is :too_rare(_)) {
    expect found.outcome is :too_rare(_)
  } else if report.ways.any(way => way.outcome is :stalled(_)) {
    expect found.outcome is :stalled(_)
  } else {
    expect found.outcome is :unsure(_)
  }
}

test "bad ways and settings are refused before the function is called" {
  var rng = random.new(1), calls = 0
  expect estimate_ways(normals(2), _ => {
    calls += 1
    []
  }, [], edit rng) fails NoWays {}

  (threshold, options, refusal) = each(
    (F64.nan(), quick, InvalidSetting.fails_at),
    (1.0, Options { batch_size: 1 }, InvalidSetting.batch_size),
    (1.0, Options { keep_fraction: 1.0 }, InvalidSetting.keep_fraction),
    (1.0, Options { give_up_below: 0.0 }, InvalidSetting.give_up_below),
    (1.0, Options { max_calls: 9999 }, InvalidSetting.max_calls),
    (1.0, Options { max_calls: 0 }, InvalidSetting.max_calls),
    (1.0, Options { max_calls: -1 }, InvalidSetting.max_calls),
  )

  _ = run_design(normals(2), x => {
    calls += 1
    [x[0], x[1]]
  }, [1.0, threshold], options) catch InvalidSetting(setting) {
    expect setting == refusal and calls == 0
    return
  }

  expect false
}

test "the function's own failure ends the estimate of several ways" {
  last_call = each(1, 1500, 2500, 3500)
  var rng = random.new(1), calls = 0
  expect estimate_ways(normals(2), x => {
    calls += 1
    if calls == last_call { fail Canceled {} }
    [x[0], x[1]]
  }, ways_at([1.0, 1.0]), edit rng, quick) fails Canceled {}

  expect calls == last_call
}

// The bolt snaps with a chance of 1.017e-6, and leaves the beam this stiff. A sound beam has a
// stiffness of 5,000, and sags with a chance of 1e-9.
fn bolted_beam(x: [F64], stiffness_if_snapped: F64) -> List<F64> {
  strength = 100.0 + 10.0 * x[0]
  load = 40.0 + 4.0 * x[1]
  [-strength, load / if strength <= 52.5 { stiffness_if_snapped } else { 5000.0 }]
}

const snaps_and_sags: List<F64> = [-52.5, 0.0128]

test "a failure that sets off another still counts in full" {
  found = run_design(normals(2), x => bolted_beam(x, 500.0), snaps_and_sags)
  expect found.odds().probability.is_near(1.146e-6, 0.002e-6)
}

test "ways that don't set each other off just add up" {
  found = run_design(normals(2), x => bolted_beam(x, 5000.0), snaps_and_sags)
  expect found.outcome is :reached(_) and found.odds().probability.is_near(1.147e-6, 0.0005e-6)
  expect found.report().ways.all(way => way.contradicted_by is none)
}

test "a way that fails in far more of another's cases than it allows isn't settled or too rare" {
  options = each(Options {}, Options { give_up_below: 2e-8 })
  found = run_design(normals(2), x => bolted_beam(x, 500.0), snaps_and_sags, options)
  [snaps, sags] = found.report().ways else panic("there are two ways")
  expect snaps.outcome is :reached(own) and own.odds().probability.is_near(1.146e-6, 0.0005e-6)
  expect sags.outcome is :unsure(_) and sags.ceiling == 1.0 and sags.shares is none
  expect sags.contradicted_by == 0 and snaps.contradicted_by is none
  expect found.outcome is :unsure(_) and found.odds().high == 1.0
  expect found.odds().probability.is_near(1.146e-6, 0.0005e-6)
}

test "a contradicted way keeps its report, and finding that out takes no calls" {
  found = run_design(normals(2), x => bolted_beam(x, 500.0), snaps_and_sags)
  expect found.calls == 174_783
  expect found.report().ways[1].outcome is :unsure(own)
    and own.odds().probability.is_near(1.071e-9, 0.0005e-9)
}

test "a way can be contradicted by a later one" {
  found = run_design(normals(2), x => bolted_beam(x, 500.0).reversed(), snaps_and_sags.reversed())
  expect found.witnesses() == [some(1), none]
}

test "a way that several contradict names the first, though a later one is likelier" {
  found = run_design(
    normals(2),
    x => [-x[0], if x[0] >= 4.75 { 20.0 } else { x[1] }, x[0], x[0]],
    [3.0, 7.0, 5.0, 4.75],
    Options { batch_size: 2000 },
  )

  expect found.witnesses() == [none, some(2), none, none]
}

// Its interval holds either half of its chance, but its own climb found none of the other half.
test "a way is contradicted if it's set off as often as it fails by itself" {
  found = run_design(normals(2), x => [x[0], if x[0] >= 4.75 { 20.0 } else { x[1] }], [4.75, 4.75])
  expect found.report().ways[1].contradicted_by == 0
}

// How the climb of a way ends, if it never sees what sets that way off.
type Ending = reached | too_rare | stalled | out_of_calls

// A cause fails once in a million, and most or all of its failures set off another way. By itself
// that way fails at most once in a trillion.
data SetOff { ending: Ending, is_cause_first: Bool, is_always: Bool, seed: u32 }

fn SetOff.cause(self) -> Size {
  if @is_cause_first or @ending is :out_of_calls { 0 } else { 1 }
}

fn SetOff.run(self) -> DesignRun {
  trigger = if @is_always { 4.75 } else { 4.85 }
  cap = if @ending is :stalled { 7.0 } else { F64.infinity() }
  fails_at = if @ending is :reached { 7.0 } else { 50.0 }
  options = Options {
    batch_size: 2000,
    give_up_below: if @ending is :too_rare { 1e-13 } else { 1e-300 },
    max_calls: if @ending is :out_of_calls { 42_000 } else { none },
  }

  thresholds = if @cause() == 0 { [4.75, fails_at] } else { [fails_at, 4.75] }
  run_design(
    normals(2),
    x => {
      effect = if x[0] >= trigger { 99.0 } else { min(x[1], cap) }
      if @cause() == 0 { [x[0], effect] } else { [effect, x[0]] }
    },
    thresholds,
    options,
    random.new(@seed),
  )
}

test "however its climb ends, a way isn't said to be far rarer than what sets it off" (
  drawn: SetOff,
) {
  ways = drawn.run().report().ways
  if ways[drawn.cause()].outcome is not :reached(_) { return }
  effect = ways[1 - drawn.cause()]
  allowed = if effect.outcome is :reached(own) { some(own.odds().high) } else { effect.ceiling }
  expect allowed is some(top) and top > 1e-8
  if effect.contradicted_by is some(witness) {
    expect witness == drawn.cause() and effect.ceiling == 1.0
    expect (effect.outcome is :stalled(_)) == (drawn.ending is :stalled)
    expect (effect.outcome is :out_of_calls(_)) == (drawn.ending is :out_of_calls)
  }
}

// Four bolts share a load, and each one's severity is multiplied by this factor if another snaps.
fn run_joint(factor: F64, options: Options = Options {}) -> DesignRun {
  run_design(joint(4), x => bolt_severities(x, factor), [1.0; 4], options)
}

test "bolts that shed no load just add up" {
  found = run_joint(1.0)
  expect found.outcome is :reached(_) and found.odds().probability.is_near(5.89e-8, 0.005e-8)
}

test "bolts that set each other off contradict each other, though their climbs are the same" {
  found = run_joint(3.0)
  ways = found.report().ways
  expect found.outcome is :unsure(_) and found.calls == 366_115
  expect found.witnesses() == [some(1), some(0), some(0), some(0)]
  for at, sound in run_joint(1.0).report().ways {
    expect sound.outcome is :reached(own) and ways[at].outcome == :unsure(own)
  }
}

// What makes a way fail by itself. At six deviations, no two of these come together.
type Cause = high | low | either | sum | difference | many_high | many_low

fn Cause.deviations(self, x: [F64]) -> F64 {
  match self {
    :high => x[0]
    :low => -x[0]
    :either => x[1].abs()
    :sum => (x[2] + x[3]).abs() / F64(2).sqrt()
    :difference => (x[2] - x[3]).abs() / F64(2).sqrt()
    :many_high => x[4..10].sum() / F64(6).sqrt()
    :many_low => -x[4..10].sum() / F64(6).sqrt()
  }
}

// How often one way's failure sets off another.
type Link = always | half | never_does
type ExtraTenths = Int where 0 <= it <= 3
type LinkedCount = Int where 2 <= it <= 3

// A design whose ways each have a cause of their own, and set each other off in any pattern.
data Linked {
  way_count: LinkedCount,
  links: [[Link; 3]; 3],
  extra_tenths: [ExtraTenths; 3],
  is_capped: Bool,
  seed: u32,
}

fn Linked.run(self) -> DesignRun {
  var rng = random.new(@seed), causes = copy Cause.all
  rng.shuffle(edit causes)
  run_design(
    normals(11),
    x => {
      margins = List.filled_by(@way_count, at => {
        causes[at].deviations(x) - 6.0 - F64(@extra_tenths[at]) / 10.0
      })

      List.filled_by(@way_count, at => {
        var severity = margins[at]
        for from, margin in margins {
          link = @links[from][at]
          is_linked = link is :always or (link is :half and x[10] > 0.0)
          if from != at and margin >= 0.0 and is_linked { severity += 20.0 }
        }

        if @is_capped { min(severity, 0.0) } else { severity }
      })
    },
    List.filled(@way_count, 0.0),
    Options { batch_size: 5000 },
    rng,
  )
}

// Each climb finds just its own way's cause, so together they found the sum of their estimates.
test "if a design is reached, what its climbs found counts in full, whatever sets off what" (
  drawn: Linked,
) {
  set_time_limit(120s)
  found = drawn.run()
  if found.outcome is not :reached(_) { return }
  estimates = found.report().ways.filter_map(way => {
    if way.outcome is :reached(own) { own.odds().probability } else { none }
  })

  expect 0.9 * estimates.sum() <= found.odds().probability <= estimates.sum()
}

// The first way's climb found far less of the overlap, so it gives way. But the second's found none
// of those cases, and too few were due to show that it missed them.
test "a way that gives way is contradicted if that would lose the cases that it alone found" {
  links = [[Link.never_does, :half, :never_does], [:always; 3], [:always; 3]]
  drawn = Linked { way_count: 2, links, extra_tenths: [2, 1, 0], is_capped: false, seed: 0 }
  expect drawn.run().witnesses() == [some(1), none]
}

// Takes two margins that fail at 0. If either does, both ways do, and their severities stop there.
fn collapsed(margins: [F64; 2]) -> List<F64> {
  if margins.any(margin => margin >= 0.0) { [0.0, 0.0] } else { copy margins[..] }
}

test "causes that are close together are told apart, among many inputs that don't matter" {
  found = run_design(
    normals(20),
    x => collapsed([1e-7 - (x[7] - 0.1).abs(), 1e-7 - (x[7] + 0.1).abs()]),
    [0.0, 0.0],
  )

  expect found.witnesses() == [some(1), some(0)]
}

test "causes that are spread over many inputs are told apart" {
  found = run_design(
    normals(50),
    x => collapsed([x[..25].sum() - 30.0, x[25..].sum() - 30.0]),
    [0.0, 0.0],
    Options { batch_size: 5000 },
  )

  expect found.witnesses() == [some(1), some(0)]
}

// The second way's own figure is only about a quarter too low.
test "if just one climb missed a part of their overlap, just that way is contradicted" {
  found =
    run_design(normals(2), x => collapsed([max(x[0] - 4.75, x[1] - 4.95), x[0] - 4.75]), [0.0, 0.0])
  expect found.witnesses() == [none, some(0)]
}

test "ways that set each other off are contradicted in any units" {
  scale = each(1.0, 1e-9, 1e200)
  found = run_design(
    normals(2),
    x => {
      severities = collapsed([x[0] - 5.5, x[1] - 5.5])
      [severities[0], scale * severities[1]]
    },
    [0.0, 0.0],
    Options { batch_size: 3000 },
  )

  expect found.witnesses() == [some(1), some(0)]
}

test "a bolt whose last batch can't be run again isn't contradicted, though the others are" {
  found = run_joint(3.0, Options { max_calls: 366_114 })
  ways = found.report().ways
  expect found.calls == 356_115 and found.outcome is :unsure(_) and found.report().odds is none
  expect found.witnesses() == [some(1), some(0), some(0), none]
  expect ways[..3].all(way => way.outcome is :unsure(_)) and ways[3].outcome is :out_of_calls(_)
  expect ways[3].ceiling is some(ceiling) and ceiling.is_near(1.844e-8, 0.0005e-8)
}

test "a way that's settled beside contradicted ones has the whole of the overall probability" {
  found = run_design(joint(4) + normals(1), x => bolt_severities(x[..5], 3.0) + [x[5]], [
    1.0, 1.0, 1.0, 1.0, 4.75,
  ])
  ways = found.report().ways
  expect found.calls == 441_725 and found.outcome is :unsure(_)
  expect ways[..4].all(way => way.contradicted_by is not none)
  expect found.report().total_ceiling == 4.0 and found.odds().high == 1.0
  expect found.shares(4) == Shares { share: 1.0, sole_share: 1.0 }
  expect ways[4].outcome is :reached(own) and found.odds().probability == own.odds().probability
  expect found.odds().probability.is_near(1.091e-6, 0.0005e-6)
}

test "a way that always fails and one that never does make a certain failure" {
  thresholds = [-F64.infinity(), F64.infinity()]
  found = run_design(normals(2), x => [x[0], x[1]], thresholds, Options { give_up_below: 1e-12 })
  [certain, safe] = found.report().ways else panic("there are two ways")
  expect certain.outcome is :reached(own) and own.levels().size == 1
  expect safe.outcome is :too_rare(_)
  expect found.calls == 146_996 and found.outcome is :reached(_) and found.odds().probability == 1.0
}
