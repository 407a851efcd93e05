// Tests designs whose ways set each other off, so that each climb misses what another finds.
import random
import ./rare { Options, Shares }
import ./test/helpers/problems { bolt_severities, joint, normals }
import ./test/helpers/runs { DesignRun }
import ./test/helpers/several_ways { run_design }

// Four bolts share a load, and each one's severity is multiplied by this factor if another snaps.
fn run_joint(factor: F64, options: Options = Options {}) -> DesignRun {
  run_design(joint(4), x => bolt_severities(x, factor), [1.0; 4], options)
}

test "bolts that shed no load just add up" {
  found = run_joint(1.0)
  expect found.outcome is :reached(_) and found.odds().probability.is_near(5.89e-8, 0.005e-8)
}

test "bolts that set each other off contradict each other, though their climbs are the same" {
  found = run_joint(3.0)
  ways = found.report().ways
  expect found.outcome is :unsure(_) and found.calls == 366_115
  expect found.witnesses() == [some(1), some(0), some(0), some(0)]
  for at, sound in run_joint(1.0).report().ways {
    expect sound.outcome is :reached(own) and ways[at].outcome == :unsure(own)
  }
}

test "a bolt whose last batch can't be run again isn't contradicted, though the others are" {
  found = run_joint(3.0, Options { max_calls: 366_114 })
  ways = found.report().ways
  expect found.calls == 356_115 and found.outcome is :unsure(_) and found.report().odds is none
  expect found.witnesses() == [some(1), some(0), some(0), none]
  expect ways[..3].all(way => way.outcome is :unsure(_)) and ways[3].outcome is :out_of_calls(_)
  expect ways[3].ceiling is some(ceiling) and ceiling.is_near(1.844e-8, 0.0005e-8)
}

test "a way that's settled beside contradicted ones has the whole of the overall probability" {
  found = run_design(joint(4) + normals(1), x => bolt_severities(x[..5], 3.0) + [x[5]], [
    1.0, 1.0, 1.0, 1.0, 4.75,
  ])
  ways = found.report().ways
  expect found.calls == 441_725 and found.outcome is :unsure(_)
  expect ways[..4].all(way => way.contradicted_by is not none)
  expect found.report().total_ceiling == 4.0 and found.odds().high == 1.0
  expect found.shares(4) == Shares { share: 1.0, sole_share: 1.0 }
  expect ways[4].outcome is :reached(own) and found.odds().probability == own.odds().probability
  expect found.odds().probability.is_near(1.091e-6, 0.0005e-6)
}

// Takes two margins that fail at 0. If either does, both ways do, and their severities stop there.
fn collapsed(margins: [F64; 2]) -> List<F64> {
  if margins.any(margin => margin >= 0.0) { [0.0, 0.0] } else { copy margins[..] }
}

test "causes that are close together are told apart, among many inputs that don't matter" {
  found = run_design(
    normals(20),
    x => collapsed([1e-7 - (x[7] - 0.1).abs(), 1e-7 - (x[7] + 0.1).abs()]),
    [0.0, 0.0],
  )

  expect found.witnesses() == [some(1), some(0)]
}

test "causes that are spread over many inputs are told apart" {
  found = run_design(
    normals(50),
    x => collapsed([x[..25].sum() - 30.0, x[25..].sum() - 30.0]),
    [0.0, 0.0],
    Options { batch_size: 5000 },
  )

  expect found.witnesses() == [some(1), some(0)]
}

// The second way's own figure is only about a quarter too low.
test "if just one climb missed a part of their overlap, just that way is contradicted" {
  found =
    run_design(normals(2), x => collapsed([max(x[0] - 4.75, x[1] - 4.95), x[0] - 4.75]), [0.0, 0.0])
  expect found.witnesses() == [none, some(0)]
}

test "ways that set each other off are contradicted in any units" {
  scale = each(1.0, 1e-9, 1e200)
  found = run_design(
    normals(2),
    x => {
      severities = collapsed([x[0] - 5.5, x[1] - 5.5])
      [severities[0], scale * severities[1]]
    },
    [0.0, 0.0],
    Options { batch_size: 3000 },
  )

  expect found.witnesses() == [some(1), some(0)]
}

// What makes a way fail by itself. At six deviations, no two of these come together.
type Cause = high | low | either | sum | difference | many_high | many_low

fn Cause.deviations(self, x: [F64]) -> F64 {
  match self {
    :high => x[0]
    :low => -x[0]
    :either => x[1].abs()
    :sum => (x[2] + x[3]).abs() / F64(2).sqrt()
    :difference => (x[2] - x[3]).abs() / F64(2).sqrt()
    :many_high => x[4..10].sum() / F64(6).sqrt()
    :many_low => -x[4..10].sum() / F64(6).sqrt()
  }
}

// How often one way's failure sets off another.
type Link = always | half | never_does
type ExtraTenths = Int where 0 <= it <= 3
type LinkedCount = Int where 2 <= it <= 3

// A design whose ways each have a cause of their own, and set each other off in any pattern.
data Linked {
  way_count: LinkedCount,
  links: [[Link; 3]; 3],
  extra_tenths: [ExtraTenths; 3],
  is_capped: Bool,
  seed: u32,
}

fn Linked.run(self) -> DesignRun {
  var rng = random.new(@seed), causes = copy Cause.all
  rng.shuffle(edit causes)
  run_design(
    normals(11),
    x => {
      margins = List.filled_by(@way_count, at => {
        causes[at].deviations(x) - 6.0 - F64(@extra_tenths[at]) / 10.0
      })

      List.filled_by(@way_count, at => {
        var severity = margins[at]
        for from, margin in margins {
          link = @links[from][at]
          is_linked = link is :always or (link is :half and x[10] > 0.0)
          if from != at and margin >= 0.0 and is_linked { severity += 20.0 }
        }

        if @is_capped { min(severity, 0.0) } else { severity }
      })
    },
    List.filled(@way_count, 0.0),
    Options { batch_size: 5000 },
    rng,
  )
}

// Each climb finds just its own way's cause, so together they found the sum of their estimates.
test "if a design is reached, what its climbs found counts in full, whatever sets off what" (
  drawn: Linked,
) {
  set_time_limit(120s)
  found = drawn.run()
  if found.outcome is not :reached(_) { return }
  estimates = found.report().ways.filter_map(way => {
    if way.outcome is :reached(own) { own.odds().probability } else { none }
  })

  expect 0.9 * estimates.sum() <= found.odds().probability <= estimates.sum()
}

// The first way's climb found far less of the overlap, so it gives way. But the second's found none
// of those cases, and too few were due to show that it missed them.
test "a way that gives way is contradicted if that would lose the cases that it alone found" {
  links = [[Link.never_does, :half, :never_does], [:always; 3], [:always; 3]]
  drawn = Linked { way_count: 2, links, extra_tenths: [2, 1, 0], is_capped: false, seed: 0 }
  expect drawn.run().witnesses() == [some(1), none]
}
