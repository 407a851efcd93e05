// Tests how a design's severities are checked.
import random
import ./rare { Options }
import ./test/helpers/problems { beam, normals }
import ./test/helpers/runs { DesignRun }
import ./test/helpers/several_ways { quick, run_design }

test "the wrong number of severities fails the estimate" {
  expect run_design(normals(2), x => [x[0]], [1.0, 1.0]) fails WrongSeverityCount {
    expected: 2,
    actual: 1,
  }

  expect run_design(normals(2), x => [x[0], x[1], x[1]], [1.0, 1.0]) fails WrongSeverityCount {
    expected: 2,
    actual: 3,
  }
}

test "a NaN fails the estimate, and is reported with its way and the inputs' values" {
  _ = run_design(normals(2), x => [x[0], if x[1] > 2.0 { F64.nan() } else { x[1] }], [
    4.75, 4.75,
  ]) catch WayIsNan(e) {
    expect e.name == "way 1" and e.index == 1 and e.values[1] > 2.0
    return
  }

  expect false
}

test "a NaN that's only met while another way is climbed is reported too" {
  expect run_design(
    normals(2),
    x => [x[0], if x[0] > 5.0 { F64.nan() } else { 0.0 }],
    [6.0, 1.0],
    quick,
  ) fails WayIsNan { index: 1, .. }
}

// The second way is very safe, and the third is NaN if the stiffness is below 0.
fn run_beam_with_a_root(options: Options) -> DesignRun {
  run_design(
    beam(),
    x => [x[0] - x[1], -x[2], -(x[2] / 10.0).sqrt()],
    [0.0, 10_000.0, -18.5],
    options,
  )
}

test "a very safe way's climb can take the inputs to where another way is NaN" {
  _ = run_beam_with_a_root(Options {}) catch WayIsNan(e) {
    expect e.index == 2 and e.values[2] < 0.0
    return
  }

  expect false
}

test "giving up sooner keeps a very safe way's climb from another way's NaN" {
  found = run_beam_with_a_root(Options { give_up_below: 1e-15 })
  expect found.calls == 316_150 and found.outcome is :reached(_)
  expect found.odds().probability.is_near(7.637e-7, 0.0005e-7)
  expect found.report().ways[1].outcome is :too_rare(_)
}

// Returns what the failure says, for a design whose only input is always 7.
fn complaint_about(names: [Str], severities: [F64]) -> Text {
  var rng = random.new(1)
  seven = [Input.discrete("only", [(7.0, 1.0)])]
  ways = names.map(name => Way { name, fails_at: 1.0 })
  _ = rare.estimate_ways(seven, _ => copy severities, ways, edit rng) catch e { return "{e}" }
  panic("it didn't fail")
}

test "each failure of a design says what's wrong, and names just the first NaN" {
  names = ["breaks", "sags", "twists"]
  expect complaint_about([], []) == "there has to be at least one way to fail"
  expect complaint_about(names, [7.0]) == "expected one severity for each way, 3 in all, but got 1"
  expect complaint_about(names, [7.0, F64.nan(), F64.nan()])
    == `the severity of "sags" (at index 1) is NaN when the inputs are [7]`
}
