import random
import ./test/helpers/one_way { run, small }
import ./test/helpers/problems { normals }

test "a marker gives the figures of its own input's scores" {
  inputs = [Input.normal("idle", 0.0, 1.0), Input.normal("load", 100.0, 10.0)]

  // The idle scores are -1 and 1 by turns. The load's are 0 to 98 out of order, and one of 5000.
  batch = List.filled_by(100, at => {
    load = if at * 37 % 100 == 99 { 5000 } else { at * 37 % 100 }
    Sample { scores: [F64(at % 2 * 2 - 1), F64(load)], severity: 0.0, family: at }
  })

  [load, idle] = strongest_first(inputs, batch) else panic("there are two inputs")
  expect (idle.name, idle.index) == ("idle", 0) and (load.name, load.index) == ("load", 1)
  expect (idle.shift, idle.spread, idle.strength) == (0.0, 1.0, 0.0)
  expect load.shift.is_near(98.51, 1e-9) and load.spread.is_near(493.4382, 1e-3)
  expect (load.usual, load.low, load.median, load.high) == (100.0, 150.0, 600.0, 1040.0)
}

// The figures come from integrating the divergence numerically.
test "strength is the shift that would be as unusual by itself" {
  (shift, spread, strength) =
    each((-3.0, 1.0, 3.0), (-3.0, 5.0, 5.457208460), (0.0, 0.125, 1.781714928))
  mark = marker(Input.normal("x", 0.0, 1.0), 0, [shift - spread, shift + spread])
  expect (mark.shift, mark.spread) == (shift, spread) and mark.strength.is_near(strength, 1e-9)
}

test "a single case is its own range" {
  mark = marker(Input.normal("x", 0.0, 1.0), 0, [2.0])
  expect (mark.low, mark.median, mark.high, mark.spread) == (2.0, 2.0, 2.0, 0.0)
  expect mark.strength == F64.infinity()
}

// The 200 scores are spread fairly over 20 narrow ranges, which are spread fairly themselves.
fn strength_in_twenty_ranges(family_count: Size) -> F64 {
  batch = List.filled_by(200, at => {
    score = score_at((F64(at % 20) + 0.5) / 20.0 + F64(at / 20) * 1e-7)
    Sample { scores: [score], severity: 0.0, family: at % family_count }
  })

  strongest_first([Input.normal("x", 0.0, 1.0)], batch)[0].strength
}

test "scores that bunch make a strong marker, unless each bunch is just one family" {
  expect strength_in_twenty_ranges(200) > 4.0 and strength_in_twenty_ranges(20) < 0.1
}

// Finds by bisection the score that has this chance of a lower one.
fn score_at(chance_below: F64) -> F64 {
  var low = -10.0, high = 10.0
  for _ in 0..60 {
    middle = (low + high) / 2.0
    if 0.5 * (-middle / F64(2).sqrt()).erfc() < chance_below { low = middle } else { high = middle }
  }

  low
}

// A range that an input falls in with a chance of 10^-rarity. Place 0 is its low tail, 5 is around
// its median and 10 is its high tail.
data Band { rarity: Rarity, place: Place }
type Rarity = Int where 0 <= it <= 9
type Place = Int where 0 <= it <= 10

// The strength of an input whose bad cases are spread fairly over the band.
fn Band.strength(self) -> F64 {
  chance = F64(10).powi(-@rarity)
  start = (1.0 - chance) * F64(@place) / 10.0
  scores = List.filled_by(50, at => score_at(start + chance * (F64(at) + 0.5) / 50.0))
  marker(Input.normal("x", 0.0, 1.0), 0, scores).strength
}

test "an input that's held to a rarer range is a stronger marker, wherever the ranges lie" (
  one: Band,
  other: Band,
) {
  if one.rarity > other.rarity { expect one.strength() > other.strength() }
}

test "the markers rank the inputs by how much they matter, and say which way they run" {
  marks = run(normals(3), x => 0.6 * x[1] - 0.8 * x[2], 4.0).report().markers()
  expect marks.map(mark => (mark.name, mark.index)) == [("x2", 2), ("x1", 1), ("x0", 0)]

  // A standard normal number averages 4.2256, given that it's above 4.
  expect marks[0].shift.is_near(-0.8 * 4.2256, 0.15) and marks[1].shift.is_near(0.6 * 4.2256, 0.15)
  expect marks[2].strength < 0.2
}

test "a marker gives the failing range in the input's own units" {
  mark = run([Input.uniform("x", 0.0, 1000.0)], x => x[0], 999.0).report().markers()[0]
  expect mark.usual == 500.0 and mark.median.is_near(999.5, 0.04)
  expect mark.low.is_near(999.05, 0.02) and mark.high.is_near(999.95, 0.02)
}

test "a marker's index tells apart inputs that share a name" {
  marks = run(List.filled(3, Input.normal("x", 0.0, 1.0)), x => x[2], 4.75).report().markers()
  expect marks.map(mark => mark.name) == ["x", "x", "x"]
  expect marks[0].index == 2 and marks[0].strength.is_near(5.25, 0.005)
  expect marks[1..].all(mark => mark.strength < 0.2)
}

test "an input that's bad at both extremes is a marker, though its mean is ordinary" {
  marks = run(normals(2), x => x[1].abs() + 0.2 * x[0], 4.0).report().markers()
  expect marks[0].name == "x1" and marks[0].spread > 3.0
  expect marks[0].low < -3.0 and marks[0].high > 3.0
}

test "an input that fails in a narrow band at its usual value outranks those that are ignored" {
  marks = run(normals(20), x => -x[0].abs(), -1e-6, small).report().markers()
  expect marks[0].name == "x0"
}

test "a narrow band and a tail are the first two markers of ten" {
  found = run(normals(10), x => min(1.0 - 1000.0 * (x[7] - 1.0).abs(), x[2] - 3.0), 0.0)
  expect found.report().markers()[..2].map(mark => mark.index).sorted() == [2, 7]
}

// Failure needs an input to be in one of a few ranges, which are 10^-narrowness wide. Each center
// is in halves of a deviation, and may repeat.
data Ranges { centers: [HalfScore; 4], narrowness: Narrowness }
type HalfScore = Int where -4 <= it <= 4
type Narrowness = Int where 2 <= it <= 4

fn Ranges.severity(self, score: F64) -> F64 {
  -(@centers.map(center => (score - F64(center) / 2.0).abs()).min() else never)
}

test "an input that's held to a few unlikely ranges is a strong marker, wherever they lie" (
  ranges: Ranges,
  seed: u32,
) {
  half_width = 0.5 * F64(10).powi(-ranges.narrowness)
  found = run(normals(6), x => ranges.severity(x[3]), -half_width, small, random.new(seed))
  :reached(report) = found.outcome else return
  first = report.markers()[0]
  expect first.index == 3 and first.strength >= 2.0
}
