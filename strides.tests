// The first input's scores are spread evenly over a band, and the second's from -2 to 2.
fn seeds_in_band(low: F64, width: F64, families: Size) -> List<Sample> {
  List.filled_by(60, at => {
    place = F64(at) / 59.0
    Sample {
      scores: [low + width * place, 4.0 * place - 2.0],
      severity: 0.0,
      family: at % families,
    }
  })
}

test "only an input in a narrow range gets a shorter stride, which is in step with its width" {
  width = each(0.4, 1e-3, 1e-9)
  var strides = Strides(2)
  strides.fit(seeds_in_band(each(-4.0, 0.0, 1.0), width, each(6, 60)))
  expect (strides.of_input(0) / width).is_near(0.24, 1e-4)
  expect strides.of_input(1) == 0.6
}

test "an input in a wide range keeps the common stride" {
  var strides = Strides(2)
  strides.fit(seeds_in_band(3.0, each(0.5, 9.0), 60))
  expect strides == Strides(2)
}

test "the seeds of a few families leave the strides as they were" {
  before = Strides { common: 0.3, shares: [0.01, 0.02] }
  var strides = copy before
  strides.fit(seeds_in_band(1.0, each(0.0, 1e-6, 3.0), each(1..=5)))
  expect strides == before
}

test "tuning moves all the strides together, and none past 1" {
  var strides = Strides { common: 0.5, shares: [1.0, 0.01] }
  strides.tune(false, 1.0)
  expect strides.of_input(0) < 0.5 and strides.of_input(1) == 0.01 * strides.of_input(0)
  strides.tune(true, 100.0)
  expect strides.of_input(0) == 1.0 and strides.of_input(1) == 0.01
}
