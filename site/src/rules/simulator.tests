// The noise is turned far down, so that each level can be checked against a sum done by hand.
fn quiet_levels(features: List<Feature>) -> List<F64> {
  shoot(Fiber { features }, Shot { pulse: 100, range: 5000.0, seed: 1, signal: 30.0 }).levels
}

test "fiber slopes by its attenuation, and a splice is a step" {
  levels = quiet_levels([Feature { cause: :splice, at: 1500.0, loss: 0.4 }])
  expect (levels[200] - levels[1200]).is_near(0.35, 0.002)
  expect (levels[1000] - levels[2000]).is_near(0.75, 0.002)
}

test "a reflectance equal to the backscatter doubles the power" {
  levels = quiet_levels([Feature { cause: :connector, at: 1000.0, reflectance: -60.0 }])
  expect (levels[1009] - levels[999]).is_near(1.5, 0.02)
}

test "two strong reflections make an echo at twice their distance" {
  levels = quiet_levels([
    Feature { cause: :instrument, at: 0.0, reflectance: -20.0 },
    Feature { cause: :connector, at: 1000.0, reflectance: -20.0 },
  ])
  expect (levels[2009] - levels[1999]).is_near(1.5, 0.02)
  expect (levels[1900] - levels[2100]).is_near(0.07, 0.002)
}

test "only noise comes back from beyond a break" {
  levels = quiet_levels([Feature { cause: :cut, at: 3000.0 }])
  expect levels[2999] > -2.0 and levels[3100..].all(level => level < -26.0)
}
