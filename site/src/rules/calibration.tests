import random

// Each sample's noise is the mean of the last `run` random numbers, scaled back up to 0.05 dB.
fn noisy(run: Int) -> Signal {
  var rng = random.new(7)
  draws = List.filled_by(5000 + run, _ => rng.normal())
  levels = List.filled_by(5000, i => {
    step = if i > 2500 { 2.0 } else { 0.0 }
    0.05 * draws[i..i + run].sum() / F64(run).sqrt() - 0.0004 * F64(i) - step
  })

  calibrate(Trace { start: 0.0, spacing: 1.0, pulse: 200, levels }, 5000)
}

test "the slope and the noise are found in spite of a step" {
  signal = noisy(1)
  expect signal.slope.is_near(-0.0004, 0.00005)
  expect signal.noise_at(1000).is_near(0.05, 0.01)
  expect signal.memory < 1.3
}

test "samples that share their noise count for less" { expect noisy(5).memory.is_near(5.0, 1.2) }
