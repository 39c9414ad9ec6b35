// Long-haul traces, which are drawn by hand from the place where something happens.
import random
import ../rules/trace { Nanoseconds, Trace }

// There are 7,500 points. The fiber loses 0.2 dB a kilometer, and comes to −31 dB at the point
// numbered `at`. From there on, `level_past` gives the level so many meters farther.
pub fn long_shot(
  level_past: fn(F64) -> F64,
  pulse: Nanoseconds = 10_000,
  spacing: F64 = 16.0,
  at: Int = 5000,
) -> Trace {
  levels = List.filled_by(7500, i => {
    past = F64(i - at) * spacing
    (if i < at { -31.0 - 0.0002 * past } else { level_past(past) }).round_to(4)
  })

  Trace { start: 0.0, spacing, pulse, levels }
}

// Adds noise that's even in power, and whose deviation is at the level `noise`.
pub fn with_noise(shot: Trace, noise: F64, seed: Int) -> Trace {
  var rng = random.new(seed), levels = List<F64>()
  for level in shot.levels {
    power = (10.0).pow(level / 5.0) + (10.0).pow(noise / 5.0) * rng.normal()
    levels.push((5.0 * power.abs().log10()).round_to(4))
  }

  Trace { ..shot, levels }
}
