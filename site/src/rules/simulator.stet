// Makes the trace that an instrument would record on a known fiber. It works in linear power, and
// shares no logic with the analysis, so it also serves as the analysis's examiner.
import random
import ./trace { Nanoseconds, Trace }

pub table Cause | label: Str {
  instrument    | "instrument"
  splice        | "splice"
  bend          | "tight bend"
  connector     | "connector"
  cut           | "break"
  far_end       | "far end"
}

// `at` is in meters of fiber. `loss` and `reflectance` are in decibels.
pub data Feature { cause: Cause, at: F64, loss: F64 = 0.0, reflectance: F64? = none }

pub fn Feature.is_end(self) -> Bool { @cause is :cut | :far_end }

// `attenuation` is in decibels per kilometer.
pub data Fiber { features: List<Feature>, attenuation: F64 = 0.35 }

// `range` and `spacing` are in meters. `signal` is how many decibels a 100 ns pulse's backscatter
// starts above the noise.
pub data Shot { pulse: Nanoseconds, range: F64, seed: Int, spacing: F64 = 1.0, signal: F64 = 16.0 }

// The receiver clips at this many decibels above the first backscatter.
const headroom = 9.0

// The level of the noise, and the lowest level that the instrument reports.
const noise_level = -30.0
const lowest_level = -35.0

pub fn shoot(fiber: Fiber, shot: Shot) -> Trace {
  lag = (0.12 * F64(shot.pulse) * trace.meters_per_nanosecond + 0.6) / shot.spacing
  levels = receive(light(fiber, shot), shot, lag)
  Trace { start: 0.0, spacing: shot.spacing, pulse: shot.pulse, levels }
}

// The power that reaches the receiver at each sample, as a share of the first backscatter.
pub fn light(fiber: Fiber, shot: Shot) -> List<F64> {
  count = (shot.range / shot.spacing).to_int_clamped(trace.min_samples, 1_000_000)
  pulse_meters = F64(shot.pulse) * trace.meters_per_nanosecond
  width = (pulse_meters / shot.spacing).round().to_int_clamped(1, count)

  var power = smear(List.filled_by(count, i => fiber.returned(F64(i) * shot.spacing)), width)
  for (meters, strength) in fiber.reflections() + fiber.echoes() {
    first = (meters / shot.spacing).ceil().to_int_clamped(0, count)
    height = strength / ratio(trace.backscatter(shot.pulse))
    for i in first..min(first + width, count) { power[i] += height }
  }

  power
}

fn ratio(decibels: F64) -> F64 { (10.0).pow(decibels / 10.0) }

// The share of the light that survives the trip to this distance and back.
pub fn Fiber.returned(self, meters: F64) -> F64 {
  var loss = @attenuation * meters / 1000.0
  for feature in @features {
    if feature.at >= meters { continue }
    if feature.is_end() { return 0.0 }
    loss += feature.loss
  }

  ratio(-2.0 * loss)
}

fn Fiber.mirrors(self) -> List<(F64, F64)> {
  lit = @features.filter(feature => @returned(feature.at) > 0.0)
  lit.filter_map(feature => (feature.at, ratio(try feature.reflectance)))
}

// Each of these is a distance, and the share of the pulse that comes back from there.
fn Fiber.reflections(self) -> List<(F64, F64)> {
  @mirrors().map(((at, share)) => (at, share * @returned(at)))
}

// Light that's reflected back, then forward and then back again arrives late, and so seems to
// come from farther away.
fn Fiber.echoes(self) -> List<(F64, F64)> {
  var found = List<(F64, F64)>()
  direct = @reflections()
  for (turn, turn_share) in @mirrors() {
    beyond = direct.filter(((at, _)) => at > turn)
    for (first, first_share) in beyond {
      for (second, second_share) in beyond {
        strength = first_share * turn_share * second_share / @returned(turn)
        found.push((first + second - turn, strength))
      }
    }
  }

  found
}

// At any moment, light is coming back from a whole pulse's length of fiber.
fn smear(power: [F64], width: Int) -> List<F64> {
  var sum = 0.0, smeared = List<F64>()
  for i, value in power {
    sum += value - (power.get(i - width) else 0.0)
    smeared.push(max(sum, 0.0) / F64(width))
  }

  smeared
}

// The receiver takes `lag` samples to respond, which leaves a tail after each reflection, and it
// adds its own noise.
fn receive(power: [F64], shot: Shot, lag: F64) -> List<F64> {
  signal = shot.signal + 5.0 * (F64(shot.pulse) / 100.0).log10()
  gain = ratio(2.0 * signal)
  memory = (-1.0 / lag).exp()

  var rng = random.new(shot.seed), output = 0.0, noise = 0.0, levels = List<F64>()
  for value in power {
    output = memory * output + (1.0 - memory) * value * gain
    noise = memory * noise + (1.0 - memory * memory).sqrt() * rng.normal()
    level = noise_level + 5.0 * max((output + noise).abs(), 1e-9).log10()
    levels.push(level.clamp(lowest_level, noise_level + signal + headroom).round_to(3))
  }

  levels
}
