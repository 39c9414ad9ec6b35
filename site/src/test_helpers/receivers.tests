// Receivers other than the simulator's, and random lines to try them on.
import random
import ../rules/route { Pole, Route }
import ../rules/simulator { Feature, Fiber, Shot }
import ../rules/trace { Nanoseconds, Trace }
import ../rules/units
import ./chance { between }
import ./simulated { connector, cut, splice }

// The noise is even in power, and its deviation is the level 0. `tail_share` of the light goes to a
// tail that decays over `tail_meters`, and the rest, with the noise, over `lag_meters`. Levels are
// held between `floor` and `ceiling`. Power that the noise makes negative is shown at the floor,
// unless it's rectified. With `padding`, a distance and a level, nothing is recorded from there on.
pub data Receiver {
  tail_share: F64 = 0.002,
  tail_meters: F64 = 11.0,
  lag_meters: F64 = 0.0,
  floor: F64 = -5.0,
  ceiling: F64 = 60.0,
  is_rectified: Bool = false,
  padding: (F64, F64)? = none,
}

// The fiber is `margin` decibels above the noise where it ends, and its cable is `cable` long.
pub data Line { fiber: Fiber, end: F64, cable: F64, margin: F64, shot: Shot }

pub fn Receiver.trace(self, line: Line) -> Trace {
  shot = line.shot
  gain = (10.0).pow(line.margin / 5.0) / line.fiber.returned(line.end)
  (slow, fast) = ((-shot.spacing / @tail_meters).exp(), (-shot.spacing / @lag_meters).exp())

  var rng = random.new(shot.seed), tail = 0.0, prompt = 0.0, noise = 0.0, levels = List<F64>()
  for light in simulator.light(line.fiber, shot) {
    tail = slow * tail + (1.0 - slow) * light
    prompt = fast * prompt + (1.0 - fast) * light
    noise = fast * noise + (1.0 - fast * fast).sqrt() * rng.normal()
    power = gain * ((1.0 - @tail_share) * prompt + @tail_share * tail) + noise
    level = 5.0 * max(if @is_rectified { power.abs() } else { power }, 1e-9).log10()
    levels.push(level.clamp(@floor, @ceiling).round_to(3))
  }

  if @padding is some((from, level)) {
    levels[(from / shot.spacing).to_int_clamped(0, levels.size)..].fill(level)
  }

  Trace { start: 0.0, spacing: shot.spacing, pulse: shot.pulse, levels }
}

// Its tail is the usual one, and its speed, floor and ceiling are drawn.
pub fn random_receiver(seed: Int, pulse: Nanoseconds = 10) -> Receiver {
  var rng = random.stream(seed, 2)
  Receiver {
    lag_meters: if rng.chance(0.3) { 0.0 } else { between(edit rng, 0.0, 0.07 * F64(pulse)) },
    floor: if rng.chance(0.2) { -20.0 } else { between(edit rng, -8.0, 1.0) },
    ceiling: if rng.chance(0.5) { 60.0 } else { between(edit rng, 26.0, 32.0) },
    is_rectified: rng.chance(0.5),
  }
}

// It has splices and connectors, and ends at a break or at the far end, usually with a spike.
pub fn random_line(seed: Int, pulse: Nanoseconds = 10, spacing: F64 = 0.16) -> Line {
  var rng = random.stream(seed, 1)
  cable = (spacing * between(edit rng, 6000.0, 16_000.0)).round()
  end = if rng.chance(0.3) { cable } else { (cable * between(edit rng, 0.3, 0.9)).round() }

  port = between(edit rng, -55.0, -30.0)
  var features: List<Feature> = [Feature { cause: :instrument, at: 0.0, reflectance: port }]
  var at = spacing * between(edit rng, 1200.0, 4000.0)
  while at < end - 1200.0 * spacing {
    features.push(
      if rng.chance(0.5) {
        splice(at, between(edit rng, 0.1, 0.6))
      } else {
        connector(at, between(edit rng, 0.2, 0.8), reflectance: between(edit rng, -55.0, -25.0))
      }
    )
    at += spacing * between(edit rng, 1200.0, 4000.0)
  }

  reflectance = if rng.chance(0.85) { some(between(edit rng, -55.0, -14.0)) } else { none }
  features.push(cut(end, reflectance: reflectance))
  shot = Shot { pulse, range: cable * between(edit rng, 1.1, 1.5), seed, spacing }
  Line { fiber: Fiber { features }, end, cable, margin: between(edit rng, 11.0, 16.0), shot }
}

pub fn Line.route(self) -> Route {
  Route([Pole { name: "A", at: 0 }, Pole { name: "B", at: units.length(@cable) }])
}

// 3,000 m of cable that's broken at 1,536 m, in a trace that goes on to 2,624 m.
pub fn broken_line(reflectance: F64, margin: F64, seed: Int) -> Line {
  features: List<Feature> = [splice(700.0, 0.2), cut(1536.0, reflectance: reflectance)]
  shot = Shot { pulse: 10, range: 2624.1, seed, spacing: 0.16 }
  Line { fiber: Fiber { features }, end: 1536.0, cable: 3000.0, margin, shot }
}

// A break with nothing before it but the instrument's own connector.
pub fn bare_line(end: F64, reflectance: F64?, shot: Shot, port: F64 = -35.0) -> Line {
  instrument = Feature { cause: :instrument, at: 0.0, reflectance: port }
  fiber = Fiber { features: [instrument, cut(end, reflectance: reflectance)] }
  Line { fiber, end, cable: 2.0 * shot.range, margin: 15.0, shot }
}
