// The generated jobs. Each is a line of poles, with a fiber strung along it.
import random
import ./route { Pole, Route }
import ./simulator { Cause, Feature, Fiber, Shot }
import ./ties { Slack }
import ./trace { Nanoseconds, Trace }
import ./units

pub table Sample | title: Str        | story: Str {
  storm          | "After the storm" | "A village lost its service overnight. Somewhere a branch is lying on the cable."
  mirrors        | "Hall of mirrors" | "One dirty connector fills the trace with echoes, and a real fault hides among them."
  cabinet        | "Crowded cabinet" | "This new line is whole, but its joints are packed close. Shorten the pulse to part them."
  chewed         | "The chewed coil" | "The light stops with no flash at all. Squirrels have been seen on the spare loops."
  mystery        | "Mystery fault"   | "This line is made up on the spot, and the page sees only its trace and its poles."
}

pub const pulses: List<Nanoseconds> = [30, 100, 300, 1000]

// A route, and what's really on its fiber.
pub data Site { route: Route, fiber: Fiber, seed: Int }

pub fn Site.shoot(self, pulse: Nanoseconds) -> Trace {
  range = (@route.fiber_for(@route.cable_length()) * 1.12 / 500.0).ceil() * 500.0
  simulator.shoot(@fiber, Shot { pulse, range, seed: @seed })
}

// What there is at one pole. Each part's `at` is in meters of cable from where its coil starts, so
// a part may also be out on the next span.
data Stop { pole: Int, coil: F64 = 0.0, note: Text = "", parts: List<Feature> = [] }

fn part(cause: Cause, at: F64, loss: F64 = 0.0, reflectance: F64? = none) -> Feature {
  Feature { cause, at, loss, reflectance }
}

fn office(reflectance: F64) -> Stop {
  parts: List<Feature> = [part(:instrument, 0.0, reflectance: reflectance)]
  Stop { pole: 0, coil: 100.0, note: "Launch lead", parts }
}

fn closure(pole: Int, coil: F64, loss: F64) -> Stop {
  Stop { pole, coil, note: "Splice closure", parts: [part(:splice, coil / 2.0, loss: loss)] }
}

fn panel(pole: Int, coil: F64, loss: F64, reflectance: F64) -> Stop {
  parts: List<Feature> = [part(:connector, coil / 2.0, loss: loss, reflectance: reflectance)]
  Stop { pole, coil, note: "Patch cabinet", parts }
}

fn spare(pole: Int, coil: F64) -> Stop { Stop { pole, coil, note: "Spare loop" } }

fn terminal(pole: Int) -> Stop {
  Stop { pole, coil: 20.0, note: "Far terminal", parts: [part(:far_end, 20.0, reflectance: -32.0)] }
}

// `seed` only matters to the mystery.
pub fn Sample.site(self, seed: Int = 0) -> Site {
  match self {
    :storm => build(11, [
      office(-20.0),
      closure(9, 40.0, 0.14),
      spare(16, 60.0),
      panel(22, 30.0, 0.52, -19.0),
      closure(31, 50.0, 0.46),
      spare(38, 80.0),
      closure(52, 40.0, 0.09),
      Stop { pole: 57, coil: 60.0, note: "Road crossing" },
      Stop { pole: 60, parts: [part(:cut, 34.0, reflectance: -38.0)] },
      closure(68, 40.0, 0.1),
      terminal(76),
    ])
    :mirrors => build(23, [
      office(-15.0),
      panel(13, 30.0, 0.61, -14.0),
      spare(20, 50.0),
      closure(33, 40.0, 0.12),
      panel(40, 60.0, 0.95, -50.0),
      spare(47, 60.0),
      Stop { pole: 49, parts: [part(:cut, 52.0, reflectance: -42.0)] },
      closure(58, 40.0, 0.1),
      terminal(66),
    ])
    :cabinet => build(37, [
      office(-45.0),
      closure(10, 40.0, 0.08),
      Stop {
        pole: 21,
        coil: 60.0,
        note: "Patch cabinet",
        parts: [
          part(:connector, 15.0, loss: 0.35, reflectance: -50.0),
          part(:connector, 45.0, loss: 0.3, reflectance: -47.0),
        ],
      },
      closure(33, 40.0, -0.11),
      closure(42, 30.0, 0.22),
      closure(44, 30.0, 0.41),
      spare(50, 60.0),
      terminal(58),
    ])
    :chewed => build(41, [
      office(-45.0),
      spare(7, 90.0),
      closure(15, 50.0, 0.1),
      spare(23, 120.0),
      panel(30, 40.0, 0.38, -47.0),
      Stop { pole: 37, coil: 70.0, note: "Spare loop", parts: [part(:bend, 30.0, loss: 1.1)] },
      Stop { pole: 46, coil: 120.0, note: "Spare loop", parts: [part(:cut, 64.0)] },
      closure(55, 40.0, 0.1),
      terminal(63),
    ])
    :mystery => build(seed, random_stops(seed))
  }
}

fn random_stops(seed: Int) -> List<Stop> {
  var rng = random.stream(seed, 1)
  last = 55 + rng.below(25)
  broken_after = last / 2 + rng.below(last / 2 - 1)

  var stops: List<Stop> = [office(-18.0 - 8.0 * rng.float())], pole = 5 + rng.below(6)
  while pole < last - 2 {
    if pole != broken_after { stops.push(random_stop(edit rng, pole)) }
    pole += 5 + rng.below(7)
  }

  reflectance = if rng.chance(0.7) { some(-50.0 + 25.0 * rng.float()) } else { none }
  cut = part(:cut, 5.0 + 50.0 * rng.float(), reflectance: reflectance)
  stops + [Stop { pole: broken_after, parts: [cut] }, terminal(last)]
}

fn random_stop(edit rng: random.Rng, pole: Int) -> Stop {
  coil = F64(30 + 10 * rng.below(7))
  share = F64(rng.below(100)) / 100.0
  match rng.below(10) {
    0..=3 => closure(pole, coil, (0.08 + 0.45 * share * share).round_to(2))
    4 | 5 => panel(pole, coil, (0.2 + 0.6 * share).round_to(2), -54.0 + 10.0 * rng.float())
    6 => panel(pole, coil, (0.4 + 0.5 * share).round_to(2), -24.0 + 8.0 * rng.float())
    else => spare(pole, coil)
  }
}

const slack: Slack = 1.5

// Puts up the poles, a random span apart, and strings the fiber along them.
fn build(seed: Int, stops: List<Stop>) -> Site {
  var rng = random.new(seed), poles = List<Pole>(), features = List<Feature>()
  var walked = 0.0, coiled = 0.0
  for number in 0..=(stops.map(stop => stop.pole).max() else 0) {
    stop = stops.first_where(it => it.pole == number) else Stop { pole: number }
    name = if number == 0 { "Office" } else { "Pole {number}" }
    poles.push(Pole {
      name,
      at: units.length(walked),
      coil: units.length(stop.coil),
      note: stop.note,
    })

    for it in stop.parts {
      cable = walked + coiled + it.at
      features.push(Feature { ..it, at: cable * (1.0 + F64(slack.units) / 10_000.0) })
    }

    coiled += stop.coil
    walked += F64(62 + rng.below(40))
  }

  Site { route: Route(poles, slack: slack), fiber: Fiber { features }, seed }
}

// Returns the features that the light reaches, in order.
pub fn Site.lit_features(self) -> List<Feature> {
  in_order = @fiber.features.sorted_by(feature => feature.at)
  in_order[..(in_order.find_where(feature => feature.is_end()) else (in_order.size - 1)) + 1]
}
