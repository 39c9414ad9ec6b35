import ./simulator { Feature, Fiber, Shot }
import ./trace { Nanoseconds, Trace }

pub fn splice(at: F64, loss: F64) -> Feature { Feature { cause: :splice, at, loss } }

pub fn connector(at: F64, loss: F64, reflectance: F64 = -48.0) -> Feature {
  Feature { cause: :connector, at, loss, reflectance }
}

pub fn cut(at: F64, reflectance: F64? = none) -> Feature {
  Feature { cause: :cut, at, reflectance }
}

// Six kilometers of trace, a sample to the meter, so that an index is also a distance.
pub fn shoot(
  features: List<Feature>,
  pulse: Nanoseconds = 100,
  seed: Int = 1,
  port: F64 = -45.0,
  signal: F64 = 16.0,
) -> Trace {
  instrument = Feature { cause: :instrument, at: 0.0, reflectance: port }
  fiber = Fiber { features: [instrument] + features }
  simulator.shoot(fiber, Shot { pulse, range: 6000.0, seed, signal })
}

// A unit's word in a heading, its length in meters, and that of a coil that has no unit beside it.
pub const unit_words: List<(Text, F64, F64)> = [
  ("m", 1.0, 1.0),
  ("km", 1000.0, 1.0),
  ("ft", 0.3048, 0.3048),
  ("yd", 0.9144, 0.9144),
  ("yds", 0.9144, 0.9144),
  ("yard", 0.9144, 0.9144),
  ("yards", 0.9144, 0.9144),
  ("kft", 304.8, 0.3048),
  ("kilofeet", 304.8, 0.3048),
  ("mi", 1609.344, 0.3048),
  ("mile", 1609.344, 0.3048),
  ("miles", 1609.344, 0.3048),
]
