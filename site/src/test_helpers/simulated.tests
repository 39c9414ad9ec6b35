// Fibers for the page's own simulator, and their traces.
import ../rules/simulator { Feature, Fiber, Shot }
import ../rules/trace { Nanoseconds, Trace }

pub fn splice(at: F64, loss: F64) -> Feature { Feature { cause: :splice, at, loss } }

pub fn connector(at: F64, loss: F64, reflectance: F64 = -48.0) -> Feature {
  Feature { cause: :connector, at, loss, reflectance }
}

pub fn cut(at: F64, reflectance: F64? = none) -> Feature {
  Feature { cause: :cut, at, reflectance }
}

// Six kilometers of trace, a sample to the meter, so that an index is also a distance.
pub fn shoot(
  features: List<Feature>,
  pulse: Nanoseconds = 100,
  seed: Int = 1,
  port: F64 = -45.0,
  signal: F64 = 16.0,
) -> Trace {
  instrument = Feature { cause: :instrument, at: 0.0, reflectance: port }
  fiber = Fiber { features: [instrument] + features }
  simulator.shoot(fiber, Shot { pulse, range: 6000.0, seed, signal })
}
