// Traces that are drawn from straight lines, and owe nothing to the simulator.
import random
import ../rules/trace { Nanoseconds, Trace }

const ceiling = -1.0
const floor = -35.0

// Holds the trace at its ceiling for `top` meters, and then falls by `fall` decibels a meter.
pub data Dazzle { at: F64, top: F64, fall: F64 = 0.5 }

pub fn Dazzle.level_at(self, meters: F64) -> F64 {
  if meters < @at { floor } else { ceiling - @fall * max(0.0, meters - @at - @top) }
}

// Each of `losses` is a distance and a loss, and each of `spikes` a distance and the level of the
// six points from there. `noise` is added to all that isn't held at the ceiling.
pub data Sketch {
  pulse: Nanoseconds,
  end: F64,
  losses: List<(F64, F64)> = [],
  dazzles: List<Dazzle> = [],
  spikes: List<(F64, F64)> = [],
  noise: F64 = 0.0,
  seed: Int = 0,
}

// The level that there would be with no dazzles.
pub fn Sketch.fiber_at(self, meters: F64) -> F64 {
  if meters >= @end { return floor }
  -15.0 - 0.00035 * meters - @losses.sum(((at, loss)) => if meters >= at { loss } else { 0.0 })
}

// There are 5,000 points, half a meter apart.
pub fn Sketch.trace(self) -> Trace {
  var rng = random.new(@seed), levels = List<F64>()
  for i in 0..5000 {
    meters = 0.5 * F64(i)
    level = @spikes.first_where(((at, _)) => at <= meters < at + 3.0).map(it => it.1)
      else max(@fiber_at(meters), @dazzles.map(it => it.level_at(meters)).max() else floor)
    levels.push((if level != ceiling { level + @noise * rng.normal() } else { level }).round_to(3))
  }

  Trace { start: 0.0, spacing: 0.5, pulse: @pulse, levels }
}
