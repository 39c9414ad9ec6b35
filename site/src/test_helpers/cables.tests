// Cables whose traces are drawn from their plans, and owe nothing to the simulator. Distances are
// in meters, and levels and losses in decibels.
import random
import ../rules/survey { Survey }
import ../rules/trace { Nanoseconds, Trace }
import ../rules/units
import ./findings { listed }

const dark = -35.0
const ceiling = -1.0

// It's a connector if it has a spike, which is that many decibels high and a pulse long.
pub data Joint { at: Int, loss: F64, spike: F64 = 0.0 }

pub fn splices(places: List<Int>, loss: F64 = 0.2) -> List<Joint> {
  places.map(at => Joint { at, loss })
}

// It loses `extra` decibels a kilometer more than dry cable.
pub data Wet { from: Int, to: Int, extra: F64 = 0.3 }

// The trace is `depth` decibels low for this length, but no lower than the dark. It then climbs
// back, by nearly two thirds of what's left in each `recovery` meters.
pub data Dip { from: Int, length: Int, depth: F64 = 20.0, recovery: F64 = 0.0 }

fn Dip.depth_at(self, meters: F64) -> F64 {
  past = meters - F64(@from + @length)
  if meters < F64(@from) or (past >= 0.0 and @recovery == 0.0) { return 0.0 }
  if past < 0.0 { @depth } else { @depth * (-past / @recovery).exp() }
}

// Holds the trace at its ceiling for `top` meters, and then falls by `fall` decibels a meter.
pub data Dazzle { at: Int, top: F64, fall: F64 = 0.5 }

pub fn Dazzle.level_at(self, meters: F64) -> F64 {
  past = meters - F64(@at)
  if past < 0.0 { dark } else { ceiling - @fall * max(0.0, past - @top) }
}

// The trace has `count` points. It begins at the level `start`, falls by `attenuation` each
// kilometer, and is dark from `end` on. Each of `spikes` is a distance, lit or dark, and the level
// of the trace for a pulse from there. The fiber's points are `ripple` high and low by turns, and
// `noise` is added to all that isn't held at the ceiling. Levels are rounded to `decimals` places.
pub data Cable {
  pulse: Nanoseconds = 100,
  spacing: F64 = 1.0,
  count: Int = 25_000,
  start: F64 = -15.0,
  attenuation: F64 = 0.2,
  end: Int = 18_000,
  joints: List<Joint> = [],
  wet: List<Wet> = [],
  dips: List<Dip> = [],
  dazzles: List<Dazzle> = [],
  spikes: List<(F64, F64)> = [],
  ripple: F64 = 0.0,
  noise: F64 = 0.0,
  seed: Int = 0,
  decimals: Int = 4,
}

// A plain `Cable {}` goes with `long_route`, and this with `short_route`.
pub const short_cable = Cable {
  pulse: 30,
  spacing: 0.5,
  count: 5000,
  attenuation: 0.35,
  end: 1200,
  decimals: 3,
}

// This goes with `long_haul_route`. Its fiber comes to −31 dB where it ends, at the point numbered
// `at`. With a pulse of 4,000 ns or more, the points are 16 m apart, so that's usually 80 km out.
pub fn long_haul_cable(pulse: Nanoseconds = 10_000, at: Int = 5000) -> Cable {
  spacing = min(16, pulse / 250)
  end = at * spacing
  Cable { pulse, spacing: F64(spacing), count: 7500, start: -31.0 + 0.0002 * F64(end), end }
}

// A spike's length, which is at least a point's.
pub fn Cable.pulse_meters(self) -> Int {
  max(@spacing, 0.102 * F64(@pulse)).round().to_int() else panic("it's a length")
}

// The level of the lit fiber, with none of the receiver's spikes or dips.
fn Cable.fiber_at(self, meters: F64) -> F64 {
  @start
    - @attenuation / 1000.0 * meters
    - @joints.sum(it => if F64(it.at) <= meters { it.loss } else { 0.0 })
    - @wet.sum(it => it.extra * (meters.clamp(F64(it.from), F64(it.to)) - F64(it.from)) / 1000.0)
}

// The level that there would be with no dazzles and no noise.
pub fn Cable.undazzled_at(self, index: Int) -> F64 {
  (meters, width) = (F64(index) * @spacing, F64(@pulse_meters()))
  if @spikes.first_where(((at, _)) => at <= meters < at + width) is some((_, level)) {
    return level
  }

  if meters >= F64(@end) { return dark }

  spike = @joints.first_where(it => 0.0 <= meters - F64(it.at) < width)?.spike else 0.0
  ripple = if index % 2 == 0 { @ripple } else { -@ripple }
  max(dark, @fiber_at(meters) + spike + ripple - @dips.sum(it => it.depth_at(meters)))
}

pub fn Cable.trace(self) -> Trace {
  var rng = random.new(@seed), levels = List<F64>()
  for i in 0..@count {
    var level = @undazzled_at(i)
    for dazzle in @dazzles { level = max(level, dazzle.level_at(F64(i) * @spacing)) }
    if level != ceiling { level += @noise * rng.normal() }
    levels.push(level.round_to(@decimals))
  }

  Trace { start: 0.0, spacing: @spacing, pulse: @pulse, levels }
}

// In place of the dark, `level_past` gives the level so many meters past the end.
pub fn Cable.trace_ending_in(self, level_past: fn(F64) -> F64) -> Trace {
  var shot = @trace()
  for i in 0..@count {
    past = shot.meters_at(i) - F64(@end)
    if past >= 0.0 { shot.levels[i] = level_past(past).round_to(@decimals) }
  }

  shot
}

// Adds noise that's even in power, and whose deviation is at the level `noise`.
pub fn with_noise(shot: Trace, noise: F64, seed: Int) -> Trace {
  var rng = random.new(seed), levels = List<F64>()
  for level in shot.levels {
    power = (10.0).pow(level / 5.0) + (10.0).pow(noise / 5.0) * rng.normal()
    levels.push((5.0 * power.abs().log10()).round_to(4))
  }

  Trace { ..shot, levels }
}

// Lists each way in which the survey differs from the plan. A distance may be out by a sample and
// half a pulse, and a loss by 0.02 dB. With noise, a step may be a pulse early, since it could be a
// ramp, and a loss may be out by its margin.
pub fn Cable.mistakes(self) -> List<Text> {
  survey = Survey(@trace())
  if survey.events.size != @joints.size + 2 or survey.end() is not some(end) {
    return [listed(survey)]
  }

  var wrong = List<Text>()
  leeway = @spacing + F64(@pulse_meters() / 2)
  if not units.to_float(end.at).is_near(F64(@end), leeway) { wrong.push("it ends at {end.at}") }
  total = units.to_level(survey.total_loss() else 0)
  planned = @start - @fiber_at(F64(@end))
  if not total.is_near(planned, 0.02 + 3.0 * @noise) { wrong.push("the total is {total}") }

  for index, joint in @joints {
    event = survey.events[index + 1]
    early = if @noise > 0.0 and joint.spike == 0.0 { F64(@pulse_meters()) / 2.0 } else { 0.0 }
    if not (-leeway - early <= units.to_float(event.at) - F64(joint.at) <= leeway) {
      wrong.push("{joint.at} is put at {event.at}")
    }

    if event.kind() != if joint.spike > 0.0 { :connector } else { :splice } {
      wrong.push("{joint.at} is a {event.kind().name}")
    }

    measured = event.measurement() else return wrong + ["{joint.at} isn't measured"]
    allowed = if @noise > 0.0 { 0.02 + units.to_level(measured.margin) } else { 0.02 }
    if not units.to_level(measured.loss).is_near(joint.loss, allowed) {
      wrong.push("{joint.at} loses {measured.loss} ± {measured.margin}")
    }
  }

  wrong
}
