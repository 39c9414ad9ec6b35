// Cables whose traces are drawn from their plans, and a check of the page against the plan.
import random
import ../rules/survey { Survey }
import ../rules/trace { Nanoseconds, Trace }
import ../rules/units

// It's a connector if it has a spike, which is that many decibels high and a pulse long.
pub data Joint { at: Int, loss: F64, spike: F64 = 0.0 }

pub fn splices(places: List<Int>, loss: F64 = 0.2) -> List<Joint> {
  places.map(at => Joint { at, loss })
}

// It loses `extra` decibels a kilometer more than dry cable.
pub data Wet { from: Int, to: Int, extra: F64 = 0.3 }

// The trace is `depth` decibels low for this length, but no lower than the dark. It then climbs
// back, by nearly two thirds of what's left in each `recovery` meters.
pub data Dip { from: Int, length: Int, depth: F64 = 20.0, recovery: F64 = 0.0 }

fn Dip.depth_at(self, meters: Int) -> F64 {
  past = meters - (@from + @length)
  if meters < @from or (past >= 0 and @recovery == 0.0) { return 0.0 }
  if past < 0 { @depth } else { @depth * (-F64(past) / @recovery).exp() }
}

// Distances are in meters. The fiber loses 0.2 dB a kilometer, and the trace is dark from `end` on.
// Each of `spikes` is a distance, lit or dark, and the level of the trace for a pulse from there.
// The fiber's samples are `ripple` decibels high and low by turns.
pub data Cable {
  pulse: Nanoseconds = 100,
  spacing: Int = 1,
  count: Int = 25_000,
  end: Int = 18_000,
  joints: List<Joint> = [],
  wet: List<Wet> = [],
  dips: List<Dip> = [],
  spikes: List<(F64, F64)> = [],
  ripple: F64 = 0.0,
  noise: F64 = 0.0,
  seed: Int = 0,
}

pub fn Cable.pulse_meters(self) -> Int { max(@spacing, (102 * @pulse + 500) / 1000) }

fn Cable.loss_to(self, meters: Int) -> F64 {
  0.0002 * F64(meters)
    + @joints.sum(it => if it.at <= meters { it.loss } else { 0.0 })
    + @wet.sum(it => it.extra * F64(meters.clamp(it.from, it.to) - it.from) / 1000.0)
}

fn Cable.level_at(self, meters: Int) -> F64 {
  if @spikes.first_where(((at, _)) => 0.0 <= F64(meters) - at < F64(@pulse_meters()))
      is some((_, level)) {
    return level
  }

  if meters >= @end { return -35.0 }
  ripple = if meters / @spacing % 2 == 0 { @ripple } else { -@ripple }
  spike = @joints.first_where(it => it.at <= meters < it.at + @pulse_meters())?.spike else 0.0
  max(-35.0, -15.0 - @loss_to(meters) + spike + ripple - @dips.sum(it => it.depth_at(meters)))
}

pub fn Cable.trace(self) -> Trace {
  var rng = random.new(@seed), levels = List<F64>()
  for i in 0..@count {
    levels.push((@level_at(i * @spacing) + @noise * rng.normal()).round_to(4))
  }

  Trace { start: 0.0, spacing: F64(@spacing), pulse: @pulse, levels }
}

// Lists each way in which the survey differs from the plan. A distance may be out by a sample and
// half a pulse, and a loss by 0.02 dB. With noise, a step may be a pulse early, since it could be a
// ramp, and a loss may be out by its margin.
pub fn Cable.mistakes(self) -> List<Text> {
  survey = Survey(@trace())
  if survey.events.size != @joints.size + 2 or survey.end() is not some(end) {
    return [survey.events.map(it => "{it.kind().name} at {it.at}").join(", ")]
  }

  var wrong = List<Text>()
  leeway = F64(@spacing + @pulse_meters() / 2)
  if not units.to_float(end.at).is_near(F64(@end), leeway) { wrong.push("it ends at {end.at}") }
  total = units.to_level(survey.total_loss() else 0)
  if not total.is_near(@loss_to(@end), 0.02 + 3.0 * @noise) { wrong.push("the total is {total}") }

  for index, joint in @joints {
    event = survey.events[index + 1]
    early = if @noise > 0.0 and joint.spike == 0.0 { F64(@pulse_meters()) / 2.0 } else { 0.0 }
    if not (-leeway - early <= units.to_float(event.at) - F64(joint.at) <= leeway) {
      wrong.push("{joint.at} is put at {event.at}")
    }

    if event.kind() != if joint.spike > 0.0 { :connector } else { :splice } {
      wrong.push("{joint.at} is a {event.kind().name}")
    }

    measured = event.measurement() else return wrong + ["{joint.at} isn't measured"]
    allowed = if @noise > 0.0 { 0.02 + units.to_level(measured.margin) } else { 0.02 }
    if not units.to_level(measured.loss).is_near(joint.loss, allowed) {
      wrong.push("{joint.at} loses {measured.loss} ± {measured.margin}")
    }
  }

  wrong
}
