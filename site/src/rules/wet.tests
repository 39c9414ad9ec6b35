// Wet cable, which is steeper than the rest and leaves no step.
import random
import ../test_helpers/cables { Cable, Joint, Wet }
import ../test_helpers/findings { headline }
import ../test_helpers/routes { long_route }
import ../test_helpers/simulated { cut, shoot }
import ./events { Event, Kind }
import ./route { Route }
import ./stretch
import ./survey { Survey }
import ./trace { Nanoseconds, Trace }
import ./units { Length }
import ./verdict
import ./wording

test "wet cable before the end doesn't move the break, or make a whole fiber broken" {
  cable = each(
    Cable { pulse: 1000, wet: [Wet { from: 14_000, to: 18_000 }] },
    Cable { pulse: 300, wet: [Wet { from: 17_000, to: 18_000, extra: 1.0 }] },
  )
  var poles = long_route().poles
  expect headline(cable.trace(), Route(poles)) == "Break 2,800 m past D"
  expect cable.mistakes() == []
  poles[4].at = 17_800
  expect headline(cable.trace(), Route(poles)) == "The fiber is whole"
}

test "wet cable before the end can be measured" {
  shot = Cable { pulse: 1000, wet: [Wet { from: 14_000, to: 18_000 }] }.trace()
  survey = Survey(shot)
  measured = stretch.measure(shot, survey, 14_500.0, 17_500.0)
  expect wording.stretch_result(measured, shot, verdict.judge(shot, survey, Route()))
    == "It loses 1.50 dB, at 0.500 dB/km."
}

test "wet cable after a connector isn't its blind stretch" {
  joints: List<Joint> = [Joint { at: 8000, loss: 0.3, spike: 5.0 }]
  cable = Cable { pulse: 1000, joints, wet: [Wet { from: 8000, to: 12_000 }] }
  expect cable.mistakes() == [] and Survey(cable.trace()).events[1].clear_at < 8200
}

test "a little noise makes no splices where the slope changes" {
  set_time_limit(120s)
  wet: List<Wet> = [Wet { from: 8000, to: 12_000 }]
  expect Cable { pulse: 1000, wet, noise: 0.02, seed: each(0..30) }.mistakes() == []
}

// It's from `shortest` to 6,000 m long, and loses under 5 dB a kilometer. It adds at most 4 dB, so
// that the fall into the dark is still deep enough for a break.
fn random_wet(edit rng: random.Rng, shortest: Int, to: Int) -> Wet {
  length = shortest + rng.below(rng.choice([shortest, 6000 - shortest]) else 1)
  extra = rng.choice([0.3, 0.5, 1.0, 2.0, 4.7]) else 0.3
  Wet { from: to - length, to, extra: min(extra, 4000.0 / F64(length)) }
}

fn events_of(shot: Trace) -> List<(Kind, Length)> {
  Survey(shot).events.map(event => (event.kind(), event.at))
}

test "no change of slope moves the end or makes an event, at any pulse" {
  set_time_limit(240s)
  (pulse, seed) = (each(30, 100, 300, 1000, 3000), each(0..24))
  var rng = random.new(seed), cable = Cable { pulse, seed, noise: 0.01 * F64(seed % 3) }
  shortest = max(400, 5 * cable.pulse_meters())
  last = random_wet(edit rng, shortest, if seed % 2 == 0 { 18_000 } else { 18_000 - shortest })
  cable.wet = [last, random_wet(edit rng, shortest, 6000 + rng.below(2000))]
  expect events_of(cable.trace()) == [(:launch, 0), (:end, 18_000)]
}

test "wet cable that runs up to the end doesn't move it, even if it's under two pulses long" {
  set_time_limit(120s)
  var cable = Cable { pulse: each(300, 1000, 3000, 10_000) }
  length = cable.pulse_meters() * each(3, 4, 6) / 2
  cable.wet = [Wet { from: 18_000 - length, to: 18_000, extra: each(0.3, 1.0, 3.0) }]
  expect events_of(cable.trace()) == [(:launch, 0), (:end, 18_000)]
}

test "wet cable doesn't move the simulator's break, whose pulse rounds every corner" {
  set_time_limit(120s)
  (pulse, seed) = (each(100, 300, 1000), each(0..10))
  var shot = shoot([cut(5000.0, reflectance: each(none, -40.0))], pulse: pulse, seed: seed)
  dry = events_of(shot)
  (from, extra) = (1500 + 250 * seed, each(0.0003, 0.001))

  // Only the light is dimmed, and not the noise beyond it.
  for i in from..Survey(shot).lit_size() { shot.levels[i] -= extra * F64(min(i, 5000) - from) }
  found = events_of(shot)
  expect found.map(it => it.0) == dry.map(it => it.0)
  expect (found[1].1 - 5000).abs() <= units.length(1.0 + shot.pulse_meters() / 2.0)
}

test "a bright break's slow tail isn't wet cable" {
  var shot = shoot([cut(2000.0, reflectance: -20.0)], pulse: 1000, seed: each(0..5), signal: 8.0)
  start = shot.levels[1999] - 3.0
  for i in 2000..6000 {
    tail = (10.0).pow((start - 0.003 * F64(i - 2000)) / 5.0)
    shot.levels[i] = 5.0 * ((10.0).pow(shot.levels[i] / 5.0) + tail).log10()
  }

  expect events_of(shot) == [(:launch, 0), (:end, 2000)]
}

// The cable is wet from 8,000 to 12,000 m.
fn near_wet(joints: List<Joint>, pulse: Nanoseconds = 1000) -> Cable {
  Cable { pulse, joints, wet: [Wet { from: 8000, to: 12_000 }] }
}

// A bright connector, and a spike where its echo arrives.
fn echoed(at: Int, loss: F64) -> List<Joint> {
  [Joint { at: at / 2, loss: 0.3, spike: 14.0 }, Joint { at, loss, spike: 3.0 }]
}

test "near wet cable, a connector with a loss isn't a ghost" {
  expect near_wet(echoed(6600, 0.22)).mistakes() == []
}

test "near wet cable, an echo with no loss is a ghost" {
  expect Survey(near_wet(echoed(6600, 0.0)).trace()).events[2].kind() == :ghost
}

test "near wet cable, a bad splice is high" {
  cable = near_wet([Joint { at: 6600, loss: 0.4 }])
  expect cable.mistakes() == [] and Survey(cable.trace()).events[1].is_too_lossy()
}

test "the total counts wet cable once, however long the pulse" {
  expect near_wet([], pulse: each(1000, 3000)).mistakes() == []
}

// Returns the last joint's event, wherever a knee has put its start.
fn last_joint(cable: Cable) -> Event {
  at = cable.joints[cable.joints.size - 1].at
  Survey(cable.trace()).event_near(F64(at), F64(cable.pulse_meters())) else panic("it's missed")
}

test "wherever a joint is on or near wet cable, its loss is within its margin" {
  set_time_limit(240s)
  (pulse, extra) = each((100, 2.0), (300, 1.0), (1000, 0.3), (1000, 1.0), (3000, 0.3))
  (knee, pulses) = (each(8000, 12_000), each(-12, -5, -3, -2, -1, 0, 1, 2, 3, 5, 12))
  var cable = Cable { pulse, wet: [Wet { from: 8000, to: 12_000, extra }], noise: each(0.0, 0.02) }
  at = knee + pulses * cable.pulse_meters()
  loss = each(0.22, 0.4)
  cable.joints = if loss == 0.4 { [Joint { at, loss }] } else { echoed(at, loss) }
  measured = last_joint(cable).measurement() else panic("it has room")
  expect units.to_level(measured.loss).is_near(loss, 0.01 + units.to_level(measured.margin))

  // With a line's length of one slope on each side, the trace settles it.
  nearest = min((at - 8000).abs(), (at - 12_000).abs())
  if nearest >= 5 * cable.pulse_meters() and cable.noise == 0.0 {
    expect measured.margin == 0.01 and last_joint(cable).at == units.length(F64(at))
  }
}

test "a spike with a real loss is never a ghost, however the cable around it is wet" {
  set_time_limit(240s)
  seed = each(0..300)
  var rng = random.new(seed)
  var cable = Cable { pulse: rng.choice([100, 300, 1000, 3000]) else 100, seed }
  (at, pulse) = (9000 + 2 * rng.below(1000), cable.pulse_meters())
  from = at + pulse * (rng.below(24) - 16) + rng.below(pulse)
  length = pulse + rng.below(12 * pulse)
  extra = min(rng.choice([0.1, 0.3, 1.0, 4.7]) else 0.3, 4000.0 / F64(length))
  cable.wet = [Wet { from, to: from + length, extra }]
  (cable.joints, cable.noise) = (echoed(at, 0.0), 0.01 * F64(seed % 3))

  // The loss that's easiest to hide is the one that cancels the error in measuring none.
  error = units.to_level(last_joint(cable).measurement()?.loss else 0)
  cable.joints = echoed(at, max(0.11, -error))
  expect last_joint(cable).kind() != :ghost
}

test "a click near wet cable finds no loss" {
  survey = Survey(near_wet([]).trace())
  for at in 4000..16_000 by 100 {
    measured = survey.measure_at(at) else panic("it's clear")
    expect measured.loss.abs() <= measured.margin
  }
}
