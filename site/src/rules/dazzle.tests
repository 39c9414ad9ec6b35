// Reflections that hold the trace at its ceiling, or leave a long tail.
import random
import ../test_helpers/cables { Cable, Dazzle, Joint, short_cable }
import ../test_helpers/findings { headline, listed }
import ../test_helpers/routes { short_route }
import ../test_helpers/simulated { cut, shoot }
import ./events { Kind }
import ./route { Route }
import ./survey { Survey }
import ./trace { Trace }
import ./units { Decibels, Meters }
import ./verdict

// With no noise the answers are exact. With it, they're within a meter and 0.03 dB.
data Run { survey: Survey, trace: Trace, is_noisy: Bool }

// The seed 0 stands for no noise.
fn run(cable: Cable, seed: Int) -> Run {
  shot = Cable { ..cable, noise: if seed == 0 { 0.0 } else { 0.02 }, seed }.trace()
  Run { survey: Survey(shot), trace: shot, is_noisy: seed != 0 }
}

fn Run.kinds(self) -> List<Kind> { @survey.events.map(event => event.kind()) }

fn Run.is_at(self, found: Meters, expected: Meters) -> Bool {
  (found - expected).abs() <= if @is_noisy { 1 } else { 0 }
}

fn Run.is_loss(self, found: Decibels?, expected: Decibels) -> Bool {
  found is some(loss) and (loss - expected).abs() <= if @is_noisy { 0.03 } else { 0.004 }
}

fn Run.has_event(self, index: Int, at: Meters, loss: Decibels) -> Bool {
  event = @survey.events[index]
  @is_at(event.at, at) and @is_loss(event.measurement()?.loss, loss)
}

fn Run.expect_break_150_past_c(self) {
  expect @kinds() == [:launch, :end] and @is_at(@survey.events[1].at, 1200)
  expect @is_loss(@survey.total_loss(), 0.42)
  if not @is_noisy {
    expect headline(@trace, short_route()) == "Break 150 m past C"
  }

  :broken(location) = verdict.judge(@trace, @survey, short_route()) else panic("it's broken")
  expect @is_at(location.place.along, 1150)
  expect location.earliest.along <= 1150 <= location.latest.along
}

test "a dazzling break is placed where it rises" {
  (pulse, top) = each((30, 40.0), (10, 3.0))
  cable = Cable { ..short_cable, pulse, dazzles: [Dazzle { at: 1200, top }] }
  run(cable, each(0..10)).expect_break_150_past_c()
}

fn dirty_connector(more: List<Joint> = []) -> Cable {
  dazzles: List<Dazzle> = [Dazzle { at: 800, top: 20.0 }]
  Cable {
    ..short_cable,
    pulse: 10,
    end: 2050,
    joints: more + [Joint { at: 800, loss: 0.5 }],
    dazzles,
  }
}

test "a dazzling connector is one event, and is measured clear of its tail" {
  found = run(dirty_connector(), each(0..10))
  expect found.kinds() == [:launch, :connector, :end] and found.has_event(1, 800, 0.5)
  measured = found.survey.events[1].measurement() else panic("it has a loss")
  expect found.trace.meters_at(measured.before.span.to) <= 800.0
  expect found.trace.meters_at(measured.after.span.from) > 849.0
  expect headline(found.trace, short_route()) == "The fiber is whole"
}

test "a dazzling launch is blind to the end of its tail" {
  cable = Cable { ..short_cable, pulse: 10, dazzles: [Dazzle { at: 0, top: 40.0 }] }
  found = run(cable, each(0..10))
  found.expect_break_150_past_c()
  expect 68 <= found.survey.events[0].clear_at <= 80
}

test "a rise that goes on as fiber is still a gainer" {
  found = run(dirty_connector(more: [Joint { at: 400, loss: -2.0 }]), each(0..10))
  expect found.kinds() == [:launch, :gainer, :connector, :end]
  expect found.has_event(1, 400, -2) and found.has_event(2, 800, 0.5)
}

test "a slow, noisy tail after a bright break isn't fading" {
  dazzles: List<Dazzle> = [Dazzle { at: 1200, top: each(0.0, 40.0), fall: each(0.1, 0.05, 0.03) }]
  shot = Cable { ..short_cable, dazzles, noise: each(0.02, 0.1) }.trace()
  expect headline(shot, short_route()) == "Break 150 m past C"
}

// A line with a gainer, a splice, a connector and a break. The launch, the connector and the break
// may each dazzle, for any length that leaves 100 m of fiber before the next event.
fn random_cable(seed: Int) -> Cable {
  var rng = random.new(seed), joints = List<Joint>(), dazzles = List<Dazzle>(), at = 0
  order = rng.sample([0.5, -0.5 - 5.0 * rng.float(), 0.0], 1 + rng.below(3))
  for loss in [0.0] + order {
    if loss != 0.0 {
      joints.push(Joint { at, loss })
    } else if at > 0 or rng.chance(0.5) {
      dazzle = random_dazzle(edit rng, at, 350.0)
      dazzles.push(dazzle)
      if at > 0 { joints.push(Joint { at, loss: 0.3 + rng.float() }) }
      at += (1.5 * (dazzle.top + 17.0 / dazzle.fall)).ceil().to_int() else panic("it's a length")
    }

    at += 100 + rng.below(100)
  }

  dazzles.push(random_dazzle(edit rng, at, F64(2400 - at)))
  noise = rng.choice([0.0, 0.005, 0.02]) else 0.0
  Cable {
    ..short_cable,
    pulse: rng.choice([5, 10, 30, 100]) else 10,
    end: at,
    joints,
    dazzles,
    noise,
    seed,
  }
}

// Its top and its first 24 dB of tail take up to `room` meters, and usually far less.
fn random_dazzle(edit rng: random.Rng, at: Int, room: F64) -> Dazzle {
  top = (room / 2.0).pow(rng.float()).floor()
  Dazzle { at, top, fall: 24.0 / (room / 2.0).pow(rng.float()) }
}

// Lists each way in which the survey differs from what was drawn.
fn mistakes(cable: Cable) -> List<Text> {
  shot = cable.trace()
  survey = Survey(shot)
  truth = [(0, 0.0)] + cable.joints.map(it => (it.at, it.loss)) + [(cable.end, 0.0)]
  if survey.events.size != truth.size or survey.end() is none { return [listed(survey)] }

  var found = List<Text>()
  for index, (at, loss) in truth {
    event = survey.events[index]
    top = cable.dazzles.first_where(it => it.at == at)?.top
    is_spike = at > 0 and top is not none

    // A step, or a spike that's narrower than its pulse, is only placed to within the pulse.
    doubt = 1.0 + max(0.0, shot.pulse_meters() - (top else 0.0))
    if not units.to_float(event.at).is_near(F64(at), doubt) {
      found.push("{at} is put at {event.at}")
    }

    if is_spike != (event.reflectance is not none) { found.push("{at} is the wrong kind") }
    if loss != 0.0 and not units.to_level(event.measurement()?.loss else 0).is_near(loss, 0.05) {
      found.push("{at} doesn't lose {loss}")
    }
  }

  // The page also fits lines wherever it's clicked.
  clicked = List.filled_by(50, i => 100 * i).filter_map(index => survey.measure_at(index))
  for measured in survey.events.filter_map(event => event.measurement()) + clicked {
    for span in [measured.before.span, measured.after.span] {
      for index in span.from..span.to {
        meters = shot.meters_at(index)
        if cable.dazzles.any(it => it.level_at(meters) > cable.undazzled_at(index)) {
          return found + ["a line is fitted on the dazzle at {meters}"]
        }
      }
    }
  }

  found
}

test "each dazzle is one reflection, and no line is fitted on it, however long it lasts" {
  set_time_limit(120s)
  expect mistakes(random_cable(each(0..100))) == []
}

test "a tail that slows down as it nears a real noise floor still ends in a break" {
  (above, length) = (each(-6.0, -2.0, 20.0), each(40.0, 150.0))
  var shot =
    shoot([cut(2000.0, reflectance: -14.0)], pulse: each(10, 100), port: -70.0, signal: 13.0)
  (before, highest) = (shot.levels[1999], shot.levels.max() else 0.0)
  for i in 2000..6000 {
    tail = (10.0).pow((before + above) / 5.0) * (F64(2000 - i) / length).exp()
    shot.levels[i] = min(highest, 5.0 * ((10.0).pow(shot.levels[i] / 5.0) + tail).log10())
  }

  expect Survey(shot).events.map(event => (event.kind(), event.at)) == [(:launch, 0), (:end, 2000)]
}

test "a top that wavers is still a top" {
  dazzles = [0, 800, 1200].map(at => Dazzle { at, top: each(5.0, 100.0) })
  var shot = Cable { ..short_cable, pulse: 10, dazzles }.trace(), rng = random.new(1)
  for edit level in shot.levels { level += 0.03 * rng.normal() }
  expect Survey(shot).events.map(event => (event.kind(), event.at))
    == [(:launch, 0), (:connector, 800), (:end, 1200)]
}

test "a dazzle is seen however near the fiber is to the ceiling" {
  dazzles: List<Dazzle> = [Dazzle { at: 800, top: 40.0 }]
  joints: List<Joint> = [Joint { at: 0, loss: -12.5 }, Joint { at: 800, loss: 0.5 }]
  found = run(Cable { ..short_cable, pulse: 10, joints, dazzles }, each(0..3))
  expect found.kinds() == [:launch, :connector, :end] and found.has_event(1, 800, 0.5)
}

test "the highest part of a trace may be a gainer, even just before a break" {
  (gain, at) = each((0.5, 1180), (2.0, 1180), (6.0, 1000))
  found = run(Cable { ..short_cable, pulse: 10, joints: [Joint { at, loss: -gain }] }, each(0..3))
  expect found.kinds() == [:launch, :gainer, :end] and found.is_at(found.survey.events[2].at, 1200)
}

test "a trace that ends on a tail is broken once that has sunk far below the fiber" {
  (top, fall) = each((1240.0, 0.5), (40.0, 0.02))
  cable = Cable { ..short_cable, pulse: 10, dazzles: [Dazzle { at: 1200, top, fall }] }
  expect run(cable, each(0..3)).survey.end()?.at == 1200
}

test "a trace that ends on a top only vouches for the fiber before it" {
  found = run(Cable { ..short_cable, pulse: 10, dazzles: [Dazzle { at: 1200, top: 1400.0 }] }, 0)
  :runs_off(location) = verdict.judge(found.trace, found.survey, Route()) else panic("it runs off")
  expect found.kinds() == [:launch, :connector] and location.fiber == 1200
}

test "a deep loss that's followed by plain fiber isn't a break" {
  found = run(
    Cable { ..short_cable, pulse: 10, end: 9000, joints: [Joint { at: 1000, loss: 12.0 }] },
    each(0..3),
  )
  expect found.kinds() == [:launch, :splice] and found.survey.ending is :runs_off
}

test "a sheer break onto a slightly noisy floor is placed exactly" {
  found = run(Cable { ..short_cable, pulse: 10, end: each(1200, 2400) }, each(1..20))
  expect found.kinds() == [:launch, :end]
  expect found.survey.events[1].at == found.trace.distance_at(found.survey.lit_size())
}

test "a tail that's only a little steeper than fiber doesn't spoil the fiber's slope" {
  dazzles: List<Dazzle> = [Dazzle { at: 0, top: 10.0, fall: each(0.015, 0.02) }]
  shot =
    Cable { ..short_cable, pulse: 10, end: 2300, dazzles, noise: 0.15, seed: each(0..4) }.trace()
  expect Survey(shot).events.map(event => (event.kind(), event.at)) == [(:launch, 0), (:end, 2300)]
}

test "a break with no spike is seen when it falls onto an earlier reflection's tail" {
  dazzles: List<Dazzle> = [Dazzle { at: 0, top: 40.0, fall: 0.02 }]
  noise = each(0.0, 0.02, 0.1)
  shot = Cable { ..short_cable, pulse: each(10, 30), dazzles, noise, seed: each(0..3) }.trace()
  expect Survey(shot).events.map(event => (event.kind(), event.at)) == [(:launch, 0), (:end, 1200)]
}
