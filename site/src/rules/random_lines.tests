// Random lines, as receivers other than the simulator's show them.
import random
import ../test_helpers/chance { between }
import ../test_helpers/findings { headline, verdict_on, words_for }
import ../test_helpers/receivers {
  Line, Receiver, bare_line, broken_line, random_line, random_receiver,
}
import ../test_helpers/simulated { connector, cut, splice }
import ./simulator { Feature, Fiber, Shot }
import ./survey { Survey }
import ./trace { Nanoseconds }
import ./units
import ./verdict { Verdict }

// Lists each way in which the page is wrong about where the light ends.
fn end_mistakes(line: Line, receiver: Receiver) -> List<Text> {
  shot = receiver.trace(line)
  (survey, route, end) = (Survey(shot), line.route(), units.length(line.end))
  found = verdict.judge(shot, survey, route)
  is_right = match found {
    :broken(it) => line.end < line.cable and it.earliest.along <= end <= it.latest.along
    :whole(_) => line.end == line.cable
    else => false
  }

  var wrong = List<Text>()
  if not is_right { wrong.push(words_for(shot, route).in_full()) }

  for event in survey.events {
    measured = event.measurement() else continue
    if shot.meters_at(measured.after.span.to - 1) > line.end + shot.pulse_meters() {
      wrong.push("the line after {event.at} is fitted beyond the end, at {end}")
    }
  }

  wrong
}

test "noise that's half held at the instrument's floor isn't fiber" {
  set_time_limit(120s)
  receiver = Receiver { floor: each(-20.0, -5.0, -3.5), lag_meters: each(0.0, 0.2, 0.5) }
  expect end_mistakes(broken_line(each(-45.0, -30.0), 12.0, each(0..6)), receiver) == []
}

test "the faint, rough foot of a break's tail isn't fiber" {
  set_time_limit(120s)
  line = broken_line(each(-50.0, -47.0, -44.0), each(11.0, 13.0, 16.0), each(0..6))
  expect end_mistakes(line, Receiver { lag_meters: 0.5, is_rectified: each(false, true) }) == []
}

test "the end is found on random lines, with a tail of 0.2% that decays over 11 m" {
  set_time_limit(240s)
  seed = each(0..460)
  expect end_mistakes(random_line(seed), random_receiver(seed)) == []
}

test "the end is found with other tails, pulses and margins" {
  set_time_limit(240s)
  (pulse, spacing) = each((5, 0.16), (10, 1.0), (30, 0.5), (100, 1.0))
  seed = each(0..60)
  var rng = random.stream(seed, 3)
  line = Line {
    ..random_line(seed, pulse: pulse, spacing: spacing),
    margin: between(edit rng, 7.0, 22.0),
  }

  receiver = Receiver {
    ..random_receiver(seed, pulse: pulse),
    tail_share: 0.0002 * (100.0).pow(rng.float()),
    tail_meters: 0.3 * F64(pulse) * (10.0).pow(rng.float()),
  }

  expect end_mistakes(line, receiver) == []
}

// Lists each way in which the page is wrong about the lit fiber's splices and connectors.
fn joint_mistakes(line: Line, receiver: Receiver) -> List<Text> {
  survey = Survey(receiver.trace(line))
  var wrong = List<Text>()
  for feature in line.fiber.features.filter(it => it.loss > 0.0) {
    measured = survey.event_near(feature.at, 1.0)?.measurement()
    if measured is not some(it) or not units.to_level(it.loss).is_near(feature.loss, 0.03) {
      wrong.push("{feature.at} loses {feature.loss}, not {measured?.loss else 0}")
    }
  }

  // An echo has no loss, so any other event with one is a tail or the noise.
  for event in survey.events.filter(it => (it.measurement()?.loss else 0).abs() > 0.03) {
    if not line.fiber.features.any(it => survey.event_near(it.at, 1.0)?.number == event.number) {
      wrong.push("nothing is at {event.at}")
    }
  }

  wrong
}

test "no loss is fitted through the last of a connector's tail, on random lines" {
  set_time_limit(240s)
  seed = each(0..460)
  expect joint_mistakes(random_line(seed), random_receiver(seed)) == []
}

test "splices soon after a connector aren't taken for its tail" {
  set_time_limit(120s)
  (seed, gap) = (each(0..10), each(60.0, 100.0))
  var line = broken_line(-40.0, each(11.0, 16.0), seed)
  line.fiber.features = [
    connector(700.0, 0.4, reflectance: -50.0),
    splice(700.0 + gap, 0.3),
    splice(700.0 + 2.0 * gap, 0.2),
    splice(700.0 + 4.0 * gap, 0.1),
    cut(1536.0),
  ]
  expect joint_mistakes(line, random_receiver(seed)) == []
}

fn judged(line: Line, receiver: Receiver) -> Verdict {
  verdict_on(receiver.trace(line), line.route())
}

test "light that sinks into any receiver's noise is only said to fade" {
  set_time_limit(120s)
  seed = each(0..60)
  fiber = Fiber { features: [splice(2000.0, 0.3)], attenuation: 1.0 }
  shot = Shot { pulse: 100, range: 16_000.0, seed, spacing: 2.0 }

  // The light is as strong as the noise at 12 km, and is a break's depth above it at 7 km.
  line = Line { fiber, end: 12_000.0, cable: 20_000.0, margin: 0.0, shot }
  :fades(location) = judged(line, random_receiver(seed, pulse: 100)) else panic("it fades")
  expect 7000 <= location.fiber <= 12_000
}

test "a deep loss isn't the end while any receiver shows fiber after it" {
  set_time_limit(120s)
  seed = each(0..30)
  var line = broken_line(-40.0, 11.0, seed)
  line.fiber.features.insert(1, splice(each(1000.0, 1400.0), 8.0))
  :broken(location) = judged(line, random_receiver(seed)) else panic("it's broken")
  expect (location.fiber - 1536).abs() <= 1
}

test "a break just after a deep loss is still searched" {
  set_time_limit(120s)
  seed = each(0..10)
  var line = broken_line(-40.0, 11.0, seed)
  line.fiber.features = [
    splice(each(1526.0, 1516.0, 1496.0), 8.0),
    cut(1536.0, reflectance: each(none, -40.0)),
  ]
  :broken(location) = judged(line, random_receiver(seed)) else panic("it's broken")
  expect location.earliest.along <= 1536 <= location.latest.along
}

test "a trace that ends soon after a break never vouches for fiber beyond it" {
  set_time_limit(120s)
  seed = each(0..200)
  var line = random_line(seed)
  line.shot.range = line.end + 2.0 + 0.5 * F64(seed)
  match judged(line, random_receiver(seed)) {
    :runs_off(it) => expect units.to_float(it.fiber).is_near(line.end, 1.0)
    :broken(it) => expect it.earliest.along <= units.length(line.end) <= it.latest.along
    :whole(_) => expect line.end == line.cable
    else => panic("the end is plain to see")
  }
}

test "a faint fiber is lost where it ends, and not at the foot of its tail" {
  seed = each(0..20)
  found = judged(broken_line(-20.0, 3.5, seed), Receiver { is_rectified: true })
  :fades(location) = found else panic("it's too faint to show a break")
  expect (location.fiber - 1536).abs() <= 1
}

test "a break with no spike has a short search, however the noise breaks up its tail" {
  set_time_limit(120s)
  seed = each(0..40)
  var line = broken_line(-40.0, each(18.0, 21.0), seed)
  line.fiber.features = [cut(1536.0)]
  receiver = Receiver {
    ..random_receiver(seed),
    tail_share: each(0.0005, 0.002),
    tail_meters: 25.0,
  }

  expect end_mistakes(line, receiver) == []

  // The fall takes up to 4 m, and the tolerance is 4 m more.
  expect (judged(line, receiver).end()?.latest.along else 0) <= 1544
}

test "faint fiber is seen after a deep loss, and a spike is heeded where it can't be" {
  set_time_limit(120s)
  seed = each(0..10)
  (gap, expected) = each((80.0, "The fiber is whole"), (8.0, "Too close to the far end to call"))
  var line = Line { ..broken_line(-40.0, 7.0, seed), cable: 1536.0 }
  line.fiber.features = [splice(1536.0 - gap, 8.0), cut(1536.0, reflectance: -40.0)]
  expect headline(random_receiver(seed).trace(line), line.route()) == expected
  expect Survey(random_receiver(seed).trace(line)).end()?.reflectance is not none
}

test "the end is found wherever the noise after it gives way to padding, and at any level" {
  set_time_limit(120s)
  seed = each(0..100)
  var rng = random.stream(seed, 4)
  (line, receiver) = (random_line(seed), random_receiver(seed))
  from = between(edit rng, line.end + 90.0, line.shot.range)
  level = rng.choice([receiver.floor, -25.0, -60.0]) else 0.0
  expect end_mistakes(line, Receiver { ..receiver, padding: (from, level) }) == []
}

// A whole fiber with a good splice every `gap` meters, whose light is as faint as the noise at 70
// km.
fn long_haul(seed: Int, pulse: Nanoseconds, gap: Int) -> Line {
  var rng = random.stream(seed, 5), features = List<Feature>()
  for at in gap..100_000 by gap {
    features.push(splice(F64(at), between(edit rng, 0.02, 0.12)))
  }

  shot = Shot { pulse, range: 100_000.0, seed, spacing: 20.0 }
  Line { fiber: Fiber { features }, end: 70_000.0, cable: 120_000.0, margin: 0.0, shot }
}

test "splices that a long pulse runs together aren't a break when the light fades under them" {
  expect judged(long_haul(1, 20_000, 4000), Receiver { lag_meters: 200.0 }) is :fades(_)
}

test "no crew is sent to a whole fiber that only fades, with any long pulse or receiver" {
  set_time_limit(120s)
  (pulse, seed) = (each(2500, 10_000, 20_000), each(0..30))
  var rng = random.stream(seed, 6)
  receiver = Receiver {
    ..random_receiver(seed),
    lag_meters: between(edit rng, 0.0, 0.03 * F64(pulse)),
  }

  expect judged(long_haul(seed, pulse, 4000 + rng.below(8000)), receiver) is :fades(_)
}

// The page may be unable to place a break, but it must never send the crew past it.
fn expect_no_pass(line: Line, receiver: Receiver) {
  (end, pulse) = (units.length(line.end), units.length(0.102 * F64(line.shot.pulse)))
  match judged(line, receiver) {
    :broken(it) => expect it.earliest.along <= end <= it.latest.along
    :runs_off(it) => expect it.fiber <= end + pulse
    :no_light => expect end <= 16 * pulse
    else => panic("the end is plain to see")
  }
}

test "the search doesn't start beyond a break that's just past the launch" {
  shot = Shot { pulse: 100, range: 4000.0, seed: 1 }
  receiver = Receiver { tail_share: 0.0, lag_meters: 0.7, floor: 0.0, is_rectified: true }
  expect_no_pass(bare_line(24.5, -50.0, shot), receiver)
}

test "no crew is sent past a break, however near it is to either end of the trace" {
  set_time_limit(120s)
  (pulse, spacing) = each((100, 1.0), (300, 2.0), (1000, 4.0))
  seed = each(0..150)
  var rng = random.stream(seed, 7)
  shot = Shot { pulse, range: 4000.0 * spacing, seed, spacing }
  gap = between(edit rng, 0.0, 1.2 * F64(pulse))
  end = if rng.chance(0.7) { gap } else { shot.range - gap - 0.1 * F64(pulse) }
  reflectance = if rng.chance(0.6) { some(between(edit rng, -55.0, -14.0)) } else { none }
  line = bare_line(end, reflectance, shot, port: between(edit rng, -55.0, -30.0))
  expect_no_pass(line, random_receiver(seed, pulse: pulse))
}

test "no crew is sent past a break with no spike, however slowly the receiver follows it down" {
  set_time_limit(120s)
  (pulse, spacing) = each((300, 2.0), (1000, 4.0), (2500, 8.0))
  seed = each(0..100)
  var rng = random.stream(seed, 8)
  shot = Shot { pulse, range: 2000.0 * spacing, seed, spacing }
  line = bare_line(shot.range * between(edit rng, 0.4, 0.8), none, shot)
  lag_meters = between(edit rng, 0.03, 0.07) * F64(pulse)
  expect_no_pass(line, Receiver { ..random_receiver(seed), tail_share: 0.0, lag_meters })
}

test "a bright break is found at the longest pulses, though its tail is no steeper than wet cable" {
  set_time_limit(120s)
  (pulse, seed) = (each(10_000, 20_000), each(0..50))
  var rng = random.stream(seed, 12)
  shot = Shot { pulse, range: 120_000.0, seed, spacing: 16.0 }
  line = bare_line(between(edit rng, 30_000.0, 80_000.0), between(edit rng, -30.0, -14.0), shot)
  receiver = Receiver {
    tail_share: 0.002 * (30.0).pow(rng.float()),
    tail_meters: between(edit rng, 500.0, 1400.0),
    is_rectified: rng.chance(0.5),
  }

  expect end_mistakes(line, receiver) == []
}

test "a break with no spike is inside its search at the longest pulses, even on faint fiber" {
  set_time_limit(240s)
  (pulse, margin, seed) = (each(10_000, 20_000), each(6.0, 7.0, 12.0), each(0..30))
  var rng = random.stream(seed, 13)
  shot = Shot { pulse, range: 120_000.0, seed, spacing: 16.0 }
  line = Line { ..bare_line(between(edit rng, 40_000.0, 90_000.0), none, shot), margin }
  lag_meters = between(edit rng, 0.0, 0.015 * F64(pulse))
  expect end_mistakes(line, Receiver { tail_share: 0.0, lag_meters, is_rectified: true }) == []
}

test "a fiber whose far end shows past a splitter has a heavy loss there, with any receiver" {
  set_time_limit(120s)
  (pulse, spacing) = each((10, 0.16), (30, 0.5), (100, 1.0))
  seed = each(0..60)
  var rng = random.stream(seed, 9)
  var line = random_line(seed, pulse: pulse, spacing: spacing)
  (splitter, loss) = (line.end, line.margin + between(edit rng, 5.0, 9.0))
  line.end = (splitter + spacing * between(edit rng, 100.0, 500.0)).round()
  (line.cable, line.margin) = (line.end, line.margin - loss)
  line.fiber.features.retain(feature => not feature.is_end())
  line.fiber.features.extend([splice(splitter, loss), cut(line.end, reflectance: -14.0)])

  receiver = random_receiver(seed, pulse: pulse)
  expect headline(receiver.trace(line), line.route()).starts_with("Heavy loss")
  expect judged(line, receiver).end() is some(it)
    and it.earliest.along <= units.length(splitter) <= it.latest.along
}

// Two bright connectors that are close together have three ghosts, which make one event.
test "ghosts at the cable's end never hide a break, whether they're alone or together" {
  set_time_limit(120s)
  seed = each(0..20)
  var rng = random.stream(seed, 10)
  (at, gap) = (between(edit rng, 900.0, 1400.0).round(), each(0.0, 6.0))
  mirrors = if gap == 0.0 { [at][..] } else { [at, at + gap][..] }
  features = [Feature { cause: :instrument, at: 0.0, reflectance: -20.0 }]
    + mirrors.map(meters => connector(meters, 0.3, reflectance: -20.0))
    + [cut(1536.0)]
  shot = Shot { pulse: 30, range: 3000.0, seed, spacing: 0.5 }
  line = Line { fiber: Fiber { features }, end: 1536.0, cable: 2.0 * at + gap, margin: 12.0, shot }

  receiver = Receiver { is_rectified: rng.chance(0.5) }
  ghosts = Survey(receiver.trace(line)).event_near(line.cable, 1.0)
  expect ghosts?.count() == if gap == 0.0 { 1 } else { 3 }
  expect headline(receiver.trace(line), line.route()).starts_with("Break")
}

// Lists the spikes beyond the end that aren't known for ghosts, though nothing is really there.
fn missed_ghosts(line: Line, receiver: Receiver) -> List<Text> {
  events = Survey(receiver.trace(line)).events
  expect events.any(event => event.loss is :unlit)
  events.filter(event => event.kind() is :stray).map(event => "{event.at}")
}

test "the ghosts of a break and a connector that both reach the ceiling aren't strays" {
  expect missed_ghosts(random_line(374), random_receiver(374)) == []
}

test "ghosts are known for what they are, however low the ceiling that clips their sources" {
  set_time_limit(120s)
  seed = each(0..60)
  var rng = random.stream(seed, 11)
  var line = broken_line(between(edit rng, -22.0, -14.0), 14.0, seed)
  bright = connector(between(edit rng, 600.0, 1300.0), 0.3, reflectance: -20.0)
  line.fiber.features[0] = bright
  receiver = Receiver { ceiling: between(edit rng, 20.0, 36.0), is_rectified: rng.chance(0.5) }
  expect missed_ghosts(line, receiver) == []
}
