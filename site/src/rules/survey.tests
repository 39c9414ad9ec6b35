import ../test_helpers/simulated { connector, cut, shoot, splice }
import ./events { Kind }
import ./simulator

fn kinds(survey: Survey) -> List<Kind> { survey.events.map(event => event.kind()) }

fn is_near(loss: Decibels?, expected: Decibels) -> Bool {
  loss is some(found) and (found - expected).abs() <= 0.02
}

fn loses(event: Event, expected: Decibels) -> Bool { is_near(event.measurement()?.loss, expected) }

test "each kind of event is found and measured" {
  fiber = [splice(800.0, 0.12), connector(1900.0, 0.5), splice(3000.0, -0.1), cut(4200.0)]
  survey = Survey(shoot(fiber, pulse: each(100, 300), seed: each(1..4)))
  expect kinds(survey) == [:launch, :splice, :connector, :gainer, :end]
  expect loses(survey.events[1], 0.12) and loses(survey.events[2], 0.5)
  expect loses(survey.events[3], -0.1)
  expect ((survey.events[2].reflectance?.decibels else 0) + 48).abs() < 0.5

  // 4.2 km at 0.35 dB/km is 1.47 dB, and the events add 0.52.
  expect is_near(survey.total_loss(), 1.99)
}

test "a long pulse runs two events together, and a short one parts them" {
  fiber = [connector(2000.0, 0.3), connector(2060.0, 0.4), cut(4000.0)]
  blurred = Survey(shoot(fiber, pulse: 300))
  expect kinds(blurred) == [:launch, :group, :end]
  expect blurred.events[1].count() == 2 and loses(blurred.events[1], 0.7)
  expect (blurred.events[1].at, blurred.events[1].last_at) == (2000, 2060)
  expect kinds(Survey(shoot(fiber, pulse: 30))) == [:launch, :connector, :connector, :end]
}

test "a splice in a blind stretch is counted in its connector's loss" {
  survey = Survey(shoot([connector(2000.0, 0.3, reflectance: -25.0), splice(2015.0, 0.2)]))
  expect kinds(survey) == [:launch, :connector] and loses(survey.events[1], 0.5)
}

// A dirty connector at 1,400 m, which echoes at 2,800 m.
fn haunted(more: List<simulator.Feature>, seed: Int = 1) -> Survey {
  Survey(shoot([connector(1400.0, 0.4, reflectance: -18.0)] + more, seed: seed, port: -20.0))
}

test "an echo with no loss is a ghost" {
  survey = haunted([], seed: each(1..6))
  expect kinds(survey) == [:launch, :connector, :ghost]
  expect survey.events[2].echo?.first == 1400
}

test "a connector at an echo's distance is real if it loses light" {
  survey = haunted([connector(2800.0, each(0.05, 0.1, 0.6, 3.0))], seed: each(1..6))
  expect kinds(survey) == [:launch, :connector, :connector]
  expect survey.events[2].echo is not none
}

test "a splice under a ghost isn't dismissed with it" {
  expect kinds(haunted([splice(each(2795.0, 2800.0, 2810.0), 0.2)])).has(:ghost) == false
}

test "a break at an echo's distance is a break" {
  survey = haunted([cut(2800.0, reflectance: each(none, -50.0))])
  expect kinds(survey) == [:launch, :connector, :end]
}

test "an echo beyond the break is a ghost, and not the end" {
  survey = haunted([cut(2000.0)])
  expect kinds(survey) == [:launch, :connector, :end, :ghost]
  expect survey.events[3].at == 2800
}

test "a spike with no loss and no source is a connector" {
  survey = Survey(shoot([connector(1400.0, 0.4), connector(2800.0, 0.0, reflectance: -58.0)]))
  expect kinds(survey) == [:launch, :connector, :connector]
}

test "a real reflection beyond a near break is a stray" {
  survey = Survey(shoot([splice(2000.0, 14.0), cut(3100.0, reflectance: -14.0)]))
  expect kinds(survey) == [:launch, :end, :stray]
}

test "a splice that's too good to be found can still be measured" {
  survey = Survey(shoot([splice(1500.0, 0.025), connector(3000.0, 0.5), cut(4000.0)]))
  expect kinds(survey) == [:launch, :connector, :end]
  expect ((survey.measure_at(1500)?.loss else 0) - 0.025).abs() <= 0.003
  expect survey.measure_at(each(2990, 3010, 3040, 5000)) is none
}

test "a break can go from full light to none between two samples" {
  var abrupt = shoot([cut(3000.0)])
  for i in 3000..3040 { abrupt.levels[i] = -32.0 }
  expect kinds(Survey(abrupt)) == [:launch, :end]
  expect 2998 <= (Survey(abrupt).end()?.at else 0) <= 3000
}

test "a loss is allowed up to 0.3 dB at a splice, and 0.75 dB at a connector" {
  fiber = [
    splice(800.0, 0.29), splice(1600.0, 0.31), connector(2400.0, 0.74), connector(3200.0, 0.76),
  ]
  flags = Survey(shoot(fiber)).events.map(event => event.is_too_lossy())
  expect flags == [false, false, true, false, true]
}

test "a ghost isn't taken for the source of another echo" {
  survey = Survey(
    shoot(
      [connector(1400.0, 0.4, reflectance: -14.0), connector(5600.0, 0.0, reflectance: -62.0)],
      port: -14.0,
    )
  )
  expect survey.events.all(
    it => it.echo is not some(echo) or (echo.first, echo.again) == (1400, 1400)
  )
}
