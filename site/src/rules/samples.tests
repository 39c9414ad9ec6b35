import ./events { Event, Kind }
import ./survey { Survey }
import ./verdict

fn kinds(sample: Sample, pulse: Nanoseconds = 100) -> List<Kind> {
  Survey(sample.site().shoot(pulse)).events.map(event => event.kind())
}

// Lists each way in which the survey of a site differs from what's really there.
fn mistakes(site: Site, pulse: Nanoseconds) -> List<Text> {
  shot = site.shoot(pulse)
  survey = Survey(shot)
  truth = site.lit_features()
  doubt = shot.pulse_meters() / 2.0 + 3.0

  var found = List<Text>()
  for event in survey.events {
    inside = truth.filter(feature => covers(event, feature, doubt))
    loss = units.decibels(inside.sum(feature => feature.loss))
    if event.kind() is :ghost and not inside.is_empty() { found.push("{event.at} is no ghost") }
    if inside.is_empty() and event.echo is none { found.push("nothing is at {event.at}") }
    if event.measurement() is some(measured)
        and (measured.loss - loss).abs() > measured.margin + 0.01 {
      found.push("{event.at} loses {loss}, not {measured.loss} ± {measured.margin}")
    }
  }

  for feature in truth {
    is_reported = survey.events.any(event => covers(event, feature, doubt))
    if not is_reported { found.push("missed {feature.loss} at {feature.at}") }
  }

  :broken(location) = verdict.judge(shot, survey, site.route) else return found + ["no break"]
  fault = site.route.place_of(units.length(truth[truth.size - 1].at)).along
  if not (location.earliest.along <= fault <= location.latest.along) { found.push("wrong place") }
  found
}

fn covers(event: Event, feature: Feature, doubt: F64) -> Bool {
  units.to_float(event.at) - doubt <= feature.at <= units.to_float(event.clear_at)
}

test "the survey of a random line matches what was put there" {
  expect mistakes(Sample.mystery.site(seed: each(0..40)), each(100, 300)) == []
}

test "no pulse makes a ghost of anything real" {
  found = mistakes(Sample.mystery.site(seed: each(40..60)), each(30, 1000))
  expect not found.any(mistake => mistake.ends_with("is no ghost"))
}

test "each broken sample is read correctly with each pulse" {
  sample = each(Sample.storm, Sample.mirrors, Sample.chewed)
  expect mistakes(sample.site(), pulses[each(0..pulses.size)]) == []
}

test "the hall of mirrors has a real connector among its ghosts" {
  expect kinds(:mirrors) == [:launch, :connector, :ghost, :splice, :connector, :end, :ghost, :ghost]
  expect Survey(Sample.mirrors.site().shoot(100)).events[4].echo is not none
}

test "the crowded cabinet comes apart with a shorter pulse" {
  expect kinds(:cabinet) == [:launch, :splice, :group, :gainer, :splice, :splice, :end]
  expect kinds(:cabinet, pulse: 30)[2..4] == [:connector, :connector]
  expect kinds(:cabinet, pulse: 1000) == [:launch, :splice, :connector, :gainer, :group, :end]
}
