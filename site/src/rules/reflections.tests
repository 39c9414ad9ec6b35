import ../test_helpers/simulated { connector, shoot, splice }
import ./calibration { calibrate }
import ./trace { Trace }

fn spikes(trace: Trace) -> List<Mark> { find(calibrate(trace, trace.levels.size)) }

test "a spike is placed at its foot, however long the pulse" {
  found =
    spikes(shoot([connector(1500.0, 0.3), connector(4000.0, 0.3)], pulse: each(30, 100, 1000)))
  expect found.map(mark => mark.span.from) == [1500, 4000]
}

test "a stronger reflection blinds for longer, and is clipped" {
  found = spikes(shoot([
    connector(1500.0, 0.0, reflectance: -55.0),
    connector(4000.0, 0.0, reflectance: -20.0),
  ]))
  expect found[0].span.size() + 10 < found[1].span.size() < 70
  expect found.map(mark => mark.spike()?.is_clipped) == [false, true]
}

test "the blind stretch covers all of the tail that can be seen" {
  (reflectance, pulse) = (each(-55.0, -40.0, -18.0), each(30, 100, 1000))
  plain = shoot([splice(1500.0, 0.3)], pulse: pulse)
  spiked = shoot([connector(1500.0, 0.3, reflectance: reflectance)], pulse: pulse)
  first_clear = spikes(spiked)[0].span.to
  expect spiked.levels[first_clear].is_near(plain.levels[first_clear], 0.01)
}

test "a second spike is seen on the tail of the first" {
  found = spikes(shoot([connector(1500.0, 0.3), connector(1518.0, 0.3)]))
  expect found.map(mark => mark.span.from) == [1500, 1518]
}

test "a gainer isn't a reflection" {
  expect spikes(shoot([splice(1500.0, -0.4)], pulse: each(30, 100, 1000))).is_empty()
}

test "the launch is blind until its spike has died away" {
  trace = shoot([], port: -18.0)
  expect 30 < launch(calibrate(trace, 6000)).span.to < 70
}

test "two splices soon after a connector aren't the last of its tail" {
  (gap, pulse) = each((30.0, 30), (60.0, 100))
  fiber = [connector(2000.0, 0.4), splice(2000.0 + gap, 0.2), splice(2000.0 + 2.5 * gap, 0.15)]
  found = spikes(shoot(fiber, pulse: pulse, seed: each(0..4), signal: 12.0))
  expect F64(found[0].span.to) < 2000.0 + gap - 10.0
}

test "steeper fiber after a connector isn't the last of its tail" {
  var trace = shoot([connector(2000.0, 0.4)], seed: each(0..4), signal: each(12.0, 14.0, 16.0))
  for i in 2000..2600 { trace.levels[i] -= 0.001 * F64(i - 2000) }
  for i in 2600..6000 { trace.levels[i] -= 0.6 }
  expect spikes(trace)[0].span.to < 2050
}
