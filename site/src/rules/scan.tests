import ../test_helpers/simulated { connector, cut, shoot, splice }

// Where each mark after the launch begins.
fn starts(trace: Trace) -> List<Size> {
  run(trace).lit_marks[1..].map(mark => mark.span.from).sorted()
}

fn are_near(found: [Size], expected: [Int], tolerance: Int) -> Bool {
  found.size == expected.size
    and List.filled_by(found.size, i => (found[i] - expected[i]).abs()).all(it => it <= tolerance)
}

test "steps are found to within half a pulse" {
  pulse = each(30, 100, 300, 1000)
  fiber = [splice(1000.0, 0.1), splice(2000.0, -0.15), splice(3000.0, 3.0), splice(4000.0, 0.6)]
  found = starts(shoot(fiber, pulse: pulse, seed: each(1..4)))
  expect are_near(found, [1000, 2000, 3000, 4000], 2 + pulse / 20)
}

test "plain fiber has no events" {
  expect starts(shoot([], pulse: each(30, 100, 1000), seed: each(1..6))).is_empty()
}

test "a change of slope isn't a step" {
  var trace = shoot([], pulse: each(100, 1000))
  for i in 4000..6000 { trace.levels[i] -= 0.0003 * F64(i - 4000) }
  expect starts(trace).is_empty()
}

test "rounding to a tenth of a decibel makes no steps" {
  var trace = shoot([splice(3000.0, 0.5)])
  for edit level in trace.levels { level = level.round_to(1) }
  expect are_near(starts(trace), [3000], 5)
}

test "a break is placed where the light starts to fall, with or without a spike" {
  pulse = each(30, 100, 1000)
  trace =
    shoot([cut(3000.0, reflectance: each(none, -50.0, -14.0))], pulse: pulse, seed: each(1..4))
  expect run(trace).ending == :stops
  expect are_near(starts(trace), [3000], 2 + pulse / 50)
}

test "light that sinks into the noise hasn't met a break" {
  trace = shoot([splice(500.0, 3.0), splice(1000.0, 3.0)], seed: each(1..9), signal: 10.0)
  expect run(trace).ending == :fades
}

test "a fiber can be longer than the trace" {
  expect run(shoot([connector(3000.0, 0.3)])).ending == :runs_off
}

test "a break is seen to begin before a ghost that lands on its fall" {
  trace = shoot([connector(1500.0, 0.4, reflectance: -18.0), cut(2975.0)], pulse: 300, port: -20.0)
  expect run(trace).ending == :stops
  expect are_near(starts(trace), [1500, 2975, 3000], 8)
}

test "the noise on a break's long tail isn't taken for more spikes" {
  var trace = shoot([cut(3000.0, reflectance: -35.0)], seed: each(1..9))
  for i in 3010..4000 {
    tail = 1e-3 * (F64(3010 - i) / 40.0).exp()
    trace.levels[i] = 5.0 * ((10.0).pow(trace.levels[i] / 5.0) + tail).log10()
  }

  expect run(trace).ending == :stops and starts(trace) == [3000]
}
