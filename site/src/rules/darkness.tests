import ../test_helpers/simulated { connector, cut, shoot, splice }

test "the dark begins just after a break" {
  darkness = find(shoot([cut(3000.0)], seed: each(1..5))) else panic("it's broken")
  expect 3005 <= darkness.from <= 3030
}

test "a fiber that runs off the trace has no dark, even after a heavy loss" {
  expect find(shoot([])) is none
  expect find(shoot([splice(3000.0, 7.0)])) is none
}

test "a short trace of good fiber isn't dark" {
  whole = shoot([], seed: each(1..5))
  expect find(Trace { ..whole, levels: whole.levels[..200] }) is none
}

test "one bad sample isn't the end of the light" {
  var trace = shoot([cut(3000.0)])
  trace.levels[1000] = -35.0
  expect (find(trace)?.from else 0) > 3000
}

test "a floor that the instrument has flattened is dark" {
  var trace = shoot([cut(3000.0)])
  for edit level in trace.levels { level = max(level, -25.0) }
  expect 3005 <= (find(trace)?.from else 0) <= 3030
}

test "an echo stands out of the dark, and plain noise doesn't" {
  echoing = shoot([connector(2000.0, 0.3, reflectance: -16.0), cut(3000.0)], port: -16.0)
  expect find(echoing)?.spikes(echoing).map(mark => mark.span.from) == [4000]
  plain = shoot([cut(3000.0)])
  expect find(plain)?.spikes(plain).size == 0
}

test "an echo at the very end of the trace isn't taken for the noise" {
  trace = shoot([connector(2950.0, 0.3, reflectance: -16.0), cut(3500.0)], pulse: 1000, port: -16.0)
  expect 3500 < (find(trace)?.from else 0) < 3750
}
