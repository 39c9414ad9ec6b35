fn range(from: F64, to: F64) -> Range { Range { from, to } }

// A pixel is a hundred meters wide, and a tenth of a decibel high.
const coarse = Frame {
  meters: range(0.0, 1000.0),
  levels: range(-10.0, 0.0),
  across: range(0.0, 10.0),
  up: range(100.0, 0.0),
}

test "a spike one sample wide survives being drawn small" {
  var levels = List.filled(1000, -8.0)
  levels[437] = -1.0
  expect coarse.path_of(Trace { start: 0.0, spacing: 1.0, pulse: 10, levels }, 0, 1000)
    .contains("L4.4 10L")
}

test "ticks are round numbers" {
  expect ticks(range(0.0, 7400.0), 8.0)
    == [0.0, 1000.0, 2000.0, 3000.0, 4000.0, 5000.0, 6000.0, 7000.0]
  expect ticks(range(-15.35, -14.7), 4.0) == [-15.2, -15.0, -14.8]
}

test "crowded labels are moved apart, and stay in the picture" {
  expect spread([10.0, 12.0, 95.0, 99.0], 20.0, 100.0) == [10.0, 30.0, 80.0, 100.0]
}

test "zooming keeps the point under the pointer, and stays within the trace" {
  whole = range(0.0, 1000.0)
  expect whole.zoomed(2.0, 0.8, 0.0, whole, 10.0) == range(400.0, 900.0)
  expect whole.zoomed(1e6, 0.5, 0.0, whole, 10.0) == range(495.0, 505.0)
  expect range(400.0, 900.0).zoomed(1.0, 0.5, 0.9, whole, 10.0) == range(500.0, 1000.0)
  expect range(400.0, 900.0).zoomed(0.0, 0.5, 0.0, whole, 10.0) == whole
}
