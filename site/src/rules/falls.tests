import ./calibration { calibrate }

// Fiber that loses 0.2 dB/km for 2,000 samples of 20 m, and `more` besides from the sample `from`.
fn departure_with(from: Int, more: F64) -> Mark? {
  levels = List.filled_by(2000, i => -0.004 * F64(i) - 0.02 * more * F64(max(0, i - from)))
  drawn = Trace { start: 0.0, spacing: 20.0, pulse: 20_000, levels }
  departure(calibrate(drawn, 2000), Span { from: 400, to: 2000 }, none)
}

test "a change to another kind of fiber isn't a departure" {
  expect departure_with(each(800, 1200, 1500, 1800), each(-0.15, 0.15)) is none
}

test "a steep fall is marked from where it starts" {
  expect departure_with(1950, 10.0)?.span == Span { from: 1951, to: 2000 }
}
