import random
import ./calibration { calibrate }
import ./trace { Trace }

// The fiber falls 0.001 dB a sample, and drops 0.5 dB more at 100, under a spike that ends at 130.
fn connector(height: F64) -> Signal {
  levels = List.filled_by(300, i => {
    level = -0.001 * F64(i)
    if i < 100 { level } else if i < 130 { level + height } else { level - 0.5 }
  })

  calibrate(Trace { start: 0.0, spacing: 1.0, pulse: 100, levels }, 300)
}

const blind = Span { from: 100, to: 130 }
const spike = Mark { span: blind, shape: :spike(marks.Spike { peak: 0, height: 5 }) }

test "the loss is the gap between the lines, whatever the blind stretch holds" {
  measured = measure(connector(each(-20.0, 0.0, 3.0, 40.0)), [spike], blind, 80) else panic("clear")
  expect measured.loss == 0.5
  expect measured.before.span == Span { from: 20, to: 100 }
  expect measured.after.span == Span { from: 130, to: 210 }
}

test "a later line stops short of the blind stretch behind it" {
  later = Span { from: 160, to: 170 }
  measured = measure(connector(9.0), [spike], later, 80) else panic("there's room")
  expect measured.before.span == Span { from: 130, to: 160 }
  expect measured.loss == 0
}

test "nothing is measured without room for a line" {
  expect measure(connector(9.0), [spike], Span { from: 149, to: 160 }, 80) is none
  expect measure(connector(9.0), [spike], Span { from: 270, to: 281 }, 80) is none
}

test "the loss is read where the event begins, when the lines differ in slope" (
  before: i8,
  after: i8,
  loss: i8,
) {
  (first, second, drop) = (F64(before) / 10_000.0, F64(after) / 10_000.0, F64(loss) / 100.0)
  levels = List.filled_by(300, i => if i < 100 {
    first * F64(i - 100)
  } else {
    second * F64(i - 100) - drop
  })

  lit = calibrate(Trace { start: 0.0, spacing: 1.0, pulse: 100, levels }, 300)
  expect measure(lit, [spike], blind, 80)?.loss == units.decibels(drop)
}

// Three standard errors should miss about 1 time in 370, and a third of that about 1 time in 3.
test "the margin nearly always holds the true loss, and isn't much wider than it has to be" {
  var misses = 0, near_misses = 0
  for seed in 0..300 {
    var rng = random.new(seed)
    levels = connector(5.0).levels.map(level => level + 0.1 * rng.normal())
    lit = calibrate(Trace { start: 0.0, spacing: 1.0, pulse: 100, levels }, 300)
    measured = measure(lit, [spike], blind, 80) else panic("there's room")
    error = (measured.loss - 0.5).abs()
    if error > measured.margin { misses += 1 }
    if error * 3 > measured.margin { near_misses += 1 }
  }

  expect misses <= 3 and near_misses >= 45
}
