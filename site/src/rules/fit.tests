import ./trace { Trace }

// The fiber falls 0.001 dB a sample, and drops 0.5 dB more at 100, under a spike that ends at 130.
fn connector(height: F64) -> Signal {
  levels = List.filled_by(300, i => {
    level = -0.001 * F64(i)
    if i < 100 { level } else if i < 130 { level + height } else { level - 0.5 }
  })

  Signal(Trace { start: 0.0, spacing: 1.0, pulse: 100, levels }, 300)
}

const blind = Span { from: 100, to: 130 }
const spike = Mark { span: blind, shape: :spike(marks.Spike { peak: 0, height: 5 }) }

test "the loss is the gap between the lines, whatever the blind stretch holds" {
  measured = measure(connector(each(-20.0, 0.0, 3.0, 40.0)), [spike], blind, 80) else panic("clear")
  expect measured.loss == 0.5
  expect measured.before.span == Span { from: 20, to: 100 }
  expect measured.after.span == Span { from: 130, to: 210 }
}

test "a later line stops short of the blind stretch behind it" {
  later = Span { from: 160, to: 170 }
  measured = measure(connector(9.0), [spike], later, 80) else panic("there's room")
  expect measured.before.span == Span { from: 130, to: 160 }
  expect measured.loss == 0
}

test "nothing is measured without room for a line" {
  expect measure(connector(9.0), [spike], Span { from: 149, to: 160 }, 80) is none
  expect measure(connector(9.0), [spike], Span { from: 270, to: 281 }, 80) is none
}
