// Maps distances and levels to a box of pixels, and turns a trace into a path there.
import ../rules/marks { Span }
import ../rules/signal
import ../rules/trace { Trace }

// A range of meters, decibels or pixels. For pixels that count downward, `from` is the greater.
pub data Range { from: F64, to: F64 }

pub fn Range.size(self) -> F64 { @to - @from }

pub fn Range.has(self, value: F64) -> Bool { @from <= value <= @to }

pub fn Range.share_at(self, value: F64) -> F64 { (value - @from) / @size() }

pub fn Range.value_at(self, share: F64) -> F64 { @from + share * @size() }

// Magnifies the range by `scale` about the point that's `share` of the way along it, and then
// slides it on by `shift` of its size. It stays within `whole`, and at least `least` in size.
pub fn Range.zoomed(self, scale: F64, share: F64, shift: F64, whole: Range, least: F64) -> Range {
  size = min(max(@size() / max(scale, 1e-9), least), whole.size())
  from = max(whole.from, min(@value_at(share) + (shift - share) * size, whole.to - size))
  Range { from, to: from + size }
}

pub data Frame { meters: Range, levels: Range, across: Range, up: Range }

pub fn Frame.x(self, meters: F64) -> F64 { @across.value_at(@meters.share_at(meters)).round_to(1) }

pub fn Frame.y(self, level: F64) -> F64 { @up.value_at(@levels.share_at(level)).round_to(1) }

pub fn Frame.meters_at(self, x: F64) -> F64 { @meters.value_at(@across.share_at(x)) }

// Returns round numbers within the range, and no more than about `most` of them.
pub fn ticks(range: Range, most: F64) -> List<F64> {
  rough = range.size() / max(most, 1.0)
  power = (10.0).pow(rough.log10().floor())
  step = power * ([1.0, 2.0, 5.0].first_where(it => it * power >= rough) else 10.0)
  (first, last) = ((range.from / step).ceil(), (range.to / step).floor())
  List.filled_by(
    (last - first + 1.0).to_int_clamped(0, 100),
    i => ((first + F64(i)) * step).round_to(6),
  )
}

// The meters from a span's first sample to its last.
pub fn meters_of(trace: Trace, span: Span) -> Range {
  Range { from: trace.meters_at(span.from), to: trace.meters_at(span.to - 1) }
}

// The samples that lie in a range of meters, with one more at each end.
fn samples_within(trace: Trace, meters: Range) -> (Int, Int) {
  (max(0, trace.index_at(meters.from) - 1), min(trace.levels.size, trace.index_at(meters.to) + 2))
}

// Returns a range of levels that holds this part of the trace, with a little room round it. The
// samples from `dark_from` on are noise, whose lower half is of no interest.
pub fn levels_within(trace: Trace, meters: Range, dark_from: Int) -> Range {
  (from, to) = samples_within(trace, meters)
  lit = trace.levels[from..dark_from.clamp(from, to)]
  dark = trace.levels[dark_from.clamp(from, to)..to]
  high = trace.levels[from..to].max() else 0.0
  low = min(
    lit.min() else high,
    if dark.is_empty() { high } else { signal.median(dark[max(0, dark.size - 2000)..]) },
  )
  room = max(0.03 * (high - low), 0.25)
  Range { from: low - room, to: high + room }
}

// Draws the samples from `first` up to `last`. Where several share a pixel, the lowest and the
// highest are drawn, so that no spike is lost.
pub fn Frame.path_of(self, trace: Trace, first: Int, last: Int) -> Text {
  shown = samples_within(trace, @meters)
  per_pixel = (F64(shown.1 - shown.0) / @across.size()).to_int_clamped(1, trace.levels.size)
  (from, to) = (max(shown.0, first), min(shown.1, last))
  if from >= to { return "" }

  var path = "M{@x(trace.meters_at(from))} {@y(trace.levels[from])}"
  for column, levels in trace.levels[from..to].chunks(per_pixel) {
    for at in extremes_of(levels) {
      path.add("L{@x(trace.meters_at(from + column * per_pixel + at))} {@y(levels[at])}")
    }
  }

  path
}

// Returns where the lowest and the highest levels are, in order.
fn extremes_of(levels: [F64]) -> List<Int> {
  low = levels.find(levels.min() else return []) else return []
  high = levels.find(levels.max() else return []) else return []
  if low == high { [low] } else { [min(low, high), max(low, high)] }
}

// Moves labels that are in order to the right, so that they're at least `gap` apart, and then back
// again as far as it takes to keep the last within `limit`.
pub fn spread(wanted: [F64], gap: F64, limit: F64) -> List<F64> {
  var placed: List<F64> = wanted
  for i in 1..placed.size { placed[i] = max(placed[i], placed[i - 1] + gap) }
  for i in reverse 0..placed.size {
    placed[i] = min(placed[i], placed.get(i + 1).map(next => next - gap) else limit)
  }

  placed
}
