// Finds where the lit trace sinks and then comes back, as when a dazzled receiver undershoots.
import ./darkness
import ./fiber_signs { is_length_of_fiber, is_rough }
import ./marks { Mark, Span }
import ./signal { Piece, Signal, median }
import ./thresholds { least_break, roughest_fiber }
import ./trace { Trace }
import ./units

// Anything shallower, in decibels, is left to be read as a loss and a gain.
pub const least_depth = 0.5

// The trace is back on the fiber, at `level`, by the end of the span.
pub data Dip { span: Span, level: F64 }

pub fn find(signal: Signal) -> List<Dip> {
  fiber = signal.pieces.filter(it => is_length_of_fiber(it, signal))
  var found = List<Dip>()
  for index, piece in fiber {
    dip = dip_before(piece, fiber[..index], signal) else continue

    // The floor of a long dip can pass for fiber, and have dips of its own.
    found.retain(it => it.span.from < dip.span.from)
    found.push(dip)
  }

  found
}

// Returns the dip from which the trace comes back to this piece. `earlier` is the fiber before it.
fn dip_before(piece: Piece, earlier: [Piece], signal: Signal) -> Dip? {
  (levels, level) = (signal.levels[..piece.from], piece.level_at(piece.from))

  // A trace may start low, before the pulse does.
  start = if earlier.last() is some(it) {
    max(0, it.to - signal.shortest_run())
  } else {
    try levels.find_where(sample => sample > level)
  }

  if levels[start..].all(sample => sample >= level - least_depth) { return none }
  noise = piece.scatter(signal)
  if noise > roughest_fiber or is_top(piece, signal) { return none }

  depth = max(least_depth, 8.0 * noise)
  first_low = start + try levels[start..].find_where(sample => sample < level - depth)
  bottom = Span {
    from: 1 + try levels[..first_low].find_last_where(sample => sample > level - depth / 2.0),
    to: 1 + try levels.find_last_where(sample => sample < level - depth),
  }

  // If the trace ends up higher than it was, that's a gainer.
  before = earlier.last_where(it => it.from + signal.shortest_fit() <= bottom.from)
  if before is some(it) and it.level_at(min(bottom.from, it.to)) < level - depth { return none }

  // With a long pulse, the fiber's own slope takes it that far under a tail that starts above it.
  ends_in_spike = levels[bottom.to..].any(sample => sample > level + depth)
  if ends_in_spike and before is some(it) {
    lowest = it.level_at(min(bottom.to, it.to)) - depth / 2.0
    if levels[bottom.from..bottom.to].all(sample => sample > lowest) { return none }
  }

  // Between a loss and a gain there's room for fiber, which a reflection of its own may end.
  is_undershoot = bottom.size() <= darkness.longest_dip(signal.pulse)
    and (before is not some(it) or it.has_spike_before(bottom.from, signal))
    and not ends_in_spike
  if bottom.size() >= signal.shortest_fit()
      and not is_undershoot
      and not is_dark(bottom, level, signal) {
    return none
  }

  Dip { span: Span { from: bottom.from, to: recovered_at(piece, bottom.to, signal) }, level }
}

// The fiber before a reflection's long top is lower than that top, but it's no dip.
fn is_top(piece: Piece, signal: Signal) -> Bool {
  piece.level_at(piece.from) > signal.ceiling - least_depth
    and piece.slope > -5.0 * piece.slope_error(signal)
}

fn is_dark(span: Span, fiber_level: F64, signal: Signal) -> Bool {
  levels = signal.levels[span.from..span.to]
  fiber_level - median(levels) >= 2.0 * least_break or is_rough(levels, signal.pulse)
}

// The climb that begins at `from` lasts until the trace is on the piece's line, and a little
// longer, since its end is hidden in the noise.
fn recovered_at(piece: Piece, from: Int, signal: Signal) -> Size {
  var at = piece.from
  while at < piece.middle() and signal.levels[at] < piece.level_at(at) - 0.005 { at += 1 }
  min(piece.to, at + (at - from) / 2)
}

// Returns the trace as it would be if each dip were fiber with this slope.
pub fn bridged(trace: Trace, dips: [Dip], slope: F64) -> Trace {
  var levels = copy trace.levels
  for dip in dips {
    for i in dip.span.from..dip.span.to {
      levels[i] = max(levels[i], dip.level - slope * F64(dip.span.to - i))
    }
  }

  Trace { ..trace, levels }
}

// A dip belongs to the mark that it follows, unless there's room for a line between them.
pub fn Dip.mark(self, edit found: List<Mark>, signal: Signal) {
  // Only a tall spike can be told from the bridge's own unevenness.
  found.retain(it => {
    not (@span.from < it.span.from < @span.to)
      or units.to_level(it.spike()?.height else 0) >= least_depth
  })

  owner =
    found.find_last_where(it => it.span.from <= @span.from < it.span.to + signal.shortest_fit())
  if owner is some(index) {
    edit span = found[index].span
    span = Span { from: span.from, to: max(span.to, @span.to) }
  } else {
    found.push(Mark { span: @span, shape: :dip })
  }
}
