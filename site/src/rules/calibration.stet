// Learns what plain fiber looks like on one trace: first its noise, then its straight pieces, and
// from those its slopes. Every search for events goes by these.
import ./fiber_signs { steep_tail_seen_until }
import ./pieces
import ./sections
import ./signal { Signal }
import ./trace { Trace }

// Takes the statistics from the first `count` samples, which should all be lit.
pub fn calibrate(trace: Trace, count: Int) -> Signal {
  claim result.is_start_of(trace) and result.levels.size == count

  var signal = Signal(trace.levels[..count], trace)

  // A long top or tail may outnumber the fiber, and then even a median is misled.
  fiber = undazzled_levels(signal)
  if 0 < fiber.size < count { signal.take_memory_from(Signal(fiber, trace)) }

  straight = pieces.find(signal)
  usual_slope = pieces.usual_slope(straight, signal) else 0.0
  signal.set_pieces(straight, usual_slope)

  found = sections.find(signal)
  signal.set_slopes(sections.slopes(found, count), found[1..].map(section => section.from))
  signal
}

// Leaves out each window that's mostly at the ceiling, or is on a tail. The windows are too long
// for an ordinary spike to fill.
fn undazzled_levels(signal: Signal) -> List<F64> {
  (levels, size) = (signal.levels[..], max(96, 6 * signal.pulse))
  var kept = List<F64>(), next = 0
  for from in 0..levels.size by size / 8 {
    to = min(levels.size, from + size)
    is_top = 2 * levels[from..to].count(level => signal.is_at_ceiling(level)) > size
    end = if is_top { to } else { steep_tail_seen_until(signal, from, size / 4) else continue }
    kept.extend(levels[min(next, from)..from])
    next = max(next, end)
  }

  kept + levels[next..]
}
