// Finds the spikes on lit fiber, and how long the receiver is blind after each.
import ./marks { Mark, Span, Spike }
import ./signal { Signal }
import ./units

// A rise has to be this many standard errors to count.
const certainty = 5.0

// Every trace starts blind, whether or not the instrument's own connector shows as a spike.
pub fn launch(signal: Signal) -> Mark {
  (top, peak) = launch_peak(signal)
  nearby = signal.levels[top..min(signal.levels.size, top + 12 * signal.pulse + 12)]
  off_top = top + (nearby.find_where(level => level < peak - 0.5) else 0)
  Mark { span: Span { from: 0, to: blind_until(signal, 0, off_top) }, shape: :launch }
}

// Returns where the trace first reaches the fiber's level, and how high it gets just after that.
fn launch_peak(signal: Signal) -> (Int, F64) {
  levels = signal.levels[..]
  usual = signal.mean(0, levels.size)
  lit = levels.find_where(level => level >= usual - 3.0) else 0
  first = levels[lit..min(levels.size, lit + signal.pulse + 2)]
  peak = first.max() else usual
  (lit + (first.find_where(level => level == peak) else 0), peak)
}

pub fn find(signal: Signal) -> List<Mark> {
  half = max(1, signal.pulse / 2)
  last = signal.levels.size - half
  highest = signal.levels.max() else 0.0

  var found = List<Mark>(), at = launch_peak(signal).0 + half
  while at <= last {
    // Follow a rise to its end, and keep the steepest part as its edge.
    var edge: Int? = none
    while at <= last and is_rising(signal, at, half) {
      if rise(signal, at, half) >= rise(signal, edge else at, half) { edge = at }
      at += 1
    }

    if edge is some(steepest) and spike_at(signal, steepest, highest) is some(mark) {
      found.push(mark)
      at = max(at, mark.span.from + signal.pulse)
    }

    at += 1
  }

  found
}

fn rise(signal: Signal, at: Int, half: Int) -> F64 {
  signal.leveled_mean(at, at + half) - signal.leveled_mean(at - half, at)
}

fn is_rising(signal: Signal, at: Int, half: Int) -> Bool {
  rise(signal, at, half)
    > max(signal.least_change, certainty * signal.error_of_difference(at, half))
}

// Returns none if the trace stays up, since that's a gainer and not a reflection.
fn spike_at(signal: Signal, edge: Int, highest: F64) -> Mark? {
  (levels, pulse) = (signal.levels[..], signal.pulse)
  onset = foot_of(signal, edge)
  base = signal.mean(max(0, onset - max(1, pulse / 4)), onset)
  peak = levels[edge..min(levels.size, edge + pulse + 1)].max() else base
  height = peak - base

  // A tall spike may be clipped, and then its top is longer than the pulse.
  longest = edge + 4 + pulse * (2.0 + height).to_int_clamped(2, 12)
  half = max(1, pulse / 2)
  fallen = peak - 0.6 * height - signal.slope * F64(edge)
  var off_top = min(levels.size, edge + half)
  while off_top + half <= levels.size and signal.leveled_mean(off_top, off_top + half) > fallen {
    if off_top >= longest { return none }
    off_top += 1
  }

  is_clipped =
    height > 3.0 and levels[edge..off_top].count(level => level > highest - 0.002) > max(2, pulse)
  spike = Spike { peak: units.decibels(peak), height: units.decibels(height), is_clipped }
  Mark { span: Span { from: onset, to: blind_until(signal, onset, off_top) }, shape: :spike(spike) }
}

// Returns the first sample of the climb that's steepest at `edge`.
fn foot_of(signal: Signal, edge: Int) -> Int {
  half = max(1, signal.pulse / 2)
  earliest = max(1, edge - half)
  before = signal.mean(max(0, earliest - half), earliest)
  least = max(3.0 * signal.noise_at(edge), 0.05 * rise(signal, edge, half))

  var foot = edge
  while foot > earliest {
    // On another spike's tail, the climb starts below the level before it.
    (level, climb) = (signal.levels[foot - 1], signal.levels[foot - 1] - signal.levels[foot - 2])
    is_lifted = level > before + least and climb > -signal.noise_at(edge)
    if not is_lifted and climb <= least { break }
    foot -= 1
  }

  foot
}

// The blind stretch lasts until the trace runs straight again, and a little longer, since the end
// of the tail is hidden in the noise.
fn blind_until(signal: Signal, onset: Int, off_top: Int) -> Size {
  var settled = max(off_top, onset + signal.pulse)
  loop {
    run = max(signal.shortest_run(), (settled - onset) / 6)
    if settled + 3 * run > signal.levels.size { return signal.levels.size }
    if signal.is_straight(settled, run) {
      return min(signal.levels.size, settled + max(run, (settled - onset) / 4))
    }

    settled += 1
  }
}
