// Finds the spikes on lit fiber, and how long the receiver is blind after each.
import ./fiber_signs {
  fiber_resumes_at, is_neither_rough_nor_flat, is_too_sloped_for_top, steep_tail_begins_at,
}
import ./marks { Mark, Span, Spike }
import ./signal { Signal }
import ./units

// A rise has to be this many standard errors to count.
const certainty = 5.0

// A rise of more than this many decibels is far likelier to be a reflection than a gainer.
const tall = 3.0

// A tall reflection's top may waver by this many decibels.
const waver = 0.25

// A spike is lasting if the trace stays far up after it, and then falls no faster than wet cable.
data Rise { mark: Mark, is_lasting: Bool }

// Every trace starts blind, whether or not the instrument's own connector shows as a spike.
pub fn launch(signal: Signal) -> Mark {
  (top, peak) = launch_peak(signal)

  // Nothing comes before the launch to show its height, so a top that wavers is known by its tail.
  level_end = end_of_top(signal, top, is_tall: true)
  is_tall =
    peak > signal.mean(0, signal.levels.size) + tall and steep_tail_begins_at(signal, level_end)
  top_end = end_of_top(signal, top, is_tall: is_tall)
  nearby = signal.levels[top_end..min(signal.levels.size, top_end + 12 * signal.pulse + 12)]
  fallen = nearby.find_where(level => level < peak - 0.5).map(offset => top_end + offset)
  off_top = if fallen is some(index) and not is_too_sloped_for_top(signal, top, index) {
    index
  } else if steep_tail_begins_at(signal, top_end) {
    top_end
  } else {
    top
  }

  Mark { span: Span { from: 0, to: blind_until(signal, 0, top_end, off_top) }, shape: :launch }
}

// Returns where the trace first reaches the fiber's level, and how high it gets just after that.
fn launch_peak(signal: Signal) -> (Int, F64) {
  levels = signal.levels[..]
  usual = signal.mean(0, levels.size)
  reached = levels.find_where(level => level >= usual - 3.0) else 0

  // A long dazzle farther on lifts the mean, and may leave the first of the fiber under it.
  starts_lit =
    reached >= signal.shortest_fit() and is_neither_rough_nor_flat(levels[..reached], signal.pulse)
  lit = if starts_lit { 0 } else { reached }
  first = levels[lit..min(levels.size, lit + signal.pulse + 2)]
  peak = first.max() else usual
  (lit + (first.find_where(level => level == peak) else 0), peak)
}

pub fn find(signal: Signal) -> List<Mark> {
  rises(signal).filter(it => not it.is_lasting).map(it => it.mark)
}

// Each of these is a gainer, unless what follows it proves to be its tail.
pub fn find_lasting(signal: Signal) -> List<Mark> {
  rises(signal).filter(it => it.is_lasting).map(it => it.mark)
}

fn rises(signal: Signal) -> List<Rise> {
  half = max(1, signal.pulse / 2)
  last = signal.levels.size - half

  var found = List<Rise>(), at = launch_peak(signal).0 + half
  while at <= last {
    // Follow a rise to its end, and keep the steepest part as its edge.
    var edge: Int? = none
    while at <= last and is_rising(signal, at, half) {
      if rise(signal, at, half) >= rise(signal, edge else at, half) { edge = at }
      at += 1
    }

    if edge is some(steepest) and spike_at(signal, steepest) is some(spike) {
      found.push(spike)
      if not spike.is_lasting { at = max(at, spike.mark.span.from + signal.pulse) }
    }

    at += 1
  }

  found
}

fn rise(signal: Signal, at: Int, half: Int) -> F64 {
  signal.leveled_mean(at, at + half) - signal.leveled_mean(at - half, at)
}

fn is_rising(signal: Signal, at: Int, half: Int) -> Bool {
  rise(signal, at, half)
    > max(signal.least_change, certainty * signal.error_of_difference(at, half))
}

// Returns none if the trace stays up after a low rise with no top, since that's surely a gainer.
fn spike_at(signal: Signal, edge: Int) -> Rise? {
  (levels, pulse) = (signal.levels[..], signal.pulse)
  onset = foot_of(signal, edge)
  base = signal.mean(max(0, onset - max(1, pulse / 4)), onset)
  first = levels[edge..min(levels.size, edge + pulse + 1)]
  peak = first.max() else base
  height = peak - base
  top_end = end_of_top(signal, edge + (first.find(peak) else 0), is_tall: height > tall)

  // A reflection comes down soon after its top, or else has a tail that's on its way down.
  longest = max(edge, top_end - 2 * pulse) + 4 + pulse * (2.0 + height).to_int_clamped(2, 12)
  half = max(1, pulse / 2)
  fallen = peak - 0.6 * height - signal.baseline_at(edge)
  var off_top = min(levels.size, edge + half), is_lasting = false
  while off_top + half <= levels.size and signal.leveled_mean(off_top, off_top + half) > fallen {
    if off_top >= longest {
      if steep_tail_begins_at(signal, top_end) { break }
      if height <= tall and not drops_soon_after(signal, edge) { return none }
      (off_top, is_lasting) = (top_end, true)
      break
    }

    off_top += 1
  }

  is_clipped = height > tall
    and levels[edge..off_top].count(level => signal.is_at_ceiling(level)) > max(2, pulse)
  spike = Spike { peak: units.decibels(peak), height: units.decibels(height), is_clipped }
  to = blind_until(signal, onset, top_end, off_top)
  Rise { mark: Mark { span: Span { from: onset, to }, shape: :spike(spike) }, is_lasting }
}

fn drops_soon_after(signal: Signal, edge: Int) -> Bool {
  half = max(1, signal.pulse / 2)
  for at in edge + half..=min(edge + 2 * signal.pulse, signal.levels.size - half) {
    if rise(signal, at, half) < -waver { return true }
  }

  false
}

// A dazzled receiver holds the trace at its ceiling, for any length of time. Returns where that
// ends, or else the summit of the climb that `near_summit` is on.
fn end_of_top(signal: Signal, near_summit: Int, is_tall: Bool = false) -> Int {
  levels = signal.levels[..]
  var summit = near_summit
  while summit + 1 < levels.size and levels[summit + 1] > levels[summit] { summit += 1 }

  rest = levels[summit..]
  held = summit + (rest.find_where(level => not signal.is_at_ceiling(level)) else rest.size)
  if not is_tall { return held }
  level_end = summit + (rest.find_where(level => not level.is_near(rest[0], waver)) else rest.size)
  rises_again = (levels.get(level_end) else rest[0]) > rest[0]
  if rises_again or is_too_sloped_for_top(signal, summit, level_end) { held } else { level_end }
}

// Returns the first sample of the climb that's steepest at `edge`.
fn foot_of(signal: Signal, edge: Int) -> Int {
  half = max(1, signal.pulse / 2)
  earliest = max(1, edge - half)
  before = signal.mean(max(0, earliest - half), earliest)
  least = max(3.0 * signal.noise_at(edge), 0.05 * rise(signal, edge, half))

  var foot = edge
  while foot > earliest {
    // On another spike's tail, the climb starts below the level before it.
    (level, climb) = (signal.levels[foot - 1], signal.levels[foot - 1] - signal.levels[foot - 2])
    is_lifted = level > before + least and climb > -signal.noise_at(edge)
    if not is_lifted and climb <= least { break }
    foot -= 1
  }

  foot
}

// The blind stretch lasts until the trace runs straight again, and a little longer, since the end
// of the tail is hidden in the noise.
fn blind_until(signal: Signal, onset: Int, top_end: Int, off_top: Int) -> Size {
  // A longer fall has a longer hidden end, but a longer top doesn't.
  from = max(onset, top_end - 6 * signal.pulse)
  var settled = max(off_top, onset + signal.pulse)
  loop {
    run = max(signal.shortest_run(), (settled - from) / 6)
    if settled + 3 * run > signal.levels.size { return signal.levels.size }
    if fiber_resumes_at(signal, settled, run) {
      return min(signal.levels.size, settled + max(run, (settled - from) / 4))
    }

    settled += 1
  }
}
