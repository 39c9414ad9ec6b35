// Finds the source of a tail that runs on to the end of the lit trace. ending.stet decides what to
// do with it.
import ./darkness { Darkness }
import ./fiber_signs { has_fiber_slope, is_too_level_for_tail }
import ./marks { Cluster, Mark, Span }
import ./reflections
import ./signal { Signal, median }
import ./steps
import ./thresholds { least_attenuation, least_break }
import ./trace { Trace }
import ./units

// A spike of this many decibels is bright enough to leave a long tail.
const bright_height = 2.0

// A reflection that shifts the trace by this many decibels is likelier to have a tail than a loss.
const least_shift = 2.0

// Up to this many decibels above its crest, the noise's own light slows the foot of a tail.
const noise_glow = 2.0

// A slow tail that starts near the fiber's level has to fall this many times as steeply as the
// fiber, and reach the noise within so many pulses.
const least_steepening = 4.0
const most_pulses = 20

// The levels are rounded, so this share of a limit counts as meeting it.
const nearly = 0.995

// Returns the span of the first event that takes the trace far from its level, and has nothing
// after it that's surely fiber. The foot of a tail is faint and rough, so its slope may not show.
pub fn possible_source(signal: Signal, lit_marks: [Mark]) -> Span? {
  var source: Span? = none
  for cluster in reverse marks.cluster(lit_marks, signal.shortest_fit()) {
    after = marks.clear_after(lit_marks, cluster.span.to, signal.levels.size)
    if cluster.span.from == 0 or is_too_level_for_tail(signal, after.from, after.to) { break }
    if after.size() > 0 and leaves_the_fiber(signal, cluster, after) { source = cluster.span }
  }

  source
}

fn leaves_the_fiber(signal: Signal, cluster: Cluster, after: Span) -> Bool {
  before = signal.level_before(cluster.span.from)
  if cluster.marks.all(mark => mark.spike() is none) {
    return before - signal.mean(after.from, after.to) >= least_break
  }

  [min(after.to, after.from + signal.shortest_run()), after.to].any(
    index => (before - signal.level_before(index)).abs() >= least_shift
  )
}

// Returns the mark from which a tail is seen to run into the dark.
pub fn known_source(signal: Signal, lit_marks: [Mark], dark: Darkness, trace: Trace) -> Mark? {
  steep_source(signal, lit_marks) else slow_source(signal, lit_marks, dark, trace)
}

// Noise can break a tail into steps, but it falls steeply from the last reflection or deep step.
fn steep_source(signal: Signal, lit_marks: [Mark]) -> Mark? {
  sources =
    lit_marks.filter(mark => mark.shape is :launch | :spike(_) or steps.is_deep(signal, mark))
  source = try sources.max_by(mark => mark.span.to)
  if source.shape is not :step and lit_marks.any(mark => mark.shape is :plunge) { return none }
  is_steep = signal.falls_along(source.span.to, signal.levels.size, signal.steepest)
  if is_steep { source } else { none }
}

// A slow tail is no steeper than wet cable, so it's known by how it starts and how it ends. Returns
// the first bright spike that has nothing after it but such a tail, and any ghosts on that.
fn slow_source(signal: Signal, lit_marks: [Mark], dark: Darkness, trace: Trace) -> Mark? {
  spikes = (reflections.find_lasting(signal) + lit_marks).filter(
    it => it.spike() is some(spike) and is_bright(signal, it) and not dark.could_make(spike)
  )
  spikes.sorted_by(it => it.span.from).first_where(spike => {
    tail = marks.clear_after(spikes, spike.span.to, signal.levels.size)
    is_shifted = is_steep_and_shifted(signal, spike, tail, dark)
    if not is_shifted and not is_steep_and_brief(signal, spike, tail, dark) { return false }

    // Only a tail that's shifted may have a deep step in it, and neither may have an end.
    own = lit_marks.filter(it => stands_out_of_tail(signal, it, tail.from, dark, trace))
    own.all(it => is_shifted and it.shape is :step and not it.span.reaches(signal.levels.size))
  })
}

// A spike's height is read off the fiber a little before it, which is higher than at its foot.
pub fn is_bright(signal: Signal, mark: Mark) -> Bool {
  spike = mark.spike() else return false
  sunk = fiber_fall(signal, mark) * F64(signal.pulse / 4 + 1) / 2.0
  units.to_level(spike.height) + sunk >= nearly * bright_height
}

// How far the fiber before the mark falls from one sample to the next. A knee that belongs at the
// mark may have been put a little before it.
fn fiber_fall(signal: Signal, mark: Mark) -> F64 {
  least = least_attenuation * signal.meters_in(1) / 1000.0
  max(least, -signal.slope_at(max(0, mark.span.from - signal.pulse)))
}

fn is_steep_and_brief(signal: Signal, spike: Mark, tail: Span, dark: Darkness) -> Bool {
  least = nearly * least_steepening * fiber_fall(signal, spike)
  signal.levels.size - spike.span.from <= most_pulses * signal.pulse
    and sinks(signal, tail, least)
    and signal.piece_of(tail.from, tail.to).is_unlike(-fiber_fall(signal, spike), signal)
    and not levels_off(signal, tail.from, least, dark)
}

// Whether the spike leaves the trace far from the fiber's level, and it then sinks steeply.
fn is_steep_and_shifted(signal: Signal, spike: Mark, tail: Span, dark: Darkness) -> Bool {
  // A long tail may outnumber the fiber, and then the usual slope is its own.
  usual = min(-signal.slope, fiber_fall(signal, spike))
  if not sinks(signal, tail, 0.1 * signal.steepest + 2.0 * usual) { return false }

  before = signal.level_before(spike.span.from)
  shift = (before - signal.levels[tail.from - 1]).abs()

  // With a long pulse, a tail that starts high has sunk far by the end of the blind stretch.
  hidden = (spike.span.size() - signal.pulse).clamp(0, signal.pulse)
  start = signal.levels[tail.from] - signal.slope_at(tail.from) * F64(hidden)
  foot = before - usual * F64(signal.shortest_run() + 1) / 2.0
  max(shift, start - foot) >= nearly * least_shift
    and not levels_off(signal, tail.from, 2.0 * usual, dark)
}

// Whether the tail falls by more than `least` from one sample to the next. If a ghost cuts it
// short, the rest is faint and rough, but it can't be nearly level.
fn sinks(signal: Signal, tail: Span, least: F64) -> Bool {
  count = signal.levels.size
  signal.falls_along(tail.from, tail.to, least)
    and signal.level_before(tail.to) - signal.level_before(count)
      >= least / 2.0 * F64(count - tail.to)
}

// Whether a pulse's length of the trace, from here on, plainly falls by less than `least` from one
// sample to the next.
fn levels_off(signal: Signal, from: Int, least: F64, dark: Darkness) -> Bool {
  signal.pieces_in(from + signal.shortest_run() - 1, signal.levels.size).any(piece => {
    allowed = if piece.level < dark.crest + noise_glow { least / 2.0 } else { least }
    piece.size() >= max(signal.pulse, signal.shortest_run())
      and 5.0 * piece.sure_slope_error(signal) - piece.slope < allowed
      and has_fiber_slope(piece, signal)
  })
}

// Whether a mark is more than noise or a ghost on the tail that's clear from `tail_from` on. It has
// to be a sudden fall as deep as a break, or a spike that shifts the trace off the tail's line.
fn stands_out_of_tail(
  signal: Signal,
  mark: Mark,
  tail_from: Int,
  dark: Darkness,
  trace: Trace,
) -> Bool {
  (from, to, run) = (mark.span.from, mark.span.to, signal.shortest_run())
  if from < tail_from { return false }

  slope = signal.fitted_slope(tail_from, from)
  before = signal.level_before(from) + slope * F64(run - 1) / 2.0
  after = median(trace.levels[to..min(trace.levels.size, to + run)])
  is_shifted = (before + slope * F64(to + run / 2 - from) - after).abs() >= least_shift
  is_spike = mark.shape is :spike(_)
  if to < signal.levels.size {
    is_shifted and (is_spike or before - after >= least_break)
  } else {
    (is_shifted or is_spike) and dark.is_far_below(before, trace)
  }
}
