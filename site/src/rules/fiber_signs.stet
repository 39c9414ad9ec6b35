// Tells fiber from what can look like it. Each test has limits of its own, so choose by what you
// have, and by what else it could be. A test that fails doesn't show the opposite.
//
// Bare levels, before there's a Signal or where it would mislead, against the noise:
//   is_rough                    They're noise.
//   surely_loses_as_fiber       They're fiber, however the noise has tilted them.
//   may_be_faint_fiber          They aren't plainly the floor that a trace ends on.
//   is_no_steeper_than_fiber    They aren't plainly a tail or a climb.
//   is_neither_rough_nor_flat   They aren't what a trace shows before its pulse.
//
// One straight piece, against a ramp, a top or a tail:
//   has_fiber_slope             It may be fiber, however short it is.
//   is_length_of_fiber          It may be fiber, and is too long for a step's ramp.
//   is_foot_of_tail             It has fiber's slope, but its neighbors show that it's a tail.
//
// The trace from one sample on, against a tail:
//   is_straight                 It follows the fiber's slope for three runs.
//   steep_tail_begins_at        It falls faster than any fiber.
//   fiber_resumes_at            It's fiber again, with no tail left, steep or faint.
//
// The trace between two samples:
//   is_too_level_for_tail       It isn't a steep tail.
//   is_too_sloped_for_top       It's fiber, and not a reflection's top.
//
// None of these knows a slow tail from wet cable. That takes its source, which tails.stet finds.
import ./signal { Piece, Signal, quantile, roughness, typical_slope }
import ./thresholds { least_attenuation, most_attenuation, roughest_fiber }
import ./trace { Trace }

// A tail that's worth the name falls by more than this from one half of a stretch to the other.
const least_tail_fall = 0.2

// A tail that has more decibels than this still to fall is steep enough to be known by that.
const most_settling = 0.15

// Half of the noise may be held at the instrument's floor, where it would seem smooth.
pub fn is_rough(levels: [F64], pulse: Int) -> Bool {
  floor = levels.min() else 0.0
  roughness(levels.filter(level => level > floor), pulse) > roughest_fiber
}

pub fn surely_loses_as_fiber(levels: [F64], trace: Trace) -> Bool {
  (attenuation, doubt) = attenuation_of(levels, trace)
  least_attenuation + doubt <= attenuation <= most_attenuation
}

// A smooth stretch counts as fiber unless it's plainly too flat, so that a short trace of a good
// fiber isn't reported as a break.
pub fn may_be_faint_fiber(levels: [F64], trace: Trace) -> Bool {
  if is_rough(levels, trace.pulse_samples()) { return false }

  (attenuation, doubt) = attenuation_of(levels, trace)
  is_constant = quantile(levels, 0.25) == quantile(levels, 0.6)
  not is_constant and attenuation + doubt >= least_attenuation
}

pub fn is_no_steeper_than_fiber(levels: [F64], trace: Trace) -> Bool {
  (attenuation, doubt) = attenuation_of(levels, trace)
  attenuation.abs() <= most_attenuation + doubt
}

// Returns how many decibels these levels fall in a kilometer, and how much of that may be noise.
fn attenuation_of(levels: [F64], trace: Trace) -> (F64, F64) {
  lag = max(1, levels.size / 4)
  fall = -typical_slope(levels, lag) * F64(lag)
  noise = roughness(levels, trace.pulse_samples())
  doubt = 3.0 * noise * min(1.0, F64(trace.pulse_samples()) / F64(lag)).sqrt()
  kilometers = F64(lag) * trace.spacing / 1000.0
  (fall / kilometers, doubt / kilometers)
}

pub fn is_neither_rough_nor_flat(levels: [F64], pulse: Int) -> Bool {
  roughness(levels, pulse) <= roughest_fiber
    and levels[..levels.size / 2].any(level => level != levels[0])
}

pub fn has_fiber_slope(piece: Piece, signal: Signal) -> Bool {
  doubt = 3.0 * piece.slope_error(signal)
  -signal.steepest - doubt <= piece.slope <= doubt + 0.01 / F64(piece.size())
    and not (signal.is_at_ceiling(piece.level)
      and signal.is_at_ceiling(signal.levels[piece.middle()]))
}

pub fn is_length_of_fiber(piece: Piece, signal: Signal) -> Bool {
  piece.size() >= signal.shortest_fit() and has_fiber_slope(piece, signal)
}

// The last of a reflection's tail is no steeper than wet cable, but it slows down, or else is faint
// and brief. `fiber` is the last that was seen before the piece at `index`, and `current` is the
// slope so far.
pub fn is_foot_of_tail(index: Int, fiber: Piece?, current: F64, signal: Signal) -> Bool {
  if index == 0 or index == signal.pieces.size - 1 { return false }
  (previous, piece, next) =
    (signal.pieces[index - 1], signal.pieces[index], signal.pieces[index + 1])
  has_spike = fiber is not some(it) or it.has_spike_before(piece.from, signal)
  if not has_spike or piece.slope > min(current, next.slope) { return false }

  excess = (current - piece.slope) * F64(piece.size())
  is_slowing = previous.slope < piece.slope and 6 * previous.size() > piece.size()
  (is_slowing and excess < 1.0) or (signal.meters_in(piece.size()) < 300.0 and excess < 0.3)
}

// Whether three runs of samples in a row follow the fiber's slope, to within the noise.
pub fn is_straight(signal: Signal, from: Int, run: Int) -> Bool {
  tolerance =
    max(0.01 + 0.5 * signal.slope.abs() * F64(run), 2.5 * signal.error_of_difference(from, run))
  middle = signal.leveled_mean(from + run, from + 2 * run)
  signal.leveled_mean(from, from + run).is_near(middle, tolerance)
    and signal.leveled_mean(from + 2 * run, from + 3 * run).is_near(middle, tolerance)
}

// The fall has to last for longer than a step's.
pub fn steep_tail_begins_at(signal: Signal, from: Int) -> Bool {
  steep_tail_seen_until(signal, from, max(4, signal.pulse)) is not none
}

// Returns the end of the four runs that show a tail here. The noise hides a slow fall from short
// runs, so longer ones are tried until it can't.
pub fn steep_tail_seen_until(signal: Signal, from: Int, shortest: Int) -> Int? {
  var run = shortest
  while from + 4 * run <= signal.levels.size {
    (by_fiber, by_noise) = (signal.steepest * F64(run), 3.0 * signal.error_of_difference(from, run))
    if signal.falls_by(from, run, 3, max(by_fiber, by_noise)) { return from + 4 * run }
    if by_fiber > by_noise { break }
    run *= 2
  }

  none
}

// Three runs may be too long to fit between the splices in a row, so one piece will do instead.
pub fn fiber_resumes_at(signal: Signal, from: Int, run: Int) -> Bool {
  (is_straight(signal, from, run) or piece_follows_fiber(signal, from))
    and not steep_tail_begins_at(signal, from)
    and not is_settling(signal, from)
}

// Whether the piece here plainly has the fiber's own slope, for long enough to fit a line.
fn piece_follows_fiber(signal: Signal, from: Int) -> Bool {
  piece = signal.pieces_in(from, from + 1)[0]
  doubt = 3.0 * piece.slope_error(signal)
  from + signal.shortest_fit() <= piece.to
    and doubt < 0.3 * signal.steepest
    and piece.slope.is_near(signal.slope_at(from), doubt)
}

// Whether the trace is still settling from here on. The last of a tail may be no steeper than bad
// fiber, but it slows down, and fiber doesn't. It has to sink three times, since one step can make
// it sink twice. Two splices could do that, so it's only trusted while it's faint.
fn is_settling(signal: Signal, from: Int) -> Bool {
  var run = signal.shortest_run()
  while from + 8 * run <= signal.levels.size {
    if sink_across(signal, from, from + run, from + 2 * run) is some(first)
        and sink_across(signal, from + run, from + 2 * run, from + 4 * run) is some(second)
        and sink_across(signal, from + 2 * run, from + 4 * run, from + 8 * run) is some(last)
        and last < 2.0 * first
        and first + second + last <= most_settling {
      return true
    }

    // Runs that can show a decibel a kilometer are long enough.
    if 0.2 * signal.steepest * F64(run) > 3.0 * signal.error_of_difference(from, run) { break }
    run += run / 2
  }

  false
}

// Returns how much lower the samples after `middle` are than the fiber's slope would leave them,
// unless that may only be noise.
fn sink_across(signal: Signal, from: Int, middle: Int, to: Int) -> F64? {
  error = signal.error_at(from, middle - from).hypot(signal.error_at(from, to - middle))
  sink = signal.leveled_mean(from, middle) - signal.leveled_mean(middle, to)
  if sink > max(0.005, 3.0 * error) { sink } else { none }
}

// Whether these samples fall too slowly to be a tail, even allowing for the noise.
pub fn is_too_level_for_tail(signal: Signal, from: Int, to: Int) -> Bool {
  run = (to - from) / 2
  if run == 0 { return false }
  fall = signal.mean(from, from + run) - signal.mean(from + run, from + 2 * run)

  // A short stretch may be far rougher than its neighborhood.
  noise = max(signal.noise_at(from + run), signal.roughness_at_end(from, to))
  error = noise * (2.0 * min(1.0, signal.memory / F64(run))).sqrt()

  // Only a very short one can seem that level by chance.
  allowed = if run < 2 * signal.shortest_fit() { 0.0 } else { least_tail_fall }
  fall.abs() + 3.0 * error <= max(signal.steepest * F64(run), allowed)
}

// Whether these samples measurably fall, and no faster than fiber does. The last third is left out,
// since a tail may have begun there.
pub fn is_too_sloped_for_top(signal: Signal, from: Int, to: Int) -> Bool {
  run = (to - from) / 3
  if run == 0 { return false }
  fall = signal.mean(from, from + run) - signal.mean(from + run, from + 2 * run)
  3.0 * signal.error_of_difference(from, run) < fall <= signal.steepest * F64(run)
}
