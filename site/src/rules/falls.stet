// Finds where the trace leaves the fiber on its way to the end. ending.stet decides what to do with
// each of these.
import ./darkness { Darkness }
import ./fiber_signs { has_fiber_slope, is_straight }
import ./marks { Mark, Span }
import ./sections
import ./signal { Signal, median }
import ./thresholds { least_break }
import ./trace { Trace }

// A departure has to be this many standard deviations to count.
const certainty = 5.0

// Fiber that's this many decibels above the noise's crest never strays so far from its own line.
const plain_departure = 2.0

// Returns the marks of the fall with which this stretch runs into the dark. There are none if it
// only sinks there little by little.
pub fn into_dark(signal: Signal, stretch: Span, dark: Darkness, trace: Trace) -> List<Mark> {
  steep = steep_part(signal, stretch, dark)
  steep_from = steep?.from else stretch.to

  // A pulse smears a fall, so that it starts gently. That start is part of the plunge, or is all of
  // it if the dark begins before the fall gets steep.
  gentle_from = gentle_start(signal, Span { from: stretch.from, to: steep_from }, trace)
  from = gentle_from else steep?.from else return []

  // One break drains the light within a pulse, so a longer fall is searched from both its starts.
  has_two_starts =
    gentle_from is not none and steep is not none and stretch.to - from > signal.pulse + 1
  plunge = Span { from: if has_two_starts { steep_from } else { from }, to: stretch.to }

  var found: List<Mark> = [Mark { span: plunge, shape: :plunge }]
  if has_two_starts {
    found.push(Mark { span: Span { from, to: steep_from }, shape: :step })
  }

  if faint_last_pulse(signal, plunge, dark) is some(span) {
    found.push(Mark { span, shape: :plunge })
  }

  found
}

// Returns the last samples of the stretch, if they drop from fiber that's well above the noise.
fn steep_part(signal: Signal, stretch: Span, dark: Darkness) -> Span? {
  (shelf, span) = fall_at_end(signal, stretch)
  if shelf - dark.crest < max(1.0, 4.0 * signal.noise_at(span.from)) { return none }

  // A sheer fall is all in the dark, and a dip just before it is only noise.
  dip = shelf - signal.levels[stretch.to - 1]
  is_sheer = dip < max(signal.least_change, 4.0 * signal.noise_at(span.from))
  if is_sheer { Span { from: span.to, to: span.to } } else { span }
}

// Goes back from the end of a stretch until it runs straight. Returns the level there, and the
// samples that have fallen below it.
pub fn fall_at_end(signal: Signal, stretch: Span) -> (F64, Span) {
  run = signal.shortest_run()
  var from = max(stretch.from, stretch.to - 3 * run)
  while from > stretch.from and not is_straight(signal, from, run) { from -= 1 }

  shelf_end = min(stretch.to, from + 2 * run)
  shelf = signal.leveled_mean(from, shelf_end) + signal.baseline_at(from + 3 * run)
  lowest = shelf - signal.noise_at(from)
  last_on_shelf = signal.levels[from..stretch.to].find_last_where(level => level >= lowest) else 0
  (shelf, Span { from: from + last_on_shelf + 1, to: stretch.to })
}

// Returns where the stretch turns steeper, if that slope runs to its end and lasts no longer than a
// pulse. Either end of the slope may be out by half a sample.
fn gentle_start(signal: Signal, stretch: Span, trace: Trace) -> Size? {
  earliest = max(stretch.from + 1, stretch.to - signal.pulse - 1)
  knee = signal.knees.first_where(
    at => earliest <= at < stretch.to and signal.slope_at(at) < signal.slope_at(at - 1)
  )
  from = knee else try faint_knee(signal, Span { from: min(earliest, stretch.to), to: stretch.to })

  // Wet cable may go on at the same slope after the dark begins.
  (ramp, next) = (signal.piece_of(from, stretch.to), from + signal.pulse + 1)
  leeway = signal.least_change + 3.0 * signal.noise_at(from)
  for at in next..min(trace.levels.size, next + signal.shortest_run() / 4) {
    if not trace.levels[at].is_near(ramp.level_at(at), leeway) { return from }
  }

  none
}

// Returns where the span turns plainly steeper, though too briefly to make a section.
fn faint_knee(signal: Signal, span: Span) -> Size? {
  fiber = signal.pieces_in(span.from - 1, span.from)[0]
  if span.to - fiber.to < 3 or fiber.size() < signal.pulse or not has_fiber_slope(fiber, signal) {
    return none
  }

  ramp = signal.piece_of(fiber.to, span.to)
  error = ramp.sure_slope_error(signal).hypot(fiber.sure_slope_error(signal))
  if fiber.slope - ramp.slope < sections.certainty * error { return none }
  knee = sections.knee_between(fiber, ramp, signal)
  if span.has(knee) { knee } else { none }
}

// A search stops a pulse before the dark, but faint light drains away sooner. So if noise has begun
// the plunge while the trace is still on the fiber, its last pulse needs a mark of its own.
fn faint_last_pulse(signal: Signal, plunge: Span, dark: Darkness) -> Span? {
  if plunge.size() <= signal.pulse + signal.shortest_run() { return none }

  from = plunge.to - signal.pulse
  (fiber, level) = (signal.level_before(plunge.from), signal.level_before(from))
  by_fiber = signal.baseline_at(plunge.from) - signal.baseline_at(from)
  is_faint_fiber = level - dark.crest < least_break and fiber - by_fiber - level < 1.0
  if is_faint_fiber { Span { from, to: plunge.to } } else { none }
}

// Returns a mark for the samples just before the end, if they're unmarked and yet aren't fiber.
pub fn unmarked_start(signal: Signal, lit_marks: [Mark], dark: Darkness?) -> Mark? {
  count = signal.levels.size
  last = try marks.cluster(lit_marks, signal.shortest_fit()).last()
  to = if last.span.reaches(count) { last.span.from } else { count }
  stretch = marks.clear_before(lit_marks, to, max(0, to - max(200, 16 * signal.pulse)))
  if is_cramped_and_uneven(signal, stretch) { return Mark { span: stretch, shape: :step } }
  departure(signal, stretch, dark?.crest)
}

// This near the launch, there may be no fiber to go by, so it has to be plainly level.
fn is_cramped_and_uneven(signal: Signal, stretch: Span) -> Bool {
  levels = signal.levels[stretch.from..stretch.to]
  spread = (levels.max() else 0.0) - (levels.min() else 0.0)

  // Ordinary fiber falls a tenth as steeply as the worst.
  stretch.to < 4 * signal.shortest_fit() and spread > 0.5 + 0.1 * signal.steepest * F64(levels.size)
}

// Marks the end of a stretch, if that has plainly left the line that most of it follows.
// However the noise was judged, it excuses no more than `plain_departure`.
fn departure(signal: Signal, stretch: Span, crest: F64?) -> Mark? {
  leveled = List.filled_by(stretch.size(), i => {
    at = stretch.from + i
    signal.levels[at] + signal.baseline_at(stretch.to) - signal.baseline_at(at)
  })

  shelf = median(leveled)
  if crest is some(level) and shelf - level < plain_departure { return none }

  offset = median(leveled[max(0, leveled.size - signal.shortest_run())..]) - shelf
  on_shelf = leveled.find_last_where(it => (it - shelf) * offset.sign() < signal.least_change)
  span = Span { from: stretch.from + 1 + (try on_shelf), to: stretch.to }
  by_noise = (certainty * signal.noise_at(stretch.to)).clamp(0.25, plain_departure)

  // A change of slope that the noise hides leaves the line too, but by under a decibel a kilometer.
  by_fiber = 0.2 * signal.steepest * F64(span.size())
  if offset.abs() > max(by_noise, by_fiber) { Mark { span, shape: :step } } else { none }
}
