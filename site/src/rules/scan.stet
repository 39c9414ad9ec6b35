// Runs each search over a trace, and gathers their marks.
import ./calibration { calibrate }
import ./darkness { Darkness }
import ./dips
import ./fiber_signs { is_too_level_for_tail }
import ./marks { Cluster, Mark, Span }
import ./reflections
import ./signal { Signal }
import ./steps
import ./tails
import ./thresholds { least_break }
import ./trace { Trace }

// How the light ends. It stops at an event, fades into the noise, or outlasts the trace.
pub type Ending = stops | fades | runs_off

// `signal` and `lit_marks` cover the lit fiber. `dark_marks` are the spikes beyond it.
pub data Scan { signal: Signal, lit_marks: List<Mark>, dark_marks: List<Mark>, ending: Ending }

// If the light stops, it stops in a mark. If it's said to outlast the trace, it does.
pub spec fn Scan.ends_as_it_says(self, trace: Trace) -> Bool {
  match @ending {
    :stops => any mark in @lit_marks { mark.span.reaches(@signal.levels.size) }
    :fades => true
    :runs_off => @signal.levels.size == trace.levels.size
  }
}

pub fn run(trace: Trace) -> Scan {
  claim result.signal.is_start_of(trace) and result.ends_as_it_says(trace)

  dark = darkness.find(trace)
  if dark is none and darkness.suspect(trace) is some(suspected) {
    found = run_until(trace, suspected)
    if found.ending is :stops
        and level_without_last_event(found.signal, found.lit_marks) is some(level)
        and darkness.ends_deep_below(level, trace) {
      return found
    }
  }

  run_until(trace, dark)
}

fn run_until(trace: Trace, dark: Darkness?) -> Scan {
  claim result.signal.is_start_of(trace) and result.ends_as_it_says(trace)

  var signal = calibrate(trace, max(1, dark?.from else trace.levels.size))

  // A dip would mislead every search, so they're run as if the fiber went straight across.
  sunk = dips.find(signal)
  if not sunk.is_empty() {
    signal = calibrate(dips.bridged(trace, sunk, signal.slope), signal.levels.size)
  }

  var lit_marks = [reflections.launch(signal)] + reflections.find(signal)

  if dark is some(found) {
    lit_marks.retain(mark => mark.spike() is not some(spike) or not found.could_make(spike))
    mark_end(signal, edit lit_marks, found)
    mark_gentle_start(signal, edit lit_marks, trace)
    mark_late_fall(signal, edit lit_marks, found)
  }

  for stretch in stretches_between(lit_marks, signal.levels.size) {
    lit_marks.append(steps.find(signal, stretch))
  }

  for dip in sunk { dip.mark(edit lit_marks, signal) }
  mark_missed_fall(signal, edit lit_marks, dark)
  mark_last_fall(signal, edit lit_marks, dark)
  found = dark else return Scan {
    signal: signal.restored(trace),
    lit_marks,
    dark_marks: [],
    ending: :runs_off,
  }

  mark_last_tail(signal, edit lit_marks, found, trace)
  ending = ending_of(signal, lit_marks, found, trace)
  Scan { signal: signal.restored(trace), lit_marks, dark_marks: found.spikes(trace), ending }
}

// Sees to it that a mark runs up to the dark, unless the trace only sinks there little by little.
fn mark_end(signal: Signal, edit lit_marks: List<Mark>, dark: Darkness) {
  count = signal.levels.size
  clear_from = lit_marks.map(mark => mark.span.to).max() else 0
  if count - clear_from < signal.shortest_fit() {
    edit last = lit_marks[lit_marks.size - 1]
    last.span = Span { from: last.span.from, to: count }
  } else if steps.plunge(signal, Span { from: clear_from, to: count }, dark.crest) is some(mark) {
    lit_marks.push(mark)
  }
}

// A pulse smears a fall, so that it starts gently. That start is part of its plunge, or is all of
// it if the dark begins before the fall gets steep.
fn mark_gentle_start(signal: Signal, edit lit_marks: List<Mark>, trace: Trace) {
  count = signal.levels.size
  last = lit_marks.first_where(mark => mark.span.reaches(count))
  if last is some(mark) and mark.shape is not :plunge { return }

  stretch = marks.clear_before(lit_marks, last?.span.from else count, 0)
  from = steps.gentle_start(signal, stretch, trace) else return

  // One break drains the light within a pulse, so a longer fall is searched from both its starts.
  if last is not none and count - from > signal.pulse + 1 {
    lit_marks.push(Mark { span: Span { from, to: stretch.to }, shape: :step })
  } else {
    lit_marks.retain(mark => mark.shape is not :plunge)
    lit_marks.push(Mark { span: Span { from, to: count }, shape: :plunge })
  }
}

// A search stops a pulse before the dark, but faint light drains away sooner. So if noise has begun
// the plunge while the trace is still on the fiber, the real fall needs a mark of its own.
fn mark_late_fall(signal: Signal, edit lit_marks: List<Mark>, dark: Darkness) {
  early = lit_marks.first_where(mark => mark.shape is :plunge)?.span else return
  if early.size() <= signal.pulse + signal.shortest_run() { return }

  from = early.to - signal.pulse
  (fiber, level) = (signal.level_before(early.from), signal.level_before(from))
  by_fiber = signal.baseline_at(early.from) - signal.baseline_at(from)
  if level - dark.crest < least_break and fiber - by_fiber - level < 1.0 {
    lit_marks.push(Mark { span: Span { from, to: early.to }, shape: :plunge })
  }
}

// The searches judge by the noise, which is overrated where the end fills much of the trace, and a
// step's mark is too short for a slow fall. Either can leave the start of the end unmarked.
fn mark_missed_fall(signal: Signal, edit lit_marks: List<Mark>, dark: Darkness?) {
  count = signal.levels.size
  last = marks.cluster(lit_marks, signal.shortest_fit()).last() else return
  to = if last.span.reaches(count) { last.span.from } else { count }
  stretch = marks.clear_before(lit_marks, to, max(0, to - max(200, 16 * signal.pulse)))
  if is_cramped_and_uneven(signal, stretch) {
    lit_marks.push(Mark { span: stretch, shape: :step })
  } else if steps.departure(signal, stretch, dark?.crest) is some(mark) {
    lit_marks.push(mark)
  }
}

// This near the launch, there may be no fiber to go by, so it has to be plainly level.
fn is_cramped_and_uneven(signal: Signal, stretch: Span) -> Bool {
  levels = signal.levels[stretch.from..stretch.to]
  spread = (levels.max() else 0.0) - (levels.min() else 0.0)

  // Ordinary fiber falls a tenth as steeply as the worst.
  stretch.to < 4 * signal.shortest_fit() and spread > 0.5 + 0.1 * signal.steepest * F64(levels.size)
}

// The foot of a tail is faint and rough, so its slope may not show. So after a mark that takes the
// trace far from its level, fiber has to show itself. If none does, the mark takes in all the rest.
fn mark_last_fall(signal: Signal, edit lit_marks: List<Mark>, dark: Darkness?) {
  count = signal.levels.size
  var fall: Span? = none
  for cluster in reverse marks.cluster(lit_marks, signal.shortest_fit()) {
    after = marks.clear_after(lit_marks, cluster.span.to, count)
    if cluster.span.from == 0 or is_too_level_for_tail(signal, after.from, after.to) { break }
    if after.size() > 0 and leaves_the_fiber(signal, cluster, after) { fall = cluster.span }
  }

  span = fall else return
  lit_marks.retain(mark => mark.span.from < span.to or could_be_end(signal, mark, dark))
  for edit mark in lit_marks {
    if mark.span.to == span.to { mark.span = Span { from: mark.span.from, to: count } }
  }
}

fn leaves_the_fiber(signal: Signal, cluster: Cluster, after: Span) -> Bool {
  before = signal.level_before(cluster.span.from)
  if cluster.marks.all(mark => mark.spike() is none) {
    return before - signal.mean(after.from, after.to) >= least_break
  }

  [min(after.to, after.from + signal.shortest_run()), after.to].any(
    index => (before - signal.level_before(index)).abs() >= tails.least_shift
  )
}

// The noise on a tail makes small steps. Anything more may be the real end, and has to be searched.
fn could_be_end(signal: Signal, mark: Mark, dark: Darkness?) -> Bool {
  if mark.shape is :plunge and dark is some(found) {
    return signal.level_before(mark.span.from) - found.crest >= least_break
  }

  mark.shape is :spike(_) or is_deep_step(signal, mark)
}

// A tail can pass for fiber. So if one runs into the dark, its source's mark takes in all the rest.
fn mark_last_tail(signal: Signal, edit lit_marks: List<Mark>, dark: Darkness, trace: Trace) {
  source = source_of_steep_tail(signal, lit_marks)
    else tails.slow_source(signal, lit_marks, dark, trace)
    else return
  lit_marks.retain(mark => {
    if mark.span.from >= source.span.to { return could_be_end(signal, mark, dark) }

    // A lasting spike has been read as steps, and a step's mark can start two pulses early.
    is_its_edge = mark.shape is :step
      and source.span.from - 2 * signal.pulse <= mark.span.from
      and source.span.from < mark.span.to
    mark != source and not is_its_edge
  })

  lit_marks.push(Mark { ..source, span: Span { from: source.span.from, to: signal.levels.size } })
}

// Noise can break a tail into steps, but it falls steeply from the last reflection or deep step.
fn source_of_steep_tail(signal: Signal, lit_marks: [Mark]) -> Mark? {
  sources =
    lit_marks.filter(mark => mark.shape is :launch | :spike(_) or is_deep_step(signal, mark))
  source = try sources.max_by(mark => mark.span.to)
  if source.shape is not :step and lit_marks.any(mark => mark.shape is :plunge) { return none }
  is_steep = signal.falls_along(source.span.to, signal.levels.size, signal.steepest)
  if is_steep { source } else { none }
}

fn is_deep_step(signal: Signal, mark: Mark) -> Bool {
  mark.shape is :step
    and signal.levels[mark.span.from - 1] - signal.levels[mark.span.to - 1] >= least_break
}

fn ending_of(signal: Signal, lit_marks: [Mark], dark: Darkness, trace: Trace) -> Ending {
  if not lit_marks.any(mark => mark.span.reaches(signal.levels.size)) { return :fades }
  level = level_without_last_event(signal, lit_marks) else return :stops

  // A slow tail goes on sinking long after the dark begins.
  tail = lit_marks.first_where(
    mark => tails.is_bright(signal, mark) and mark.span.reaches(signal.levels.size)
  )
  sinking = 4 * (tail?.span.size() else 0)
  if dark.is_far_below(level, trace, sinking: sinking) { :stops } else { :fades }
}

// Returns the level that plain fiber would have at the last event's last bright spike, or else
// where the dark begins. With a long pulse, a chain of splices may last while the fiber fades under
// it. Returns none if the last event is the launch.
fn level_without_last_event(signal: Signal, lit_marks: [Mark]) -> F64? {
  last = try marks.cluster(lit_marks, signal.shortest_fit()).last()
  if last.span.from == 0 { return none }

  // A fall's depth counts from where it begins.
  is_one_fall = last.marks[0].shape is :plunge and last.span.size() <= signal.pulse + 1
  if is_one_fall { return signal.level_before(last.span.from) }

  bright = last.marks.last_where(mark => tails.is_bright(signal, mark))
  to = bright?.span.from else signal.levels.size
  slope = signal.slope.clamp(-signal.steepest, 0.0)
  signal.level_before(last.span.from) + slope * F64(to - last.span.from)
}

fn stretches_between(found: [Mark], count: Size) -> List<Span> {
  marks.cluster(found, 1).map(it => marks.clear_after(found, it.span.to, count))
}
