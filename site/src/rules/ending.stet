// Decides where the light ends, and how.
//
// darkness.stet says where the noise begins, but that's only the foot of the end. The place to
// visit is where the end's event begins, which may be a whole fall or tail earlier. So that event
// is grown back from the dark, in these stages:
//
// 1. Mark the fall into the dark. This comes before the search for steps, which would otherwise cut
//    the fall into splices.
// 2. Mark any start of the fall that's still unmarked, which only shows once every search has run.
// 3. Take in what may be a tail. This goes back through the events, so it needs them all marked,
//    and it stops at the first stretch that's too level for a tail.
// 4. Take in what's known to be a tail. A slow one is level enough to stop stage 3, so this looks
//    for its source instead, and has the last word on where the end begins.
// 5. Say whether the light stops there or fades, by how far it falls from where the end begins.
//
// Where the dark is only suspected, these stages are run on trial, and `confirms_the_dark`
// decides. falls.stet and tails.stet do the looking, and change no mark.
import ./darkness { Darkness }
import ./falls
import ./marks { Mark, Span }
import ./signal { Signal }
import ./steps
import ./tails
import ./thresholds { least_break }
import ./trace { Trace }

// How the light ends. It stops at an event, fades into the noise, or outlasts the trace.
pub type Ending = stops | fades | runs_off

// Stage 1. So far, `lit_marks` has only the launch and the spikes.
pub fn mark_fall(signal: Signal, edit lit_marks: List<Mark>, dark: Darkness, trace: Trace) {
  count = signal.levels.size
  clear_from = lit_marks.map(mark => mark.span.to).max() else 0
  if count - clear_from < signal.shortest_fit() {
    // There's no room for fiber after the last reflection, so the fall is its own.
    edit last = lit_marks[lit_marks.size - 1]
    last.span = Span { from: last.span.from, to: count }
  } else {
    lit_marks.append(falls.into_dark(signal, Span { from: clear_from, to: count }, dark, trace))
  }
}

// Stages 2 to 5. Now `lit_marks` has the steps and the dips too. The first two of these are run
// even with no dark, since a trace may run out partway down a fall or a tail.
pub fn settle(signal: Signal, edit lit_marks: List<Mark>, dark: Darkness?, trace: Trace) -> Ending {
  claim (result is :runs_off) == (dark is none)
  claim if result is :stops {
    any mark in lit_marks { mark.span.reaches(signal.levels.size) }
  }

  // 2. The searches overrate the noise where the end fills much of the trace, and a step's mark is
  //    too short for a slow fall. Either can leave the start of the end unmarked.
  if falls.unmarked_start(signal, lit_marks, dark) is some(mark) { lit_marks.push(mark) }

  // 3. After a big change of level, fiber has to show itself.
  if tails.possible_source(signal, lit_marks) is some(source) {
    take_in_possible_tail(signal, edit lit_marks, source, dark)
  }

  found = dark else return :runs_off

  // 4. A tail can pass for fiber, but its source gives it away.
  if tails.known_source(signal, lit_marks, found, trace) is some(source) {
    take_in_known_tail(signal, edit lit_marks, source, found)
  }

  // 5. After a shallow fall, the fiber may well go on, too faint to see.
  if stops_in_the_dark(signal, lit_marks, found, trace) { :stops } else { :fades }
}

// All that follows the event at `source` becomes its blind stretch.
fn take_in_possible_tail(
  signal: Signal,
  edit lit_marks: List<Mark>,
  source: Span,
  dark: Darkness?,
) {
  lit_marks.retain(mark => mark.span.from < source.to or could_be_end(signal, mark, dark))
  for edit mark in lit_marks {
    if mark.span.to == source.to {
      mark.span = Span { from: mark.span.from, to: signal.levels.size }
    }
  }
}

// The same, but `source` may be a spike that has been read as steps until now, and replaces them.
fn take_in_known_tail(signal: Signal, edit lit_marks: List<Mark>, source: Mark, dark: Darkness) {
  lit_marks.retain(mark => {
    if mark.span.from >= source.span.to { return could_be_end(signal, mark, dark) }

    // A step's mark can start two pulses early.
    is_its_edge = mark.shape is :step
      and source.span.from - 2 * signal.pulse <= mark.span.from
      and source.span.from < mark.span.to
    mark != source and not is_its_edge
  })

  lit_marks.push(Mark { ..source, span: Span { from: source.span.from, to: signal.levels.size } })
}

// The noise on a tail makes small steps. Anything more may be the real end, and has to be searched.
fn could_be_end(signal: Signal, mark: Mark, dark: Darkness?) -> Bool {
  if mark.shape is :plunge and dark is some(found) {
    return signal.level_before(mark.span.from) - found.crest >= least_break
  }

  mark.shape is :spike(_) or steps.is_deep(signal, mark)
}

// Whether an event runs up to the dark, and takes the trace down as far as a break does.
fn stops_in_the_dark(signal: Signal, lit_marks: [Mark], dark: Darkness, trace: Trace) -> Bool {
  if not lit_marks.any(mark => mark.span.reaches(signal.levels.size)) { return false }
  level = level_without_last_event(signal, lit_marks) else return true

  // A slow tail goes on sinking long after the dark begins.
  tail = lit_marks.first_where(
    mark => tails.is_bright(signal, mark) and mark.span.reaches(signal.levels.size)
  )
  dark.is_far_below(level, trace, sinking: 4 * (tail?.span.size() else 0))
}

// If the dark was only suspected, the light has to fall twice as far, or else the trace is taken to
// be lit to its end.
pub fn confirms_the_dark(signal: Signal, lit_marks: [Mark], trace: Trace) -> Bool {
  level_without_last_event(signal, lit_marks) is some(level)
    and darkness.ends_deep_below(level, trace)
}

// Returns the level that plain fiber would have at the last event's last bright spike, or else
// where the dark begins. With a long pulse, a chain of splices may last while the fiber fades under
// it. Returns none if the last event is the launch.
fn level_without_last_event(signal: Signal, lit_marks: [Mark]) -> F64? {
  last = try marks.cluster(lit_marks, signal.shortest_fit()).last()
  if last.span.from == 0 { return none }

  // A fall's depth counts from where it begins.
  is_one_fall = last.marks[0].shape is :plunge and last.span.size() <= signal.pulse + 1
  if is_one_fall { return signal.level_before(last.span.from) }

  bright = last.marks.last_where(mark => tails.is_bright(signal, mark))
  to = bright?.span.from else signal.levels.size
  slope = signal.slope.clamp(-signal.steepest, 0.0)
  signal.level_before(last.span.from) + slope * F64(to - last.span.from)
}
