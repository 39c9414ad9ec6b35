// Runs each search over a trace, and gathers their marks.
import ./darkness { Darkness }
import ./marks { Mark, Span }
import ./reflections
import ./signal { Signal }
import ./steps
import ./trace { Trace }

// How the light ends. It stops at an event, fades into the noise, or outlasts the trace.
pub type Ending = stops | fades | runs_off

// `signal` and `lit_marks` cover the lit fiber. `dark_marks` are the spikes beyond it.
pub data Scan { signal: Signal, lit_marks: List<Mark>, dark_marks: List<Mark>, ending: Ending }

pub fn run(trace: Trace) -> Scan {
  dark = darkness.find(trace)
  signal = Signal(trace, max(1, dark?.from else trace.levels.size))
  var lit_marks = [reflections.launch(signal)] + reflections.find(signal)

  if dark is some(found) {
    lit_marks.retain(mark => mark.spike() is not some(spike) or not found.could_make(spike))
    mark_end(signal, edit lit_marks, found)
  }

  for stretch in stretches_between(lit_marks, signal.levels.size) {
    lit_marks.append(steps.find(signal, stretch))
  }

  found = dark else return Scan { signal, lit_marks, dark_marks: [], ending: :runs_off }
  ending = ending_of(signal, lit_marks, found, trace)
  Scan { signal, lit_marks, dark_marks: found.spikes(trace), ending }
}

// Sees to it that a mark runs up to the dark, unless the trace only sinks there little by little.
fn mark_end(signal: Signal, edit lit_marks: List<Mark>, dark: Darkness) {
  count = signal.levels.size
  clear_from = lit_marks.map(mark => mark.span.to).max() else 0
  if count - clear_from < signal.shortest_fit() {
    edit last = lit_marks[lit_marks.size - 1]
    last.span = Span { from: last.span.from, to: count }
  } else if steps.plunge(signal, Span { from: clear_from, to: count }, dark.ceiling) is some(mark) {
    lit_marks.push(mark)
  }
}

fn ending_of(signal: Signal, lit_marks: [Mark], dark: Darkness, trace: Trace) -> Ending {
  last = marks.cluster(lit_marks, signal.shortest_fit()).last()?.span else return :fades
  if last.to < signal.levels.size { return :fades }
  if last.from == 0 { return :stops }
  last_level = signal.mean(max(0, last.from - signal.shortest_run()), last.from)
  if dark.is_far_below(last_level, trace) { :stops } else { :fades }
}

fn stretches_between(found: [Mark], count: Size) -> List<Span> {
  marks.cluster(found, 1).map(it => marks.clear_after(found, it.span.to, count))
}
