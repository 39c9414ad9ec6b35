// Runs each search over a trace, and gathers their marks. ending.stet says how the end is found.
import ./calibration { calibrate }
import ./darkness { Darkness }
import ./dips
import ./ending { Ending, confirms_the_dark, mark_fall, settle }
import ./marks { Mark, Span }
import ./reflections
import ./signal { Signal }
import ./steps
import ./trace { Trace }

// `signal` and `lit_marks` cover the lit fiber. `dark_marks` are the spikes beyond it.
pub data Scan { signal: Signal, lit_marks: List<Mark>, dark_marks: List<Mark>, ending: Ending }

// If the light stops, it stops in a mark. If it's said to outlast the trace, it does.
pub spec fn Scan.ends_as_it_says(self, trace: Trace) -> Bool {
  match @ending {
    :stops => any mark in @lit_marks { mark.span.reaches(@signal.levels.size) }
    :fades => true
    :runs_off => @signal.levels.size == trace.levels.size
  }
}

pub fn run(trace: Trace) -> Scan {
  claim result.signal.is_start_of(trace) and result.ends_as_it_says(trace)

  dark = darkness.find(trace)
  if dark is none and darkness.suspect(trace) is some(suspected) {
    found = run_until(trace, suspected)
    if found.ending is :stops and confirms_the_dark(found.signal, found.lit_marks, trace) {
      return found
    }
  }

  run_until(trace, dark)
}

fn run_until(trace: Trace, dark: Darkness?) -> Scan {
  claim result.signal.is_start_of(trace) and result.ends_as_it_says(trace)

  var signal = calibrate(trace, max(1, dark?.from else trace.levels.size))

  // A dip would mislead every search, so they're run as if the fiber went straight across.
  sunk = dips.find(signal)
  if not sunk.is_empty() {
    signal = calibrate(dips.bridged(trace, sunk, signal.slope), signal.levels.size)
  }

  var lit_marks = [reflections.launch(signal)] + reflections.find(signal)

  if dark is some(found) {
    lit_marks.retain(mark => mark.spike() is not some(spike) or not found.could_make(spike))
    mark_fall(signal, edit lit_marks, found, trace)
  }

  for stretch in stretches_between(lit_marks, signal.levels.size) {
    lit_marks.append(steps.find(signal, stretch))
  }

  for dip in sunk { dip.mark(edit lit_marks, signal) }
  ending = settle(signal, edit lit_marks, dark, trace)
  dark_marks = dark?.spikes(trace) else []
  Scan { signal: signal.restored(trace), lit_marks, dark_marks, ending }
}

fn stretches_between(found: [Mark], count: Size) -> List<Span> {
  marks.cluster(found, 1).map(it => marks.clear_after(found, it.span.to, count))
}
