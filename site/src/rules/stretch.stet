// Measures the fiber between two distances by one line, since wet or strained cable leaves no step.
import ./events { Event }
import ./fit { Line }
import ./marks { Span }
import ./survey { Survey }
import ./trace { Trace }
import ./units { Length }

pub type Outcome =
  | fitted(Line)
  | outside
  | dark
  // The first event that has samples in the stretch. No line is fitted through those.
  | blocked(Event)
  | too_short(fewest: Size)

// `from` and `to` are the distances of its first and last samples. An end that's outside the trace
// has no sample, and is left as it was given.
pub data Stretch { from: Length, to: Length, outcome: Outcome }

pub fn Stretch.line(self) -> Line? {
  if @outcome is :fitted(line) { line } else { none }
}

pub fn measure(trace: Trace, survey: Survey, one: Length, other: Length) -> Stretch {
  (near, far) = (min(one, other), max(one, other))
  (first, last) = (sample_at(trace, near), sample_at(trace, far))
  Stretch {
    from: if first is some(index) { trace.distance_at(index) } else { near },
    to: if last is some(index) { trace.distance_at(index) } else { far },
    outcome: if first is some(from) and last is some(to) {
      fit_along(survey, Span { from, to: to + 1 })
    } else {
      :outside
    },
  }
}

// Returns the nearest sample, unless the distance is over half a sample outside the trace.
fn sample_at(trace: Trace, fiber: Length) -> Size? {
  leeway = trace.spacing / 2.0
  if fiber < units.length(trace.start - leeway) or fiber > units.length(trace.end() + leeway) {
    return none
  }

  trace.index_at(units.to_float(fiber))
}

fn fit_along(survey: Survey, span: Span) -> Outcome {
  if span.to > survey.lit_size() { return :dark }
  if survey.events.first_where(it => it.cluster.span.overlaps(span)) is some(event) {
    return :blocked(event)
  }

  :fitted(fit.line_in(survey.signal, span) else return :too_short(survey.signal.shortest_fit()))
}
