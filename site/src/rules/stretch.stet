// Measures the fiber between two distances by one line, since wet or strained cable leaves no step.
import ./events { Event }
import ./fit { Line }
import ./marks { Span, is_clear }
import ./survey { Survey }
import ./trace { Trace }
import ./units { Distance, Length }

pub type Outcome =
  | fitted(Line)
  | outside
  | dark
  // The first event that has samples in the stretch. No line is fitted through those.
  | blocked(Event)
  | too_short(fewest: Size)

// `from` and `to` are the distances of its first and last samples. An end that's outside the trace
// has no sample, and is left as it was given.
pub data Stretch { from: Length, to: Length, outcome: Outcome }

pub fn Stretch.line(self) -> Line? {
  if @outcome is :fitted(line) { line } else { none }
}

spec fn is_outside(fiber: Distance, trace: Trace) -> Bool {
  fiber < trace.start - trace.spacing / 2.0 or fiber > trace.end() + trace.spacing / 2.0
}

// The samples from `first` to `last` are fitted unless there's a reason, and the reason is true.
spec fn is_right(outcome: Outcome, first: Int, last: Int, survey: Survey) -> Bool {
  is_lit = last < survey.lit_size()
  is_free = every event in survey.events { not has_any_of(event, first, last) }
  is_long = last - first + 1 >= survey.signal.shortest_fit()
  match outcome {
    :fitted(line) =>
      is_lit and is_free and is_long and line.span.from == first and line.span.to == last + 1
    :dark => not is_lit
    :blocked(event) => is_lit and not is_free and has_any_of(event, first, last)
    :too_short(fewest) =>
      is_lit and is_free and not is_long and fewest == survey.signal.shortest_fit()
    :outside => false
  }
}

spec fn has_any_of(event: Event, first: Int, last: Int) -> Bool {
  max(first, event.cluster.span.from) <= min(last, event.cluster.span.to - 1)
}

pub fn measure(trace: Trace, survey: Survey, one: Distance, other: Distance) -> Stretch {
  spec start = trace.index_at(min(one, other))
  spec end = trace.index_at(max(one, other))

  // No loss is fitted through a blind stretch or the dark, and the line has only the trace's own
  // samples in it.
  claim if result.line() is some(line) {
    is_clear(line.span, survey.marks) and line.span.to <= survey.lit_size()
  }

  claim if result.line() is some(line) and survey.signal.is_start_of(trace) {
    line.is_fitted_to(trace.levels)
  }

  claim (result.outcome is :outside) == (is_outside(one, trace) or is_outside(other, trace))

  // It runs from the one distance's sample to the other's, ends included.
  claim if result.outcome is not :outside {
    result.from == trace.distance_at(start)
      and result.to == trace.distance_at(end)
      and is_right(result.outcome, start, end, survey)
  }

  (near, far) = (min(one, other), max(one, other))
  (first, last) = (sample_at(trace, near), sample_at(trace, far))
  Stretch {
    from: if first is some(index) { trace.distance_at(index) } else { units.length(near) },
    to: if last is some(index) { trace.distance_at(index) } else { units.length(far) },
    outcome: if first is some(from) and last is some(to) {
      fit_along(survey, Span { from, to: to + 1 })
    } else {
      :outside
    },
  }
}

pub proof fn order_makes_no_difference(
  trace: Trace,
  survey: Survey,
  one: Distance,
  other: Distance,
) {
  require measure(trace, survey, one, other) returns _
  claim identical(measure(trace, survey, one, other), measure(trace, survey, other, one))
}

// Returns the nearest sample, unless the distance is over half a sample outside the trace.
pub fn sample_at(trace: Trace, fiber: F64) -> Size? {
  leeway = trace.spacing / 2.0
  if fiber < trace.start - leeway or fiber > trace.end() + leeway { return none }
  trace.index_at(fiber)
}

fn fit_along(survey: Survey, span: Span) -> Outcome {
  if span.to > survey.lit_size() { return :dark }
  if survey.events.first_where(it => it.cluster.span.overlaps(span)) is some(event) {
    return :blocked(event)
  }

  :fitted(fit.line_in(survey.signal, span) else return :too_short(survey.signal.shortest_fit()))
}
