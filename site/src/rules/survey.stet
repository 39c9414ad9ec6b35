// The whole reading of a trace: its events, each with its loss.
import ./echoes { Echo, Mirror }
import ./ending { Ending }
import ./events { Event, Loss, Reflectance }
import ./fit { Line, Measurement }
import ./marks { Cluster, Mark, Span, Spike, is_chained }
import ./scan
import ./signal { Signal }
import ./trace { Trace, backscatter }
import ./units { Decibels, Length }

// `signal` covers the lit fiber, and `reach` is the most samples that a line is fitted to.
pub type Survey {
  pub readonly events: List<Event>,
  pub readonly ending: Ending,
  pub readonly marks: List<Mark>,
  pub readonly signal: Signal,
  reach: Size,
}
  // Every mark that was found is in just one event.
  claim is_permutation(@events.map(event => event.cluster).flat_map(it => it.marks), @marks)

  // No loss is fitted through a blind stretch, whether its own event's or another's, or through
  // a change of slope that it has room to stop at.
  claim every event in @events {
    is_sound(event.loss, event.cluster.span, @marks, @signal, @ending)
  }

  // A loss is measured wherever it can be: only an end of the lit fiber can leave no room for a
  // line. And each line uses all the clear fiber within reach, up to a knee.
  claim every event in @events {
    is_thorough(event.loss, event.cluster.span, @marks, @signal, @reach)
  }
  claim @reach >= @signal.shortest_fit()

  // Events that are reported apart have room for a line between them.
  claim every later in 0..@events.size {
    every earlier in 0..later {
      @events[earlier].cluster.span.to + @signal.shortest_fit() <= @events[later].cluster.span.from
    }
  }
  // Those that are reported together don't.
  claim every event in @events { is_chained(event.cluster.marks, @signal.shortest_fit()) }

  // If the light stops, all of it is lost at the event that reaches the dark, and at no other.
  claim (@ending is :stops) == any event in @events { event.loss is :total }
  claim every event in @events {
    (event.loss is :total)
      == (@ending is :stops and event.cluster.span.reaches(@signal.levels.size))
  }
  claim every index, event in @events { event.number == index + 1 }
  claim every event in @events { lists_its_strays(event) }

// Only an event in the dark has strays. A lone spike there is one just if it isn't a ghost.
spec fn lists_its_strays(event: Event) -> Bool {
  match event.kind() {
    :stray => event.strays == [event.at]
    :ghost => event.strays.is_empty()
    else => event.loss is :unlit or event.strays.is_empty()
  }
}

spec fn is_sound(
  loss: Loss,
  span: Span,
  all_marks: [Mark],
  signal: Signal,
  ending: Ending,
) -> Bool {
  match loss {
    :measured(measured) => measured.flanks(span)
      and measured.avoids(all_marks)
      and measured.is_read_from(signal.levels)
      and measured.keeps_to_one_slope(signal)
    // Only a spike beyond the end of the light is excused from being measured.
    :unlit => ending is :stops and span.from > signal.levels.size
    :total => ending is :stops
    :unknown => true
  }
}

spec fn is_thorough(
  loss: Loss,
  span: Span,
  all_marks: [Mark],
  signal: Signal,
  reach: Size,
) -> Bool {
  if loss is :measured(measured) {
    measured.uses_all_it_can(all_marks, signal, reach)
  } else {
    not fit.has_room(span, signal)
  }
}

pub fn Survey.new(trace: Trace) -> Survey {
  // The lines are fitted to this trace's own levels.
  claim result.signal.is_start_of(trace)
  claim result.reach >= trace.samples_in(1000.0)
  claim every event in result.events { event.is_placed_on(trace) }
  claim if result.ending is :runs_off { result.lit_size() == trace.levels.size }

  found = scan.run(trace)
  (signal, ending) = (found.signal, found.ending)
  all_marks = found.lit_marks + found.dark_marks
  reach = max(trace.samples_in(1000.0), 40 * signal.pulse)

  clusters = marks.cluster(all_marks, signal.shortest_fit())
  ceiling = shared_top(trace.levels)
  var listed = List<Event>(), mirrors = List<Mirror>()
  for index, cluster in clusters {
    invariant listed.map(event => event.cluster) == clusters[..index]
    invariant every event in listed {
      (event.loss is :total)
        == (ending is :stops and event.cluster.span.reaches(signal.levels.size))
    }

    proof marks.cluster_stands_apart(clusters, index, all_marks, signal.shortest_fit())
    loss = loss_across(cluster.span, all_marks, signal, ending, reach)
    event = describe(index + 1, cluster, loss, trace, mirrors)
    if event.kind() is not :ghost and cluster.span.from < signal.levels.size {
      mirrors.append(mirrors_in(cluster, trace, ceiling))
    }

    listed.push(event)
  }

  // The mark in which the light stops is in some event, and that one loses it all.
  prove if ending is :stops {
    any event in listed { event.loss is :total }
  } by {
    marks.a_cluster_reaches(clusters, all_marks, signal.levels.size)
    if clusters.find_where(it => it.span.reaches(signal.levels.size)) is some(index) {
      prove listed[index].cluster == clusters[index]
    }
  }

  Survey { events: listed, ending, marks: all_marks, signal, reach }
}

fn loss_across(span: Span, all_marks: [Mark], signal: Signal, ending: Ending, reach: Size) -> Loss {
  proved require marks.stands_apart(span, all_marks, signal.shortest_fit())
  proved require reach >= signal.shortest_fit()
  claim is_sound(result, span, all_marks, signal, ending)
  claim is_thorough(result, span, all_marks, signal, reach)
  claim (result is :total) == (ending is :stops and span.reaches(signal.levels.size))

  if span.to < signal.levels.size {
    return :measured(fit.measure(signal, all_marks, span, reach) else return :unknown)
  }

  if ending is not :stops { return :unknown }
  if span.from <= signal.levels.size { :total } else { :unlit }
}

fn describe(number: Int, cluster: Cluster, loss: Loss, trace: Trace, mirrors: [Mirror]) -> Event {
  claim result.cluster == cluster and identical(result.loss, loss)
  claim result.number == number and result.is_placed_on(trace) and lists_its_strays(result)

  at = trace.distance_at(cluster.span.from)
  tallest = cluster.marks.filter_map(mark => mark.spike()).max_by(spike => spike.height)
  Event {
    number,
    cluster,
    at,
    last_at: trace.distance_at(cluster.marks[cluster.marks.size - 1].span.from),
    clear_at: trace.distance_at(cluster.span.to),
    loss,
    // Out in the noise, there's no backscatter to compare a spike with.
    reflectance: if loss is :unlit {
      none
    } else {
      tallest.map(spike => reflectance_of(spike, trace))
    },
    echo: if tallest is some(spike) { echo_at(at, spike, trace, mirrors) } else { none },
    strays: if loss is :unlit { strays_in(cluster, trace, mirrors) } else { [] },
  }
}

fn echo_at(at: Length, spike: Spike, trace: Trace, mirrors: [Mirror]) -> Echo? {
  tolerance = units.length(trace.pulse_meters() / 2.0 + 4.0 * trace.spacing)
  echoes.explain(at, spike.peak, mirrors, tolerance)
}

// Each spike is judged alone, since a ghost may be joined to other ghosts, or to a real reflection.
fn strays_in(cluster: Cluster, trace: Trace, mirrors: [Mirror]) -> List<Length> {
  cluster.marks.filter_map(mark => {
    at = trace.distance_at(mark.span.from)
    if echo_at(at, try mark.spike(), trace, mirrors) is none { some(at) } else { none }
  })
}

fn reflectance_of(spike: Spike, trace: Trace) -> Reflectance {
  height = max(units.to_level(spike.height), 0.01)
  above_backscatter = 10.0 * ((10.0).pow(height / 5.0) - 1.0).log10()
  decibels = units.decibels(backscatter(trace.pulse) + above_backscatter)
  Reflectance { decibels, is_clipped: spike.is_clipped }
}

// Light that bounces twice off anything weaker than this is too faint to see.
const strong_reflectance: Decibels = -35

// A fast receiver leaves no long top on a spike that it clips. But if the trace leaves its highest
// level and comes back to just that level, it's the ceiling.
fn shared_top(levels: [F64]) -> Decibels? {
  highest = try levels.max()
  (first, last) = (try levels.find(highest), try levels.find_last_where(level => level == highest))
  if levels[first..last].any(level => level < highest - 1.0) {
    units.decibels(highest)
  } else {
    none
  }
}

fn mirrors_in(cluster: Cluster, trace: Trace, ceiling: Decibels?) -> List<Mirror> {
  cluster.marks.filter_map(mark => {
    spike = try mark.spike()
    is_clipped = spike.is_clipped or spike.peak == ceiling
    is_strong = is_clipped or reflectance_of(spike, trace).decibels >= strong_reflectance
    peak = if is_clipped { none } else { some(spike.peak) }
    Mirror { at: trace.distance_at(mark.span.from), peak, is_strong }
  })
}

// The number of samples before the light gives out.
pub fn Survey.lit_size(self) -> Size { @signal.levels.size }

// The event at which the light stops.
pub fn Survey.end(self) -> Event? {
  claim (result is not none) == (@ending is :stops)
  claim if result is some(end) {
    end.cluster.span.from <= @lit_size() <= end.cluster.span.to
      and 1 <= end.number <= @events.size
      and identical(end, @events[end.number - 1])
  }

  @events.first_where(event => event.loss is :total)
}

// The loss of the fiber and all its events, from the launch to where the light ends.
pub fn Survey.total_loss(self) -> Decibels? {
  (first, last) = try @outer_lines()
  units.decibels(first.level_at(0.0) - last.level_at(F64(last.span.to)))
}

// The lines just after the launch, and just before the light ends.
fn Survey.outer_lines(self) -> (Line, Line)? {
  claim if result is some((first, last)) {
    marks.is_clear(first.span, @marks)
      and first.is_fitted_to(@signal.levels)
      and marks.is_clear(last.span, @marks)
      and last.is_fitted_to(@signal.levels)
      and fit.leads_away_straight(first.span, @signal)
      and fit.leads_up_straight(last.span, @signal)
  }

  launch = (try @events.first()).cluster.span
  blind_from = @events.first_where(event => event.cluster.span.to >= @lit_size())?.cluster.span.from
  end = min(blind_from else @lit_size(), @lit_size())
  if launch.to >= end { return none }

  first_line = try fit.line_after(@signal, @marks, launch.to, @reach)
  last_line = try fit.line_before(@signal, @marks, end, @reach)
  (first_line, last_line)
}

// Returns the event that covers this distance, or else the nearest one that's within `radius` of
// it.
pub fn Survey.event_near(self, meters: F64, radius: F64) -> Event? {
  @events.filter(event => gap_to(event, meters) <= radius).min_by(event => gap_to(event, meters))
}

fn gap_to(event: Event, meters: F64) -> F64 {
  max(0.0, max(units.to_float(event.at) - meters, meters - units.to_float(event.clear_at)))
}

// The event that most needs a look: the end of the light, or else the worst loss.
pub fn Survey.chief_event(self) -> Event? {
  @end() else @events.max_by(event => event.measurement()?.loss else 0)
}

// Measures the loss where no event was found, as for a splice that's too good to be noticed.
pub fn Survey.measure_at(self, index: Size) -> Measurement? {
  claim if result is some(measured) {
    measured.avoids(@marks)
      and measured.is_read_from(@signal.levels)
      and measured.keeps_to_one_slope(@signal)
  }

  // The lines are on each side of the click, and no event is between them.
  spec fewest = @signal.shortest_fit()
  claim if result is some(measured) {
    measured.before.span.to == index
      and measured.after.span.from == index + fewest
      and every mark in @marks { mark.span.to <= index or index + fewest <= mark.span.from }
  }

  // A click is measured wherever there's room.
  claim if fewest <= index <= @lit_size() - 2 * fewest and every mark in @marks {
    mark.span.to + fewest <= index or index + 2 * fewest <= mark.span.from
  } {
    result is not none
  }

  span = Span { from: index, to: index + @signal.shortest_fit() }
  if span.to > @lit_size() { return none }

  // An event inside the span would be measured as if it were here.
  if marks.clear_after(@marks, span.from, span.to) != span { return none }
  fit.measure(@signal, @marks, span, @reach)
}
