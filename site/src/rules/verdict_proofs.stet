// What the verdict's claims mean, and the proofs that span several calls. Some of these look like
// the code that they check. They have their own numbers, so that one slip can't change both.
part of verdict

// The least that's searched: from the end's first mark to its last, and `doubt` on each side.
spec fn nearest(end: Event, doubt: Length) -> Length { max(0, end.at - doubt) }

spec fn farthest(end: Event, doubt: Length) -> Length { min(end.last_at + doubt, 1_000_000) }

// The verdict names the event's own place, and has the crew search all around it, but no more of
// the dark than `doubt`.
spec fn is_located_at(
  found: Verdict,
  end: Event,
  trace: Trace,
  route: Route,
  doubt: Length,
) -> Bool {
  if end.number == 1 { return found is :no_light }
  if route.length() == 0 { return found == :no_route(end.at) }
  found.end() is some(location)
    and location.fiber == end.at
    and location.place == route.place_of(end.at)
    and location.earliest == route.place_of(nearest(end, doubt))
    and location.latest.along >= route.place_of(farthest(end, doubt)).along
    and location.latest.along >= route.place_of(last_hiding_place(trace, end)).along
    and location.latest.along <= route.place_of(max(farthest(end, doubt), end.clear_at)).along
}

// There's never a break or a heavy loss if the fall may be at the cable's end, and there's always
// one if it can't be. This goes by the usual tolerance, whatever ties are confirmed.
spec fn is_rightly_short(found: Verdict, end: Event, trace: Trace, route: Route) -> Bool {
  limit = farthest(end, tolerance(trace, end.last_at))
  if found is :broken(_) | :heavy_loss(_, _) {
    route.cable_for(limit) < route.cable_length()
  } else {
    route.cable_for(max(limit, end.clear_at)) >= route.cable_length()
  }
}

// Otherwise it's whole just when the event's first mark is at the cable's end, within the
// tolerance.
spec fn is_rightly_whole(found: Verdict, end: Event, trace: Trace, route: Route) -> Bool {
  is_short =
    route.cable_for(min(end.at + tolerance(trace, end.at), 1_000_000)) < route.cable_length()
  is_long = route.cable_for(nearest(end, tolerance(trace, end.last_at))) > route.cable_length()
  match found {
    :whole(_) => not is_short and not is_long
    :unclear(_) => is_short
    :beyond_route(_) => is_long
    else => true
  }
}

// Whether the cable's end, slack and coils counted, is within the tolerance of this distance.
spec fn is_cable_end(fiber: Length, trace: Trace, route: Route) -> Bool {
  route.cable_for(max(0, fiber - tolerance(trace, fiber)))
    <= route.cable_length()
    <= route.cable_for(min(fiber + tolerance(trace, fiber), 1_000_000))
}

// Whether the trace shows that the light gets past this event. The launch only needs fiber after
// it, and any other needs a measured loss. If that's as deep as a break, it has to be sure, and the
// line after it has to slope as fiber does.
spec fn is_passed(event: Event, trace: Trace, survey: Survey) -> Bool {
  event.cluster.span.to < survey.lit_size() and match event.loss {
    :measured(it) =>
      it.loss < 5 or (it.margin <= 0.1 and 0.08 <= it.after.attenuation(trace.spacing) <= 5)
    else => event.number == 1
  }
}

// "There's no break in the first N m" is said of all the fiber that's shown to be lit, and no more.
spec fn is_vouched_for(fiber: Length, trace: Trace, survey: Survey) -> Bool {
  last_lit = trace.distance_at(survey.lit_size() - 1)
  fiber <= last_lit
    and (every event in survey.events { fiber <= event.at or is_passed(event, trace, survey) })
    and (fiber == last_lit
      or any event in survey.events { fiber == event.at and not is_passed(event, trace, survey) })
}

// Fading light is lost at its last sample, or at an event that has no line after it.
spec fn is_lost_at(fiber: Length, trace: Trace, survey: Survey) -> Bool {
  last_lit = trace.distance_at(survey.lit_size() - 1)
  fiber <= last_lit
    and (every event in survey.events {
      fiber <= event.at or event.cluster.span.to < survey.lit_size()
    })
    and (fiber == last_lit
      or any event in survey.events { fiber == event.at and event.loss is not :measured(_) })
}

// However narrow the search is, the verdict is the same.
pub proof fn search_leaves_the_verdict_alone(
  trace: Trace,
  end: Event,
  route: Route,
  doubt: Length,
) {
  spec usual = tolerance(trace, end.last_at)

  require judge_event(trace, end, route, doubt) returns _
  require judge_event(trace, end, route, usual) returns _

  claim match (judge_event(trace, end, route, doubt), judge_event(trace, end, route, usual)) {
    (:broken(_), :broken(_)) | (:whole(_), :whole(_)) | (:unclear(_), :unclear(_)) => true
    (:beyond_route(_), :beyond_route(_)) | (:no_route(_), :no_route(_)) | (:no_light, :no_light) =>
      true
    else => false
  }
}

// From the trace to the crew: they pass every mark of the event at which the light stops, and every
// sample of it that could hide a break, up to a pulse before the dark.
pub proof fn search_covers_the_end(
  trace: Trace,
  survey: Survey,
  route: Route,
  end: Event,
  location: Location,
  index: Size,
) {
  require trace.is_earthly() and every event in survey.events { event.is_placed_on(trace) }
  require survey.end() is some(it) and identical(it, end)
  require judge(trace, survey, route) returns _
  require judge(trace, survey, route).end() == location

  spec is_mark = any mark in end.cluster.marks { mark.span.from == index }
  spec is_cover = end.cluster.span.has(index)
    and could_cover(trace, end, index)
    and trace.distance_at(index) + units.length(trace.pulse_meters()) <= end.clear_at
  claim if is_mark or is_cover { location.takes_in(route, trace.distance_at(index)) }

  spec doubt = search_tolerance(trace, survey, route, end)
  if is_mark or is_cover {
    distances_keep_their_order(trace, end.cluster.span.from, index)
    fibers_keep_their_order(route, nearest(end, doubt), trace.distance_at(index))
  }

  if is_mark {
    distances_keep_their_order(trace, index, end.cluster.marks[end.count() - 1].span.from)
    fibers_keep_their_order(route, trace.distance_at(index), farthest(end, doubt))
  } else if is_cover {
    distances_keep_their_order(trace, index, last_cover(trace, end))
    fibers_keep_their_order(route, trace.distance_at(index), last_hiding_place(trace, end))
  }
}
