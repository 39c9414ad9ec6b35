// Sets what the trace shows beside the route, to say whether the fiber is broken and where to go.
import ./events { Event }
import ./route { Place, Route, fibers_keep_their_order }
import ./survey { Survey }
import ./thresholds { least_attenuation, least_break, most_attenuation }
import ./ties { Tie }
import ./trace { Trace, distances_keep_their_order }
import ./units { Decibels, Length }

// The best estimate of a place, and the stretch of route that should be searched for it.
pub data Location { fiber: Length, place: Place, earliest: Place, latest: Place }

pub type Verdict =
  // The light stops before the launch's blind stretch is over.
  | no_light
  | broken(Location)
  // The trace falls as at a break, but the event numbered `far_end` shows that light gets by.
  | heavy_loss(location: Location, far_end: Int)
  | whole(Location)
  // The light stops among events that can't be separated, and the far end is one of them.
  | unclear(Location)
  // The light goes on past the last pole, so the table is short, or is for another cable.
  | beyond_route(Location)
  // There are no poles to compare the fiber's end with.
  | no_route(Length)
  | fades(Location)
  | runs_off(Location)

// How far off a distance may be: a sample, half a pulse, and 0.2% for the glass's exact index and
// the cable's exact slack.
pub fn tolerance(trace: Trace, fiber: Length) -> Length {
  claim if trace.spacing <= 1000.0 {
    (
      F64(result.units) / 10.0
        - (trace.spacing + 0.051 * F64(trace.pulse) + F64(fiber.units) / 5000.0)
    ).abs() <= 0.06
  }

  units.length(trace.spacing + trace.pulse_meters() / 2.0 + 0.002 * units.to_float(fiber))
}

// How far off a distance may be, this far past a confirmed tie: a sample and half a pulse for each
// of the two, and 0.2% of the fiber between them.
fn tied_tolerance(trace: Trace, past: Length) -> Length {
  claim if trace.spacing <= 1000.0 {
    (
      F64(result.units) / 10.0
        - (2.0 * trace.spacing + 0.102 * F64(trace.pulse) + F64(past.units) / 5000.0)
    ).abs() <= 0.06
  }

  units.length(2.0 * trace.spacing + trace.pulse_meters() + 0.002 * units.to_float(past))
}

// Whether this trace shows the tie's closure too, before the fall.
spec fn is_confirmed(tie: Tie, trace: Trace, survey: Survey, end: Event) -> Bool {
  any event in survey.events {
    event.number < end.number and event.can_be_tied() and event.begins_near(tie.at.fiber, trace)
  }
}

// How much is searched on each side of the event at which the light stops.
fn search_tolerance(trace: Trace, survey: Survey, route: Route, end: Event) -> Length {
  spec usual = tolerance(trace, end.last_at)
  spec used = route.ties.used[..]

  // No tie widens the search, and only one that's confirmed narrows it.
  claim result <= usual
  claim if every tie in used { not is_confirmed(tie, trace, survey, end) } { result == usual }

  // It goes by the last that's confirmed.
  claim every index, tie in used {
    if is_confirmed(tie, trace, survey, end) and every later in index + 1..used.size {
      not is_confirmed(used[later], trace, survey, end)
    } {
      result == min(usual, tied_tolerance(trace, max(0, end.last_at - tie.at.fiber)))
    }
  }

  untied = tolerance(trace, end.last_at)
  confirmed = last_confirmed(route.ties.used, trace, survey, end) else return untied
  min(untied, tied_tolerance(trace, max(0, end.last_at - route.ties.used[confirmed].at.fiber)))
}

fn last_confirmed(used: [Tie], trace: Trace, survey: Survey, end: Event) -> Int? {
  claim if result is some(index) {
    0 <= index < used.size and is_confirmed(used[index], trace, survey, end)
  }

  claim every later in (result else -1) + 1..used.size {
    not is_confirmed(used[later], trace, survey, end)
  }

  used.find_last_where(tie => survey.events.any(event => {
    event.number < end.number and event.begins_near(tie.at.fiber, trace) and event.can_be_tied()
  }))
}

// Where something is along the fiber: most likely at `likely`, and surely from `from` to `to`.
pub data Estimate { from: Length, likely: Length, to: Length }

pub fn locate(route: Route, estimate: Estimate) -> Location {
  claim result.fiber == estimate.likely and result.place == route.place_of(estimate.likely)

  Location {
    fiber: estimate.likely,
    place: route.place_of(estimate.likely),
    earliest: route.place_of(estimate.from),
    latest: route.place_of(estimate.to),
  }
}

// Whoever searches the stretch will pass the fault, wherever it is within the estimate.
pub proof fn search_covers_the_fault(route: Route, estimate: Estimate, fault: Length) {
  require estimate.from <= fault <= estimate.to
  claim locate(route, estimate).earliest.along <= route.place_of(fault).along
  claim route.place_of(fault).along <= locate(route, estimate).latest.along

  // The fault is in order with one limit,
  fibers_keep_their_order(route, estimate.from, fault)

  // and with the other.
  fibers_keep_their_order(route, fault, estimate.to)
}

// Judges a fiber whose light may have stopped anywhere in the estimate. Its likely end may be as
// far on as `reached`. The crew is sent to `location`.
fn judge_end(route: Route, estimate: Estimate, reached: Length, location: Location) -> Verdict {
  // A fiber is broken just when it has to stop short of the cable's end, coils and all.
  claim (result is :broken(_))
    == (route.length() > 0 and route.cable_for(estimate.to) < route.cable_length())

  // It's never called whole on the strength of something that can't be told apart from its end.
  claim if result is :whole(_) { route.cable_for(reached) >= route.cable_length() }

  if route.length() == 0 { return :no_route(estimate.likely) }
  if route.cable_for(estimate.to) < route.cable_length() { return :broken(location) }
  if route.cable_for(reached) < route.cable_length() { return :unclear(location) }
  if route.cable_for(estimate.from) > route.cable_length() { return :beyond_route(location) }
  :whole(location)
}

// Whether a crew that searches the stretch will pass this distance of fiber.
pub spec fn Location.takes_in(self, route: Route, fiber: Length) -> Bool {
  @earliest.along <= route.place_of(fiber).along <= @latest.along
}

// The least that's searched: from the end's first mark to its last, and `doubt` on each side.
spec fn nearest(end: Event, doubt: Length) -> Length { max(0, end.at - doubt) }

spec fn farthest(end: Event, doubt: Length) -> Length { min(end.last_at + doubt, 1_000_000) }

// The verdict names the event's own place, and has the crew search all around it, but no more of
// the dark than `doubt`.
spec fn is_located_at(
  found: Verdict,
  end: Event,
  trace: Trace,
  route: Route,
  doubt: Length,
) -> Bool {
  if end.number == 1 { return found is :no_light }
  if route.length() == 0 { return found == :no_route(end.at) }
  found.end() is some(location)
    and location.fiber == end.at
    and location.place == route.place_of(end.at)
    and location.earliest == route.place_of(nearest(end, doubt))
    and location.latest.along >= route.place_of(farthest(end, doubt)).along
    and location.latest.along >= route.place_of(last_hiding_place(trace, end)).along
    and location.latest.along <= route.place_of(max(farthest(end, doubt), end.clear_at)).along
}

// There's never a break or a heavy loss if the fall may be at the cable's end, and there's always
// one if it can't be. This goes by the usual tolerance, whatever ties are confirmed.
spec fn is_rightly_short(found: Verdict, end: Event, trace: Trace, route: Route) -> Bool {
  limit = farthest(end, tolerance(trace, end.last_at))
  if found is :broken(_) | :heavy_loss(_, _) {
    route.cable_for(limit) < route.cable_length()
  } else {
    route.cable_for(max(limit, end.clear_at)) >= route.cable_length()
  }
}

// Otherwise it's whole just when the event's first mark is at the cable's end, within the
// tolerance.
spec fn is_rightly_whole(found: Verdict, end: Event, trace: Trace, route: Route) -> Bool {
  is_short =
    route.cable_for(min(end.at + tolerance(trace, end.at), 1_000_000)) < route.cable_length()
  is_long = route.cable_for(nearest(end, tolerance(trace, end.last_at))) > route.cable_length()
  match found {
    :whole(_) => not is_short and not is_long
    :unclear(_) => is_short
    :beyond_route(_) => is_long
    else => true
  }
}

// Whether the cable's end, slack and coils counted, is within the tolerance of this distance.
spec fn is_cable_end(fiber: Length, trace: Trace, route: Route) -> Bool {
  route.cable_for(max(0, fiber - tolerance(trace, fiber)))
    <= route.cable_length()
    <= route.cable_for(min(fiber + tolerance(trace, fiber), 1_000_000))
}

// Whether the trace shows that the light gets past this event. The launch only needs fiber after
// it, and any other needs a measured loss. If that's as deep as a break, it has to be sure, and the
// line after it has to slope as fiber does.
spec fn is_passed(event: Event, trace: Trace, survey: Survey) -> Bool {
  event.cluster.span.to < survey.lit_size() and match event.loss {
    :measured(it) =>
      it.loss < 5 or (it.margin <= 0.1 and 0.08 <= it.after.attenuation(trace.spacing) <= 5)
    else => event.number == 1
  }
}

// "There's no break in the first N m" is said of all the fiber that's shown to be lit, and no more.
spec fn is_vouched_for(fiber: Length, trace: Trace, survey: Survey) -> Bool {
  last_lit = trace.distance_at(survey.lit_size() - 1)
  fiber <= last_lit
    and (every event in survey.events { fiber <= event.at or is_passed(event, trace, survey) })
    and (fiber == last_lit
      or any event in survey.events { fiber == event.at and not is_passed(event, trace, survey) })
}

// Fading light is lost at its last sample, or at an event that has no line after it.
spec fn is_lost_at(fiber: Length, trace: Trace, survey: Survey) -> Bool {
  last_lit = trace.distance_at(survey.lit_size() - 1)
  fiber <= last_lit
    and (every event in survey.events {
      fiber <= event.at or event.cluster.span.to < survey.lit_size()
    })
    and (fiber == last_lit
      or any event in survey.events { fiber == event.at and event.loss is not :measured(_) })
}

pub fn judge(trace: Trace, survey: Survey, route: Route) -> Verdict {
  claim (result is :fades(_)) == (survey.ending is :fades)
  claim (result is :runs_off(_)) == (survey.ending is :runs_off)
  claim if survey.end() is some(end) {
    is_located_at(result, end, trace, route, search_tolerance(trace, survey, route, end))
  }

  claim if survey.end() is some(end) and result.end() is not none {
    is_rightly_short(result, end, trace, route) and is_rightly_whole(result, end, trace, route)
  }

  // No crew is sent to splice a fiber whose far end shows.
  claim if result is :broken(_) {
    every event in survey.events {
      (event.kind() is not :stray or not is_cable_end(event.at, trace, route))
        and every stray in event.strays { not is_cable_end(stray, trace, route) }
    }
  }

  // A heavy loss is just where a break would be, and it takes a spike in the dark that's no ghost.
  claim if result is :heavy_loss(location, number) {
    survey.end() is some(end)
      and judge_event(trace, end, route, search_tolerance(trace, survey, route, end))
        == :broken(location)
      and any event in survey.events {
        event.number == number
          and event.loss is :unlit
          and event.kind() is not :ghost
          and any stray in event.strays { is_cable_end(stray, trace, route) }
      }
  }

  claim if result is :runs_off(it) {
    is_vouched_for(it.fiber, trace, survey) and it.place == route.place_of(it.fiber)
  }

  claim if result is :fades(it) {
    is_lost_at(it.fiber, trace, survey) and it.place == route.place_of(it.fiber)
  }

  if survey.end() is some(end) {
    found = judge_event(trace, end, route, search_tolerance(trace, survey, route, end))
    if found is :broken(location) and far_end(trace, survey, route) is some(spike) {
      return :heavy_loss(location, spike.number)
    }

    return found
  }

  seen = last_seen(trace, survey)
  location = locate(route, Estimate { from: seen, likely: seen, to: seen })
  if survey.ending is :fades { :fades(location) } else { :runs_off(location) }
}

// Returns the event that has a stray at the cable's end. If several do, the glass ends at the last.
fn far_end(trace: Trace, survey: Survey, route: Route) -> Event? {
  claim (result is none) == every event in survey.events {
    every stray in event.strays { not is_cable_end(stray, trace, route) }
  }

  survey.events.last_where(event => event.strays.any(at => {
    doubt = tolerance(trace, at)
    route.cable_for(max(0, at - doubt))
      <= route.cable_length()
      <= route.cable_for(min(at + doubt, 1_000_000))
  }))
}

// With no end to name, the fiber is only vouched for up to the first event that may be one.
fn last_seen(trace: Trace, survey: Survey) -> Length {
  last_lit = trace.distance_at(survey.lit_size() - 1)
  doubtful = survey.events.filter(event => may_be_end(event, trace, survey))
  min(last_lit, doubtful.map(event => event.at).min() else last_lit)
}

// These are in the exact decimals that a measurement has.
const break_loss = units.decibels(least_break)
const least_rate = units.decibels(least_attenuation)
const most_rate = units.decibels(most_attenuation)

// A loss with a wider margin than this was measured on something that may be noise.
const sure_margin: Decibels = 0.1

fn may_be_end(event: Event, trace: Trace, survey: Survey) -> Bool {
  if event.cluster.span.to >= survey.lit_size() { return true }
  measured = event.measurement() else return event.number > 1

  // If the dark was never found, it may have passed for the fiber after a deep loss.
  attenuation = measured.after.attenuation(trace.spacing)
  survey.ending is :runs_off
    and measured.loss >= break_loss
    and (measured.margin > sure_margin or attenuation < least_rate or attenuation > most_rate)
}

// `doubt` only sets the search. The verdict keeps the usual tolerance, since a tie may have come
// from another instrument.
fn judge_event(trace: Trace, end: Event, route: Route, doubt: Length) -> Verdict {
  claim result is not :fades(_) | :runs_off(_) | :heavy_loss(_, _)
  claim is_located_at(result, end, trace, route, doubt)
  claim if result.end() is not none {
    is_rightly_short(result, end, trace, route) and is_rightly_whole(result, end, trace, route)
  }

  if end.number == 1 { return :no_light }
  searched = estimate_end(trace, end, doubt)
  proof fibers_keep_their_order(route, farthest(end, doubt), searched.to)
  proof fibers_keep_their_order(route, last_hiding_place(trace, end), searched.to)
  proof fibers_keep_their_order(route, searched.to, max(farthest(end, doubt), end.clear_at))

  usual = tolerance(trace, end.last_at)
  estimate = estimate_end(trace, end, usual)
  proof fibers_keep_their_order(route, farthest(end, usual), estimate.to)
  proof fibers_keep_their_order(route, estimate.to, max(farthest(end, usual), end.clear_at))
  reached = min(end.at + tolerance(trace, end.at), 1_000_000)
  judge_end(route, estimate, reached, locate(route, searched))
}

// However narrow the search is, the verdict is the same.
pub proof fn search_leaves_the_verdict_alone(
  trace: Trace,
  end: Event,
  route: Route,
  doubt: Length,
) {
  spec usual = tolerance(trace, end.last_at)

  require judge_event(trace, end, route, doubt) returns _
  require judge_event(trace, end, route, usual) returns _

  claim match (judge_event(trace, end, route, doubt), judge_event(trace, end, route, usual)) {
    (:broken(_), :broken(_)) | (:whole(_), :whole(_)) | (:unclear(_), :unclear(_)) => true
    (:beyond_route(_), :beyond_route(_)) | (:no_route(_), :no_route(_)) | (:no_light, :no_light) =>
      true
    else => false
  }
}

fn estimate_end(trace: Trace, end: Event, doubt: Length) -> Estimate {
  to = max(min(end.last_at + doubt, 1_000_000), last_hiding_place(trace, end))
  Estimate { from: max(0, end.at - doubt), likely: end.at, to }
}

// The break may be hidden in the blind stretch of a connector just before it. The light takes a
// pulse's length to drain away, so it can't be any nearer than that to the dark.
fn last_hiding_place(trace: Trace, end: Event) -> Length {
  claim result <= end.clear_at

  pulse = units.length(trace.pulse_meters())
  max(0, min(end.clear_at - pulse, trace.distance_at(last_cover(trace, end)) + 2 * pulse))
}

// A long tail hides no fiber once it has sunk a break's depth below it. Returns where that is.
fn last_cover(trace: Trace, end: Event) -> Size {
  claim every index in 0..end.cluster.span.to {
    if could_cover(trace, end, index) { index <= result }
  }

  span = end.cluster.span
  lowest = trace.levels[max(0, span.from - 1)] - least_break
  trace.levels[..span.to].find_last_where(level => level > lowest) else span.to
}

// Whether this sample is less than 5 dB below the fiber just before the event.
spec fn could_cover(trace: Trace, end: Event, index: Int) -> Bool {
  trace.levels[index] > trace.levels[max(0, end.cluster.span.from - 1)] - 5.0
}

// From the trace to the crew: they pass every mark of the event at which the light stops, and every
// sample of it that could hide a break, up to a pulse before the dark.
pub proof fn search_covers_the_end(
  trace: Trace,
  survey: Survey,
  route: Route,
  end: Event,
  location: Location,
  index: Size,
) {
  require trace.is_earthly() and every event in survey.events { event.is_placed_on(trace) }
  require survey.end() is some(it) and identical(it, end)
  require judge(trace, survey, route) returns _
  require judge(trace, survey, route).end() == location

  spec is_mark = any mark in end.cluster.marks { mark.span.from == index }
  spec is_cover = end.cluster.span.has(index)
    and could_cover(trace, end, index)
    and trace.distance_at(index) + units.length(trace.pulse_meters()) <= end.clear_at
  claim if is_mark or is_cover { location.takes_in(route, trace.distance_at(index)) }

  spec doubt = search_tolerance(trace, survey, route, end)
  if is_mark or is_cover {
    distances_keep_their_order(trace, end.cluster.span.from, index)
    fibers_keep_their_order(route, nearest(end, doubt), trace.distance_at(index))
  }

  if is_mark {
    distances_keep_their_order(trace, index, end.cluster.marks[end.count() - 1].span.from)
    fibers_keep_their_order(route, trace.distance_at(index), farthest(end, doubt))
  } else if is_cover {
    distances_keep_their_order(trace, index, last_cover(trace, end))
    fibers_keep_their_order(route, trace.distance_at(index), last_hiding_place(trace, end))
  }
}

// The place where the trace falls into the dark, if the verdict names one.
pub fn Verdict.end(self) -> Location? {
  match self {
    :broken(location) | :whole(location) | :unclear(location) | :beyond_route(location) => location
    :heavy_loss(location, _) => location
    :no_light | :no_route(_) | :fades(_) | :runs_off(_) => none
  }
}

// Whether this event has the spike that shows a heavy loss not to be a break.
pub fn Verdict.has_far_end_at(self, event: Event) -> Bool {
  self is :heavy_loss(_, number) and number == event.number
}

// How a length of fiber comes down to a length of route, in whole meters.
pub data Working { fiber: Int, slack: Int, coils: Int, route: Int }

pub fn working(route: Route, location: Location) -> Working {
  // Rounding doesn't spoil the subtraction that's shown.
  claim result.fiber - result.slack - result.coils == result.route

  // Each step of it is the true figure, to the nearest meter.
  claim (10 * result.fiber - location.fiber.units).abs() <= 5
  claim (10 * (result.fiber - result.slack) - route.cable_for(location.fiber).units).abs() <= 5
  claim (10 * result.route - location.place.along.units).abs() <= 5

  fiber = location.fiber.to_int(:half_up)
  cable = route.cable_for(location.fiber).to_int(:half_up)
  along = location.place.along.to_int(:half_up)
  Working { fiber, slack: fiber - cable, coils: cable - along, route: along }
}
