// Sets what the trace shows beside the route, to say whether the fiber is broken and where to go.
import ./darkness
import ./events { Event }
import ./route { Place, Route, places_keep_their_order }
import ./survey { Survey }
import ./trace { Trace }
import ./units { Length }

// The best estimate of a place, and the stretch of route that should be searched for it.
pub data Location { fiber: Length, place: Place, earliest: Place, latest: Place }

pub type Verdict =
  // The light stops before the launch's blind stretch is over.
  | no_light
  | broken(Location)
  | whole(Location)
  // The light stops among events that can't be separated, and the far end is one of them.
  | unclear(Location)
  // The light goes on past the last pole, so the table is short, or is for another cable.
  | beyond_route(Location)
  // There are no poles to compare the fiber's end with.
  | no_route(Length)
  | fades(Location)
  | runs_off(Location)

// How far off a distance may be: a sample, half a pulse, and 0.2% for the glass's exact index and
// the cable's exact slack.
pub fn tolerance(trace: Trace, fiber: Length) -> Length {
  units.length(trace.spacing + trace.pulse_meters() / 2.0 + 0.002 * units.to_float(fiber))
}

// Where something is along the fiber: most likely at `likely`, and surely from `from` to `to`.
pub data Estimate { from: Length, likely: Length, to: Length }

pub fn locate(route: Route, estimate: Estimate) -> Location {
  claim result.fiber == estimate.likely and result.place == route.place_of(estimate.likely)

  Location {
    fiber: estimate.likely,
    place: route.place_of(estimate.likely),
    earliest: route.place_of(estimate.from),
    latest: route.place_of(estimate.to),
  }
}

// Whoever searches the stretch will pass the fault, wherever it is within the estimate.
pub proof fn search_covers_the_fault(route: Route, estimate: Estimate, fault: Length) {
  require estimate.from <= fault <= estimate.to
  claim locate(route, estimate).earliest.along <= route.place_of(fault).along
  claim route.place_of(fault).along <= locate(route, estimate).latest.along

  places_keep_their_order(route, route.cable_for(estimate.from), route.cable_for(fault))
  places_keep_their_order(route, route.cable_for(fault), route.cable_for(estimate.to))
}

// Judges a fiber whose light may have stopped anywhere in the estimate. Its likely end may be as
// far on as `reached`.
fn judge_end(route: Route, estimate: Estimate, reached: Length) -> Verdict {
  // A fiber is broken just when it has to stop short of the cable's end, coils and all.
  claim (result is :broken(_))
    == (route.length() > 0 and route.cable_for(estimate.to) < route.cable_length())

  // It's never called whole on the strength of something that can't be told apart from its end.
  claim if result is :whole(_) { route.cable_for(reached) >= route.cable_length() }

  if route.length() == 0 { return :no_route(estimate.likely) }
  location = locate(route, estimate)
  if route.cable_for(estimate.to) < route.cable_length() { return :broken(location) }
  if route.cable_for(reached) < route.cable_length() { return :unclear(location) }
  if route.cable_for(estimate.from) > route.cable_length() { return :beyond_route(location) }
  :whole(location)
}

pub fn judge(trace: Trace, survey: Survey, route: Route) -> Verdict {
  if survey.end() is some(end) {
    if end.number == 1 { return :no_light }
    reached = min(end.at + tolerance(trace, end.at), 1_000_000)
    return judge_end(route, estimate_end(trace, end), reached)
  }

  // If the trace ends in a reflection's blind stretch, the fiber was last seen before it.
  var last_lit = trace.distance_at(survey.lit_size() - 1)
  if survey.ending is :runs_off and survey.events.last() is some(last) {
    if last.cluster.span.to >= survey.lit_size() { last_lit = last.at }
  }

  location = locate(route, Estimate { from: last_lit, likely: last_lit, to: last_lit })
  if survey.ending is :fades { :fades(location) } else { :runs_off(location) }
}

fn estimate_end(trace: Trace, end: Event) -> Estimate {
  doubt = tolerance(trace, end.last_at)

  // The break may be hidden in the blind stretch of a connector just before it. The light takes a
  // pulse's length to drain away, so it can't be any nearer than that to the dark.
  drained = units.to_float(end.clear_at) - trace.pulse_meters()
  hidden = units.length(min(drained, last_cover(trace, end) + 2.0 * trace.pulse_meters()))
  to = max(min(end.last_at + doubt, 1_000_000), hidden)
  Estimate { from: max(0, end.at - doubt), likely: end.at, to }
}

// A long tail hides no fiber once it has sunk a break's depth below it. Returns where that is.
fn last_cover(trace: Trace, end: Event) -> F64 {
  span = end.cluster.span
  lowest = trace.levels[max(0, span.from - 1)] - darkness.least_break
  trace.meters_at(trace.levels[..span.to].find_last_where(level => level > lowest) else span.to)
}

// The place where the light ends, if the verdict names one.
pub fn Verdict.end(self) -> Location? {
  match self {
    :broken(location) | :whole(location) | :unclear(location) | :beyond_route(location) => location
    :no_light | :no_route(_) | :fades(_) | :runs_off(_) => none
  }
}

// How a length of fiber comes down to a length of route, in whole meters.
pub data Working { fiber: Int, slack: Int, coils: Int, route: Int }

pub fn working(route: Route, location: Location) -> Working {
  // Rounding doesn't spoil the subtraction that's shown.
  claim result.fiber - result.slack - result.coils == result.route

  fiber = location.fiber.to_int(:half_up)
  cable = route.cable_for(location.fiber).to_int(:half_up)
  along = location.place.along.to_int(:half_up)
  Working { fiber, slack: fiber - cable, coils: cable - along, route: along }
}
