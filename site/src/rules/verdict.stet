// Sets what the trace shows beside the route, to say whether the fiber is broken and where to go.
import ./events { Event }
import ./route { Place, Route, places_keep_their_order }
import ./survey { Survey }
import ./trace { Trace }
import ./units { Length }

// The best estimate of a place, and the stretch of route that should be searched for it.
pub data Location { fiber: Length, place: Place, earliest: Place, latest: Place }

pub type Verdict =
  // The light stops before the launch's blind stretch is over.
  | no_light
  | broken(Location)
  | whole(Location)
  // The light goes on past the last pole, so the table is short, or is for another cable.
  | beyond_route(Location)
  // There are no poles to compare the fiber's end with.
  | no_route(Length)
  | fades(Location)
  | runs_off(Location)

// How far off a distance may be: a sample, half a pulse, and 0.2% for the glass's exact index and
// the cable's exact slack.
pub fn tolerance(trace: Trace, fiber: Length) -> Length {
  units.length(trace.spacing + trace.pulse_meters() / 2.0 + 0.002 * units.to_float(fiber))
}

// Locates something that lies from `first` to `last` along the fiber, give or take `doubt`.
pub fn locate(route: Route, first: Length, last: Length, doubt: Length) -> Location {
  claim result.fiber == last and result.place == route.place_of(last)

  Location {
    fiber: last,
    place: route.place_of(last),
    earliest: route.place_of(max(0, min(first, last) - doubt)),
    latest: route.place_of(min(last + doubt, 1_000_000)),
  }
}

// Whoever searches the stretch will pass the fault, if it's within the doubt along the fiber.
pub proof fn search_covers_the_fault(
  route: Route,
  first: Length,
  last: Length,
  doubt: Length,
  fault: Length,
) {
  require first - doubt <= fault <= last + doubt and first <= last
  claim locate(route, first, last, doubt).earliest.along <= route.place_of(fault).along
  claim route.place_of(fault).along <= locate(route, first, last, doubt).latest.along

  (from, to) = (max(0, first - doubt), min(last + doubt, 1_000_000))
  places_keep_their_order(route, route.cable_for(from), route.cable_for(fault))
  places_keep_their_order(route, route.cable_for(fault), route.cable_for(to))
}

// Judges a fiber whose light stops from `first` to `last`, give or take `doubt`.
fn judge_end(route: Route, first: Length, last: Length, doubt: Length) -> Verdict {
  // A fiber that stops short of the cable's end, coils and all, is never called whole.
  claim if route.length() > 0 and last + doubt <= 1_000_000 {
    (result is :broken(_)) == (route.cable_for(last + doubt) < route.cable_length())
  }

  if route.length() == 0 { return :no_route(last) }
  location = locate(route, first, last, doubt)
  if route.cable_for(min(last + doubt, 1_000_000)) < route.cable_length() {
    return :broken(location)
  }

  if route.cable_for(max(0, first - doubt)) > route.cable_length() {
    return :beyond_route(location)
  }

  :whole(location)
}

pub fn judge(trace: Trace, survey: Survey, route: Route) -> Verdict {
  if survey.end() is some(end) {
    if end.number == 1 { return :no_light }
    return judge_end(route, end.at, end.last_at, tolerance(trace, end.last_at))
  }

  last_lit = trace.distance_at(survey.lit_size() - 1)
  location = locate(route, last_lit, last_lit, 0)
  if survey.ending is :fades { :fades(location) } else { :runs_off(location) }
}

pub fn locate_event(trace: Trace, route: Route, event: Event) -> Location {
  locate(route, event.at, event.last_at, tolerance(trace, event.last_at))
}
