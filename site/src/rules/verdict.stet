// Sets what the trace shows beside the route, to say whether the fiber is broken and where to go.
import ./events { Event }
import ./route { Place, Route, fibers_keep_their_order }
import ./searching {
  Estimate, Location, could_cover, estimate_end, last_cover, last_hiding_place, locate,
  search_tolerance, tolerance,
}
import ./survey { Survey }
import ./thresholds { least_attenuation, least_break, most_attenuation }
import ./trace { Trace, distances_keep_their_order }
import ./units { Decibels, Length }

part verdict_proofs

pub type Verdict =
  // The light stops before the launch's blind stretch is over.
  | no_light
  | broken(Location)
  // The trace falls as at a break, but the event numbered `far_end` shows that light gets by.
  | heavy_loss(location: Location, far_end: Int)
  | whole(Location)
  // The light stops among events that can't be separated, and the far end is one of them.
  | unclear(Location)
  // The light goes on past the last pole, so the table is short, or is for another cable.
  | beyond_route(Location)
  // There are no poles to compare the fiber's end with.
  | no_route(Length)
  | fades(Location)
  | runs_off(Location)

pub fn judge(trace: Trace, survey: Survey, route: Route) -> Verdict {
  claim (result is :fades(_)) == (survey.ending is :fades)
  claim (result is :runs_off(_)) == (survey.ending is :runs_off)
  claim if survey.end() is some(end) {
    is_located_at(result, end, trace, route, search_tolerance(trace, survey, route, end))
  }

  claim if survey.end() is some(end) and result.end() is not none {
    is_rightly_short(result, end, trace, route) and is_rightly_whole(result, end, trace, route)
  }

  // No crew is sent to splice a fiber whose far end shows.
  claim if result is :broken(_) {
    every event in survey.events {
      (event.kind() is not :stray or not is_cable_end(event.at, trace, route))
        and every stray in event.strays { not is_cable_end(stray, trace, route) }
    }
  }

  // A heavy loss is just where a break would be, and it takes a spike in the dark that's no ghost.
  claim if result is :heavy_loss(location, number) {
    survey.end() is some(end)
      and judge_event(trace, end, route, search_tolerance(trace, survey, route, end))
        == :broken(location)
      and any event in survey.events {
        event.number == number
          and event.loss is :unlit
          and event.kind() is not :ghost
          and any stray in event.strays { is_cable_end(stray, trace, route) }
      }
  }

  claim if result is :runs_off(it) {
    is_vouched_for(it.fiber, trace, survey) and it.place == route.place_of(it.fiber)
  }

  claim if result is :fades(it) {
    is_lost_at(it.fiber, trace, survey) and it.place == route.place_of(it.fiber)
  }

  if survey.end() is some(end) {
    found = judge_event(trace, end, route, search_tolerance(trace, survey, route, end))
    if found is :broken(location) and far_end(trace, survey, route) is some(spike) {
      return :heavy_loss(location, spike.number)
    }

    return found
  }

  seen = last_seen(trace, survey)
  location = locate(route, Estimate { from: seen, likely: seen, to: seen })
  if survey.ending is :fades { :fades(location) } else { :runs_off(location) }
}

// `doubt` only sets the search. The verdict keeps the usual tolerance, since a tie may have come
// from another instrument.
fn judge_event(trace: Trace, end: Event, route: Route, doubt: Length) -> Verdict {
  claim result is not :fades(_) | :runs_off(_) | :heavy_loss(_, _)
  claim is_located_at(result, end, trace, route, doubt)
  claim if result.end() is not none {
    is_rightly_short(result, end, trace, route) and is_rightly_whole(result, end, trace, route)
  }

  if end.number == 1 { return :no_light }
  searched = estimate_end(trace, end, doubt)
  proof fibers_keep_their_order(route, farthest(end, doubt), searched.to)
  proof fibers_keep_their_order(route, last_hiding_place(trace, end), searched.to)
  proof fibers_keep_their_order(route, searched.to, max(farthest(end, doubt), end.clear_at))

  usual = tolerance(trace, end.last_at)
  estimate = estimate_end(trace, end, usual)
  proof fibers_keep_their_order(route, farthest(end, usual), estimate.to)
  proof fibers_keep_their_order(route, estimate.to, max(farthest(end, usual), end.clear_at))
  reached = min(end.at + tolerance(trace, end.at), 1_000_000)
  judge_end(route, estimate, reached, locate(route, searched))
}

// Judges a fiber whose light may have stopped anywhere in the estimate. Its likely end may be as
// far on as `reached`. The crew is sent to `location`.
fn judge_end(route: Route, estimate: Estimate, reached: Length, location: Location) -> Verdict {
  // A fiber is broken just when it has to stop short of the cable's end, coils and all.
  claim (result is :broken(_))
    == (route.length() > 0 and route.cable_for(estimate.to) < route.cable_length())

  // It's never called whole on the strength of something that can't be told apart from its end.
  claim if result is :whole(_) { route.cable_for(reached) >= route.cable_length() }

  if route.length() == 0 { return :no_route(estimate.likely) }
  if route.cable_for(estimate.to) < route.cable_length() { return :broken(location) }
  if route.cable_for(reached) < route.cable_length() { return :unclear(location) }
  if route.cable_for(estimate.from) > route.cable_length() { return :beyond_route(location) }
  :whole(location)
}

// Returns the event that has a stray at the cable's end. If several do, the glass ends at the last.
fn far_end(trace: Trace, survey: Survey, route: Route) -> Event? {
  claim (result is none) == every event in survey.events {
    every stray in event.strays { not is_cable_end(stray, trace, route) }
  }

  survey.events.last_where(event => event.strays.any(at => {
    doubt = tolerance(trace, at)
    route.cable_for(max(0, at - doubt))
      <= route.cable_length()
      <= route.cable_for(min(at + doubt, 1_000_000))
  }))
}

// With no end to name, the fiber is only vouched for up to the first event that may be one.
fn last_seen(trace: Trace, survey: Survey) -> Length {
  last_lit = trace.distance_at(survey.lit_size() - 1)
  doubtful = survey.events.filter(event => may_be_end(event, trace, survey))
  min(last_lit, doubtful.map(event => event.at).min() else last_lit)
}

// These are in the exact decimals that a measurement has.
const break_loss = units.decibels(least_break)
const least_rate = units.decibels(least_attenuation)
const most_rate = units.decibels(most_attenuation)

// A loss with a wider margin than this was measured on something that may be noise.
const sure_margin: Decibels = 0.1

fn may_be_end(event: Event, trace: Trace, survey: Survey) -> Bool {
  if event.cluster.span.to >= survey.lit_size() { return true }
  measured = event.measurement() else return event.number > 1

  // If the dark was never found, it may have passed for the fiber after a deep loss.
  attenuation = measured.after.attenuation(trace.spacing)
  survey.ending is :runs_off
    and measured.loss >= break_loss
    and (measured.margin > sure_margin or attenuation < least_rate or attenuation > most_rate)
}

// The place where the trace falls into the dark, if the verdict names one.
pub fn Verdict.end(self) -> Location? {
  match self {
    :broken(location) | :whole(location) | :unclear(location) | :beyond_route(location) => location
    :heavy_loss(location, _) => location
    :no_light | :no_route(_) | :fades(_) | :runs_off(_) => none
  }
}

// Whether this event has the spike that shows a heavy loss not to be a break.
pub fn Verdict.has_far_end_at(self, event: Event) -> Bool {
  self is :heavy_loss(_, number) and number == event.number
}
