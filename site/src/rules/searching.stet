// Works out the stretch of route that a crew has to search for the end of the light.
import ./events { Event }
import ./route { Place, Route }
import ./survey { Survey }
import ./thresholds { least_break }
import ./ties { Tie }
import ./trace { Trace }
import ./units { Length }

// Where something is along the fiber: most likely at `likely`, and surely from `from` to `to`.
pub data Estimate { from: Length, likely: Length, to: Length }

// The best estimate of a place, and the stretch of route that should be searched for it.
pub data Location { fiber: Length, place: Place, earliest: Place, latest: Place }

// Whether a crew that searches the stretch will pass this distance of fiber.
pub spec fn Location.takes_in(self, route: Route, fiber: Length) -> Bool {
  @earliest.along <= route.place_of(fiber).along <= @latest.along
}

pub fn locate(route: Route, estimate: Estimate) -> Location {
  claim result.fiber == estimate.likely and result.place == route.place_of(estimate.likely)
  claim result.earliest == route.place_of(estimate.from)
    and result.latest == route.place_of(estimate.to)

  Location {
    fiber: estimate.likely,
    place: route.place_of(estimate.likely),
    earliest: route.place_of(estimate.from),
    latest: route.place_of(estimate.to),
  }
}

// The end may be at any of its marks, with `doubt` on each side, or hidden under its blind stretch.
pub fn estimate_end(trace: Trace, end: Event, doubt: Length) -> Estimate {
  to = max(min(end.last_at + doubt, 1_000_000), last_hiding_place(trace, end))
  Estimate { from: max(0, end.at - doubt), likely: end.at, to }
}

// The break may be hidden in the blind stretch of a connector just before it. The light takes a
// pulse's length to drain away, so it can't be any nearer than that to the dark.
pub fn last_hiding_place(trace: Trace, end: Event) -> Length {
  claim result <= end.clear_at

  pulse = units.length(trace.pulse_meters())
  max(0, min(end.clear_at - pulse, trace.distance_at(last_cover(trace, end)) + 2 * pulse))
}

// A long tail hides no fiber once it has sunk a break's depth below it. Returns where that is.
pub fn last_cover(trace: Trace, end: Event) -> Size {
  claim every index in 0..end.cluster.span.to {
    if could_cover(trace, end, index) { index <= result }
  }

  span = end.cluster.span
  lowest = trace.levels[max(0, span.from - 1)] - least_break
  trace.levels[..span.to].find_last_where(level => level > lowest) else span.to
}

// Whether this sample is less than 5 dB below the fiber just before the event.
pub spec fn could_cover(trace: Trace, end: Event, index: Int) -> Bool {
  trace.levels[index] > trace.levels[max(0, end.cluster.span.from - 1)] - 5.0
}

// How far off a distance may be: a sample, half a pulse, and 0.2% for the glass's exact index and
// the cable's exact slack.
pub fn tolerance(trace: Trace, fiber: Length) -> Length {
  claim if trace.spacing <= 1000.0 {
    (
      F64(result.units) / 10.0
        - (trace.spacing + 0.051 * F64(trace.pulse) + F64(fiber.units) / 5000.0)
    ).abs() <= 0.06
  }

  units.length(trace.spacing + trace.pulse_meters() / 2.0 + 0.002 * units.to_float(fiber))
}

// How far off a distance may be, this far past a confirmed tie: a sample and half a pulse for each
// of the two, and 0.2% of the fiber between them.
fn tied_tolerance(trace: Trace, past: Length) -> Length {
  claim if trace.spacing <= 1000.0 {
    (
      F64(result.units) / 10.0
        - (2.0 * trace.spacing + 0.102 * F64(trace.pulse) + F64(past.units) / 5000.0)
    ).abs() <= 0.06
  }

  units.length(2.0 * trace.spacing + trace.pulse_meters() + 0.002 * units.to_float(past))
}

// How much is searched on each side of the event at which the light stops.
pub fn search_tolerance(trace: Trace, survey: Survey, route: Route, end: Event) -> Length {
  spec usual = tolerance(trace, end.last_at)
  spec used = route.ties.used[..]

  // No tie widens the search, and only one that's confirmed narrows it.
  claim result <= usual
  claim if every tie in used { not is_confirmed(tie, trace, survey, end) } { result == usual }

  // It goes by the last that's confirmed.
  claim every index, tie in used {
    if is_confirmed(tie, trace, survey, end) and every later in index + 1..used.size {
      not is_confirmed(used[later], trace, survey, end)
    } {
      result == min(usual, tied_tolerance(trace, max(0, end.last_at - tie.at.fiber)))
    }
  }

  untied = tolerance(trace, end.last_at)
  confirmed = last_confirmed(route.ties.used, trace, survey, end) else return untied
  min(untied, tied_tolerance(trace, max(0, end.last_at - route.ties.used[confirmed].at.fiber)))
}

fn last_confirmed(used: [Tie], trace: Trace, survey: Survey, end: Event) -> Int? {
  claim if result is some(index) {
    0 <= index < used.size and is_confirmed(used[index], trace, survey, end)
  }

  claim every later in (result else -1) + 1..used.size {
    not is_confirmed(used[later], trace, survey, end)
  }

  used.find_last_where(tie => survey.events.any(event => {
    event.number < end.number and event.begins_near(tie.at.fiber, trace) and event.can_be_tied()
  }))
}

// Whether this trace shows the tie's closure too, before the fall.
spec fn is_confirmed(tie: Tie, trace: Trace, survey: Survey, end: Event) -> Bool {
  any event in survey.events {
    event.number < end.number and event.can_be_tied() and event.begins_near(tie.at.fiber, trace)
  }
}
