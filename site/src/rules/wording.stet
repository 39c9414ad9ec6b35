// Puts distances, places, events and verdicts into words.
import ./echoes { Echo }
import ./events { Event, Kind }
import ./route { Place, Route }
import ./searching { Location }
import ./stretch { Stretch }
import ./ties { Percent }
import ./trace { Trace }
import ./units { Decibels, Meters }
import ./verdict { Verdict }

// Shows a tenth of a meter only if there is one.
pub fn distance(meters: Meters) -> Text {
  (whole, tenths) = ((meters.units / 10).with_commas(), meters.units % 10)
  if tenths == 0 { "{whole} m" } else { "{whole}.{tenths} m" }
}

// On the ground, a tenth of a meter would be more than is known.
pub fn paces(meters: Meters) -> Text { "{meters.to_int(:half_up).with_commas()} m" }

pub fn figure(decibels: Decibels, places: Int = 2) -> Text {
  rounded = units.to_level(decibels).round_to(places)
  digits = rounded.abs().to_fixed(places)
  if rounded < 0.0 { "−{digits}" } else { digits }
}

pub fn loss(decibels: Decibels) -> Text { "{figure(decibels)} dB" }

pub fn percent(share: Percent) -> Text { "{if share < 0 { "−" } else { "" }}{share.abs()}%" }

// A term of the working. Taking off a negative slack adds to the length.
pub fn taken_off(meters: Int) -> Text {
  "{if meters < 0 { "+" } else { "−" }} {meters.abs().with_commas()} m"
}

pub fn place(route: Route, spot: Place) -> Text {
  (behind, ahead) = (route.poles.get(spot.passed - 1), route.poles.get(spot.passed))
  if spot.into_coil is not none and ahead is some(pole) { return "in the coil at {pole.name}" }
  if behind is some(pole) {
    past = spot.along - pole.at
    if past < 0.5 { return "at {pole.name}" }
    if ahead is some(next) and next.at - spot.along < 0.5 { return "at {next.name}" }
    return "{paces(past)} past {pole.name}"
  }

  if ahead is some(pole) { return "{paces(pole.at - spot.along)} before {pole.name}" }
  "{paces(spot.along)} from the instrument"
}

pub fn search(route: Route, location: Location) -> Text {
  (from, to) = (place(route, location.earliest), place(route, location.latest))
  if from == to { return "The whole margin of error is {from}." }
  "Search from {as_limit(from)} to {as_limit(to)}."
}

fn as_limit(where_it_is: Str) -> Str {
  where_it_is.strip_prefix("in ") else where_it_is.strip_prefix("at ") else where_it_is
}

// Gives a stretch's figures, or says why it has none.
pub fn stretch_result(measured: Stretch, trace: Trace, found: Verdict) -> Text {
  match measured.outcome {
    :fitted(line) => {
      // Rounding first to a thousandth would turn 0.6046 into 0.61.
      fall = units.decibels(line.fall().round_to(2))
      "It loses {loss(fall)}, at {figure(line.attenuation(trace.spacing), places: 3)} dB/km."
    }
    :outside =>
      "It reaches outside the trace, which runs from {samples(trace, 0, trace.levels.size)}."
    :dark => "It reaches into the dark, where there's only noise to measure."
    :blocked(event) => "It runs into event {event.number} ({title(event, found)}), which covers {samples(trace, event.cluster.span.from, event.cluster.span.to)}. No line is fitted through an event or its blind stretch, so keep to one side of it."
    :too_short(fewest) => "It's too short to measure. With this pulse, a line needs {fewest.with_commas()} samples, or about {distance(units.length(F64(fewest - 1) * trace.spacing))}."
  }
}

// The distances of the samples from `from` up to `to`, which is left out.
fn samples(trace: Trace, from: Int, to: Int) -> Text {
  "{distance(trace.distance_at(from))} to {distance(trace.distance_at(to - 1))}"
}

pub fn stretch_places(route: Route, measured: Stretch) -> Text {
  (from, to) =
    (place(route, route.place_of(measured.from)), place(route, route.place_of(measured.to)))
  if from == to { return "The whole stretch is {from}." }
  "From {as_limit(from)} to {as_limit(to)}."
}

pub fn headline(route: Route, found: Verdict) -> Text {
  match found {
    :no_light => "No fiber shows past the launch"
    :broken(location) => "Break {place(route, location.place)}"
    :heavy_loss(location, _) => "Heavy loss {place(route, location.place)}"
    :whole(_) => "The fiber is whole"
    :unclear(_) => "Too close to the far end to call"
    :beyond_route(_) => "The fiber outruns the route"
    :no_route(fiber) => "The fiber ends at {distance(fiber)}"
    :fades(_) => "The light fades into the noise"
    :runs_off(_) => "The trace ends before the fiber does"
  }
}

pub fn advice(route: Route, found: Verdict) -> Text {
  match found {
    :no_light =>
      "Check the launch lead and its connectors. If they're good, try another pulse width."
    :broken(location) => search(route, location)
    :heavy_loss(location, _) => "Some light still reaches the far end, so this may be a splitter, a tight bend or a crack. {search(route, location)}"
    :whole(_) => "The light reaches the end of the cable, as nearly as this trace can tell."
    :unclear(location) =>
      "It may be broken or whole, so try a shorter pulse. {search(route, location)}"
    :beyond_route(location) => "It ends {place(route, location.place)}, the last in the table. Check for missing poles, coils or slack."
    :no_route(_) => "Add the route's poles to learn whether that's a break, and where it is."
    :fades(location) => "It's lost about {place(route, location.place)}, with no clear break. A longer pulse will see farther."
    :runs_off(location) => "There's no break in the first {paces(location.fiber)} of fiber. Test again with a longer range."
  }
}

// Names the last tie in use at or before the place, and the first after it.
pub fn tied_at(route: Route, location: Location) -> Text? {
  (used, passed) = (route.ties.used[..], route.ties.passed(location.fiber))
  if used.is_empty() { return none }
  around = used[max(0, passed - 1)..min(passed + 1, used.size)]
  "Tied at {around.map(tie => route.poles[tie.pole].name).join(" and ")}."
}

pub fn misfit_warning(route: Route) -> Text? {
  first = try route.ties.misfits.first()
  others = match route.ties.misfits.size - 1 {
    0 => ""
    1 => " Nor is 1 other tie."
    count => " Nor are {count.with_commas()} other ties."
  }

  "The tie at {route.poles[first.pole].name} doesn't fit the route, so it isn't used.{others}"
}

// This goes with any verdict that rests on a guessed pulse.
pub const guess_warning =
  "The pulse width is a guess, so this may be wrong. Enter it if you know it."

table kind_name(kind: Kind) -> Str {
  :launch    => "Launch"
  :splice    => "Splice or bend"
  :gainer    => "Gainer"
  :connector => "Connector"
  :ghost     => "Ghost"
  :group     => "Group"
  :end       => "End of fiber"
  :stray     => "Stray reflection"
  :dip       => "Dip"
}

// Only the route can tell a break or a heavy loss from the fiber's proper end, and the far end from
// a stray. Returns none for an event that the verdict doesn't name.
pub fn role(event: Event, found: Verdict) -> Str? {
  if event.kind() is :end and found is :broken(_) { return "Break" }
  if event.kind() is :end and found is :heavy_loss(_, _) { return "Heavy loss" }
  if found.has_far_end_at(event) { "Far end" } else { none }
}

pub fn title(event: Event, found: Verdict) -> Text {
  (kind, named) = (event.kind(), role(event, found))
  if kind is :group and named is none { return "{event.count()} events together" }
  name = named else kind_name(kind)
  if event.count() > 1 { "{name}, with {event.count() - 1} more" } else { name }
}

// A ghost has a distance, but nothing is there.
pub fn place_of(route: Route, event: Event) -> Text {
  if event.kind() is :ghost { return "nowhere" }
  if route.poles.is_empty() { "no poles yet" } else { place(route, route.place_of(event.at)) }
}

pub fn loss_of(event: Event, found: Verdict) -> Text {
  match event.loss {
    :measured(measured) => if event.kind() is :ghost { "none" } else { loss(measured.loss) }
    :total => if found is :heavy_loss(_, _) { "too deep to measure" } else { "all" }
    :unlit => "none"
    :unknown => "not measured"
  }
}

pub fn reflectance_of(event: Event) -> Text {
  reflectance = event.reflectance else return ""
  if event.kind() is :ghost { return "" }
  "{if reflectance.is_clipped { "over " } else { "" }}{figure(reflectance.decibels, places: 0)} dB"
}

// Says what an event is, and how that's known.
pub fn explanation(event: Event, found: Verdict) -> Text {
  if found.has_far_end_at(event) {
    return "A spike stands out of the noise where the cable ends, and no echo explains it. So some light still gets this far."
  }

  blind = paces(event.clear_at - event.at)
  match event.kind() {
    :launch => "The instrument is blinded by its own pulse for the first {blind}, so nothing there is measured."
    :splice => "The trace steps down with no spike, as it does at a fusion splice or a tight bend."
    :gainer => "The trace steps up, since the next fiber scatters more light back. Its true loss is the average of this and a test from the other end."
    :connector => "Its spike blinds the receiver for {blind}. The lines stay clear of that stretch, so anything hidden in it counts toward this loss.{suspicion(event)}"
    :ghost => "{event.echo.map(echo => echo_story(echo)) else ""} It takes no light, so there's nothing here to visit."
    :group => "These are within {paces(event.last_at - event.at)}, which leaves no room for a line between them, so they're reported together. A shorter pulse may part them."
    :end if found is :heavy_loss(_, _) => "The trace falls into the noise here, which leaves no line to measure the loss by. The far end's spike shows that some light gets through."
    :end => "Only noise comes back from beyond here. {end_story(event)}"
    :dip => "The trace sinks here and comes back, which no fault in the fiber can make it do. The lines stay clear of that stretch, so anything hidden in it counts toward this loss."
    :stray => "This stands out of the noise, and no echo explains it. A little light may be getting through to a real reflection."
  }
}

fn suspicion(event: Event) -> Text {
  if event.echo is none { return "" }
  if event.measurement() is some(measured) and events.shows_loss(measured) {
    " An echo would also arrive here, but a ghost takes no light and this does, so it's real."
  } else {
    " An echo would also arrive here, but a real loss can't be ruled out, so it isn't dismissed."
  }
}

fn echo_story(echo: Echo) -> Text {
  turn = if echo.turn == 0 { "the instrument" } else { "the one at {paces(echo.turn)}" }
  times = if echo.bounces > 1 { ", {echo.bounces} times over" } else { "" }
  again = if echo.again == echo.first { "out again" } else { "out again to {paces(echo.again)}" }
  "This is an echo of the reflection at {paces(echo.first)}. The light went back to {turn} and {again}{times}, and so came home late."
}

fn end_story(event: Event) -> Text {
  if event.count() > 1 {
    return "{event.count()} events are too close here to be told apart."
  }

  if event.reflectance is none {
    return "There's no spike, as with crushed glass or an angled connector."
  }

  "The spike is light bouncing off the end of the glass."
}
