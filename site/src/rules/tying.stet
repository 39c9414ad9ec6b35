// Ties an event of the trace to a pole of the route.
import ./events { Event }
import ./route { Pole, Route }
import ./trace { Trace }
import ./units { Length }

// Returns the position of every pole, with the nearest to the event first.
pub fn poles_near(route: Route, event: Event) -> List<Int> {
  place = route.place_of(event.at)

  // Of two poles at one distance, the first is the one whose coil the event is in.
  List
    .filled_by(route.poles.size, position => position)
    .sorted_by(
      position => ((route.poles[position].at - place.along).abs(), (position - place.passed).abs())
    )
}

// An event's tie may have been made on another trace, so it only has to be near enough for the
// event to confirm it.
fn tie_of(poles: [Pole], event: Event, trace: Trace) -> Length? {
  nearest = try poles.filter_map(pole => pole.tie).min_by(tie => (tie - event.at).abs())
  if event.begins_near(nearest, trace) { nearest } else { none }
}

// Returns the position of the pole that has this event's tie.
pub fn tied_pole(poles: [Pole], event: Event, trace: Trace) -> Int? {
  tie = try tie_of(poles, event, trace)
  poles.find_where(pole => pole.tie == tie)
}

// An event is only at one pole, so this moves any tie that it had.
pub fn with_tie(poles: [Pole], position: Size, event: Event, trace: Trace) -> List<Pole> {
  require position < poles.size
  claim result.size == poles.size and result[position].tie == event.at

  // Nothing else changes, and the only tie that another pole can lose is this event's.
  claim every index, pole in poles {
    result[index] == Pole { ..pole, tie: result[index].tie }
      and (index == position
        or result[index].tie == pole.tie
        or (result[index].tie is none and pole.tie is some(tie) and event.begins_near(tie, trace)))
  }

  moved = tie_of(poles, event, trace)
  var changed: List<Pole> =
    poles.map(pole => if pole.tie == moved { Pole { ..pole, tie: none } } else { pole })
  changed[position].tie = event.at
  changed
}
