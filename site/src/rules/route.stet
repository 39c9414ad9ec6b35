// The poles that carry a cable, and how a distance along the fiber becomes a place among them.
//
// There are three distances. Fiber is what the light travels. Cable is a little shorter, since the
// fiber winds inside it and it sags between poles. Route is what a person walks, which leaves out
// the spare cable that's coiled on the poles.
import json { Json }
import ./ties { Cable, Point, Slack, Tie, Ties, cables_keep_their_order }
import ./units { Length, Meters }

// `at` is the route distance from the instrument, and `coil` is the spare cable kept on the pole.
// `tie` is the fiber distance of its closure, if that's known.
pub data Pole { name: Text, at: Length, coil: Length = 0, note: Text = "", tie: Length? = none }
pub Pole is Json

// `slack` applies past the last tie in use.
pub type Route { pub readonly poles: List<Pole>, pub readonly ties: Ties, pub slack: Slack }
  claim every later in 0..@poles.size {
    every earlier in 0..later { @poles[earlier].at <= @poles[later].at }
  }
  claim are_ties_of(@ties, @poles, @poles.size)

// How much cable there is before this pole's closure.
spec fn closure_at(poles: [Pole], index: Int) -> Meters {
  pole = poles[index]
  is_at_end = pole.at == 0 or index == poles.size - 1
  pole.at
    + coiled(poles[..index])
    + (if is_at_end { pole.coil } else { Meters.units(pole.coil.units / 2) })
}

spec fn is_on_its_pole(tie: Tie, poles: [Pole], count: Int) -> Bool {
  tie.pole < count <= poles.size
    and poles[tie.pole].tie == tie.at.fiber
    and tie.at.cable == closure_at(poles, tie.pole)
}

// Whether these are the ties of the first `count` poles, with none made up and none left out.
spec fn are_ties_of(found: Ties, poles: [Pole], count: Int) -> Bool {
  (every tie in found.used { is_on_its_pole(tie, poles, count) })
    and (every tie in found.misfits { is_on_its_pole(tie, poles, count) })
    and every index in 0..count {
      poles[index].tie is none
        or (any tie in found.used { tie.pole == index })
        or any tie in found.misfits { tie.pole == index }
    }
}

pub fn Route.new(take poles: List<Pole> = [], slack: Slack = 0) -> Route {
  claim is_permutation(result.poles, old poles) and result.slack == slack

  poles.sort_by(pole => pole.at)
  Route { ties: ties_on(poles), poles, slack }
}

fn ties_on(poles: [Pole]) -> Ties {
  claim are_ties_of(result, poles, poles.size)

  var found = Ties(), spare: Meters = 0
  for index, pole in poles {
    invariant spare == coiled(poles[..index]) and are_ties_of(found, poles, index)

    if pole.tie is some(fiber) {
      // A launch lead ends in its connector, and the cable in its terminal.
      is_at_end = pole.at == 0 or index == poles.size - 1
      depth = if is_at_end { pole.coil } else { pole.coil.div(2, :down) }
      found.add(index, Point { cable: pole.at + spare + depth, fiber })
    }

    spare += pole.coil
  }

  found
}

// `passed` counts the poles that are behind the place, coils and all. If the place is inside the
// next pole's coil, `into_coil` says how much of that coil comes before it.
pub data Place { along: Meters, passed: Size, into_coil: Meters? = none }

spec fn coiled(poles: [Pole]) -> Meters { poles.sum(pole => pole.coil) }

// The distance to walk from the instrument to the last pole.
pub fn Route.length(self) -> Meters { @poles.last()?.at else 0 }

pub fn Route.spare_cable(self) -> Meters { @poles.sum(pole => pole.coil) }

pub fn Route.cable_length(self) -> Meters {
  // It's the way to the farthest pole, and every coil once.
  claim every pole in @poles { pole.at + coiled(@poles) <= result }
  claim if @poles.is_empty() {
    result == 0
  } else {
    any pole in @poles { pole.at + coiled(@poles) == result }
  }

  @length() + @spare_cable()
}

pub fn Route.cable_for(self, fiber: Length) -> Cable {
  // With no tie in use, only the slack comes off, and the answer is the nearest tenth of a meter.
  claim if @ties.used.is_empty() {
    2 * (result.units * (10_000 + @slack.units) - fiber.units * 10_000).abs()
        <= 10_000 + @slack.units
      and result <= fiber
  }

  @ties.cable_for(fiber, @slack)
}

pub fn Route.fiber_for(self, cable: Meters) -> F64 { @ties.fiber_for(cable, @slack) }

pub fn Route.place_of_cable(self, cable: Cable) -> Place {
  // Every meter of cable is either walked or coiled, and never both.
  claim result.passed <= @poles.size
  claim cable == result.along + coiled(@poles[..result.passed]) + (result.into_coil else 0)

  // The place really is between the poles that it names.
  claim every index, pole in @poles {
    if index < result.passed { pole.at <= result.along } else { result.along <= pole.at }
  }

  // All of a coil is at its pole.
  claim if result.into_coil is some(depth) {
    result.passed < @poles.size
      and result.along == @poles[result.passed].at
      and 0 <= depth < @poles[result.passed].coil
  }

  // No pole is passed until all of its coil has been, and none is passed over.
  claim if result.into_coil is none and result.passed < @poles.size {
    result.along < @poles[result.passed].at
  }

  // Nobody is sent behind the instrument, or farther than the cable could reach.
  claim 0 <= result.along <= cable

  var spare: Meters = 0
  for index, pole in @poles {
    depth = cable - spare - pole.at
    if depth < 0 { return Place { along: cable - spare, passed: index } }
    if depth < pole.coil {
      return Place { along: pole.at, passed: index, into_coil: depth }
    }

    spare += pole.coil
  }

  Place { along: cable - spare, passed: @poles.size }
}

pub fn Route.place_of(self, fiber: Length) -> Place {
  // The slack comes off first, and then the coils.
  claim @cable_for(fiber)
    == result.along + coiled(@poles[..result.passed]) + (result.into_coil else 0)

  @place_of_cable(@cable_for(fiber))
}

// More cable never leads back along the route, and never leads on by more than its own length.
pub proof fn places_keep_their_order(route: Route, near: Cable, far: Cable) {
  require near <= far
  claim 0 <= route.place_of_cable(far).along - route.place_of_cable(near).along <= far - near
}

pub proof fn fibers_keep_their_order(route: Route, near: Length, far: Length) {
  require near <= far
  claim route.cable_for(near) <= route.cable_for(far)
  claim route.place_of(near).along <= route.place_of(far).along

  // Taking off the slack keeps the order,
  cables_keep_their_order(route.ties, route.slack, near, far)

  // and so does taking off the coils.
  places_keep_their_order(route, route.cable_for(near), route.cable_for(far))
}

// A tie in use is placed at its pole, and nothing on one side of it is placed on the other.
pub proof fn ties_are_exact(route: Route, index: Size, fiber: Length) {
  require index < route.ties.used.size

  spec tie = route.ties.used[index]
  spec pole = route.poles[tie.pole]
  claim route.place_of(tie.at.fiber).along == pole.at

  // That holds along the route, and inside the pole's coil too.
  claim if fiber <= tie.at.fiber {
    route.place_of(fiber).along <= pole.at
      and route.cable_for(fiber) <= closure_at(route.poles, tie.pole)
  }

  claim if fiber >= tie.at.fiber {
    route.place_of(fiber).along >= pole.at
      and route.cable_for(fiber) >= closure_at(route.poles, tie.pole)
  }

  // Everything else keeps its order with the tie.
  if fiber <= tie.at.fiber {
    fibers_keep_their_order(route, fiber, tie.at.fiber)
  } else {
    fibers_keep_their_order(route, tie.at.fiber, fiber)
  }
}
