// The shape of a line of poles, in a frame whose meters are along the route. The frame's `up`
// runs from the ground to the tops of the poles.
import ../rules/route { Pole, Route }
import ../rules/units
import ./frame { Frame, Range }

// A pole isn't drawn as tied if its tie doesn't fit.
pub data Drawn { pole: Pole, x: F64, is_tied: Bool }

pub data PoleLine { poles: List<Drawn>, ground: F64, top: F64 }

// This takes in one more pole on each side, so that the wire runs out of the picture.
pub fn PoleLine.new(route: Route, within: Frame) -> PoleLine {
  all = route.poles[..]
  first = max(0, all.partition_point(pole => units.to_float(pole.at) < within.meters.from) - 1)
  last = min(all.size, all.partition_point(pole => units.to_float(pole.at) <= within.meters.to) + 1)
  tied = Set.of(route.ties.used.map(tie => Int(tie.pole)))
  var poles = List<Drawn>()
  for index in first..last {
    pole = all[index]
    poles.push(Drawn { pole, x: within.x(units.to_float(pole.at)), is_tied: tied.has(index) })
  }

  PoleLine { poles, ground: within.up.from, top: within.up.to }
}

pub fn PoleLine.height(self) -> F64 { @ground - @top }

// The wire hangs from the crossarms, a little below the tops.
pub fn PoleLine.arm(self) -> F64 { (@top + 0.12 * @height()).round_to(1) }

fn PoleLine.sag(self, span: F64) -> F64 { min(0.2 * span, 0.22 * @height()) }

pub fn PoleLine.timber_path(self) -> Text {
  reach = (0.11 * @height()).round_to(1)
  @poles.map(it => "M{it.x} {@ground}V{@top}M{it.x - reach} {@arm()}h{2.0 * reach}").join("")
}

pub fn PoleLine.wire_path(self) -> Text {
  var path = "M{(@poles.first() else return "").x} {@arm()}"
  for i in 1..@poles.size {
    span = @poles[i].x - @poles[i - 1].x
    path.add("Q{@poles[i].x - span / 2.0} {@arm() + 2.0 * @sag(span)} {@poles[i].x} {@arm()}")
  }

  path
}

// Returns the height of the wire, wherever it has sagged to at `x`.
pub fn PoleLine.wire_at(self, x: F64) -> F64 {
  next = @poles.find_where(it => it.x > x) else return @arm()
  span = Range { from: (@poles.get(next - 1) else return @arm()).x, to: @poles[next].x }
  share = span.share_at(x)
  (@arm() + 4.0 * @sag(span.size()) * share * (1.0 - share)).round_to(1)
}

// Picks the poles whose names fit, and gives those with coils the first chance.
pub fn PoleLine.labeled(self, across: Range) -> List<Drawn> {
  var picked = List<Drawn>()
  for it in @poles.sorted_by(drawn => drawn.pole.coil == 0) {
    is_free = picked.all(other => (other.x - it.x).abs() >= half_width(it) + half_width(other))
    if is_free and across.from <= it.x and it.x + half_width(it) <= across.to + 14.0 {
      picked.push(it)
    }
  }

  picked.sorted_by(it => it.x)
}

fn half_width(it: Drawn) -> F64 { 3.2 * F64(it.pole.name.char_count()) + 9.0 }

// A coil is at one point of the route, and takes up a range of the fiber.
pub data Coil { along: F64, fiber: Range }

pub fn coils_of(route: Route) -> List<Coil> {
  var coils = List<Coil>(), spare: units.Meters = 0
  for pole in route.poles {
    if pole.coil == 0 { continue }
    from = route.fiber_for(pole.at + spare)
    spare += pole.coil
    coils.push(Coil {
      along: units.to_float(pole.at),
      fiber: Range { from, to: route.fiber_for(pole.at + spare) },
    })
  }

  coils
}
