// The route under the trace, at the same scale. Each coil funnels a length of fiber into one pole,
// so the poles fall farther and farther behind the distances above them.
import ../drawing/frame { Frame, Range }
import ../drawing/pole_line { Coil }
import ../focus
import ../job
import ../rules/units
import ./plot
import ./poles { FaultMark, Poles }

pub const strip_height = 104.0

live coils = pole_line.coils_of(job.route)

fn along(fiber: F64) -> F64 {
  units.to_float(job.route.place_of(units.length(fiber)).along)
}

// `above` is the frame of the trace, and `top` is where the strip starts.
pub view RouteStrip(above: Frame, top: F64) {
  live left = along(above.meters.from)

  // With a negative slack, the route in view can be longer than its fiber, and has to be shrunk to
  // fit. The 0.1 m is what rounding can add with any slack.
  live right = max(@left + above.meters.size(), along(above.meters.to) - 0.1)
  live below = Frame {
    ..above,
    meters: Range { from: @left, to: @right },
    up: Range { from: top + 82.0, to: top + 48.0 },
  }

  live whole = Frame {
    ..above,
    across: Range { from: above.across.from - 20.0, to: above.across.to + 10.0 },
    up: Range { from: top + strip_height, to: top },
  }

  <text x="5" y={top + 7.0}>"fiber"</text>
  <text x="5" y={top + 77.0}>"route"</text>
  <plot.Clipped within={@whole}>
    <path class="fiber" d="M{above.across.from} {top + 3.0}H{above.across.to}"/>
    for i, coil in @coils key i {
      if coil.fiber.to >= above.meters.from and @below.meters.has(coil.along) {
        <Funnel coil={coil} above={above} below={@below} top={top}/>
      }
    }
    for it in job.survey.events {
      meters = units.to_float(it.at)
      if it.kind() is :ghost or not above.meters.has(meters) { continue }
      <path
        class="leader"
        class.chosen={focus.event?.number == it.number}
        data-hue={plot.hue(it)}
        d="M{above.x(meters)} {top}{bend(above.x(meters), @below.x(along(meters)), top + 6.0, @below.up.to)}"
      />
    }
    <path class="ground" d="M{@whole.across.from} {@below.up.from}H{@whole.across.to}"/>
    <Poles within={@below}/>
    <FaultMark within={@below}/>
  </plot.Clipped>
}

// A path that leaves one point straight down or up, and arrives at the other in the same way.
fn bend(from_x: F64, to_x: F64, from_y: F64, to_y: F64) -> Text {
  middle = (from_y + to_y) / 2.0
  "V{from_y}C{from_x} {middle} {to_x} {middle} {to_x} {to_y}"
}

view Funnel(coil: Coil, above: Frame, below: Frame, top: F64) {
  (left, right, pole) = (above.x(coil.fiber.from), above.x(coil.fiber.to), below.x(coil.along))
  (mouth, tip) = (top + 6.0, below.up.to)

  <path
    class="funnel"
    d="M{left} {mouth}{bend(left, pole, mouth, tip)}{bend(pole, right, tip, mouth)}Z"
  />
  <path class="coiled" d="M{left} {top + 3.0}H{right}"/>
}
