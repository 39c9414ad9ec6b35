// A line of poles, with the cable lit as far as the light gets.
import ../drawing/frame { Frame, Range }
import ../drawing/pole_line { PoleLine }
import ../job
import ../rules/units
import ./plot

// How far along the route the trace shows the fiber's own light.
live lit_until = match job.verdict {
  :broken(location) | :unclear(location) | :fades(location) | :runs_off(location) =>
    location.place.along
  :heavy_loss(location, _) => location.place.along
  :no_light => 0
  else => job.route.length()
}

pub view Poles(within: Frame) {
  live line = PoleLine(job.route, within)
  live lit_right = within.x(units.to_float(@lit_until)).clamp(within.across.from, within.across.to)
  live radius = 0.1 * @line.height()

  <g class="poles" class.large={@line.height() > 60.0}>
    <path class="timber" d={@line.timber_path()}/>
    <path class="wire" d={@line.wire_path()}/>
    if job.verdict is :heavy_loss(_, _) { <path class="wire faint" d={@line.wire_path()}/> }
    <plot.Clipped
      within={Frame { ..within, across: Range { from: within.across.from - 20.0, to: @lit_right } }}
    >
      <path class="wire lit" d={@line.wire_path()}/>
    </plot.Clipped>
    for i, it in @line.poles.filter(drawn => drawn.pole.coil > 0) key i {
      <circle class="coil" cx={it.x} cy={@line.arm() + 1.7 * @radius} r={@radius}/>
    }
    for i, it in @line.poles.filter(drawn => drawn.is_tied) key i {
      <path
        class="tie-mark"
        transform="translate({it.x} {@line.top + 0.6 * @line.height()})"
        d="M0 -5l4 5l-4 5l-4 -5z"
      >
        <title>"Tied at {it.pole.name}"</title>
      </path>
    }
    for i, it in @line.labeled(within.across) key i {
      <text x={it.x} y={@line.ground + 14.0}>{it.pole.name}</text>
    }
  </g>
}

// Marks a break or a heavy loss on the wire, or on the coil that it's in.
pub view FaultMark(within: Frame) {
  :broken(location) | :heavy_loss(location, _) = job.verdict else return
  is_break = job.verdict is :broken(_)
  line = PoleLine(job.route, within)
  x = within.x(units.to_float(location.place.along))
  y = if location.place.into_coil is none {
    line.wire_at(x)
  } else {
    line.arm() + 0.17 * line.height()
  }

  <g
    class={if is_break { "break-mark" } else { "loss-mark" }}
    transform="translate({x} {y}) scale({if line.height() > 60.0 { 1.4 } else { 1.0 }})"
  >
    <circle r="7"/>
    <path
      d={if is_break { "M-2.6 -2.6l5.2 5.2m0 -5.2l-5.2 5.2" } else { "M0 -3.6v3.8m0 3.2v0.2" }}
    />
  </g>
}
