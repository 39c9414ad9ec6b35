// The numbered flags above the trace, one for each event in view.
import ../drawing/frame { Frame }
import ../focus
import ../job
import ../rules/events { Event }
import ../rules/units
import ../rules/wording
import ./plot

const flag_y = 20.0
const flag_gap = 23.0

// A flag only gets its words if it has this many pixels to itself.
fn room_for(words: Str) -> F64 { max(72.0, 24.0 + 6.0 * F64(words.char_count())) }

pub view Flags(within: Frame) {
  live shown = job.survey.events.filter(it => within.meters.has(units.to_float(it.at)))
  live places = frame.spread(
    @shown.map(it => within.x(units.to_float(it.at))),
    min(flag_gap, within.across.size() / F64(max(1, @shown.size))),
    within.across.to - 4.0,
  )

  if focus.event is some(it) and it.kind() is :ghost { <EchoArc within={within} ghost={it}/> }
  for i, it in @shown {
    x = @places.get(i) else continue
    has_room = (@places.get(i + 1) else within.across.to + 10.0) - x >= room_for(words_for(it))
    <g
      class="flag"
      class.chosen={focus.event?.number == it.number}
      data-hue={plot.hue(it)}
      on.pointerdown={
        event.stop_propagation()
        focus.choose(it)
      }
    >
      <path d="M{x} {flag_y}v10L{within.x(units.to_float(it.at))} {within.up.to}V{within.up.from}"/>
      <circle cx={x} cy={flag_y} r="10"/>
      <text class="digits" x={x} y={flag_y + 4.0}>"{it.number}"</text>
      if has_room {
        <text class="words" x={x + 15.0} y={flag_y + 4.0}>{words_for(it)}</text>
      }
    </g>
  }
}

fn words_for(it: Event) -> Text {
  if wording.role(it, job.verdict) is some(role) { return role.lower_ascii() }
  match it.kind() {
    :end => "end"
    :launch | :ghost | :stray | :dip => it.kind().name
    else => it.measurement().map(measured => wording.loss(measured.loss)) else ""
  }
}

// Joins a ghost to the reflection that it's an echo of.
view EchoArc(within: Frame, ghost: Event) {
  echo = ghost.echo else return
  (from, to) = (within.x(units.to_float(echo.first)), within.x(units.to_float(ghost.at)))
  y = within.up.to + 46.0

  <plot.Clipped within={within}>
    <path class="echo" d="M{from} {y}Q{(from + to) / 2.0} {y - 76.0} {to} {y}m-9 -1l9 1l-4 -8"/>
  </plot.Clipped>
}
