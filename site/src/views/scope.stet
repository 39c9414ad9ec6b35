// The instrument's screen.
import extra/gestures { Motion }
import extra/zoomable/buttons
import ../drawing/frame { Frame, Range }
import ../focus
import ../job
import ../rules/units
import ../rules/wording
import ./flags { Flags }
import ./plot
import ./pulses { Pulses }
import ./route_strip { RouteStrip }

const plot_top = 44.0
const gutter = 40.0

// The picture scales to fit, so this only has to be near its real width.
var width = width_for_window()

fn width_for_window() -> F64 { (F64(Window.size().0) - 56.0).clamp(320.0, 1280.0) }

task follow_window {
  loop {
    await Window.wait_for(["resize"])
    @width = width_for_window()
  }
}

live plot_bottom = if @width < 600.0 { 250.0 } else { 300.0 }
live strip_top = @plot_bottom + 24.0
live has_route = not job.route.poles.is_empty()
live height = @strip_top + (if @has_route { route_strip.strip_height } else { 0.0 })

live within = Frame {
  meters: focus.shown,
  levels: frame.levels_within(job.trace, focus.shown, job.survey.lit_size()),
  across: Range { from: gutter, to: @width - 10.0 },
  up: Range { from: @plot_bottom, to: plot_top },
}

// A click this many pixels from an event chooses it.
const snap_pixels = 10.0

var pointers = gestures.Pointers.new()
var hovered_x: F64? = none

live hovered = if @hovered_x is some(x) and @within.across.has(x) {
  some(job.trace.index_at(@within.meters_at(x)))
} else {
  none
}

// Pointer events are in screen pixels, which the picture's may differ from.
fn picture_x(x: F64, event: PointerEvent) -> F64 { x * @width / max(1.0, event.width) }

fn follow(motion: Motion, event: PointerEvent) {
  share = @within.across.share_at(picture_x(motion.x - motion.dx, event))
  focus.move(motion.scale, share, -picture_x(motion.dx, event) / @within.across.size())
}

fn point(event: PointerEvent) {
  @hovered_x = picture_x(event.x, event)
  if @pointers.move(event) is some(motion) { follow(motion, event) }
}

fn lift(event: PointerEvent) {
  if not @pointers.lift(event) { return }
  x = picture_x(event.x, event).clamp(@within.across.from, @within.across.to)
  focus.choose_near(@within.meters_at(x), snap_pixels * focus.shown.size() / @within.across.size())
}

// A wheel that's only turned up or down is left to scroll the page.
fn turn_wheel(event: PointerEvent) {
  motion = gestures.wheel(event)
  if motion.scale == 1.0 and motion.dx.abs() <= motion.dy.abs() { return }
  event.prevent_default()
  follow(motion, event)
}

fn press(event: KeyEvent) {
  if event.ctrl or event.meta or event.alt { return }
  match event.key {
    "ArrowLeft" => focus.step(false)
    "ArrowRight" => focus.step(true)
    "+" | "=" => focus.magnify(2.0)
    "-" => focus.magnify(0.5)
    "0" => focus.magnify(0.0)
    else => return
  }

  event.prevent_default()
}

pub view Scope() {
  <section class="scope dark" aria-label="Trace">
    <header>
      <Pulses/>
      <Readout/>
      <div class="zoom">
        <buttons.Buttons
          can_zoom_in={focus.can_zoom_in}
          can_zoom_out={focus.can_zoom_out}
          on.zoom={focus.magnify(value)}
        />
      </div>
    </header>
    <svg
      class="chart"
      viewBox="0 0 {@width} {@height}"
      role="application"
      tabindex="0"
      aria-label="The trace. The left and right arrows choose an event, and plus and minus zoom."
      on.pointerdown={if event.button == 0 { @pointers.press(event) }}
      on.pointermove={point(event)}
      on.pointerup={lift(event)}
      on.pointercancel={@pointers.cancel(event)}
      on.pointerleave={@hovered_x = none}
      on.wheel={turn_wheel(event)}
      on.keydown={press(event)}
    >
      <plot.Grid within={@within}/>
      <plot.Clipped within={@within}><Picture/></plot.Clipped>
      <Flags within={@within}/>
      if @has_route { <RouteStrip above={@within} top={@strip_top}/> }
    </svg>
  </section>
}

view Picture() {
  for it in job.survey.events { <plot.Blind within={@within} of={it}/> }
  if focus.measurement is some(measured) { <plot.Fit within={@within} measured={measured}/> }
  <plot.Curve within={@within}/>
  if focus.stretch?.line() is some(line) { <plot.StretchLine within={@within} line={line}/> }
  if focus.spot is some(index) {
    <path class="spot" d="M{@within.x(job.trace.meters_at(index))} {plot_top}V{@plot_bottom}"/>
  }
  if @hovered is some(index) {
    (x, y) = (@within.x(job.trace.meters_at(index)), @within.y(job.trace.levels[index]))
    <circle class="hovered" cx={x} cy={y} r="3.5"/>
  }
}

view Readout() {
  <p class="readout">
    if (@hovered else focus.spot) is some(index) {
      fiber = job.trace.distance_at(index)
      <strong>{wording.distance(fiber)}</strong>
      ", {wording.loss(units.decibels(job.trace.levels[index]))}"
      if @has_route { ", {wording.place(job.route, job.route.place_of(fiber))}" }
    } else {
      <span class="hint narrow-only">"Tap to measure, and pinch to zoom."</span>
      <span class="hint wide-only">
        "Click anywhere to measure. Ctrl-scroll to zoom, and drag to pan."
      </span>
    }
  </p>
}
