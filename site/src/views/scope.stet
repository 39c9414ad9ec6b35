// The instrument's screen.
import ../drawing/frame { Frame, Range }
import ../focus
import ../job
import ../rules/samples
import ./flags { Flags }
import ./plot
import ./route_strip { RouteStrip }

const plot_top = 44.0
const gutter = 40.0

// The picture scales to fit, so this only has to be near its real width.
var width = width_for_window()

fn width_for_window() -> F64 { (F64(Window.size().0) - 56.0).clamp(320.0, 1280.0) }

task follow_window {
  loop {
    await Window.wait_for(["resize"])
    @width = width_for_window()
  }
}

live plot_bottom = if @width < 600.0 { 250.0 } else { 300.0 }
live strip_top = @plot_bottom + 24.0
live has_route = not job.route.poles.is_empty()
live height = @strip_top + (if @has_route { route_strip.strip_height } else { 0.0 })
live shown = Range { from: job.trace.start, to: job.trace.end() }

live within = Frame {
  meters: @shown,
  levels: frame.levels_within(job.trace, @shown, job.survey.lit_size()),
  across: Range { from: gutter, to: @width - 10.0 },
  up: Range { from: @plot_bottom, to: plot_top },
}

pub view Scope() {
  <section class="scope dark" aria-label="Trace">
    <header><Pulses/></header>
    <svg class="chart" viewBox="0 0 {@width} {@height}" role="img" aria-label="The trace">
      <plot.Grid within={@within}/>
      <plot.Clipped within={@within}>
        for event in job.survey.events { <plot.Blind within={@within} of={event}/> }
        if focus.event?.measurement() is some(measured) {
          <plot.Fit within={@within} measured={measured}/>
        }
        <plot.Curve within={@within}/>
      </plot.Clipped>
      <Flags within={@within}/>
      if @has_route { <RouteStrip above={@within} top={@strip_top}/> }
    </svg>
  </section>
}

view Pulses() {
  <div class="pulses">
    <span class="muted">"Pulse"</span>
    <div class="segmented" role="group" aria-label="Pulse width">
      for pulse in samples.pulses {
        <button
          class="small"
          aria-pressed={pulse == job.trace.pulse}
          on.click={job.set_pulse(pulse)}
        >
          "{pulse} ns"
        </button>
      }
    </div>
  </div>
}
