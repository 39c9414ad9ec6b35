// The parts that the main trace and the close-up are both drawn from.
import ../drawing/frame { Frame }
import ../job
import ../rules/events { Event }
import ../rules/fit { Line, Measurement }
import ../rules/units
import ../rules/wording

pub view Grid(within: Frame) {
  (across, up) = (within.across, within.up)

  <g class="grid">
    for i, meters in frame.ticks(within.meters, across.size() / 66.0) key i {
      x = within.x(meters)
      <line x1={x} x2={x} y1={up.to} y2={up.from}/>
      if x < across.to - 12.0 {
        <text class="distance" x={x} y={up.from + 15.0}>
          {wording.distance(units.length(meters))}
        </text>
      }
    }
    for i, level in frame.ticks(within.levels, -up.size() / 36.0) key i {
      y = within.y(level)
      <line x1={across.from} x2={across.to} y1={y} y2={y}/>
      <text class="level" x={across.from - 7.0} y={y + 4.0}>
        {"{level + 0.0}".replace("-", "−")}
      </text>
    }
    <text class="level" x={across.from - 14.0} y={up.to - 8.0}>"dB"</text>
  </g>
}

// Shows only the part of its children that's inside the frame.
pub view Clipped(within: Frame, children: view()) {
  (left, top) = (within.across.from, within.up.to)
  (width, height) = (within.across.size(), -within.up.size())

  <svg x={left} y={top} width={width} height={height} viewBox="{left} {top} {width} {height}">
    children()
  </svg>
}

pub view Curve(within: Frame) {
  lit = job.survey.lit_size()

  <path class="noise" d={within.path_of(job.trace, lit, job.trace.levels.size)}/>
  <path class="curve" d={within.path_of(job.trace, 0, lit + 1)}/>
}

// Each line is solid over the samples that it was fitted to. The later one is carried back,
// dashed, to where the loss is read off.
pub view Fit(within: Frame, measured: Measurement) {
  (before, after) = (measured.before, measured.after)

  <g class="fit">
    <Segment within={within} line={before} from={before.span.from} to={before.span.to}/>
    <Segment within={within} line={after} from={after.span.from} to={after.span.to}/>
    <g class="carried">
      <Segment within={within} line={after} from={before.span.to} to={after.span.from}/>
    </g>
  </g>
}

// A stretch's line, from its first sample to its last. It goes over the curve, since the noise of a
// long stretch would hide it.
pub view StretchLine(within: Frame, line: Line) {
  <g class="stretch">
    <Segment within={within} line={line} from={line.span.from} to={line.span.to - 1}/>
  </g>
}

view Segment(within: Frame, line: Line, from: Int, to: Int) {
  <line
    x1={within.x(job.trace.meters_at(from))}
    y1={within.y(line.level_at(F64(from)))}
    x2={within.x(job.trace.meters_at(to))}
    y2={within.y(line.level_at(F64(to)))}
  />
}

pub fn hue(of: Event) -> Literal {
  if of.kind() is :ghost { return "ghost" }
  if of.kind() is :end and job.verdict is :broken(_) | :no_light { return "fault" }
  if of.kind() is :end and job.verdict is :heavy_loss(_, _) { return "lossy" }
  if of.is_too_lossy() { "lossy" } else { "plain" }
}

// Shades the stretch of an event through which no line is fitted.
pub view Blind(within: Frame, of: Event) {
  left = within.x(units.to_float(of.at))
  width = (within.x(units.to_float(of.clear_at)) - left).round_to(1)

  <rect class="blind" x={left} y={within.up.to} width={max(width, 1.0)} height={-within.up.size()}/>
}
