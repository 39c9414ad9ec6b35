// The chosen event, spot or stretch at close range, with the lines that its loss was read from.
import icons { Icon }
import locale
import ../drawing/frame { Frame, Range }
import ../focus
import ../job
import ../rules/fit { Line, Measurement }
import ../rules/stretch { Stretch }
import ../rules/units { Distance }
import ../rules/wording
import ./plot
import ./tie_form { TieForm }

pub view CloseUp() {
  <section class="panel close-up" aria-label="Close-up">
    <header>
      <h2>
        if focus.event is some(it) {
          <span class="event-number" data-hue={plot.hue(it)}>"{it.number}"</span>
          <span>"{wording.title(it, job.verdict)} at {wording.distance(it.at)}"</span>
        } else if focus.spot is some(index) {
          <span>"Your mark at {wording.distance(job.trace.distance_at(index))}"</span>
        } else if focus.stretch is some(it) {
          <span>"Your stretch from {wording.distance(it.from)} to {wording.distance(it.to)}"</span>
        }
      </h2>
      <div>
        <Stepper is_forward={false} label="Previous event"/>
        <Stepper is_forward={true} label="Next event"/>
      </div>
    </header>
    if focus.event is some(it) {
      <Picture
        span={Range { from: units.to_float(it.at), to: units.to_float(it.clear_at) }}
        measured={it.measurement()}
      />
      <p class="explanation">{wording.explanation(it, job.verdict)}</p>
      if it.measurement() is some(measured) { <Figures measured={measured}/> }
      if it.is_too_lossy() {
        <p class="warning allowance">
          "That's over the {wording.loss(it.allowance())} that TIA-568 allows."
        </p>
      }
      if it.can_be_tied() and not job.route.poles.is_empty() { <TieForm of={it}/> }
    } else if focus.spot is some(index) {
      <Spot index={index}/>
    } else if focus.stretch is some(it) {
      <StretchResult of={it}/>
    }
    <MeasureAt/>
    <MeasureStretch/>
  </section>
}

// The keyboard's way to do what a click on the trace does.
view MeasureAt() {
  var fiber = ""

  <form
    class="measure-at"
    on.submit={if distance_in(@fiber) is some(meters) { focus.choose_distance(meters) }}
  >
    <DistanceField label="Measure at" text={edit @fiber}/>
    <button disabled={distance_in(@fiber) is none}>"Measure"</button>
  </form>
}

view MeasureStretch() {
  var from = ""
  var to = ""
  live ends = (distance_in(@from), distance_in(@to))

  <form
    class="measure-stretch"
    on.submit={if @ends is (some(one), some(other)) { focus.choose_stretch(one, other) }}
  >
    <DistanceField label="From" text={edit @from}/>
    <DistanceField label="To" text={edit @to}/>
    <button disabled={@ends is not (some(_), some(_))}>"Measure the stretch"</button>
  </form>
}

// It's tied to text, since a field for a number with three decimals refuses "1,000".
view DistanceField(label: Str, edit text: Text) {
  live is_wrong = not @text.is_blank() and distance_in(@text) is none

  <label>
    "{label} (m of fiber)"
    <input inputmode="decimal" aria-invalid={@is_wrong} value={edit @text}/>
  </label>
}

fn distance_in(text: Str) -> Distance? { units.read_distance(text, locale.decimal_mark()) }

view StretchResult(of: Stretch) {
  if of.line() is some(line) { <StretchPicture line={line}/> }
  <p class="explanation">{wording.stretch_result(of, job.trace, job.verdict)}</p>
  if of.line() is not none and not job.route.poles.is_empty() {
    <p class="explanation">{wording.stretch_places(job.route, of)}</p>
  }
}

view Spot(index: Int) {
  live to = focus.measurement?.after.span.from else index
  live place = wording.place(job.route, job.route.place_of(job.trace.distance_at(index)))

  <Picture
    span={Range { from: job.trace.meters_at(index), to: job.trace.meters_at(@to) }}
    measured={focus.measurement}
  />
  if focus.measurement is some(measured) {
    <p class="explanation">
      "This is {@place}. No event was found here, but a very good splice may still show."
    </p>
    <Figures measured={measured}/>
  } else if index >= job.survey.lit_size() {
    <p class="explanation">
      "This is {@place}. There's only noise here, so there's nothing to measure."
    </p>
  } else {
    <p class="explanation">
      "This is {@place}. It's too near an event or an end for a line on each side."
    </p>
  }
}

view Stepper(is_forward: Bool, label: Str) {
  <button
    class="ghost icon small"
    aria-label={label}
    disabled={focus.neighbor(is_forward) is none}
    on.click={focus.step(is_forward)}
  >
    <Icon name={if is_forward { icons.chevron_right } else { icons.chevron_left }}/>
  </button>
}

fn frame_of(meters: Range, levels: Range) -> Frame {
  Frame {
    meters,
    levels,
    across: Range { from: 46.0, to: 392.0 },
    up: Range { from: 178.0, to: 22.0 },
  }
}

fn widened(span: Range, side: F64) -> Range {
  Range { from: max(job.trace.start, span.from - side), to: min(job.trace.end(), span.to + side) }
}

fn frame_around(span: Range, measured: Measurement?) -> Frame {
  meters = widened(span, max(2.5 * span.size(), 30.0 * job.trace.spacing))
  levels = measured.map(it => levels_around(it))
    else frame.levels_within(job.trace, meters, job.survey.lit_size())
  frame_of(meters, levels)
}

// Only the line and its own samples set the levels, so a spike or a fall beside it can't flatten
// it.
fn frame_along(line: Line) -> Frame {
  ends = frame.meters_of(job.trace, line.span)
  levels = job.trace.levels[line.span.from..line.span.to]
  half_fall = line.fall().abs() / 2.0
  low = min(levels.min() else line.level, line.level - half_fall)
  high = max(levels.max() else line.level, line.level + half_fall)
  room = max(0.15 * (high - low), 0.05)
  frame_of(widened(ends, 0.1 * ends.size()), Range { from: low - room, to: high + room })
}

// A spike can be a hundred times as tall as its loss, so it's left to run out of the picture.
fn levels_around(measured: Measurement) -> Range {
  at = F64(measured.before.span.to)
  (before, after) = (measured.before.level_at(at), measured.after.level_at(at))
  drift =
    measured.before.slope.abs() * 4.0 * F64(measured.after.span.from - measured.before.span.to)
  room = max(0.6 * (before - after).abs(), max(0.1, 8.0 * units.to_level(measured.margin))) + drift
  Range { from: min(before, after) - room, to: max(before, after) + room }
}

view Picture(span: Range, measured: Measurement?) {
  live within = frame_around(span, measured)

  <svg class="picture" viewBox="0 0 400 200" role="img" aria-label="The trace at close range">
    <plot.Grid within={@within}/>
    <plot.Clipped within={@within}>
      for it in job.survey.events { <plot.Blind within={@within} of={it}/> }
      if measured is some(lines) { <plot.Fit within={@within} measured={lines}/> }
      <plot.Curve within={@within}/>
      if measured is some(lines) { <Gap within={@within} measured={lines}/> }
    </plot.Clipped>
    if span.size() > 0.0 {
      <text class="caption" x={@within.x(span.value_at(0.5))} y="15">"not fitted"</text>
    }
  </svg>
}

view StretchPicture(line: Line) {
  live within = frame_along(line)

  <svg class="picture" viewBox="0 0 400 200" role="img" aria-label="The stretch and its line">
    <plot.Grid within={@within}/>
    <plot.Clipped within={@within}>
      for it in job.survey.events { <plot.Blind within={@within} of={it}/> }
      <plot.Curve within={@within}/>
      <plot.StretchLine within={@within} line={line}/>
    </plot.Clipped>
  </svg>
}

// The distance between the two lines, which is the loss.
view Gap(within: Frame, measured: Measurement) {
  at = measured.before.span.to
  x = within.x(job.trace.meters_at(at))
  (top, bottom) =
    (within.y(measured.before.level_at(F64(at))), within.y(measured.after.level_at(F64(at))))

  <path class="gap" d="M{x - 4.0} {top}h8m-4 0V{bottom}m-4 0h8"/>
  <text class="gap-size" x={x - 8.0} y={max(top, bottom) + 17.0}>
    {wording.loss(measured.loss)}
  </text>
}

view Figures(measured: Measurement) {
  <dl class="figures">
    <dt>"Loss"</dt>
    <dd><strong>"{wording.figure(measured.loss)} ± {wording.loss(measured.margin)}"</strong></dd>
    <dt>"Line before"</dt>
    <dd>{describe(measured.before)}</dd>
    <dt>"Line after"</dt>
    <dd>{describe(measured.after)}</dd>
  </dl>
}

fn describe(line: Line) -> Text {
  (from, to) = (job.trace.distance_at(line.span.from), job.trace.distance_at(line.span.to - 1))
  per_kilometer = line.attenuation(job.trace.spacing)
  "{wording.distance(from)} to {wording.distance(to)}, falling {wording.loss(per_kilometer)}/km"
}
