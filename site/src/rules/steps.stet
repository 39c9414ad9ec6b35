// Finds the places where the trace steps down, or up, with no reflection.
import ./falls
import ./fiber_signs { has_fiber_slope, is_length_of_fiber }
import ./marks { Mark, Span }
import ./sections
import ./signal { Signal }
import ./thresholds { least_break }

// A step has to be this many standard errors to count.
const certainty = 5.0

// `score` is the step's size, weighted by how many samples show it.
data Candidate { at: Int, drop: F64, score: F64 }

// Takes the clearest step in the stretch, and then looks again on each side of it.
pub fn find(signal: Signal, stretch: Span) -> List<Mark> {
  var found = List<Mark>(), waiting: List<Span> = [stretch]
  if unfinished_step(signal, stretch) is some(mark) {
    found.push(mark)
    waiting = [Span { from: stretch.from, to: mark.span.from }]
  }

  while waiting.pop() is some(part) {
    best = clearest_step(signal, part) else continue
    span = with_long_ramp(signal, part, span_of(signal, part, best))
    found.push(Mark { span, shape: :step })
    waiting.push(Span { from: part.from, to: span.from })
    waiting.push(Span { from: span.to, to: part.to })
  }

  found
}

fn clearest_step(signal: Signal, part: Span) -> Candidate? {
  window = 80 + 4 * signal.pulse
  ramp = signal.pulse + signal.pulse / 4 + 1
  fiber = signal.pieces_in(part.from, part.to).filter(it => is_length_of_fiber(it, signal))
  var best: Candidate? = none, ahead = 0
  for at in part.from + signal.shortest_run()..=part.to - ramp - signal.shortest_run() {
    (middle, resumed) = (at + ramp / 2, at + ramp)

    // The windows keep to the pieces around the nearest cut, so that they take in no other step.
    while fiber.get(ahead) is some(piece) and piece.middle() <= middle { ahead += 1 }
    from = max(max(part.from, at - window), fiber.get(ahead - 1)?.from else 0)
    to = min(min(part.to, resumed + window), fiber.get(ahead)?.to else part.to)
    drop = signal.leveled_mean(from, at) - signal.leveled_mean(resumed, to)
    if drop.abs() < signal.least_change { continue }

    // The noise is left out of the score, since its estimate jumps from place to place.
    score = drop.abs() / (1.0 / F64(at - from) + 1.0 / F64(to - resumed)).sqrt()
    error = signal.error_at(at, at - from).hypot(signal.error_at(at, to - resumed))
    if score <= (best?.score else 0.0) or drop.abs() < certainty * error { continue }

    // Fiber that's steeper than the rest also seems to drop, but not once its own slope is used.
    own_drop = carried_to(signal, from, at, middle) - carried_to(signal, resumed, to, middle)
    if own_drop * drop.sign() > max(0.75 * signal.least_change, drop.abs() / 3.0) {
      best = Candidate { at, drop, score }
    }
  }

  best
}

// Returns the height at `target` of a line through the leveled means of these samples' two halves.
fn carried_to(signal: Signal, from: Int, to: Int, target: Int) -> F64 {
  middle = (from + to) / 2
  rise = signal.leveled_mean(middle, to) - signal.leveled_mean(from, middle)
  slope = rise / (F64(to - from) / 2.0)
  signal.leveled_mean(from, to) + slope * (F64(target) - F64(from + to - 1) / 2.0)
}

// A step is a ramp as long as the pulse, and then a tail that's longer for a deeper step.
fn span_of(signal: Signal, part: Span, step: Candidate) -> Span {
  pulse = signal.pulse
  nearby = List.filled_by(2 * pulse + 1, i => step.at + i - pulse / 2)
  middles = nearby.filter(at => part.from < at < part.to)
  middle = middles.max_by(at => fall_across(signal, part, at) * step.drop.sign()) else step.at

  // Decibels stretch the bottom of a deep ramp, which moves its middle on.
  depth = min(step.drop.abs(), 10.0)
  lead = (F64(pulse) * (0.65 + 0.05 * depth)).round().to_int_clamped(0, 2 * pulse)
  tail = (F64(pulse) * (0.5 + 0.15 * depth)).round().to_int_clamped(0, 2 * pulse) + 3
  from = max(part.from, middle - lead)
  to = min(part.to, from + pulse + tail)
  Span { from: if is_sheer_step(signal, middle, step.drop) { middle } else { from }, to }
}

// Wet cable that's too short to be a section is read as a step, whose mark has to cover all of it.
fn with_long_ramp(signal: Signal, part: Span, span: Span) -> Span {
  ramp = signal.pieces_in(span.from, span.to).filter(it => {
    signal.pulse + signal.shortest_run() <= it.size() < sections.fewest_pulses * signal.pulse
      and has_fiber_slope(it, signal)
      and it.is_unlike(signal.slope_at(it.middle()), signal)
  })

  Span {
    from: (ramp.first()?.from else span.from).clamp(part.from, span.from),
    to: (ramp.last()?.to else span.to).clamp(span.to, part.to),
  }
}

// Whether all of a step is made between this sample and the one before, so that it has no ramp.
fn is_sheer_step(signal: Signal, at: Int, drop: F64) -> Bool {
  jump = (signal.levels[at - 1] - signal.levels[at]) * drop.sign()
  jump > max(0.9 * drop.abs(), 2.0 * certainty * signal.error_of_difference(at, 1))
}

fn fall_across(signal: Signal, part: Span, at: Int) -> F64 {
  reach = max(signal.pulse, signal.shortest_run())
  signal.leveled_mean(max(part.from, at - reach), at)
    - signal.leveled_mean(at, min(part.to, at + reach))
}

// Finds a fall that's still under way where the stretch ends, as when a spike cuts it short.
fn unfinished_step(signal: Signal, stretch: Span) -> Mark? {
  run = signal.shortest_run()
  if stretch.size() < 4 * run { return none }
  (shelf, span) = falls.fall_at_end(signal, stretch)
  by_fiber = signal.baseline_at(span.from) - signal.baseline_at(span.to)
  drop = shelf - signal.mean(stretch.to - run, stretch.to) - by_fiber
  if drop < max(signal.least_change, certainty * signal.error_of_difference(span.from, run)) {
    return none
  }

  if span.size() > 2 * signal.pulse + run { none } else { Mark { span, shape: :step } }
}

// Whether the mark is a step that falls as far as a break does.
pub fn is_deep(signal: Signal, mark: Mark) -> Bool {
  mark.shape is :step
    and signal.levels[mark.span.from - 1] - signal.levels[mark.span.to - 1] >= least_break
}
