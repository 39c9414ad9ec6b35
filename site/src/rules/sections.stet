// Divides the fiber into sections by its slope, since wet or strained cable is steeper than the
// rest. Where one section meets the next, there's a knee.
import ./fiber_signs { has_fiber_slope, is_foot_of_tail, is_length_of_fiber }
import ./signal { Piece, Signal }
import ./thresholds { roughest_fiber }

// A slope that no other fiber has shown has to stand out by this many standard errors.
pub const certainty = 7.0

// Anything that's fewer pulses long may be the ramp of a step, as a slow receiver shows it.
pub const fewest_pulses = 3

// The fiber has this slope from the sample `from` on, until the next section.
pub data Section { from: Size, slope: F64 }

// Returns the sections in order. The first begins at 0.
pub fn find(signal: Signal) -> List<Section> {
  final = last_before_the_end(signal)
  var found: List<Section> = [Section { from: 0, slope: signal.slope }], last: Piece? = none
  for index, piece in signal.pieces {
    if not shows_a_slope(piece, signal) { continue }
    current = found[found.size - 1].slope
    if not piece.is_unlike(current, signal) {
      if is_length_of_fiber(piece, signal) { last = piece }
      continue
    }

    is_new = piece.is_unlike(signal.slope, signal)
    if is_new and not has_own_slope(piece, current, index == final, signal) { continue }
    if is_new and is_foot_of_tail(index, last, current, signal) { continue }

    slope = if is_new { piece.slope } else { signal.slope }
    if last is some(fiber) {
      // The pieces in between are too short to begin a section, but some may plainly belong to one.
      short = signal.pieces_in(fiber.to, piece.from).filter(it => shows_a_slope(it, signal))
      after = short.first_where(it => takes_side(it, slope, current, signal)) else piece
      before =
        short.last_where(it => it.to <= after.from and takes_side(it, current, slope, signal))
      found.push(Section { from: knee_between(before else fiber, after, signal), slope })
    } else {
      found[0].slope = slope
    }

    last = piece
  }

  found
}

// Whether the piece plainly has this slope, and not the other.
fn takes_side(piece: Piece, slope: F64, other: F64, signal: Signal) -> Bool {
  not piece.is_unlike(slope, signal) and piece.is_unlike(other, signal)
}

// Returns the slope at each of `count` samples.
pub fn slopes(sections: [Section], count: Size) -> List<F64> {
  var found = List<F64>()
  for index, section in sections {
    found.grow_by((sections.get(index + 1)?.from else count) - section.from, section.slope)
  }

  found
}

fn shows_a_slope(piece: Piece, signal: Signal) -> Bool {
  piece.size() >= signal.shortest_run()
    and has_fiber_slope(piece, signal)
    and 3.0 * piece.slope_error(signal) <= signal.steepest
}

// Returns the last piece before the trace rises or falls faster than fiber for good. However short
// it is, it's no step's ramp, since no other fiber follows.
fn last_before_the_end(signal: Signal) -> Int? {
  var found = try signal.pieces.find_last_where(it => is_length_of_fiber(it, signal))
  for index in found + 1..signal.pieces.size {
    piece = signal.pieces[index]
    is_higher = piece.level > signal.pieces[index - 1].level + signal.least_change
    if is_higher or not has_fiber_slope(piece, signal) { break }
    if piece.size() >= signal.shortest_run() { found = index }
  }

  found
}

// Whether the piece is fiber with a new slope, and not a ramp, noise, or fiber with a faint step.
fn has_own_slope(piece: Piece, current: F64, is_final: Bool, signal: Signal) -> Bool {
  // The noise can grow too fast toward the end for its neighborhood to show it.
  noise = max(signal.noise_at(piece.middle()), piece.scatter(signal))
  error = piece.sure_slope_error(signal)
  tilt = min((piece.slope - current).abs(), (piece.slope - signal.slope).abs())
  excess = tilt * F64(piece.size())
  is_long = piece.size() >= max(fewest_pulses * signal.pulse, signal.shortest_fit())

  // Dry fiber wavers by about as much as the least step. Just before the end, less will do, since a
  // slope that's missed there would move the end.
  is_enough = if is_final {
    is_long or excess >= 3.0 * noise
  } else {
    is_long and excess >= 2.0 * signal.least_change
  }

  is_enough
    and noise <= roughest_fiber
    and tilt >= certainty * error
    and -signal.steepest - error < piece.slope < 0.0
    and not is_more_like_step(piece, current, signal)
    and not is_more_like_step(piece, signal.slope, signal)
}

// Whether this slope and one step would fit the piece better than its own slope does.
fn is_more_like_step(piece: Piece, slope: F64, signal: Signal) -> Bool {
  count = F64(piece.size())
  by_tilt = (piece.slope - slope).powi(2) * count.powi(3) / 12.0
  for at in piece.from + 1..piece.to {
    drop = signal.mean(piece.from, at) - signal.mean(at, piece.to) + slope * count / 2.0
    if drop * drop * F64(at - piece.from) * F64(piece.to - at) / count > by_tilt { return true }
  }

  false
}

// The slope changes where the two lines meet. If they miss each other there's a step, and then it
// changes at whichever side of that leaves the step smallest.
pub fn knee_between(before: Piece, after: Piece, signal: Signal) -> Size {
  gap = before.level_at(before.to) - after.level_at(before.to)
  meeting = (F64(before.to) + gap / (after.slope - before.slope)).round()
    .to_int_clamped(before.middle(), after.middle())
  between = meeting.clamp(before.to, after.from)

  // Noise can put a cut some way from the knee, and the lines then seem to miss each other.
  error = signal.error_at(between, max(1, (meeting - between).abs() / 3))
  step = (before.level_at(between) - after.level_at(between)).abs()
  if step > max(signal.least_change / 2.0, 5.0 * error) { between } else { meeting }
}
