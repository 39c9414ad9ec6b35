// Cuts a trace into straight pieces, so that the fiber's slope can be read between its events,
// however close together they are.
import ./dips
import ./fiber_signs { is_length_of_fiber }
import ./signal { Piece, Signal }
import ./thresholds { roughest_fiber }

// Two lines have to fit better than one by this many standard errors.
const certainty = 5.5

// The slope that most of the fiber has. Noisy fiber counts for less, since it can hide steps.
pub fn usual_slope(found: [Piece], signal: Signal) -> F64? {
  fiber = found.filter(it => is_length_of_fiber(it, signal)).sorted_by(it => it.slope)
  weights = fiber.map(it => F64(it.size()) / signal.noise_at(it.middle()))
  var left = weights.sum() / 2.0
  for index, piece in fiber {
    left -= weights[index]
    if left <= 0.0 { return piece.slope }
  }

  none
}

// Returns pieces that cover all of the signal, in order.
pub fn find(signal: Signal) -> List<Piece> {
  count = signal.levels.size
  var ends = List<Int>()
  while (ends.last() else 0) < count { ends.push(straight_until(signal, ends.last() else 0)) }

  // Each cut was made with little of what follows in sight, so it's made again with the next piece.
  var found = List<Piece>(), from = 0
  for i in 1..ends.size {
    cut = cut_between(signal, from, ends[i]) else continue
    found.push(signal.piece_of(from, cut))
    from = cut
  }

  found + [signal.piece_of(from, count)]
}

// Looks ever farther until the trace isn't straight, and then goes back to where it still was.
fn straight_until(signal: Signal, from: Int) -> Int {
  var size = signal.shortest_fit()
  loop {
    var to = min(signal.levels.size, from + size)
    while cut_between(signal, from, to) is some(cut) { to = cut }
    if to < from + size { return to }
    size *= 2
  }
}

// Returns none if one line will do for these samples.
fn cut_between(signal: Signal, from: Int, to: Int) -> Int? {
  if to - from < 4 { return none }
  whole = signal.piece_of(from, to)
  cut = best_cut(signal, whole, from + 2, to - 2)
  memory = min(signal.memory, F64(min(cut - from, to - cut)))
  is_sure = gain_by(cut, whole, signal) > (certainty * noise_at(signal, cut)).powi(2) * memory
  shift =
    max(widest_gap(signal.piece_of(from, cut), whole), widest_gap(signal.piece_of(cut, to), whole))
  if is_sure and shift > signal.least_change / 2.0 { cut } else { cut_at_dip(signal, whole) }
}

// A few samples can be far under a long line without moving it.
fn cut_at_dip(signal: Signal, whole: Piece) -> Int? {
  for at in whole.from..whole.to {
    depth = whole.level_at(at) - signal.levels[at]
    if depth > dips.least_depth and depth > 8.0 * noise_at(signal, at) {
      return max(at, whole.from + 1)
    }
  }

  none
}

// Noise that's rougher than any fiber mustn't hide the fiber beside it.
fn noise_at(signal: Signal, index: Int) -> F64 { min(signal.noise_at(index), roughest_fiber) }

// Tries a hundred places from `first` to `last`, and then looks closer around the best.
fn best_cut(signal: Signal, whole: Piece, first: Int, last: Int) -> Int {
  stride = max(1, (last - first) / 100)
  var best = first, most = -1.0
  for cut in first..=last by stride {
    gain = gain_by(cut, whole, signal)
    if gain > most { (best, most) = (cut, gain) }
  }

  if stride == 1 { return best }
  best_cut(signal, whole, max(first, best - stride), min(last, best + stride))
}

// How much a cut takes off the sum of the squared residuals.
fn gain_by(cut: Int, whole: Piece, signal: Signal) -> F64 {
  squared_gaps(signal.piece_of(whole.from, cut), whole)
    + squared_gaps(signal.piece_of(cut, whole.to), whole)
}

// The sum of the squared gaps between a part's line and the whole's, over the part's samples.
fn squared_gaps(part: Piece, whole: Piece) -> F64 {
  (count, tilt) = (F64(part.size()), part.slope - whole.slope)
  offset = part.level_at(part.from) - whole.level_at(part.from) + tilt * (count - 1.0) / 2.0
  count * (offset * offset + tilt * tilt * (count * count - 1.0) / 12.0)
}

// The widest of those gaps.
fn widest_gap(part: Piece, whole: Piece) -> F64 {
  max(
    (part.level_at(part.from) - whole.level_at(part.from)).abs(),
    (part.level_at(part.to - 1) - whole.level_at(part.to - 1)).abs(),
  )
}
