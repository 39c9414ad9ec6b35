// A trace's levels, with the statistics that are needed to tell an event from the noise. It only
// measures. What the figures show is judged in fiber_signs.stet, and by each search.
import ./thresholds { most_attenuation }
import ./trace { Trace }

// `pulse` is the pulse's length in samples. `slope` is the fiber's usual change in level from one
// sample to the next. Neighboring samples share their noise, and it takes `memory` of them to be
// worth one that's independent. A rise or a step smaller than `least_change` is ignored. No fiber
// falls by more than `steepest` from one sample to the next. Each of `pieces` is straight.
// `baseline` is how far the fiber alone has moved the level by each sample, wet or dry, and
// its slope changes at each of `knees`.
pub type Signal {
  pub readonly levels: List<F64>,
  pub readonly pulse: Int,
  pub readonly slope: F64 = 0.0,
  pub readonly memory: F64,
  pub readonly least_change: F64,
  pub readonly steepest: F64,
  pub readonly pieces: List<Piece> = [],
  pub readonly knees: List<Size> = [],
  pub readonly ceiling: F64,
  spacing: F64,
  sums: List<F64>,
  moments: List<F64>,
  baseline: List<F64> = [],
  baseline_sums: List<F64> = [],
  block_size: Int,
  block_noise: List<F64>,
}

// No instrument is quieter than this, and a trace that seems to be has only been rounded.
const least_noise = 0.002

// Instruments don't report anything smaller than about this, in decibels.
const least_event = 0.04

// This has only the noise. calibration.stet adds the pieces and the slopes, which are judged by it.
pub fn Signal.new(levels: [F64], trace: Trace) -> Signal {
  claim identical(result.levels[..], levels) and result.pulse == trace.pulse_samples()

  count = levels.size
  pulse = trace.pulse_samples()
  blocks = max(1, count / max(96, 16 * pulse))
  block_size = max(1, count / blocks)

  var signal = Signal {
    levels,
    pulse,
    memory: 1.0,
    least_change: max(least_event, 1.5 * resolution(levels)),
    steepest: most_attenuation * trace.spacing / 1000.0,
    ceiling: ceiling_of(levels),
    spacing: trace.spacing,
    sums: sums_of(levels),
    moments: sums_of(List.filled_by(count, i => F64(i) * levels[i])),
    block_size,
    block_noise: List.filled_by(
      blocks,
      block => roughness(levels[block * block_size..min(count, (block + 1) * block_size)], pulse),
    ),
  }

  signal.memory = signal.measure_memory()
  signal
}

// Goes by another signal's memory, which was measured on the better part of these levels.
pub fn Signal.take_memory_from(edit self, other: Signal) { @memory = other.memory }

pub fn Signal.set_pieces(edit self, take pieces: List<Piece>, usual_slope: F64) {
  (@pieces, @slope) = (pieces, usual_slope)
}

// `slopes` has the fiber's slope at each sample.
pub fn Signal.set_slopes(edit self, slopes: [F64], take knees: List<Size>) {
  @knees = knees
  @baseline = sums_of(slopes)
  @baseline_sums = sums_of(@baseline)
}

// Puts back a trace's own levels, if the statistics were taken from a mended copy of it.
pub fn Signal.restored(take self, trace: Trace) -> Signal {
  claim result.is_start_of(trace) and result.levels.size == old @levels.size

  Signal { ..self, levels: trace.levels[..@levels.size], pulse: trace.pulse_samples() }
}

// Whether this has the trace's own pulse and its first levels, unchanged.
pub spec fn Signal.is_start_of(self, trace: Trace) -> Bool {
  @pulse == trace.pulse_samples()
    and @levels.size <= trace.levels.size
    and identical(@levels[..], trace.levels[..@levels.size])
}

// Returns the sum of the values before each index.
fn sums_of(values: [F64]) -> List<F64> {
  var sums: List<F64> = [0.0]
  for i, value in values { sums.push(sums[i] + value) }
  sums
}

// The instrument's ceiling isn't written down. It's taken to be the trace's highest level, or one
// just under that where the trace is held still, since the noise on a tail may stray above it.
fn ceiling_of(levels: [F64]) -> F64 {
  highest = levels.max() else 0.0
  var held: F64? = none
  for i in 2..levels.size {
    if levels[i] > (held else highest - 0.5) and levels[i - 2] == levels[i - 1] == levels[i] {
      held = levels[i]
    }
  }

  held else highest
}

// Returns the value that this share of the others are below, or 0 if there are none.
pub fn quantile(values: [F64], share: F64) -> F64 {
  if values.is_empty() { return 0.0 }
  values.sorted()[(F64(values.size) * share).to_int_clamped(0, values.size - 1)]
}

pub fn median(values: [F64]) -> F64 { quantile(values, 0.5) }

// Medians are used throughout, since the events are few and shouldn't count.
pub fn typical_slope(levels: [F64], lag: Int) -> F64 {
  if lag < 1 { return 0.0 }
  median(List.filled_by(max(0, levels.size - lag), i => levels[i + lag] - levels[i])) / F64(lag)
}

// The second difference of three values is the size of `a - 2b + c`, in which a steady slope
// cancels out. For independent values whose standard deviation is 1, a fifth of those are under the
// first of these figures, and half are under the second.
const low_difference = 0.62
const median_difference = 1.652

// Returns the standard deviation that would give these second differences. With a long pulse, most
// of them may belong to events, so the smallest are used to decide which to leave out.
fn deviation_behind(differences: [F64]) -> F64 {
  largest = 12.0 * quantile(differences, 0.2) / low_difference
  median(if largest > 0.0 { differences.filter(it => it <= largest) } else { differences })
    / median_difference
}

// Estimates the standard deviation of the noise in one sample.
pub fn roughness(levels: [F64], pulse: Int) -> F64 {
  lag = max(1, pulse / 2)
  differences = List.filled_by(
    max(0, levels.size - 2 * lag),
    i => (levels[i] - 2.0 * levels[i + lag] + levels[i + 2 * lag]).abs(),
  )

  max(deviation_behind(differences), least_noise)
}

// Compares how much the means of short runs vary with how much single samples do.
fn Signal.measure_memory(self) -> F64 {
  run = max(4, @pulse)
  differences = List.filled_by(max(0, @levels.size - 3 * run), i => {
    difference =
      @mean(i, i + run) - 2.0 * @mean(i + run, i + 2 * run) + @mean(i + 2 * run, i + 3 * run)
    difference.abs() / @block_noise[@block_of(i + run)]
  })

  (F64(run) * deviation_behind(differences).powi(2)).clamp(1.0, F64(run))
}

pub fn Signal.meters_in(self, samples: Int) -> F64 { F64(samples) * @spacing }

fn Signal.block_of(self, index: Int) -> Int { min(index / @block_size, @block_noise.size - 1) }

// The noise jumps after a large loss, so this takes the worst of the neighborhood.
pub fn Signal.noise_at(self, index: Int) -> F64 {
  block = @block_of(index)
  max(
    @block_noise[block],
    max(@block_noise[max(0, block - 1)], @block_noise[@block_of(index + @block_size)]),
  )
}

// The noise in the last of these samples, taken from them alone.
pub fn Signal.roughness_at_end(self, from: Int, to: Int) -> F64 {
  roughness(@levels[max(from, to - @block_size)..to], @pulse)
}

// The standard error of the mean of `count` samples near this one.
pub fn Signal.error_at(self, index: Int, count: Int) -> F64 {
  @noise_at(index) * min(1.0, @memory / F64(count)).sqrt()
}

pub fn Signal.mean(self, from: Int, to: Int) -> F64 {
  require 0 <= from < to <= @levels.size

  (@sums[to] - @sums[from]) / F64(to - from)
}

// The slope of the least-squares line through these samples.
pub fn Signal.fitted_slope(self, from: Int, to: Int) -> F64 {
  if to - from < 2 { return 0.0 }
  count = F64(to - from)
  moment = @moments[to] - @moments[from] - F64(from + to - 1) / 2.0 * (@sums[to] - @sums[from])
  12.0 * moment / (count * (count * count - 1.0))
}

// The pieces that have any of these samples.
pub fn Signal.pieces_in(self, from: Int, to: Int) -> [Piece] {
  rest = @pieces[@pieces.partition_point(it => it.to <= from)..]
  rest[..rest.partition_point(it => it.from < to)]
}

pub fn Signal.level_before(self, index: Int) -> F64 {
  @mean(max(0, index - @shortest_run()), index)
}

// The mean of these samples, as it would be if the fiber had no slope.
pub fn Signal.leveled_mean(self, from: Int, to: Int) -> F64 {
  @mean(from, to) - (@baseline_sums[to] - @baseline_sums[from]) / F64(to - from)
}

// What turns a leveled mean back into the level at this sample.
pub fn Signal.baseline_at(self, index: Int) -> F64 { @baseline[min(index, @levels.size)] }

pub fn Signal.slope_at(self, index: Int) -> F64 { @baseline[index + 1] - @baseline[index] }

// The fewest samples that a line is fitted to. Events with fewer between them can't be separated.
pub fn Signal.shortest_fit(self) -> Size {
  // The other claims about room for a line rest on this, so it's pinned to what README.md says.
  claim result >= 10 and result >= 2 * @pulse and (result == 10 or result == 2 * @pulse)

  max(10, 2 * @pulse)
}

// The fewest samples whose mean is worth comparing with another's.
pub fn Signal.shortest_run(self) -> Size { max(4, @pulse / 2) }

// The standard error of the difference between two means, each of `count` samples near this one.
pub fn Signal.error_of_difference(self, index: Int, count: Int) -> F64 {
  (2.0).sqrt() * @error_at(index, count)
}

pub fn Signal.is_at_ceiling(self, level: F64) -> Bool { (level - @ceiling).abs() < 0.002 }

// Whether the trace falls by more than `least` from one run to the next, so many times in a row.
pub fn Signal.falls_by(self, from: Int, run: Int, times: Int, least: F64) -> Bool {
  for at in from..from + times * run by run {
    if @mean(at, at + run) - @mean(at + run, at + 2 * run) <= least { return false }
  }

  true
}

// Whether these samples fall all the way, by more than `least` from one to the next.
pub fn Signal.falls_along(self, from: Int, to: Int, least: F64) -> Bool {
  run = (to - from) / 3
  run > 0 and @falls_by(from, run, 2, least * F64(run))
}

// Returns the smallest change between neighbors, which shows how coarsely they were rounded.
fn resolution(levels: [F64]) -> F64 {
  changes = List.filled_by(max(0, levels.size - 1), i => (levels[i + 1] - levels[i]).abs())
  changes.filter(change => 0.0 < change <= 0.11).min() else 0.0
}

// The least-squares line through the samples from `from` up to `to`, which is left out. `level` is
// its height at their middle.
pub data Piece { from: Int, to: Int, level: F64, slope: F64 }

pub fn Signal.piece_of(self, from: Int, to: Int) -> Piece {
  Piece { from, to, level: @mean(from, to), slope: @fitted_slope(from, to) }
}

pub fn Piece.size(self) -> Int { @to - @from }

pub fn Piece.middle(self) -> Int { (@from + @to) / 2 }

pub fn Piece.level_at(self, index: Int) -> F64 {
  @level + @slope * (F64(index) - F64(@from + @to - 1) / 2.0)
}

// The standard error of its slope.
pub fn Piece.slope_error(self, signal: Signal) -> F64 {
  signal.error_at(@middle(), @size()) * (12.0).sqrt() / F64(@size())
}

// The same, allowing for noise that grows too fast toward the end for its neighborhood to show it.
pub fn Piece.sure_slope_error(self, signal: Signal) -> F64 {
  @slope_error(signal) * max(1.0, @scatter(signal) / signal.noise_at(@middle()))
}

// The standard deviation of its samples about its line.
pub fn Piece.scatter(self, signal: Signal) -> F64 {
  var squares = 0.0
  for at in @from..@to { squares += (signal.levels[at] - @level_at(at)).powi(2) }
  (squares / F64(@size())).sqrt()
}

// Whether its slope differs from this one, by more than the noise and by enough to matter.
pub fn Piece.is_unlike(self, slope: F64, signal: Signal) -> Bool {
  tilt = (@slope - slope).abs()
  tilt > 5.0 * @slope_error(signal) and tilt * F64(@size()) > signal.least_change
}

// Whether there's a reflection between its end and this sample.
pub fn Piece.has_spike_before(self, index: Int, signal: Signal) -> Bool {
  signal.levels[min(@to, index)..index].any(level => level > @level_at(@to) + 0.5)
}
