// Finds where the fiber's own light gives out, and the trace is only noise.
import ./fiber_signs {
  is_no_steeper_than_fiber, is_rough, may_be_faint_fiber, surely_loses_as_fiber,
}
import ./marks { Mark, Span, Spike }
import ./signal { median, quantile }
import ./thresholds { least_break }
import ./trace { Trace, min_samples }
import ./units

// The trace is noise from the sample `from` on. `crest` is the level that the noise seldom gets
// above. Any dips that sink as low are over by `lit_from`.
pub data Darkness { from: Size, crest: F64, lit_from: Size }

// The noise's crest is this many decibels above most of it, which is 2.6 times the power. For noise
// that's even in power, 85% of the samples are within 1.4 deviations, so the crest is at 3.8, and
// only about 1 sample in 7,000 gets above it.
const crest_margin = 2.1

// The middle of the noise is about this many decibels under its crest.
const noise_depth = 3.0

// Returns none if the fiber is still lit at the end of the trace.
pub fn find(trace: Trace) -> Darkness? {
  noise_before_padding(trace) else quiet_end(trace, trace.levels.size / 50)
}

// An instrument may fill the last of its range with one level. That can be far under the noise,
// which would then pass for faint fiber.
fn noise_before_padding(trace: Trace) -> Darkness? {
  filler = trace.levels[trace.levels.size - 1]
  count = 1 + try trace.levels.find_last_where(level => level != filler)
  fewest = max(min_samples, 4 * trace.pulse_samples())
  if count < fewest or trace.levels.size - count < 12 { return none }

  darkness = try quiet_end(Trace { ..trace, levels: trace.levels[..count] }, fewest)
  noise = trace.levels[darkness.from..count]
  if noise.size >= fewest and is_rough(noise, trace.pulse_samples()) { darkness } else { none }
}

// The noise is judged in blocks of `block_size` samples, so it has to last for one of them.
fn quiet_end(trace: Trace, block_size: Int) -> Darkness? {
  count = trace.levels.size

  // An echo may be anywhere in the dark, so the first guess is the quietest part of the trace.
  // Then all that seems dark gives a better one.
  guess = darkness_under(trace, crest_of(trace.levels[count / 10..], block_size, 0.0))
  dark_levels = trace.levels[min(guess.from, count - 12)..]
  crest = crest_of(dark_levels, block_size, 0.3)
  darkness = darkness_under(trace, crest, start: guess.lit_from)

  // A long dazzle would hide the slope of what's left.
  faint = trace.levels[darkness.from..].filter(level => level <= darkness.crest + 1.0)
  if may_be_faint_fiber(faint, trace) { none } else { darkness }
}

// Returns the stretch that the trace ends on, unless it's plainly fiber. It may be a floor that's
// too noisy to seem flat, or a tail that's still falling, so only a deep fall shows that it's dark.
pub fn suspect(trace: Trace) -> Darkness? {
  darkness = darkness_under(trace, last_level(trace) + crest_margin)
  levels = trace.levels[darkness.from..]
  (first, second) = (levels[..levels.size / 2], levels[levels.size / 2..])
  if surely_loses_as_fiber(first, trace) and surely_loses_as_fiber(second, trace) {
    none
  } else {
    darkness
  }
}

// Whether the trace ends so far below `level` that a suspected darkness must be real.
pub fn ends_deep_below(level: F64, trace: Trace) -> Bool {
  level - last_level(trace) >= 2.0 * least_break
}

fn last_level(trace: Trace) -> F64 { median(trace.levels[trace.levels.size - 12..]) }

// Finds the noise's crest in each block of samples, and returns the one that's `rank` of the
// way from the lowest to the highest.
fn crest_of(levels: [F64], block_size: Int, rank: F64) -> F64 {
  size = max(12, min(block_size, levels.size))
  starts = List.filled_by(levels.size / size, i => levels.size - (i + 1) * size)
  quantile(starts.map(from => quantile(levels[from..from + size], 0.85)), rank) + crest_margin
}

// Finds where the trace sinks to the crest for good, from the sample `start` on.
fn darkness_under(trace: Trace, crest: F64, start: Size = 0) -> Darkness {
  levels = trace.levels[..]

  // A trace may start a little before the pulse does.
  launch = levels[..levels.size / 10].find_where(level => level > crest + 1.0) else 0

  // The trace has to stay down, or one bad sample would be taken for a break.
  stay = max(10, 2 * trace.pulse_samples())
  var lit_from = start
  for i in launch..levels.size {
    if i < lit_from or levels[i] > crest { continue }
    if median(levels[i..min(i + stay, levels.size)]) > crest { continue }
    darkness = Darkness { from: i, crest, lit_from }
    lit_from = darkness.return_of_fiber(trace) else return darkness
  }

  Darkness { from: levels.size, crest, lit_from }
}

// The most samples that a receiver is taken to undershoot for. A longer dip has to prove itself.
pub fn longest_dip(pulse: Int) -> Int { max(50, 10 * pulse) }

// Returns where clear fiber shows again, if it does. Then this was only a dip.
fn Darkness.return_of_fiber(self, trace: Trace) -> Size? {
  var from = @from
  while from < trace.levels.size {
    to = @end_of_light(from, trace)
    if @is_light_back(from, to, trace) { return from }
    from = to + 1
  }

  none
}

// Returns the first sample from here on that's in the noise.
fn Darkness.end_of_light(self, from: Int, trace: Trace) -> Size {
  rest = trace.levels[from..]
  from + (rest.find_where(level => level <= @crest) else rest.size)
}

// Whether these samples are fiber, and not the top or the tail of a spike in the dark.
fn Darkness.is_light_back(self, from: Int, to: Int, trace: Trace) -> Bool {
  (levels, pulse) = (trace.levels[from..to], trace.pulse_samples())
  fewest = max(20, 4 * pulse)
  if levels.size < fewest { return false }
  level = median(levels[fewest / 2..fewest])
  if level <= @crest + 1.5 or is_rough(levels, pulse) { return false }

  has_spike = levels[..fewest / 2].any(it => it > level + 1.0)
  if not has_spike and surely_loses_as_fiber(levels, trace) { return true }

  // After a short dip, it's enough that it may be fiber, and is no higher than the trace had been.
  lowest = median(levels) - 0.5
  from - @from <= longest_dip(pulse)
    and is_no_steeper_than_fiber(levels, trace)
    and trace.levels[max(0, @from - fewest)..@from].any(it => it > lowest)
}

// Whether the fall from `level` is too deep for a bad joint. After a shallower one, the fiber may
// well go on, too faint to see. The trace is given at least `sinking` samples to reach the bottom.
pub fn Darkness.is_far_below(self, level: F64, trace: Trace, sinking: Int = 0) -> Bool {
  to = min(trace.levels.size, @from + max(max(200, 20 * trace.pulse_samples()), sinking))

  // Half of the noise may be at the instrument's floor, which says nothing of how faint it is.
  level - max(median(trace.levels[@from..to]), @crest - noise_depth) >= least_break
}

// Whether the noise alone could make this spike. In decibels it grows as the light sinks, and on a
// long tail it does that too fast to be measured.
pub fn Darkness.could_make(self, spike: Spike) -> Bool {
  base = units.to_level(spike.peak - spike.height)
  units.to_level(spike.height) < 3.0 * (10.0).pow((@crest - base) / 5.0)
}

// Returns the spikes that stand out of the noise. Most of them will prove to be ghosts.
pub fn Darkness.spikes(self, trace: Trace) -> List<Mark> {
  levels = trace.levels[..]
  var found = List<Mark>(), from = @from
  while from < levels.size {
    to = @end_of_light(from, trace)
    peak = levels[from..to].max() else @crest
    if peak > @crest + 1.5
        and 2 * (to - from) >= trace.pulse_samples()
        and @stands_out(peak, to, trace) {
      spike = Spike { peak: units.decibels(peak), height: units.decibels(peak - @crest) }
      found.push(Mark { span: Span { from, to }, shape: :spike(spike) })
    }

    from = to + 1
  }

  found
}

// The foot of a tail lifts the noise that rides on it, so its light is taken off the peak's.
fn Darkness.stands_out(self, peak: F64, after: Int, trace: Trace) -> Bool {
  following =
    trace.levels[after..min(trace.levels.size, after + max(20, 8 * trace.pulse_samples()))]
  if following.is_empty() { return true }
  power_of(peak) - power_of(min(median(following), @crest)) > 1.7 * power_of(@crest)
}

fn power_of(level: F64) -> F64 { (10.0).pow(level / 5.0) }
