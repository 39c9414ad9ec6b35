// Measures a loss as the gap between two least-squares lines, one on each side of an event.
import ./marks { Mark, Span, is_clear, stands_apart }
import ./signal { Signal }
import ./units { Decibels }

// A line through the samples in `span`. `level` is its height at their middle.
pub data Line { span: Span, level: F64, slope: F64 }

fn middle_of(span: Span) -> F64 { F64(span.from + span.to - 1) / 2.0 }

// The sum of the squared distances from each sample to the middle.
fn spread_of(span: Span) -> F64 {
  count = F64(span.size())
  count * (count * count - 1.0) / 12.0
}

pub fn Line.level_at(self, index: F64) -> F64 { @level + @slope * (index - middle_of(@span)) }

// How many decibels the line falls from its first sample to its last.
pub fn Line.fall(self) -> F64 { -@slope * F64(@span.size() - 1) }

// How much the line falls in a kilometer, if its samples are `spacing` meters apart.
pub fn Line.attenuation(self, spacing: F64) -> Decibels {
  units.decibels(-@slope * 1000.0 / spacing)
}

// This is given only the span's own samples, so that it can't read any others.
fn line_through(samples: [F64], span: Span) -> Line {
  claim result.span == span

  level = samples.sum() / F64(samples.size)
  var moment = 0.0
  for i, sample in samples {
    moment += (F64(span.from + i) - middle_of(span)) * (sample - level)
  }

  Line { span, level, slope: moment / spread_of(span) }
}

// The standard error of the line's height, which grows as it's carried away from its samples.
fn Line.error_at(self, index: Size, signal: Signal) -> F64 {
  count = @span.size()
  lever = (F64(index) - middle_of(@span)).powi(2) * F64(count) / spread_of(@span)
  signal.error_at(@span.from + count / 2, count) * (1.0 + lever).sqrt()
}

// The true loss is almost always within `margin` of `loss`.
pub data Measurement { before: Line, after: Line, loss: Decibels, margin: Decibels }

pub spec fn Measurement.flanks(self, span: Span) -> Bool {
  @before.span.to == span.from and @after.span.from == span.to
}

pub spec fn Measurement.avoids(self, all_marks: [Mark]) -> Bool {
  is_clear(@before.span, all_marks) and is_clear(@after.span, all_marks)
}

// Whether each line is long enough, and goes on for `reach` unless a mark, a knee or an end of the
// lit fiber stops it.
pub spec fn Measurement.uses_all_it_can(
  self,
  all_marks: [Mark],
  signal: Signal,
  reach: Size,
) -> Bool {
  @before.span.size() >= signal.shortest_fit()
    and @after.span.size() >= signal.shortest_fit()
    and (@before.span.from == max(0, @before.span.to - reach)
      or signal.knees.has(@before.span.from)
      or any mark in all_marks { mark.span.to == @before.span.from })
    and (@after.span.to == min(signal.levels.size, @after.span.from + reach)
      or signal.knees.has(@after.span.to)
      or any mark in all_marks { mark.span.from == @after.span.to })
}

// Whether neither line runs through a knee, unless stopping there would leave it too short.
pub spec fn Measurement.keeps_to_one_slope(self, signal: Signal) -> Bool {
  leads_up_straight(@before.span, signal) and leads_away_straight(@after.span, signal)
}

pub spec fn leads_up_straight(span: Span, signal: Signal) -> Bool {
  every knee in signal.knees { knee <= span.from or span.to - knee < signal.shortest_fit() }
}

pub spec fn leads_away_straight(span: Span, signal: Signal) -> Bool {
  every knee in signal.knees { span.to <= knee or knee - span.from < signal.shortest_fit() }
}

// Whether the lit fiber is long enough for a line on each side of the span.
pub spec fn has_room(span: Span, signal: Signal) -> Bool {
  signal.shortest_fit() <= span.from and span.to + signal.shortest_fit() <= signal.levels.size
}

// Whether the line comes from the samples in its own span, and from no others.
pub spec fn Line.is_fitted_to(self, levels: [F64]) -> Bool {
  @span.to <= levels.size and identical(self, line_through(levels[@span.from..@span.to], @span))
}

// Whether the loss comes from two such lines, and from nothing else.
pub spec fn Measurement.is_read_from(self, levels: [F64]) -> Bool {
  @before.is_fitted_to(levels)
    and @after.is_fitted_to(levels)
    and @loss == gap_between(@before, @after)
}

// The loss is read off where the first line ends, which is where the event begins.
fn gap_between(before: Line, after: Line) -> Decibels {
  units.decibels(before.level_at(F64(before.span.to)) - after.level_at(F64(before.span.to)))
}

// Fits a line to as many as `reach` clear samples that end at `to`, if there are enough. It stops
// at the first knee that leaves it long enough.
pub fn line_before(signal: Signal, all_marks: [Mark], to: Size, reach: Size) -> Line? {
  require to <= signal.levels.size
  claim if result is some(line) { is_clear(line.span, all_marks) and line.span.to == to }
  claim if result is some(line) { leads_up_straight(line.span, signal) }

  limit = limit_before(signal, to, reach)
  line_in(signal, marks.clear_before(all_marks, to, limit))
}

fn limit_before(signal: Signal, to: Size, reach: Size) -> Size {
  claim result == max(0, to - reach)
    or (signal.knees.has(result) and result <= to - signal.shortest_fit())
  claim result <= to and leads_up_straight(Span { from: result, to }, signal)

  var limit = max(0, to - reach)
  for knee in signal.knees {
    if limit < knee <= to - signal.shortest_fit() { limit = knee }
  }

  limit
}

pub fn line_after(signal: Signal, all_marks: [Mark], from: Size, reach: Size) -> Line? {
  require from <= signal.levels.size
  claim if result is some(line) { is_clear(line.span, all_marks) and line.span.from == from }
  claim if result is some(line) { leads_away_straight(line.span, signal) }

  limit = limit_after(signal, from, reach)
  line_in(signal, marks.clear_after(all_marks, from, limit))
}

fn limit_after(signal: Signal, from: Size, reach: Size) -> Size {
  require from <= signal.levels.size
  claim result == min(signal.levels.size, from + reach)
    or (signal.knees.has(result) and from + signal.shortest_fit() <= result)
  claim from <= result <= signal.levels.size
    and leads_away_straight(Span { from, to: result }, signal)

  var limit = min(signal.levels.size, from + reach)
  for knee in signal.knees {
    if from + signal.shortest_fit() <= knee < limit { limit = knee }
  }

  limit
}

// Fits a line to all of the span, if it has enough samples. The caller keeps it clear of the marks.
pub fn line_in(signal: Signal, span: Span) -> Line? {
  claim (result is none) == (span.size() < signal.shortest_fit())
  claim if result is some(line) { line.span == span and line.is_fitted_to(signal.levels) }

  if span.size() < signal.shortest_fit() { return none }
  line_through(signal.levels[span.from..span.to], span)
}

// Measures the loss across `span`. Returns none if either side has too little clear fiber.
pub fn measure(signal: Signal, all_marks: [Mark], span: Span, reach: Size) -> Measurement? {
  require span.to <= signal.levels.size
  claim if result is some(measured) { measured.flanks(span) and measured.avoids(all_marks) }
  claim if result is some(measured) { measured.is_read_from(signal.levels) }
  claim if result is some(measured) { measured.keeps_to_one_slope(signal) }
  claim if result is some(measured) { measured.uses_all_it_can(all_marks, signal, reach) }

  claim if stands_apart(span, all_marks, signal.shortest_fit()) and reach >= signal.shortest_fit() {
    (result is not none) == has_room(span, signal)
  }

  before = try line_before(signal, all_marks, span.from, reach)
  after = try line_after(signal, all_marks, span.to, reach)
  error = before.error_at(span.from, signal).hypot(after.error_at(span.from, signal))
  doubt = doubt_from_knees(before, after, signal)
    + before.misfit_at(span.from, signal)
    + after.misfit_at(span.from, signal)
  Measurement {
    before,
    after,
    loss: gap_between(before, after),
    margin: units.decibels(max(0.01, 3.0 * error + doubt)),
  }
}

// If the slope changes in an event or right beside it, the trace can't show just where, and so how
// much of the gap between the lines is the fiber's own loss.
fn doubt_from_knees(before: Line, after: Line, signal: Signal) -> F64 {
  if not signal.knees.any(knee => before.span.from < knee < after.span.to) { return 0.0 }
  unseen = after.span.from - before.span.to + signal.shortest_fit()
  (before.slope - after.slope).abs() * F64(unseen) + signal.least_change
}

// The trace under a line may be uneven with no knee in it, as at a step that's too small to list.
// Returns how far the line is at `index` from what the nearest straight piece alone would give.
fn Line.misfit_at(self, index: Size, signal: Signal) -> F64 {
  parts = signal.pieces_in(@span.from, @span.to)
    .map(it => Span { from: max(it.from, @span.from), to: min(it.to, @span.to) })

  // A short piece is likely to be the foot of a tail, which the rest of the line outweighs.
  long =
    parts.filter(it => it.size() >= signal.shortest_fit() and signal.meters_in(it.size()) >= 100.0)
  nearest = if index < @span.to { long.first() } else { long.last() }
  part = nearest else parts.max_by(it => it.size()) else return 0.0
  if part == @span or part.size() < signal.shortest_run() { return 0.0 }
  alone = line_through(signal.levels[part.from..part.to], part)
  (alone.level_at(F64(index)) - @level_at(F64(index))).abs()
}
