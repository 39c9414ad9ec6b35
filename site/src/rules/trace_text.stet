// Reads and writes a trace as text, with a distance and a level on each line.
import ./calibration { calibrate }
import ./darkness
import ./fiber_signs { is_rough, surely_loses_as_fiber }
import ./pulse_text
import ./reflections
import ./signal { median, quantile }
import ./trace { Nanoseconds, Trace }
import ./units { Unit }

pub const max_samples = 300_000

// The text couldn't be read, for a reason that's meant for the person who gave it.
pub data Unreadable { reason: Text }

// A trace, and what had to be decided to read it.
pub data Reading { trace: Trace, unit: Unit, is_flipped: Bool }

data Point { line: Int, distance: F64, level: F64 }

// The lines before the numbers. With `is_spaced`, only blanks separate the numbers' columns.
data Header { lines: List<Text> = [], is_spaced: Bool = false }

// `unit` and `pulse` override what the text says or suggests.
pub fn read(text: Str, unit: Unit? = none, pulse: Nanoseconds? = none) -> Reading {
  (header, all_points) = split_header(text)

  // Negative distances are inside a launch lead that the instrument has taken off.
  points = all_points.filter(point => point.distance >= 0.0)
  if points.size < trace.min_samples {
    fail Unreadable {
      reason: "A trace needs at least {trace.min_samples} points, and this has {points.size}.",
    }
  }

  (first, last) = (points[0].distance, points[points.size - 1].distance)
  step = (last - first) / F64(points.size - 1)
  chosen = unit else unit_in(header) else if step < 0.04 { Unit.kilometers } else { Unit.meters }
  check_spacing(points, step, chosen)

  given = pulse else pulse_text.read(header.lines)
  var found = Trace {
    start: first * chosen.in_meters,
    spacing: step * chosen.in_meters,
    pulse: given else 1,
    is_pulse_guessed: given is none,
    levels: points.map(point => point.level),
  }

  is_flipped = is_rising(found)
  if is_flipped { found.levels = found.levels.map(level => -level) }
  if given is none { found.pulse = guess_pulse(found) }
  Reading { trace: found, unit: chosen, is_flipped }
}

fn split_header(text: Str) -> (Header, List<Point>) {
  var header = Header {}, points = List<Point>()
  for index, line in (text.strip_prefix("\u{feff}") else text).lines() {
    if line.is_blank() { continue }
    if pair_in(line.trim()) is some((distance, level)) {
      if level.abs() > 1000.0 {
        fail Unreadable { reason: "The level on line {index + 1} isn't in decibels." }
      }

      if points.is_empty() {
        header.is_spaced = line.replace(", ", ",").words().list().size == 2
      }

      points.push(Point { line: index + 1, distance, level })
    } else if points.is_empty() {
      header.lines.push(line)
    } else if not line.starts_with("#") {
      fail Unreadable {
        reason: "Line {index + 1} should be a distance and a level, but is “{line.first_bytes(40)}”.",
      }
    }

    if points.size > max_samples {
      fail Unreadable { reason: "A trace can have at most {max_samples.with_commas()} points." }
    }
  }

  if points.is_empty() {
    fail Unreadable { reason: "No line here has just two numbers, a distance and then a level." }
  }

  (header, points)
}

// A comma only separates the numbers if nothing else does, since it may be a decimal mark.
fn pair_in(line: Str) -> (F64, F64)? {
  pair_around(line, ';')
    else pair_around(line, '\t')
    else pair_around(line.replace(", ", " "), ' ')
    else if line.bytes.count(byte => byte == ',') == 1 { pair_around(line, ',') } else { none }
}

fn pair_around(line: Str, separator: u8) -> (F64, F64)? {
  (left, some(right)) = line.cut(separator) else return none
  (try units.read_number(left), try units.read_number(right))
}

// Only the distance's own heading counts. Another line may give the range in another unit, and the
// level's heading may have "dB/km" in it.
fn unit_in(header: Header) -> Unit? {
  line = (try header.lines.last_where(it => is_headings(it, header.is_spaced))).trim()
  (first, some(last)) =
    line.cut_last(separator_in(line) else ' ') else return units.unit_named_in(line)

  // A lone word at the end may be the rest of the first heading, as in "Distance (ft)".
  units.unit_named_in(if units.words_in(last).size == 1 { line } else { first })
}

fn separator_in(line: Str) -> u8? { ";\t,".bytes.first_where(separator => line.has(separator)) }

// Whether a line names the columns, and isn't a title, a rule or a setting.
fn is_headings(line: Str, is_spaced: Bool) -> Bool {
  if units.words_in(line).is_empty() or gives_a_length(line) { return false }
  lower = line.lower_ascii()
  if lower.contains("dist") or lower.contains("db") { return true }
  (is_spaced or separator_in(line) is not none) and not line.has(':') and not line.has('=')
}

// Whether a number goes with the line's first unit, as in "Range: 5 km" or "Range (km),5".
fn gives_a_length(line: Str) -> Bool {
  spaced = line.bytes.map(byte => if ",;:=\"".has(byte) { ' ' } else { byte }).utf8_lossy()
  parts = spaced.words().list()
  at = parts.find_where(part => units.unit_named_in(part) is not none) else return false
  is_bracketed = parts[at][0] is '(' | '['
  parts[at][0].is_digit()
    or (is_number(parts.get(at - 1)) and not is_bracketed)
    or (is_number(parts.get(at + 1)) and parts.get(at + 2) != "nm")
}

fn is_number(part: Str?) -> Bool {
  part is some(text) and units.read_number(text.strip_prefix("(") else text) is not none
}

fn check_spacing(points: [Point], step: F64, unit: Unit) {
  (first, last) = (points[0].distance, points[points.size - 1].distance)
  if last * unit.in_meters > F64(units.max_meters) {
    fail Unreadable { reason: "In {unit.name}, this trace would be over 1,000 km long." }
  }

  for i in 1..points.size {
    if points[i].distance < points[i - 1].distance {
      fail Unreadable { reason: "The distance goes backward on line {points[i].line}." }
    }
  }

  if step * unit.in_meters < 0.001 { fail Unreadable { reason: "The distances hardly increase." } }

  // Distances may have been rounded to the meter.
  allowed = max(step, 1.0 / unit.in_meters)
  for i, point in points {
    if (point.distance - first - F64(i) * step).abs() <= allowed { continue }
    gaps = List.filled_by(points.size - 1, at => at + 1)
    widest = gaps.max_by(at => points[at].distance - points[at - 1].distance) else i
    fail Unreadable {
      reason: "The points have to be evenly spaced, but there's a gap before line {points[widest].line}.",
    }
  }
}

// Some instruments write the loss so far, which rises, in place of the level. Plain fiber at the
// start settles that, since a long dazzle can also leave a trace's end high.
fn is_rising(found: Trace) -> Bool {
  (levels, fifth) = (found.levels[..], found.levels.size / 5)
  if surely_loses_as_fiber(levels[..fifth], found) { return false }

  // This takes two fifths, since a trace of levels also rises while the pulse is going in.
  turned = levels[..2 * fifth].map(level => -level)
  turned.chunks(fifth).all(part => surely_loses_as_fiber(part, found))
    or starts_below_end(levels, fifth)
}

fn starts_below_end(levels: [F64], fifth: Int) -> Bool {
  // The end may be noise, so the start has to lie clear of most of it.
  end = levels[levels.size - fifth..]
  (low, high) = (quantile(end, 0.15), quantile(end, 0.85))
  is_dark = [low, high].has(median(end)) or is_rough(end, min(16, fifth / 4))

  // After an early break, only the very start is lit, and that's far from the noise.
  var size = fifth, gap = 0.2
  while size >= 5 {
    start = median(levels[..size])
    if start < low - gap { return true }
    if start > high + gap or not is_dark { return false }
    (size, gap) = (size / 2, 2.0)
  }

  false
}

// A reflection is a picture of the pulse. The tallest gives a first guess, which is too long if it
// was clipped, and that's enough to find the others.
fn guess_pulse(unknown: Trace) -> Nanoseconds {
  highest = unknown.levels.max() else 0.0
  tallest = width_from(unknown.levels, unknown.levels.find(highest) else 0, highest - 1.0)
  if tallest > unknown.levels.size / 20 { return nanoseconds(4, unknown) }

  rough = Trace { ..unknown, pulse: nanoseconds(tallest, unknown) }
  lit = calibrate(rough, max(1, darkness.find(rough)?.from else rough.levels.size))
  widths = reflections.find(lit).filter_map(mark => {
    spike = try mark.spike()
    if spike.height < 2 { return none }
    shoulder = units.to_level(spike.peak) - 1.0
    top = mark.span.from + try rough.levels[mark.span.from..].find_where(level => level >= shoulder)
    some(width_from(rough.levels, top, shoulder))
  })

  nanoseconds(min(tallest, widths.min() else tallest), unknown)
}

// Counts the samples around `top` that are at or above `shoulder`.
fn width_from(levels: [F64], top: Int, shoulder: F64) -> Int {
  before = levels[..top].find_last_where(level => level < shoulder) else -1
  after = levels[top..].find_where(level => level < shoulder) else (levels.size - top)
  top + after - before - 1
}

fn nanoseconds(samples: Int, of: Trace) -> Nanoseconds {
  (F64(samples) * of.spacing / trace.meters_per_nanosecond).round().to_int_clamped(1, 20_000)
}

pub fn write(written: Trace) -> Text {
  var text = written.known_pulse().map(pulse => "# Pulse width: {pulse} ns\n") else ""
  text.add("Distance (m),Level (dB)\n")
  for i, level in written.levels { text.add("{written.meters_at(i).round_to(3)},{level}\n") }

  text
}
