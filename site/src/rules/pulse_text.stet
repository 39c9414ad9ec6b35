// Finds the pulse's width in a trace's header. A width that isn't plainly given is left to be
// guessed, since the page says when it guesses.
import ./trace { Nanoseconds }
import ./units

const in_number = ascii_set("0123456789.,e+-")
const width_words = ["width", "duration", "length"]

table nanoseconds_in(word: Str) -> F64? {
  "ns" or "nsec" or "nanosecond" or "nanoseconds" => 1.0
  "us" or "usec" or "microsecond" or "microseconds" => 1e3
  "s" or "sec" or "seconds" => 1e9
  else                      => none
}

pub fn read(header: [Text]) -> Nanoseconds? { header.filter_map(line => width_on(line)).first() }

fn width_on(line: Str) -> Nanoseconds? {
  lower = line.lower_ascii().replace("µ", "u").replace("μ", "u")
  rest = try lower.cut_text("pulse").1
  digit = try rest.bytes.find_where(byte => byte.is_digit())
  from = if rest.bytes[..digit].ends_with(".") { digit - 1 } else { digit }
  to = rest.bytes.skip(from, in_number)

  // Digits that go on after a space may be the rest of the number.
  if rest.bytes[to..] is [' ', '0'..='9', ..] { return none }

  (label, after) = (rest.bytes[..from].utf8_lossy(), rest.bytes[to..].utf8_lossy())
  scale = try scale_of(units.words_in(label), units.words_in(after).first() else "")
  number = try number_in(rest.bytes[from..to].utf8_lossy(), scale)
  Nanoseconds.of(try (number * scale).round().to_int())
}

// Returns how many nanoseconds the number's unit is, or none if the number isn't the width. `label`
// has the words between "pulse" and the number, and `next` is the word after that.
fn scale_of(label: [Text], next: Str) -> F64? {
  is_plain = label.all(word => width_words.has(word) or nanoseconds_in(word) is not none)
  if nanoseconds_in(next) is some(scale) {
    return if is_plain or width_words.has(label[0]) { scale } else { none }
  }

  if not is_plain or next == "nm" or units.unit_named_in(next) is not none { return none }
  label.filter_map(word => nanoseconds_in(word)).first() else 1.0
}

// Before three digits of nanoseconds, a comma marks the thousands. Otherwise it's a decimal mark,
// or else it ends the cell, and what follows it hardly counts.
fn number_in(text: Str, scale: F64) -> F64? {
  (whole, some(rest)) = text.cut(',') else return text.to_float()
  digits = rest.cut(',').0
  if digits.is_empty() { return whole.to_float() }
  (if scale == 1.0 and digits.size == 3 {
    "{whole}{digits}"
  } else {
    "{whole}.{digits}"
  }).to_float()
}
