// The traces that the tests of stretches share. Each is `long_trace`, with its fall at 18,000 m.
import ../rules/trace { Trace }
import ./tied_lines { long_trace }

pub fn plain() -> Trace { long_trace(18_000) }

// Adds to the level at each meter before the fall.
pub fn altered(change: fn(Int) -> F64) -> Trace {
  var shot = plain()
  for x in 0..18_000 { shot.levels[x] = (shot.levels[x] + change(x)).round_to(4) }
  shot
}

// It loses an extra 0.3 dB a kilometer from 8,000 to 12,000 m.
pub fn wet() -> Trace { altered(x => -0.0003 * F64(x.clamp(8000, 12_000) - 8000)) }

pub fn rippled() -> Trace {
  altered(x => if x % 2 == 0 { 0.02 } else { -0.02 })
}
