// What the instrument records: the level of the returning light, at evenly spaced distances.
import json { Json }
import ./units { Length }

pub const min_samples = 50

pub type Nanoseconds = Int where 1 <= it <= 20_000, "must be from 1 to 20,000 ns"

// The light has to go out and come back, so a nanosecond covers about a tenth of a meter.
pub const meters_per_nanosecond = 0.102

// `start` and `spacing` are in meters. `levels` are in one-way decibels, as instruments show them.
pub data Trace {
  start: F64,
  spacing: F64,
  pulse: Nanoseconds,
  is_pulse_guessed: Bool = false,
  levels: List<F64>,
} where spacing > 0.0 and levels.size >= min_samples

pub Trace is Json

pub fn Trace.meters_at(self, index: Int) -> F64 { @start + F64(index) * @spacing }

pub fn Trace.distance_at(self, index: Int) -> Length { units.length(@meters_at(index)) }

// This only rules out distances that are too large for floats to keep in order.
pub spec fn Trace.is_earthly(self) -> Bool { @start.abs() <= 1e9 and @spacing <= 1e9 }

// A later sample is never nearer.
pub proof fn distances_keep_their_order(trace: Trace, near: Size, far: Size) {
  require near <= far and trace.is_earthly()
  claim trace.distance_at(near) <= trace.distance_at(far)

  prove F64(near) <= F64(far)
  prove F64(near) * trace.spacing <= F64(far) * trace.spacing
  prove trace.meters_at(near) <= trace.meters_at(far)
  prove trace.meters_at(near) * 10.0 <= trace.meters_at(far) * 10.0
  prove (trace.meters_at(near) * 10.0).round() <= (trace.meters_at(far) * 10.0).round()
}

pub fn Trace.end(self) -> F64 { @meters_at(@levels.size - 1) }

// Returns the sample that's nearest to a distance.
pub fn Trace.index_at(self, meters: F64) -> Int {
  ((meters - @start) / @spacing).round().to_int_clamped(0, @levels.size - 1)
}

// The width, unless it's only a guess.
pub fn Trace.known_pulse(self) -> Nanoseconds? {
  if @is_pulse_guessed { none } else { @pulse }
}

pub fn Trace.pulse_meters(self) -> F64 { F64(@pulse) * meters_per_nanosecond }

// Returns how many samples cover a length, which is at least one and at most all of them.
pub fn Trace.samples_in(self, meters: F64) -> Int {
  (meters / @spacing).round().to_int_clamped(1, @levels.size)
}

pub fn Trace.pulse_samples(self) -> Int { @samples_in(@pulse_meters()) }

// The share of a pulse that plain fiber scatters back, in decibels. It's the yardstick that turns
// a spike's height into a reflectance.
pub fn backscatter(pulse: Nanoseconds) -> F64 { 10.0 * F64(pulse).log10() - 80.0 }
