// An event is what the page reports: one mark, or several that can't be separated. This file keeps
// the rule about ghosts.
import ./echoes { Echo }
import ./fit { Measurement }
import ./marks { Cluster }
import ./trace { Trace }
import ./units { Decibels, Length }

// A loss is `total` where the light stops, and `unlit` beyond that, where there's none to lose.
// It's `unknown` if there's no fiber to fit a line to on one side.
pub type Loss = measured(Measurement) | total | unlit | unknown

// If the spike was clipped, the true reflectance is higher.
pub data Reflectance { decibels: Decibels, is_clipped: Bool }

// `at` and `last_at` are where its first and last marks begin, and the trace is clear again from
// `clear_at`. `echo` says that an echo would arrive here, whether or not that's all there is.
// In the dark, `strays` are where those of its spikes begin that no echo explains.
pub data Event {
  key number: Int,
  cluster: Cluster,
  at: Length,
  last_at: Length,
  clear_at: Length,
  loss: Loss,
  reflectance: Reflectance? = none,
  echo: Echo? = none,
  strays: List<Length> = [],
}

pub spec fn Event.is_placed_on(self, trace: Trace) -> Bool {
  @at == trace.distance_at(@cluster.span.from)
    and @last_at == trace.distance_at(@cluster.marks[@cluster.marks.size - 1].span.from)
    and @clear_at == trace.distance_at(@cluster.span.to)
    and every stray in @strays {
      any mark in @cluster.marks {
        mark.shape is :spike(_) and stray == trace.distance_at(mark.span.from)
      }
    }
}

// A stray is a spike out in the noise that isn't known to be a ghost.
pub type Kind = launch | splice | gainer | connector | ghost | group | end | stray | dip

pub fn Event.count(self) -> Size { @cluster.marks.size }

pub fn Event.measurement(self) -> Measurement? {
  if @loss is :measured(measured) { measured } else { none }
}

// A loss this small is one that fitted lines show on plain fiber.
const negligible_loss: Decibels = 0.02

// If the noise could hide a loss this large, the spike gets the benefit of the doubt.
const hidden_loss: Decibels = 0.1

pub fn shows_loss(measured: Measurement) -> Bool {
  measured.loss.abs() > max(measured.margin, negligible_loss)
}

fn Loss.is_ruled_out(self) -> Bool {
  match self {
    :measured(measured) =>
      not shows_loss(measured) and measured.loss + measured.margin <= hidden_loss
    :unlit => true
    :total | :unknown => false
  }
}

pub fn Event.kind(self) -> Kind {
  // A ghost is a lone spike, at an echo's distance, that takes no light.
  claim (result is :ghost)
    == (@count() == 1
      and @cluster.marks[0].shape is :spike(_)
      and @echo is not none
      and @loss.is_ruled_out())

  // Nobody is told to ignore a break, a loss that wasn't measured, or one that is or might be real.
  claim if @loss is :total { result is :end }
  claim if @loss is :unknown { result is not :ghost }
  claim if @loss is :measured(measured) and result is :ghost {
    measured.loss <= 0.05
      and measured.loss + measured.margin <= 0.1
      and (measured.loss <= 0.02 or measured.loss <= measured.margin)
  }

  // The loss of several events is never put down to one splice or connector.
  claim if @count() > 1 { result is :launch | :group | :end }

  shape = @cluster.marks[0].shape
  if @loss is :total { return :end }
  if shape is :launch { return :launch }
  if @count() > 1 { return :group }
  if shape is :dip { return :dip }
  if shape is not :spike(_) {
    return if (@measurement()?.loss else 0) < 0 { :gainer } else { :splice }
  }

  if @echo is not none and @loss.is_ruled_out() { return :ghost }
  if @loss is :unlit { :stray } else { :connector }
}

// Only a lone event that's really out on the fiber can be at a pole.
pub fn Event.can_be_tied(self) -> Bool {
  claim result == match @kind() {
    :launch | :ghost | :group | :dip => false
    :splice | :gainer | :connector | :stray => true
    :end => @count() == 1 and @cluster.marks[0].shape is not :launch
  }

  @count() == 1 and @cluster.marks[0].shape is not :launch and @kind() is not :ghost | :dip
}

// Whether it begins within a sample and half a pulse of this distance.
pub fn Event.begins_near(self, fiber: Length, trace: Trace) -> Bool {
  // The limit is rounded to a tenth of a meter.
  spec excess = F64((@at - fiber).abs().units) / 10.0 - (trace.spacing + 0.051 * F64(trace.pulse))
  claim if trace.spacing <= 1000.0 {
    if result { excess <= 0.06 } else { excess > 0.0 }
  }

  (@at - fiber).abs() <= units.length(trace.spacing + trace.pulse_meters() / 2.0)
}

// The most that this event should lose. The limits for each part are those of TIA-568.
pub fn Event.allowance(self) -> Decibels { @cluster.marks.sum(mark => allowance_for(mark.shape)) }

fn allowance_for(shape: marks.Shape) -> Decibels {
  if shape is :spike(_) { 0.75 } else { 0.3 }
}

pub fn Event.is_too_lossy(self) -> Bool { (@measurement()?.loss else 0) > @allowance() }
