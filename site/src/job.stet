// The job in hand: a trace, its route, and all that follows from the two.
import ./rules/samples { Sample }
import ./rules/survey { Survey }
import ./rules/trace { Nanoseconds }
import ./rules/verdict as verdicts

pub var sample = Sample.storm
var sample_pulse: Nanoseconds = 100
var mystery_seed = Random.below(1_000_000)

// This changes whenever another trace is opened, but not when the same fiber is shot again.
pub var opened_count = 0

pub live site = @sample.site(seed: @mystery_seed)
pub live trace = @site.shoot(@sample_pulse)
pub live route = @site.route
pub live survey = Survey(@trace)
pub live verdict = verdicts.judge(@trace, @survey, @route)

pub fn open(chosen: Sample) {
  @sample = chosen
  @sample_pulse = 100
  @opened_count += 1
}

pub fn new_mystery() {
  @mystery_seed = Random.below(1_000_000)
  open(:mystery)
}

pub fn set_pulse(pulse: Nanoseconds) { @sample_pulse = pulse }
