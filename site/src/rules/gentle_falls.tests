// Breaks with no spike, whose fall a long pulse smears so that it starts gently.
import ../test_helpers/cables { Cable, long_haul_cable }
import ../test_helpers/findings { headline, is_searched, is_total }
import ../test_helpers/routes { long_haul_route }
import ./survey { Survey }
import ./trace { Nanoseconds }
import ./units

test "a break with no spike is placed where its fall begins" {
  floor = each(-45.0, -37.0)
  shot = long_haul_cable()
    .trace_ending_in(past => if past < 800.0 { -31.0 - 0.0025 * past } else { floor })
  expect headline(shot, long_haul_route()) == "Break 5,000 m past D"
  expect is_searched(shot, long_haul_route(), 80_000) and is_total(Survey(shot), 16.0)
  expect headline(shot, long_haul_route(last: 80_000)) == "The fiber is whole"
}

// From the 5,000th point, the trace falls by `rate` decibels a kilometer for so many pulses. It's
// then `depth` under where that began, after a spike if it has one.
data Fall { pulse: Nanoseconds, pulses: F64, rate: F64, depth: F64 = 14.0, has_spike: Bool = false }

fn Fall.cable(self) -> Cable { long_haul_cable(pulse: @pulse) }

fn Fall.length(self) -> F64 { @pulses * 0.102 * F64(@pulse) }

fn Fall.level_past(self, meters: F64) -> F64 {
  if meters < @length() { return -31.0 - min(@depth, @rate * meters / 1000.0) }
  if @has_spike and meters < @length() + 0.102 * F64(@pulse) { -18.0 } else { -31.0 - @depth }
}

fn Fall.survey(self) -> Survey { Survey(@cable().trace_ending_in(past => @level_past(past))) }

// The end has to be one event, within two samples of this far past the start of the slope.
fn Fall.expect_end(self, past: F64) {
  survey = @survey()
  end = survey.end() else panic("it's a break")
  expect units.to_float(end.at).is_near(F64(@cable().end) + past, 2.0 * @cable().spacing)
  expect survey.events.size == 2 and end.count() == 1
}

test "a steeper slope that lasts up to a pulse is part of the fall, and adds to its depth" {
  set_time_limit(120s)
  fall = Fall {
    pulse: each(3000, 10_000, 20_000),
    pulses: each(0.4, 0.8, 1.0),
    rate: each(1.0, 2.5, 4.5),
    depth: each(5.05, 6.0, 14.0),
  }

  fall.expect_end(0.0)
}

test "a slope that lasts longer, or runs into a spike, is wet cable" {
  set_time_limit(120s)
  (pulses, has_spike) = each((1.25, false), (2.0, false), (0.6, true), (1.0, true))
  fall = Fall { pulse: each(3000, 10_000, 20_000), pulses, rate: each(0.5, 1.0, 2.0), has_spike }
  fall.expect_end(fall.length())
}

test "a gentle fall only fades if it's under 5 dB, or takes over a pulse to reach the noise" {
  fall = each(
    Fall { pulse: 10_000, pulses: 0.8, rate: 2.5, depth: 4.8 },
    Fall { pulse: 10_000, pulses: 9.0, rate: 4.0, depth: 6.0 },
    Fall { pulse: 20_000, pulses: 9.0, rate: 2.0, depth: 6.0 },
  )
  expect fall.survey().ending == :fades
}
