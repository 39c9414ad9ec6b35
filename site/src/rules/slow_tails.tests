// Bright breaks whose tails fall no faster than wet cable, and wet cable that isn't such a tail.
import random
import ../test_helpers/cables { Cable, long_haul_cable, with_noise }
import ../test_helpers/chance { between }
import ../test_helpers/findings { headline, is_searched, is_total, listed }
import ../test_helpers/routes { long_haul_route }
import ./stretch
import ./survey { Survey }
import ./trace { Nanoseconds, Trace }
import ./units

// The tail begins at the level `start`, and falls by `rate` decibels a kilometer.
fn bright_break(start: F64, rate: F64, pulse: Nanoseconds = 10_000, floor: F64 = -45.0) -> Trace {
  top = 1024.0 * F64(pulse) / 10_000.0
  long_haul_cable(pulse: pulse).trace_ending_in(past => if past < top {
    -18.0
  } else {
    max(floor, start - rate * (past - top) / 1000.0)
  })
}

test "a bright break's slow tail is its blind stretch" {
  shot = bright_break(-28.0, 2.0)
  survey = Survey(shot)
  expect headline(shot, long_haul_route()) == "Break 5,000 m past D"
  expect listed(survey) == "launch at 0.0, end at 80000.0" and is_total(survey, 16.0)
  expect stretch.measure(shot, survey, 83_000.0, 86_000.0).outcome is :blocked(_)
  expect headline(shot, long_haul_route(last: 80_000)) == "The fiber is whole"
}

test "it's the same break wherever the tail starts, and however fast it falls" {
  shot = bright_break(each(-25.0, -28.0, -31.0, -34.0), each(1.0, 2.0, 4.0))
  expect headline(shot, long_haul_route()) == "Break 5,000 m past D"
}

test "it's the same break at the longest pulse" {
  shot = bright_break(each(-28.0, -31.0), 1.0, pulse: 20_000)
  expect headline(shot, long_haul_route()) == "Break 5,000 m past D"
}

test "the noise at the foot of a slow tail isn't the break" {
  set_time_limit(120s)
  shot = with_noise(bright_break(-28.0, 2.0, floor: -999.0), -45.0, each(0..100))
  expect is_searched(shot, long_haul_route(), 80_000)
}

test "wet cable that has an end of its own isn't a tail, even after a connector" {
  (loss, spike) = each((0.0, 0.0), (0.3, 13.0))
  shot = long_haul_cable().trace_ending_in(past => {
    if past >= 6000.0 { return -55.0 }
    -31.0 - loss - 0.002 * past + (if past < 1024.0 { spike } else { 0.0 })
  })

  survey = Survey(shot)
  expect headline(shot, long_haul_route()) == "Break 11,000 m past D"
  expect headline(shot, long_haul_route(last: 86_000)) == "The fiber is whole"
  expect is_total(survey, 28.0 + loss)
  expect listed(survey).contains("connector at 80000.0") == (spike > 0.0)
}

test "dry fiber that fades after a connector isn't a tail" {
  set_time_limit(120s)
  shot = long_haul_cable()
    .trace_ending_in(past => -31.3 - 0.0002 * past + (if past < 1024.0 { 13.0 } else { 0.0 }))
  expect Survey(with_noise(shot, -36.0, each(0..100))).ending == :fades
}

// A spike that's a pulse long, at the point numbered `at`, and the slope after it. Its levels are
// measured from the fiber's. The slope begins at `shift`, and ends when it's `sudden` above the
// floor, which is `depth` down.
data Sinking {
  pulse: Nanoseconds = 10_000,
  at: Int = 5000,
  spike: F64 = 13.0,
  shift: F64 = -0.3,
  rate: F64 = 2.0,
  depth: F64 = 14.0,
  sudden: F64 = 0.0,
}

fn Sinking.cable(self) -> Cable { long_haul_cable(pulse: @pulse, at: @at) }

fn Sinking.trace(self) -> Trace { @cable().trace_ending_in(past => -31.0 + @level_past(past)) }

fn Sinking.level_past(self, meters: F64) -> F64 {
  top = 0.102 * F64(@pulse)
  level = @shift - @rate * (meters - top) / 1000.0
  if meters < top { @spike } else if level > @sudden - @depth { level } else { -@depth }
}

// The light ends at the spike, and the total is the fiber's alone, so no line is on the tail.
fn Sinking.expect_break(self, shot: Trace) {
  (survey, meters) = (Survey(shot), F64(@cable().end))
  expect listed(survey) == "launch at 0.0, end at {units.length(meters)}"
  expect is_searched(shot, long_haul_route(), units.length(meters))
    and is_total(survey, 0.0002 * meters)
}

test "a spike is the end if its tail is steep and brief, wherever that starts" {
  set_time_limit(240s)
  (pulse, seed) = (each(3000, 10_000, 20_000), each(0..60))
  var rng = random.new(seed)
  spike = rng.choice([2.0, 2.5, 4.0, 13.0]) else 2.0
  (shift, depth) = (between(edit rng, -1.9, min(1.9, spike - 0.5)), between(edit rng, 5.5, 14.0))
  slowest = max(0.8, (shift + depth) / (19.0 * 0.000102 * F64(pulse)))
  plan = Sinking {
    pulse,
    at: 800 + rng.below(4000),
    spike,
    shift,
    rate: if seed % 4 == 0 { slowest } else { between(edit rng, slowest, 4.9) },
    depth,
    sudden: if seed % 3 == 0 { min(4.5, shift + depth - 1.0) } else { 0.0 },
  }

  plan.expect_break(plan.trace())
}

test "a spike is the end if its tail starts far from the fiber's level, at any pulse" {
  set_time_limit(240s)
  (pulse, seed) = (each(1000, 3000, 10_000, 20_000), each(0..40))
  var rng = random.new(seed)
  shift = rng.choice([-3.0, -2.0, 2.0, 3.0, 6.0, 10.0, 13.0]) else 2.0
  depth = rng.choice([6.0, 10.0]) else 6.0
  plan = Sinking { pulse, at: 600, shift, rate: between(edit rng, 1.3, 4.9), depth }
  plan.expect_break(plan.trace())
}

test "noise never moves a bright break down its tail" {
  set_time_limit(240s)
  (pulse, shift) = (each(10_000, 20_000), each(-3.0, -1.0, 0.0, 0.7, 3.0, 6.0))
  plan = Sinking { pulse, shift, rate: each(1.0, 2.0, 4.0), depth: 999.0 }
  plan.expect_break(with_noise(plan.trace(), -45.0, each(0..4)))
}

test "a ghost on a slow tail isn't the break" {
  plan = Sinking { shift: each(-0.3, 3.0), rate: 1.0 }
  var shot = plan.trace()
  height = each(3.0, 8.0)
  for edit level in shot.levels[5400..5464] { level += height }
  plan.expect_break(shot)
}

test "a slope that misses any part of the rule is wet cable, and the spike is a connector" {
  plan = each(
    Sinking { spike: 1.5 },
    Sinking { rate: 0.7 },
    Sinking { pulse: 3000, rate: 1.0 },
    Sinking { sudden: 5.2 },
    Sinking { pulse: 20_000, rate: 1.0, sudden: 8.0 },
  )
  survey = Survey(plan.trace())
  expect survey.events[1].kind() == :connector and survey.events[1].measurement() is not none
  expect survey.ending == if plan.sudden > 0.0 { :stops } else { :fades }
}

test "a fall of under 5 dB in all only fades" {
  expect Survey(Sinking { shift: each(-0.3, 3.0), depth: 4.5 }.trace()).ending == :fades
}

test "a connector isn't the end if fiber, a deep loss or another break shows after it" {
  (dry, loss, bright) = each((3000.0, 0.0, 0.0), (0.0, 6.0, 0.0), (0.0, -3.0, 13.0))
  shot = long_haul_cable().trace_ending_in(past => {
    spike = if past < 1024.0 { 13.0 } else if 6000.0 <= past < 7024.0 { bright } else { 0.0 }
    wet = 0.0008 * max(0.0, past - dry) + (if past >= 6000.0 { loss } else { 0.0 })
    max(-50.0, -31.3 - 0.0002 * past - wet + spike)
  })

  event = Survey(shot).events[1]
  expect event.at == 80_000 and event.kind() == :connector
}
