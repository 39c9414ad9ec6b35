// Bright breaks whose tails fall no faster than wet cable, and wet cable that isn't such a tail.
import ./long_shots { far_poles, is_searched, is_total, listed, long_shot, with_noise }
import ./sketches { headline }
import ./stretch
import ./survey { Survey }
import ./trace { Nanoseconds, Trace }

// The tail begins at the level `start`, and falls by `rate` decibels a kilometer.
fn bright_break(start: F64, rate: F64, pulse: Nanoseconds = 10_000, floor: F64 = -45.0) -> Trace {
  top = 1024.0 * F64(pulse) / 10_000.0
  long_shot(
    past => if past < top { -18.0 } else { max(floor, start - rate * (past - top) / 1000.0) },
    pulse: pulse,
  )
}

test "a bright break's slow tail is its blind stretch" {
  shot = bright_break(-28.0, 2.0)
  survey = Survey(shot)
  expect headline(shot, poles: far_poles()) == "Break 5,000 m past D"
  expect listed(survey) == "launch at 0.0, end at 80000.0" and is_total(survey, 16.0)
  expect stretch.measure(shot, survey, 83_000.0, 86_000.0).outcome is :blocked(_)
  expect headline(shot, poles: far_poles(last: 80_000)) == "The fiber is whole"
}

test "it's the same break wherever the tail starts, and however fast it falls" {
  shot = bright_break(each(-25.0, -28.0, -31.0, -34.0), each(1.0, 2.0, 4.0))
  expect headline(shot, poles: far_poles()) == "Break 5,000 m past D"
}

test "it's the same break at the longest pulse" {
  shot = bright_break(each(-28.0, -31.0), 1.0, pulse: 20_000)
  expect headline(shot, poles: far_poles()) == "Break 5,000 m past D"
}

test "the noise at the foot of a slow tail isn't the break" {
  set_time_limit(120s)
  expect is_searched(
    with_noise(bright_break(-28.0, 2.0, floor: -999.0), -45.0, each(0..100)),
    80_000,
  )
}

test "wet cable that has an end of its own isn't a tail, even after a connector" {
  (loss, spike) = each((0.0, 0.0), (0.3, 13.0))
  shot = long_shot(past => {
    if past >= 6000.0 { return -55.0 }
    -31.0 - loss - 0.002 * past + (if past < 1024.0 { spike } else { 0.0 })
  })

  survey = Survey(shot)
  expect headline(shot, poles: far_poles()) == "Break 11,000 m past D"
  expect headline(shot, poles: far_poles(last: 86_000)) == "The fiber is whole"
  expect is_total(survey, 28.0 + loss)
  expect listed(survey).contains("connector at 80000.0") == (spike > 0.0)
}

test "dry fiber that fades after a connector isn't a tail" {
  set_time_limit(120s)
  shot = long_shot(past => -31.3 - 0.0002 * past + (if past < 1024.0 { 13.0 } else { 0.0 }))
  expect Survey(with_noise(shot, -36.0, each(0..100))).ending == :fades
}
