// Breaks with no spike, whose fall a long pulse smears so that it starts gently.
import ./long_shots { far_poles, is_searched, is_total, long_shot }
import ./sketches { headline }
import ./survey { Survey }

test "a break with no spike is placed where its fall begins" {
  floor = each(-45.0, -37.0)
  shot = long_shot(past => if past < 800.0 { -31.0 - 0.0025 * past } else { floor })
  expect headline(shot, poles: far_poles()) == "Break 5,000 m past D"
  expect is_searched(shot, 80_000) and is_total(Survey(shot), 16.0)
  expect headline(shot, poles: far_poles(last: 80_000)) == "The fiber is whole"
}
