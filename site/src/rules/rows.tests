// Splices that are close together, as in a row of short drums or after a repair.
import random
import ../test_helpers/cables { Cable, Joint, splices }
import ../test_helpers/findings { headline }
import ./route { Pole, Route }

test "a row of six splices is listed as just that, and the fiber is whole" {
  loss = each(0.5, 0.4, 0.2, 0.1)
  joints = List.filled_by(6, i => Joint { at: 300 * (i + 1), loss })
  cable = Cable { spacing: 4, count: 800, end: 2100, joints }
  poles: List<Pole> = [
    Pole { name: "A", at: 0 },
    Pole { name: "B", at: 500 },
    Pole { name: "C", at: 1000 },
    Pole { name: "D", at: 2100 },
  ]
  expect headline(cable.trace(), Route(poles)) == "The fiber is whole"
  expect cable.mistakes() == []
}

test "two or three close splices are each listed where they are" {
  places: List<Int> = each([3118, 3236], [3118, 3184], [2158, 2283, 2763])
  expect Cable { joints: splices(places) }.mistakes() == []
}

// Its splices are from `nearest` to `farthest` samples apart, and are all alike for an odd seed.
fn random_row(seed: Int, cable: Cable, nearest: Int, farthest: Int) -> Cable {
  var rng = random.new(seed), joints = List<Joint>(), at = 150
  spacing = cable.spacing.to_int() else panic("it's a length")
  usual = 0.1 + 0.4 * rng.float()
  while joints.size < 12 and (at + nearest) * spacing < cable.end {
    loss = if seed % 2 == 1 { usual } else { 0.1 + 0.4 * rng.float() }
    joints.push(Joint { at: at * spacing, loss })
    at += nearest + rng.below(farthest - nearest)
  }

  Cable { ..cable, joints, seed }
}

test "every splice in a row is found and measured, however the row is spaced or sampled" {
  set_time_limit(120s)
  (pulse, spacing) = each((30, 4), (100, 1), (100, 4), (300, 8), (1000, 8), (1000, 32))
  cable = Cable { pulse, spacing: F64(spacing), count: 1000, end: 800 * spacing }
  nearest = 20 + 3 * cable.pulse_meters() / spacing
  expect random_row(each(0..40), cable, nearest, nearest + each(10, 120)).mistakes() == []
}

test "every splice is found on a noisy 26 km line with a point every 32 m" {
  set_time_limit(120s)
  cable = Cable { pulse: 1000, spacing: 32, count: 1000, end: 25_984, noise: each(0.005, 0.015) }
  expect random_row(each(0..60), cable, 45, 80).mistakes() == []
}

test "a second splice is found at any distance that leaves room for a line" {
  set_time_limit(120s)
  joints: List<Joint> = [
    Joint { at: 1000, loss: 0.2 },
    Joint { at: 1000 + each(40..160), loss: each(0.1, 0.2, 0.5) },
  ]
  expect Cable { count: 2500, end: 2000, joints }.mistakes() == []
}
