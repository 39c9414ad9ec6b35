// Splices that are close together, as in a row of short drums or after a repair.
import ./cables { Cable, Joint }
import ./route { Pole }
import ./sketches { headline }

test "a row of six splices is listed as just that, and the fiber is whole" {
  loss = each(0.5, 0.4, 0.2, 0.1)
  joints = List.filled_by(6, i => Joint { at: 300 * (i + 1), loss })
  cable = Cable { spacing: 4, count: 800, end: 2100, joints }
  poles: List<Pole> = [
    Pole { name: "A", at: 0 },
    Pole { name: "B", at: 500 },
    Pole { name: "C", at: 1000 },
    Pole { name: "D", at: 2100 },
  ]
  expect headline(cable.trace(), poles: poles) == "The fiber is whole"
  expect cable.mistakes() == []
}

test "two or three close splices are each listed where they are" {
  places: List<Int> = each([3118, 3236], [3118, 3184], [2158, 2283, 2763])
  expect Cable { joints: places.map(at => Joint { at, loss: 0.2 }) }.mistakes() == []
}
