import ../test_helpers/routes { both_ties, long_route }

fn lane() -> Route {
  poles = List.filled_by(6, i => Pole {
    name: "P{i}",
    at: units.length(100.0 * F64(i)),
    coil: if i is 1 | 3 { 50 } else { 0 },
  })

  Route(poles, slack: 2)
}

fn drawn(from: F64, to: F64, width: F64) -> PoleLine {
  within = Frame {
    meters: Range { from, to },
    levels: Range { from: 0.0, to: 1.0 },
    across: Range { from: 0.0, to: width },
    up: Range { from: 100.0, to: 0.0 },
  }

  PoleLine(lane(), within)
}

test "only the poles in view are drawn, and their neighbors" {
  expect drawn(150.0, 250.0, 100.0).poles.map(it => (it.pole.name, it.x))
    == [("P1", -50.0), ("P2", 50.0), ("P3", 150.0)]
}

test "the wire sags most in the middle of a span" {
  line = drawn(0.0, 500.0, 500.0)
  expect [100.0, 150.0, 200.0, 900.0].map(x => line.wire_at(x)) == [12.0, 32.0, 12.0, 12.0]
}

test "when names are crowded, the poles with coils keep theirs" {
  expect drawn(0.0, 500.0, 100.0).labeled(Range { from: 0.0, to: 100.0 }).map(it => it.pole.name)
    == ["P1", "P3"]
}

test "a coil starts after the earlier coils and the slack" {
  expect coils_of(lane()) == [
    Coil { along: 100.0, fiber: Range { from: 102.0, to: 153.0 } },
    Coil { along: 300.0, fiber: Range { from: 357.0, to: 408.0 } },
  ]
}

test "a coil takes up the fiber that the ties on each side of its middle give it" {
  expect coils_of(long_route(tied: both_ties))
    == [Coil { along: 5000.0, fiber: Range { from: 5100.0, to: 5305.0 } }]
}
