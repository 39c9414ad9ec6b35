// The routes that the tests share. Each has five poles, from A to E.
import ../rules/route { Pole, Route }
import ../rules/ties { Slack }
import ../rules/units { Length }

// The poles are 500 m apart, with a coil of 50 m on B.
pub fn short_route(slack: Slack = 0) -> Route {
  poles = [
    Pole { name: "A", at: 0 },
    Pole { name: "B", at: 500, coil: 50 },
    Pole { name: "C", at: 1000 },
    Pole { name: "D", at: 1500 },
    Pole { name: "E", at: 2000 },
  ]

  Route(poles, slack: slack)
}

// The poles are 5 km apart, with a coil of 200 m on B. Each of `tied` is a pole's name and its tie.
pub fn long_route(tied: List<(Text, Length)> = [], slack: Slack = 0) -> Route {
  poles = [
    Pole { name: "A", at: 0 },
    Pole { name: "B", at: 5000, coil: 200 },
    Pole { name: "C", at: 10_000 },
    Pole { name: "D", at: 15_000 },
    Pole { name: "E", at: 20_000 },
  ]

  Route(
    poles.map(pole => Pole {
      ..pole,
      tie: tied.first_where(it => it.0 == pole.name).map(it => it.1),
    }),
    slack: slack,
  )
}

// On the long route, these imply 2% of slack as far as B, and 3% from there to C.
pub const both_ties: List<(Text, Length)> = [("B", 5202), ("C", 10_455)]

// The poles are 25 km apart, unless the last is moved, and have no coils.
pub fn long_haul_route(last: Length = 100_000) -> Route {
  Route([
    Pole { name: "A", at: 0 },
    Pole { name: "B", at: 25_000 },
    Pole { name: "C", at: 50_000 },
    Pole { name: "D", at: 75_000 },
    Pole { name: "E", at: last },
  ])
}
