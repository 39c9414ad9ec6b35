// The line and the traces that the tests of ties share.
import ../rules/route { Pole, Route }
import ../rules/ties { Slack }
import ../rules/trace { Trace }
import ../rules/units { Length }

// Five poles, 5 km apart, with a coil of 200 m on B. Each of `tied` is a pole's name and its tie.
pub fn long_poles(tied: List<(Text, Length)> = []) -> List<Pole> {
  poles = [
    Pole { name: "A", at: 0 },
    Pole { name: "B", at: 5000, coil: 200 },
    Pole { name: "C", at: 10_000 },
    Pole { name: "D", at: 15_000 },
    Pole { name: "E", at: 20_000 },
  ]

  poles.map(pole => Pole { ..pole, tie: tied.first_where(it => it.0 == pole.name).map(it => it.1) })
}

pub fn long_route(tied: List<(Text, Length)> = [], slack: Slack = 0) -> Route {
  Route(long_poles(tied: tied), slack: slack)
}

// These imply 2% of slack as far as B, and 3% from there to C.
pub const both_ties: List<(Text, Length)> = [("B", 5202), ("C", 10_455)]

// There are 25,000 points, a meter apart. Each splice loses 0.2 dB, and each of `spikes` is a
// distance and the level of the ten points from there.
pub fn long_trace(fall: Int, splices: List<Int> = [], spikes: List<(Int, F64)> = []) -> Trace {
  levels = List.filled_by(25_000, x => {
    if spikes.first_where(((at, _)) => at <= x < at + 10) is some((_, level)) { return level }
    if x >= fall { return -35.0 }
    (-15.0 - 0.0002 * F64(x) - 0.2 * F64(splices.count(at => at <= x))).round_to(4)
  })

  Trace { start: 0.0, spacing: 1.0, pulse: 100, levels }
}
