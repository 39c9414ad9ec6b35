// The line and the traces that the tests of ties share.
import ../rules/trace { Trace }

// There are 25,000 points, a meter apart. Each splice loses 0.2 dB, and each of `spikes` is a
// distance and the level of the ten points from there.
pub fn long_trace(fall: Int, splices: List<Int> = [], spikes: List<(Int, F64)> = []) -> Trace {
  levels = List.filled_by(25_000, x => {
    if spikes.first_where(((at, _)) => at <= x < at + 10) is some((_, level)) { return level }
    if x >= fall { return -35.0 }
    (-15.0 - 0.0002 * F64(x) - 0.2 * F64(splices.count(at => at <= x))).round_to(4)
  })

  Trace { start: 0.0, spacing: 1.0, pulse: 100, levels }
}
