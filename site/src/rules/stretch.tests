import ../test_helpers/cables { Cable, Wet, splices }
import ../test_helpers/routes { long_route }
import ../test_helpers/simulated { connector, cut, shoot, splice }
import ./route { Route }
import ./verdict
import ./wording

fn results(shot: Trace, ends: List<(Length, Length)>) -> List<Text> {
  found = Survey(shot)
  judged = verdict.judge(shot, found, Route())
  ends.map(((one, other)) => {
    measured = measure(shot, found, units.to_float(one), units.to_float(other))
    wording.stretch_result(measured, shot, judged)
  })
}

test "each distance goes to the nearest sample, in either order, and both are fitted" {
  shot = Cable {}.trace()
  found = Survey(shot)
  measured = measure(shot, found, 4000.4, 999.6)
  expect (measured.from, measured.to) == (1000, 4000)
  expect measured.line()?.span == Span { from: 1000, to: 4001 }
  expect measured == measure(shot, found, 1000.0, 4000.0)
}

test "wet cable is steeper, and the cable after it isn't" {
  shot = Cable { wet: [Wet { from: 8000, to: 12_000 }] }.trace()
  expect results(shot, [(8500, 11_500), (13_000, 17_000), (6000, 10_000)]) == [
    "It loses 1.50 dB, at 0.500 dB/km.",
    "It loses 0.80 dB, at 0.200 dB/km.",
    "It loses 1.40 dB, at 0.350 dB/km.",
  ]
}

test "the loss is the line's fall, and not the gap between the two samples" {
  shot = Cable { ripple: 0.02 }.trace()
  expect (shot.levels[1000] - shot.levels[4001]).is_near(0.64, 0.001)
  expect results(shot, [(1000, 4001)]) == ["It loses 0.60 dB, at 0.200 dB/km."]
}

test "a rise has a minus sign" {
  shot = Cable { wet: [Wet { from: 8000, to: 12_000, extra: -0.3 }] }.trace()
  expect results(shot, [(11_000, 9000)]) == ["It loses −0.20 dB, at −0.100 dB/km."]
}

test "the loss is only rounded once" {
  expect results(Cable {}.trace(), [(1000, 4023), (1000, 4027)])
    == ["It loses 0.60 dB, at 0.200 dB/km.", "It loses 0.61 dB, at 0.200 dB/km."]
}

test "a line needs two pulses' length, and at least 10 samples" {
  short = "It's too short to measure. With this pulse, a line needs 20 samples, or about 19 m."
  expect results(Cable {}.trace(), [(2000, 2000), (2000, 2010), (2000, 2018), (2000, 2019)])
    == [short, short, short, "It loses 0.00 dB, at 0.200 dB/km."]
  expect results(Trace { ..Cable {}.trace(), pulse: 10 }, [(2000, 2008), (2000, 2009)]) == [
    "It's too short to measure. With this pulse, a line needs 10 samples, or about 9 m.",
    "It loses 0.00 dB, at 0.200 dB/km.",
  ]
}

test "a stretch may end on the last lit sample, and no later" {
  dark = "It reaches into the dark, where there's only noise to measure."
  expect results(Cable {}.trace(), [(17_000, 17_999), (17_000, 18_000), (19_000, 22_000)])
    == ["It loses 0.20 dB, at 0.200 dB/km.", dark, dark]
}

// There's a sample every 2 m, from 1,000 m to 50,998 m, and the fiber outlasts them.
test "a stretch may reach half a sample outside the trace, and no more" {
  shot = Trace { ..Cable { end: 25_000 }.trace(), start: 1000.0, spacing: 2.0 }
  outside = "It reaches outside the trace, which runs from 1,000 m to 50,998 m."
  expect results(shot, [(48_998, 50_999), (48_998, 50_999.1), (998.9, 5000), (0, 500)])
    == ["It loses 0.20 dB, at 0.100 dB/km.", outside, outside, outside]

  measured = measure(shot, Survey(shot), 1e6, 2000.9)
  expect (measured.from, measured.to) == (2000, 1_000_000)
}

test "no line is fitted through the launch, a connector or a splice, but one may touch them" {
  shot = Cable { joints: splices([3000, 9000]), spikes: [(3000, -10.0)] }.trace()
  advice = "No line is fitted through an event or its blind stretch, so keep to one side of it."
  launch = "It runs into event 1 (Launch), which covers 0 m to 14 m. {advice}"
  spike = "It runs into event 2 (Connector), which covers 3,000 m to 3,014 m. {advice}"
  step = "It runs into event 3 (Splice or bend), which covers 9,000 m to 9,010 m. {advice}"
  clear = "It loses 0.20 dB, at 0.200 dB/km."
  expect results(shot, [(0, 1000), (14, 1000), (15, 1000)]) == [launch, launch, clear]
  expect results(shot, [(2000, 2999), (2000, 3000), (3014, 4000), (3015, 4000)])
    == [clear, spike, spike, clear]
  expect results(shot, [(2000, 10_000), (3002, 3004), (8000, 10_000)]) == [spike, spike, step]
}

// The textbook's sums, over distances and not over samples. Returns the decibels a kilometer.
fn plain_rate(shot: Trace, first: Int, last: Int) -> F64 {
  points =
    List.filled_by(last - first + 1, i => (shot.meters_at(first + i), shot.levels[first + i]))
  (count, xs, ys) = (F64(points.size), points.sum(it => it.0), points.sum(it => it.1))
  (xxs, xys) = (points.sum(it => it.0 * it.0), points.sum(it => it.0 * it.1))
  -1000.0 * (count * xys - xs * ys) / (count * xxs - xs * xs)
}

test "on a noisy line, each stretch is refused or agrees with the textbook's least squares" {
  features = [splice(900.0, 0.2), connector(2500.0, 0.5, reflectance: -30.0), cut(5000.0)]
  shot = Trace { ..shoot(features, seed: each(1, 2)), start: 30.0, spacing: 1.25 }
  found = Survey(shot)
  var fitted = 0
  for first in 0..6000 by 173 {
    for last in first..6000 by 97 {
      (near, far) = (shot.distance_at(first), shot.distance_at(last))
      measured = measure(shot, found, units.to_float(far), units.to_float(near))
      expect measured == measure(shot, found, units.to_float(near), units.to_float(far))
      is_clear = found.events.all(it => far < it.at or it.clear_at <= near)
      expect (measured.line() is not none) == (is_clear and last > first and last < 5000)

      line = measured.line() else continue
      rate = plain_rate(shot, first, last)
      expect units.to_level(line.attenuation(shot.spacing)).is_near(rate, 0.00051)
      expect line.fall().is_near(rate * 1.25 * F64(last - first) / 1000.0, 1e-6)
      fitted += 1
    }
  }

  expect fitted > 200
}

test "the places are worded as a search's limits are" {
  places = [(1000.0, 4000.0), (5100.0, 10_200.0), (5050.0, 5150.0)].map(((from, to)) => {
    ends = Stretch { from: units.length(from), to: units.length(to), outcome: :dark }
    wording.stretch_places(long_route(), ends)
  })

  expect places == [
    "From 1,000 m past A to 4,000 m past A.",
    "From the coil at B to C.",
    "The whole stretch is in the coil at B.",
  ]
}
