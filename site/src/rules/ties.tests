import ../test_helpers/cables { Cable }
import ../test_helpers/findings { headline }
import ../test_helpers/routes { both_ties, long_route }
import ./route { Place, Pole, Route }

fn slacks(line: Route) -> List<Percent?> { line.ties.used.map(tie => tie.implied_slack()) }

test "the fiber is spread evenly from tie to tie, and the slack applies past the last" {
  line = long_route(tied: both_ties)
  expect slacks(line) == [2, 3]
  expect line.place_of(5202) == Place { along: 5000, passed: 1, into_coil: 100 }
  expect line.place_of(10_455) == Place { along: 10_000, passed: 3 }
  expect [2550.0, 8292.0, 11_455.0].map(it => line.place_of(units.length(it)).along)
    == [2500, 7900, 11_000]
  expect [line.fiber_for(5000), line.fiber_for(10_200), line.fiber_for(15_200)]
    == [5100.0, 10_455.0, 15_455.0]
  expect long_route(tied: both_ties, slack: 2).place_of(11_455).along == 10_980.4
}

test "a tie at the last pole settles whether the fiber is whole" {
  expect headline(Cable { end: 20_604 }.trace(), long_route()) == "The fiber outruns the route"

  line = long_route(tied: [("E", 20_604)])
  expect slacks(line) == [2]
  expect headline(Cable { end: each(20_604, 20_570) }.trace(), line) == "The fiber is whole"
  expect headline(Cable { end: 20_502 }.trace(), line) == "Break 4,900 m past D"
  expect headline(Cable { end: 12_444, spikes: [(20_604, -24.0)] }.trace(), line)
    == "Heavy loss 2,000 m past C"
}

test "a tie is at the far end of a launch lead or of the last coil, and in the middle of any other" {
  line = Route([
    Pole { name: "A", at: 0, coil: 500, tie: 495 },
    Pole { name: "B", at: 1000, coil: 30.5, tie: 1520 },
    Pole { name: "C", at: 2000, coil: 40, tie: 2600 },
  ])
  expect line.ties.used.map(tie => tie.at.cable) == [500, 1515.2, 2570.5]
  expect slacks(line) == [-1, 0.97, 2.34]
}

test "a tie that doesn't fit has no effect, until the route is changed to fit it" {
  var poles = long_route(tied: [("B", 5700), ("C", 10_455)]).poles
  expect Route(poles).ties.misfits.map(tie => (tie.pole, tie.implied_slack())) == [(1, 11.76)]
  expect slacks(Route(poles)) == [2.5] and Route(poles).place_of(11_455).along == 11_000

  poles[1].at = 5500
  expect Route(poles).ties.misfits.is_empty() and slacks(Route(poles)) == [1.79, 3.37]
}

test "a tie may be up to 10% out, either way" {
  (tie, count) = each((5610.0, 1), (4590.0, 1), (5610.1, 0), (4589.9, 0))
  expect long_route(tied: [("B", units.length(tie))]).ties.used.size == count
}

test "a tie needs some cable since the one before" {
  line = Route([
    Pole { name: "A", at: 0, tie: 0 },
    Pole { name: "B", at: 100, tie: 102 },
    Pole { name: "C", at: 100, tie: 102 },
  ])
  expect line.ties.misfits.map(tie => (tie.pole, tie.implied_slack())) == [(0, none), (2, none)]
}

test "the longest fiber can be in a cable that's longer still" {
  line = Route([Pole { name: "A", at: 1_000_000, coil: 100_000, tie: 1_000_000 }])
  expect line.place_of(1_000_000) == Place { along: 1_000_000, passed: 1 }
  expect line.place_of(950_000) == Place { along: 1_000_000, passed: 0, into_coil: 45_000 }
}

// A plain model, in whole meters of cable: the points that it keeps, starting with the instrument.
fn kept_points(poles: [Pole]) -> List<(F64, F64)> {
  var points: List<(F64, F64)> = [(0.0, 0.0)]
  for index, pole in poles {
    fiber = units.to_float(pole.tie else continue)
    share = if pole.at == 0 or index + 1 == poles.size { 1.0 } else { 0.5 }
    cable = units.to_float(pole.at + poles[..index].sum(it => it.coil))
      + share * units.to_float(pole.coil)
    (last_cable, last_fiber) = points[points.size - 1]
    ratio = (fiber - last_fiber) / (cable - last_cable)
    if cable > last_cable and 0.9 - 1e-9 <= ratio <= 1.1 + 1e-9 { points.push((cable, fiber)) }
  }

  points
}

// Each step is a span, a coil, and how far out the pole's tie is, if it has one.
test "agrees with a plain model" (steps: List<(u8, u8, i8?)>, slack: Slack, share: u8) {
  var poles = List<Pole>(), at = 0.0, coiled = 0.0
  for (span, coil, error) in steps {
    at += F64(span)
    tie = error.map(it => units.length(at + coiled + F64(coil) / 2.0 + F64(it) / 5.0))
    poles.push(Pole { name: "", at: units.length(at), coil: units.length(F64(coil)), tie })
    coiled += F64(coil)
  }

  (line, points) = (Route(poles, slack: slack), kept_points(poles))
  expect line.ties.used.map(it => (units.to_float(it.at.cable), units.to_float(it.at.fiber)))
    == points[1..]
  expect line.ties.used.size + line.ties.misfits.size == poles.count(pole => pole.tie is not none)

  fiber = units.length((at + coiled) * F64(share) / 200.0)
  meters = units.to_float(fiber)
  (from_cable, from_fiber) = points.last_where(it => it.1 <= meters) else panic("it starts at 0")
  ratio = points
      .first_where(it => it.1 > meters)
      .map(it => (it.1 - from_fiber) / (it.0 - from_cable))
    else (1.0 + F64(slack.units) / 10_000.0)
  cable = line.cable_for(fiber)
  expect units.to_float(cable).is_near(from_cable + (meters - from_fiber) / ratio, 0.0501)
  expect line.fiber_for(cable).is_near(meters, 0.0551)
}
