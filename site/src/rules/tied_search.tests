// How ties narrow the stretch to search, and leave the verdict alone.
import random
import ../test_helpers/cables { Cable, splices }
import ../test_helpers/findings { verdict_on, words_for }
import ../test_helpers/routes { both_ties, long_route }
import ../test_helpers/simulated { connector, cut, shoot, splice }
import ./events
import ./route { Pole, Route }
import ./route_text
import ./simulator { Feature }
import ./survey { Survey }
import ./units
import ./verdict

fn words(cable: Cable, line: Route = long_route(tied: both_ties)) -> Text {
  words_for(cable.trace(), line).in_full()
}

fn search_past(pole: Str, at: Str, from: Str, to: Str) -> Text {
  "Break {at} m past {pole}. Search from {from} m past {pole} to {to} m past {pole}."
}

test "the search goes by the fiber past the last tie that's confirmed" {
  expect words(Cable { end: 11_455, joints: splices([5202, 10_455]) })
    == search_past("C", "1,000", "986", "1,014")
  expect words(Cable { end: 8292, joints: splices([5202]) })
    == search_past("B", "2,900", "2,882", "2,918")

  // Only B is confirmed, so it's 12.2 m and 0.2% of 6,253 m.
  expect words(Cable { end: 11_455, joints: splices([5202]) })
    == search_past("C", "1,000", "975", "1,025")
}

test "a tie is confirmed by an event within a sample and half a pulse of it" {
  expect words(Cable { end: 8292, joints: splices([each(5196, 5208)]) })
    == search_past("B", "2,900", "2,882", "2,918")
  expect words(Cable { end: 8292, joints: splices(each([], [5195], [5209])) })
    == search_past("B", "2,900", "2,878", "2,922")
}

test "a tie isn't confirmed by several events together, a ghost, or a spike past the fall" {
  unconfirmed = search_past("B", "2,900", "2,878", "2,922")
  expect words(Cable { end: 8292, spikes: [(5202, -10.0)] })
    == search_past("B", "2,900", "2,882", "2,918")

  (cable, kind) = each(
    (Cable { end: 8292, spikes: [(5202, -10.0), (5222, -10.0)] }, events.Kind.group),
    (Cable { end: 8292, spikes: [(2601, 3.0), (5202, -14.0)] }, events.Kind.ghost),
    (Cable { end: 8292, spikes: [(10_455, -24.0)] }, events.Kind.stray),
  )
  expect Survey(cable.trace()).events
    .any(it => it.kind() == kind and (it.at == 5202 or it.at == 10_455))
  expect words(cable) == unconfirmed
}

test "a tie isn't confirmed by the fall itself, or if it doesn't fit" {
  expect words(Cable { end: 10_455 }).ends_with("Search from 4,974 m past B to 27 m past C.")
  expect words(Cable { end: 8292, joints: splices([5700]) }, line: long_route(tied: [("B", 5700)]))
    == words(Cable { end: 8292, joints: splices([5700]) }, line: long_route())
}

test "a tie near the instrument doesn't widen the search" {
  line = Route([Pole { name: "A", at: 0, coil: 500, tie: 500 }, Pole { name: "B", at: 5000 }])
  expect words(Cable { end: 1500, joints: splices([500]) }, line: line)
    == search_past("A", "1,000", "991", "1,009")
}

// The cable ends at 20,455 m of fiber. The usual tolerance there is 47 m, and the search's is 32 m.
test "a narrower search doesn't turn a whole fiber into a break, or lose the far end's spike" {
  joints = splices([5202, 10_455])
  expect words(Cable { end: each(20_415, 20_495), joints }).starts_with("The fiber is whole")
  expect words(Cable { end: 20_400, joints }) == search_past("D", "4,945", "4,913", "4,977")

  heavy = words(Cable { end: 11_455, joints, spikes: [(20_415, -24.0)] })
  expect heavy.starts_with("Heavy loss") and heavy.ends_with("986 m past C to 1,014 m past C.")
}

test "a blind stretch is still searched" {
  line = Route([Pole { name: "A", at: 4500, tie: 4500 }, Pole { name: "B", at: 5900 }])
  shot = shoot([splice(4500.0, 0.3), connector(5000.0, 0.5, reflectance: -17.0), cut(5025.0)])
  location = verdict_on(shot, line).end() else panic("it's broken")
  expect location.earliest.along == 4986.8 and location.latest.along >= 5025
}

// The true slack is from 1 to 3%, and the records say 2% and miss a coil before the closure.
test "a tied splice brings the search onto a break that the records would miss" {
  var rng = random.new(each(0..40))
  stretch = 1.01 + 0.02 * rng.float()
  (closure, fault) = (3500.0 + F64(rng.below(1000)), 50.0 + F64(rng.below(400)))
  features: List<Feature> = [
    splice((closure + 20.0 + 60.0) * stretch, 0.3),
    cut((closure + 40.0 + 60.0 + fault) * stretch, reflectance: -40.0),
  ]

  shot = shoot(features, seed: rng.below(1000))
  survey = Survey(shot)
  line = Route(
    [
      Pole { name: "A", at: units.length(closure), coil: 40, tie: survey.events[1].at },
      Pole { name: "B", at: 5800 },
    ],
    slack: 2,
  )

  location = verdict.judge(shot, survey, line).end() else panic("it's broken")
  expect location.earliest.along <= units.length(closure + fault) <= location.latest.along
}

test "the most poles can all be tied" {
  poles = List.filled_by(route_text.max_poles, i => Pole {
    name: "P{i}",
    at: units.length(4.0 * F64(i + 1)),
    tie: units.length(4.1 * F64(i + 1)),
  })

  expect Route(poles).ties.used.size == 5000
  expect words(Cable { end: 16_400, joints: splices([15_400]) }, line: Route(poles))
    == "Break at P3999. Search from 2 m past P3995 to 2 m past P4002."
}
