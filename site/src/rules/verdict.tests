import ../test_helpers/simulated { connector, cut, shoot, splice }
import ./route { Pole }

// There are 4,000 m of route and 4,200 m of cable, which holds 4,242 m of fiber.
fn line() -> Route {
  poles = [
    Pole { name: "A", at: 0 },
    Pole { name: "B", at: 1000, coil: 100 },
    Pole { name: "C", at: 3000, coil: 100 },
    Pole { name: "D", at: 4000 },
  ]

  Route(poles, slack: 1)
}

fn judged(trace: Trace, route: Route = line()) -> Verdict { judge(trace, Survey(trace), route) }

fn ending_at(meters: F64) -> Verdict { judged(shoot([cut(meters, reflectance: -40.0)])) }

test "a break is placed by taking off the slack and the coils before it" {
  :broken(location) = ending_at(2121.0) else panic("it's broken")
  expect location.place == Place { along: 2000, passed: 2 }

  // The doubt is 1 + 5.1 + 4.2 m of fiber, which is 10.2 m of cable. The far side is longer, as
  // the spike blinds the trace for 28 m, and a break could hide in the first 17.8 of them.
  expect (location.earliest.along, location.latest.along) == (1989.8, 2017.6)
}

test "a break deep in a coil leaves only one pole to visit" {
  :broken(location) = ending_at(1060.0) else panic("it's broken")
  expect (location.earliest.along, location.latest.along) == (1000, 1000)
}

test "a fiber as long as the route, but not its coils, is broken" {
  expect ending_at(4040.0) is :broken(_)
  expect ending_at(4220.0) is :broken(_)
  expect ending_at(4226.0) is :unclear(_)
  expect ending_at(each(4230.0, 4242.0, 4255.0)) is :whole(_)
  expect ending_at(4260.0) is :beyond_route(_)
}

test "without poles, an end is only an end" {
  expect judged(shoot([cut(2000.0, reflectance: -40.0)]), route: Route()) == :no_route(2000)
}

test "no place is named when the trace shows no end" {
  expect judged(shoot([])) is :runs_off(_)
  expect judged(shoot([splice(500.0, 3.0), splice(1000.0, 3.0)], signal: 10.0)) is :fades(_)
  expect judged(shoot([cut(each(0.5, 15.0))])) is :no_light
}

test "any levels at all get a verdict" (levels: List<i8>, repeats: u8, pulse: trace.Nanoseconds) {
  var padded = levels.flat_map(level => List.filled(1 + Int(repeats % 40), F64(level) / 4.0))
  padded.grow_by(trace.min_samples, padded.last() else 0.0)
  odd = Trace { start: 0.0, spacing: each(0.1, 8.0), pulse, levels: padded }
  _ = judged(odd)
  _ = Survey(odd).total_loss()
}

test "the search takes in a break that hides in a connector's blind stretch" {
  trace = shoot([connector(2000.0, 0.5, reflectance: -17.0), cut(2290.0)], pulse: 1000)
  :broken(location) = judged(trace) else panic("it's broken")
  expect location.latest.along >= line().place_of(2290).along
}

test "a ghost just past a break doesn't make the fiber whole" {
  fiber = [connector(2120.0, 0.5, reflectance: -17.0), cut(4000.0, reflectance: -30.0)]
  expect judged(shoot(fiber, pulse: 1000, port: -18.0)) is :unclear(_)
}

fn vouched_for(trace: Trace) -> Length {
  :runs_off(location) = judged(trace) else panic("it runs off")
  location.fiber
}

test "plain fiber is vouched for to its last sample, even past a deep loss" {
  expect vouched_for(shoot([])) == 5999
  expect vouched_for(shoot([connector(1000.0, 0.5), splice(3000.0, each(0.3, 7.0))])) == 5999
}

test "nothing is vouched for past an event with no room for a line after it" {
  expect (vouched_for(shoot([splice(5972.0, 3.0)], seed: each(1..5))) - 5972).abs() <= 3
  expect vouched_for(shoot([connector(5960.0, 0.5)], seed: each(1..5))) == 5960
}

test "nothing is vouched for past a deep loss unless what follows slopes as fiber" {
  var shot = shoot([splice(5800.0, 7.0)])
  for i in 5800..6000 { shot.levels[i] += 0.0005 * F64(i - 5800) }
  expect Survey(shot).events.map(event => event.measurement() is not none) == [false, true]
  expect vouched_for(shot) == 5800
}

test "noise isn't fiber just because the end of the range is padded far below it" {
  var shot = shoot([cut(2121.0, reflectance: -40.0)])
  for i in 4242..6000 { shot.levels[i] = -65.535 }
  :broken(location) = judged(shot) else panic("it's broken")
  expect location.fiber == 2121
}
