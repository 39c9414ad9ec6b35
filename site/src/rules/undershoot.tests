// Dips that the trace comes back from, as when a dazzled receiver undershoots.
import random
import ../test_helpers/cables { Cable, Dip, Joint }
import ../test_helpers/findings { headline }
import ../test_helpers/routes { long_route }
import ./survey { Survey }
import ./units

fn undershot(length: Int) -> Cable {
  Cable { joints: [Joint { at: 9000, loss: 0.5, spike: 12.0 }], dips: [Dip { from: 9010, length }] }
}

test "a dip after a reflection doesn't hide the fiber beyond it" {
  cable = undershot(each(11, 30))
  expect headline(cable.trace(), long_route()) == "Break 2,800 m past D"
  expect cable.mistakes() == []
}

test "a dip that the trace never comes back from is a break" {
  expect headline(undershot(25_000).trace(), long_route()) == "Break 3,800 m past B"
}

test "one low sample makes no event but itself" {
  shot = Cable { dips: [Dip { from: 6000, length: 1 }] }.trace()
  survey = Survey(shot)
  expect survey.events.map(it => (it.at, it.measurement()?.loss))
    == [(0, none), (6000, 0), (18_000, none)]
  expect survey.total_loss() == 3.6 and headline(shot, long_route()) == "Break 2,800 m past D"
}

// Whether any line, for an event or a click, has a sample that the dips lower by 0.05 dB.
fn is_fitted_through_dip(cable: Cable) -> Bool {
  (shot, plain) = (cable.trace(), Cable { ..cable, dips: [] }.trace())
  survey = Survey(shot)
  clicked = List.filled_by(70, i => 250 * i).filter_map(index => survey.measure_at(index))
  for measured in survey.events.filter_map(event => event.measurement()) + clicked {
    for span in [measured.before.span, measured.after.span] {
      for i in span.from..span.to {
        if plain.levels[i] - shot.levels[i] > 0.05 { return true }
      }
    }
  }

  false
}

test "each dip belongs to its reflection, however deep it is and however it comes back" {
  set_time_limit(240s)
  (pulse, seed) = (each(30, 100, 300, 1000), each(0..30))
  var rng = random.new(seed), cable = Cable { pulse, seed, noise: 0.01 * F64(seed % 3) }
  width = cable.pulse_meters()
  for at in [2000 + rng.below(3000), 10_000 + rng.below(3000)] {
    depth = rng.choice([1.0, 3.0, 20.0, 20.0]) else 20.0
    length = 1 + rng.below(if depth == 20.0 and rng.chance(0.5) { 2000 } else { 7 * width })
    recovery = if rng.chance(0.5) { F64(width) / 2.0 } else { 0.0 }
    cable.joints.push(Joint { at, loss: 0.5, spike: 3.0 + 9.0 * rng.float() })
    cable.dips.push(Dip { from: at + width, length, depth, recovery })
  }

  // Once in a while the noise alone makes a spike, as it does for seed 29 at 30 ns.
  expect cable.mistakes() == Cable { ..cable, dips: [] }.mistakes()
  expect not is_fitted_through_dip(cable)
}

test "a dip never ends the light, whether the fiber breaks later or outlasts the trace" {
  set_time_limit(120s)
  (from, length) = (each(10, 4000), each(1, 11, 100, 1000, 6000))
  cable = Cable {
    count: each(13_000, 25_000),
    dips: [Dip { from, length }],
    noise: each(0.0, 0.02),
  }

  survey = Survey(cable.trace())
  expect survey.lit_size() == min(cable.count, 18_000)
  expect survey.ending == if cable.count > 18_000 { :stops } else { :runs_off }
}

test "a few low samples of any depth change no loss, and list nothing but themselves" {
  set_time_limit(120s)
  dip = Dip { from: 1500, length: each(1, 3), depth: each(0.2, 0.6, 2.0, 20.0) }
  var cable = Cable { pulse: each(30, 100, 1000), count: 4000, end: 3000, noise: each(0.0, 0.02) }
  cable.dips = [dip]
  survey = Survey(cable.trace())
  for event in survey.events.filter(it => it.kind() is not :launch | :end) {
    expect event.at == 1500 and (event.measurement()?.loss else 1).abs() <= 0.01
  }

  expect survey.end()?.at == 3000 and ((survey.total_loss() else 0) - 0.6).abs() <= 0.01
}

test "a loss and a gain with fiber between them aren't a dip" {
  joints: List<Joint> = each(
    [Joint { at: 1000, loss: 2.0 }, Joint { at: 1060, loss: -2.0 }],
    [Joint { at: 1000, loss: 2.0, spike: 5.0 }, Joint { at: 1150, loss: -1.5 }],
    [Joint { at: 1000, loss: 0.3, spike: 5.0 }, Joint { at: 1060, loss: -2.0 }],
    [Joint { at: 1000, loss: 2.0, spike: 5.0 }, Joint { at: 1060, loss: -1.5, spike: 3.0 }],
  )
  events = Survey(Cable { count: 4000, end: 3000, joints }.trace()).events
  expect events.filter_map(it => it.measurement()?.loss)
    == joints.map(it => units.decibels(it.loss))
}

test "a long, flat spike in the dark isn't fiber" {
  var shot = Cable { count: 4000, end: 2000 }.trace()
  (from, length, level) = each((2050, 60, -5.0), (3000, 300, -25.0), (3000, 300, -15.5))
  shot.levels[from..from + length].fill(level)
  expect Survey(shot).end()?.at == 2000
}
