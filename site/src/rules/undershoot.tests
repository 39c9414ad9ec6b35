// Dips that the trace comes back from, as when a dazzled receiver undershoots.
import ./cables { Cable, Dip, Joint }
import ./sketches { headline }
import ./survey { Survey }
import ./tied_lines { long_poles }

fn undershot(length: Int) -> Cable {
  Cable { joints: [Joint { at: 9000, loss: 0.5, spike: 12.0 }], dips: [Dip { from: 9010, length }] }
}

test "a dip after a reflection doesn't hide the fiber beyond it" {
  cable = undershot(each(11, 30))
  expect headline(cable.trace(), poles: long_poles()) == "Break 2,800 m past D"
  expect cable.mistakes() == []
}

test "a dip that the trace never comes back from is a break" {
  expect headline(undershot(25_000).trace(), poles: long_poles()) == "Break 3,800 m past B"
}

test "one low sample makes no event but itself" {
  shot = Cable { dips: [Dip { from: 6000, length: 1 }] }.trace()
  survey = Survey(shot)
  expect survey.events.map(it => (it.at, it.measurement()?.loss))
    == [(0, none), (6000, 0), (18_000, none)]
  expect survey.total_loss() == 3.6
    and headline(shot, poles: long_poles()) == "Break 2,800 m past D"
}
