// Wet cable, which is steeper than the rest and leaves no step.
import ./cables { Cable, Joint, Wet }
import ./route { Route }
import ./sketches { headline }
import ./stretch
import ./survey { Survey }
import ./tied_lines { long_poles }
import ./verdict
import ./wording

test "wet cable before the end doesn't move the break, or make a whole fiber broken" {
  cable = each(
    Cable { pulse: 1000, wet: [Wet { from: 14_000, to: 18_000 }] },
    Cable { pulse: 300, wet: [Wet { from: 17_000, to: 18_000, extra: 1.0 }] },
  )
  var poles = long_poles()
  expect headline(cable.trace(), poles: poles) == "Break 2,800 m past D"
  expect cable.mistakes() == []
  poles[4].at = 17_800
  expect headline(cable.trace(), poles: poles) == "The fiber is whole"
}

test "wet cable before the end can be measured" {
  shot = Cable { pulse: 1000, wet: [Wet { from: 14_000, to: 18_000 }] }.trace()
  survey = Survey(shot)
  measured = stretch.measure(shot, survey, 14_500.0, 17_500.0)
  expect wording.stretch_result(measured, shot, verdict.judge(shot, survey, Route()))
    == "It loses 1.50 dB, at 0.500 dB/km."
}

test "wet cable after a connector isn't its blind stretch" {
  joints: List<Joint> = [Joint { at: 8000, loss: 0.3, spike: 5.0 }]
  cable = Cable { pulse: 1000, joints, wet: [Wet { from: 8000, to: 12_000 }] }
  expect cable.mistakes() == [] and Survey(cable.trace()).events[1].clear_at < 8200
}

test "a little noise makes no splices where the slope changes" {
  set_time_limit(120s)
  wet: List<Wet> = [Wet { from: 8000, to: 12_000 }]
  expect Cable { pulse: 1000, wet, noise: 0.02, seed: each(0..30) }.mistakes() == []
}
