// Wet cable, rows of splices and dips, from the pasted text to what the page shows.
import test_tabs
import ../test_helpers/cables { Cable, Dip, Joint, Wet }
import ../test_helpers/page_readings { close_up, event_column, headline, total }
import ../test_helpers/page_steps { measure_stretch, open_job, paste_poles }

with test_tabs

test "a line with wet cable and a dip has its break, its losses and its total" {
  set_time_limit(120s)
  joints: List<Joint> = [
    Joint { at: 3300, loss: 0.3, spike: 14.0 },
    Joint { at: 6600, loss: 0.22, spike: 3.0 },
  ]
  wet: List<Wet> = [Wet { from: 8000, to: 12_000 }, Wet { from: 14_000, to: 18_000 }]
  tab = open_job(
    Cable { pulse: 1000, joints, wet, dips: [Dip { from: 3402, length: 300 }] }.trace()
  )
  expect headline(tab) == "Break 2,800 m past D"
  expect event_column(tab, :loss) == ["not measured", "0.30 dB", "0.22 dB", "all"]
  expect tab.is_visible("Event 3, Connector") and total(tab) == "The lit fiber loses 6.52 dB in all"
}

test "a row of splices is whole, and each of them is high" {
  joints = List.filled_by(6, i => Joint { at: 300 * (i + 1), loss: 0.5 })
  tab = open_job(Cable { spacing: 4, count: 800, end: 2100, joints }.trace())
  paste_poles(tab, text: "Pole,Distance (m),Coil (m)\nA,0,0\nB,500,0\nC,1000,0\nD,2100,0")
  expect headline(tab) == "The fiber is whole"
  expect event_column(tab, :loss)[1..7] == List.filled(6, "high 0.50 dB")
  expect total(tab) == "The lit fiber loses 3.42 dB in all"
}

test "a dip, a ghost and wet cable on one line are each read for what they are" {
  set_time_limit(120s)
  cable = Cable {
    joints: [Joint { at: 3000, loss: 0.3, spike: 14.0 }, Joint { at: 6000, loss: 0.0, spike: 3.0 }],
    dips: [Dip { from: 3010, length: 30 }],
    wet: [Wet { from: 8000, to: 12_000 }],
  }

  tab = open_job(cable.trace())
  expect event_column(tab, :event) == ["1 Launch", "2 Connector", "3 Ghost", "4 Break"]
  expect event_column(tab, :loss) == ["not measured", "0.30 dB", "none", "all"]
  expect headline(tab) == "Break 2,800 m past D"
  expect total(tab) == "The lit fiber loses 5.10 dB in all"

  measure_stretch(tab, "8500", "11500")
  expect close_up(tab)[1] == "It loses 1.50 dB, at 0.500 dB/km."
  measure_stretch(tab, "3020", "3500")
  expect close_up(tab)[1].starts_with("It runs into event 2 (Connector)")
}
