import test_tabs { BrowserTab, css, open_tab }
import ../test_helpers/cables { Cable, Joint }
import ../test_helpers/page_readings { EventColumn, close_up, event_column, headline, total }
import ../test_helpers/page_steps { crew_note, open_job }

with test_tabs

// These are the losses and the poles that the sample was built with.
test "the table lists what was put on the storm's fiber" {
  tab = open_tab("/")
  expect event_column(tab, :distance)
    == ["0 m", "826 m", "1,929 m", "2,739 m", "3,857 m", "4,639 m", "5,411 m", "7,340 m"]
  expect event_column(tab, :loss)
    == ["not measured", "0.14 dB", "0.52 dB", "high 0.46 dB", "none", "0.09 dB", "all", "none"]
  expect event_column(tab, :reflectance) == ["", "", "over −40 dB", "", "", "", "−38 dB", ""]
  expect event_column(tab, :place) == [
    "in the coil at Office",
    "in the coil at Pole 9",
    "in the coil at Pole 22",
    "in the coil at Pole 31",
    "nowhere",
    "in the coil at Pole 52",
    "34 m past Pole 60",
    "nowhere",
  ]

  // 5.411 km at 0.35 dB/km is 1.89 dB, and the four joints add 1.21.
  expect total(tab) == "The lit fiber loses 3.10 dB in all"
}

test "the flags name the same events" {
  tab = open_tab("/")
  expect tab.texts(css(".flag .words"))
    == ["launch", "0.14 dB", "0.52 dB", "0.46 dB", "ghost", "0.09 dB", "break", "ghost"]
}

test "a sorted table still opens the event that was clicked" {
  tab = open_tab("/")
  tab.click(css(".events th button", text: "Loss"))
  expect event_column(tab, :distance)[..2] == ["3,857 m", "4,639 m"]
  tab.click("Event 4, Splice or bend")
  expect tab.has_text(css(".close-up h2"), "Splice or bend at 2,739 m")
}

test "a gainer is listed with a negative loss, and comes off the total" {
  set_time_limit(120s)
  tab = open_job(Cable { joints: [Joint { at: 9000, loss: -0.2 }] }.trace())
  cells = [EventColumn.distance, :loss, :place].map(column => event_column(tab, column)[1])
  expect cells == ["9,000 m", "−0.20 dB", "3,800 m past B"]
  expect headline(tab) == "Break 2,800 m past D"
  expect total(tab) == "The lit fiber loses 3.40 dB in all"

  tab.click("Event 2, Gainer")
  expect close_up(tab) == [
    "Gainer at 9,000 m",
    "The trace steps up, since the next fiber scatters more light back. Its true loss is the average of this and a test from the other end.",
  ]
}

// Opens a connector of 0.5 dB and a splice that's too close to part from it, and chooses them.
fn open_joined(splice_loss: F64) -> BrowserTab {
  joints: List<Joint> = [
    Joint { at: 9000, loss: 0.5, spike: 5.0 },
    Joint { at: 9025, loss: splice_loss },
  ]
  tab = open_job(Cable { joints }.trace())
  tab.click("Event 2, 2 events together")
  tab
}

test "joined events are allowed the sum of their parts' limits" {
  set_time_limit(120s)
  tab = open_joined(0.5)
  expect event_column(tab, :loss) == ["not measured", "1.00 dB", "all"]
  expect tab.count(css(".allowance")) == 0
  expect not crew_note(tab).any(line => line.starts_with("High loss"))
}

test "joined events that lose more than that are high, and are in the crew's note" {
  set_time_limit(120s)
  tab = open_joined(0.6)
  expect event_column(tab, :loss) == ["not measured", "high 1.10 dB", "all"]
  expect tab.texts(css(".allowance")) == ["That's over the 1.05 dB that TIA-568 allows."]
  expect crew_note(tab).has("High loss: 1.10 dB 3,800 m past B (2 events together).")
}
