import test_tabs { css, open_tab }
import ../test_helpers/page_readings { event_column, total }

with test_tabs

// These are the losses and the poles that the sample was built with.
test "the table lists what was put on the storm's fiber" {
  tab = open_tab("/")
  expect event_column(tab, :distance)
    == ["0 m", "826 m", "1,929 m", "2,739 m", "3,857 m", "4,639 m", "5,411 m", "7,340 m"]
  expect event_column(tab, :loss)
    == ["not measured", "0.14 dB", "0.52 dB", "high 0.46 dB", "none", "0.09 dB", "all", "none"]
  expect event_column(tab, :reflectance) == ["", "", "over −40 dB", "", "", "", "−38 dB", ""]
  expect event_column(tab, :place) == [
    "in the coil at Office",
    "in the coil at Pole 9",
    "in the coil at Pole 22",
    "in the coil at Pole 31",
    "nowhere",
    "in the coil at Pole 52",
    "34 m past Pole 60",
    "nowhere",
  ]

  // 5.411 km at 0.35 dB/km is 1.89 dB, and the four joints add 1.21.
  expect total(tab) == "The lit fiber loses 3.10 dB in all"
}

test "the flags name the same events" {
  tab = open_tab("/")
  expect tab.texts(css(".flag .words"))
    == ["launch", "0.14 dB", "0.52 dB", "0.46 dB", "ghost", "0.09 dB", "break", "ghost"]
}

test "a sorted table still opens the event that was clicked" {
  tab = open_tab("/")
  tab.click(css(".events th button", text: "Loss"))
  expect event_column(tab, :distance)[..2] == ["3,857 m", "4,639 m"]
  tab.click("Event 4, Splice or bend")
  expect tab.has_text(css(".close-up h2"), "Splice or bend at 2,739 m")
}
