import test_tabs { open_tab }
import ../test_helpers/page_readings { headline }
import ../test_helpers/page_steps { crew_note, paste_trace, share }

with test_tabs

test "the crew's note has the break, and the bad splice that's on the way" {
  tab = open_tab("/")
  expect crew_note(tab) == [
    "Break 34 m past Pole 60.",
    "Search from 17 m past Pole 60 to 52 m past Pole 60.",
    "That's 5,411 m of fiber, and 4,871 m along the route.",
    "High loss: 0.46 dB in the coil at Pole 31 (Splice or bend).",
  ]
}

test "the events' sheet has a row for each" {
  tab = open_tab("/")
  share(tab, "Download the events")
  rows = tab.downloads()[0].text().lines()
  expect rows.size == 9
  expect rows[3] == "3,Connector,1929.0,1972.0,0.520,0.010,over −40 dB,in the coil at Pole 22"
  expect rows[7] == "7,Break,5411.0,5439.0,all,,−38 dB,34 m past Pole 60"
}

test "a downloaded trace and its poles come back as the same job" {
  set_time_limit(120s)
  tab = open_tab("/")
  tab.click("The chewed coil")
  share(tab, "Download the trace")
  share(tab, "Download the poles")
  files = tab.downloads()

  paste_trace(tab, text: files[0].text())
  tab.click("Paste poles")
  tab.paste("A row for each pole", files[1].text())
  tab.click("Use these poles")
  tab.type("Slack, in percent", "1.5")
  tab.press("enter")
  expect tab.is_visible("Forget this trace") and headline(tab) == "Break in the coil at Pole 46"
}
