import test_tabs { css, open_tab }
import ../rules/report
import ../rules/trace_text
import ../test_helpers/cables { Cable, Dazzle, Joint, short_cable }
import ../test_helpers/page_readings { event_column, headline, total }
import ../test_helpers/page_steps { paste_trace }
import ../test_helpers/routes { short_route }

test "the page lists each dazzle once, and sends the crew to the break" with test_tabs {
  set_time_limit(120s)
  dazzles: List<Dazzle> = [Dazzle { at: 800, top: 20.0 }, Dazzle { at: 1200, top: 40.0 }]
  shot = Cable { ..short_cable, pulse: 10, joints: [Joint { at: 800, loss: 0.5 }], dazzles }.trace()
  tab = open_tab("/")
  paste_trace(tab, text: trace_text.write(shot))
  tab.click("Add the poles")
  tab.paste(
    "A row for each pole",
    report.pole_sheet(short_route().poles).replace("Coil", "Storage"),
  )
  expect tab.has_text(css(".columns"), "The coils are from “Storage (m)”, in meters.")
  tab.click("Use these poles")

  // The tail is 5 dB under the fiber 80 m after the break, so nothing could hide beyond that.
  expect headline(tab) == "Break 150 m past C"
  expect tab.texts(css(".advice")) == ["Search from 147 m past C to 232 m past C."]
  expect event_column(tab, :distance) == ["0 m", "800 m", "1,200 m"]
  expect event_column(tab, :loss) == ["not measured", "0.50 dB", "all"]
  expect total(tab) == "The lit fiber loses 0.92 dB in all"
}
