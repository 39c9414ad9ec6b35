import test_tabs { BrowserTab, css }
import ../test_helpers/cables { Cable, short_cable }
import ../test_helpers/page_readings { event_column, headline, total }
import ../test_helpers/page_steps { add_pole, crew_note, open_job, share, short_table }

with test_tabs

const advice = "Some light still reaches the far end, so this may be a splitter, a tight bend or a crack. Search from 146 m past C to 154 m past C."

// The trace falls at 1,200 m, and has a spike at the cable's end.
fn open_splitter() -> BrowserTab {
  open_job(Cable { ..short_cable, spikes: [(2050.0, -24.0)] }.trace(), poles: short_table)
}

test "a heavy loss has its working, its events and their explanations" {
  set_time_limit(120s)
  tab = open_splitter()
  expect headline(tab) == "Heavy loss 150 m past C" and tab.texts(css(".advice")) == [advice]
  expect tab.texts(css(".working dd")) == ["1,200 m", "− 0 m", "− 50 m", "= 1,150 m"]
  expect event_column(tab, :loss) == ["not measured", "too deep to measure", "none"]
  expect total(tab) == "The lit fiber loses 0.42 dB before the heavy loss"

  expect tab.has_text(css(".close-up h2"), "Heavy loss at 1,200 m")
  expect tab.has_text(
    css(".explanation"),
    "The far end's spike shows that some light gets through.",
  )
  tab.click("Event 3, Far end")
  expect tab.has_text(css(".close-up h2"), "Far end at 2,050 m")
  expect tab.has_text(css(".explanation"), "So some light still gets this far.")
}

// The flags, the marks on the wire, and the cable that's faintly lit.
fn drawn(tab: BrowserTab) -> (List<Text>, List<Int>) {
  parts = [".break-mark", ".flag[data-hue=fault]", ".loss-mark", ".wire.faint"]
  (tab.texts(css(".flag .words")), parts.map(part => tab.count(css(part))))
}

test "a heavy loss is drawn where a break would be, and nothing calls it one" {
  set_time_limit(120s)
  tab = open_splitter()
  expect drawn(tab) == (["launch", "heavy loss", "far end"], [0, 0, 2, 2])
  expect not tab.texts(css(".job")).join("").lower_ascii().contains("break")
  place = tab.attribute(css(".chart .loss-mark"), "transform")
  lit = tab.attribute(css(".chart .poles svg"), "viewBox")
  expect tab.count(css(".search")) == 1

  // With one more pole, the spike is no longer at the cable's end.
  add_pole(tab, "F", "2100")
  expect drawn(tab) == (["launch", "break", "stray"], [2, 1, 0, 0])
  expect tab.texts(css(".job")).join("").lower_ascii().contains("break")
  expect tab.attribute(css(".chart .break-mark"), "transform") == place
  expect tab.attribute(css(".chart .poles svg"), "viewBox") == lit
}

test "the crew's note and the events' sheet agree that it's a heavy loss" {
  set_time_limit(120s)
  tab = open_splitter()
  expect crew_note(tab)
    == ["Heavy loss 150 m past C.", advice, "That's 1,200 m of fiber, and 1,150 m along the route."]

  share(tab, "Download the events")
  rows = tab.downloads()[0].text().lines()[2..].map(row => row.split(',').list())
  expect rows.map(cells => "{cells[1]}; {cells[2]}; {cells[4]}; {cells[7]}")
    == ["Heavy loss; 1200.0; too deep to measure; 150 m past C", "Far end; 2050.0; none; at E"]
}
