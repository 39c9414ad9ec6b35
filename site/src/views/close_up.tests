import test_tabs { css, open_tab }
import ../test_helpers/cables { Cable, Dip, Joint, Wet }
import ../test_helpers/page_readings { event_column, heading, number_in }
import ../test_helpers/page_steps { open_job }

with test_tabs

test "the break is shown first, and the arrows stop at each end" {
  tab = open_tab("/")
  expect heading(tab) == "Break at 5,411 m"
  tab.click("Next event")
  expect heading(tab) == "Ghost at 7,340 m" and tab.is_disabled("Next event")
  for _ in 0..7 { tab.click("Previous event") }
  expect heading(tab) == "Launch at 0 m" and tab.is_disabled("Previous event")
}

test "a connector's lines stop at its blind stretch, and at its neighbors" {
  tab = open_tab("/")
  tab.click("Event 3, Connector")
  expect tab.has_text(css(".explanation"), "blinds the receiver for 43 m")
  expect tab.texts(css(".figures dd")) == [
    "0.52 ± 0.01 dB",
    "929 m to 1,928 m, falling 0.35 dB/km",
    "1,972 m to 2,738 m, falling 0.35 dB/km",
  ]

  (left, width) = (
    number_in(tab, css(".picture .blind:nth-of-type(3)"), "x"),
    number_in(tab, css(".picture .blind:nth-of-type(3)"), "width"),
  )
  expect number_in(tab, css(".picture .fit > line:nth-child(1)"), "x2") == left
  expect number_in(tab, css(".picture .fit > line:nth-child(2)"), "x1").is_near(left + width, 0.11)
  expect number_in(tab, css(".picture .fit > line:nth-child(2)"), "y1")
    > number_in(tab, css(".picture .fit > line:nth-child(1)"), "y2")
}

test "a ghost is explained, and a real loss in a ghost's place isn't dismissed" {
  tab = open_tab("/")
  tab.click("Hall of mirrors")
  tab.click("Event 3, Ghost")
  expect tab.has_text(css(".explanation"), "an echo of the reflection at 1,202 m")
  expect tab.count(css(".echo")) == 1
  tab.click("Event 5, Connector")
  expect tab.has_text(css(".explanation"), "a ghost takes no light and this does, so it's real")
  expect tab.texts(css(".allowance")) == ["That's over the 0.75 dB that TIA-568 allows."]
  expect tab.count(css(".echo")) == 0
}

test "the choice follows a group as a shorter pulse parts it, but not to another trace" {
  tab = open_tab("/")
  tab.click("Crowded cabinet")
  tab.click("Event 3, 2 events together")
  expect tab.texts(css(".figures strong")) == ["0.65 ± 0.01 dB"]
  tab.click("30 ns")
  expect heading(tab) == "Connector at 1,952 m"
  tab.click("After the storm")
  expect heading(tab) == "Break at 5,411 m"
}

test "a lone dip is named for what it is, and can't be tied" {
  set_time_limit(120s)
  tab = open_job(Cable { dips: [Dip { from: 6000, length: 1 }] }.trace())
  expect event_column(tab, :loss) == ["not measured", "0.00 dB", "all"]
  tab.click("Event 2, Dip")
  expect heading(tab) == "Dip at 6,000 m" and tab.count(css(".tie-form")) == 0
  expect tab.has_text(css(".explanation"), "The trace sinks here and comes back")
}

test "a connector at the start of wet cable shows its wider margin, and the wet cable's rate" {
  set_time_limit(120s)
  joints: List<Joint> = [Joint { at: 8000, loss: 0.3, spike: 5.0 }]
  tab = open_job(Cable { pulse: 1000, joints, wet: [Wet { from: 8000, to: 10_000 }] }.trace())
  tab.click("Event 2, Connector")
  expect tab.texts(css(".figures dd")) == [
    "0.30 ± 0.15 dB",
    "3,920 m to 7,999 m, falling 0.20 dB/km",
    "8,153 m to 9,999 m, falling 0.50 dB/km",
  ]
}
