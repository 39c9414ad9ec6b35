// Breaks on a long-haul shot, from the pasted text to what the page shows.
import test_tabs { BrowserTab, css, open_tab }
import ../rules/trace { Trace }
import ../rules/trace_text
import ../test_helpers/cables { long_haul_cable }
import ../test_helpers/page_steps { headline, measure_stretch, paste_poles, paste_trace }

with test_tabs

fn open_long_haul(shot: Trace) -> BrowserTab {
  tab = open_tab("/")
  paste_trace(tab, text: trace_text.write(shot))
  paste_poles(
    tab,
    text: "Pole,Distance (m),Coil (m)\nA,0,0\nB,25000,0\nC,50000,0\nD,75000,0\nE,100000,0",
  )
  tab
}

fn expect_only_the_break(tab: BrowserTab) {
  expect headline(tab) == "Break 5,000 m past D"
  expect tab.texts(css(".events tbody td:nth-child(3)")) == ["not measured", "all"]
  expect tab.texts(css(".events .total")) == ["The lit fiber loses 16.00 dB in all"]
}

test "a bright break is shown, and no stretch is measured along its slow tail" {
  tab = open_long_haul(long_haul_cable().trace_ending_in(past => if past < 1024.0 {
    -18.0
  } else {
    max(-45.0, -28.0 - 0.002 * (past - 1024.0))
  }))

  expect_only_the_break(tab)
  measure_stretch(tab, "83000", "86000")
  expect tab.texts(css(".close-up .explanation"))
    .join("")
    .starts_with("It runs into event 2 (Break)")
}

test "a break with no spike is searched around the start of its fall" {
  tab = open_long_haul(long_haul_cable()
    .trace_ending_in(past => if past < 800.0 { -31.0 - 0.0025 * past } else { -37.0 }))
  expect_only_the_break(tab)
  expect tab.screen().contains("Search from 4,314 m past D to 5,686 m past D.")
}
