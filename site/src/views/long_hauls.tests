// Breaks on a long-haul shot, from the pasted text to what the page shows.
import test_tabs { BrowserTab, css }
import ../rules/trace { Trace }
import ../test_helpers/cables { long_haul_cable }
import ../test_helpers/page_readings { event_column, headline, total }
import ../test_helpers/page_steps { long_haul_table, measure_stretch, open_job }

with test_tabs

fn slow_tail() -> Trace {
  long_haul_cable().trace_ending_in(past => if past < 1024.0 {
    -18.0
  } else {
    max(-45.0, -28.0 - 0.002 * (past - 1024.0))
  })
}

fn gentle_fall(floor: F64) -> Trace {
  long_haul_cable()
    .trace_ending_in(past => if past < 800.0 { -31.0 - 0.0025 * past } else { floor })
}

fn expect_only_the_break(tab: BrowserTab) {
  expect headline(tab) == "Break 5,000 m past D"
  expect event_column(tab, :loss) == ["not measured", "all"]
  expect total(tab) == "The lit fiber loses 16.00 dB in all"
}

test "a bright break is shown, and no stretch is measured along its slow tail" {
  tab = open_job(slow_tail(), poles: long_haul_table)
  expect_only_the_break(tab)
  measure_stretch(tab, "83000", "86000")
  expect tab.texts(css(".close-up .explanation"))
    .join("")
    .starts_with("It runs into event 2 (Break)")
}

test "a break with no spike is searched around the start of its fall" {
  tab = open_job(gentle_fall(-37.0), poles: long_haul_table)
  expect_only_the_break(tab)
  expect tab.screen().contains("Search from 4,314 m past D to 5,686 m past D.")
}
