// Breaks on a long-haul shot, from the pasted text to what the page shows.
import test_tabs { BrowserTab, css, open_tab }
import ../rules/trace { Trace }
import ../test_helpers/cables { long_haul_cable }
import ../test_helpers/page_readings { event_column, headline, total, verdict, working }
import ../test_helpers/page_steps {
  fill_in, long_haul_table, measure_stretch, open_job, paste_poles, type_cell,
}

with test_tabs

fn slow_tail() -> Trace {
  long_haul_cable().trace_ending_in(past => if past < 1024.0 {
    -18.0
  } else {
    max(-45.0, -28.0 - 0.002 * (past - 1024.0))
  })
}

fn gentle_fall(floor: F64) -> Trace {
  long_haul_cable()
    .trace_ending_in(past => if past < 800.0 { -31.0 - 0.0025 * past } else { floor })
}

fn expect_only_the_break(tab: BrowserTab) {
  expect headline(tab) == "Break 5,000 m past D"
  expect event_column(tab, :loss) == ["not measured", "all"]
  expect total(tab) == "The lit fiber loses 16.00 dB in all"
}

test "a bright break is shown, and no stretch is measured along its slow tail" {
  tab = open_job(slow_tail(), poles: long_haul_table)
  expect_only_the_break(tab)
  measure_stretch(tab, "83000", "86000")
  expect tab.texts(css(".close-up .explanation"))
    .join("")
    .starts_with("It runs into event 2 (Break)")
}

test "a break with no spike is searched around the start of its fall" {
  tab = open_job(gentle_fall(-37.0), poles: long_haul_table)
  expect_only_the_break(tab)
  expect tab.screen().contains("Search from 4,314 m past D to 5,686 m past D.")
}

// The slow tail, with a spike in the dark from this far out.
fn open_with_spike(meters: F64) -> BrowserTab {
  var shot = slow_tail()
  from = shot.index_at(meters)
  shot.levels[from..from + 64].fill(-30.0)
  open_job(shot, poles: long_haul_table)
}

test "a slow tail is a heavy loss if the far end's spike shows beyond it" {
  tab = open_with_spike(100_000.0)
  expect headline(tab) == "Heavy loss 5,000 m past D"
  expect event_column(tab, :event) == ["1 Launch", "2 Heavy loss", "3 Far end"]
  expect event_column(tab, :place)[2] == "at E"
  expect total(tab) == "The lit fiber loses 16.00 dB before the heavy loss"
}

test "a slow tail is still a break if that spike is past the far end" {
  tab = open_with_spike(101_600.0)
  expect headline(tab) == "Break 5,000 m past D"
  expect event_column(tab, :event) == ["1 Launch", "2 Break", "3 Stray reflection"]
}

// Opens the trace as some instruments write it, in kilometers and with each level's sign turned.
fn open_as_losses(shot: Trace) -> BrowserTab {
  rows = List.filled_by(shot.levels.size, i => {
    "{(shot.meters_at(i) / 1000.0).to_fixed(3)},{(-shot.levels[i]).to_fixed(4)}"
  })

  tab = open_tab("/")
  tab.click("Paste a trace")
  fill_in(tab, "Pulse width: 10000 ns\nDistance (km),Level (dB)\n{rows.join("\n")}")
  expect tab.has_text(css(".outcome"), "The levels rise, so they're taken as losses.")
  tab.click("Read the trace")
  paste_poles(tab, text: long_haul_table)
  tab
}

test "a slow tail that's written as losses is the same break" {
  expect_only_the_break(open_as_losses(slow_tail()))
}

test "a gentle fall that's written as losses is the same break, with the same search" {
  tab = open_as_losses(gentle_fall(-45.0))
  expect_only_the_break(tab)
  expect verdict(tab)[1] == "Search from 4,314 m past D to 5,686 m past D."
}

test "a tie and the slack move a gentle fall, and the tie's splice narrows its search" {
  set_time_limit(120s)
  var shot = gentle_fall(-45.0)
  for edit level in shot.levels[shot.index_at(51_008.0)..] { level = (level - 0.2).round_to(4) }
  tab = open_job(shot, poles: long_haul_table)
  type_cell(tab, "C", :tie, "51008")
  tab.type("Slack, in percent", "2")
  tab.press("enter")

  expect event_column(tab, :event)[1] == "2 Splice or bend"
    and event_column(tab, :place)[1] == "at C"
  expect verdict(tab)
    == ["Break 3,424 m past D", "Search from 2,751 m past D to 4,096 m past D.", "Tied at C."]
  expect working(tab) == "80,000 m − 1,576 m − 0 m = 78,424 m"
}
