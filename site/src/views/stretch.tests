import test_tabs { BrowserTab, css, open_tab }
import ../rules/trace_text
import ../test_helpers/cables { Cable, Wet }
import ../test_helpers/page_readings { close_up, heading, headline, number_in }
import ../test_helpers/page_steps {
  measure_stretch, open_job, paste_poles, paste_trace, share, type_cell,
}

with test_tabs

const wet = Cable { wet: [Wet { from: 8000, to: 12_000 }] }

// The stretch's lines on the trace and in the close-up, and any others that are drawn.
fn line_count(tab: BrowserTab) -> (Int, Int, Int) {
  (tab.count(css(".chart .stretch")), tab.count(css(".picture .stretch")), tab.count(css(".fit")))
}

const first_stretch: List<Text> = [
  "Your stretch from 1,000 m to 4,000 m",
  "It loses 0.60 dB, at 0.200 dB/km.",
  "From 1,000 m past A to 4,000 m past A.",
]

test "a stretch has a heading, figures and places, whichever end comes first" {
  set_time_limit(120s)
  tab = open_job(Cable {}.trace())
  expect headline(tab) == "Break 2,800 m past D"
  for (from, to) in [("1000", "4000"), ("4000.4", "999.6"), ("1,000", "4,000")] {
    tab.click("Event 2, Break")
    measure_stretch(tab, from, to)
    expect close_up(tab) == first_stretch and headline(tab) == "Break 2,800 m past D"
  }
}

test "with no poles, a stretch has no places" {
  set_time_limit(120s)
  tab = open_tab("/")
  paste_trace(tab, text: trace_text.write(Cable {}.trace()))
  measure_stretch(tab, "1000", "4000")
  expect close_up(tab) == first_stretch[..2]
}

test "wet cable shows in the rate, and a ripple doesn't" {
  set_time_limit(120s)
  tab = open_job(wet.trace())
  for (from, to, figures) in [
    ("8500", "11500", "It loses 1.50 dB, at 0.500 dB/km."),
    ("13000", "17000", "It loses 0.80 dB, at 0.200 dB/km."),
    ("6000", "10000", "It loses 1.40 dB, at 0.350 dB/km."),
  ] {
    measure_stretch(tab, from, to)
    expect close_up(tab)[1] == figures
  }

  paste_trace(tab, text: trace_text.write(Cable { ripple: 0.02 }.trace()))
  measure_stretch(tab, "1000", "4001")
  expect close_up(tab)[1] == "It loses 0.60 dB, at 0.200 dB/km."
}

test "the places follow a tie, and the figures stay" {
  set_time_limit(120s)
  tab = open_job(Cable {}.trace())
  measure_stretch(tab, "4000", "6000")
  figures = "It loses 0.40 dB, at 0.200 dB/km."
  expect close_up(tab)[1..] == [figures, "From 4,000 m past A to 800 m past B."]
  type_cell(tab, "B", :tie, "5202")
  expect close_up(tab)[1..] == [figures, "From 3,922 m past A to 698 m past B."]
}

test "another pulse width measures the stretch again" {
  set_time_limit(120s)
  tab = open_job(Cable {}.trace())
  for to in ["2010", "2000"] {
    measure_stretch(tab, "2000", to)
    expect close_up(tab)[1..]
      == ["It's too short to measure. With this pulse, a line needs 20 samples, or about 19 m."]
  }

  measure_stretch(tab, "2000", "2100")
  measured = close_up(tab)
  expect measured[1] == "It loses 0.02 dB, at 0.200 dB/km."
  tab.type("Pulse in ns", "1000")
  tab.press("enter")
  expect close_up(tab) == [
    "Your stretch from 2,000 m to 2,100 m",
    "It's too short to measure. With this pulse, a line needs 204 samples, or about 203 m.",
  ]
  expect line_count(tab) == (0, 0, 0)
  tab.type("Pulse in ns", "100")
  tab.press("enter")
  expect close_up(tab) == measured and line_count(tab) == (1, 1, 0)
}

test "a stretch in the dark or outside the trace says so" {
  set_time_limit(120s)
  tab = open_job(Cable {}.trace())
  measure_stretch(tab, "19000", "22000")
  expect line_count(tab) == (0, 0, 0)
  expect close_up(tab) == [
    "Your stretch from 19,000 m to 22,000 m",
    "It reaches into the dark, where there's only noise to measure.",
  ]
  measure_stretch(tab, "26000", "30000")
  expect line_count(tab) == (0, 0, 0)
  expect close_up(tab) == [
    "Your stretch from 26,000 m to 30,000 m",
    "It reaches outside the trace, which runs from 0 m to 24,999 m.",
  ]
}

test "a longer pulse's blind stretch can reach a stretch that was clear" {
  tab = open_tab("/")
  measure_stretch(tab, "1972", "2600")
  expect close_up(tab)[1] == "It loses 0.22 dB, at 0.350 dB/km."
  expect line_count(tab) == (1, 1, 0)
  tab.click("300 ns")
  expect line_count(tab) == (0, 0, 0)
  expect close_up(tab)[1..] == [
    "It runs into event 3 (Connector), which covers 1,929 m to 2,033 m. No line is fitted through an event or its blind stretch, so keep to one side of it.",
  ]
}

test "the button is off until both fields hold a distance" {
  tab = open_tab("/")
  expect tab.is_disabled("Measure the stretch")
  for (from, to) in [("1000", ""), ("", "1000"), ("1000", "far"), ("-5", "1000"), ("0", "0")] {
    tab.type("From (m of fiber)", from)
    tab.type("To (m of fiber)", to)
    expect tab.is_disabled("Measure the stretch") == (from != "0")
    is_wrong = to == "far" or from == "-5"
    expect tab.count(css(".measure-stretch [aria-invalid=true]")) == if is_wrong { 1 } else { 0 }
  }
}

test "choosing an event, reloading or opening another trace ends the stretch" {
  set_time_limit(120s)
  tab = open_job(Cable {}.trace())
  measure_stretch(tab, "1000", "4000")
  expect close_up(tab) == first_stretch and line_count(tab) == (1, 1, 0)
  match each("event", "reload", "trace") {
    "event" => tab.click("Event 2, Break")
    "reload" => tab.reload()
    else => paste_trace(tab, text: trace_text.write(wet.trace()))
  }

  expect heading(tab) == "Break at 18,000 m" and line_count(tab) == (0, 0, 0)
}

test "a spot ends the stretch too, and the arrows go on from its nearer end" {
  tab = open_tab("/")
  measure_stretch(tab, "1800", "1000")
  expect tab.count(css(".flag.chosen, .spot, .tie-form")) == 0
  tab.type("Measure at (m of fiber)", "1400")
  tab.press("enter")
  expect heading(tab) == "Your mark at 1,400 m" and tab.count(css(".spot")) == 1
  measure_stretch(tab, "4000", "1000")
  tab.click("Next event")
  expect heading(tab) == "Connector at 1,929 m"
  tab.click("Measure the stretch")
  tab.click("Previous event")
  expect heading(tab) == "Splice or bend at 826 m"
}

// All that the page says, keeps and shares about the events and the verdict.
fn findings(tab: BrowserTab) -> List<Text> {
  share(tab, "Copy a note for the crew")
  for item in ["events", "trace", "poles"] { share(tab, "Download the {item}") }
  files = tab.downloads().map(file => file.text())
  tab.texts(css(".summary, .events"))
    + [tab.copied() else panic("nothing was copied")]
    + ["trace", "route"].map(key => tab.stored(:local, key) else panic("no {key} was kept"))
    + files[files.size - 3..]
}

test "a stretch changes no event and no verdict, and isn't kept or shared" {
  set_time_limit(120s)
  tab = open_tab("/")
  paste_trace(tab)
  paste_poles(tab)
  before = findings(tab)
  for (from, to, start) in [("450", "750", "It loses"), ("300", "900", "It runs into")] {
    measure_stretch(tab, from, to)
    expect findings(tab) == before and close_up(tab)[1].starts_with(start)
  }
}

// Where the drawing's axis has this label.
fn x_of(tab: BrowserTab, drawing: Str, label: Str) -> F64 {
  number_in(tab, css("{drawing} .distance", text: label), "x")
}

fn y_of(tab: BrowserTab, drawing: Str, label: Str) -> F64 {
  number_in(tab, css("{drawing} .level", text: label), "y") - 4.0
}

// The trace falls from −16.2 to −17.6 dB, with a knee in the middle. The fitted line is 0.15 dB
// under the knee, and as far above each end.
test "both drawings have the fitted line, from one end of the stretch to the other" {
  set_time_limit(120s)
  tab = open_job(wet.trace())
  measure_stretch(tab, "10000", "6000")
  for (drawing, high, low) in [(".chart", -20.0, -30.0), (".picture", -16.5, -17.5)] {
    line = css("{drawing} .stretch line")
    expect number_in(tab, line, "x1") == x_of(tab, drawing, "6,000 m")
    expect number_in(tab, line, "x2") == x_of(tab, drawing, "10,000 m")

    (top, bottom) = (y_of(tab, drawing, "−{-high}"), y_of(tab, drawing, "−{-low}"))
    for (end, level) in [("y1", -16.05), ("y2", -17.45)] {
      y = top + (bottom - top) * (level - high) / (low - high)
      expect number_in(tab, line, end).is_near(y, 0.25)
    }
  }
}

test "a stretch is brought into view, and zoomed about its middle" {
  tab = open_tab("/")
  for _ in 0..4 { tab.click("Zoom in") }
  measure_stretch(tab, "900", "1900")
  line = css(".chart .stretch line")
  width = number_in(tab, css(".chart > svg:first-of-type"), "width")
  (left, right) = (number_in(tab, line, "x1") - 40.0, number_in(tab, line, "x2") - 40.0)
  expect left.is_near(0.1 * width, 0.1) and right.is_near(0.9 * width, 0.1)

  tab.click("Show all")
  for _ in 0..2 { tab.click("Zoom in") }
  middle = (number_in(tab, line, "x1") + number_in(tab, line, "x2")) / 2.0 - 40.0
  expect middle.is_near(0.5 * width, 0.1)
}

fn measure_at(tab: BrowserTab, meters: Str) -> List<Text> {
  tab.type("Measure at (m of fiber)", meters)
  tab.click("Measure")
  close_up(tab) + tab.texts(css(".close-up .figures dd"))
}

test "a distance may be given in centimeters" {
  set_time_limit(120s)
  tab = open_job(Cable {}.trace())
  measure_stretch(tab, "2100.25", "4099.755")
  expect close_up(tab)[..2]
    == ["Your stretch from 2,100 m to 4,100 m", "It loses 0.40 dB, at 0.200 dB/km."]
  expect measure_at(tab, "2100.25") == measure_at(tab, "2100")
  expect heading(tab) == "Your mark at 2,100 m"
}

// Rounding to a tenth first would send the ones that are just under a half to the wrong sample.
test "every field goes to the nearest sample, however many decimals it's given" {
  set_time_limit(120s)
  tab = open_job(Cable {}.trace())
  for places in [2, 3, 4, 9] {
    for (digits, nearest) in [("0", 700), ("25", 700), ("46", 700), ("499", 700), ("51", 701)] {
      decimals = digits.pad_end(places, fill: '0')
      measure_stretch(tab, "700.{decimals}", "2700.{decimals}")
      expect heading(tab) == "Your stretch from {nearest} m to 2,{nearest} m"
      expect measure_at(tab, "700.{decimals}")[0] == "Your mark at {nearest} m"
    }
  }
}
