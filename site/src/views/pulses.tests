import test_tabs { BrowserTab, css, open_tab }
import ../rules/trace_text
import ../test_helpers/cables { Cable, short_cable }
import ../test_helpers/page_readings { headline }
import ../test_helpers/page_steps { add_pole, crew_note, fill_in, paste_poles, paste_trace, share }

with test_tabs

const warning = "The pulse width is a guess, so this may be wrong. Enter it if you know it."

// It falls at 1,200 m, and its one spike is 29 ns wide. It has no line about the pulse.
fn bare_trace() -> Text {
  shot = Cable { ..short_cable, spikes: [(600.0, -8.0)] }.trace()
  trace_text.write(shot).cut('\n').1 else ""
}

fn open_guessed() -> BrowserTab {
  tab = open_tab("/")
  paste_trace(tab, text: bare_trace())
  paste_poles(tab)
  tab
}

// Whether the verdict has the warning, and whether the crew's note does.
fn warnings(tab: BrowserTab) -> (Bool, Bool) {
  (tab.has_text(css(".summary"), warning), crew_note(tab).has(warning))
}

fn downloaded(tab: BrowserTab, item: Str = "Download the trace") -> Text {
  share(tab, item)
  tab.downloads().last()?.text() else panic("nothing was downloaded")
}

fn enter_pulse(tab: BrowserTab, typed: Str) {
  tab.type("Pulse in ns", typed)
  tab.press("enter")
}

test "the verdict and the note say that the width is a guess, even after a reload" {
  set_time_limit(120s)
  tab = open_guessed()
  expect headline(tab) == "Break 150 m past C" and warnings(tab) == (true, true)
  tab.reload()
  expect headline(tab) == "Break 150 m past C" and warnings(tab) == (true, true)
}

test "a guess is still a guess when its trace is downloaded and opened again" {
  set_time_limit(120s)
  tab = open_guessed()
  text = downloaded(tab)
  expect text.lines()[0] == "Distance (m),Level (dB)"
  paste_trace(tab, text: text)
  expect warnings(tab) == (true, true)
}

test "the warning goes for good once a width is entered, even the one that was guessed" {
  set_time_limit(120s)
  tab = open_guessed()
  expect warnings(tab) == (true, true)
  enter_pulse(tab, "29")
  expect warnings(tab) == (false, false)
  tab.reload()
  expect warnings(tab) == (false, false) and tab.value("Pulse in ns") == "29"
  expect downloaded(tab).lines()[0] == "# Pulse width: 29 ns"
}

test "there's no warning if the width is in the header or the dialog, or on a sample" {
  set_time_limit(120s)
  tab = open_guessed()
  tab.click("After the storm")
  expect warnings(tab) == (false, false)
  paste_trace(tab, text: "Pulse width: 30 ns\n{bare_trace()}")
  expect warnings(tab) == (false, false)

  tab.click("Paste a trace")
  fill_in(tab, bare_trace())
  tab.type("Pulse width in ns", "29")
  tab.click("Read the trace")
  expect warnings(tab) == (false, false) and tab.value("Pulse in ns") == "29"
}

test "a trace that was kept before guesses were recorded opens, and its width is known" {
  set_time_limit(120s)
  levels = short_cable.trace().levels.map(level => "{level}").join(",")
  tab = open_tab("/")
  old_trace = `{"start":0,"spacing":0.5,"pulse":29,"levels":[` + levels + "]}"
  tab.store(:local, "trace", `{"name":"north.csv","trace":` + old_trace + "}")
  tab.reload()
  expect headline(tab) == "The fiber ends at 1,200 m" and tab.value("Pulse in ns") == "29"
  expect warnings(tab) == (false, false)
}

fn times_shown(tab: BrowserTab, words: Str) -> Int {
  tab.screen().split_text(words).list().size - 1
}

// Each pole makes the cable longer, so the same fall gets each verdict in turn.
test "wherever any verdict is shown or taken away, so is the warning of a guess" {
  set_time_limit(120s)
  tab = open_tab("/")
  paste_trace(tab, text: bare_trace())
  for (at, verdict) in [
    ("0", "The fiber ends at 1,200 m"),
    ("900", "The fiber outruns the route"),
    ("1200", "The fiber is whole"),
    ("2000", "Break at P1200"),
  ] {
    add_pole(tab, "P{at}", at)
    expect headline(tab) == verdict
    expect times_shown(tab, warning) == times_shown(tab, verdict)
    expect warnings(tab) == (true, true)
    expect downloaded(tab, item: "Download the events").contains(warning)
  }

  enter_pulse(tab, "30")
  expect times_shown(tab, warning) == 0
  expect not downloaded(tab, item: "Download the events").contains(warning)
}

test "a guess isn't shown as if it were typed, and only a real width replaces it" {
  set_time_limit(120s)
  tab = open_guessed()
  expect tab.value("Pulse in ns") == "" and tab.attribute("Pulse in ns", "placeholder") == "29?"
  for typed in ["0", "soon", ""] { enter_pulse(tab, typed) }
  expect warnings(tab) == (true, true)

  for typed in ["40", ""] { enter_pulse(tab, typed) }
  expect tab.value("Pulse in ns") == "40" and warnings(tab) == (false, false)
}

test "a width that's entered in one tab ends the warning in another" {
  set_time_limit(120s)
  (tab, other) = (open_guessed(), open_tab("/"))
  expect warnings(other) == (true, true)
  enter_pulse(tab, "29")
  expect warnings(other) == (false, false) and other.value("Pulse in ns") == "29"
}
