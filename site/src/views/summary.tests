import test_tabs { css, open_tab }
import ../rules/trace { Trace }
import ../rules/trace_text
import ../test_helpers/page_readings { event_column, headline }
import ../test_helpers/page_steps { paste_trace }
import ../test_helpers/receivers { Receiver, broken_line }

with test_tabs

// Half of its noise is held at the floor, and its tail is faint and rough.
fn broken_at_1536() -> Trace {
  Receiver { floor: -3.5, lag_meters: 0.5 }.trace(broken_line(-45.0, 12.0, 1))
}

test "the page finds a break in noise that's even in power" {
  set_time_limit(120s)
  tab = open_tab("/")
  paste_trace(tab, text: trace_text.write(broken_at_1536()))
  expect headline(tab) == "The fiber ends at 1,536 m"
  expect event_column(tab, :loss) == ["not measured", "0.20 dB", "all"]
}

test "a trace that stops 5 m after a break only vouches for the fiber before it" {
  set_time_limit(120s)
  shot = broken_at_1536()
  tab = open_tab("/")
  paste_trace(tab, text: trace_text.write(Trace { ..shot, levels: shot.levels[..9632] }))
  expect tab.texts(css(".advice"))
    == ["There's no break in the first 1,536 m of fiber. Test again with a longer range."]
}
