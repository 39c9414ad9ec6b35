import test_tabs { css, open_tab }
import ../rules/simulator { Fiber, Shot }
import ../rules/trace { Trace }
import ../rules/trace_text
import ../test_helpers/page_readings { event_column, headline }
import ../test_helpers/page_steps { measure_stretch }
import ../test_helpers/simulated { connector, cut, splice }

test "the largest trace is read, kept and zoomed" with test_tabs {
  set_time_limit(180s)
  fiber = Fiber {
    features: [splice(9000.0, 0.2), connector(21_000.0, 0.5), cut(45_000.0, reflectance: -35.0)],
    attenuation: 0.2,
  }

  shot = Shot {
    pulse: 300,
    range: 0.25 * F64(trace_text.max_samples),
    seed: 1,
    spacing: 0.25,
    signal: 20.0,
  }

  tab = open_tab("/")
  tab.add_file("long.csv", "text/csv", trace_text.write(simulator.shoot(fiber, shot)).bytes)
  tab.drop_files(css(".summary"), ["long.csv"])
  expect test_tabs.becomes_true(10s, () => tab.is_visible("Read the trace"))
  tab.click("Read the trace")
  tab.reload()
  tab.click("Zoom in")
  expect headline(tab) == "The fiber ends at 45,000 m"
  expect event_column(tab, :loss) == ["not measured", "0.20 dB", "0.50 dB", "all"]
}

test "a stretch of nearly all the largest trace is measured" with test_tabs {
  set_time_limit(180s)
  levels = List.filled_by(trace_text.max_samples, i => -10.0 - 0.00005 * F64(i))
  text = trace_text.write(Trace { start: 0.0, spacing: 0.25, pulse: 100, levels })

  tab = open_tab("/")
  tab.add_file("long.csv", "text/csv", text.bytes)
  tab.drop_files(css(".summary"), ["long.csv"])
  expect test_tabs.becomes_true(10s, () => tab.is_visible("Read the trace"))
  tab.click("Read the trace")
  measure_stretch(tab, "100", "74999.8")
  expect tab.texts(css(".close-up .explanation")) == ["It loses 14.98 dB, at 0.200 dB/km."]
}
