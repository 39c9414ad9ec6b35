// README.md's example has to run as it's shown.
import test_tabs { open_tab }
import ./test_helpers/page_readings { event_column, verdict, working }
import ./test_helpers/page_steps { paste_trace }

const readme: [u8] = embed "../../README.md"

test "the example's trace and poles get the verdict that it shows" with test_tabs {
  [_, trace, _, poles, _, shown, _] =
    readme.utf8_lossy().split_text("```\n").list() else panic("it has three blocks")
  tab = open_tab("/")
  paste_trace(tab, text: trace)
  tab.click("Add the poles")
  tab.paste("A row for each pole", poles)
  tab.click("Use these poles")

  expect verdict(tab).join("\n") == shown.trim()
  expect working(tab) == "360 m − 0 m − 40 m = 320 m"
  expect event_column(tab, :loss) == ["not measured", "high 0.40 dB", "all"]
  expect event_column(tab, :place)[1] == "in the coil at Mill"
}
