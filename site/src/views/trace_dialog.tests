import test_tabs { css, open_tab }
import ../test_helpers/page_readings { event_column, headline }
import ../test_helpers/page_steps { exported_trace, fill_in, paste_trace }

with test_tabs

test "a pasted trace is read, and is there after a reload" {
  set_time_limit(120s)
  tab = open_tab("/")
  paste_trace(tab)
  expect headline(tab) == "The fiber ends at 1,200 m"
  expect event_column(tab, :loss) == ["not measured", "0.25 dB", "0.60 dB", "all"]
  tab.reload()
  expect headline(tab) == "The fiber ends at 1,200 m"
}

test "the preview follows the text and the settings" {
  set_time_limit(120s)
  tab = open_tab("/")
  tab.click("Paste a trace")
  expect tab.is_disabled("Read the trace")
  tab.type("Distances and levels", "0,1\n1,what")
  expect tab.texts(css(".outcome")) == ["Line 2 should be a distance and a level, but is “1,what”."]
  expect tab.is_disabled("Read the trace")

  fill_in(tab, exported_trace())
  expect tab.texts(css(".outcome"))
    == ["800 points in meters, out to 1,598 m. The pulse is 100 ns."]
  tab.type("Distances are in", "feet")
  tab.type("Pulse width in ns", "30")
  expect tab.texts(css(".outcome")) == ["800 points in feet, out to 487 m. The pulse is 30 ns."]
  tab.type("Distances are in", "yards")
  expect tab.has_text(css(".outcome"), "800 points in yards, out to 1,461 m.")
  tab.type("Distances are in", "kilofeet")
  expect tab.has_text(css(".outcome"), "800 points in kilofeet, out to 487,070 m.")
  tab.type("Distances are in", "miles")
  expect tab.texts(css(".outcome")) == ["In miles, this trace would be over 1,000 km long."]
}

test "canceling changes nothing, and leaves nothing for next time" {
  set_time_limit(120s)
  tab = open_tab("/")
  tab.click("Paste a trace")
  fill_in(tab, exported_trace())
  tab.type("Pulse width in ns", "30")
  tab.click("Cancel")
  expect headline(tab) == "Break 34 m past Pole 60" and not tab.is_visible("Your trace")
  tab.click("Paste a trace")
  expect tab.value("Distances and levels") == "" and tab.value("Pulse width in ns") == ""
}

test "a trace can be pasted or dropped anywhere on the page" {
  tab = open_tab("/")
  tab.paste(css(".chart"), exported_trace())
  expect tab.is_enabled("Read the trace")
  tab.click("Cancel")

  tab.add_file("north.csv", "text/csv", exported_trace().bytes)
  tab.drop_files(css(".summary"), ["north.csv"])
  tab.click("Read the trace")
  expect tab.texts(css(".story p")) == ["north.csv, with 800 points."]
}

test "an instrument's binary file is turned away with advice" {
  set_time_limit(120s)
  tab = open_tab("/")
  tab.add_file("north.sor", "application/octet-stream", [0x4d, 0xff, 0xfe, 0])
  tab.drop_files(css(".summary"), ["north.sor"])
  expect tab.has_text(css(".outcome"), "Export it from your instrument's software as CSV")
  fill_in(tab, exported_trace())
  expect tab.is_enabled("Read the trace")
}

test "a corrected pulse width is kept, and an impossible one is refused" {
  set_time_limit(120s)
  tab = open_tab("/")
  paste_trace(tab)
  for typed in ["150", "0"] {
    tab.type("Pulse in ns", typed)
    tab.press("enter")
  }

  tab.reload()
  expect tab.value("Pulse in ns") == "150"
}

test "a trace is only forgotten after asking, and then in every tab" {
  set_time_limit(120s)
  (tab, other) = (open_tab("/"), open_tab("/"))
  paste_trace(tab)
  expect headline(other) == "The fiber ends at 1,200 m"
  tab.click("Forget this trace")
  tab.click("Cancel")
  expect tab.is_visible("Your trace")
  tab.click("Forget this trace")
  tab.click("Forget it")
  expect headline(tab) == "Break 34 m past Pole 60" and headline(other) == headline(tab)
}

test "a trace that can't be saved is still read" {
  set_time_limit(120s)
  tab = open_tab("/")
  tab.set_storage_full(true)
  paste_trace(tab)
  expect headline(tab) == "The fiber ends at 1,200 m"
}

test "a long paste stays out of the field, until something else is typed" {
  set_time_limit(120s)
  tab = open_tab("/")
  tab.click("Paste a trace")
  fill_in(tab, List.filled_by(40_000, i => "{i},-10.0").join("\n"))
  expect tab.value("Distances and levels") == "" and tab.has_text(css(".outcome"), "40,000 points")
  tab.type("Distances and levels", "0,1")
  expect tab.is_disabled("Read the trace")
}

test "a trace with no fiber in it, or a pulse longer than itself, gets advice" {
  set_time_limit(120s)
  tab = open_tab("/")
  paste_trace(tab, text: List.filled_by(60, i => "{i},-30").join("\n"))
  expect headline(tab) == "No fiber shows past the launch"
  paste_trace(tab)
  tab.type("Pulse in ns", "20000")
  tab.press("enter")
  expect headline(tab) == "No fiber shows past the launch"
  expect tab.has_text(css(".advice"), "try another pulse width")
}

test "a trace that Windows wrote, with a µ in its header, is a text file" {
  tab = open_tab("/")
  rows = exported_trace().cut('\n').1 else ""
  tab.add_file("north.csv", "text/csv", concat(["Pulse width: 0.1 ", [u8(0xb5)], "s\n{rows}"]))
  tab.drop_files(css(".summary"), ["north.csv"])
  expect tab.texts(css(".outcome"))
    == ["800 points in meters, out to 1,598 m. The pulse is 100 ns."]
}
