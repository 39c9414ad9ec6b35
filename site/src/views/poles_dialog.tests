import test_tabs { css, open_tab }
import ../rules/trace_text
import ../test_helpers/cables { short_cable }
import ../test_helpers/page_readings { event_column, headline }
import ../test_helpers/page_steps { paste_trace }

with test_tabs

test "pasted poles are summed up first, and then place the break" {
  set_time_limit(120s)
  tab = open_tab("/")
  paste_trace(tab)
  expect event_column(tab, :place).all(place => place == "no poles yet")
  tab.click("Add the poles")
  tab.paste("A row for each pole", "Pole\tSpan\tCoil\nHut\t0\t50\nBridge\t1000\t30\nMill\t500\t\n")
  expect tab.texts(css(".outcome")) == ["3 poles along 1,500 m, with 80 m in coils."]
  tab.click("Use these poles")
  expect headline(tab) == "Break 120 m past Bridge"
}

test "a bad row is pointed out, and replacing the poles can be undone" {
  tab = open_tab("/")
  tab.click("Paste poles")
  tab.paste("A row for each pole", "A,0\nB,far")
  expect tab.texts(css(".outcome")) == ["The distance in row 2 should be a length, but is “far”."]
  expect tab.is_disabled("Use these poles")

  tab.type("A row for each pole", "A,0\nB,900")
  tab.click("Use these poles")
  expect headline(tab) == "The fiber outruns the route"
  tab.click("Undo")
  expect headline(tab) == "Break 34 m past Pole 60"
}

test "a file that's dropped on the dialog is taken as poles, and not as a trace" {
  tab = open_tab("/")
  tab.click("Paste poles")
  tab.add_file("poles.csv", "text/csv", "A,0\nB,900".bytes)
  tab.drop_files("A row for each pole", ["poles.csv"])
  expect tab.is_enabled("Use these poles") and not tab.is_visible("Read the trace")
}

test "a column that isn't understood is named before the poles are used" {
  tab = open_tab("/")
  tab.click("Paste poles")
  tab.paste("A row for each pole", "Pole,Distance (m),Extra\nA,0,0\nB,500,50")
  expect tab.texts(css(".columns")) == [
    "The distances are from “Distance (m)”, in meters. No coil column was found. The page leaves out “Extra”.",
  ]
}

test "a row of totals is named, and isn't counted" {
  tab = open_tab("/")
  tab.click("Paste poles")
  tab.paste("A row for each pole", "Pole,Span,Coil\nA,0,20\nB,500,50\nTotal,500,70")
  expect tab.has_text(css(".columns .warning"), "in meters. Row 4 is left out, as a total.")
  expect tab.has_text(css(".outcome"), "2 poles along 500 m, with 70 m in coils.")
}

fn utf16_file(text: Str) -> List<u8> {
  var codes = List<u16>(), bytes = List<u8>()
  codes.extend_utf16("\u{feff}{text}")
  for code in codes { bytes.put_le16(code) }
  bytes
}

test "a file is read in each encoding that a spreadsheet saves" {
  set_time_limit(120s)
  text = "Café d’Œuf,0\nB,900"
  windows = concat(["Caf", [u8(0xe9)], " d", [u8(0x92), 0x8c], "uf,0\nB,900"])
  tab = open_tab("/")
  tab.add_file("poles.csv", "text/csv", each(concat(["\u{feff}", text]), windows, utf16_file(text)))
  tab.click("Paste poles")
  tab.drop_files("A row for each pole", ["poles.csv"])
  expect tab.value("A row for each pole") == text
}

test "a spreadsheet's own file isn't taken for text" {
  tab = open_tab("/")
  tab.add_file("poles.xlsx", "application/zip", [0x50, 0x4b, 3, 4, 0x14, 0, 0xe9])
  tab.click("Paste poles")
  tab.drop_files("A row for each pole", ["poles.xlsx"])
  expect tab.texts(css(".outcome")) == ["That isn't a text file. Save it as CSV."]
}

const not_kept =
  "They won't be kept, since a sample is open. To keep them, open your own trace first."

test "poles that are pasted before any trace aren't lost without a warning" {
  tab = open_tab("/")
  tab.click("Paste poles")
  expect tab.is_visible(not_kept)
}

test "pasted poles are kept just when the page doesn't warn that they won't be" {
  set_time_limit(120s)
  tab = open_tab("/")
  if each(false, true) { paste_trace(tab) }
  if each(false, true) { tab.click("The chewed coil") }
  tab.click("Paste poles")
  tab.paste("A row for each pole", "Hut,0,50\nBridge,1000,30\nMill,1500")
  was_warned = tab.is_visible(not_kept)
  tab.click("Use these poles")
  paste_trace(tab)
  expect (headline(tab) == "Break 120 m past Bridge") == not was_warned
}

test "poles in yards aren't read as meters, and nor are their coils" {
  set_time_limit(120s)
  tab = open_tab("/")
  paste_trace(tab, text: trace_text.write(short_cable.trace()))
  tab.click("Paste poles")
  tab.paste(
    "A row for each pole",
    "Pole,Distance (yd),Coil\nA,0,0\nB,500,50\nC,1000,0\nD,1500,0\nE,2000,0",
  )
  expect tab.texts(css(".columns"))
    == ["The distances are from “Distance (yd)”, in yards. The coils are from “Coil”, in yards."]
  tab.click("Use these poles")
  expect headline(tab) == "Break 240 m past C"
}
