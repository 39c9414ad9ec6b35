// What a person does on the page.
import test_tabs { BrowserTab, css, open_tab }
import ../rules/trace { Trace }
import ../rules/trace_text
import ./cables { Cable, Joint }
import ./page_readings { PoleColumn, pole_column }

// A trace as an instrument might export it, in other words than the page's own. It has a 0.25 dB
// splice at 400 m, a 0.6 dB connector at 800 m, and a break at 1,200 m.
pub fn exported_trace() -> Text {
  joints: List<Joint> = [Joint { at: 400, loss: 0.25 }, Joint { at: 800, loss: 0.6, spike: 5.0 }]
  cable = Cable { spacing: 2, count: 800, start: -10.0, end: 1200, joints }
  shot = cable.trace_ending_in(past => -40.0 + (1200.0 + past).powi(2) % 7.0 / 2.0)
  rows = List.filled_by(cable.count, i => "{2 * i},{shot.levels[i].to_fixed(3)}")
  "Pulse width 100 ns\nDistance (m),Level (dB)\n" + rows.join("\n")
}

pub fn fill_in(tab: BrowserTab, text: Str) {
  tab.type("Distances and levels", "")
  tab.paste("Distances and levels", text)
}

pub fn paste_trace(tab: BrowserTab, text: Str = exported_trace()) {
  tab.click("Paste a trace")
  fill_in(tab, text)
  tab.click("Read the trace")
}

// These have the poles of `short_route`, `long_route` and `long_haul_route`.
pub const short_table = "Pole,Distance (m),Coil (m)\nA,0,0\nB,500,50\nC,1000,0\nD,1500,0\nE,2000,0"

pub const long_table =
  "Pole,Distance (m),Coil (m)\nA,0,0\nB,5000,200\nC,10000,0\nD,15000,0\nE,20000,0"

pub const long_haul_table =
  "Pole,Distance (m),Coil (m)\nA,0,0\nB,25000,0\nC,50000,0\nD,75000,0\nE,100000,0"

pub fn paste_poles(tab: BrowserTab, text: Str = short_table) {
  tab.click("Paste poles")
  tab.paste("A row for each pole", text)
  tab.click("Use these poles")
}

pub fn open_job(shot: Trace, poles: Str = long_table) -> BrowserTab {
  tab = open_tab("/")
  paste_trace(tab, text: trace_text.write(shot))
  paste_poles(tab, text: poles)
  tab
}

pub fn share(tab: BrowserTab, item: Str) {
  tab.click("Share")
  tab.click(item)
}

// Copies the note for the crew, and returns its lines.
pub fn crew_note(tab: BrowserTab) -> List<Text> {
  share(tab, "Copy a note for the crew")
  (tab.copied() else panic("nothing was copied")).lines().map(line => copy line)
}

pub fn add_pole(tab: BrowserTab, name: Str, at: Str, coil: Str = "") {
  tab.type("New pole", name)
  tab.type("At (m)", at)
  tab.type("Coil (m)", coil)
  tab.click("Add")
}

pub fn type_cell(tab: BrowserTab, pole: Str, column: PoleColumn, typed: Str) {
  row = (pole_column(tab, :pole).find(pole) else panic("no pole {pole}")) + 1
  tab.double_click(css(".pole-table tr[aria-rowindex='{row + 1}'] td:nth-child({column.position})"))
  tab.type(css(".pole-table td input:not([type=checkbox])"), typed)
  tab.press("enter")
}

pub fn measure_stretch(tab: BrowserTab, from: Str, to: Str) {
  tab.type("From (m of fiber)", from)
  tab.type("To (m of fiber)", to)
  tab.click("Measure the stretch")
}
