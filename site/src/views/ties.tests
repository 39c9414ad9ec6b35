import test_tabs { BrowserTab, css, open_tab }
import ../rules/tied_lines { long_trace }
import ../rules/trace { Trace }
import ../rules/trace_text
import ./page_helpers { headline, paste_poles, paste_trace, pole_column, share }

with test_tabs

const long_table = "Pole,Distance (m),Coil (m)\nA,0,0\nB,5000,200\nC,10000,0\nD,15000,0\nE,20000,0"

// The numbers of the pole table's columns.
const route_column = 2
const coil_column = 3
const fiber_column = 4
const tie_column = 5
const slack_column = 6

fn spliced() -> Trace { long_trace(11_455, splices: [5202, 10_455]) }

fn open_job(shot: Trace) -> BrowserTab {
  tab = open_tab("/")
  paste_trace(tab, text: trace_text.write(shot))
  paste_poles(tab, text: long_table)
  tab
}

fn type_cell(tab: BrowserTab, pole: Str, column: Int, typed: Str) {
  row = ("ABCDE".bytes.find(pole[0]) else panic("no pole {pole}")) + 1
  tab.double_click(css(".pole-table tr[aria-rowindex='{row + 1}'] td:nth-child({column + 1})"))
  tab.type(css(".pole-table td input:not([type=checkbox])"), typed)
  tab.press("enter")
}

fn working(tab: BrowserTab) -> Text { tab.texts(css(".working dd")).join(" ") }

// The headline, and each sentence under it.
fn verdict(tab: BrowserTab) -> List<Text> { tab.texts(css(".summary [role=status] > *")) }

fn note(tab: BrowserTab) -> List<Text> {
  share(tab, "Copy a note for the crew")
  (tab.copied() else panic("nothing was copied")).lines().map(line => copy line)
}

test "a tie on the launch lead can imply a negative slack, and the working then has a plus" {
  set_time_limit(120s)
  tab = open_job(long_trace(1495))
  type_cell(tab, "A", coil_column, "500")
  expect headline(tab) == "Break 995 m past A"
  type_cell(tab, "A", tie_column, "495")
  expect pole_column(tab, slack_column) == ["−1.00%", "", "", "", ""]
  expect headline(tab) == "Break 1,000 m past A"
  expect working(tab) == "1,495 m + 5 m − 500 m = 1,000 m"

  type_cell(tab, "A", tie_column, "")
  expect pole_column(tab, tie_column) == ["", "", "", "", ""]
  expect headline(tab) == "Break 995 m past A"
}

const misfit = "The tie at B doesn't fit the route, so it isn't used."

test "with no working, the ties in use aren't named, but one that doesn't fit still is" {
  set_time_limit(120s)
  tab = open_job(long_trace(25_000))
  type_cell(tab, "B", tie_column, "5700")
  type_cell(tab, "C", tie_column, "10455")
  expect headline(tab) == "The trace ends before the fiber does"
  expect verdict(tab)[2..] == [misfit] and note(tab)[2..] == [misfit]
}

test "a tie that doesn't fit is marked, and is judged afresh after every change" {
  set_time_limit(120s)
  tab = open_job(spliced())
  type_cell(tab, "B", tie_column, "5700")
  type_cell(tab, "C", tie_column, "10455")
  expect pole_column(tab, tie_column) == ["", "5,700 m", "10,455 m", "", ""]
  expect pole_column(tab, slack_column) == ["", "not used 11.76%", "2.50%", "", ""]
  expect headline(tab) == "Break 1,000 m past C"
  expect verdict(tab)[2..] == ["Tied at C.", misfit]
  expect note(tab)[2..]
    == [misfit, "That's 11,455 m of fiber, and 11,000 m along the route.", "Tied at C."]

  type_cell(tab, "B", route_column, "5500")
  expect verdict(tab)[2..] == ["Tied at C."] and not note(tab).has(misfit)
  expect pole_column(tab, slack_column) == ["", "1.79%", "3.37%", "", ""]

  type_cell(tab, "B", route_column, "5000")
  for (tie, shown) in [
    ("5610", "10.00%"),
    ("4590", "−10.00%"),
    ("5610.1", "not used 10.00%"),
    ("4589.9", "not used −10.00%"),
  ] {
    type_cell(tab, "B", tie_column, tie)
    expect pole_column(tab, slack_column)[1] == shown
  }
}

test "a route that was kept before there were ties opens with none" {
  set_time_limit(120s)
  tab = open_tab("/")
  paste_trace(tab)
  tab.store(
    :local,
    "route",
    `{"poles":[{"name":"A","at":0.0,"coil":50.0,"note":""},{"name":"B","at":1500.0,"coil":0.0,"note":"Mill"}],"slack":2.00}`,
  )
  tab.reload()
  expect headline(tab) == "Break 1,127 m past A" and pole_column(tab, tie_column) == ["", ""]
}
