import test_tabs { BrowserTab, css, open_tab }
import ../rules/trace { Trace }
import ../rules/trace_text
import ../test_helpers/cables { Cable, splices }
import ../test_helpers/page_readings {
  event_column, headline, pole_column, verdict, working, x_of_mark, x_of_pole,
}
import ../test_helpers/page_steps {
  crew_note, long_table, open_job, paste_poles, paste_trace, share, type_cell,
}

with test_tabs

fn spliced() -> Trace {
  Cable { end: 11_455, joints: splices([5202, 10_455]) }.trace()
}

test "a tie on the launch lead can imply a negative slack, and the working then has a plus" {
  set_time_limit(120s)
  tab = open_job(Cable { end: 1495 }.trace())
  type_cell(tab, "A", :coil, "500")
  expect headline(tab) == "Break 995 m past A"
  type_cell(tab, "A", :tie, "495")
  expect pole_column(tab, :slack) == ["−1.00%", "", "", "", ""]
  expect headline(tab) == "Break 1,000 m past A"
  expect working(tab) == "1,495 m + 5 m − 500 m = 1,000 m"

  type_cell(tab, "A", :tie, "")
  expect pole_column(tab, :tie) == ["", "", "", "", ""]
  expect headline(tab) == "Break 995 m past A"
}

const misfit = "The tie at B doesn't fit the route, so it isn't used."

test "with no working, the ties in use aren't named, but one that doesn't fit still is" {
  set_time_limit(120s)
  tab = open_job(Cable { end: 25_000 }.trace())
  type_cell(tab, "B", :tie, "5700")
  type_cell(tab, "C", :tie, "10455")
  expect headline(tab) == "The trace ends before the fiber does"
  expect verdict(tab)[2..] == [misfit] and crew_note(tab)[2..] == [misfit]
}

test "a tie that doesn't fit is marked, and is judged afresh after every change" {
  set_time_limit(120s)
  tab = open_job(spliced())
  type_cell(tab, "B", :tie, "5700")
  type_cell(tab, "C", :tie, "10455")
  expect pole_column(tab, :tie) == ["", "5,700 m", "10,455 m", "", ""]
  expect pole_column(tab, :slack) == ["", "not used 11.76%", "2.50%", "", ""]
  expect headline(tab) == "Break 1,000 m past C"
  expect verdict(tab)[2..] == ["Tied at C.", misfit]
  expect crew_note(tab)[2..]
    == [misfit, "That's 11,455 m of fiber, and 11,000 m along the route.", "Tied at C."]

  type_cell(tab, "B", :route, "5500")
  expect verdict(tab)[2..] == ["Tied at C."] and not crew_note(tab).has(misfit)
  expect pole_column(tab, :slack) == ["", "1.79%", "3.37%", "", ""]

  type_cell(tab, "B", :route, "5000")
  for (tie, shown) in [
    ("5610", "10.00%"),
    ("4590", "−10.00%"),
    ("5610.1", "not used 10.00%"),
    ("4589.9", "not used −10.00%"),
  ] {
    type_cell(tab, "B", :tie, tie)
    expect pole_column(tab, :slack)[1] == shown
  }
}

test "a route that was kept before there were ties opens with none" {
  set_time_limit(120s)
  tab = open_tab("/")
  paste_trace(tab)
  tab.store(
    :local,
    "route",
    `{"poles":[{"name":"A","at":0.0,"coil":50.0,"note":""},{"name":"B","at":1500.0,"coil":0.0,"note":"Mill"}],"slack":2.00}`,
  )
  tab.reload()
  expect headline(tab) == "Break 1,127 m past A" and pole_column(tab, :tie) == ["", ""]
}

// Ties an event to the pole that its close-up suggests.
fn tie_event(tab: BrowserTab, event: Str, suggested: Str) {
  tab.click(event)
  expect tab.value("Tie to a pole") == suggested
  tab.click(css(".tie-form button"))
}

fn tie_both_splices(tab: BrowserTab) {
  tie_event(tab, "Event 2, Splice or bend", "B")
  tie_event(tab, "Event 3, Splice or bend", "C")
}

fn expect_both_ties(tab: BrowserTab) {
  expect pole_column(tab, :slack) == ["", "2.00%", "3.00%", "", ""]
  expect pole_column(tab, :fiber) == ["0 m", "5,100 m", "10,455 m", "15,455 m", "20,455 m"]
  expect event_column(tab, :place) == ["at A", "in the coil at B", "at C", "1,000 m past C"]
  expect verdict(tab)
    == ["Break 1,000 m past C", "Search from 986 m past C to 1,014 m past C.", "Tied at C."]
  expect working(tab) == "11,455 m − 255 m − 200 m = 11,000 m"
  expect crew_note(tab) == [
    "Break 1,000 m past C.",
    "Search from 986 m past C to 1,014 m past C.",
    "That's 11,455 m of fiber, and 11,000 m along the route.",
    "Tied at C.",
  ]
}

test "two splices are tied from their close-ups, and every place follows" {
  set_time_limit(120s)
  tab = open_job(spliced())
  expect headline(tab) == "Break 1,255 m past C"
  tie_both_splices(tab)
  expect_both_ties(tab)

  tab.click("Undo")
  expect headline(tab) == "Break 1,153 m past C"
  tab.click(css(".tie-form button"))
  tab.type("Slack, in percent", "2")
  tab.press("enter")
  expect headline(tab) == "Break 980 m past C"
}

test "ties outlast a reload, and are carried to a new trace" {
  set_time_limit(120s)
  tab = open_job(spliced())
  tie_both_splices(tab)
  tab.reload()
  paste_trace(tab, text: trace_text.write(Cable { end: 8292, joints: splices([5202]) }.trace()))
  expect verdict(tab)
    == ["Break 2,900 m past B", "Search from 2,882 m past B to 2,918 m past B.", "Tied at B and C."]
  paste_trace(tab, text: trace_text.write(Cable { end: 8292 }.trace()))
  expect verdict(tab)[1] == "Search from 2,878 m past B to 2,922 m past B."
}

test "a fiber that outruns the route is whole once its end is tied to the last pole" {
  set_time_limit(120s)
  tab = open_job(Cable { end: 20_604 }.trace())
  expect headline(tab) == "The fiber outruns the route"
  tie_event(tab, "Event 2, End of fiber", "E")
  expect pole_column(tab, :slack)[4] == "2.00%"
  expect headline(tab) == "The fiber is whole" and verdict(tab)[2] == "Tied at E."
}

test "another pole can be typed or picked, and tying an event again moves its tie" {
  set_time_limit(120s)
  tab = open_job(spliced())
  tie_event(tab, "Event 2, Splice or bend", "B")
  expect tab.texts(css(".tie-form .tied-to")) == ["Tied to B."]

  tab.type("Tie to a pole", "Z")
  expect tab.is_disabled(css(".tie-form button"))
  tab.type("Tie to a pole", "d")
  tab.press("enter")
  expect pole_column(tab, :tie) == ["", "", "", "5,202 m", ""]
  expect tab.texts(css(".tie-form .tied-to")) == ["Tied to D, but that doesn't fit the route."]

  tab.type("Tie to a pole", "")
  expect tab.texts(css("[role=option]"))
    == ["B 5,000 m", "C 10,000 m", "A 0 m", "D 15,000 m", "E 20,000 m"]
  tab.click(css("[role=option]", text: "C 10,000 m"))
  tab.click(css(".tie-form button"))
  expect pole_column(tab, :tie) == ["", "", "5,202 m", "", ""]

  // One event's choice isn't offered for the next.
  tab.type("Tie to a pole", "A")
  tab.click("Event 4, Break")
  expect tab.value("Tie to a pole") == "C"
}

test "the launch, a ghost and several events together can't be tied" {
  set_time_limit(120s)
  spikes: List<(F64, F64)> = [(3000, -10.0), (3020, -10.0), (6000, 3.0), (12_000, -24.0)]
  tab = open_job(Cable { end: 6000, spikes }.trace())
  for event in [
    "Event 1, Launch",
    "Event 2, 2 events together",
    "Event 3, Break",
    "Event 4, Ghost",
  ] {
    tab.click(event)
    expect tab.is_visible("Tie to a pole") == (event == "Event 3, Break")
  }
}

fn marked(tab: BrowserTab, drawing: Str) -> List<F64> {
  List.filled_by(tab.count(css("{drawing} .tie-mark")), i => {
    x_of_mark(tab, "{drawing} :nth-child({i + 1} of .tie-mark)")
  })
}

test "the poles whose ties are in use are marked in both drawings" {
  set_time_limit(120s)
  tab = open_job(spliced())
  expect tab.count(css(".tie-mark")) == 0
  tie_both_splices(tab)
  type_cell(tab, "D", :tie, "99")
  for drawing in [".chart", ".sketch"] {
    expect marked(tab, drawing) == [x_of_pole(tab, drawing, "B"), x_of_pole(tab, drawing, "C")]
  }
}

test "a break stays in the picture when the route is longer than its fiber" {
  set_time_limit(120s)
  tab = open_job(Cable { end: 24_000 }.trace())
  type_cell(tab, "E", :route, "27000")
  type_cell(tab, "E", :tie, "24752")
  expect headline(tab) == "Break 11,174 m past D"
  box = tab.attribute(css(".chart"), "viewBox") else panic("it has a box")
  width = box.split(' ').list()[2].to_float() else panic("it's a number")
  expect x_of_mark(tab, ".chart .break-mark") < x_of_pole(tab, ".chart", "E") <= width
}

test "ties are pasted with the poles, and come back from a download" {
  set_time_limit(120s)
  tab = open_tab("/")
  paste_trace(tab, text: trace_text.write(spliced()))
  tab.click("Paste poles")
  tab.paste(
    "A row for each pole",
    "Pole,Optical distance (km),Distance (m),Coil (m)\nA,,0,0\nB,5.202,5000,200\nC,10.455,10000,0\nD,,15000,0\nE,,20000,0",
  )
  expect tab.texts(css(".columns")) == [
    "The distances are from “Distance (m)”, in meters. The coils are from “Coil (m)”, in meters. The ties are from “Optical distance (km)”, in kilometers.",
  ]
  tab.click("Use these poles")
  expect_both_ties(tab)

  share(tab, "Download the poles")
  tab.click("Paste poles")
  tab.paste("A row for each pole", long_table)
  expect tab.has_text(css(".outcome"), "the poles that are there now, and their ties.")
  tab.click("Use these poles")
  expect headline(tab) == "Break 1,255 m past C"

  paste_poles(tab, text: tab.downloads()[0].text())
  expect_both_ties(tab)
}
