import test_tabs { BrowserTab, css, open_tab }
import ../test_helpers/page_readings { headline, pole_column }
import ../test_helpers/page_steps { add_pole, paste_trace, type_cell }

with test_tabs

// The exported trace breaks at 1,200 m. The poles are added out of order on purpose.
fn open_own_job() -> BrowserTab {
  tab = open_tab("/")
  paste_trace(tab)
  add_pole(tab, "Mill", "1500")
  add_pole(tab, "Hut", "0", coil: "50")
  add_pole(tab, "Bridge", "1000", coil: "30")
  tab
}

test "poles turn the break into a place, and are there after a reload" {
  set_time_limit(120s)
  tab = open_own_job()
  tab.reload()
  expect headline(tab) == "Break 120 m past Bridge"
  expect pole_column(tab, :pole) == ["Hut", "Bridge", "Mill"]
  expect pole_column(tab, :fiber) == ["0 m", "1,050 m", "1,580 m"]
  expect tab.texts(css(".totals strong")) == ["1,500 m", "80 m"]
}

test "a longer coil brings the break nearer, and leaves the route as long" {
  set_time_limit(120s)
  tab = open_own_job()
  type_cell(tab, "Hut", :coil, "150")
  expect headline(tab) == "Break 20 m past Bridge"
  type_cell(tab, "Bridge", :coil, "90")
  expect headline(tab) == "Break in the coil at Bridge"
  expect tab.texts(css(".totals strong")) == ["1,500 m", "240 m"]
  expect tab.texts(css(".result strong")) == [headline(tab)]
  tab.click("Undo")
  expect headline(tab) == "Break 20 m past Bridge"
}

test "slack brings the break nearer too" {
  set_time_limit(120s)
  tab = open_own_job()
  tab.type("Slack, in percent", "2")
  tab.press("enter")
  expect tab.texts(css(".working dd")) == ["1,200 m", "− 23 m", "− 80 m", "= 1,097 m"]
}

test "a negative coil is refused" {
  set_time_limit(120s)
  tab = open_own_job()
  type_cell(tab, "Bridge", :coil, "-30")
  expect headline(tab) == "Break 120 m past Bridge"
}

test "a pole that's moved takes its place in order" {
  set_time_limit(120s)
  tab = open_own_job()
  type_cell(tab, "Bridge", :route, "1600")
  expect pole_column(tab, :pole) == ["Hut", "Mill", "Bridge"]
  expect headline(tab) == "Break 1,150 m past Hut"
}

test "ticked poles are removed, and the ticks go with them" {
  set_time_limit(120s)
  tab = open_own_job()
  tab.click(test_tabs.in_row("Bridge", css("input[type=checkbox]")))
  tab.click("Remove 1 pole")
  expect pole_column(tab, :pole) == ["Hut", "Mill"] and not tab.is_visible("Remove 1 pole")
  tab.click("Undo")
  expect pole_column(tab, :pole) == ["Hut", "Bridge", "Mill"]
}

test "a pole needs a name and a distance" {
  tab = open_tab("/")
  tab.type("New pole", "Oak")
  expect tab.is_disabled("Add")
  tab.type("At (m)", "4850")
  tab.click("Add")
  expect headline(tab) == "Break 21 m past Oak" and tab.is_disabled("Add")
}

test "a sample's changes don't reach the person's own route, by Undo or otherwise" {
  set_time_limit(120s)
  tab = open_own_job()
  tab.click("After the storm")
  expect tab.is_disabled("Undo")
  add_pole(tab, "Oak", "4850")
  tab.click("Your trace")
  expect pole_column(tab, :pole) == ["Hut", "Bridge", "Mill"] and tab.is_disabled("Undo")
  tab.click("After the storm")
  expect headline(tab) == "Break 34 m past Pole 60"
}

test "two tabs build one route, and neither undoes the other's work" {
  set_time_limit(120s)
  tab = open_own_job()
  other = open_tab("/")
  add_pole(other, "Oak", "1100")
  expect headline(tab) == "Break 20 m past Oak" and tab.is_disabled("Undo")
  add_pole(tab, "Elm", "1110")
  expect pole_column(other, :pole) == ["Hut", "Bridge", "Oak", "Elm", "Mill"]
}

test "a press on a row at the edge of the window doesn't move the row" {
  tab = open_tab("/")
  cell = css(".pole-table td", text: "Pole 3")
  tab.point_at(cell, 5.0, 5.0)
  before = tab.bounding_box(cell)
  tab.pointer_down()
  expect tab.bounding_box(cell) == before
}

test "a press on a row doesn't move it while another cell is being edited, and keeps the edit" {
  tab = open_tab("/")
  field = css(".pole-table td input:not([type=checkbox])")
  tab.double_click(css(".pole-table td", text: "Office"))
  tab.type(field, "Hut")
  tab.click(field)
  expect tab.is_focused(field)

  target = each("Select Pole 2", css(".pole-table td", text: "Pole 2"))
  tab.point_at(target, 5.0, 5.0)
  before = tab.bounding_box(target)
  tab.pointer_down()
  expect tab.bounding_box(target) == before and pole_column(tab, :pole)[0] == "Hut"
}

test "an empty table says what to do, and takes a click" {
  set_time_limit(120s)
  tab = open_tab("/")
  paste_trace(tab)
  expect tab.has_text(css(".pole-table"), "There are no poles yet.")
  tab.click(css(".pole-table .table-message"))
  expect tab.texts(css(".totals strong")) == ["0 m", "0 m"]
}
