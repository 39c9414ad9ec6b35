import test_tabs { BrowserTab, css, open_tab }
import ../test_helpers/page_readings { heading }

with test_tabs

fn axis(tab: BrowserTab) -> List<Text> { tab.texts(css(".chart .distance")) }

// Moves the pointer to a distance on the storm's whole trace, which is 7,999 m long.
fn point_at_meters(tab: BrowserTab, meters: F64) {
  on_screen = tab.bounding_box(css(".chart")).width
  view_box = tab.attribute(css(".chart"), "viewBox") else panic("it has one")
  drawn = view_box.words().list()[2].to_float() else panic("it's a number")
  tab.point_at(css(".chart"), (40.0 + (drawn - 50.0) * meters / 7999.0) * on_screen / drawn, 150.0)
}

fn click_meters(tab: BrowserTab, meters: F64) {
  point_at_meters(tab, meters)
  tab.pointer_down()
  tab.pointer_up()
}

test "the keys step through the events and zoom in on the chosen one" {
  tab = open_tab("/")
  tab.focus(css(".chart"))
  for key in ["left", "+", "+", "+", "+"] { tab.press(key) }
  expect heading(tab) == "Splice or bend at 4,639 m"
  expect tab.texts(css(".flag .digits")) == ["6"] and axis(tab).has("4,650 m")

  // The picture follows a choice that's off the screen.
  tab.click("Event 2, Splice or bend")
  expect tab.texts(css(".flag .digits")) == ["2"] and axis(tab).has("850 m")
  tab.press_in(css(".chart"), "0")
  expect tab.count(css(".flag")) == 8
}

test "the zoom is kept for another pulse, and dropped for another trace" {
  tab = open_tab("/")
  tab.click("Zoom in")
  zoomed = axis(tab)
  expect not zoomed.has("0 m")
  tab.click("300 ns")
  expect axis(tab) == zoomed
  tab.click("Hall of mirrors")
  expect axis(tab).has("0 m")
}

test "a click chooses the event near it, or else measures that spot" {
  tab = open_tab("/")
  click_meters(tab, 2700.0)
  expect heading(tab) == "Splice or bend at 2,739 m"
  click_meters(tab, 1400.0)
  expect heading(tab).starts_with("Your mark at 1,")
  expect tab.texts(css(".figures strong")) == ["0.00 ± 0.01 dB"]
  tab.click("Next event")
  expect heading(tab) == "Connector at 1,929 m"
  click_meters(tab, 6500.0)
  expect tab.has_text(css(".explanation"), "only noise here") and tab.count(css(".figures")) == 0
}

test "the readout names the place under the pointer" {
  tab = open_tab("/")
  point_at_meters(tab, 50.0)
  expect tab.has_text(css(".readout"), "−14.0")
    and tab.has_text(css(".readout"), "in the coil at Office")
}

test "a drag pans, and chooses nothing" {
  tab = open_tab("/")
  tab.click("Zoom in")
  point_at_meters(tab, 500.0)
  tab.pointer_down()
  point_at_meters(tab, 7900.0)
  tab.pointer_up()
  expect axis(tab).has("0 m") and heading(tab) == "Break at 5,411 m"
}

test "a drag that's interrupted doesn't go on panning" {
  tab = test_tabs.open_blank_tab()
  tab.add_touch_screen()
  tab.visit("/")
  tab.click("Zoom in")
  before = axis(tab)
  tab.finger_down(css(".chart"), 300.0, 150.0)
  tab.cancel_touch()
  point_at_meters(tab, 7000.0)
  expect axis(tab) == before and heading(tab) == "Break at 5,411 m"
}

fn type_meters(tab: BrowserTab, meters: Str) {
  tab.type("Measure at (m of fiber)", meters)
  tab.press("enter")
}

test "a spot can be measured with only the keyboard" {
  tab = open_tab("/")
  type_meters(tab, "1400")
  expect heading(tab) == "Your mark at 1,400 m"
  expect tab.texts(css(".figures strong")) == ["0.00 ± 0.01 dB"]
}

test "a typed distance shows all that the pointer does there" {
  set_time_limit(120s)
  tab = open_tab("/")
  click_meters(tab, each(300.0, 1400.0, 6500.0))
  clicked = (tab.texts(css(".close-up")), tab.texts(css(".readout")))
  meters = heading(tab).replace("Your mark at ", "").replace(" m", "").replace(",", "")

  typed = open_tab("/")
  type_meters(typed, meters)
  expect (typed.texts(css(".close-up")), typed.texts(css(".readout"))) == clicked
}

test "a typed distance is brought into view, and chooses the event that it's in" {
  tab = open_tab("/")
  for _ in 0..3 { tab.click("Zoom in") }
  type_meters(tab, "1400")
  expect axis(tab).has("1,400 m")
  type_meters(tab, "1940")
  expect heading(tab) == "Connector at 1,929 m"
  type_meters(tab, "9000")
  expect heading(tab) == "Your mark at 7,999 m"
}
