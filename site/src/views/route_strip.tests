import test_tabs { css, open_tab }
import ../test_helpers/page_readings { x_of_mark, x_of_pole }

with test_tabs

test "a break in a coil is drawn on that coil's pole" {
  tab = open_tab("/")
  tab.click("The chewed coil")
  expect x_of_mark(tab, ".chart .break-mark") == x_of_pole(tab, ".chart", "Pole 46")
  expect tab.count(css(".funnel")) == 9 and tab.count(css(".chart .coil")) == 9
}

test "ghosts lead nowhere, and a whole fiber has no break" {
  tab = open_tab("/")
  expect tab.count(css(".flag")) == 8 and tab.count(css(".leader")) == 6
  tab.click("Crowded cabinet")
  expect tab.count(css(".break-mark")) == 0
}
