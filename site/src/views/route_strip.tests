import test_tabs { BrowserTab, css, open_tab }

with test_tabs

fn x_of_name(tab: BrowserTab, name: Str) -> F64 {
  tab.attribute(css(".chart .poles text", text: name), "x")?.to_float() else panic("no {name}")
}

fn x_of_break(tab: BrowserTab) -> F64 {
  transform = tab.attribute(css(".chart .break-mark"), "transform") else panic("no break")
  transform.replace("translate(", "").cut(' ').0.to_float() else panic("it's a number")
}

test "a break in a coil is drawn on that coil's pole" {
  tab = open_tab("/")
  tab.click("The chewed coil")
  expect x_of_break(tab) == x_of_name(tab, "Pole 46")
  expect tab.count(css(".funnel")) == 9 and tab.count(css(".chart .coil")) == 9
}

test "ghosts lead nowhere, and a whole fiber has no break" {
  tab = open_tab("/")
  expect tab.count(css(".flag")) == 8 and tab.count(css(".leader")) == 6
  tab.click("Crowded cabinet")
  expect tab.count(css(".break-mark")) == 0
}
