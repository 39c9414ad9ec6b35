// These read the storm's drawings back into meters, and compare them with how it was built.
import test_tabs { BrowserTab, css, open_tab }

with test_tabs

fn numbers(tab: BrowserTab, target: Str, name: Str) -> List<F64> {
  text = tab.attribute(target, name) else panic("{target} has no {name}")
  digits = text.bytes.map(byte => if byte.is_digit() or byte is '.' | '-' { byte } else { ' ' })
  digits.utf8_lossy().words().filter_map(word => word.to_float())
}

// The chart spans 7,999 m, and has 40 pixels on its left and 10 on its right.
fn is_at(tab: BrowserTab, x: F64, meters: F64) -> Bool {
  width = numbers(tab, css(".chart"), "viewBox")[2] - 50.0
  ((x - 40.0) * 7999.0 / width).is_near(meters, 2.0)
}

test "the break's line leads from its fiber distance to its route distance" {
  tab = open_tab("/")
  leader = numbers(tab, css(".leader.chosen"), "d")
  expect is_at(tab, leader[0], 5411.0) and is_at(tab, leader[leader.size - 2], 4871.0)
  expect is_at(tab, numbers(tab, css(".chart .break-mark"), "transform")[0], 4871.0)
}

test "the cable is lit as far as the break" {
  tab = open_tab("/")
  lit = numbers(tab, css(".chart .poles svg"), "viewBox")
  expect is_at(tab, lit[0] + lit[2], 4871.0)
}

test "the launch lead funnels 101.5 m of fiber into the office" {
  tab = open_tab("/")
  funnel = numbers(tab, css(".fiber + .funnel"), "d")
  expect is_at(tab, funnel[0], 0.0) and is_at(tab, funnel[7], 0.0)
  expect is_at(tab, funnel[funnel.size - 2], 101.5)
}

test "a ghost's arc starts at the connector that it echoes" {
  tab = open_tab("/")
  tab.click("Event 5, Ghost")
  arc = numbers(tab, css(".echo"), "d")
  expect is_at(tab, arc[0], 1929.0) and is_at(tab, arc[4], 3857.0)
}

test "the sketch shades what the advice says to search" {
  tab = open_tab("/")
  behind = numbers(tab, css(".sketch text", text: "Pole 60"), "x")[0]
  ahead = numbers(tab, css(".sketch text", text: "Pole 61"), "x")[0]
  (left, width) = (numbers(tab, css(".search"), "x")[0], numbers(tab, css(".search"), "width")[0])

  // The span is 96 m, and the shading has 3 pixels to spare on each side.
  meters_per_pixel = 96.0 / (ahead - behind)
  expect ((left + 3.0 - behind) * meters_per_pixel).is_near(17.0, 0.6)
  expect ((left + width - 3.0 - behind) * meters_per_pixel).is_near(52.0, 0.6)
}

test "only the bad splice, the ghosts and the break are colored" {
  tab = open_tab("/")
  expect tab.texts(css(".flag[data-hue=lossy] .digits")) == ["4"]
  expect tab.texts(css(".flag[data-hue=ghost] .digits")) == ["5", "8"]
  expect tab.texts(css(".flag[data-hue=fault] .digits")) == ["7"]
}
