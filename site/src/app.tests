import test_tabs { css, open_tab }

with test_tabs

test "the page opens on a break, and names its place" {
  tab = open_tab("/")
  expect tab.texts(css(".summary h2")) == ["Break 34 m past Pole 60"]
}

test "each sample has its own verdict" {
  tab = open_tab("/")
  tab.click("The chewed coil")
  expect tab.texts(css(".summary h2")) == ["Break in the coil at Pole 46"]
  tab.click("Crowded cabinet")
  expect tab.texts(css(".summary h2")) == ["The fiber is whole"]
}

test "another mystery is another trace" {
  tab = open_tab("/")
  tab.click("Mystery fault")
  first = tab.attribute(css(".chart .curve"), "d")
  tab.click("Another mystery")
  expect tab.attribute(css(".chart .curve"), "d") != first
}
