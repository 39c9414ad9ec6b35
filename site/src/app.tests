import test_tabs { css, open_tab }
import ./rules/route
import ./rules/samples { Sample }

with test_tabs

test "the page opens on a break, and names its place" {
  tab = open_tab("/")
  expect tab.texts(css(".summary h2")) == ["Break 34 m past Pole 60"]
}

test "each sample has its own verdict" {
  tab = open_tab("/")
  tab.click("The chewed coil")
  expect tab.texts(css(".summary h2")) == ["Break in the coil at Pole 46"]
  tab.click("Crowded cabinet")
  expect tab.texts(css(".summary h2")) == ["The fiber is whole"]
}

test "another mystery is another trace" {
  tab = open_tab("/")
  tab.click("Mystery fault")
  first = tab.attribute(css(".chart .curve"), "d")
  tab.click("Another mystery")
  expect tab.attribute(css(".chart .curve"), "d") != first
}

// Pole 60 has 460 m of coils before it, and 5,411 m of fiber at 1.5% is 5,331 m of cable.
test "the working takes the slack and the coils off the fiber" {
  tab = open_tab("/")
  expect tab.texts(css(".working dd")) == ["5,411 m", "− 80 m", "− 460 m", "= 4,871 m"]
}

test "the sketch has the poles on each side of the break, and how far it is from both" {
  tab = open_tab("/")
  expect tab.texts(css(".sketch .poles text")) == ["Pole 59", "Pole 60", "Pole 61", "Pole 62"]
  span = job_route().poles[61].at - job_route().poles[60].at
  expect tab.texts(css(".sketch .measure text")) == ["34 m", "{(span - 34).to_int(:half_up)} m"]
  tab.click("The chewed coil")
  expect tab.texts(css(".sketch .measure text")) == ["64 m into a 120 m coil"]
}

fn job_route() -> route.Route { Sample.storm.site().route }

test "a sample's truth can be set beside the findings" {
  tab = open_tab("/")
  tab.click("The chewed coil")
  tab.click("What's really there")
  expect tab.texts(css(".answer li")) == [
    "A 0.10 dB splice at 1,464 m, in the coil at Pole 15",
    "A 0.38 dB connector at 2,819 m, in the coil at Pole 30",
    "A 1.10 dB tight bend at 3,486 m, in the coil at Pole 37",
    "The break at 4,398 m, in the coil at Pole 46",
  ]
}

test "the page fits a phone" {
  tab = open_tab("/")
  tab.resize(360, 740)
  expect not tab.overflows_horizontally(css("html"))
}

test "no run of clicks and keys makes the page panic" {
  set_time_limit(180s)
  open_tab("/").run_random_steps(80)
}
