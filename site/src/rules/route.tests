// Out of order on purpose. The cable reaches B at 120 m, leaves it at 150 m, and ends at 300 m.
fn lane(slack: Slack = 0) -> Route {
  Route(
    [
      Pole { name: "C", at: 250 },
      Pole { name: "A", at: 0, coil: 20 },
      Pole { name: "B", at: 100, coil: 30 },
    ],
    slack: slack,
  )
}

test "coils add cable and no route" {
  expect lane().length() == 250 and lane().cable_length() == 300
  expect lane().place_of(70) == Place { along: 50, passed: 1 }
  expect lane().place_of(200) == Place { along: 150, passed: 2 }
}

test "every part of a coil is at its pole" {
  expect lane().place_of(119.9) == Place { along: 99.9, passed: 1 }
  expect lane().place_of(120) == Place { along: 100, passed: 1, into_coil: 0 }
  expect lane().place_of(149.9) == Place { along: 100, passed: 1, into_coil: 29.9 }
  expect lane().place_of(150) == Place { along: 100, passed: 2 }
}

test "slack comes off before the coils do" {
  expect lane(slack: 2).place_of(204) == Place { along: 150, passed: 2 }
  expect lane(slack: 2).fiber_for(200) == 204.0
}

test "a place can be off either end of the table" {
  expect lane().place_of(340) == Place { along: 290, passed: 3 }
  expect Route([Pole { name: "A", at: 50, coil: 9 }]).place_of(10) == Place { along: 10, passed: 0 }
  expect Route().place_of(10) == Place { along: 10, passed: 0 }
}

test "agrees with paying the cable out a meter at a time" (sizes: List<(u8, u8)>, cable: u8) {
  poles = sizes.map(((at, coil)) => Pole {
    name: "",
    at: units.length(F64(at)),
    coil: units.length(F64(coil % 40)),
  })

  var walked = 0, coiled = 0
  for _ in 0..Int(cable) {
    to_coil = sizes.filter(((at, _)) => at == walked).sum(((_, coil)) => Int(coil % 40))
    if coiled < to_coil { coiled += 1 } else { (walked, coiled) = (walked + 1, 0) }
  }

  expect Route(poles).place_of(units.length(F64(cable))).along == units.length(F64(walked))
}
