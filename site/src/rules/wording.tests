import ../test_helpers/routes { both_ties, long_route }
import ./route { Pole }
import ./searching { Estimate, locate }

fn lane() -> Route {
  Route([
    Pole { name: "A", at: 10 },
    Pole { name: "B", at: 100, coil: 30 },
    Pole { name: "C", at: 250 },
  ])
}

fn search_between(from: units.Length, to: units.Length) -> Text {
  search(lane(), locate(lane(), Estimate { from, likely: from, to }))
}

expect distance(1234.5) == "1,234.5 m" and distance(12) == "12 m" and paces(1234.5) == "1,235 m"
expect loss(-0.114) == "−0.11 dB" and loss(-0.004) == "0.00 dB" and loss(1.1) == "1.10 dB"
expect percent(2) == "2.00%" and percent(-0.05) == "−0.05%" and percent(0) == "0.00%"
expect taken_off(1255) == "− 1,255 m" and taken_off(0) == "− 0 m" and taken_off(-5) == "+ 5 m"

test "a place is named from the pole behind it" {
  names = [4.0, 10.0, 55.0, 99.8, 115.0, 130.0, 170.0, 300.0].map(
    fiber => place(lane(), lane().place_of(units.length(fiber)))
  )
  expect names == [
    "6 m before A", "at A", "45 m past A", "at B", "in the coil at B", "at B", "40 m past B",
    "20 m past C",
  ]
  expect place(Route(), Route().place_of(75)) == "75 m from the instrument"
}

test "a search names both of its limits, unless they're the same" {
  expect search_between(90, 120) == "Search from 80 m past A to the coil at B."
  expect search_between(10, 20) == "Search from A to 10 m past A."
  expect search_between(105, 125) == "The whole margin of error is in the coil at B."
}

test "an echo's path is told in order" {
  expect echo_story(Echo { first: 1700, turn: 1000, again: 1700, bounces: 2 })
    == "This is an echo of the reflection at 1,700 m. The light went back to the one at 1,000 m and out again, 2 times over, and so came home late."
}

// No claim covers the words, so each verdict's are spelled out, with a distance that's different in
// each of its parts. 170 m of fiber is 140 m of route.
test "each verdict is put into words with its own distances" {
  location = locate(lane(), Estimate { from: 150, likely: 170, to: 200 })
  stretch = "Search from 20 m past B to 70 m past B."
  (found, words) = each(
    (Verdict.broken(location), "Break 40 m past B. {stretch}"),
    (
      Verdict.heavy_loss(location, 3),
      "Heavy loss 40 m past B. Some light still reaches the far end, so this may be a splitter, a tight bend or a crack. {stretch}",
    ),
    (
      Verdict.whole(location),
      "The fiber is whole. The light reaches the end of the cable, as nearly as this trace can tell.",
    ),
    (
      Verdict.unclear(location),
      "Too close to the far end to call. It may be broken or whole, so try a shorter pulse. {stretch}",
    ),
    (
      Verdict.beyond_route(location),
      "The fiber outruns the route. It ends 40 m past B, the last in the table. Check for missing poles, coils or slack.",
    ),
    (
      Verdict.no_route(170),
      "The fiber ends at 170 m. Add the route's poles to learn whether that's a break, and where it is.",
    ),
    (
      Verdict.fades(location),
      "The light fades into the noise. It's lost about 40 m past B, with no clear break. A longer pulse will see farther.",
    ),
    (
      Verdict.runs_off(location),
      "The trace ends before the fiber does. There's no break in the first 170 m of fiber. Test again with a longer range.",
    ),
  )

  expect "{headline(lane(), found)}. {advice(lane(), found)}" == words
}

fn tied_at_fiber(line: Route, fiber: units.Length) -> Text? {
  tied_at(line, locate(line, Estimate { from: fiber, likely: fiber, to: fiber }))
}

test "the ties in use on each side of a place are named" {
  line = long_route(tied: both_ties[..] + [("D", 99), ("E", 20_600)])
  expect tied_at_fiber(line, 5201.9) == "Tied at B."
  expect tied_at_fiber(line, 5202) == "Tied at B and C."
  expect tied_at_fiber(line, 10_455) == "Tied at C and E."
  expect tied_at_fiber(line, 20_600) == "Tied at E."
  expect tied_at_fiber(long_route(tied: [("D", 99)]), 5202) is none
}

test "the first tie that doesn't fit is named, and the others are counted" {
  first = "The tie at B doesn't fit the route, so it isn't used."
  expect misfit_warning(long_route(tied: both_ties)) is none
  expect misfit_warning(long_route(tied: [("B", 9), ("C", 10_455)])) == first
  expect misfit_warning(long_route(tied: [("B", 9), ("D", 9)])) == "{first} Nor is 1 other tie."
  expect misfit_warning(long_route(tied: [("B", 9), ("C", 9), ("E", 9)]))
    == "{first} Nor are 2 other ties."
}
