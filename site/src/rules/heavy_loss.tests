// Fibers whose trace falls into the noise short of the cable's end, with and without a spike there.
import ../test_helpers/cables { Cable, short_cable }
import ../test_helpers/findings { Words, words_for }
import ../test_helpers/routes { short_route }
import ./route { Route }
import ./units
import ./wording

const some_light =
  "Some light still reaches the far end, so this may be a splitter, a tight bend or a crack."

// Seed 0 has no noise.
fn words_for_fall(
  end: Int,
  spikes: List<(F64, F64)>,
  seed: Int,
  line: Route = short_route(),
) -> Words {
  noise = if seed == 0 { 0.0 } else { 0.02 }
  words_for(Cable { ..short_cable, end, spikes, noise, seed }.trace(), line)
}

test "a fall is a heavy loss if the far end's spike shows beyond it" {
  (spike, at) = each((2050.0, "2,050 m"), (2055.0, "2,055 m"))
  expect words_for_fall(1200, [(spike, -24.0)], each(0..10)) == Words {
    headline: "Heavy loss 150 m past C",
    advice: "{some_light} Search from 146 m past C to 154 m past C.",
    events: ["Heavy loss at 1,200 m", "Far end at {at}"],
  }
}

test "a fall is a break if the spike is anywhere else, or there's none" {
  seed = each(0..10)
  (spike, at) = each((2060.0, "2,060 m"), (1800.0, "1,800 m"))
  expect words_for_fall(1200, [(spike, -24.0)], seed) == Words {
    headline: "Break 150 m past C",
    advice: "Search from 146 m past C to 154 m past C.",
    events: ["Break at 1,200 m", "Stray reflection at {at}"],
  }

  expect words_for_fall(1200, [], seed).headline == "Break 150 m past C"
}

test "a ghost at the cable's end leaves a break a break" {
  words = words_for_fall(1025, [(1025.0, 3.0), (2050.0, -24.0)], each(0..10))
  expect words.headline == "Break 475 m past B"
  expect words.events == ["Break at 1,025 m", "Ghost at 2,050 m"]
}

test "the cable's end is found with its slack, and not at all without poles" {
  (seed, slack) = (each(0..10), short_route(slack: 2))
  expect words_for_fall(1224, [(2091.0, -24.0)], seed, line: slack).headline
    == "Heavy loss 150 m past C"
  expect words_for_fall(1224, [(2050.0, -24.0)], seed, line: slack).headline == "Break 150 m past C"
  expect words_for_fall(1200, [(2050.0, -24.0)], seed, line: Route()).headline
    == "The fiber ends at 1,200 m"
}

test "a fall shortly before the far end is a heavy loss too" {
  words = words_for_fall(1980, [(2050.0, -24.0)], each(0..10))
  expect words.headline == "Heavy loss 430 m past D"
  expect words.advice == "{some_light} Search from 424 m past D to 436 m past D."
}

// The tolerance is 6.1 m, and the points are half a meter apart.
test "the far end's spike may begin up to the tolerance from the cable's end, on either side" {
  (spike, start) =
    each((2043.5, "Break"), (2044.0, "Heavy loss"), (2056.0, "Heavy loss"), (2056.5, "Break"))
  expect words_for_fall(1200, [(spike, -24.0)], 0).headline == "{start} 150 m past C"
}

test "the far end shows even if it's joined to a ghost or a stray, before it or after" {
  (source, other) = each((1021.5, 2043.0), (1028.5, 2057.0))
  level = each(3.0, -10.0)
  words = words_for_fall(1200, [(source, level), (other, -24.0), (2050.0, -24.0)], each(0..4))
  expect words.headline == "Heavy loss 150 m past C"
  expect words.events.last()
    == "Far end, with 1 more at {wording.paces(units.length(min(other, 2050.0)))}"
}

test "a ghost at the cable's end doesn't show it by being joined to a stray that's too far off" {
  spikes: List<(F64, F64)> = [(1025.0, 3.0), (2050.0, -24.0), (each(2043.0, 2057.0), -24.0)]
  expect words_for_fall(1200, spikes, each(0..4)).headline == "Break 150 m past C"
}

test "only one spike is the far end, and the others keep their titles" {
  spikes: List<(F64, F64)> = [(1800.0, -24.0), (2044.0, -24.0), (2054.0, -24.0), (2200.0, -24.0)]
  expect words_for_fall(1200, spikes, 0).events == [
    "Heavy loss at 1,200 m", "Stray reflection at 1,800 m", "Stray reflection at 2,044 m",
    "Far end at 2,054 m", "Stray reflection at 2,200 m",
  ]
}
