// Works out whether a spike is where light would seem to be after bouncing between strong
// reflections. That makes it a suspect. Whether it's a ghost also depends on its loss.
import ./units { Decibels, Length, Meters }

// A strong reflection. `peak` is the level of its spike.
pub data Mirror { at: Length, peak: Decibels }

// The light is sent back at `first`. It's then sent forward at `turn` and back at `again`, once or
// more. A `turn` of 0 is the instrument's own connector.
pub data Echo { first: Length, turn: Length, again: Length, bounces: Bounces }

pub type Bounces = Int where 1 <= it <= 4

pub fn Echo.distance(self) -> Meters { @first + (@again - @turn) * @bounces }

// With many mirrors, almost any distance could be explained.
const max_mirrors = 6

// Returns the simplest echo that arrives at this spike.
pub fn explain(at: Length, peak: Decibels, mirrors: [Mirror], tolerance: Length) -> Echo? {
  claim if result is some(echo) { (echo.distance() - at).abs() <= tolerance }

  // An echo comes after its sources, and is fainter than they are.
  sources = mirrors.filter(mirror => mirror.at < at and mirror.peak > peak + 1)
  strongest = sources.sorted_by(mirror => -mirror.peak)[..min(sources.size, max_mirrors)]

  echoes_among(strongest.map(mirror => mirror.at).sorted())
    .first_where(echo => (echo.distance() - at).abs() <= tolerance)
}

// Lists the echoes with the fewest bounces first.
fn echoes_among(places: [Length]) -> List<Echo> {
  var turns: List<Length> = [0]
  turns.extend(places)

  var echoes = List<Echo>()
  for bounces in 1..=4 {
    for turn in turns {
      for first in places {
        for again in places {
          if turn < again <= first { echoes.push(Echo { first, turn, again, bounces }) }
        }
      }
    }
  }

  echoes
}
