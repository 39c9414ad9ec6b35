// Works out whether a spike is where light would seem to be after bouncing between strong
// reflections. That makes it a suspect. Whether it's a ghost also depends on its loss.
import ./units { Decibels, Length, Meters }

// A real reflection. `peak` is the level of its spike, or none if that was too high to record.
pub data Mirror { at: Length, peak: Decibels?, is_strong: Bool = true }

const instrument = Mirror { at: 0, peak: none }

// The light is sent back at `first`. It's then sent forward at `turn` and back at `again`, once or
// more. A `turn` of 0 is the instrument's own connector.
pub data Echo { first: Length, turn: Length, again: Length, bounces: Bounces }

pub type Bounces = Int where 1 <= it <= 4

pub fn Echo.distance(self) -> Meters { @first + (@again - @turn) * @bounces }

// With many mirrors, almost any distance could be explained.
const max_mirrors = 6

// Returns the simplest echo that arrives at this spike.
pub fn explain(at: Length, peak: Decibels, mirrors: [Mirror], tolerance: Length) -> Echo? {
  claim if result is some(echo) { (echo.distance() - at).abs() <= tolerance }

  // An echo comes after its sources, and is fainter than they are.
  sources = mirrors.filter(it => it.at < at and (it.peak is not some(level) or level > peak + 1))
  strong_first = sources.sorted_by(it => not it.is_strong)[..min(sources.size, max_mirrors)]

  echoes_among(strong_first.sorted_by(it => it.at))
    .first_where(echo => (echo.distance() - at).abs() <= tolerance)
}

// Lists the echoes that could be bright enough to see, with the fewest bounces first.
fn echoes_among(mirrors: List<Mirror>) -> List<Echo> {
  turns = [instrument] + mirrors
  var echoes = List<Echo>()
  for bounces in 1..=4 {
    for turn in turns {
      for first in mirrors {
        for again in mirrors {
          weak_bounces = weakness(first) + bounces * (weakness(turn) + weakness(again))
          if turn.at < again.at <= first.at and weak_bounces <= 1 {
            echoes.push(Echo { first: first.at, turn: turn.at, again: again.at, bounces })
          }
        }
      }
    }
  }

  echoes
}

fn weakness(mirror: Mirror) -> Int {
  if mirror.is_strong { 0 } else { 1 }
}
