// A tie is a point of the cable whose fiber distance is known. This file decides which ties are
// used, and turns fiber into cable by them.
import ./units { Length, Meters }

pub type Percent = Decimal(2)

// How much longer the fiber is than the cable.
pub type Slack = Percent where 0 <= it <= 10, "must be from 0 to 10%"

// A negative slack makes the cable longer than its fiber, so this may be more than any Length.
pub type Cable = Meters where 0 <= it

// How far one point is from the instrument, along the cable and along the fiber.
pub data Point { cable: Cable, fiber: Length }

const instrument = Point { cable: 0, fiber: 0 }

// `pole` is a position in the route. `since` is the last tie in use before it, or the instrument.
pub data Tie { pole: Size, since: Point, at: Point }

pub fn Tie.fits(self) -> Bool {
  claim result
    == (@since.cable < @at.cable
      and 9 * (@at.cable - @since.cable) <= 10 * (@at.fiber - @since.fiber)
      and 10 * (@at.fiber - @since.fiber) <= 11 * (@at.cable - @since.cable))

  (cable, fiber) = (@at.cable - @since.cable, @at.fiber - @since.fiber)
  cable > 0 and 10 * (fiber - cable).abs() <= cable
}

// Returns none if there's no cable since the tie before.
pub fn Tie.implied_slack(self) -> Percent? {
  (cable, fiber) = (@at.cable - @since.cable, @at.fiber - @since.fiber)
  Percent.from_ratio(100 * (fiber - cable).units, cable.units, :half_up)
}

// A route's ties, going outward.
pub type Ties { pub readonly used: List<Tie> = [], pub readonly misfits: List<Tie> = [] }
  // A tie is used just if it fits.
  claim every tie in @used { tie.fits() }
  claim every tie in @misfits { not tie.fits() }

  // Each that's used takes over from the one before, and lies beyond all the earlier ones.
  claim every index, tie in @used { tie.since == last_point(@used[..index]) }
  claim every later in 0..@used.size {
    every earlier in 0..later {
      @used[earlier].at.fiber <= @used[later].since.fiber
        and @used[earlier].at.cable <= @used[later].since.cable
    }
  }

pub fn Ties.new() -> Ties { Ties {} }

fn last_point(used: [Tie]) -> Point { used.last()?.at else instrument }

// Judges the next tie outward.
pub fn Ties.add(edit self, pole: Size, at: Point) {
  tie = Tie { pole, since: last_point(@used), at }
  if tie.fits() { @used.push(tie) } else { @misfits.push(tie) }
}

// How many of the ties in use are at or before this distance.
pub fn Ties.passed(self, fiber: Length) -> Size {
  claim result <= @used.size
  claim every index, tie in @used { (index < result) == (tie.at.fiber <= fiber) }

  @used.partition_point(tie => tie.at.fiber <= fiber)
}

// From `start` on, there's this much `fiber` in this much `cable`.
data Spread { start: Point, cable: Int, fiber: Int }

// Returns how the fiber lies once this many of the ties in use are passed.
fn Ties.spread_after(self, passed: Size, slack: Slack) -> Spread {
  next = @used.get(passed)
    else return Spread { start: last_point(@used), cable: 10_000, fiber: 10_000 + slack.units }

  Spread {
    start: next.since,
    cable: (next.at.cable - next.since.cable).units,
    fiber: (next.at.fiber - next.since.fiber).units,
  }
}

fn Spread.cable_for(self, fiber: Length) -> Cable {
  require @cable > 0 and @fiber > 0 and @start.fiber <= fiber

  @start.cable + Meters.units(((fiber - @start.fiber).units * @cable + @fiber / 2) / @fiber)
}

pub fn Ties.cable_for(self, fiber: Length, slack: Slack) -> Cable {
  @spread_after(@passed(fiber), slack).cable_for(fiber)
}

pub fn Ties.fiber_for(self, cable: Meters, slack: Slack) -> F64 {
  spread = @spread_after(@used.partition_point(tie => tie.at.cable <= cable), slack)
  units.to_float(spread.start.fiber)
    + units.to_float(cable - spread.start.cable) * F64(spread.fiber) / F64(spread.cable)
}
