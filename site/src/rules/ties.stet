// A tie is a point of the cable whose fiber distance is known. This file decides which ties are
// used, and turns fiber into cable by them.
import ./units { Length, Meters }

pub type Percent = Decimal(2)

// How much longer the fiber is than the cable.
pub type Slack = Percent where 0 <= it <= 10, "must be from 0 to 10%"

// A negative slack makes the cable longer than its fiber, so this may be more than any Length.
pub type Cable = Meters where 0 <= it

// How far one point is from the instrument, along the cable and along the fiber.
pub data Point { cable: Cable, fiber: Length }

const instrument = Point { cable: 0, fiber: 0 }

// `pole` is a position in the route. `since` is the last tie in use before it, or the instrument.
pub data Tie { pole: Size, since: Point, at: Point }

pub fn Tie.fits(self) -> Bool {
  claim result
    == (@since.cable < @at.cable
      and 9 * (@at.cable - @since.cable) <= 10 * (@at.fiber - @since.fiber)
      and 10 * (@at.fiber - @since.fiber) <= 11 * (@at.cable - @since.cable))

  (cable, fiber) = (@at.cable - @since.cable, @at.fiber - @since.fiber)
  cable > 0 and 10 * (fiber - cable).abs() <= cable
}

// Returns none if there's no cable since the tie before.
pub fn Tie.implied_slack(self) -> Percent? {
  (cable, fiber) = (@at.cable - @since.cable, @at.fiber - @since.fiber)
  Percent.from_ratio(100 * (fiber - cable).units, cable.units, :half_up)
}

// A route's ties, going outward.
pub type Ties { pub readonly used: List<Tie> = [], pub readonly misfits: List<Tie> = [] }
  // A tie is used just if it fits.
  claim every tie in @used { tie.fits() }
  claim every tie in @misfits { not tie.fits() }

  // Each that's used takes over from the one before, and lies beyond all the earlier ones.
  claim every index, tie in @used { tie.since == last_point(@used[..index]) }
  claim every later in 0..@used.size {
    every earlier in 0..later {
      @used[earlier].at.fiber <= @used[later].since.fiber
        and @used[earlier].at.cable <= @used[later].since.cable
    }
  }

  claim every later in 0..@used.size {
    every earlier in 0..later { @used[earlier].pole < @used[later].pole }
  }

  // One that isn't used was judged from the last in use before its pole.
  claim every misfit in @misfits {
    (misfit.since == instrument
        or any tie in @used { tie.pole < misfit.pole and tie.at == misfit.since })
      and every tie in @used { tie.pole > misfit.pole or tie.at.cable <= misfit.since.cable }
  }

  // The cable is never much longer than its fiber, which keeps the arithmetic in range.
  claim every tie in @used { 9 * tie.since.cable <= 10 * tie.since.fiber }

pub fn Ties.new() -> Ties { Ties {} }

fn last_point(used: [Tie]) -> Point { used.last()?.at else instrument }

// Judges the next tie outward.
pub fn Ties.add(edit self, pole: Size, at: Point) {
  proved require every earlier in @used { earlier.pole < pole }
  proved require every earlier in @misfits { earlier.pole < pole }

  tie = Tie { pole, since: last_point(@used), at }
  if tie.fits() { @used.push(tie) } else { @misfits.push(tie) }
}

// How many of the ties in use are at or before this distance.
pub fn Ties.passed(self, fiber: Length) -> Size {
  claim result <= @used.size
  claim every index, tie in @used { (index < result) == (tie.at.fiber <= fiber) }

  @used.partition_point(tie => tie.at.fiber <= fiber)
}

// From `start` on, there's this much `fiber` in this much `cable`. The limits follow from the
// longest Length and the 10%, and let the prover see that nothing overflows.
data Spread { start: Point, cable: Int, fiber: Int }
  where 0 < fiber <= 10_000_000 and 0 < cable <= 2 * fiber and start.cable <= 2_000_000

// Returns how the fiber lies once this many of the ties in use are passed.
fn Ties.spread_after(self, passed: Size, slack: Slack) -> Spread {
  next = @used.get(passed)
    else return Spread { start: last_point(@used), cable: 10_000, fiber: 10_000 + slack.units }

  Spread {
    start: next.since,
    cable: (next.at.cable - next.since.cable).units,
    fiber: (next.at.fiber - next.since.fiber).units,
  }
}

fn Spread.cable_for(self, fiber: Length) -> Cable {
  require @start.fiber <= fiber

  // The answer is the nearest tenth of a meter.
  claim 2 * ((result - @start.cable).units * @fiber - (fiber - @start.fiber).units * @cable).abs()
    <= @fiber
  claim @start.cable <= result <= 4_000_001

  @start.cable + Meters.units(((fiber - @start.fiber).units * @cable + @fiber / 2) / @fiber)
}

// Whether `cable` is to `fiber` as `cable_share` is to `fiber_share`, to the nearest tenth of a
// meter.
spec fn is_in_ratio(cable: Meters, fiber: Meters, cable_share: Int, fiber_share: Int) -> Bool {
  2 * (cable.units * fiber_share - fiber.units * cable_share).abs() <= fiber_share
}

pub fn Ties.cable_for(self, fiber: Length, slack: Slack) -> Cable {
  // From each tie to the next, the fiber is spread evenly, to the nearest tenth of a meter.
  claim every tie in @used {
    if tie.since.fiber <= fiber < tie.at.fiber {
      is_in_ratio(
        result - tie.since.cable,
        fiber - tie.since.fiber,
        (tie.at.cable - tie.since.cable).units,
        (tie.at.fiber - tie.since.fiber).units,
      )
    }
  }

  // Past the last, the slack applies.
  spec last = last_point(@used)
  claim if fiber >= last.fiber {
    is_in_ratio(result - last.cable, fiber - last.fiber, 10_000, 10_000 + slack.units)
  }

  // Nothing crosses a tie, so a tie's own fiber is exactly at it.
  claim every tie in @used {
    (fiber > tie.at.fiber or result <= tie.at.cable)
      and (fiber < tie.at.fiber or result >= tie.at.cable)
  }

  @spread_after(@passed(fiber), slack).cable_for(fiber)
}

// More fiber is never less cable.
pub proof fn cables_keep_their_order(ties: Ties, slack: Slack, near: Length, far: Length) {
  require near <= far
  claim ties.cable_for(near, slack) <= ties.cable_for(far, slack)
}

pub fn Ties.fiber_for(self, cable: Meters, slack: Slack) -> F64 {
  spread = @spread_after(@used.partition_point(tie => tie.at.cable <= cable), slack)
  units.to_float(spread.start.fiber)
    + units.to_float(cable - spread.start.cable) * F64(spread.fiber) / F64(spread.cable)
}
