// The place to visit, as it would look from the road.
import ../drawing/frame { Frame, Range }
import ../job
import ../rules/route { Place }
import ../rules/searching { Location }
import ../rules/units
import ../rules/wording
import ./poles { FaultMark, Poles }

const width = 520.0
const ground = 140.0
const measure_y = 30.0

// Takes in two poles on each side of the place, and all that has to be searched.
fn frame_for(location: Location) -> Frame {
  (all, place) = (job.route.poles[..], location.place)
  ahead = if place.into_coil is none { 1 } else { 2 }
  first = min(all.get(max(0, place.passed - 2))?.at else 0, location.earliest.along)
  last = max(all.get(min(all.size - 1, place.passed + ahead))?.at else 0, location.latest.along)
  room = max(10.0, 0.12 * units.to_float(last - first))
  Frame {
    meters: Range { from: units.to_float(first) - room, to: units.to_float(last) + room },
    levels: Range { from: 0.0, to: 1.0 },
    across: Range { from: 0.0, to: width },
    up: Range { from: ground, to: 44.0 },
  }
}

pub view Sketch(location: Location) {
  live within = frame_for(location)

  <svg
    class="sketch"
    viewBox="0 0 {width} 164"
    role="img"
    aria-label={
      if job.verdict is :heavy_loss(_, _) {
        "The poles near the heavy loss"
      } else {
        "The poles near where the light ends"
      }
    }
  >
    <path class="hills" d="M-200 140V108Q-60 70 60 112T250 104T420 116T720 96V140Z"/>
    <rect class="ground" x="-200" y={ground} width={width + 400.0} height="80"/>
    if job.verdict is :broken(_) | :heavy_loss(_, _) | :unclear(_) {
      left = @within.x(units.to_float(location.earliest.along))
      right = @within.x(units.to_float(location.latest.along))
      <rect class="search" x={left - 3.0} y="40" width={right - left + 6.0} height={ground - 40.0}/>
      if right - left > 46.0 {
        <text class="search-label" x={(left + right) / 2.0} y={ground - 8.0}>"search"</text>
      }
      <Measures within={@within} place={location.place}/>
    }
    <Poles within={@within}/>
    <FaultMark within={@within}/>
  </svg>
}

view Measures(within: Frame, place: Place) {
  ahead = job.route.poles.get(place.passed) else return

  if place.into_coil is some(depth) {
    <g class="measure">
      <text x={within.x(units.to_float(ahead.at))} y={measure_y}>
        "{wording.paces(depth)} into a {wording.paces(ahead.coil)} coil"
      </text>
    </g>
  } else {
    if job.route.poles.get(place.passed - 1) is some(behind) {
      <Measure within={within} from={behind.at} to={place.along}/>
    }
    <Measure within={within} from={place.along} to={ahead.at}/>
  }
}

view Measure(within: Frame, from: units.Meters, to: units.Meters) {
  (left, right) = (within.x(units.to_float(from)), within.x(units.to_float(to)))

  if right - left < 18.0 { return }
  <g class="measure">
    <path d="M{left} {measure_y - 4.0}v8m0 -4H{right}m0 -4v8"/>
    <text x={(left + right) / 2.0} y={measure_y - 8.0}>{wording.paces(to - from)}</text>
  </g>
}
