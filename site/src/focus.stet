// What the person is looking at. It's kept as distances, and not as an event's number or a line, so
// that it stays put when another pulse width joins or parts the events.
import ./drawing/frame { Range }
import ./job
import ./rules/events { Event }
import ./rules/stretch as stretches
import ./rules/units { Distance }

// Closer than this, there would be too few samples to see a shape.
const fewest_samples = 40.0

// A point is an event or a spot, and a stretch has its two distances as they were given.
type Choice = point(meters: F64) | stretch(one: Distance, other: Distance)

var chosen: Choice? = none
var zoom: Range? = none

task start_over {
  restart on job.opened_count

  (@chosen, @zoom) = (none, none)
}

pub live event = match @chosen {
  some(:point(meters)) => job.survey.event_near(meters, job.trace.pulse_meters())
  some(:stretch(_, _)) => none
  none => job.survey.chief_event()
}

// The sample that was chosen, if there's no event there.
pub live spot = if @event is none and @chosen is some(:point(meters)) {
  some(job.trace.index_at(meters))
} else {
  none
}

pub live stretch = if @chosen is some(:stretch(one, other)) {
  some(stretches.measure(job.trace, job.survey, one, other))
} else {
  none
}

live chosen_meters = @chosen.map(choice => match choice {
  :point(meters) => meters
  :stretch(one, other) => (one + other) / 2.0
})

pub live measurement = if @spot is some(index) {
  job.survey.measure_at(index)
} else {
  @event?.measurement()
}

live whole = Range { from: job.trace.start, to: job.trace.end() }
live narrowest = fewest_samples * job.trace.spacing

// The meters of fiber that are on the screen.
pub live shown = @zoom else @whole
pub live can_zoom_in = @shown.size() > 1.01 * @narrowest
pub live can_zoom_out = @shown.size() < 0.99 * @whole.size()

pub fn move(scale: F64, share: F64, shift: F64) {
  @zoom = @shown.zoomed(scale, share, shift, @whole, @narrowest)
}

// Zooms about whatever is chosen, if that's on the screen.
pub fn magnify(scale: F64) {
  meters = @event.map(it => units.to_float(it.at)) else @chosen_meters else -1.0
  share = if @shown.has(meters) { @shown.share_at(meters) } else { 0.5 }
  move(scale, share, share - 0.5)
}

pub fn choose(wanted: Event) { go_to(units.to_float(wanted.at)) }

// Chooses a distance, and brings it onto the screen.
pub fn go_to(meters: F64) {
  @chosen = :point(meters)
  if not @shown.has(meters) { move(1.0, 0.5, @shown.share_at(meters) - 0.5) }
}

// Chooses the sample that's nearest to a typed distance.
pub fn choose_distance(meters: Distance) {
  go_to(stretches.sample_at(job.trace, meters).map(it => job.trace.meters_at(it)) else meters)
}

// Chooses the event that's within `radius` of this distance, or else the spot itself.
pub fn choose_near(meters: F64, radius: F64) {
  @chosen =
    :point(job.survey.event_near(meters, radius).map(it => units.to_float(it.at)) else meters)
}

// Chooses a stretch, and brings all of its line onto the screen.
pub fn choose_stretch(one: Distance, other: Distance) {
  @chosen = :stretch(one, other)
  ends = frame.meters_of(job.trace, @stretch?.line()?.span else return)
  if @shown.has(ends.from) and @shown.has(ends.to) { return }
  share = @shown.share_at(ends.value_at(0.5))
  move(min(1.0, 0.8 * @shown.size() / ends.size()), share, share - 0.5)
}

// Goes on to the next event, or back to the one before.
pub fn step(is_forward: Bool) {
  if neighbor(is_forward) is some(next) { choose(next) }
}

pub fn neighbor(is_forward: Bool) -> Event? {
  here = @event?.at else @stretch?.from else units.length(@chosen_meters else 0.0)
  events = job.survey.events[..]
  if is_forward {
    events.first_where(it => it.at > here)
  } else {
    events.last_where(it => it.at < here)
  }
}
