// What the person is looking at. It's kept as a distance, and not as an event's number, so that it
// stays put when another pulse width joins or parts the events.
import ./job
import ./rules/events { Event }
import ./rules/units

var chosen: F64? = none

task start_over {
  restart on job.opened_count

  @chosen = none
}

pub live event = if @chosen is some(meters) {
  job.survey.event_near(meters, job.trace.pulse_meters())
} else {
  job.survey.chief_event()
}

pub fn choose(wanted: Event) { @chosen = units.to_float(wanted.at) }

// Goes on to the next event, or back to the one before.
pub fn step(is_forward: Bool) {
  if neighbor(is_forward) is some(next) { choose(next) }
}

pub fn neighbor(is_forward: Bool) -> Event? {
  here = @event?.at else units.length(@chosen else 0.0)
  events = job.survey.events[..]
  if is_forward {
    events.first_where(it => it.at > here)
  } else {
    events.last_where(it => it.at < here)
  }
}
