// The job in hand: a trace, its route, and all that follows from the two.
import json { Json }
import storage
import extra/undo
import ./rules/events { Event }
import ./rules/route as routes { Pole, Route }
import ./rules/samples { Sample, Site }
import ./rules/survey { Survey }
import ./rules/ties { Slack }
import ./rules/trace { Nanoseconds, Trace }
import ./rules/tying
import ./rules/verdict as verdicts

pub type Source = sample(Sample) | own

data SavedTrace { name: Text = "", trace: Trace? = none }
SavedTrace is Json

live saved =
  storage.slot("trace", SavedTrace {}, on.outside_change: if @wanted is :own { start_over() })

// The route is kept apart from the trace, since one cable is tested many times.
data SavedRoute { poles: List<Pole> = [], slack: Slack = 0 }
SavedRoute is Json

live saved_route =
  storage.slot("route", SavedRoute {}, on.outside_change: if @source is :own { @history.clear() })

// Changes to a sample's route are only for trying things out, and go when it's closed.
var altered_route: Route? = none
var history = undo.History<Route>.new(max_steps: 100)

// Until the person chooses, the page shows their own trace if there is one.
var wanted = Source.own
var sample_pulse: Nanoseconds = 100
var mystery_seed = Random.below(1_000_000)

// This changes whenever another trace is opened, but not when the same fiber is shot again.
pub var opened_count = 0

live has_own = @saved.value.trace is not none
pub live own_name = @saved.value.name
pub live source: Source = if @wanted is :own and not @has_own { :sample(:storm) } else { @wanted }

pub live sources =
  Sample.all.map(it => Source.sample(it)) + (if @has_own { [Source.own] } else { [] })

// What's really on the fiber, which is only known for a sample.
pub live site: Site? = if @source is :sample(it) { it.site(seed: @mystery_seed) } else { none }

pub live trace =
  @site?.shoot(@sample_pulse) else @saved.value.trace else panic("there's always a source")

pub live route = if @site is some(it) {
  @altered_route else it.route
} else {
  Route(@saved_route.value.poles, slack: @saved_route.value.slack)
}

pub live survey = Survey(@trace)
pub live verdict = verdicts.judge(@trace, @survey, @route)

pub fn open(chosen: Source) {
  @wanted = chosen
  @sample_pulse = 100
  start_over()
}

fn start_over() {
  @altered_route = none
  @history.clear()
  @opened_count += 1
}

pub fn new_mystery() {
  @mystery_seed = Random.below(1_000_000)
  open(:sample(:mystery))
}

pub fn open_own(name: Str, opened: Trace) {
  @saved.set(SavedTrace { name, trace: opened })
  open(:own)
}

pub fn forget_own() {
  @saved.set(SavedTrace {})
  open(:sample(:storm))
}

// A sample is shot again. The person's own trace is only read again, as if it had this pulse.
pub fn set_pulse(pulse: Nanoseconds) {
  if @source is :own {
    @saved.change(it => if edit it.trace is some(own) {
      (own.pulse, own.is_pulse_guessed) = (pulse, false)
    })
  } else {
    @sample_pulse = pulse
  }
}

pub live can_undo = @history.can_undo()

pub fn set_poles(poles: List<Pole>) { change_route(Route(poles, slack: @route.slack)) }

pub fn tie(event: Event, position: Size) {
  set_poles(tying.with_tie(@route.poles, position, event, @trace))
}

pub fn set_slack(slack: Slack) { change_route(Route(@route.poles, slack: slack)) }

fn change_route(changed: Route) {
  if changed == @route { return }
  @history.record(@route)
  keep_route(changed)
}

pub fn undo_route() {
  var earlier = copy @route
  if @history.undo(edit earlier) { keep_route(earlier) }
}

fn keep_route(kept: Route) {
  if @source is :own {
    @saved_route.set(SavedRoute { poles: kept.poles, slack: kept.slack })
  } else {
    @altered_route = kept
  }
}
