// Reflections that hold the trace at its ceiling, or leave a long tail.
import ./events { Event, Kind }
import ./route { Route }
import ./sketches { Dazzle, Sketch, five_poles, headline }
import ./survey { Survey }
import ./trace { Trace }
import ./units { Decibels, Meters }
import ./verdict

// With no noise the answers are exact. With it, they're within a meter and 0.03 dB.
data Run { survey: Survey, trace: Trace, is_noisy: Bool }

// The seed 0 stands for no noise.
fn run(sketch: Sketch, seed: Int) -> Run {
  shot = Sketch { ..sketch, noise: if seed == 0 { 0.0 } else { 0.02 }, seed }.trace()
  Run { survey: Survey(shot), trace: shot, is_noisy: seed != 0 }
}

fn Run.kinds(self) -> List<Kind> { @survey.events.map(event => event.kind()) }

fn Run.is_at(self, found: Meters, expected: Meters) -> Bool {
  (found - expected).abs() <= if @is_noisy { 1 } else { 0 }
}

fn Run.is_loss(self, found: Decibels?, expected: Decibels) -> Bool {
  found is some(loss) and (loss - expected).abs() <= if @is_noisy { 0.03 } else { 0.004 }
}

fn Run.has_event(self, index: Int, at: Meters, loss: Decibels) -> Bool {
  event = @survey.events[index]
  @is_at(event.at, at) and @is_loss(event.measurement()?.loss, loss)
}

fn Run.expect_break_150_past_c(self) {
  expect @kinds() == [:launch, :end] and @is_at(@survey.events[1].at, 1200)
  expect @is_loss(@survey.total_loss(), 0.42)
  if not @is_noisy { expect headline(@trace) == "Break 150 m past C" }
  :broken(location) =
    verdict.judge(@trace, @survey, Route(five_poles[..])) else panic("it's broken")
  expect @is_at(location.place.along, 1150)
  expect location.earliest.along <= 1150 <= location.latest.along
}

test "a dazzling break is placed where it rises" {
  (pulse, top) = each((30, 40.0), (10, 3.0))
  sketch = Sketch { pulse, end: 1200.0, dazzles: [Dazzle { at: 1200.0, top }] }
  run(sketch, each(0..10)).expect_break_150_past_c()
}

fn dirty_connector(more: List<(F64, F64)> = []) -> Sketch {
  dazzles: List<Dazzle> = [Dazzle { at: 800.0, top: 20.0 }]
  Sketch { pulse: 10, end: 2050.0, losses: more + [(800.0, 0.5)], dazzles }
}

test "a dazzling connector is one event, and is measured clear of its tail" {
  found = run(dirty_connector(), each(0..10))
  expect found.kinds() == [:launch, :connector, :end] and found.has_event(1, 800, 0.5)
  measured = found.survey.events[1].measurement() else panic("it has a loss")
  expect found.trace.meters_at(measured.before.span.to) <= 800.0
  expect found.trace.meters_at(measured.after.span.from) > 849.0
  expect headline(found.trace) == "The fiber is whole"
}

test "a dazzling launch is blind to the end of its tail" {
  sketch = Sketch { pulse: 10, end: 1200.0, dazzles: [Dazzle { at: 0.0, top: 40.0 }] }
  found = run(sketch, each(0..10))
  found.expect_break_150_past_c()
  expect 68 <= found.survey.events[0].clear_at <= 80
}

test "a rise that goes on as fiber is still a gainer" {
  found = run(dirty_connector(more: [(400.0, -2.0)]), each(0..10))
  expect found.kinds() == [:launch, :gainer, :connector, :end]
  expect found.has_event(1, 400, -2) and found.has_event(2, 800, 0.5)
}

test "a slow, noisy tail after a bright break isn't fading" {
  dazzles: List<Dazzle> = [Dazzle { at: 1200.0, top: each(0.0, 40.0), fall: each(0.1, 0.05, 0.02) }]
  shot = Sketch { pulse: 30, end: 1200.0, dazzles, noise: each(0.02, 0.1) }.trace()
  expect headline(shot) == "Break 150 m past C"
}
