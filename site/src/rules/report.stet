// What leaves the page: a note for the crew, and the events and the poles as spreadsheets.
import csv
import ./route { Pole, Route }
import ./survey { Survey }
import ./trace { Trace }
import ./verdict { Verdict }
import ./wording
import ./working { working_for }

pub fn crew_note(trace: Trace, survey: Survey, route: Route, found: Verdict) -> Text {
  claim if trace.is_pulse_guessed { result.contains(wording.guess_warning) }
  claim if wording.misfit_warning(route) is some(warning) { result.contains(warning) }

  var lines: List<Text> = ["{wording.headline(route, found)}.", wording.advice(route, found)]
  if trace.is_pulse_guessed { lines.push(wording.guess_warning) }
  if wording.misfit_warning(route) is some(warning) { lines.push(warning) }
  if found.end() is some(location) {
    sum = working_for(route, location)
    lines.push(
      "That's {sum.fiber.with_commas()} m of fiber, and {sum.route.with_commas()} m along the route."
    )
    if wording.tied_at(route, location) is some(tied) { lines.push(tied) }
  }

  for event in survey.events.filter(it => it.is_too_lossy()) {
    lines.push(
      "High loss: {wording.loss_of(event, found)} {wording.place(route, route.place_of(event.at))} ({wording.title(event, found)})."
    )
  }

  lines.join("\n")
}

pub fn event_sheet(trace: Trace, survey: Survey, route: Route, found: Verdict) -> Text {
  var sheet = csv.Writer.for_people(',')
  sheet.write_row([
    "Number", "Event", "Fiber distance (m)", "Clear from (m)", "Loss (dB)", "Margin (dB)",
    "Reflectance", "On the route",
  ])
  for event in survey.events {
    measured = event.measurement()
    sheet.write_row([
      "{event.number}",
      wording.title(event, found),
      "{event.at}",
      "{event.clear_at}",
      measured.map(it => "{it.loss}") else wording.loss_of(event, found),
      measured.map(it => "{it.margin}") else "",
      wording.reflectance_of(event),
      wording.place_of(route, event),
    ])
  }

  // The sheet carries the verdict too, in the title of the last lit event.
  if trace.is_pulse_guessed { sheet.write_row([wording.guess_warning]) }

  // Excel needs this mark to read the file as UTF-8.
  "\u{feff}{sheet.take_text()}"
}

// route_text.stet reads this back as the same poles.
pub fn pole_sheet(poles: [Pole]) -> Text {
  var sheet = csv.Writer.for_people(',')
  columns = if poles.any(pole => pole.tie is not none) { 5 } else { 4 }
  headings: List<Text> = ["Pole", "Distance (m)", "Coil (m)", "Note", "Tie (m)"]
  sheet.write_row(headings[..columns])
  for pole in poles {
    tie = pole.tie.map(it => "{it}") else ""
    sheet.write_row([pole.name, "{pole.at}", "{pole.coil}", pole.note, tie][..columns])
  }

  sheet.take_text()
}
