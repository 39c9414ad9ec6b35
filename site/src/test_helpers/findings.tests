// What the rules find on a trace, in forms that a test can compare.
import ../rules/route { Route }
import ../rules/survey { Survey }
import ../rules/trace { Trace }
import ../rules/units { Length }
import ../rules/verdict { Verdict }
import ../rules/wording

pub fn verdict_on(shot: Trace, line: Route) -> Verdict { verdict.judge(shot, Survey(shot), line) }

// `events` has the titles of those after the launch, each with its distance.
pub data Words { headline: Text, advice: Text, events: List<Text> }

pub fn words_for(shot: Trace, line: Route) -> Words {
  survey = Survey(shot)
  found = verdict.judge(shot, survey, line)
  Words {
    headline: wording.headline(line, found),
    advice: wording.advice(line, found),
    events: survey.events[1..].map(it => "{wording.title(it, found)} at {wording.paces(it.at)}"),
  }
}

pub fn Words.in_full(self) -> Text { "{@headline}. {@advice}" }

pub fn headline(shot: Trace, line: Route) -> Text { words_for(shot, line).headline }

// Whether a break is named, and a crew that searches for it will pass this far along the route.
pub fn is_searched(shot: Trace, line: Route, along: Length) -> Bool {
  verdict_on(shot, line) is :broken(it) and it.earliest.along <= along <= it.latest.along
}

pub fn is_total(survey: Survey, loss: F64) -> Bool {
  survey.total_loss() is some(total) and units.to_level(total).is_near(loss, 0.02)
}

pub fn listed(survey: Survey) -> Text {
  survey.events.map(event => "{event.kind().name} at {event.at}").join(", ")
}
