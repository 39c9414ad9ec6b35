// A line about the trace that's open, and what can be done with it.
import icons { Icon }
import widgets/dialog
import widgets/menus
import ../job
import ../rules/samples { Site }
import ../rules/simulator { Feature }
import ../rules/units
import ../rules/wording

pub view Story() {
  <div class="story">
    match job.source {
      :sample(sample) => {
        <p>{sample.story}</p>
        if sample is :mystery {
          <button class="small" on.click={job.new_mystery()}>
            <Icon name={icons.dices}/>"Another mystery"
          </button>
        }
        if job.site is some(site) { <Answer site={site}/> }
      }
      :own => {
        <p>"{job.own_name}, with {job.trace.levels.size.with_commas()} points."</p>
        <button class="small ghost" on.click={await forget()}>
          <Icon name={icons.trash_2}/>"Forget this trace"
        </button>
      }
    }
  </div>
}

// The analysis never sees this, so it shows how well that has done.
view Answer(site: Site) {
  <menus.Popover class="small ghost" popup_label="What's really there" popup_class="answer">
    view label() { <Icon name={icons.eye}/>"What's really there" }
    <ul>
      for i, feature in site.lit_features()[1..] key i { <li>{describe(feature, site)}</li> }
    </ul>
  </menus.Popover>
}

fn describe(feature: Feature, site: Site) -> Text {
  fiber = units.length(feature.at)
  size = if feature.is_end() { "The" } else { "A {wording.loss(units.decibels(feature.loss))}" }
  place = wording.place(site.route, site.route.place_of(fiber))
  "{size} {feature.cause.label} at {wording.paces(fiber)}, {place}"
}

fn forget() {
  detail = "It will be removed from this browser. Your poles will stay."
  if await dialog.confirm(
    "Forget this trace?",
    detail: detail,
    accept: "Forget it",
    is_destructive: true,
  ) {
    job.forget_own()
  }
}
