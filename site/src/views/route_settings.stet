// The route's totals and its slack, and a form for one more pole.
import ../job
import ../rules/route { Pole }
import ../rules/units { Length }
import ../rules/wording
import ./summary { GuessWarning }

pub view RouteSettings() {
  <section class="panel stack">
    <h2>"The route"</h2>
    <p class="totals">
      "{job.route.poles.size.with_noun("pole", "poles")} along "
      <strong>{wording.distance(job.route.length())}</strong>
      ". The coils add "
      <strong>{wording.distance(job.route.spare_cable())}</strong>
      " of cable, and nothing to the walk. Double-click a cell to change it."
    </p>
    <div>
      <label>
        "Slack, in percent"
        <input
          aria-describedby="slack-hint"
          inputmode="decimal"
          value={job.route.slack}
          on.change={job.set_slack(value)}
        />
      </label>
      <small id="slack-hint" class="muted">
        "How much longer the fiber is for its twist inside the cable and its sag, often 1 to 3%."
        if not job.route.ties.used.is_empty() { " It only applies past the last tie in use." }
      </small>
    </div>
    <NewPole/>
    <p class="result">
      "With this route: " <strong>{wording.headline(job.route, job.verdict)}</strong>
    </p>
    <GuessWarning/>
    if job.source is not :own {
      <small class="muted">"Changes to a sample's route last until you open another trace."</small>
    }
  </section>
}

view NewPole() {
  var name = ""
  var at: Length? = none
  var coil: Length? = none

  fn add() {
    distance = @at else return
    if @name.is_blank() { return }
    job.set_poles(job.route.poles + [Pole { name: @name.trim(), at: distance, coil: @coil else 0 }])
    (@name, @at, @coil) = ("", none, none)
    Window.focus("new-pole")
  }

  <form class="new-pole" on.submit={add()}>
    <label>"New pole" <input id="new-pole" placeholder="Name" value={edit @name}/></label>
    <label>"At (m)" <input inputmode="decimal" value={edit @at}/></label>
    <label>"Coil (m)" <input inputmode="decimal" placeholder="0" value={edit @coil}/></label>
    <button disabled={@name.is_blank() or @at is none}>"Add"</button>
  </form>
}
