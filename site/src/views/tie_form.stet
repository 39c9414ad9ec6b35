// Ties the event in the close-up to a pole.
import unicode
import widgets/combobox
import ../job
import ../rules/events { Event }
import ../rules/tying
import ../rules/wording

pub view TieForm(of: Event) {
  // The field has the nearest pole's name until another is typed or picked.
  var typed: Text? = none
  var picked: Int? = none

  live nearest_first = tying.poles_near(job.route, of)
  live options = if @typed is some(text) {
    wanted = unicode.lower(text.trim())
    @nearest_first.filter(it => unicode.lower(name_of(it)).contains(wanted))
  } else {
    @nearest_first
  }

  live chosen = if @typed is some(text) {
    @options.first_where(it => unicode.lower(name_of(it)) == unicode.lower(text.trim()))
  } else {
    @picked else @nearest_first.first()
  }

  // A position may be another pole's once the route has changed.
  task start_over {
    restart on job.route, of.at

    (@typed, @picked) = (none, none)
  }

  <form class="tie-form" on.submit={if @chosen is some(position) { job.tie(of, position) }}>
    <label for="tie-pole">"Tie to a pole"</label>
    <div class="choice">
      <combobox.Combobox
        id="tie-pole"
        text={@typed else @chosen.map(it => name_of(it)) else ""}
        options={@options}
        no_options="No pole has that name."
        on.input={@typed = value}
        on.pick={(@typed, @picked) = (none, value)}
      >
        view row(position) {
          pole = job.route.poles.get(position) else return
          "{pole.name} " <span class="muted">{wording.distance(pole.at)}</span>
        }
      </combobox.Combobox>
      <button disabled={@chosen is none}>"Tie"</button>
      <span class="tied-to" role="status">
        if tying.tied_pole(job.route.poles, of, job.trace) is some(position) {
          if job.route.ties.used.any(tie => tie.pole == position) {
            "Tied to {name_of(position)}."
          } else {
            <span class="warning">
              "Tied to {name_of(position)}, but that doesn't fit the route."
            </span>
          }
        }
      </span>
    </div>
  </form>
}

fn name_of(position: Int) -> Text { job.route.poles.get(position)?.name else "" }
