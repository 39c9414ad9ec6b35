// The answer: whether the fiber is broken, and where to go.
import ../job
import ../rules/searching { Location }
import ../rules/verdict { Verdict }
import ../rules/wording
import ../rules/working { working_for }
import ./sketch { Sketch }

table tone(found: Verdict) -> Literal {
  :broken(_) or :no_light => "danger"
  :whole(_)               => "success"
  else                    => "warning"
}

pub view Summary(on.import_poles) {
  <section class="summary" data-tone={tone(job.verdict)} aria-label="Verdict">
    <div class="words">
      <div role="status">
        <h2>{wording.headline(job.route, job.verdict)}</h2>
        <p class="advice">{wording.advice(job.route, job.verdict)}</p>
        if job.verdict.end() is some(location)
            and wording.tied_at(job.route, location) is some(tied) {
          <p class="tied">{tied}</p>
        }
        <GuessWarning/>
        if wording.misfit_warning(job.route) is some(warning) {
          <p class="warning misfit">{warning}</p>
        }
      </div>
      if job.verdict.end() is some(location) { <Working location={location}/> }
      if job.route.poles.is_empty() {
        <div><button on.click={on.import_poles()}>"Add the poles"</button></div>
      }
    </div>
    if job.verdict.end() is some(location) { <Sketch location={location}/> }
  </section>
}

// This belongs beside the verdict, wherever that's shown.
pub view GuessWarning() {
  if job.trace.is_pulse_guessed { <p class="warning guess">{wording.guess_warning}</p> }
}

view Working(location: Location) {
  sum = working_for(job.route, location)

  <dl class="working">
    <div><dt>"of fiber"</dt><dd>"{sum.fiber.with_commas()} m"</dd></div>
    <div><dt>"of slack"</dt><dd>{wording.taken_off(sum.slack)}</dd></div>
    <div class="coils"><dt>"in spare coils"</dt><dd>{wording.taken_off(sum.coils)}</dd></div>
    <div><dt>"along the route"</dt><dd>"= {sum.route.with_commas()} m"</dd></div>
  </dl>
}
