// The answer: whether the fiber is broken, and where to go.
import ../job
import ../rules/verdict { Verdict }
import ../rules/wording

table tone(found: Verdict) -> Literal {
  :broken(_) or :no_light => "danger"
  :whole(_)               => "success"
  else                    => "warning"
}

pub view Summary() {
  <section class="summary" data-tone={tone(job.verdict)} aria-label="Verdict">
    <div class="words">
      <div role="status">
        <h2>{wording.headline(job.route, job.verdict)}</h2>
        <p class="advice">{wording.advice(job.route, job.verdict)}</p>
      </div>
    </div>
  </section>
}
