// The ways to take the job out of the page.
import icons { Icon }
import widgets/menus
import widgets/toasts
import ../job
import ../rules/report
import ../rules/trace_text

action copy_note() {
  skip if running

  if await Clipboard.write(report.crew_note(job.trace, job.survey, job.route, job.verdict)) {
    toasts.show("The note is copied.", kind: :success)
  } else {
    toasts.show("This browser wouldn't copy it.", kind: :error)
  }
}

fn download(name: Str, text: Str) {
  Files.download(Files.from_bytes(name, "text/csv", text.bytes))
}

pub view ShareMenu() {
  <menus.Menu>
    view label() { <Icon name={icons.share}/>"Share" }
    <menus.MenuItem on.click={copy_note()}>"Copy a note for the crew"</menus.MenuItem>
    <menus.MenuItem
      on.click={download(
        "events.csv",
        report.event_sheet(job.trace, job.survey, job.route, job.verdict),
      )}
    >
      "Download the events"
    </menus.MenuItem>
    <menus.MenuItem on.click={download("trace.csv", trace_text.write(job.trace))}>
      "Download the trace"
    </menus.MenuItem>
    <menus.MenuItem
      disabled={job.route.poles.is_empty()}
      on.click={download("poles.csv", report.pole_sheet(job.route.poles))}
    >
      "Download the poles"
    </menus.MenuItem>
  </menus.Menu>
}
