// Takes in a whole table of poles, in place of the route's.
import icons { Icon }
import uploads
import widgets/dialog
import ../job
import ../rules/file_text
import ../rules/route { Route }
import ../rules/route_text { Reading }
import ../rules/route_wording
import ../rules/wording

const example = "Pole, Distance (m), Coil (m), Note\nOffice, 0, 100, Launch lead\nPole 1, 70\nPole 2, 135, 30, Splice closure\n…"

type Preview = empty | ready(Reading) | refused(Text)

fn preview_of(text: Str) -> Preview {
  if text.is_blank() { return :empty }
  :ready(route_text.read(text) catch problem { return :refused(problem.reason) })
}

pub view PolesDialog(on.close) {
  var text = ""
  var is_file_unreadable = false
  live preview = if @is_file_unreadable {
    Preview.refused("That isn't a text file. Save it as CSV.")
  } else {
    preview_of(@text)
  }

  action open_first(files: List<File>) {
    restart if running

    bytes = await Files.read_bytes(files.first() else return)
    contents = if bytes is some(all) { file_text.decode(all) } else { none }
    (@text, @is_file_unreadable) = (contents else "", contents is none)
  }

  fn submit() {
    :ready(reading) = @preview else return
    job.set_poles(reading.poles)
    on.close()
  }

  <dialog.AlertDialog aria-label="Your poles" on.close={on.close()}>
    <form on.submit={submit()}>
      <h2>"Your poles"</h2>
      if job.source is not :own {
        <p class="warning">
          "They won't be kept, since a sample is open. To keep them, open your own trace first."
        </p>
      }
      <uploads.DropZone on.files={open_first(value)}>
        <label>
          "A row for each pole"
          <textarea
            class="pasted"
            autofocus
            spellcheck="false"
            placeholder={example}
            value={edit @text}
            on.input={@is_file_unreadable = false}
          ></textarea>
        </label>
      </uploads.DropZone>
      <p class="columns" role="status">
        if @preview is :ready(reading) {
          <span class.warning={reading.needs_a_look()}>
            {route_wording.columns(reading)}
            for i, warning in reading.warnings key i { " {route_wording.warning(warning)}" }
          </span>
        }
      </p>
      <p class="outcome" role="status">
        match @preview {
          :empty => <span class="muted">
            "Distances are along the route from the instrument. Head the column “Span” if each is from the pole before."
          </span>
          :refused(reason) => <span class="danger">{reason}</span>
          :ready(reading) => "{summary_of(Route(reading.poles))}"
        }
      </p>
      <footer>
        <uploads.FileButton class="file" multiple={false} on.files={open_first(value)}>
          <Icon name={icons.folder_open}/>"Choose a file"
        </uploads.FileButton>
        <button type="button" on.click={on.close()}>"Cancel"</button>
        <button class="primary" disabled={@preview is not :ready(_)}>"Use these poles"</button>
      </footer>
    </form>
  </dialog.AlertDialog>
}

fn summary_of(pasted: Route) -> Text {
  (length, spare) = (wording.distance(pasted.length()), wording.distance(pasted.spare_cable()))
  replaced = if job.route.poles.is_empty() {
    ""
  } else if job.route.poles.any(pole => pole.tie is not none) {
    " They'll replace the poles that are there now, and their ties."
  } else {
    " They'll replace the poles that are there now."
  }

  "{pasted.poles.size.with_noun("pole", "poles")} along {length}, with {spare} in coils.{replaced}"
}
