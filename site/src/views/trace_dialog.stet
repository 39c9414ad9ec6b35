// Takes in the person's own trace, and shows how it will be read before it's opened.
import icons { Icon }
import uploads
import widgets/dialog
import ../job
import ../rules/file_text
import ../rules/trace { Nanoseconds }
import ../rules/trace_text { Reading }
import ../rules/units { Unit }
import ../rules/wording

// No trace with a readable number of points is larger than this.
const max_file_bytes = 20_000_000

const example = "Distance (m), Level (dB)\n0, -5.00\n1, -5.02\n2, -9.87\n…"

// A text field takes seconds to lay out more than this.
const max_field_bytes = 300_000

// `held` is a text that's too long for the field, and is used until something is typed there.
// `file_problem` says why the latest file couldn't be read.
data Draft {
  text: Text = "",
  held: Text? = none,
  name: Text,
  unit: Unit? = none,
  pulse: Nanoseconds? = none,
  file_problem: Text? = none,
}

fn draft_of(text: Str, name: Str = "Pasted trace") -> Draft {
  if text.size > max_field_bytes { Draft { held: text, name } } else { Draft { text, name } }
}

type Preview = empty | ready(Reading) | refused(Text)

var is_open = false
var draft = draft_of("")

live preview = preview_of(@draft)

fn preview_of(it: Draft) -> Preview {
  if it.file_problem is some(reason) { return :refused(reason) }
  text = it.held else it.text
  if text.is_blank() { return :empty }
  :ready(trace_text.read(text, unit: it.unit, pulse: it.pulse) catch problem {
    return :refused(problem.reason)
  })
}

pub fn open(text: Str = "") { (@is_open, @draft) = (true, draft_of(text)) }

pub action open_file(file: File) {
  restart if running

  name = Files.name(file)
  bytes = if Files.size(file) > max_file_bytes { none } else { await Files.read_bytes(file) }
  text = if bytes is some(all) { file_text.decode(all) } else { none }
  @is_open = true
  @draft = if text is some(contents) and not name.lower_ascii().ends_with(".sor") {
    draft_of(contents, name: name)
  } else {
    Draft {
      ..draft_of(""),
      file_problem: "{name} isn't a text file of a trace. Export it from your instrument's software as CSV.",
    }
  }
}

fn hold_if_long(event: TextEvent) {
  if event.text.size <= max_field_bytes { return }
  event.prevent_default()
  @draft = Draft { ..draft_of(event.text), unit: @draft.unit, pulse: @draft.pulse }
}

fn close() {
  open_file.stop()
  (@is_open, @draft) = (false, draft_of(""))
}

fn submit() {
  :ready(reading) = @preview else return
  job.open_own(@draft.name, reading.trace)
  close()
}

pub view TraceDialog() {
  if not @is_open { return }
  <dialog.AlertDialog aria-label="Your trace" on.close={close()}>
    <form on.submit={submit()}>
      <h2>"Your trace"</h2>
      <uploads.DropZone on.files={if value.first() is some(file) { open_file(file) }}>
        <label>
          "Distances and levels"
          <textarea
            class="pasted"
            autofocus
            spellcheck="false"
            placeholder={@draft.held.map(text => "{text.first_bytes(100)}…") else example}
            value={edit @draft.text}
            on.input={(@draft.held, @draft.file_problem) = (none, none)}
            on.paste={hold_if_long(event)}
          ></textarea>
        </label>
      </uploads.DropZone>
      <div class="settings">
        <label>
          "Distances are in"
          <select value={edit @draft.unit}>
            <option value="">"work it out"</option>
            for unit in Unit.all { <option value={unit.name}>{unit.name}</option> }
          </select>
        </label>
        <label>
          "Pulse width in ns"
          <input inputmode="numeric" placeholder="work it out" value={edit @draft.pulse}/>
        </label>
      </div>
      <Outcome/>
      <footer>
        <uploads.FileButton
          class="file"
          multiple={false}
          on.files={if value.first() is some(file) { open_file(file) }}
        >
          <Icon name={icons.folder_open}/>"Choose a file"
        </uploads.FileButton>
        <button type="button" on.click={close()}>"Cancel"</button>
        <button class="primary" disabled={@preview is not :ready(_)}>"Read the trace"</button>
      </footer>
    </form>
  </dialog.AlertDialog>
}

view Outcome() {
  <p class="outcome" role="status">
    match @preview {
      :empty => <span class="muted">
        "Paste two columns, as an OTDR exports them. They stay in this browser."
      </span>
      :refused(reason) => <span class="danger">{reason}</span>
      :ready(reading) => "{summary_of(reading)}"
    }
  </p>
}

fn summary_of(reading: Reading) -> Text {
  (found, count) = (reading.trace, reading.trace.levels.size)
  length = wording.paces(found.distance_at(count - 1))
  var words = "{count.with_commas()} points in {reading.unit.name}, out to {length}."
  words.add(
    if found.is_pulse_guessed {
      " The pulse is guessed to be {found.pulse} ns, so enter it if you know it."
    } else {
      " The pulse is {found.pulse} ns."
    }
  )

  if reading.is_flipped { words.add(" The levels rise, so they're taken as losses.") }
  words
}
