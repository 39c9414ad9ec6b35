// The route's poles, which are edited like a spreadsheet.
import browser
import fields
import icons { Icon }
import extra/data_table
import extra/data_table/grid
import ../job
import ../rules/route { Pole }
import ../rules/ties { Percent }
import ../rules/units { Length, Meters }
import ../rules/wording

type Name = Text where not it.is_blank(), "can't be blank"

// `position` is the pole's place in the route, and `fiber` is how far the light goes to reach it.
// `slack` is what its tie implies.
data Row {
  position: Int,
  name: Name,
  at: Length,
  coil: Length?,
  fiber: Meters,
  tie: Length?,
  slack: Percent? = none,
  is_misfit: Bool = false,
  note: Text,
}

Row is fields.Fields

fn rows_of(line: route.Route) -> List<Row> {
  var rows = List<Row>(), spare: Meters = 0
  for position, pole in line.poles {
    rows.push(Row {
      position,
      name: Name.of(pole.name) else "Unnamed",
      at: pole.at,
      coil: if pole.coil > 0 { pole.coil } else { none },
      fiber: units.length(line.fiber_for(pole.at + spare).round()),
      tie: pole.tie,
      note: pole.note,
    })

    spare += pole.coil
  }

  for tie in line.ties.used + line.ties.misfits {
    (rows[tie.pole].slack, rows[tie.pole].is_misfit) = (tie.implied_slack(), not tie.fits())
  }

  rows
}

fn apply(edits: [grid.Edit<Row>]) {
  var poles = copy job.route.poles
  for it in edits {
    // Another tab may have changed the table while this cell was open.
    if poles.get(it.before.position)?.name != it.before.name { continue }
    row = it.after
    poles[it.before.position] = Pole {
      name: row.name.trim(),
      at: row.at,
      coil: row.coil else 0,
      note: row.note,
      tie: row.tie,
    }
  }

  job.set_poles(poles)
}

fn remove(rows: [Row]) {
  var poles = copy job.route.poles
  for row in rows.sorted_by(it => -it.position) { _ = poles.remove(row.position) }
  job.set_poles(poles)
}

// The grid takes the focus at a press. Left to itself, it scrolls the page as it does, and the
// click then lands on another row. A press in a cell's editor only moves the caret.
fn focus_in_place(event: PointerEvent) {
  field = browser.event_of(event.handle)?.target?.as<browser.HTMLInputElement>()
  if field is some(input) and input.type != "checkbox" { return }
  document.element("table[role=grid]").focus(prevent_scroll: true)
}

pub view PoleTable(on.import_poles) {
  // The table only fits its panel if there's no "not used" to make room for.
  live slack_width: data_table.Width = if job.route.ties.misfits.is_empty() { 96 } else { 172 }
  live columns = [
    data_table.column("name", "Pole", sortable: false, width: 104),
    data_table.column("at", "Route", sortable: false, width: 96),
    data_table.column("coil", "Coil", sortable: false, width: 80),
    data_table.column("fiber", "Fiber", sortable: false, width: 96),
    data_table.column("tie", "Tie", sortable: false, width: 96),
    data_table.column("slack", "Slack", sortable: false, width: @slack_width),
    data_table.column("note", "Note", sortable: false, width: 140),
  ]
  live rows = rows_of(job.route)
  live table =
    data_table.table(@rows, row => "{row.position}", @columns, is_paged: false, selectable: true)
  live cursor = grid.cursor(
    @table,
    can_edit: (_, field) => field is not "fiber" | "slack",
    on.edit: apply(value),
  )

  // A tick belongs to a position, which another pole may take when the route changes.
  task drop_ticks {
    restart on job.route

    @table.clear_selection()
  }

  <section class="panel pole-table" on.paste={event.stop_propagation()}>
    <header>
      <h2>"Poles and coils"</h2>
      <div class="row">
        if not @table.selected.is_empty() {
          <button class="small danger" on.click={remove(@table.selected_rows())}>
            "Remove {@table.selected.size.with_noun("pole", "poles")}"
          </button>
        }
        <button class="small ghost" disabled={not job.can_undo} on.click={job.undo_route()}>
          <Icon name={icons.undo_2}/>"Undo"
        </button>
        <button class="small" on.click={on.import_poles()}>
          <Icon name={icons.clipboard_paste}/>"Paste poles"
        </button>
      </div>
    </header>
    <grid.Grid
      table={@table}
      cursor={@cursor}
      label="Poles"
      on.pointerdown={focus_in_place(event)}
      empty="There are no poles yet. Paste a table of them, or add them one at a time."
      style.max-height="23rem"
    >
      view cell(row, field) {
        if field == "slack" and row.is_misfit { <span class="badge warning">"not used"</span> " " }
        "{text_of(row, field)}"
      }
    </grid.Grid>
  </section>
}

fn text_of(row: Row, field: Str) -> Text {
  match field {
    "name" => row.name
    "at" => wording.distance(row.at)
    "coil" => row.coil.map(coil => wording.distance(coil)) else ""
    "fiber" => wording.distance(row.fiber)
    "tie" => row.tie.map(tie => wording.distance(tie)) else ""
    "slack" => row.slack.map(slack => wording.percent(slack)) else ""
    else => row.note
  }
}
